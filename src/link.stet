// One TCP connection to the pipeline. A write only hands a line to this machine's system, which may
// hold thousands. So a line is in transit until the pipeline's system has acknowledged it.
import error
import logging
import net
import settings
import tasks

// A pipeline may stop reading until its own replies are read. So the wait for a line, and for room
// to write it, are each interrupted this often to discard them, and to look for acknowledgments.
pub const discard_interval = 100ms

// A proxy accepts a connection even when the pipeline behind it is down, and then closes it. All
// that was written meanwhile would be lost, so a new connection has to last this long first.
const trial_time = 500ms

// A machine that acknowledges nothing for this long may have vanished, and what's written to it
// would then be lost. It may only have a stalled pipeline, so its connection is kept.
const max_silence = 2s

pub type Link {
  socket: net.Conn,
  written_size: Size = 0,
  line_ends: Deque<Int> = Deque(),  // `written_size` after each line that may be in transit
  heard_size: Int = 0,  // how much had been acknowledged when `watch_for_silence` last looked
  heard_at: MonotonicTime,  // when it last saw that grow, or saw no line in transit
  pub readonly is_silent: Bool = false,  // whether that was `max_silence` or more before it looked
}

pub fn Link.open(peer: settings.Peer) -> Link {
  link = Link { socket: net.connect(peer.host, peer.port), heard_at: Clock.monotonic() }
  if tasks.sleep(trial_time) is not :woke or link.has_ended() {
    fail error.other("the connection ended as soon as it was made")
  }

  link
}

// Fails if the connection ends, or the task is canceled, before all of the line is written. A slow
// pipeline gets as long as it needs. On a second connection, a correction could overtake its
// original.
pub fn Link.write_line(edit self, line: Str) {
  var rest = line.bytes
  loop {
    (ending, sent_size) = net.write_counted(@socket, rest, discard_interval)
    @written_size =
      Size.of(@written_size + sent_size) else panic("a connection carries under 2^56 bytes")
    rest = rest[sent_size..]
    if rest.is_empty() { break }

    is_only_stalled = ending is :timed_out and not tasks.is_canceled() and not @has_ended()
    if not is_only_stalled { fail error.other("the connection broke") }
    @watch_for_silence()
  }

  @line_ends.push_back(@written_size)
}

// Brings `is_silent` up to date, and warns when a silence begins. Nothing runs in the background,
// so call this before each line and during each wait.
pub fn Link.watch_for_silence(edit self) {
  now = Clock.monotonic()
  acknowledged_size = @forget_acknowledged()
  if acknowledged_size > @heard_size or @line_ends.is_empty() { @heard_at = now }
  @heard_size = acknowledged_size

  was_silent = @is_silent
  @is_silent = now - @heard_at >= max_silence
  if @is_silent and not was_silent { logging.warn("the pipeline isn't acknowledging reports") }
}

pub fn Link.lines_in_transit(edit self) -> Int {
  _ = @forget_acknowledged()
  @line_ends.size
}

// Returns how many bytes have been acknowledged.
fn Link.forget_acknowledged(edit self) -> Int {
  acknowledged_size = @written_size - Net.unacked_bytes(@socket)
  while @line_ends.first() is some(end) and end <= acknowledged_size { @line_ends.pop_front() }
  acknowledged_size
}

// Discards whatever the pipeline has sent, to see whether the end of its stream follows.
pub fn Link.has_ended(self) -> Bool {
  while not net.read_would_block(@socket) {
    if @discard_input() is not :ok(_) { return not tasks.is_canceled() }
  }

  false
}

// For a connection that has ended. A pipeline that closes with lines unread resets it, and nothing
// says how many those were. Any of them may have been read, so none is sent again.
pub fn Link.log_any_loss(edit self) {
  count = @lines_in_transit()
  if count > 0 or Net.peek(@socket) is :broken {
    logging.log(:error, "the connection broke, so the pipeline may have lost reports", numbers: [
      ("unacknowledged", count),
    ])
  }
}

// Waits for the pipeline to close too, or for the task to be canceled. Once this side has gone, a
// reply would reset the connection, and the pipeline could lose the lines that it has yet to read.
pub fn Link.hang_up(edit self) {
  // A canceled write may be unfinished. A shutdown would then close the socket, and lose its count.
  if not tasks.is_canceled() {
    _ = @forget_acknowledged()  // From here on, the end of the stream counts as a byte in transit.
    Net.shutdown(@socket)
    while not tasks.is_canceled()
        and tasks.limit_waits(discard_interval, () => @discard_input()) is :ok(_) | :timed_out {
      @watch_for_silence()
    }
  }

  if tasks.is_canceled() {
    logging.warn("the pipeline hasn't closed the connection, so it may not have read every report")
  } else {
    @log_any_loss()
  }
}

// Waits for input, or for its end.
fn Link.discard_input(self) -> Net.read {
  var input = List<u8>()
  Net.read(@socket, edit input, 65_536)
}
