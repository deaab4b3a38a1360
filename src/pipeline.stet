// Forwards reports to the ingest pipeline, in order, as lines on one TCP connection. They wait in a
// backlog, so that the stations are still heard while the pipeline is slow or down.
import backoff
import error
import logging
import net
import queue
import settings
import tasks

const max_retry_delay = 2s

// A pipeline may stop reading until its own replies are read. So the wait for a line, and for room
// to write it, are each interrupted this often to discard them.
const discard_interval = 100ms

pub shared port Backlog = queue.Queue<Text> { handle }

pub fn new_backlog(capacity: Size) -> queue.Queue<Text> { queue.Queue<Text>.new(capacity) }

fn backlog(take request: queue.Request<Text>) -> queue.Response<Text> { Backlog.handle(request) }

// Queues a line for the pipeline, without waiting. Returns false if the backlog is full.
pub fn forward(line: Str) -> Bool { queue.try_put(backlog, "{line}\n") }

// Lets `deliver` return once it has emptied the backlog.
pub fn close_backlog() { queue.close(backlog) }

// Sends the backlog's lines until it's closed and empty and the pipeline has hung up, or the task
// is canceled. Returns how many lines weren't sent.
pub fn deliver(peer: settings.Peer) -> Int {
  var connection: net.Conn? = none
  while next_line(edit connection) is some(line) {
    if not send_with_retries(edit connection, peer, line) { return 1 + queue.drain(backlog).size }
  }

  if connection is some(open) { hang_up(open) }
  queue.drain(backlog).size
}

// Returns none once the backlog is closed and empty, or the task is canceled.
fn next_line(edit connection: net.Conn?) -> Text? {
  loop {
    match tasks.limit_waits(discard_interval, () => queue.pop(backlog)) {
      :ok(line) => return line
      :not_yet if not tasks.is_canceled() => drop_if_ended(edit connection)
      :not_yet | :done => return none
    }
  }
}

// Returns false if it was canceled first.
fn send_with_retries(edit connection: net.Conn?, peer: settings.Peer, line: Str) -> Bool {
  var retries = backoff.Backoff.new(max_attempts: Int.max_value(), max_delay: max_retry_delay)
  var has_failed = false
  loop {
    send(edit connection, peer, line) catch e {
      connection = none
      if tasks.is_canceled() { return false }
      if not has_failed {
        logging.warn("the pipeline is unreachable", [("error", "{e}")])
      }

      has_failed = true
      if not retries.wait() { return false }
      continue
    }

    if has_failed { logging.info("the pipeline is reachable again") }
    return true
  }
}

// If this fails, the line's ending wasn't sent, so sending the line again doesn't repeat it.
fn send(edit connection: net.Conn?, peer: settings.Peer, line: Str) {
  // A write to a connection that the pipeline has closed would succeed, and the line would be lost.
  drop_if_ended(edit connection)
  if connection is none { connection = net.connect(peer.host, peer.port) }
  open = connection else panic("it has just connected")

  // A slow pipeline gets as long as it needs. On a second connection, a correction could overtake
  // its original.
  var rest = line.bytes
  loop {
    (ending, sent_size) = net.write_counted(open, rest, discard_interval)
    rest = rest[sent_size..]
    if rest.is_empty() { return }

    is_only_stalled = ending is :timed_out and not tasks.is_canceled() and not has_ended(open)
    if not is_only_stalled { fail error.other("the connection broke") }
  }
}

fn drop_if_ended(edit connection: net.Conn?) {
  if connection is some(open) and has_ended(open) { connection = none }
}

// Discards whatever the pipeline has sent, to see whether the end of its stream follows.
fn has_ended(connection: net.Conn) -> Bool {
  while not net.read_would_block(connection) {
    if not discard_input(connection) { return true }
  }

  false
}

// Waits for the pipeline to close too, or for the task to be canceled. Once this side has gone, a
// reply would reset the connection, and the pipeline could lose the lines that it has yet to read.
fn hang_up(connection: net.Conn) {
  Net.shutdown(connection)
  while discard_input(connection) {}
  if tasks.is_canceled() {
    logging.warn("the pipeline hasn't closed the connection, so it may not have read every report")
  }
}

// Waits for input, and returns false if no more will come.
fn discard_input(connection: net.Conn) -> Bool {
  var input = List<u8>()
  Net.read(connection, edit input, 65_536) is :ok(_)
}
