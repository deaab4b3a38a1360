// In these tests, test_peers plays a pipeline that misbehaves.
import fake_net
import net
import streams
import system { FakeLog }
import test_peers { PeerEvent, Server, Step, with_peers }

with fake_net, Backlog = backlog.Queue.new(1000), Log = FakeLog.new()

const three: List<Text> = ["one", "two", "three"]
const address = settings.parse_peer("127.0.0.1:9000") else panic("that's an address")

type LineCount = Int where 1 <= it <= 60
type LineSize = Int where 2 <= it <= 4096

fn listen() -> net.Conn { net.listen("127.0.0.1", 9000) }

fn accept(listener: net.Conn) -> net.Conn {
  :ok(connection) = listener.next_client() else panic("the collector didn't connect")
  connection
}

fn fill_backlog(lines: [Text]) {
  for line in lines { expect forward(line, :original) }
}

// The backlog is closed, so `deliver` returns once it has sent these.
fn listen_with_final_backlog(lines: [Text]) -> net.Conn {
  fill_backlog(lines)
  close_backlog()
  listen()
}

// Replies to each line and then works on it for `work`, as a plain server would. It stops at the
// end of the stream, or when a reply can't be sent. Returns the lines that it read.
fn read_and_reply(listener: net.Conn, work: Duration) -> List<Text> {
  :ok(connection) = tasks.limit_waits(1m, () => listener.next_client()) else return []
  var reader = streams.LineReader.new(system.no_limit), lines = List<Text>()
  {
    while connection.next_line(edit reader) {
      lines.push(reader.line().utf8_lossy())
      connection.add("ok\n")
      _ = tasks.sleep(work)
    }
  } catch _ {}

  lines
}

// Stops with `lines` in the backlog, and allows 4 seconds as main does. Returns how many lines were
// left undelivered, and those that `pipeline` read.
fn shut_down_with(
  lines: [Text],
  pipeline: concurrent fn(net.Conn) -> List<Text>,
) -> (Int, List<Text>) {
  listener = listen_with_final_backlog(lines)
  tasks.all(() => tasks.limit_waits(4s, () => deliver(address)), () => pipeline(listener))
}

type Rebuff = close | reset | read_and_close

// Plays a proxy whose server is down. It takes a connection, and ends it after `delay`.
fn turn_away(listener: net.Conn, rebuff: Rebuff, delay: Duration) {
  :ok(connection) = tasks.limit_waits(1m, () => listener.next_client()) else return
  _ = tasks.sleep(delay)
  var input = List<u8>()
  if rebuff is :read_and_close { _ = Net.read_some(connection, edit input, 65_536) }
  if rebuff is :reset { net.reset(connection) } else { Net.close(connection) }
}

// Plays a disk that's never idle, as when reports keep arriving.
fn save_steadily(sync_time: Duration) {
  loop {
    _ = Journal.take_batch()
    if tasks.sleep(sync_time) is not :woke { return }
    Journal.confirm()
  }
}

// Order, and connections that stall or end

// Forwards a line each second. Returns the whole lines that the pipeline read, on all of its
// connections. `react` is the pipeline's script, which is also told whether the event ended a line.
// The pipeline closes a connection when the collector does.
fn lines_received(
  lines: [Text],
  server: Server,
  react: fn(PeerEvent, Bool) -> List<Step>,
) -> List<Text> {
  var received = List<Text>()
  outcome = with_peers(
    1h,
    [server],
    [],
    (event, input) => {
      ends_line = input.has('\n')
      while test_peers.read_line(edit input) is some(line) { received.push(line.utf8_lossy()) }
      if event.kind is :ended { [Step { action: :close }] } else { react(event, ends_line) }
    },
    () => tasks.all(() => forward_slowly(lines), () => deliver(address)).1,
  )
  expect outcome.result == 0
  expect outcome.unfinished_steps.is_empty()
  received
}

fn forward_slowly(lines: [Text]) {
  for line in lines {
    expect forward(line, :original)
    _ = tasks.sleep(1s)
  }

  close_backlog()
}

test "lines wait for a pipeline that's down" {
  expect lines_received(three, Server { port: 9000, opens_at_ms: 600_000 }, (_, _) => []) == three
}

test "no line is lost or repeated when the pipeline ends an idle connection" {
  ending: test_peers.Action = each(:close, :reset)
  received = lines_received(three, Server { port: 9000 }, (_, ends_line) => {
    if ends_line { [Step { after_ms: 100, action: ending }] } else { [] }
  })

  expect received == three
  expect Log.lines.is_empty() == (ending is :close)
}

test "the pipeline's replies are ignored, and don't hide that it has closed" {
  received = lines_received(three, Server { port: 9000 }, (_, ends_line) => {
    if ends_line { [test_peers.send(0, "ok\n"), Step { action: :close }] } else { [] }
  })

  expect received == three
}

test "a pipeline that stalls keeps its connection, and gets every line in order" {
  lines = List.filled_by(50, i => "{i}".pad_end(4000, 'x'))
  received = lines_received(lines, Server { port: 9000 }, (event, _) => {
    expect event.peer == "9000/0"
    if event.kind is not :opened { return [] }
    [
      Step { action: :limit_reads(0, 1) },
      Step { after_ms: 600_000, action: :limit_reads(1 << 20, 1) },
    ]
  })

  expect received == lines
}

test "a line whose write is broken off is sent again, whole" {
  line = "x".repeat(200_000)  // more than the simulated connection buffers
  received = lines_received([line], Server { port: 9000 }, (event, _) => {
    if event.kind is not :opened or event.peer != "9000/0" { return [] }
    [Step { action: :limit_reads(0, 1) }, Step { after_ms: 1000, action: :reset }]
  })

  expect received == [line]
}

test "a pipeline that won't read until its replies are read still gets every line" {
  // By the time that it replies, the collector is either idle, or waiting for room to write.
  lines = List.filled_by(each(1, 100), i => "{i}".pad_end(4000, 'x'))
  listener = listen()
  fill_backlog(lines)

  (undelivered, received) =
    tasks.all(() => deliver(address), () => read_after_replying(listener, lines.size))
  expect undelivered == 0
  expect received == lines
}

fn read_after_replying(listener: net.Conn, count: Int) -> List<Text> {
  connection = accept(listener)
  _ = tasks.sleep(1s)
  replies = "ok\n".repeat(100_000)  // more than the simulated connection buffers
  expect net.write_counted(connection, replies, 1m).1 == replies.size

  var reader = streams.LineReader.new(4096), lines = List<Text>()
  while lines.size < count and connection.next_line(edit reader) {
    lines.push(reader.line().utf8_lossy())
  }

  close_backlog()
  lines
}

test "while several tasks overfill the backlog, the lines that it takes arrive once, in order"
    with Backlog = backlog.Queue.new(2) {
  listener = listen()
  (_, undelivered, received) = simulate(
    only: [],
    () => tasks.all(
      () => {
        tasks.map_index(3, offer_in_turn)
        close_backlog()
      },
      () => deliver(address),
      () => read_and_reply(listener, 0s),
    ),
  )

  taken =
    Backlog.offer.calls.filter(call => call.result == true).map(call => copy call.args.line.value)
  expect undelivered == 0
  expect received.map(line => "{line}\n") == taken
  expect taken.size == 3 * 8 and Backlog.offer returned false
}

// Sends each line again until it's taken, so it meets the backlog both full and emptying.
fn offer_in_turn(station: Int) {
  for i in 0..8 {
    kind: Kind = if (station + i) % 2 == 0 { :original } else { :correction }
    while not forward("{station}-{i}", kind) { _ = tasks.sleep(100ms) }
  }
}

test "the line that an earlier run was sending goes ahead of the backlog" {
  listener = listen_with_final_backlog(["two", "three"])
  (undelivered, received) =
    tasks.all(() => deliver(address, Frozen.of("one\n")), () => read_and_reply(listener, 0s))
  expect undelivered == 0
  expect received == three
}

// Shutdowns

test "a pipeline that replies, and is 2 seconds behind at shutdown, gets every line" {
  lines = List.filled_by(20, i => "{i}")
  (undelivered, received) = shut_down_with(lines, listener => read_and_reply(listener, 100ms))
  expect undelivered == 0
  expect received == lines
}

type WorkMs = Int where 0 <= it <= 300

test "a shutdown loses no line that the pipeline had time for, and none in silence" (
  count: LineCount,
  size: LineSize,
  work_ms: WorkMs,
) {
  lines = List.filled_by(count, i => "{i}".pad_end(size, 'x'))
  (undelivered, received) =
    shut_down_with(lines, listener => read_and_reply(listener, 1ms * work_ms))
  is_quiet = undelivered == 0 and Log.lines.is_empty()
  expect received == lines[..received.size]
  if count * work_ms <= 3000 { expect received == lines and is_quiet }
  if is_quiet { expect received == lines }
}

type Ending = stalls | closes | resets

// Reads `count` lines, and a second later ends as it's told. Then it reads all that it still can,
// on that connection or the next. Returns the whole lines that it read.
fn read_and_break_off(listener: net.Conn, count: Int, size: Int, ending: Ending) -> List<Text> {
  first = accept(listener)
  var input = List<u8>()
  wanted = count * (size + 1)
  while input.size < wanted and Net.read(first, edit input, wanted - input.size) is :ok(_) {}
  _ = tasks.sleep(1s)
  match ending {
    :stalls => { _ = tasks.sleep(1m) }
    :closes => Net.close(first)
    :resets => net.reset(first)
  }

  while Net.read(first, edit input, 65_536) is :ok(_) {}
  if tasks.limit_waits(1m, () => listener.next_client()) is :ok(second) {
    while Net.read(second, edit input, 65_536) is :ok(_) {}
  }

  var lines = List<Text>()
  while test_peers.read_line(edit input) is some(line) { lines.push(line.utf8_lossy()) }
  lines
}

test "however the pipeline breaks off, no line is repeated, and none is lost in silence" (
  count: LineCount,
  size: LineSize,
  unread: LineCount,
  ending: Ending,
) {
  lines = List.filled_by(count, i => "{i}".pad_end(size, 'x'))
  read_first = max(count - unread, 0)
  (undelivered, received) =
    shut_down_with(lines, listener => read_and_break_off(listener, read_first, size, ending))
  expect received == lines.filter(line => received.has(line))
  expect undelivered <= count - read_first

  warning = if ending is :stalls {
    "may not have read every report"
  } else {
    "may have lost reports"
  }

  expect Log.lines.any(line => line.contains(warning))

  // Only what the pipeline's own system has taken can't be counted. The simulated one holds 32 KB.
  if ending is :stalls {
    expect (count - read_first - undelivered) * (size + 1) <= 32_768
  }
}

// A proxy that hangs up

test "the backlog waits while a proxy in front of the pipeline hangs up on it" {
  (undelivered, received) = shut_down_with(three, listener => {
    turn_away(listener, :close, 20ms)
    read_and_reply(listener, 0s)
  })

  expect undelivered == 0
  expect received == three
}

type RebuffMs = Int where 0 <= it <= 450

test "no line is lost to connections that end within half a second, however they end" (
  rebuffs: List<(Rebuff, RebuffMs)>,
  count: LineCount,
) {
  lines = List.filled_by(count, i => "{i}")
  listener = listen_with_final_backlog(lines)

  (undelivered, received) = tasks.all(
    () => deliver(address),
    () => {
      for (rebuff, ms) in rebuffs { turn_away(listener, rebuff, 1ms * ms) }
      read_and_reply(listener, 0s)
    },
  )
  expect undelivered == 0
  expect received == lines
}

// Waiting for the disk

// Plays a disk that takes a second to save each batch. Returns how many lines each one cleared.
fn save_slowly() -> List<Int> {
  var cleared = List<Int>()
  while journal.changed.wait_until(1m, () => Journal.is_urgent()) {
    cleared.push(Journal.take_batch().cleared)
    _ = tasks.sleep(1s)
    Journal.confirm()
  }

  cleared
}

test "lines that were cleared for a connection that has ended meanwhile go to the next"
    with Journal = journal.Ledger.new(0) {
  listener = listen_with_final_backlog(three)

  (undelivered, cleared, received) = tasks.all(() => deliver(address), save_slowly, () => {
    turn_away(listener, each(:close, :reset), 1800ms)
    read_and_reply(listener, 0s)
  })

  expect undelivered == 0 and Journal.unwritten() == 0
  expect received == three
  expect cleared[..2] == [0, 3]
}

// Sends lines that are too long for a connection's buffers, so that each write has to wait. The
// pipeline resets a connection after each of `lifetimes`, and reads the next after `read_delay`.
fn check_slow_delivery(sync_time: Duration, lifetimes: [Duration], read_delay: Duration) {
  lines = three.map(line => line.pad_end(70_000, 'x'))
  listener = listen_with_final_backlog(lines)

  (undelivered, received) = tasks.cancel_when(
    () => tasks.all(
      () => deliver(address),
      () => {
        for lifetime in lifetimes { turn_away(listener, :reset, lifetime) }
        _ = tasks.sleep(read_delay)
        read_and_reply(listener, 0s)
      },
    ),
    () => save_steadily(sync_time),
  )
  expect undelivered == 0 and Journal.unwritten() == 0
  expect received == lines
}

test "a save that ends during a new connection's first write doesn't take that line back"
    with Journal = journal.Ledger.new(0) {
  check_slow_delivery(sync_time: 1s, lifetimes: [2100ms], read_delay: 2s)
}

type Tenths = Int where 1 <= it <= 30
type Lifetimes = List<Tenths> where it.size <= 4

test "however slow the disk and the writes, and whenever connections end, each line arrives once" (
  sync_time: Tenths,
  lifetimes: Lifetimes,
  read_delay: Tenths,
) with Journal = journal.Ledger.new(0) {
  check_slow_delivery(100ms * sync_time, lifetimes.map(each => 100ms * each), 100ms * read_delay)
}

// Silence

// Connects, and fills the 32 KB that the simulated pipeline's machine takes. From then on, it
// acknowledges just as many bytes as the pipeline reads.
fn accept_and_fill(listener: net.Conn) -> net.Conn {
  expect forward("x".repeat(32_767), :original)
  connection = accept(listener)
  _ = tasks.sleep(1s)
  connection
}

fn silence_warnings() -> Int {
  Log.lines.count(line => line == "warn: the pipeline isn't acknowledging reports")
}

type Few = Int where 1 <= it <= 6
type Beat = offer | acknowledge(bytes: Few) | rest
type Beats = List<(Beat, Few)> where it.size <= 12

// No number of these is close to 2 seconds.
const beat_time = 450ms

// Plays each beat so many times, beside a model of the rule. Each line has 4 bytes.
fn play_beats(listener: net.Conn, beats: Beats) {
  connection = accept_and_fill(listener)
  var offered = List<Text>(), input = List<u8>(), written = 0, quiet = 0s, warnings = 0
  for beat in beats.flat_map(((beat, times)) => List.filled(times, beat)) {
    match beat {
      :offer => {
        offered.push(offered.size.zero_pad(3))
        expect forward(offered[offered.size - 1], :original)
      }
      :acknowledge(bytes) => if input.size < 4 * written {
        expect Net.read(connection, edit input, min(bytes, 4 * written - input.size)) is :ok(_)
        quiet = 0s
      }
      :rest => {}
    }

    if quiet < 2s { written = offered.size }
    _ = tasks.sleep(beat_time)
    if input.size < 4 * written {
      if quiet < 2s <= quiet + beat_time { warnings += 1 }
      quiet += beat_time
    }

    expect Net.write_counted.calls.size == 1 + written
    expect silence_warnings() == warnings and Log.lines.size == warnings
  }

  close_backlog()
  while Net.read(connection, edit input, 65_536) is :ok(_) {}
  expect input.utf8_lossy().lines()[1..].map(line => copy line) == offered
}

test "lines are held back just while nothing has been acknowledged for 2 seconds, and none is lost" (
  beats: Beats,
  has_state: Bool,
) {
  listener = listen()
  with Journal = if has_state { journal.Ledger.new(0) } else { journal.Ledger.off() } {
    (undelivered, _) = tasks.cancel_when(
      () => tasks.all(() => deliver(address), () => play_beats(listener, beats)),
      () => save_steadily(20ms),
    )
    expect undelivered == 0
  }
}

test "a silence is also warned of while a write waits for room, and during a shutdown" {
  lines = List.filled_by(each(10, 100), i => "{i}".pad_end(4000, 'x'))
  (undelivered, received) = shut_down_with(lines, listener => {
    _ = tasks.sleep(2400ms)  // The first line was written after half a second.
    expect silence_warnings() == 0
    _ = tasks.sleep(600ms)
    expect silence_warnings() == 1
    read_and_reply(listener, 0s)
  })

  expect undelivered == 0 and received == lines and Log.lines.size == 1
}
