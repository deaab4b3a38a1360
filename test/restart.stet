// Runs the built collector with --state on a real disk: stopped or killed in mid-stream, and for
// long enough that its log is replaced many times.
import exec
import file_details
import io
import net
import settings
import streams
import system
import tasks

const stations = 20_000

// A round takes 10 ms, which makes 5,000 reports a second.
const reports_per_round = 50
const round_time = 10ms

type Running { child: exec.Child, log_lines: streams.LineReader, radio: net.Socket }

fn start(port: net.Port, folder: Str, capacity: Int) -> Running {
  program = Env.get("PROGRAM") else panic("PROGRAM isn't set")
  address = "127.0.0.1:{port}"  // It's UDP for the stations, and TCP for the pipeline.
  command = exec.any_program(program, [
    "--listen",
    address,
    "--forward",
    address,
    "--state",
    folder,
    "--capacity",
    "{capacity}",
  ])
  :started(child) = exec.start(command, exec.Start { output: :pipe, error: :pipe })
    else panic("the collector didn't start")
  if Exec.stream(child, :output)?.next() is none { panic("the collector didn't start") }
  :ok(radio) = Udp.connect("127.0.0.1", port) else panic("there's no UDP socket")
  Running { child, log_lines: streams.LineReader.new(system.no_limit), radio }
}

fn Running.skip_to(edit self, prefix: Str) {
  log = Exec.stream(@child, :error) else panic("it has a pipe for its log")
  while log.next_line(edit @log_lines) {
    if @log_lines.line().starts_with(prefix) { return }
  }

  panic("the log ended without the line")
}

fn Running.send(self, datagram: Str) {
  if Udp.write(@radio, datagram) is not :sent { panic("a datagram wasn't sent") }
}

fn report(station: Int, size: Int) -> Text {
  "OBS S{station.zero_pad(5)} 2020-01-01T00:00:00Z temp=7.5".pad_end(size, '5')
}

// Sends each report three times. Waiting for each round's last datagram to be logged keeps the
// socket's buffer from overflowing on a busy machine.
fn Running.send_reports(edit self, from: Int, to: Int, size: Int = 0) {
  for first in from..to by reports_per_round {
    began = Clock.monotonic()
    for station in first..first + reports_per_round {
      for _ in 0..3 { @send(report(station, size)) }
    }

    @send("static")
    @skip_to("warn: malformed datagram")
    _ = tasks.sleep(began + round_time - Clock.monotonic())
  }
}

fn Running.stop(take self) {
  if exec.stop(take @child, :term, 30s) is not :exited(0) { panic("it didn't stop cleanly") }
}

// Returns the whole lines of the next connection, once it ends or the last station's has arrived.
fn read_lines(listener: net.Conn, size: Int = 0) -> List<Text> {
  :ok(pipeline) = listener.next_client() else panic("the collector didn't connect")
  var input = List<u8>()
  last = "{report(stations - 1, size)}\n"
  while not input.ends_with(last) and Net.read(pipeline, edit input, 65_536) is :ok(_) {}
  input.cut_last('\n').0.utf8_lossy().lines().map(line => copy line)
}

fn interrupt(take running: Running, is_killed: Bool) {
  running.send_reports(0, 10_000)
  for station in 10_000..10_200 { running.send(report(station, 0)) }
  if is_killed { _ = exec.stop(take running.child, :kill, 30s) } else { running.stop() }
}

fn check_interruption(port: net.Port, is_killed: Bool) {
  listener = net.listen("127.0.0.1", port)
  (_, before) = tasks.all(
    () => interrupt(start(port, "{port}", stations), is_killed),
    () => read_lines(listener),
  )

  var second = start(port, "{port}", stations)
  (_, after) = tasks.all(() => second.send_reports(0, stations), () => read_lines(listener))
  second.stop()

  received = before + after
  if Set.of(received).size != received.size { panic("a line was sent twice") }
  if not received.is_sorted() { panic("the lines are out of order") }
  if stations - received.size > (if is_killed { 100 } else { 0 }) { panic("too many were lost") }
}

fn check_privacy(folder: Path) {
  for name in io.list_names(folder) {
    details = file_details.metadata("{folder}/{name}", false) else panic("the file has gone")
    if details.mode & 0o077 != 0 { panic("others can read a file") }
  }
}

// 40 MB of reports pass through a ring of 1,000, and no more than 500 wait at a time.
fn check_long_run(port: net.Port) {
  listener = net.listen("127.0.0.1", port)
  folder: Path = "long"
  var first = start(port, "long", 1000)
  var connection: net.Conn? = none, lines = streams.LineReader.new(system.no_limit)
  for from in 0..stations by 500 {
    first.send_reports(from, from + 500, size: 2000)
    if connection is none and listener.next_client() is :ok(client) { connection = client }
    pipeline = connection else panic("the collector didn't connect")
    for station in from..from + 500 {
      if not pipeline.next_line(edit lines) { panic("the collector hung up") }
      if lines.line() != report(station, 2000).bytes { panic("the wrong line was forwarded") }
    }

    // This is README.md's bound.
    if io.list(folder).sum(entry => entry.stat.size) > 4 * (1000 * 100 + 500 * 2010) + 10_000_000 {
      panic("the folder is too large")
    }
  }

  connection = none
  first.stop()
  check_privacy(folder)

  // A careless copy would leave them so.
  for name in io.list_names(folder) { file_details.chmod("{folder}/{name}", 0o644) }
  var second = start(port, "long", 1000)
  second.skip_to("warn: the saved state was open to other users")
  second.skip_to("info: restored ring=1000 backlog=0")
  check_privacy(folder)
  second.send_reports(stations - 1000, stations, size: 2000)
  if Exec.signal(second.child, :int, false) is not :done { panic("the collector has gone") }
  second.skip_to("info: totals forwarded=0 corrections=0 duplicates=3000 ")
}

fn main() {
  port = settings.port("PORT") else panic("PORT isn't set")
  check_interruption(port, is_killed: true)
  check_interruption(port + 1, is_killed: false)
  check_long_run(port + 2)
}
