// Pauses the built collector while more datagrams arrive than its socket holds. Each has to be
// either forwarded or counted as lost.
import exec
import net
import settings
import streams
import system
import tasks
import unix

const reports = 20_000
const warning = "warn: datagrams were lost at the socket count="

type Running { child: exec.Child, port: net.Port, log_lines: streams.LineReader }

fn start(port: net.Port) -> Running {
  program = Env.get("PROGRAM") else panic("PROGRAM isn't set")
  address = "127.0.0.1:{port}"  // It's UDP for the stations, and TCP for the pipeline.
  command = exec.any_program(program, ["--listen", address, "--forward", address])
  :started(child) = exec.start(command, exec.Start { output: :pipe, error: :pipe })
    else panic("the collector didn't start")
  if Exec.stream(child, :output)?.next() is none { panic("the collector didn't start") }
  Running { child, port, log_lines: streams.LineReader.new(system.no_limit) }
}

fn Running.signal(self, kind: unix.SignalKind) {
  if Exec.signal(@child, kind, false) is not :done { panic("the collector has gone") }
}

fn Running.send_reports(self, count: Int) {
  :ok(radio) = Udp.connect("127.0.0.1", @port) else panic("there's no UDP socket")
  for station in 0..count {
    if Udp.write(radio, "OBS S{station} 2020-01-01T00:00:00Z temp=7.5") is not :sent {
      panic("a datagram wasn't sent")
    }
  }
}

fn Running.pause_and_overfill(self) {
  @signal(:stop)
  _ = tasks.sleep(500ms)
  @send_reports(reports)
}

// Returns the rest of the log's next line.
fn Running.expect_line(edit self, prefix: Str) -> Text {
  log = Exec.stream(@child, :error) else panic("it has a pipe for its log")
  if not log.next_line(edit @log_lines) { panic("the log has ended") }
  line = @log_lines.line().utf8_lossy()
  line.strip_prefix(prefix) else panic("the log has the wrong line")
}

// Stops it, and returns how many lines the pipeline got.
fn Running.stop(self, listener: net.Conn) -> Int {
  :ok(pipeline) = listener.next_client() else panic("the collector didn't connect")
  @signal(:term)
  var input = List<u8>()
  while Net.read(pipeline, edit input, 65_536) is :ok(_) {}
  input.count(byte => byte == '\n')
}

fn check_pause(port: net.Port) {
  listener = net.listen("127.0.0.1", port)
  var running = start(port)
  running.pause_and_overfill()
  running.signal(:cont)
  lost = tasks.limit_waits(5s, () => running.expect_line(warning))

  forwarded = running.stop(listener)
  if lost != "{reports - forwarded}" { panic("the count is wrong") }
  if running.expect_line(warning) != lost { panic("the last count is wrong") }
  _ = running.expect_line("info: totals forwarded={forwarded} ")
  if Exec.wait(running.child) is not :exited(0) { panic("the collector didn't stop cleanly") }
}

// Its log's reader has gone, and it's told to stop before it resumes.
fn check_printed_totals(port: net.Port) {
  listener = net.listen("127.0.0.1", port)
  running = start(port)
  Net.close(Exec.stream(running.child, :error) else panic("it has a pipe for its log"))
  running.pause_and_overfill()
  running.signal(:term)
  running.signal(:cont)

  forwarded = running.stop(listener)
  output = Exec.stream(running.child, :output)?.next() else panic("nothing was printed")
  if not output.ends_with(" stale=0 unsent=0 lost={reports - forwarded}\n") {
    panic("the printed totals are wrong")
  }
}

fn check_no_loss(port: net.Port) {
  listener = net.listen("127.0.0.1", port)
  var running = start(port)
  running.send_reports(100)
  _ = tasks.sleep(2s)
  if running.stop(listener) != 100 { panic("a report was lost") }
  _ = running.expect_line("info: totals forwarded=100 ")
}

fn main() {
  port = settings.port("PORT") else panic("PORT isn't set")
  check_pause(port)
  check_printed_totals(port + 1)
  check_no_loss(port + 2)
}
