// Fills the built collector's default backlog to both of its limits while the pipeline is down.
// What it took then has to arrive in order.
import exec
import net
import settings
import streams
import system

const limit = 100_000
const reports_per_round = 50

const totals = "totals forwarded=200001 corrections=100000 duplicates=0 superseded=0 "
  + "malformed=4002 dropped=99 stale=0"

fn send(radio: net.Socket, datagram: Str) {
  if Udp.write(radio, datagram) is not :sent { panic("a datagram wasn't sent") }
}

fn report(kind: Str, station: Int) -> Text { "{kind} S{station} 2020-01-01T00:00:00Z temp=7.5" }

fn skip_to(log: net.Conn, edit lines: streams.LineReader, prefix: Str) {
  while log.next_line(edit lines) {
    if lines.line().starts_with(prefix) { return }
  }

  panic("the log ended without the line")
}

// Waiting for each round's last datagram to be logged keeps the socket's buffer from overflowing.
fn overfill(kind: Str, radio: net.Socket, log: net.Conn, edit lines: streams.LineReader) {
  for round in 0..=limit / reports_per_round {
    for i in 0..reports_per_round { send(radio, report(kind, round * reports_per_round + i)) }
    send(radio, "static")
    skip_to(log, edit lines, "warn: malformed datagram")
  }
}

fn expect_reports(port: net.Port) {
  listener = net.listen("127.0.0.1", port)
  :ok(pipeline) = listener.next_client() else panic("the collector didn't connect")
  var lines = streams.LineReader.new(system.no_limit)

  // The first original was being sent, so it didn't count.
  for (kind, count) in [("OBS", limit + 1), ("COR", limit)] {
    for station in 0..count {
      if not pipeline.next_line(edit lines) { panic("the collector hung up") }
      if lines.line() != report(kind, station).bytes { panic("the wrong line was forwarded") }
    }
  }
}

fn main() {
  program = Env.get("PROGRAM") else panic("PROGRAM isn't set")
  port = settings.port("PORT") else panic("PORT isn't set")
  address = "127.0.0.1:{port}"  // It's UDP for the stations, and TCP for the pipeline.
  command = exec.any_program(program, ["--listen", address, "--forward", address])
  :started(server) = exec.start(command, exec.Start { output: :pipe, error: :pipe })
    else panic("the collector didn't start")
  if Exec.stream(server, :output)?.next() is none { panic("the collector didn't start") }
  log = Exec.stream(server, :error) else panic("it has a pipe for its log")
  :ok(radio) = Udp.connect("127.0.0.1", port) else panic("there's no UDP socket")
  var lines = streams.LineReader.new(system.no_limit)

  for kind in ["OBS", "COR"] { overfill(kind, radio, log, edit lines) }
  expect_reports(port)
  if exec.stop(server, :term, 30s) is not :exited(0) { panic("the collector didn't stop cleanly") }
  skip_to(log, edit lines, "info: {totals}")
}
