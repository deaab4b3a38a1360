// Runs the built collector for three days of 300 stations, with the largest --max-age that
// README.md allows for the default ring. One station then resends those days three times over.
import exec
import net
import settings
import streams
import system
import time

const stations = 300
const reports_per_round = 50

// Each station has a report for every 10 minutes, and 55 hours hold this many of them.
const times = 432
const recent_times = 330

// The other 102 are stale, from each station at first and then in each of the three resends.
const totals = "totals forwarded=99000 corrections=0 duplicates=990 superseded=0 "
  + "malformed=2619 dropped=0 stale=30906"

fn send(radio: net.Socket, datagram: Str) {
  if Udp.write(radio, datagram) is not :sent { panic("a datagram wasn't sent") }
}

// The oldest comes first. None is within 5 minutes of the limit, so the script has that long.
fn report(station: Int, number: Int, began: Moment) -> Text {
  "OBS S{station} {time.format(began + 5m - 10m * (times - number))} temp=7.5"
}

fn skip_to(log: net.Conn, edit lines: streams.LineReader, prefix: Str) {
  while log.next_line(edit lines) {
    if lines.line().starts_with(prefix) { return }
  }

  panic("the log ended without the line")
}

// Waiting for each round's last datagram to be logged keeps the socket's buffer from overflowing.
fn send_all(reports: [Text], radio: net.Socket, log: net.Conn, edit lines: streams.LineReader) {
  for round in reports.chunks(reports_per_round) {
    for line in round { send(radio, line) }
    send(radio, "static")
    skip_to(log, edit lines, "warn: malformed datagram")
  }
}

// Stops the collector once the pipeline has these, and checks that no more follow.
fn expect_only(reports: [Text], port: net.Port, server: exec.Child) {
  listener = net.listen("127.0.0.1", port)
  :ok(pipeline) = listener.next_client() else panic("the collector didn't connect")
  var lines = streams.LineReader.new(system.no_limit)
  for line in reports {
    if not pipeline.next_line(edit lines) { panic("the collector hung up") }
    if lines.line() != line.bytes { panic("the wrong line was forwarded") }
  }

  if Exec.signal(server, :term, false) is not :done { panic("the collector has gone") }
  if pipeline.next_line(edit lines) { panic("an extra line was forwarded") }
}

fn main() {
  program = Env.get("PROGRAM") else panic("PROGRAM isn't set")
  port = settings.port("PORT") else panic("PORT isn't set")
  address = "127.0.0.1:{port}"  // It's UDP for the stations, and TCP for the pipeline.
  command =
    exec.any_program(program, ["--listen", address, "--forward", address, "--max-age", "55"])
  :started(server) = exec.start(command, exec.Start { output: :pipe, error: :pipe })
    else panic("the collector didn't start")
  if Exec.stream(server, :output)?.next() is none { panic("the collector didn't start") }
  log = Exec.stream(server, :error) else panic("it has a pipe for its log")
  :ok(radio) = Udp.connect("127.0.0.1", port) else panic("there's no UDP socket")
  var lines = streams.LineReader.new(system.no_limit)

  began = Clock.now()
  reports = List.filled_by(times * stations, i => report(i % stations, i / stations, began))
  send_all(reports, radio, log, edit lines)

  // The logger's oldest report has the largest size.
  var logger = List.filled_by(times, number => report(0, number, began))
  logger[0] = logger[0].pad_end(4096, '5')
  for _ in 0..3 { send_all(logger, radio, log, edit lines) }

  expect_only(reports.last_items(recent_times * stations), port, server)
  skip_to(log, edit lines, "info: {totals}")
  if Exec.wait(server) is not :exited(0) { panic("the collector didn't stop cleanly") }
}
