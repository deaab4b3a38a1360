// Runs the built collector on real sockets, with enough reports to overfill the default ring, and
// with the largest report and the largest datagram.
import exec
import net
import settings
import streams
import system
import time

const stations = 20
const rounds = 6000

fn send(radio: net.Socket, datagram: Str) {
  if Udp.write(radio, datagram) is not :sent { panic("a datagram wasn't sent") }
}

fn expect_line(pipeline: net.Conn, edit lines: streams.LineReader, expected: Str) {
  if not pipeline.next_line(edit lines) { panic("the collector hung up") }
  if lines.line() != expected.bytes { panic("the wrong line was forwarded") }
}

// Each round is a minute later than the one before.
fn report(kind: Str, station: Int, round: Int) -> Text {
  observed_at = Moment.from_seconds(1_700_000_000) + 1m * round
  "{kind} S{station} {time.format(observed_at)} temp=7.5"
}

fn main() {
  program = Env.get("PROGRAM") else panic("PROGRAM isn't set")
  port = settings.port("PORT") else panic("PORT isn't set")
  address = "127.0.0.1:{port}"  // It's UDP for the stations, and TCP for the pipeline.
  listener = net.listen("127.0.0.1", port)
  command = exec.any_program(program, ["--listen", address, "--forward", address])
  :started(server) =
    exec.start(command, exec.Start { output: :pipe }) else panic("the collector didn't start")
  if Exec.stream(server, :output)?.next() is none { panic("the collector didn't start") }
  :ok(radio) = Udp.connect("127.0.0.1", port) else panic("there's no UDP socket")

  largest = report("OBS", 0, -1).pad_end(4096, '5')
  for datagram in ["", "{largest}5", largest.pad_end(65_507, '5'), largest] {
    send(radio, datagram)
  }

  :ok(pipeline) = listener.next_client() else panic("the collector didn't connect")
  var lines = streams.LineReader.new(system.no_limit)
  expect_line(pipeline, edit lines, largest)

  // Waiting for each round's lines keeps the socket's buffer from overflowing.
  for round in 0..rounds {
    for _ in 0..3 {
      for station in 0..stations { send(radio, report("OBS", station, round)) }
    }

    for station in 0..stations {
      expect_line(pipeline, edit lines, report("OBS", station, round))
    }
  }

  // The ring holds the latest 100,000 reports, and no more.
  oldest_held = rounds - 100_000 / stations
  for kind in ["OBS", "COR", "COR", "OBS"] { send(radio, report(kind, 0, oldest_held)) }
  send(radio, report("OBS", 9, oldest_held - 1))
  expect_line(pipeline, edit lines, report("COR", 0, oldest_held))
  expect_line(pipeline, edit lines, report("OBS", 9, oldest_held - 1))

  if exec.stop(server, :term, 10s) is not :exited(0) { panic("the collector didn't stop cleanly") }
  if pipeline.next_line(edit lines) { panic("an extra line was forwarded") }
}
