// Runs the built collector against a pipeline that has stopped reading. A real system holds
// megabytes of lines that the collector has written, and those mustn't pass for delivered.
import exec
import net
import settings
import streams
import system
import tasks

// These come to 16 MB, which is more than the sockets' buffers hold.
const rounds = 200
const reports_per_round = 20

type FirstToGo = collector | pipeline

fn send(radio: net.Socket, datagram: Str) {
  if Udp.write(radio, datagram) is not :sent { panic("a datagram wasn't sent") }
}

// Skips the log's lines up to the one that begins with `prefix`, and returns the number after that.
fn logged_number(log: net.Conn, edit lines: streams.LineReader, prefix: Str) -> Int {
  while tasks.limit_waits(30s, () => log.next_line(edit lines)) {
    if lines.line().strip_prefix(prefix) is some(rest) {
      return rest.to_int() else panic("the line doesn't end with a number")
    }
  }

  panic("the log ended without the line")
}

// Waiting for each round's last datagram to be logged keeps the socket's buffer from overflowing.
fn send_reports(port: net.Port, log: net.Conn, edit lines: streams.LineReader) {
  :ok(radio) = Udp.connect("127.0.0.1", port) else panic("there's no UDP socket")
  for round in 0..rounds {
    for station in 0..reports_per_round {
      send(radio, "OBS S{round}-{station} 2020-01-01T00:00:00Z ".pad_end(4000, 'x'))
    }

    send(radio, "static")
    if not log.next_line(edit lines) { panic("the collector has gone") }
  }

  _ = tasks.sleep(2s)  // The collector fills the buffers.
}

// Counts the whole lines that can be read before the connection ends or is reset.
fn count_lines(pipeline: net.Conn) -> Int {
  var input = List<u8>()
  while Net.read(pipeline, edit input, 65_536) is :ok(_) {}
  input.count(byte => byte == '\n')
}

fn check(program: Str, port: net.Port, first_to_go: FirstToGo) {
  address = "127.0.0.1:{port}"  // It's UDP for the stations, and TCP for the pipeline.
  listener = net.listen("127.0.0.1", port)
  command = exec.any_program(program, ["--listen", address, "--forward", address])
  :started(server) = exec.start(command, exec.Start { output: :pipe, error: :pipe })
    else panic("the collector didn't start")
  if Exec.stream(server, :output)?.next() is none { panic("the collector didn't start") }
  log = Exec.stream(server, :error) else panic("it has a pipe for its log")
  var lines = streams.LineReader.new(system.no_limit)

  send_reports(port, log, edit lines)
  :ok(pipeline) = listener.next_client() else panic("the collector didn't connect")
  match first_to_go {
    :collector => {
      if exec.stop(server, :term, 30s) is not :exited(1) { panic("the collector didn't fail") }
      unsent = logged_number(log, edit lines, "error: reports were left unsent count=")
      missing = rounds * reports_per_round - count_lines(pipeline)
      if unsent != missing {
        Log.line("{unsent} reports were called unsent, but {missing} are missing")
        panic("the count is wrong")
      }
    }
    :pipeline => {
      Net.close(pipeline)
      prefix = "error: the connection broke, so the pipeline may have lost reports unacknowledged="
      if logged_number(log, edit lines, prefix) == 0 { panic("no lines were counted") }
    }
  }
}

fn main() {
  program = Env.get("PROGRAM") else panic("PROGRAM isn't set")
  port = settings.port("PORT") else panic("PORT isn't set")
  check(program, port, :collector)
  check(program, port + 1, :pipeline)
}
