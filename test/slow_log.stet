// Floods the built collector's log while nobody reads it, and then stops the collector. It has to
// go on forwarding, to exit, and to get its exact totals out.
import exec
import net
import settings
import streams
import system
import tasks

// Their log lines come to some 2 MB, which is twice what's kept for a reader that's behind.
const rounds = 400
const noise_per_round = 50

const totals =
  "totals forwarded=400 corrections=0 duplicates=0 superseded=0 malformed=20000 dropped=0 stale=0"

type Reader = resumes | stays_stuck | hangs_up

fn send(radio: net.Socket, datagram: Str) {
  if Udp.write(radio, datagram) is not :sent { panic("a datagram wasn't sent") }
}

fn flood(port: net.Port) {
  listener = net.listen("127.0.0.1", port)
  :ok(radio) = Udp.connect("127.0.0.1", port) else panic("there's no UDP socket")
  var connection: net.Conn? = none, lines = streams.LineReader.new(system.no_limit)

  // Waiting for each round's report keeps the socket's buffer from overflowing.
  for round in 0..rounds {
    for _ in 0..noise_per_round { send(radio, "static") }
    send(radio, "OBS S{round} 2020-01-01T00:00:00Z temp=7.5")
    if connection is none and listener.next_client() is :ok(client) { connection = client }
    pipeline = connection else panic("the collector didn't connect")
    if not pipeline.next_line(edit lines) { panic("the collector hung up") }
  }
}

fn read_to_end(stream: net.Conn) -> List<Text> {
  var reader = streams.LineReader.new(system.no_limit), lines = List<Text>()
  while stream.next_line(edit reader) { lines.push(reader.line().utf8_lossy()) }
  lines
}

fn start(program: Str, port: net.Port, log: exec.Stdio) -> exec.Child {
  address = "127.0.0.1:{port}"  // It's UDP for the stations, and TCP for the pipeline.
  command = exec.any_program(program, ["--listen", address, "--forward", address])
  :started(server) = exec.start(command, exec.Start { output: :pipe, error: log })
    else panic("the collector didn't start")
  if Exec.stream(server, :output)?.next() is none { panic("the collector didn't start") }
  server
}

// A stuck log makes the shutdown long, and no part of it may be cut short by SIGHUP.
fn hang_up_on(server: exec.Child) {
  while tasks.sleep(100ms) is :woke { _ = Exec.signal(server, :hup, false) }
}

fn check(program: Str, port: net.Port, reader: Reader) {
  server = start(program, port, :pipe)
  output = Exec.stream(server, :output) else panic("it has a pipe for its output")
  log = Exec.stream(server, :error) else panic("it has a pipe for its log")
  flood(port)

  if reader is :hangs_up { Net.close(log) }
  if Exec.signal(server, :term, false) is not :done { panic("the collector has gone") }
  if reader is :resumes {
    _ = tasks.sleep(1s)
    logged = read_to_end(log)
    if logged.count(line => line.contains("lines weren't written")) != 1 {
      panic("the log didn't say that it had overflowed")
    }

    if logged.last() != "info: {totals}" { panic("the log didn't end with the totals") }
  }

  ending = tasks.cancel_when(
    () => tasks.limit_waits(30s, () => Exec.wait(server)),
    () => hang_up_on(server),
  )
  if ending is not :exited(0) { panic("the collector didn't stop cleanly") }
  expected: List<Text> = if reader is :resumes { [] } else { ["{totals} unsent=0"] }
  if read_to_end(output) != expected { panic("standard output had the wrong lines") }
}

// The totals have nowhere to go, but that's no reason to hang, or to fail. This one gets SIGINT.
fn check_one_stuck_pipe(program: Str, port: net.Port) {
  server = start(program, port, :same_as_output)
  flood(port)
  if exec.stop(server, :int, 30s) is not :exited(0) { panic("the collector didn't stop cleanly") }
}

fn main() {
  program = Env.get("PROGRAM") else panic("PROGRAM isn't set")
  port = settings.port("PORT") else panic("PORT isn't set")
  _ = tasks.all(
    () => {
      for reader in Reader.all { check(program, port, reader) }
    },
    () => check_one_stuck_pipe(program, port + 1),
  )
}
