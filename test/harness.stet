// What the scripts share: the built collector, the stations' radio and a stand-in for the pipeline.
// One port number serves as UDP for the stations, and as TCP for the pipeline.
import exec
import net
import settings
import streams
import system
import tasks
import unix

// A script may use the next few too.
pub fn first_port() -> net.Port { settings.port("PORT") else panic("PORT isn't set") }

// A stream that's read by lines.
pub type Lines { stream: net.ConnId, reader: streams.LineReader }

fn Lines.new(stream: net.ConnId) -> Lines {
  Lines { stream, reader: streams.LineReader.new(system.no_limit) }
}

// Returns none at the end of the stream.
pub fn Lines.next(edit self) -> Text? {
  if @stream.next_line(edit @reader) { @reader.line().utf8_lossy() } else { none }
}

// Skips to the line that begins with `prefix`, and returns the rest of it.
pub fn Lines.skip_to(edit self, prefix: Str) -> Text {
  while @next() is some(line) {
    if line.strip_prefix(prefix) is some(rest) { return rest }
  }

  panic("the stream ended without the line")
}

// Returns the rest of the next line, which has to begin with `prefix`.
pub fn Lines.expect_next(edit self, prefix: Str) -> Text {
  line = @next() else panic("the stream has ended")
  line.strip_prefix(prefix) else panic("the stream has the wrong line")
}

pub fn Lines.read_to_end(edit self) -> List<Text> {
  var lines = List<Text>()
  while @next() is some(line) { lines.push(line) }
  lines
}

pub fn Lines.close(self) { Net.close(@stream) }

pub type Collector { child: exec.Child, radio: net.Socket, pub output: Lines, log_lines: Lines? }

// Returns once it's listening. `log` is where its standard error goes, `under` is a command that's
// to run it, and `listen_port` is for the stations if that isn't to be `port`.
pub fn Collector.start(
  port: net.Port,
  options: [Text] = [],
  log: exec.Stdio = :pipe,
  under: [Text] = [],
  listen_port: net.Port? = none,
) -> Collector {
  program = Env.get("PROGRAM") else panic("PROGRAM isn't set")
  (listen, forward) = ("127.0.0.1:{listen_port else port}", "127.0.0.1:{port}")
  usual: List<Text> = ["{program}", "--listen", listen, "--forward", forward]
  words = under + usual + options
  command = exec.any_program(words[0], words[1..])
  :started(child) = exec.start(command, exec.Start { output: :pipe, error: log })
    else panic("the collector didn't start")
  var output = Lines.new(Exec.stream(child, :output) else panic("its output is a pipe"))

  number = output.expect_next("listening on 127.0.0.1:").to_int() else panic("it named no port")
  :ok(radio) = Udp.connect("127.0.0.1", net.Port(number)) else panic("there's no UDP socket")
  log_lines = Exec.stream(child, :error).map(stream => Lines.new(stream))
  Collector { child, radio, output, log_lines }
}

pub fn Collector.log(edit self) -> edit Lines { @log_lines else panic("its log isn't a pipe") }

pub fn Collector.send(self, datagram: Str) {
  if Udp.write(@radio, datagram) is not :sent { panic("a datagram wasn't sent") }
}

// Sends the reports in rounds that the socket's buffer can hold. Each round ends with a malformed
// datagram, which counts in the totals, and whose log line shows that the round has been handled.
pub fn Collector.send_paced(edit self, reports: [Text], per_round: Int = 50) {
  for round in reports.chunks(per_round) {
    for report in round { @send(report) }
    @send("static")
    _ = @log().skip_to("warn: malformed datagram")
  }
}

pub fn Collector.signal(self, kind: unix.SignalKind) {
  if Exec.signal(@child, kind, false) is not :done { panic("the collector has gone") }
}

// Keeps sending the signal for as long as `work` takes.
pub fn Collector.signal_during<E>(self, kind: unix.SignalKind, work: fn() fails E) {
  tasks.cancel_when(work, () => {
    while tasks.sleep(100ms) is :woke { _ = Exec.signal(@child, kind, false) }
  })
}

pub fn Collector.expect_exit(self, code: Int) {
  :exited(actual) = Exec.wait(@child) else panic("the collector didn't exit")
  if actual != code { panic("the collector's exit code is wrong") }
}

// Signals it, and allows it `grace` to exit.
pub fn Collector.stop(self, by: unix.SignalKind = :term, code: Int = 0, grace: Duration = 30s) {
  :exited(actual) = exec.stop(@child, by, grace) else panic("the collector didn't exit")
  if actual != code { panic("the collector's exit code is wrong") }
}

pub fn Collector.kill(self) {
  if exec.stop(@child, :kill, 30s) is not :killed(_) { panic("the collector had stopped") }
}

// It takes the collector's connection when it's first asked for a line.
pub type Pipeline { pub readonly listener: net.Conn, connection: (net.Conn, Lines)? = none }

pub fn Pipeline.listen(port: net.Port) -> Pipeline {
  Pipeline { listener: net.listen("127.0.0.1", port) }
}

// Takes the next connection, for a script that reads or breaks it itself.
pub fn Pipeline.accept(self) -> net.Conn {
  :ok(connection) = @listener.next_client() else panic("the collector didn't connect")
  connection
}

fn Pipeline.next_line(edit self) -> Text? {
  if @connection is none {
    connection = @accept()
    lines = Lines.new(connection.id())
    @connection = (connection, lines)
  }

  edit open = @connection else panic("it has just connected")
  open.1.next()
}

pub fn Pipeline.expect_line(edit self, expected: Str) {
  line = @next_line() else panic("the collector hung up")
  if line != expected { panic("the wrong line was forwarded") }
}

pub fn Pipeline.expect_end(edit self) {
  if @next_line() is not none { panic("an extra line was forwarded") }
}

pub fn Pipeline.hang_up(edit self) { @connection = none }

// Returns the whole lines that can be read before the connection ends or is reset, or until `last`.
pub fn read_lines(connection: net.Conn, last: Str? = none) -> List<Text> {
  var input = List<u8>()
  while Net.read(connection, edit input, 65_536) is :ok(_) {
    if last is some(line) and input.ends_with("{line}\n") { break }
  }

  whole_lines(input)
}

pub fn whole_lines(input: [u8]) -> List<Text> {
  last_ending = input.find_last('\n') else return []
  input[..last_ending + 1].utf8_lossy().lines().map(line => copy line)
}
