// What the scripts share: the built collector, the stations' radio and a stand-in for the pipeline.
// One port number serves as UDP for the stations, and as TCP for the pipeline.
import exec
import net
import settings
import streams
import system
import unix

// A script may use the next few too.
pub fn first_port() -> net.Port { settings.port("PORT") else panic("PORT isn't set") }

// A stream that's read by lines.
pub type Lines { stream: net.ConnId, reader: streams.LineReader }

fn Lines.new(stream: net.ConnId) -> Lines {
  Lines { stream, reader: streams.LineReader.new(system.no_limit) }
}

// Returns none at the end of the stream.
pub fn Lines.next(edit self) -> Text? {
  if @stream.next_line(edit @reader) { @reader.line().utf8_lossy() } else { none }
}

// Skips to the line that begins with `prefix`, and returns the rest of it.
pub fn Lines.skip_to(edit self, prefix: Str) -> Text {
  while @next() is some(line) {
    if line.strip_prefix(prefix) is some(rest) { return rest }
  }

  panic("the stream ended without the line")
}

pub type Collector { child: exec.Child, radio: net.Socket, log_lines: Lines? }

// Returns once it's listening. `log` is where its standard error goes.
pub fn Collector.start(port: net.Port, options: [Text] = [], log: exec.Stdio = :pipe) -> Collector {
  program = Env.get("PROGRAM") else panic("PROGRAM isn't set")
  address = "127.0.0.1:{port}"
  addresses: List<Text> = ["--listen", address, "--forward", address]
  command = exec.any_program(program, addresses + options)
  :started(child) = exec.start(command, exec.Start { output: :pipe, error: log })
    else panic("the collector didn't start")
  if Exec.stream(child, :output)?.next() is none { panic("the collector didn't start") }

  :ok(radio) = Udp.connect("127.0.0.1", port) else panic("there's no UDP socket")
  log_lines = Exec.stream(child, :error).map(stream => Lines.new(stream))
  Collector { child, radio, log_lines }
}

pub fn Collector.log(edit self) -> edit Lines { @log_lines else panic("its log isn't a pipe") }

pub fn Collector.send(self, datagram: Str) {
  if Udp.write(@radio, datagram) is not :sent { panic("a datagram wasn't sent") }
}

// Sends the reports in rounds that the socket's buffer can hold. Each round ends with a malformed
// datagram, which counts in the totals, and whose log line shows that the round has been handled.
pub fn Collector.send_paced(edit self, reports: [Text], per_round: Int = 50) {
  for round in reports.chunks(per_round) {
    for report in round { @send(report) }
    @send("static")
    _ = @log().skip_to("warn: malformed datagram")
  }
}

pub fn Collector.signal(self, kind: unix.SignalKind) {
  if Exec.signal(@child, kind, false) is not :done { panic("the collector has gone") }
}

pub fn Collector.expect_exit(self, code: Int) {
  :exited(actual) = Exec.wait(@child) else panic("the collector didn't exit")
  if actual != code { panic("the collector's exit code is wrong") }
}

// Signals it, and allows it `grace` to exit.
pub fn Collector.stop(self, by: unix.SignalKind = :term, code: Int = 0, grace: Duration = 30s) {
  :exited(actual) = exec.stop(@child, by, grace) else panic("the collector didn't exit")
  if actual != code { panic("the collector's exit code is wrong") }
}

// It takes the collector's connection when it's first asked for a line.
pub type Pipeline { listener: net.Conn, connection: (net.Conn, Lines)? = none }

pub fn Pipeline.listen(port: net.Port) -> Pipeline {
  Pipeline { listener: net.listen("127.0.0.1", port) }
}

fn Pipeline.accept(self) -> net.Conn {
  :ok(connection) = @listener.next_client() else panic("the collector didn't connect")
  connection
}

fn Pipeline.next_line(edit self) -> Text? {
  if @connection is none {
    connection = @accept()
    lines = Lines.new(connection.id())
    @connection = (connection, lines)
  }

  edit open = @connection else panic("it has just connected")
  open.1.next()
}

pub fn Pipeline.expect_line(edit self, expected: Str) {
  line = @next_line() else panic("the collector hung up")
  if line != expected { panic("the wrong line was forwarded") }
}

pub fn Pipeline.expect_end(edit self) {
  if @next_line() is not none { panic("an extra line was forwarded") }
}

pub fn Pipeline.hang_up(edit self) { @connection = none }
