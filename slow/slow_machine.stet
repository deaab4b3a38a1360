// Runs the built collector with --state for a minute, with its syncs and socket reads delayed by
// strace, against a pipeline that greets it and keeps hanging up. Then it's killed and restarted.
//
// From an empty folder: PROGRAM=PROJECT/tmp/main PORT=9000 stet run PROJECT/slow/slow_machine.stet
import exec
import net
import settings
import tasks

// With -D, the collector itself is the child, and so gets the signals.
const delays = "strace -D -f --seccomp-bpf -o /dev/null -e trace=fdatasync,recvfrom "
  + "-e inject=fdatasync:delay_exit=700ms -e inject=recvfrom:delay_exit=25ms"

fn start(port: net.Port, is_delayed: Bool) -> exec.Child {
  program = Env.get("PROGRAM") else panic("PROGRAM isn't set")
  address = "127.0.0.1:{port}"  // It's UDP for the stations, and TCP for the pipeline.
  var words: List<Text> = if is_delayed { delays.words().map(word => copy word) } else { [] }
  words += ["{program}", "--listen", address, "--forward", address, "--state", "state"]
  :started(child) = exec.start(exec.any_program(words[0], words[1..]), exec.Start {
    output: :pipe,
    error: :inherit,
  }) else panic("the collector didn't start")

  if Exec.stream(child, :output)?.next() is none { panic("the collector didn't start") }
  child
}

fn send_reports(port: net.Port) {
  :ok(radio) = Udp.connect("127.0.0.1", port) else panic("there's no UDP socket")
  end = Clock.monotonic() + 1m
  var station = 0
  while Clock.monotonic() < end {
    if Udp.write(radio, "OBS S{station} 2020-01-01T00:00:00Z temp=7.5") is not :sent {
      panic("the collector has gone")
    }

    station += 1
    if station >= 200 { _ = tasks.sleep(1ms * Random.below(200)) }
  }
}

// Returns the whole lines that it read, once it's canceled.
fn play_pipeline(listener: net.Conn, hangs_up: Bool) -> List<Text> {
  var lines = List<Text>()
  while listener.next_client() is :ok(connection) {
    if hangs_up { _ = Net.write(connection, "hello\n") }
    var input = List<u8>()
    _ = Net.read(connection, edit input, 65_536)
    tasks.limit_waits(if hangs_up { 1ms * Random.below(200) } else { forever }, () => {
      while Net.read(connection, edit input, 65_536) is :ok(_) {}
    })

    Net.close(connection)
    lines += input.cut_last('\n').0.utf8_lossy().lines().map(line => copy line)
  }

  lines
}

fn main() {
  port = settings.port("PORT") else panic("PORT isn't set")
  listener = net.listen("127.0.0.1", port)
  first = start(port, is_delayed: true)
  (_, before) = tasks.race(() => send_reports(port), () => play_pipeline(listener, hangs_up: true))
  if exec.stop(first, :kill, 30s) is not :killed(_) { panic("the collector had stopped") }

  second = start(port, is_delayed: false)
  (_, after) = tasks.race(() => tasks.sleep(5s), () => play_pipeline(listener, hangs_up: false))
  if exec.stop(second, :term, 30s) is not :exited(0) { panic("the collector didn't stop cleanly") }

  if before.is_empty() or after.is_empty() { panic("a run sent nothing") }
  if Set.of(before + after).size != before.size + after.size { panic("a line was sent twice") }
}
