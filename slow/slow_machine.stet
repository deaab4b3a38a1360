// Runs the built collector with --state for a minute, with its syncs and socket reads delayed by
// strace, against a pipeline that greets it and keeps hanging up. Then it's killed and restarted.
//
// From an empty folder: PROGRAM=PROJECT/tmp/main PORT=9000 stet run PROJECT/slow/slow_machine.stet
import tasks
import ../test/harness { Collector, Pipeline }

// With -D, the collector itself is the child, and so gets the signals.
const delays = "strace -D -f --seccomp-bpf -o /dev/null -e trace=fdatasync,recvfrom "
  + "-e inject=fdatasync:delay_exit=700ms -e inject=recvfrom:delay_exit=25ms"

fn send_reports(collector: Collector) {
  end = Clock.monotonic() + 1m
  var station = 0
  while Clock.monotonic() < end {
    collector.send("OBS S{station} 2020-01-01T00:00:00Z temp=7.5")
    station += 1
    if station >= 200 { _ = tasks.sleep(1ms * Random.below(200)) }
  }
}

// Returns the whole lines that it read, once it's canceled.
fn play_pipeline(pipeline: Pipeline, hangs_up: Bool) -> List<Text> {
  var lines = List<Text>()
  while pipeline.listener.next_client() is :ok(connection) {
    if hangs_up { _ = Net.write(connection, "hello\n") }
    var input = List<u8>()
    _ = Net.read(connection, edit input, 65_536)
    tasks.limit_waits(if hangs_up { 1ms * Random.below(200) } else { forever }, () => {
      while Net.read(connection, edit input, 65_536) is :ok(_) {}
    })

    Net.close(connection)
    lines += harness.whole_lines(input)
  }

  lines
}

fn main() {
  port = harness.first_port()
  options: List<Text> = ["--state", "state"]
  pipeline = Pipeline.listen(port)
  first =
    Collector.start(port, options, log: :inherit, under: delays.words().map(word => copy word))
  (_, before) = tasks.race(() => send_reports(first), () => play_pipeline(pipeline, hangs_up: true))
  first.kill()

  second = Collector.start(port, options, log: :inherit)
  (_, after) = tasks.race(() => tasks.sleep(5s), () => play_pipeline(pipeline, hangs_up: false))
  second.stop()

  if before.is_empty() or after.is_empty() { panic("a run sent nothing") }
  if Set.of(before + after).size != before.size + after.size { panic("a line was sent twice") }
}
