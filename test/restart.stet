// Runs the built collector with --state on a real disk: stopped or killed in mid-stream, and for
// long enough that its log is replaced many times.
import file_details
import io
import net
import tasks
import ./harness { Collector, Pipeline }

const stations = 20_000

// A round takes 10 ms, which makes 5,000 reports a second.
const reports_per_round = 50
const round_time = 10ms

fn report(station: Int, size: Int = 0) -> Text {
  "OBS S{station.zero_pad(5)} 2020-01-01T00:00:00Z temp=7.5".pad_end(size, '5')
}

// Sends each report three times.
fn send_reports(edit collector: Collector, from: Int, to: Int, size: Int = 0) {
  for first in from..to by reports_per_round {
    began = Clock.monotonic()
    round = List.filled_by(3 * reports_per_round, i => report(first + i / 3, size))
    collector.send_paced(round, per_round: round.size)
    _ = tasks.sleep(began + round_time - Clock.monotonic())
  }
}

fn read_next_connection(pipeline: Pipeline) -> List<Text> {
  harness.read_lines(pipeline.accept(), last: report(stations - 1))
}

fn interrupt(take collector: Collector, is_killed: Bool) {
  send_reports(edit collector, 0, 10_000)
  for station in 10_000..10_200 { collector.send(report(station)) }
  if is_killed { collector.kill() } else { collector.stop() }
}

fn check_interruption(port: net.Port, is_killed: Bool) {
  options: List<Text> = ["--state", "{port}", "--capacity", "{stations}"]
  pipeline = Pipeline.listen(port)
  (_, before) = tasks.all(
    () => interrupt(Collector.start(port, options), is_killed),
    () => read_next_connection(pipeline),
  )

  var second = Collector.start(port, options)
  (_, after) =
    tasks.all(() => send_reports(edit second, 0, stations), () => read_next_connection(pipeline))
  second.stop()

  received = before + after
  if Set.of(received).size != received.size { panic("a line was sent twice") }
  if not received.is_sorted() { panic("the lines are out of order") }
  if stations - received.size > (if is_killed { 100 } else { 0 }) { panic("too many were lost") }
}

fn check_privacy(folder: Path) {
  for name in io.list_names(folder) {
    details = file_details.metadata("{folder}/{name}", false) else panic("the file has gone")
    if details.mode & 0o077 != 0 { panic("others can read a file") }
  }
}

// 40 MB of reports pass through a ring of 1,000, and no more than 500 wait at a time.
fn check_long_run(port: net.Port) {
  folder: Path = "long"
  options: List<Text> = ["--state", "long", "--capacity", "1000"]
  var pipeline = Pipeline.listen(port), first = Collector.start(port, options)
  for from in 0..stations by 500 {
    send_reports(edit first, from, from + 500, size: 2000)
    for station in from..from + 500 { pipeline.expect_line(report(station, 2000)) }

    // This is README.md's bound.
    if io.list(folder).sum(entry => entry.stat.size) > 4 * (1000 * 100 + 500 * 2010) + 10_000_000 {
      panic("the folder is too large")
    }
  }

  pipeline.hang_up()
  first.stop()
  check_privacy(folder)

  // A careless copy would leave them so.
  for name in io.list_names(folder) { file_details.chmod("{folder}/{name}", 0o644) }
  var second = Collector.start(port, options)
  _ = second.log().skip_to("warn: the saved state was open to other users")
  _ = second.log().skip_to("info: restored ring=1000 backlog=0")
  check_privacy(folder)
  send_reports(edit second, stations - 1000, stations, size: 2000)
  second.signal(:int)
  _ = second.log().skip_to("info: totals forwarded=0 corrections=0 duplicates=3000 ")
}

fn main() {
  port = harness.first_port()
  check_interruption(port, is_killed: true)
  check_interruption(port + 1, is_killed: false)
  check_long_run(port + 2)
}
