// Pauses the built collector while more datagrams arrive than its socket holds. Each has to be
// either forwarded or counted as lost.
import net
import tasks
import ./harness { Collector, Pipeline }

const reports = 20_000
const warning = "warn: datagrams were lost at the socket count="

fn send_reports(collector: Collector, count: Int) {
  for station in 0..count {
    collector.send("OBS S{station} 2020-01-01T00:00:00Z temp=7.5")
  }
}

fn pause_and_overfill(collector: Collector) {
  collector.signal(:stop)
  _ = tasks.sleep(500ms)
  send_reports(collector, reports)
}

// Tells the collector to stop, and returns how many lines the pipeline got.
fn stop_and_count(collector: Collector, pipeline: Pipeline) -> Int {
  connection = pipeline.accept()
  collector.signal(:term)
  harness.read_lines(connection).size
}

fn check_pause(port: net.Port) {
  pipeline = Pipeline.listen(port)
  var collector = Collector.start(port)
  pause_and_overfill(collector)
  collector.signal(:cont)
  lost = tasks.limit_waits(5s, () => collector.log().expect_next(warning))

  forwarded = stop_and_count(collector, pipeline)
  if lost != "{reports - forwarded}" { panic("the count is wrong") }
  if collector.log().expect_next(warning) != lost { panic("the last count is wrong") }
  _ = collector.log().expect_next("info: totals forwarded={forwarded} ")
  collector.expect_exit(0)
}

// Its log's reader has gone, and it's told to stop before it resumes.
fn check_printed_totals(port: net.Port) {
  pipeline = Pipeline.listen(port)
  var collector = Collector.start(port)
  collector.log().close()
  pause_and_overfill(collector)
  collector.signal(:term)
  collector.signal(:cont)

  forwarded = stop_and_count(collector, pipeline)
  totals = collector.output.expect_next("totals ")
  if not totals.ends_with(" stale=0 unsent=0 lost={reports - forwarded}") {
    panic("the printed totals are wrong")
  }
}

fn check_no_loss(port: net.Port) {
  pipeline = Pipeline.listen(port)
  var collector = Collector.start(port)
  send_reports(collector, 100)
  _ = tasks.sleep(2s)
  if stop_and_count(collector, pipeline) != 100 { panic("a report was lost") }
  _ = collector.log().expect_next("info: totals forwarded=100 ")
}

fn main() {
  port = harness.first_port()
  check_pause(port)
  check_printed_totals(port + 1)
  check_no_loss(port + 2)
}
