// Fills the built collector's default backlog to both of its limits while the pipeline is down.
// What it took then has to arrive in order.
import ./harness { Collector, Pipeline }

const limit = 100_000

const totals = "totals forwarded=200001 corrections=100000 duplicates=0 superseded=0 "
  + "malformed=4002 dropped=99 stale=0"

fn report(kind: Str, station: Int) -> Text { "{kind} S{station} 2020-01-01T00:00:00Z temp=7.5" }

fn main() {
  port = harness.first_port()
  var collector = Collector.start(port)
  for kind in ["OBS", "COR"] {
    collector.send_paced(List.filled_by(limit + 50, station => report(kind, station)))
  }

  // The first original was being sent, so it didn't count.
  var pipeline = Pipeline.listen(port)
  for station in 0..limit + 1 { pipeline.expect_line(report("OBS", station)) }
  for station in 0..limit { pipeline.expect_line(report("COR", station)) }
  pipeline.hang_up()

  collector.stop()
  _ = collector.log().skip_to("info: {totals}")
}
