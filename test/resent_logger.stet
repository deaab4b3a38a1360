// Runs the built collector for three days of 300 stations, with the largest --max-age that
// README.md allows for the default ring. One station then resends those days three times over.
import time
import ./harness { Collector, Pipeline }

const stations = 300

// Each station has a report for every 10 minutes, and 55 hours hold this many of them.
const times = 432
const recent_times = 330

// The other 102 are stale, from each station at first and then in each of the three resends.
const totals = "totals forwarded=99000 corrections=0 duplicates=990 superseded=0 "
  + "malformed=2619 dropped=0 stale=30906"

// The oldest comes first. None is within 5 minutes of the limit, so the script has that long.
fn report(station: Int, number: Int, began: Moment) -> Text {
  "OBS S{station} {time.format(began + 5m - 10m * (times - number))} temp=7.5"
}

fn main() {
  port = harness.first_port()
  var collector = Collector.start(port, ["--max-age", "55"])
  began = Clock.now()
  reports = List.filled_by(times * stations, i => report(i % stations, i / stations, began))
  collector.send_paced(reports)

  // The logger's oldest report has the largest size.
  var logger = List.filled_by(times, number => report(0, number, began))
  logger[0] = logger[0].pad_end(4096, '5')
  for _ in 0..3 { collector.send_paced(logger) }

  var pipeline = Pipeline.listen(port)
  for line in reports.last_items(recent_times * stations) { pipeline.expect_line(line) }
  collector.signal(:term)
  pipeline.expect_end()
  pipeline.hang_up()

  _ = collector.log().skip_to("info: {totals}")
  collector.expect_exit(0)
}
