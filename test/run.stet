// Runs the built collector on real sockets, with enough reports to overfill the default ring, and
// with the largest report and the largest datagram.
import time
import ./harness { Collector, Pipeline }

const stations = 20
const rounds = 6000

// Each round is a minute later than the one before.
fn report(kind: Str, station: Int, round: Int) -> Text {
  observed_at = Moment.from_seconds(1_700_000_000) + 1m * round
  "{kind} S{station} {time.format(observed_at)} temp=7.5"
}

fn main() {
  port = harness.first_port()
  var pipeline = Pipeline.listen(port)
  collector = Collector.start(port, log: :discard)

  largest = report("OBS", 0, -1).pad_end(4096, '5')
  for datagram in ["", "{largest}5", largest.pad_end(65_507, '5'), largest] {
    collector.send(datagram)
  }

  pipeline.expect_line(largest)

  // Waiting for each round's lines keeps the socket's buffer from overflowing.
  for round in 0..rounds {
    for _ in 0..3 {
      for station in 0..stations { collector.send(report("OBS", station, round)) }
    }

    for station in 0..stations { pipeline.expect_line(report("OBS", station, round)) }
  }

  // The ring holds the latest 100,000 reports, and no more.
  oldest_held = rounds - 100_000 / stations
  for kind in ["OBS", "COR", "COR", "OBS"] { collector.send(report(kind, 0, oldest_held)) }
  collector.send(report("OBS", 9, oldest_held - 1))
  pipeline.expect_line(report("COR", 0, oldest_held))
  pipeline.expect_line(report("OBS", 9, oldest_held - 1))

  collector.stop(grace: 10s)
  pipeline.expect_end()
}
