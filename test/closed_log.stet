// Runs the built collector with --state on a port that the system chooses, and closes its log.
// Standard output alone has to say where it listens, and what it kept.
import time
import ./harness { Collector }

const totals = "totals forwarded=3 corrections=0 duplicates=0 superseded=0 malformed=0 dropped=0 "
  + "stale=0 unsent=0 kept=3"

fn main() {
  var collector = Collector.start(harness.first_port(), ["--state", "state"], listen_port: 0)
  collector.log().close()
  for station in ["A", "B", "C"] {
    collector.send("OBS {station} {time.format(Clock.now())} temp=7.5")
  }

  collector.stop()
  if collector.output.read_to_end() != [totals] { panic("standard output had the wrong lines") }
}
