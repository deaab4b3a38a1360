// Floods the built collector's log while nobody reads it, and then stops the collector. It has to
// go on forwarding, to exit, and to get its exact totals out.
import net
import tasks
import ./harness { Collector, Pipeline }

// Their log lines come to some 2 MB, which is twice what's kept for a reader that's behind.
const rounds = 400
const noise_per_round = 50

const totals =
  "totals forwarded=400 corrections=0 duplicates=0 superseded=0 malformed=20000 dropped=0 stale=0"

type Reader = resumes | stays_stuck | hangs_up

// Waiting for each round's report keeps the socket's buffer from overflowing.
fn flood(collector: Collector, port: net.Port) {
  var pipeline = Pipeline.listen(port)
  for round in 0..rounds {
    for _ in 0..noise_per_round { collector.send("static") }
    report = "OBS S{round} 2020-01-01T00:00:00Z temp=7.5"
    collector.send(report)
    pipeline.expect_line(report)
  }
}

fn check(port: net.Port, reader: Reader) {
  var collector = Collector.start(port)
  flood(collector, port)

  if reader is :hangs_up { collector.log().close() }
  collector.signal(:term)
  if reader is :resumes {
    _ = tasks.sleep(1s)
    logged = collector.log().read_to_end()
    if logged.count(line => line.contains("lines weren't written")) != 1 {
      panic("the log didn't say that it had overflowed")
    }

    if logged.last() != "info: {totals}" { panic("the log didn't end with the totals") }
  }

  // A stuck log makes the shutdown long, and no part of it may be cut short by SIGHUP.
  collector.signal_during(:hup, () => tasks.limit_waits(30s, () => collector.expect_exit(0)))
  expected: List<Text> = if reader is :resumes { [] } else { ["{totals} unsent=0"] }
  if collector.output.read_to_end() != expected { panic("standard output had the wrong lines") }
}

// The totals have nowhere to go, but that's no reason to hang, or to fail. This one gets SIGINT.
fn check_one_stuck_pipe(port: net.Port) {
  collector = Collector.start(port, log: :same_as_output)
  flood(collector, port)
  collector.stop(by: :int)
}

fn main() {
  port = harness.first_port()
  _ = tasks.all(
    () => {
      for reader in Reader.all { check(port, reader) }
    },
    () => check_one_stuck_pipe(port + 1),
  )
}
