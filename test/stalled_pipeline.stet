// Runs the built collector against a pipeline that has stopped reading. A real system holds
// megabytes of lines that the collector has written, and those mustn't pass for delivered.
import net
import tasks
import ./harness { Collector, Pipeline }

// These come to 16 MB, which is more than the sockets' buffers hold.
const reports = 4000

type FirstToGo = collector | pipeline

fn report(station: Int) -> Text { "OBS S{station} 2020-01-01T00:00:00Z ".pad_end(4000, 'x') }

fn logged_number(edit collector: Collector, prefix: Str) -> Int {
  number = tasks.limit_waits(30s, () => collector.log().skip_to(prefix))
  number.to_int() else panic("the line doesn't end with a number")
}

fn check(port: net.Port, first_to_go: FirstToGo) {
  pipeline = Pipeline.listen(port)
  var collector = Collector.start(port)
  collector.send_paced(List.filled_by(reports, report), per_round: 20)
  _ = tasks.sleep(2s)  // The collector fills the buffers.

  connection = pipeline.accept()
  match first_to_go {
    :collector => {
      collector.stop(code: 1)
      unsent = logged_number(edit collector, "error: reports were left unsent count=")
      missing = reports - harness.read_lines(connection).size
      if unsent != missing {
        Log.line("{unsent} reports were called unsent, but {missing} are missing")
        panic("the count is wrong")
      }
    }
    :pipeline => {
      Net.close(connection)
      prefix = "error: the connection broke, so the pipeline may have lost reports unacknowledged="
      if logged_number(edit collector, prefix) == 0 { panic("no lines were counted") }
    }
  }
}

fn main() {
  port = harness.first_port()
  check(port, :collector)
  check(port + 1, :pipeline)
}
