// How a run ended: the log's last lines, and the exit code. A server's log drops lines while its
// reader is far behind, but these have the only count of what the dropped ones said, so they take
// more care.
import io
import logging
import runtime
import tasks
import ./collector { Totals }
import ./losses

// How long the log's reader has to catch up. Without a limit, a stuck one would keep the collector
// from exiting.
const catch_up_timeout = 5s
const print_timeout = 500ms
const poll_interval = 10ms

pub data Summary {
  totals: Totals,
  lost_datagrams: Int,  // dropped by the system at the socket
  unsent: Int,          // reports that the pipeline may never get
  kept: Int,            // reports that are saved for the next start
  has_failed: Bool,     // The socket failed, or saving did.
}

pub fn Summary.exit_code(self) -> u8 {
  if @has_failed or @unsent != 0 { 1 } else { 0 }
}

// Logs the counts. If they may not reach the log's reader, they go to standard output too.
pub fn Summary.publish(self) {
  deadline = Clock.monotonic() + catch_up_timeout
  _ = wait_for_log(deadline)
  dropped_log_lines = runtime.read(:log_lost)
  var counts = @totals.by_name() + [("unsent", @unsent)]
  if @kept > 0 {
    logging.log(:info, "reports were kept for the next start", numbers: [("count", @kept)])
    counts.push(("kept", @kept))
  }

  if @lost_datagrams > 0 {
    losses.warn(@lost_datagrams)
    counts.push(("lost", @lost_datagrams))
  }

  if @unsent > 0 {
    logging.log(:error, "reports were left unsent", numbers: [("count", @unsent)])
  }

  logging.log(:info, "totals", numbers: @totals.by_name())
  if not wait_for_log(deadline) or runtime.read(:log_lost) != dropped_log_lines { print(counts) }
}

// Returns whether the log has no lines waiting for its reader. It sleeps first, because a line that
// has waited less than a millisecond doesn't show.
fn wait_for_log(deadline: MonotonicTime) -> Bool {
  while tasks.sleep(poll_interval) is :woke {
    if runtime.read(:log_behind_ms) is none | some(0) { return true }
    if Clock.monotonic() >= deadline { break }
  }

  false
}

// Standard output may be the very pipe that's stuck. A plain print would then hold up the exit, and
// turn its code into that of a panic.
fn print(counts: [(LogLine, Int)]) {
  words = counts.map(((name, count)) => "{name}={count}")
  tasks.limit_waits(print_timeout, () => {
    io.write_stdout("totals {words.join(" ")}\n") catch _ {}  // There's nowhere left to say so.
  })
}
