// The log's last lines. A server's log drops lines while its reader is far behind, but these have
// the only count of what the dropped ones said, so they take more care.
import io
import logging
import runtime
import tasks
import ./collector { Totals }
import ./losses

// How long the log's reader has to catch up. Without a limit, a stuck one would keep the collector
// from exiting.
const catch_up_timeout = 5s
const print_timeout = 500ms
const poll_interval = 10ms

// Logs the totals, how many datagrams were lost at the socket, and how many reports were left
// unsent or kept. If they may not reach the log's reader, they go to standard output too.
pub fn publish(totals: Totals, lost: Int, unsent: Int, kept: Int = 0) {
  deadline = Clock.monotonic() + catch_up_timeout
  _ = wait_for_log(deadline)
  lost_before = runtime.read(:log_lost)
  var counts = totals.by_name() + [("unsent", unsent)]
  if kept > 0 {
    logging.log(:info, "reports were kept for the next start", numbers: [("count", kept)])
    counts.push(("kept", kept))
  }

  if lost > 0 {
    losses.warn(lost)
    counts.push(("lost", lost))
  }

  if unsent > 0 {
    logging.log(:error, "reports were left unsent", numbers: [("count", unsent)])
  }

  logging.log(:info, "totals", numbers: totals.by_name())
  if not wait_for_log(deadline) or runtime.read(:log_lost) != lost_before { print(counts) }
}

// Returns whether the log has no lines waiting for its reader. It sleeps first, because a line that
// has waited less than a millisecond doesn't show.
fn wait_for_log(deadline: MonotonicTime) -> Bool {
  while tasks.sleep(poll_interval) is :woke {
    if runtime.read(:log_behind_ms) is none | some(0) { return true }
    if Clock.monotonic() >= deadline { break }
  }

  false
}

// Standard output may be the very pipe that's stuck. A plain print would then hold up the exit, and
// turn its code into that of a panic.
fn print(counts: [(LogLine, Int)]) {
  words = counts.map(((name, count)) => "{name}={count}")
  tasks.limit_waits(print_timeout, () => {
    io.write_stdout("totals {words.join(" ")}\n") catch _ {}  // There's nowhere left to say so.
  })
}
