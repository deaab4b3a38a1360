// Forwards reports to the ingest pipeline, in order, as lines on one TCP connection. They wait in a
// backlog, so that the stations are still heard while the pipeline is slow or down.
import backoff
import error
import logging
import settings
import tasks
import ./backlog { Waiting }
import ./journal { Journal }
import ./link { Link, discard_interval }
import ./report { Kind }

const max_retry_delay = 2s

pub shared port Backlog = backlog.Queue { offer, take_first, size, close, is_closed }

// Queues a line for the pipeline, without waiting. Returns false if the backlog has no room for it.
pub fn forward(line: Str, kind: Kind) -> Bool {
  claim before Backlog.offer(text, as_kind) { text.value == line + "\n" and as_kind == kind }
  claim Backlog.offer.calls.size == 1 and result == (Backlog.offer returned true)
  claim Journal.note_line.calls.size == if result { 1 } else { 0 }
  claim before Journal.note_line(noted) { noted.line.value == line + "\n" and noted.kind == kind }

  text = Frozen.of("{line}\n")
  if not Backlog.offer(text, kind) { return false }
  Journal.note_line(Waiting { line: text, kind })
  true
}

// Lets `deliver` return once it has emptied the backlog.
pub fn close_backlog() { Backlog.close() }

// Sends the backlog's lines until it's closed and empty and the pipeline has hung up, or the task
// is canceled, or saving fails. Returns how many lines are unwritten, or still in transit.
// `first` is a line that an earlier run was sending, which goes ahead and takes no room.
pub fn deliver(peer: settings.Peer, take first: Frozen<Text>? = none) -> Int {
  var connection: Link? = none, undelivered = 0
  while (first.take() else next_line(edit connection)) is some(line) {
    if not send_with_retries(edit connection, peer, line.value) {
      undelivered += 1
      break
    }
  }

  if edit connection is some(open) {
    open.hang_up()
    undelivered += open.lines_in_transit()
  }

  undelivered + Backlog.size()
}

// Returns none once the backlog is closed and empty, or the task is canceled.
fn next_line(edit connection: Link?) -> Frozen<Text>? {
  loop {
    _ = backlog.changed.wait_until(
      discard_interval,
      () => Backlog.size() > 0 or Backlog.is_closed(),
    )
    if tasks.is_canceled() { return none }
    if Backlog.take_first() is some(line) { return line }
    if Backlog.is_closed() { return none }
    drop_if_ended(edit connection)
    if edit connection is some(open) { open.watch_for_silence() }
  }
}

// Once saving has failed, no more lines will be cleared, so there's nothing to wait for.
fn must_give_up() -> Bool { tasks.is_canceled() or Journal.has_failed() }

// Returns false if it had to give up first.
fn send_with_retries(edit connection: Link?, peer: settings.Peer, line: Str) -> Bool {
  var retries = backoff.Backoff.new(max_attempts: Int.max_value(), max_delay: max_retry_delay)
  var has_failed = false
  loop {
    send(edit connection, peer, line) catch e {
      if must_give_up() { return false }
      drop(edit connection)
      if not has_failed {
        logging.warn("the pipeline is unreachable", [("error", "{e}")])
      }

      has_failed = true
      if not retries.wait() { return false }
      continue
    }

    if has_failed { logging.info("the pipeline is reachable again") }
    return true
  }
}

// If this fails, the line's ending wasn't sent, so sending the line again doesn't repeat it.
fn send(edit connection: Link?, peer: settings.Peer, line: Str) {
  claim before Link.write_line(_, _) { last Journal.ask_to_send returned true }
  claim before Link.write_line(open, _) { Link.watch_for_silence called and not open.is_silent }
  claim Link.write_line.calls.size <= 1
  claim (Journal.note_sent called) == (Link.write_line returned _)

  // While the disk clears the line, the connection may end or go silent.
  loop {
    wait_for_live_link(edit connection, peer)
    if Journal.ask_to_send() { break }
    wait_for_disk()
  }

  edit open = connection else panic("it has just connected")
  open.write_line(line)
  Journal.note_sent()
}

// Returns once there's a connection that has neither ended nor gone silent.
fn wait_for_live_link(edit connection: Link?, peer: settings.Peer) {
  loop {
    connect_if_needed(edit connection, peer)
    edit open = connection else panic("it has just connected")
    open.watch_for_silence()
    if not open.is_silent { return }

    Journal.suspend_delivery()
    _ = tasks.sleep(discard_interval)
    if tasks.is_canceled() { fail error.other("the pipeline stayed silent") }
  }
}

// Returns once the line is cleared, or when it's time to look at the connection again.
fn wait_for_disk() {
  _ = journal.confirmed.wait_until(discard_interval, () => Journal.ask_to_send())
  if must_give_up() { fail error.other("the line wasn't cleared") }
}

fn connect_if_needed(edit connection: Link?, peer: settings.Peer) {
  // A write to a connection that the pipeline has closed would succeed, and the line be lost.
  drop_if_ended(edit connection)
  if connection is none { connection = Link.open(peer) }
}

fn drop_if_ended(edit connection: Link?) {
  if connection is some(open) and open.has_ended() { drop(edit connection) }
}

fn drop(edit connection: Link?) {
  if edit connection is some(open) { open.log_any_loss() }
  connection = none
  Journal.suspend_delivery()
}
