// Gathers changes into batches for the disk, and says when a line may be sent.
//
// The disk and the pipeline can't be written in one step. So lines are first saved as *cleared*,
// which means that a restart won't send them, and only then sent. A crash loses those that were
// cleared and not yet sent, so they're few, and are taken back if their connection ends or goes
// silent.
import tasks
import ./backlog { Waiting }
import ./image { Batch }
import ./ring { Entry }

// The most lines that a crash can lose. Each wait for the disk lets this many be sent.
const max_cleared = 100

// This many lines are saved at once, since writing a large batch would hold up the datagrams.
const full_batch_size = 100

// Woken when there may be more to save.
pub const changed = tasks.Notify.new()

// Woken when a batch has been saved.
pub const confirmed = tasks.Notify.new()

// Woken when one couldn't be, after which no more are tried.
pub const failed = tasks.Notify.new()

pub shared port Journal = Ledger {
  note_entry,
  note_line,
  ask_to_send,
  note_sent,
  suspend_delivery,
  close,
  has_changes,
  is_urgent,
  take_batch,
  confirm,
  note_failure,
  has_failed,
  unwritten,
  kept,
}

default Journal = Ledger.off()

type Delivery =
  | suspended  // It has no connection, or a silent one, or the run has ended.
  | asking     // It has a connection that it may write to, and a line to write.
  | sending    // It has been told that it may write a line on that connection.

// Its counts are of lines that haven't been sent, from the front of the backlog.
pub type Ledger {
  is_on: Bool,
  next: Batch = Batch {},
  saved: Size = 0,     // on the disk
  saving: Size = 0,    // in the batch that's on its way there
  promised: Size = 0,  // cleared by the latest batch, which may still be on its way
  cleared: Size = 0,   // cleared whether or not that batch arrives
  delivery: Delivery = :suspended,
  was_failure: Bool = false,
}
  // A line that may be sent is on the disk, and a crash loses no more than 100.
  claim @cleared <= @promised <= min(@saved, 100)

  // Only word from the disk lets more lines be sent.
  claim every method except [confirm] { @cleared <= old @cleared }
  claim every method except [take_batch] { @promised <= old @promised }
  claim every method { @is_on == old @is_on }

  // A write takes time. Whatever is saved meanwhile, its line stays cleared.
  claim every method except [note_sent, suspend_delivery, close] {
    if (old self).keeps_next_cleared() { @keeps_next_cleared() }
  }

  // No line goes uncounted.
  claim every method except [note_line, note_sent] { @unwritten() == (old self).unwritten() }

spec fn Ledger.keeps_next_cleared(self) -> Bool { @cleared > 0 and @delivery is not :suspended }

// Without --state, nothing is noted and no line has to wait.
pub fn Ledger.off() -> Ledger { Ledger { is_on: false } }

pub fn Ledger.new(restored_lines: Size) -> Ledger { Ledger { is_on: true, saved: restored_lines } }

pub fn Ledger.note_entry(edit self, entry: Entry) {
  if @is_on { @next.remembered.push(entry) }
}

pub fn Ledger.note_line(edit self, line: Waiting) {
  if not @is_on { return }
  @next.queued.push(line)
  changed.wake_all()
}

// Returns whether the next line may be written now. If not, ask again once a batch is confirmed.
pub fn Ledger.ask_to_send(edit self) -> Bool {
  claim result == (not @is_on or @cleared > 0)
  claim if result and @is_on { @keeps_next_cleared() }

  if not @is_on { return true }
  if @cleared > 0 {
    @delivery = :sending
    return true
  }

  @delivery = :asking
  changed.wake_all()
  false
}

// The next line has been written in full.
pub fn Ledger.note_sent(edit self) {
  claim if @is_on {
    @cleared == old @cleared - 1 and @promised == old @promised - 1
  }

  claim if @is_on { @next.sent == old @next.sent + 1 }

  if not @is_on { return }
  @cleared = Size.of(@cleared - 1) else panic("only a cleared line is sent")
  @promised -= 1
  @saved -= 1
  @next.sent += 1
}

// The connection has ended or gone silent. The next batch takes back the lines that were cleared
// for it, so that they survive a crash again. `ask_to_send` ends the suspension.
pub fn Ledger.suspend_delivery(edit self) {
  claim @delivery is :suspended

  @delivery = :suspended
  changed.wake_all()
}

// Makes the next batch the last.
pub fn Ledger.close(edit self) {
  @next.has_stopped = true
  @suspend_delivery()
}

pub fn Ledger.has_changes(self) -> Bool { not @next.queued.is_empty() or @is_urgent() }

pub fn Ledger.is_urgent(self) -> Bool {
  @next.has_stopped or @next.queued.size >= full_batch_size or match @delivery {
    :suspended => @promised > 0
    :asking => @cleared == 0
    :sending => false
  }
}

// A line is only cleared after the batch that queued it. If the disk refuses a batch but keeps it
// anyway, its new reports are then still sent by the next run.
pub fn Ledger.take_batch(edit self) -> Batch {
  claim result.cleared == @promised and result.sent == old @next.sent
  claim result.remembered == old @next.remembered and result.queued == old @next.queued
  claim @next == Batch {}
  claim if old @delivery is :suspended { result.cleared == 0 }

  @promised = match @delivery {
    :suspended => 0
    :asking => min(@saved, max_cleared)
    :sending => @promised
  }

  @cleared = min(@cleared, @promised)
  @saving = add_counts(@saving, @next.queued.size)
  Batch { ..replace(edit @next, Batch {}), cleared: @promised }
}

// The batch that was taken last is on the disk.
pub fn Ledger.confirm(edit self) {
  @saved = add_counts(@saved, replace(edit @saving, 0))
  @cleared = @promised
  confirmed.wake_all()
}

fn add_counts(a: Size, b: Size) -> Size {
  Size.of(a + b) else panic("fewer than 2^56 lines fit in memory")
}

pub fn Ledger.note_failure(edit self) {
  @was_failure = true
  failed.wake_all()
}

pub fn Ledger.has_failed(self) -> Bool { @was_failure }

// How many lines haven't been written in full. A ledger that's off counts none.
pub fn Ledger.unwritten(self) -> Int { @saved + @saving + @next.queued.size }

// Once saving has ended, how many of those are sure to be there for the next start.
pub fn Ledger.kept(self) -> Int {
  if @was_failure { 0 } else { @unwritten() }
}
