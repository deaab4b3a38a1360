// Writes the journal's batches to the state folder's log, and its checkpoints when they're due.
import bytes
import error
import logging
import tasks
import server/wal
import ./image { Batch }
import ./journal { Journal }
import ./mirror { Lender, Mirror }
import ./state { Folder }

// How long changes gather when nothing is waiting for them. That leaves the disk most of the second
// that a crash may forget.
const save_delay = 200ms

// Saves the journal's changes for as long as `serve` runs, and then that the run has stopped. If
// the folder can't be written to begin with, it logs that and returns none.
pub fn save_during<R: Owned>(take folder: Folder, serve: fn() -> R) -> R? {
  Folder { log, image, start } = take folder
  with wal.Wal = take log, Mirror = Lender.new(image) {
    tasks.cancel_when(
      () => {
        if not begin(start) { return none }
        tasks.all(() => serve_and_close(serve), save_changes).0
      },
      () => wal.run_writer(write_checkpoint, record => bytes.try_decode<Batch>(record) is not none),
    )
  }
}

fn begin(start: Batch) -> Bool {
  {
    // Otherwise, runs that keep crashing could make the log grow without end.
    if wal.is_checkpoint_due() and not wal.checkpoint_now() {
      fail error.other("a checkpoint failed")
    }

    save(start)
  } catch e {
    logging.error("the state folder can't be written", [("error", "{e}")])
    return false
  }

  true
}

fn serve_and_close<R>(serve: fn() -> R) -> R {
  outcome = serve()
  Journal.close()
  outcome
}

fn save_changes() {
  claim before Journal.confirm() { last save returned _ }

  loop {
    _ = journal.changed.wait_until(forever, () => Journal.has_changes())
    _ = journal.changed.wait_until(save_delay, () => Journal.is_urgent())
    batch = Journal.take_batch()
    is_last = batch.has_stopped
    save(batch) catch e {
      logging.error("the state could not be saved", [("error", "{e}")])
      return Journal.note_failure()
    }

    Journal.confirm()
    if is_last { return }
  }
}

fn save(take batch: Batch) {
  claim if succeeds {
    last wal.write returned number and last wal.wait_synced(number) returned true
  }

  number = wal.write(bytes.encode(batch)) catch reason { fail reason.error() }
  Mirror.follow(batch)
  if not wal.wait_synced(number) { fail error.other("the disk didn't confirm a write") }
}

fn write_checkpoint(checkpoint: wal.Checkpoint) -> Bool {
  image = Mirror.lend()
  var is_whole = true
  image.each_batch(batch => {
    checkpoint.put(bytes.encode(batch))
    if not checkpoint.yield_now() { fail NoAnswer {} }
  }) catch _ {
    is_whole = false
  }

  Mirror.end_loan(image)
  is_whole
}
