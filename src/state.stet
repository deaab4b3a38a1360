// The folder that --state names. It has a write-ahead log whose records are batches, and a
// checkpoint takes their place from time to time.
import bytes
import error
import file_details
import io
import logging
import tasks
import server/wal
import ./image { Batch, Image }
import ./journal { Journal }
import ./ring { Capacity }

// How long changes gather when nothing is waiting for them. That leaves the disk most of the second
// that a crash may forget.
const save_delay = 200ms

// It's locked against other collectors for as long as it's open.
pub type Folder { log: wal.Writer, image: Image, start: Batch }

// Changes nothing that's saved. If it returns none, it has logged why.
pub fn open(path: Path, capacity: Capacity) -> Folder? {
  if has_lost_its_log(path) {
    logging.error(describe(:damaged), [("folder", "{path}"), ("error", "its log is gone")])
    return none
  }

  // Opening a log may write to its files.
  if has_exposed_log(path) and not make_private(path) { return none }

  var image = Image.new(capacity)
  log = wal.open(path, "state", record => {
    bytes.try_decode<Batch>(record) is some(batch) and image.apply(batch)
  }) catch e {
    logging.error(describe(e.cause), [("folder", "{path}"), ("error", "{e}")])
    return none
  }

  // On a disk that ignores modes, even a new log is open to others.
  if not make_private(path) { return none }

  if image.is_running { logging.warn("the last run didn't stop cleanly") }
  start = image.start_batch(capacity)
  Folder { log, image, start }
}

// `wal.open` would begin a new log, though state.end shows that there has been one. It's left to
// report a folder that can't be read.
fn has_lost_its_log(path: Path) -> Bool {
  (io.exists("{path}/state.end")
      and is_missing_or_empty("{path}/state.0")
      and is_missing_or_empty("{path}/state.1")) catch _ {
    false
  }
}

fn is_missing_or_empty(file: Path) -> Bool { io.stat(file)?.size is none | some(0) }

// False for files that only have the log's names. It's left to `wal.open` to say what's wrong.
fn has_exposed_log(path: Path) -> Bool {
  {
    if exposed_files(path).is_empty() { return false }
    wal.read(path, "state", _ => true)
  } catch _ {
    return false
  }

  true
}

// The log creates its files private, but a copy of them may not be. If this returns false, it has
// logged why.
fn make_private(path: Path) -> Bool {
  {
    exposed = exposed_files(path)
    if not exposed.is_empty() { logging.warn("the saved state was open to other users") }
    for file in exposed {
      file_details.chmod(file, 0o600)
      if is_open_to_others(file) { fail error.other("its disk ignores modes") }
    }
  } catch e {
    logging.error("the state folder can't be written", [("folder", "{path}"), ("error", "{e}")])
    return false
  }

  true
}

fn exposed_files(path: Path) -> List<Path> {
  own: List<Path> = ["{path}/state.0", "{path}/state.1", "{path}/state.end", "{path}/state.torn"]
  own.filter(is_open_to_others)
}

fn is_open_to_others(file: Path) -> Bool {
  file_details.metadata(file, follow: false) is some(details)
    and details.kind is :file
    and details.mode & 0o077 != 0
}

table describe(cause: error.Cause) -> LogLine {
  :damaged => "the state folder is damaged"
  :busy    => "the state folder is in use by another collector"
  else     => "the state folder can't be read or written"
}

// What this run begins with.
pub fn Folder.restored(self) -> Image {
  var image = copy @image
  follow(edit image, @start)
  image
}

fn follow(edit image: Image, batch: Batch) {
  if not image.apply(batch) { panic("this run's own batches are in order") }
}

// The image of what the log holds. A checkpoint borrows it, so that it sees one state throughout,
// while the collector goes on.
shared port Mirror = Lender { follow, lend, take_back }

type Lender { image: Image?, missed: List<Batch> = [] }

fn Lender.follow(edit self, take batch: Batch) {
  if edit @image is some(image) { follow(edit image, batch) } else { @missed.push(batch) }
}

fn Lender.lend(edit self) -> Image { @image.take() else panic("checkpoints don't overlap") }

fn Lender.take_back(edit self, take image: Image) {
  for batch in replace(edit @missed, []) { follow(edit image, batch) }
  @image = image
}

// Saves the journal's changes for as long as `serve` runs, and then that the run has stopped. If
// the folder can't be written to begin with, it logs that and returns none.
pub fn Folder.save_during<R: Owned>(take self, serve: fn() -> R) -> R? {
  Folder { log, image, start } = take self
  with wal.Wal = take log, Mirror = Lender { image } {
    tasks.cancel_when(
      () => {
        if not begin(start) { return none }
        tasks.all(() => serve_and_close(serve), save_changes).0
      },
      () => wal.run_writer(write_checkpoint, record => bytes.try_decode<Batch>(record) is not none),
    )
  }
}

fn begin(start: Batch) -> Bool {
  {
    // Otherwise, runs that keep crashing could make the log grow without end.
    if wal.is_checkpoint_due() and not wal.checkpoint_now() {
      fail error.other("a checkpoint failed")
    }

    save(start)
  } catch e {
    logging.error("the state folder can't be written", [("error", "{e}")])
    return false
  }

  true
}

fn serve_and_close<R>(serve: fn() -> R) -> R {
  outcome = serve()
  Journal.close()
  outcome
}

fn save_changes() {
  claim before Journal.confirm() { last save returned _ }

  loop {
    _ = journal.changed.wait_until(forever, () => Journal.has_changes())
    _ = journal.changed.wait_until(save_delay, () => Journal.is_urgent())
    batch = Journal.take_batch()
    is_last = batch.has_stopped
    save(batch) catch e {
      logging.error("the state could not be saved", [("error", "{e}")])
      return Journal.note_failure()
    }

    Journal.confirm()
    if is_last { return }
  }
}

fn save(take batch: Batch) {
  claim if succeeds {
    last wal.write returned number and last wal.wait_synced(number) returned true
  }

  number = wal.write(bytes.encode(batch)) catch reason { fail reason.error() }
  Mirror.follow(batch)
  if not wal.wait_synced(number) { fail error.other("the disk didn't confirm a write") }
}

fn write_checkpoint(checkpoint: wal.Checkpoint) -> Bool {
  image = Mirror.lend()
  var is_whole = true
  image.each_batch(batch => {
    checkpoint.put(bytes.encode(batch))
    if not checkpoint.yield_now() { fail NoAnswer {} }
  }) catch _ {
    is_whole = false
  }

  Mirror.take_back(image)
  is_whole
}
