// Opens or refuses the folder that --state names. It has a write-ahead log whose records are
// batches, and a checkpoint takes their place from time to time.
import bytes
import error
import file_details
import io
import logging
import server/wal
import ./image { Batch, Image }
import ./ring { Capacity }

// It's locked against other collectors for as long as it's open.
pub data Folder {
  log: wal.Writer,
  image: Image,  // what the log holds
  start: Batch,  // the batch that begins this run, which isn't saved yet
}

// Changes nothing that's saved. If it returns none, it has logged why.
pub fn open(path: Path, capacity: Capacity) -> Folder? {
  if has_lost_its_log(path) {
    logging.error(describe(:damaged), [("folder", "{path}"), ("error", "its log is gone")])
    return none
  }

  // Opening a log may write to its files.
  if has_exposed_log(path) and not make_private(path) { return none }

  var image = Image.new(capacity)
  log = wal.open(path, "state", record => {
    bytes.try_decode<Batch>(record) is some(batch) and image.apply(batch)
  }) catch e {
    logging.error(describe(e.cause), [("folder", "{path}"), ("error", "{e}")])
    return none
  }

  // On a disk that ignores modes, even a new log is open to others.
  if not make_private(path) { return none }

  if image.is_running { logging.warn("the last run didn't stop cleanly") }
  start = image.start_batch(capacity)
  Folder { log, image, start }
}

// `wal.open` would begin a new log, though state.end shows that there has been one. It's left to
// report a folder that can't be read.
fn has_lost_its_log(path: Path) -> Bool {
  (io.exists("{path}/state.end")
      and is_missing_or_empty("{path}/state.0")
      and is_missing_or_empty("{path}/state.1")) catch _ {
    false
  }
}

fn is_missing_or_empty(file: Path) -> Bool { io.stat(file)?.size is none | some(0) }

// False for files that only have the log's names. It's left to `wal.open` to say what's wrong.
fn has_exposed_log(path: Path) -> Bool {
  {
    if exposed_files(path).is_empty() { return false }
    wal.read(path, "state", _ => true)
  } catch _ {
    return false
  }

  true
}

// The log creates its files private, but a copy of them may not be. If this returns false, it has
// logged why.
fn make_private(path: Path) -> Bool {
  {
    exposed = exposed_files(path)
    if not exposed.is_empty() { logging.warn("the saved state was open to other users") }
    for file in exposed {
      file_details.chmod(file, 0o600)
      if is_open_to_others(file) { fail error.other("its disk ignores modes") }
    }
  } catch e {
    logging.error("the state folder can't be written", [("folder", "{path}"), ("error", "{e}")])
    return false
  }

  true
}

fn exposed_files(path: Path) -> List<Path> {
  own: List<Path> = ["{path}/state.0", "{path}/state.1", "{path}/state.end", "{path}/state.torn"]
  own.filter(is_open_to_others)
}

fn is_open_to_others(file: Path) -> Bool {
  file_details.metadata(file, follow: false) is some(details)
    and details.kind is :file
    and details.mode & 0o077 != 0
}

table describe(cause: error.Cause) -> LogLine {
  :damaged => "the state folder is damaged"
  :busy    => "the state folder is in use by another collector"
  else     => "the state folder can't be read or written"
}

// What this run begins with.
pub fn Folder.restored(self) -> Image {
  var image = copy @image
  image.apply_own(@start)
  image
}
