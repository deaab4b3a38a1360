// Opens or refuses the folder that --state names. It has a write-ahead log whose records are
// batches, and a checkpoint takes their place from time to time.
import bytes
import error
import logging
import server/wal
import ./image { Batch, Image }
import ./ring { Capacity }
import ./state_files { Files, NotPrivate }

// It's locked against other collectors for as long as it's open.
pub data Folder {
  log: wal.Writer,
  image: Image,  // what the log holds
  start: Batch,  // the batch that begins this run, which isn't saved yet
}

// Changes nothing that's saved. If it returns none, it has logged why.
pub fn open(path: Path, capacity: Capacity) -> Folder? {
  files = Files.new(path)

  // `wal.open` would take such a folder for a new one.
  if files.have_lost_their_log() { return refuse(path, describe(:damaged), "its log is gone") }

  var image = Image.new(capacity)
  log = files.open_privately(() => replay(path, edit image)) catch e {
    return match e {
      error.Error(failure) => refuse(path, describe(failure.cause), "{failure}")
      NotPrivate(failure) => refuse(path, "the state folder can't be written", failure.reason)
    }
  }

  if image.is_running { logging.warn("the last run didn't stop cleanly") }
  start = image.start_batch(capacity)
  Folder { log, image, start }
}

// Opens the log, or begins one, and applies its batches to the image.
fn replay(path: Path, edit image: Image) -> wal.Writer {
  wal.open(path, state_files.log_name, record => {
    bytes.try_decode<Batch>(record) is some(batch) and image.apply(batch)
  })
}

fn refuse(path: Path, message: LogLine, reason: LogLine) -> Folder? {
  logging.error(message, [("folder", "{path}"), ("error", reason)])
  none
}

table describe(cause: error.Cause) -> LogLine {
  :damaged => "the state folder is damaged"
  :busy    => "the state folder is in use by another collector"
  else     => "the state folder can't be read or written"
}

// What this run begins with.
pub fn Folder.restored(self) -> Image {
  var image = copy @image
  image.apply_own(@start)
  image
}
