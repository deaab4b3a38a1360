// The files that the write-ahead log keeps in the state folder, and who may read them. The log
// creates them private, but a copy of them may not be, and some disks ignore modes.
import error
import file_details
import io
import logging
import server/wal

// The log names its files after this.
pub const log_name = "state"

pub type Files {
  folder: Path,
  records: [Path; 2],  // These take turns, from one checkpoint to the next.
  end: Path,           // where the log ended at a stop
  torn: Path,          // what a crash cut short
}

pub fn Files.new(folder: Path) -> Files {
  Files {
    folder,
    records: ["{folder}/state.0", "{folder}/state.1"],
    end: "{folder}/state.end",
    torn: "{folder}/state.torn",
  }
}

// Whether the records are gone, though there has been a log. It's false for a folder that can't be
// read, which `wal.open` reports.
pub fn Files.have_lost_their_log(self) -> Bool {
  (io.exists(@end) and @records.all(is_missing_or_empty)) catch _ { false }
}

fn is_missing_or_empty(file: Path) -> Bool { io.stat(file)?.size is none | some(0) }

pub data NotPrivate { reason: LogLine }

// Calls `open_log`, and fails with NotPrivate unless the log that it returns has private files.
pub fn Files.open_privately<E>(self, open_log: fn() -> wal.Writer fails E) -> wal.Writer {
  // Opening a log may write to it, so one that's already there has to be made private first.
  if @hold_an_exposed_log() { @make_private() }
  log = open_log()

  // Or it has just begun one, which is open to others if the disk ignores modes.
  @make_private()
  log
}

// Files that can't be read as a log may be someone else's, so they keep their modes. `wal.open`
// says what's wrong with them.
fn Files.hold_an_exposed_log(self) -> Bool {
  {
    if @exposed().is_empty() { return false }
    wal.read(@folder, log_name, _ => true)
  } catch _ {
    return false
  }

  true
}

fn Files.make_private(self) {
  {
    exposed = @exposed()
    if not exposed.is_empty() { logging.warn("the saved state was open to other users") }
    for file in exposed {
      file_details.chmod(file, 0o600)
      if is_open_to_others(file) { fail error.other("its disk ignores modes") }
    }
  } catch e {
    fail NotPrivate { reason: "{e}" }
  }
}

fn Files.exposed(self) -> List<Path> { (@records[..] + [@end, @torn]).filter(is_open_to_others) }

fn is_open_to_others(file: Path) -> Bool {
  file_details.metadata(file, follow: false) is some(details)
    and details.kind is :file
    and details.mode & 0o077 != 0
}
