// The reports that wait for the pipeline, in order of arrival. A dropped original only leaves a
// hole in the record, but a dropped correction leaves a wrong value, so it has twice the room.
import tasks
import ./report { Kind }

// Woken when a report is added, or the queue is closed.
pub const changed = tasks.Notify.new()

pub type Limit = Int where 1 <= it <= 1_000_000_000

data Waiting { line: Text, kind: Kind }

pub type Queue { limit: Limit, waiting: Deque<Waiting> = Deque(), was_closed: Bool = false }

pub fn Queue.new(limit: Limit) -> Queue { Queue { limit } }

// Returns false if there's no room for a report of this kind.
pub fn Queue.offer(edit self, take line: Text, kind: Kind) -> Bool {
  room = match kind {
    :original => @limit
    :correction => 2 * @limit
  }

  if @waiting.size >= room { return false }
  @waiting.push_back(Waiting { line, kind })
  changed.wake_all()
  true
}

pub fn Queue.take_first(edit self) -> Text? {
  first = try @waiting.pop_front()
  take first.line
}

pub fn Queue.size(self) -> Size { @waiting.size }

// Says that no more reports will be offered.
pub fn Queue.close(edit self) {
  @was_closed = true
  changed.wake_all()
}

pub fn Queue.is_closed(self) -> Bool { @was_closed }
