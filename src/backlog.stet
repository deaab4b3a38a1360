// The reports that wait for the pipeline, in order of arrival. A dropped original only leaves a
// hole in the record, but a dropped correction leaves a wrong value, so it has twice the room.
import tasks
import ./report { Kind }

// Woken when a report is added, or the queue is closed.
pub const changed = tasks.Notify.new()

pub type Limit = Int where 1 <= it <= 1_000_000_000

// With --state, the saved image shares the line, which can be large.
pub data Waiting { line: Frozen<Text>, kind: Kind }

pub type Queue { limit: Limit, waiting: Deque<Waiting> = Deque(), was_closed: Bool = false }
  claim @waiting.size <= 2 * @limit
  claim @count_of(:original) <= @limit

  // Reports come and go only by `offer` and `take_first`, and the limit never changes.
  claim every method except [offer, take_first] { identical(@waiting, old @waiting) }
  claim every method { @limit == old @limit }

spec fn Queue.reports(self) -> [Waiting] { @waiting.into_list() }

spec fn Queue.count_of(self, kind: Kind) -> Int { @reports().count(each => each.kind == kind) }

pub fn Queue.new(limit: Limit) -> Queue {
  claim result.limit == limit and result.waiting.size == 0

  Queue { limit }
}

spec fn fits(reports: [Waiting], limit: Limit) -> Bool {
  reports.size <= 2 * limit and reports.count(each => each.kind == :original) <= limit
}

// The least limit under which all of these may wait.
pub fn smallest_limit(waiting: Deque<Waiting>) -> Int {
  claim every limit: Limit { (result <= limit) == fits(waiting.into_list(), limit) }

  max(waiting.size.ceil_div(2), waiting.count(each => each.kind == :original))
}

// Takes over an earlier run's reports. Returns none if the limit is too small for them.
pub fn Queue.restore(limit: Limit, take waiting: Deque<Waiting>) -> Queue? {
  claim match result {
    some(queue) => queue.limit == limit and queue.reports() == (old waiting).into_list()
    none => not fits((old waiting).into_list(), limit)
  }

  if limit < smallest_limit(waiting) { return none }
  Queue { limit, waiting }
}

// Returns false if there's no room for a report of this kind.
pub fn Queue.offer(edit self, take line: Frozen<Text>, kind: Kind) -> Bool {
  claim result == (old @waiting.size < if kind is :correction { 2 * @limit } else { @limit })
  claim @reports()
    == (old self).reports() + if result { [Waiting { line: old line, kind }] } else { [] }

  // Originals can't crowd a correction out. It takes a whole backlog of other corrections.
  claim if kind is :correction and not result { @count_of(:correction) >= @limit }

  room = match kind {
    :original => @limit
    :correction => 2 * @limit
  }

  if @waiting.size >= room { return false }
  @waiting.push_back(Waiting { line, kind })
  changed.wake_all()
  true
}

pub fn Queue.take_first(edit self) -> Frozen<Text>? {
  claim result == (old self).reports().first()?.line
  claim @reports() == (old self).reports()[min(1, old @waiting.size)..]

  first = try @waiting.pop_front()
  take first.line
}

pub fn Queue.size(self) -> Size { @waiting.size }

// Says that no more reports will be offered.
pub fn Queue.close(edit self) {
  @was_closed = true
  changed.wake_all()
}

pub fn Queue.is_closed(self) -> Bool { @was_closed }
