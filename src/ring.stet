// Remembers the reports that were forwarded, in order of observation time. Reports arrive in any
// order, so it's a sorted map and not a circular buffer, where a late one would shift the rest.
import sorted
import ./report { Observation }

pub type Capacity = Int where it >= 1

// Entries are ordered by their fields, so the first has the oldest observation time, and those of
// one observation are side by side.
pub data Entry is Ordered { observation: Observation, is_correction: Bool, fingerprint: u64 }

pub type Verdict =
  | fresh       // It's to be forwarded.
  | duplicate   // The ring holds this very report.
  | superseded  // It's an original, and the ring holds its correction.

pub type Ring { pub readonly capacity: Capacity, held: sorted.SortedMap<Entry, ()> }
  claim @held.is_valid()
  claim @held.size <= @capacity

  // A correction is the only entry for its observation.
  claim every a in @held.entries() {
    every b in @held.entries() {
      if a.key.is_correction and a.key.observation == b.key.observation { a.key == b.key }
    }
  }

pub spec fn Ring.holds(self, entry: Entry) -> Bool { @held.has(entry) }

pub spec fn Ring.holds_correction_of(self, observation: Observation) -> Bool {
  any row in @held.entries() { row.key.is_correction and row.key.observation == observation }
}

spec fn replaces(entry: Entry, other: Entry) -> Bool {
  entry.is_correction and entry.observation == other.observation
}

// It holds `entry`, nothing else that's new, and nothing that `entry` replaces.
pub spec fn Ring.has_added(self, entry: Entry, was: Ring) -> Bool {
  @holds(entry) and @capacity == was.capacity and every row in @held.entries() {
    row.key == entry or (was.holds(row.key) and not replaces(entry, row.key))
  }
}

// The order of eviction is spelled out, so that it doesn't rest on the order of Entry's fields.
spec fn goes_no_later(a: Observation, b: Observation) -> Bool {
  a.time < b.time or (a.time == b.time and a.station <= b.station)
}

// What `entry` doesn't replace is still there, unless the ring is full and it was the first to go.
pub spec fn Ring.has_evicted_only_oldest(self, entry: Entry, was: Ring) -> Bool {
  every gone in was.held.entries() {
    if not @holds(gone.key) and not replaces(entry, gone.key) {
      @held.size == @capacity and every row in was.held.entries() {
        goes_no_later(gone.key.observation, row.key.observation)
      }
    }
  }
}

pub fn Ring.new(capacity: Capacity) -> Ring {
  claim result.capacity == capacity and result.held.size == 0

  Ring { capacity, held: sorted.SortedMap.new() }
}

pub fn Ring.size(self) -> Size { @held.size }

// The oldest comes first.
pub fn Ring.each_entry<E>(self, visit: fn(Entry) fails E) {
  for row in @held.iter() { visit(row.key) }
}

// Evicts in the usual order until it fits.
pub fn Ring.resize(edit self, capacity: Capacity) {
  claim @capacity == capacity and @held.size == min(old @held.size, capacity)
  claim @held.entries() == (old @held).entries()[old @held.size - @held.size..]

  while @held.size > capacity { _ = @held.pop_first() }
  @capacity = capacity
}

pub fn Ring.judge(self, entry: Entry) -> Verdict {
  claim (result is :duplicate) == @holds(entry)
  claim (result is :superseded)
    == (not entry.is_correction and @holds_correction_of(entry.observation))

  if @held.has(entry) { return :duplicate }
  if entry.is_correction { return :fresh }
  if first_of(@held, entry.observation)?.is_correction == true { :superseded } else { :fresh }
}

// Adds the entry of a fresh report. A correction replaces all that's held for its observation.
pub fn Ring.remember(edit self, entry: Entry) {
  proved require not @holds(entry)
  proved require entry.is_correction or not @holds_correction_of(entry.observation)

  claim @has_added(entry, old self) and @has_evicted_only_oldest(entry, old self)

  if entry.is_correction { remove_all_of(edit @held, entry.observation) }

  // Evicting first keeps the new entry even if it's the oldest, since its copies are on their way.
  if @held.size == @capacity { _ = @held.pop_first() }
  _ = @held.put(entry, ())
}

fn first_of(held: sorted.SortedMap<Entry, ()>, observation: Observation) -> Entry? {
  proved require held.is_valid()
  claim match result {
    some(entry) => held.has(entry) and entry.observation == observation
    none => every row in held.entries() { row.key.observation != observation }
  }

  var later = held.iter().at_least(Entry { observation, is_correction: false, fingerprint: 0 })
  first = try later.next()
  if first.key.observation == observation { first.key } else { none }
}

fn remove_all_of(edit held: sorted.SortedMap<Entry, ()>, observation: Observation) {
  proved require held.is_valid()
  claim held.is_valid()
  claim held.size < old held.size or identical(held, old held)
  claim every row in held.entries() {
    (old held).has(row.key) and row.key.observation != observation
  }

  claim every row in (old held).entries() {
    held.has(row.key) or row.key.observation == observation
  }

  while first_of(held, observation) is some(entry) {
    invariant held.is_valid()
    invariant held.size < old held.size or identical(held, old held)
    invariant every row in held.entries() { (old held).has(row.key) }
    invariant every row in (old held).entries() {
      held.has(row.key) or row.key.observation == observation
    }

    _ = held.remove(entry)
  }
}
