// Remembers the reports that were forwarded, in order of observation time. Reports arrive in any
// order, so it's a sorted map and not a circular buffer, where a late one would shift the rest.
import sorted
import ./report { Observation }

pub type Capacity = Size where it >= 1

// Entries are ordered by their fields, so the first has the oldest observation time.
pub data Entry is Ordered { observation: Observation, fingerprint: u64 }

pub type Verdict = fresh | duplicate

pub type Ring { capacity: Capacity, held: sorted.SortedMap<Entry, ()> }

pub fn Ring.new(capacity: Capacity) -> Ring { Ring { capacity, held: sorted.SortedMap.new() } }

pub fn Ring.judge(self, entry: Entry) -> Verdict {
  if @held.has(entry) { :duplicate } else { :fresh }
}

// Adds the entry of a report that has been forwarded.
pub fn Ring.remember(edit self, entry: Entry) {
  // Evicting first keeps the new entry even if it's the oldest, since its copies are on their way.
  if @held.size == @capacity { _ = @held.pop_first() }
  _ = @held.put(entry, ())
}
