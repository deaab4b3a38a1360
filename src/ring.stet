// Remembers the reports that were forwarded, in order of observation time. Reports arrive in any
// order, so it's a sorted map and not a circular buffer, where a late one would shift the rest.
import sorted
import ./report { Observation }

pub type Capacity = Size where it >= 1

// Entries are ordered by their fields, so the first has the oldest observation time, and those of
// one observation are side by side.
pub data Entry is Ordered { observation: Observation, is_correction: Bool, fingerprint: u64 }

pub type Verdict =
  | fresh       // It's to be forwarded.
  | duplicate   // The ring holds this very report.
  | superseded  // It's an original, and the ring holds its correction.

pub type Ring { capacity: Capacity, held: sorted.SortedMap<Entry, ()> }

pub fn Ring.new(capacity: Capacity) -> Ring { Ring { capacity, held: sorted.SortedMap.new() } }

pub fn Ring.judge(self, entry: Entry) -> Verdict {
  if @held.has(entry) { return :duplicate }
  if entry.is_correction { return :fresh }
  if first_of(@held, entry.observation)?.is_correction == true { :superseded } else { :fresh }
}

// Adds the entry of a fresh report. A correction replaces all that's held for its observation.
pub fn Ring.remember(edit self, entry: Entry) {
  if entry.is_correction { remove_all_of(edit @held, entry.observation) }

  // Evicting first keeps the new entry even if it's the oldest, since its copies are on their way.
  if @held.size == @capacity { _ = @held.pop_first() }
  _ = @held.put(entry, ())
}

fn first_of(held: sorted.SortedMap<Entry, ()>, observation: Observation) -> Entry? {
  var later = held.iter().at_least(Entry { observation, is_correction: false, fingerprint: 0 })
  first = try later.next()
  if first.key.observation == observation { first.key } else { none }
}

fn remove_all_of(edit held: sorted.SortedMap<Entry, ()>, observation: Observation) {
  while first_of(held, observation) is some(entry) { _ = held.remove(entry) }
}
