fn entry_at(minute: u8, station: Str = "A", fingerprint: u64 = 0) -> Entry {
  observation = Observation { time: Moment.epoch() + 1m * minute, station }
  Entry { observation, is_correction: false, fingerprint }
}

fn correction_at(minute: u8, fingerprint: u64 = 0) -> Entry {
  Entry { ..entry_at(minute, fingerprint: fingerprint), is_correction: true }
}

fn ring_of(capacity: Capacity, entries: [Entry]) -> Ring {
  var ring = Ring.new(capacity)
  for entry in entries {
    if ring.judge(entry) is :fresh { ring.remember(entry) }
  }

  ring
}

test "only the same station, time and fingerprint make a duplicate" {
  ring = ring_of(9, [entry_at(1)])
  expect ring.judge(entry_at(1)) == :duplicate
  expect ring.judge(entry_at(2)) == :fresh
  expect ring.judge(entry_at(1, station: "B")) == :fresh
  expect ring.judge(entry_at(1, fingerprint: 7)) == :fresh
}

test "eviction goes by observation time, and not by arrival or station" {
  ring = ring_of(3, [entry_at(5, "A"), entry_at(1, "Z"), entry_at(3, "B"), entry_at(4, "C")])
  expect ring.held.keys() == [entry_at(3, "B"), entry_at(4, "C"), entry_at(5, "A")]
}

test "among equally old entries, the station whose name sorts first is evicted" {
  // Names sort by their bytes, so capitals come first, and S10 is before S9.
  (first, second) = each(("A", "B"), ("A", "AA"), ("Z", "a"), ("S10", "S9"))
  evicted = Entry { ..entry_at(1, first, u64.max_value()), is_correction: each(false, true) }
  kept = entry_at(1, second)
  arrivals = each([evicted, kept, entry_at(2)], [kept, evicted, entry_at(2)])
  expect ring_of(2, arrivals).held.keys() == [kept, entry_at(2)]
}

test "a report that's older than all in a full ring is held, and is the next to go" {
  var ring = ring_of(2, [entry_at(5), entry_at(6), entry_at(1)])
  expect ring.held.keys() == [entry_at(1), entry_at(6)]
  ring.remember(entry_at(2))
  expect ring.held.keys() == [entry_at(2), entry_at(6)]
}

test "a correction replaces each original of its station and time, and evicts nothing" {
  originals = [entry_at(2), entry_at(2, fingerprint: u64.max_value())]
  ring = ring_of(4, [entry_at(1), originals[0], originals[1], entry_at(2, "B"), correction_at(2)])
  expect ring.held.keys() == [entry_at(1), correction_at(2), entry_at(2, "B")]
}

test "a correction is fresh even with its original's content, and only its copy is a duplicate" {
  expect ring_of(9, [entry_at(1)]).judge(correction_at(1)) == :fresh
  expect ring_of(9, [correction_at(1)]).judge(correction_at(1)) == :duplicate
  expect ring_of(9, [correction_at(1)]).judge(correction_at(1, fingerprint: 7)) == :fresh
}

test "a correction supersedes only the originals of its own station and time" {
  ring = ring_of(9, [correction_at(2)])
  expect ring.judge(entry_at(2, fingerprint: 7)) == :superseded
  expect ring.judge(entry_at(1)) == :fresh
  expect ring.judge(entry_at(3)) == :fresh
  expect ring.judge(entry_at(2, "B")) == :fresh
}

test "a ring that's made smaller evicts in the usual order, and a larger one keeps all" {
  in_order = [entry_at(1, "Z"), entry_at(2, "A"), entry_at(2, "B"), entry_at(3, "A")]
  var ring = ring_of(4, in_order.reversed()), visited = List<Entry>()
  capacity = each(1, 2, 3, 4, 5)
  ring.resize(capacity)
  ring.each_entry(entry => visited.push(entry))
  expect visited == in_order.last_items(capacity)

  ring.remember(entry_at(9))
  expect ring.size() == capacity
}
