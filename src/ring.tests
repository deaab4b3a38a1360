fn entry_at(minute: u8, station: Str = "A", fingerprint: u64 = 0) -> Entry {
  Entry { observation: Observation { time: Moment.epoch() + 1m * minute, station }, fingerprint }
}

fn ring_of(capacity: Capacity, entries: [Entry]) -> Ring {
  var ring = Ring.new(capacity)
  for entry in entries { ring.remember(entry) }
  ring
}

test "only the same station, time and fingerprint make a duplicate" {
  ring = ring_of(9, [entry_at(1)])
  expect ring.judge(entry_at(1)) == :duplicate
  expect ring.judge(entry_at(2)) == :fresh
  expect ring.judge(entry_at(1, station: "B")) == :fresh
  expect ring.judge(entry_at(1, fingerprint: 7)) == :fresh
}

test "eviction goes by observation time, and not by arrival or station" {
  ring = ring_of(3, [entry_at(5, "A"), entry_at(1, "Z"), entry_at(3, "B"), entry_at(4, "C")])
  expect ring.held.keys() == [entry_at(3, "B"), entry_at(4, "C"), entry_at(5, "A")]
}

test "a report that's older than all in a full ring is held, and is the next to go" {
  var ring = ring_of(2, [entry_at(5), entry_at(6), entry_at(1)])
  expect ring.held.keys() == [entry_at(1), entry_at(6)]
  ring.remember(entry_at(2))
  expect ring.held.keys() == [entry_at(2), entry_at(6)]
}
