// What must never happen to the forecasters, said of datagrams and without a word about the ring.
// Nothing calls these functions, which are here to be proved.
part of collector

// The pipeline never gets a report twice in a row, whichever line ending its copy has.
pub fn send_twice(
  edit collector: Collector,
  first: [u8],
  second: [u8],
  now: Moment,
  later: Moment,
) {
  proved require protocol.line_of(first) == protocol.line_of(second)
  claim before pipeline.forward(_, _) { not pipeline.forward returned true }

  collector.receive(first, "station", now)
  collector.receive(second, "relay", later)
}

// An original that straggles in just after its correction never overwrites it.
pub fn send_late_original(
  edit collector: Collector,
  correction: [u8],
  original: [u8],
  now: Moment,
) {
  proved require protocol.fields_of(correction).kind == "COR"
  proved require protocol.fields_of(original).kind == "OBS"
  proved require are_of_one_observation(correction, original)
  claim before pipeline.forward(_, _) { not pipeline.forward returned true }

  collector.receive(correction, "station", now)
  collector.receive(original, "station", now)
}

// A report about another station or time doesn't get the next one absorbed, even if it has the same
// fingerprint.
pub fn send_after_another(
  key: SecretKey,
  capacity: Capacity,
  max_age: MaxAge?,
  other: [u8],
  mine: [u8],
  now: Moment,
) -> Totals {
  proved require not are_of_one_observation(other, mine)
  claim result.duplicates == 0 and result.superseded == 0
  claim if protocol.is_well_formed(other, now) and protocol.is_well_formed(mine, now) {
    result.forwarded + result.dropped + result.stale == 2
  }

  claim if max_age is none { result.stale == 0 }

  var collector = Collector.new(key, capacity, max_age)
  collector.receive(other, "forger", now)
  collector.receive(mine, "station", now)
  collector.totals
}

// No correction is too old to put a wrong value right. Only a copy is kept from the backlog.
pub fn send_correction(edit collector: Collector, correction: [u8], now: Moment) {
  proved require protocol.is_well_formed(correction, now)
  proved require protocol.fields_of(correction).kind == "COR"
  claim pipeline.forward called or collector.totals.duplicates > old collector.totals.duplicates

  collector.receive(correction, "station", now)
}

// No limit turns away the last hour's weather, or that of a station whose clock is ahead.
pub fn send_recent(edit collector: Collector, datagram: [u8], now: Moment) {
  proved require protocol.micros_of(protocol.fields_of(datagram).time) is some(micros)
    and micros >= now.micros() - 3_600_000_000
  claim collector.totals.stale == old collector.totals.stale

  collector.receive(datagram, "station", now)
}

spec fn are_of_one_observation(first: [u8], second: [u8]) -> Bool {
  (a, b) = (protocol.fields_of(first), protocol.fields_of(second))
  a.station == b.station and protocol.micros_of(a.time) == protocol.micros_of(b.time)
}
