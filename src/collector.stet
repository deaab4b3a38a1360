// Decides what becomes of each datagram, and counts and logs it.
part harms

import logging
import ./fingerprint { SecretKey }
import ./journal { Journal }
import ./pipeline
import ./protocol
import ./report
import ./ring { Capacity, Entry, Ring }

// This much of a malformed datagram is logged.
const excerpt_size = 80

// In hours, up to a year.
pub type MaxAge = Int where 1 <= it <= 8760

pub data Totals {
  forwarded: Int = 0,    // put in the pipeline's backlog
  corrections: Int = 0,  // how many of those were corrections
  duplicates: Int = 0,
  superseded: Int = 0,
  malformed: Int = 0,
  dropped: Int = 0,  // found no room in the backlog
  stale: Int = 0,
}

spec fn Totals.datagrams(self) -> Int {
  @forwarded + @duplicates + @superseded + @malformed + @dropped + @stale
}

spec fn one_if(is_so: Bool) -> Int {
  if is_so { 1 } else { 0 }
}

pub type Collector { key: SecretKey, ring: Ring, max_age: MaxAge?, pub readonly totals: Totals }

pub fn Collector.new(key: SecretKey, capacity: Capacity, max_age: MaxAge? = none) -> Collector {
  claim result.ring.capacity == capacity
    and result.max_age == max_age
    and result.totals == Totals {}
  claim every entry: Entry { not result.ring.holds(entry) }

  Collector { key, ring: Ring.new(capacity), max_age, totals: Totals {} }
}

// Carries on with an earlier run's key and ring.
pub fn Collector.restore(key: SecretKey, take ring: Ring, max_age: MaxAge?) -> Collector {
  claim result.max_age == max_age

  Collector { key, ring, max_age, totals: Totals {} }
}

spec fn is_wanted(ring: Ring, entry: Entry) -> Bool {
  not ring.holds(entry) and (entry.is_correction or not ring.holds_correction_of(entry.observation))
}

spec fn is_older_than(datagram: [u8], max_age: MaxAge?, now: Moment) -> Bool {
  max_age is some(hours)
    and protocol.micros_of(protocol.fields_of(datagram).time) is some(micros)
    and now.micros() - micros > hours * 60 * 60 * 1_000_000
}

pub fn Collector.receive(edit self, datagram: [u8], sender: Str, now: Moment) {
  spec marked_kind = protocol.fields_of(datagram).kind
  spec is_stale = marked_kind == "OBS" and is_older_than(datagram, old @max_age, now)

  // Whether a datagram is malformed follows from its bytes. If so, it's logged and never forwarded.
  claim report.parse(datagram, now) called
  claim (report.parse failed _) == not protocol.is_well_formed(datagram, now)
  claim after report.parse(_, _) failed _ { logging.log called and pipeline.forward never called }

  // A report is offered exactly when the ring holds neither it nor its correction, and it isn't
  // stale.
  claim every report.parse(_, _) returned parsed {
    (pipeline.forward called)
      == (is_wanted(old @ring, (old self).entry_for(parsed)) and not is_stale)
  }

  // It's offered once, as the station wrote it, and as a correction exactly when it's marked as
  // one.
  claim pipeline.forward.calls.size <= 1
  claim before pipeline.forward(line, kind) {
    protocol.is_well_formed(datagram, now)
      and line == protocol.line_of(datagram)
      and (kind is :correction) == (marked_kind == "COR")
  }

  // It's turned away exactly when its age is all that stands in its way. It's then logged as a
  // warning, and goes no further.
  claim @totals.stale
    == old @totals.stale + one_if(
      is_stale
        and any report.parse(_, _) returned parsed { is_wanted(old @ring, @entry_for(parsed)) }
    )
  claim if @totals.stale != old @totals.stale {
    logging.log(level: :warn) called
      and pipeline.forward never called
      and identical(@ring, old @ring)
  }

  // The ring remembers what the backlog took, and otherwise stays as it was.
  claim pipeline.forward returned true or identical(@ring, old @ring)
  claim every report.parse(_, _) returned parsed {
    if pipeline.forward returned true {
      @ring.has_added(@entry_for(parsed), old @ring)
        and @ring.has_evicted_only_oldest(@entry_for(parsed), old @ring)
    }
  }

  // What's saved is what the ring remembers.
  claim (Journal.note_entry called) == (pipeline.forward returned true)
  claim before Journal.note_entry(noted) {
    last report.parse returned parsed and noted == (old self).entry_for(parsed)
  }

  // Only an original that's forwarded goes unlogged.
  claim logging.log called or (pipeline.forward returned true and marked_kind == "OBS")

  // Each datagram is counted once, under what became of it. With the count of stale ones above,
  // these leave just the superseded ones.
  claim @totals.datagrams() == (old @totals).datagrams() + 1
  claim @totals.malformed == old @totals.malformed + one_if(report.parse failed _)
  claim @totals.forwarded == old @totals.forwarded + one_if(pipeline.forward returned true)
  claim @totals.dropped == old @totals.dropped + one_if(pipeline.forward returned false)
  claim @totals.corrections
    == old @totals.corrections + one_if(pipeline.forward returned true and marked_kind == "COR")
  claim @totals.duplicates
    == old @totals.duplicates
      + one_if(any report.parse(_, _) returned parsed { (old @ring).holds(@entry_for(parsed)) })

  // No datagram changes the limit on age, or the key, without which no copy would match its entry.
  claim @max_age == old @max_age
  claim identical(@key, old @key)

  received = report.parse(datagram, now) catch reason {
    @totals.malformed += 1
    return log_malformed(datagram, sender, reason, @totals.malformed)
  }

  entry = @entry_for(received)
  match @ring.judge(entry) {
    :duplicate => {
      @totals.duplicates += 1
      return log_report(:info, "absorbed a duplicate", received, sender)
    }
    :superseded => {
      @totals.superseded += 1
      return log_report(:info, "absorbed an original that has been corrected", received, sender)
    }
    :fresh => {}
  }

  if @is_stale(received, now) {
    @totals.stale += 1
    return log_report(:warn, "turned away a stale observation", received, sender)
  }

  // A dropped report isn't remembered, so its next copy gets another chance.
  if not pipeline.forward(received.line, received.kind) {
    @totals.dropped += 1
    return log_report(:error, "dropped a report, as the backlog is full", received, sender)
  }

  // Nothing has waited since the line was noted, so the two are saved in one batch.
  Journal.note_entry(entry)
  @ring.remember(entry)
  @totals.forwarded += 1
  if received.kind is :correction {
    @totals.corrections += 1
    log_report(:info, "forwarding a correction", received, sender)
  }
}

// A correction is never stale, since the pipeline may have an original that the ring has forgotten.
fn Collector.is_stale(self, received: report.Report, now: Moment) -> Bool {
  hours = @max_age else return false
  received.kind is :original and now - received.observation.time > 1h * hours
}

fn Collector.entry_for(self, received: report.Report) -> Entry {
  claim result.observation == received.observation
  claim result.is_correction == (received.kind is :correction)
  claim result.fingerprint == @key.fingerprint(received)

  Entry {
    observation: received.observation,
    is_correction: received.kind is :correction,
    fingerprint: @key.fingerprint(received),
  }
}

fn log_report(level: logging.Level, message: LogLine, received: report.Report, sender: Str) {
  logging.log(level, message, fields: [("from", "{sender}"), ("report", "{received.line}")])
}

fn log_malformed(datagram: [u8], sender: Str, reason: report.Malformed, count: Int) {
  excerpt = datagram.first_items(excerpt_size).utf8_lossy()
  logging.log(
    :warn,
    "malformed datagram",
    fields: [("from", "{sender}"), ("reason", "{reason.name}"), ("begins", "{excerpt}")],
    numbers: [("bytes", datagram.size), ("count", count)],
  )
}

pub fn Totals.by_name(self) -> List<(LogLine, Int)> {
  [
    ("forwarded", @forwarded),
    ("corrections", @corrections),
    ("duplicates", @duplicates),
    ("superseded", @superseded),
    ("malformed", @malformed),
    ("dropped", @dropped),
    ("stale", @stale),
  ]
}
