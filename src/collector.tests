// Compares the collector with a plain model of the rules in README.md and NOTES.md, which keeps
// whole reports in a list. There are so few possible reports that random ones often meet. The model
// has no key, so this also shows that neither the key nor a fingerprint gets into the log.
import system { FakeLog }
import time
import ./backlog

type Station = north | south
type Minute = Int where 0 <= it <= 2
type Reading = Int where 0 <= it <= 2
data Sent { is_correction: Bool, station: Station, minute: Minute, reading: Reading }

const backlog_limit = 2

type WaitingCount = Int where 1 <= it <= 2 * backlog_limit

// Under a limit of an hour, any number of the three minutes may be too old. The clock can go back.
type ClockMinute = Int where 60 <= it <= 63

type Step = send(Sent) | send_behind(Sent, WaitingCount) | send_noise | set_clock(ClockMinute)

fn Sent.line(self) -> Text {
  kind = if @is_correction { "COR" } else { "OBS" }
  "{kind} {@station.name} 1970-01-01T00:0{@minute}:00Z temp={@reading}"
}

fn Sent.is_about(self, other: Sent) -> Bool {
  @station == other.station and @minute == other.minute
}

type Model {
  capacity: Int,
  max_age_hours: Int?,
  clock_minute: Int = 62,
  held: List<Sent> = [],
  totals: Totals = Totals {},
  log: List<Text> = [],
}

fn Model.log_report(edit self, message: Str, sent: Sent) {
  @log.push("{message} from=\"station\" report=\"{sent.line()}\"")
}

// Returns whether the report is forwarded. `was_kept` only settles which of several originals for
// one station and time is evicted, since NOTES.md leaves that open.
fn Model.receive(edit self, sent: Sent, waiting: Int, was_kept: fn(Sent) -> Bool) -> Bool {
  if @held.has(sent) {
    @totals.duplicates += 1
    @log_report("info: absorbed a duplicate", sent)
    return false
  }

  if not sent.is_correction and @held.any(other => other.is_correction and other.is_about(sent)) {
    @totals.superseded += 1
    @log_report("info: absorbed an original that has been corrected", sent)
    return false
  }

  is_too_old = @max_age_hours is some(hours) and sent.minute < @clock_minute - 60 * hours
  if is_too_old and not sent.is_correction {
    @totals.stale += 1
    @log_report("warn: turned away a stale observation", sent)
    return false
  }

  if waiting >= (if sent.is_correction { 2 * backlog_limit } else { backlog_limit }) {
    @totals.dropped += 1
    @log_report("error: dropped a report, as the backlog is full", sent)
    return false
  }

  if sent.is_correction {
    @held.retain(other => not other.is_about(sent))
    @totals.corrections += 1
    @log_report("info: forwarding a correction", sent)
  }

  if @held.size == @capacity {
    oldest = @held.find_min_by(other => (other.minute, other.station.name, was_kept(other)))
    _ = @held.remove(oldest else panic("it's full"))
  }

  @held.push(sent)
  @totals.forwarded += 1
  true
}

fn Collector.remembers(self, sent: Sent) -> Bool {
  line = sent.line()
  received = report.parse(line, Moment.epoch()) catch _ { panic("the line is valid") }
  @ring.judge(@entry_for(received)) is :duplicate
}

fn take_backlog() -> List<Text> {
  var lines = List<Text>()
  while pipeline.Backlog.take_first() is some(line) { lines.push(line.value) }
  lines
}

type SmallCapacity = Int where 1 <= it <= 6

test "the collector agrees with a plain model" (capacity: SmallCapacity, steps: List<Step>)
    with pipeline.Backlog = backlog.Queue.new(backlog_limit), Log = FakeLog.new() {
  max_age: MaxAge? = each(none, 1)
  var collector = Collector.new(SecretKey.random(), capacity, max_age)
  var model = Model { capacity, max_age_hours: max_age }
  for step in steps {
    now = Moment.epoch() + 1m * model.clock_minute
    var expected = List<Text>()
    match step {
      :send(sent) | :send_behind(sent, _) => {
        waiting = if step is :send_behind(_, count) { count } else { 0 }
        for i in 0..waiting {
          expect pipeline.forward("earlier {i}", :correction)
          expected.push("earlier {i}\n")
        }

        collector.receive(sent.line(), "station", now)
        if model.receive(sent, waiting, other => collector.remembers(other)) {
          expected.push("{sent.line()}\n")
        }
      }
      :send_noise => {
        collector.receive("OBS north", "station", now)
        model.totals.malformed += 1
        fields = `from="station" reason="bad_time" begins="OBS north" bytes=9`
        model.log.push("warn: malformed datagram {fields} count={model.totals.malformed}")
      }
      :set_clock(minute) => model.clock_minute = minute
    }

    expect take_backlog() == expected
    expect collector.totals == model.totals
    expect Log.lines == model.log
    expect model.held.all(sent => collector.remembers(sent))
  }
}

test "the log shows 1,000 bytes of a report, and 80 of a malformed datagram"
    with pipeline.Backlog = backlog.Queue.new(backlog_limit), Log = FakeLog.new() {
  var collector = Collector.new(SecretKey.random(), 1)
  line = "COR north 1970-01-01T00:00:00Z ".pad_end(4096, 'x')
  collector.receive(line, "station", Moment.epoch())
  collector.receive("{line}x", "station", Moment.epoch())
  expect Log.lines[0].contains(line[..1000]) and not Log.lines[0].contains(line[..1001])
  expect Log.lines[1].contains("begins=\"{line[..80]}\" bytes=4097")
  expect take_backlog() == ["{line}\n"]
}

test "age is judged to the microsecond, whatever the time's offset"
    with pipeline.Backlog = backlog.Queue.new(10), Log = FakeLog.new() {
  var collector = Collector.new(SecretKey.random(), 10, max_age: 1)
  noon = time.parse("2027-01-07T12:00:00Z") else panic("the time is valid")
  lines = [
    "OBS A 2027-01-07T11:00:00Z t",
    "OBS B 2027-01-07T10:59:59.999999Z t",
    "OBS C 2027-01-07T12:30:00+02:00 t",
    "OBS D 2027-01-07T06:30:00-05:00 t",
    "OBS E 1970-01-01T00:00:00Z t",
    "OBS F 1970-01-01T00:00:00Z",
  ]
  for line in lines { collector.receive(line, "station", noon) }
  expect take_backlog() == ["{lines[0]}\n", "{lines[3]}\n"]
  expect collector.totals == Totals { forwarded: 2, malformed: 1, stale: 3 }
}

test "the year 0 is stale, but not in a correction, and a time that's ahead of the clock isn't"
    with pipeline.Backlog = backlog.Queue.new(10), Log = FakeLog.new() {
  var collector = Collector.new(SecretKey.random(), 10, max_age: 1)
  lines = [
    "OBS A 0000-01-01T00:00:00Z t",
    "COR A 0000-01-01T00:00:00Z t",
    "OBS B 1970-01-02T00:00:00Z t",
  ]
  for line in lines { collector.receive(line, "station", Moment.epoch()) }
  expect take_backlog() == ["{lines[1]}\n", "{lines[2]}\n"]
  expect collector.totals == Totals { forwarded: 2, corrections: 1, stale: 1 }
}

type HoursOld = Int where 0 <= it <= 1
data Hourly { is_correction: Bool, station: Station, hours_old: HoursOld }
type Arrivals = List<Hourly> where it.size <= 30

// This is README.md's advice on choosing the limit. Each station observes once an hour.
test "a ring that's larger than what's within the limit repeats no original" (hours: [Arrivals; 3])
    with pipeline.Backlog = backlog.Queue.new(100), Log = FakeLog.new() {
  var collector = Collector.new(SecretKey.random(), Station.all.size + 1, max_age: 1)
  for hour, arrivals in hours {
    start = Moment.epoch() + 1h * hour
    for sent in arrivals {
      kind = if sent.is_correction { "COR" } else { "OBS" }
      observed_at = time.format(start - 1h * sent.hours_old)
      collector.receive("{kind} {sent.station.name} {observed_at} t", "station", start + 30m)
    }
  }

  originals = take_backlog().filter(line => line.starts_with("OBS"))
  expect Set.of(originals).size == originals.size
}
