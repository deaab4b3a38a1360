// Compares the collector with a plain model of the rules in NOTES.md, which keeps whole reports in
// a list. There are so few possible reports that random ones often meet. The model has no key, so
// this also shows that neither the key nor a fingerprint gets into the log.
import system { FakeLog }
import ./backlog

type Station = north | south
type Minute = Int where 0 <= it <= 2
type Reading = Int where 0 <= it <= 2
data Sent { is_correction: Bool, station: Station, minute: Minute, reading: Reading }

const backlog_limit = 2

type WaitingCount = Int where 1 <= it <= 2 * backlog_limit
type Step = send(Sent) | send_behind(Sent, WaitingCount) | send_noise

fn Sent.line(self) -> Text {
  kind = if @is_correction { "COR" } else { "OBS" }
  "{kind} {@station.name} 1970-01-01T00:0{@minute}:00Z temp={@reading}"
}

fn Sent.is_about(self, other: Sent) -> Bool {
  @station == other.station and @minute == other.minute
}

type Model {
  capacity: Int,
  held: List<Sent> = [],
  totals: Totals = Totals {},
  log: List<Text> = [],
}

fn Model.log_report(edit self, message: Str, sent: Sent) {
  @log.push("{message} from=\"station\" report=\"{sent.line()}\"")
}

// Returns whether the report is forwarded. `was_kept` only settles which of several originals for
// one station and time is evicted, since NOTES.md leaves that open.
fn Model.receive(edit self, sent: Sent, waiting: Int, was_kept: fn(Sent) -> Bool) -> Bool {
  if @held.has(sent) {
    @totals.duplicates += 1
    @log_report("info: absorbed a duplicate", sent)
    return false
  }

  if not sent.is_correction and @held.any(other => other.is_correction and other.is_about(sent)) {
    @totals.superseded += 1
    @log_report("info: absorbed an original that has been corrected", sent)
    return false
  }

  if waiting >= (if sent.is_correction { 2 * backlog_limit } else { backlog_limit }) {
    @totals.dropped += 1
    @log_report("error: dropped a report, as the backlog is full", sent)
    return false
  }

  if sent.is_correction {
    @held.retain(other => not other.is_about(sent))
    @totals.corrections += 1
    @log_report("info: forwarding a correction", sent)
  }

  if @held.size == @capacity {
    oldest = @held.find_min_by(other => (other.minute, other.station.name, was_kept(other)))
    _ = @held.remove(oldest else panic("it's full"))
  }

  @held.push(sent)
  @totals.forwarded += 1
  true
}

fn Collector.remembers(self, sent: Sent) -> Bool {
  line = sent.line()
  received = report.parse(line, Moment.epoch()) catch _ { panic("the line is valid") }
  @ring.judge(@entry_for(received)) is :duplicate
}

fn take_backlog() -> List<Text> {
  var lines = List<Text>()
  while pipeline.Backlog.take_first() is some(line) { lines.push(line.value) }
  lines
}

type SmallCapacity = Int where 1 <= it <= 6

test "the collector agrees with a plain model" (capacity: SmallCapacity, steps: List<Step>)
    with pipeline.Backlog = backlog.Queue.new(backlog_limit), Log = FakeLog.new() {
  var collector = Collector.new(SecretKey.random(), capacity), model = Model { capacity }
  for step in steps {
    var expected = List<Text>()
    match step {
      :send(sent) | :send_behind(sent, _) => {
        waiting = if step is :send_behind(_, count) { count } else { 0 }
        for i in 0..waiting {
          expect pipeline.forward("earlier {i}", :correction)
          expected.push("earlier {i}\n")
        }

        collector.receive(sent.line(), "station", Moment.epoch())
        if model.receive(sent, waiting, other => collector.remembers(other)) {
          expected.push("{sent.line()}\n")
        }
      }
      :send_noise => {
        collector.receive("OBS north", "station", Moment.epoch())
        model.totals.malformed += 1
        fields = `from="station" reason="bad_time" begins="OBS north" bytes=9`
        model.log.push("warn: malformed datagram {fields} count={model.totals.malformed}")
      }
    }

    expect take_backlog() == expected
    expect collector.totals == model.totals
    expect Log.lines == model.log
    expect model.held.all(sent => collector.remembers(sent))
  }
}

test "the log shows 1,000 bytes of a report, and 80 of a malformed datagram"
    with pipeline.Backlog = backlog.Queue.new(backlog_limit), Log = FakeLog.new() {
  var collector = Collector.new(SecretKey.random(), 1)
  line = "COR north 1970-01-01T00:00:00Z ".pad_end(4096, 'x')
  collector.receive(line, "station", Moment.epoch())
  collector.receive("{line}x", "station", Moment.epoch())
  expect Log.lines[0].contains(line[..1000]) and not Log.lines[0].contains(line[..1001])
  expect Log.lines[1].contains("begins=\"{line[..80]}\" bytes=4097")
  expect take_backlog() == ["{line}\n"]
}
