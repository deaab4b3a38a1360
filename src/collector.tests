// Compares the collector with a plain model of the rules in NOTES.md, which keeps whole reports in
// a list. There are so few possible reports that random ones often meet.
import queue

type Station = north | south
type Minute = Int where 0 <= it <= 2
type Reading = Int where 0 <= it <= 2
data Sent { is_correction: Bool, station: Station, minute: Minute, reading: Reading }

type Step = send(Sent) | send_to_full_backlog(Sent) | send_noise

fn Sent.line(self) -> Text {
  kind = if @is_correction { "COR" } else { "OBS" }
  "{kind} {@station.name} 1970-01-01T00:0{@minute}:00Z temp={@reading}"
}

fn Sent.is_about(self, other: Sent) -> Bool {
  @station == other.station and @minute == other.minute
}

type Model { capacity: Int, held: List<Sent> = [], totals: Totals = Totals {} }

// Returns whether the report is forwarded. `was_kept` only settles which of several originals for
// one station and time is evicted, since NOTES.md leaves that open.
fn Model.receive(edit self, sent: Sent, has_room: Bool, was_kept: fn(Sent) -> Bool) -> Bool {
  if @held.has(sent) {
    @totals.duplicates += 1
    return false
  }

  if not sent.is_correction and @held.any(other => other.is_correction and other.is_about(sent)) {
    @totals.superseded += 1
    return false
  }

  if not has_room {
    @totals.dropped += 1
    return false
  }

  if sent.is_correction {
    @held.retain(other => not other.is_about(sent))
    @totals.corrections += 1
  }

  if @held.size == @capacity {
    oldest = @held.find_min_by(other => (other.minute, other.station.name, was_kept(other)))
    _ = @held.remove(oldest else panic("it's full"))
  }

  @held.push(sent)
  @totals.forwarded += 1
  true
}

fn Collector.remembers(self, sent: Sent) -> Bool {
  line = sent.line()
  received = report.parse(line, Moment.epoch()) catch _ { panic("the line is valid") }
  @ring.judge(@entry_for(received)) is :duplicate
}

fn take_backlog() -> List<Text> { queue.drain(request => pipeline.Backlog.handle(request)) }

type SmallCapacity = Int where 1 <= it <= 6

test "the collector agrees with a plain model" (capacity: SmallCapacity, steps: List<Step>)
    with pipeline.Backlog = pipeline.new_backlog(1) {
  var collector = Collector.new(SecretKey.random(), capacity), model = Model { capacity }
  for step in steps {
    var expected = List<Text>()
    match step {
      :send(sent) | :send_to_full_backlog(sent) => {
        has_room = step is :send(_)
        if not has_room {
          expect pipeline.forward("earlier")
          expected.push("earlier\n")
        }

        collector.receive(sent.line(), "station", Moment.epoch())
        if model.receive(sent, has_room, other => collector.remembers(other)) {
          expected.push("{sent.line()}\n")
        }
      }
      :send_noise => {
        collector.receive("OBS north", "station", Moment.epoch())
        model.totals.malformed += 1
      }
    }

    expect take_backlog() == expected
    expect collector.totals == model.totals
    expect model.held.all(sent => collector.remembers(sent))
  }
}
