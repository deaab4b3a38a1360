// What a station sends. Each datagram is one line of text, with or without a line ending:
//
//     OBS EGLL 2027-01-07T07:50:00Z wind=240/12 temp=7.5
//     COR EGLL 2027-01-07T07:50:00Z wind=240/12 temp=5.7
import time
import ./protocol

pub const max_datagram_size = 4096
const max_station_size = 64

// Entries from the far future would never be the oldest, so they'd fill the ring for good. A day
// allows for a station that sends its local time as UTC.
const max_time_ahead = 24h

pub type Kind = original | correction

// One station at one time. A correction has the same one as the report that it corrects.
pub data Observation is Ordered { time: Moment, station: Text }

pub data Report {
  kind: Kind,
  observation: Observation,
  content: Str,
  line: Str,  // all that the station sent, without its line ending
}

pub type Malformed =
  | too_long
  | not_text
  | bad_kind
  | bad_station
  | bad_time
  | future_time
  | no_content

pub spec fn Report.has_fields(self, fields: protocol.Fields) -> Bool {
  fields.kind == (if @kind is :correction { "COR" } else { "OBS" })
    and fields.station == @observation.station
    and protocol.micros_of(fields.time) == @observation.time.micros()
    and fields.content == @content
    and fields.line() == @line
}

pub fn parse(datagram: [u8], now: Moment) -> Report fails Malformed {
  claim never panics

  // It accepts just what protocol.stet defines, and finds the same fields.
  claim succeeds == protocol.is_well_formed(datagram, now)
  claim if succeeds { result.has_fields(protocol.fields_of(datagram)) }

  // These use none of protocol.stet, so they'd catch a slip that it shared with the parser. The
  // line is what was sent, it can't pass for two, and it can't stay in the ring for good.
  claim if succeeds {
    datagram.starts_with(result.line) and datagram.size - result.line.size <= 2
  }

  claim if succeeds { not result.line.chars.any(c => c is '\n' | '\r') }
  claim if succeeds { result.observation.time - now <= 24h }

  if datagram.size > max_datagram_size { fail :too_long }
  line = without_line_ending(datagram).utf8() else fail :not_text
  if has_control_character(line) { fail :not_text }

  (kind_word, after_kind) = first_word(line)
  (station, after_station) = first_word(after_kind)
  (time_word, content) = first_word(after_station)
  kind = parse_kind(kind_word) else fail :bad_kind
  if not is_station(station) { fail :bad_station }
  observed_at = parse_time(time_word) else fail :bad_time
  if observed_at - now > max_time_ahead { fail :future_time }
  if content.is_blank() { fail :no_content }
  Report { kind, observation: Observation { time: observed_at, station }, content, line }
}

fn without_line_ending(datagram: [u8]) -> [u8] {
  claim result == protocol.line_of(datagram)

  datagram.strip_suffix("\r\n") else datagram.strip_suffix("\n") else datagram
}

// A line break would let one report pass for two in the pipeline.
fn has_control_character(line: Str) -> Bool {
  claim result == not protocol.is_plain_text(line)

  proof protocol.chars_are_code_points(line)

  line.chars.any(c => c.is_unsafe_to_print())
}

// Splits the text at its first space. If it has none, the rest is empty.
fn first_word(text: Str) -> (Str, Str) {
  claim result.0 == protocol.before_space(text) and result.1 == protocol.after_space(text)

  (word, rest) = text.cut(' ')
  (word, rest else "")
}

table parse_kind(word: Str) -> Kind? {
  "OBS" => :original
  "COR" => :correction
  else  => none
}

fn is_station(word: Str) -> Bool {
  claim result == protocol.is_station_name(word)

  1 <= word.size <= max_station_size
    and word.bytes.all(b => b.is_letter() or b.is_digit() or b is '-' | '_' | '.')
}

// `time.parse` also takes the offsets +01 and +0100, which RFC 3339 doesn't. With those, a time
// that a stray space had cut short would pass for a whole one.
fn parse_time(word: Str) -> Moment? {
  proved require not word.has(' ')
  claim result?.micros() == protocol.micros_of(word)

  has_whole_offset = word.ends_with("Z") or word.ends_with("z") or word.get(word.size - 3) == ':'
  if has_whole_offset { time.parse(word) } else { none }
}
