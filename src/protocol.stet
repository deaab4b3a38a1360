// README.md's description of a report, as definitions for claims. It shares no code and no constant
// with the parser in report.stet, so that a slip in either one is noticed.
import time

// A datagram is these, in order, with a space after each of the first three.
pub spec data Fields { kind: [u8], station: [u8], time: [u8], content: [u8], ending: [u8] }

pub spec fn Fields.line(self) -> [u8] { @kind + " " + @station + " " + @time + " " + @content }

pub spec fn Fields.datagram(self) -> [u8] { @line() + @ending }

pub spec fn Fields.are_valid(self, now: Moment) -> Bool {
  @datagram().size <= 4096
    and is_plain_text(@line())
    and (@ending == "" or @ending == "\n" or @ending == "\r\n")
    and (@kind == "OBS" or @kind == "COR")
    and is_station_name(@station)
    and not @time.has(' ')
    and micros_of(@time) is some(micros)
    and micros - now.micros() <= 24 * 60 * 60 * 1_000_000
    and not every n in utf8_chars(@content) { is_blank_char(n) }
}

pub spec fn is_plain_text(line: [u8]) -> Bool {
  is_utf8(line) and every n in utf8_chars(line) { not is_control(n) }
}

spec fn is_control(n: Int) -> Bool {
  n is 0..=0x1f | 0x7f..=0x9f
    or n is 0x2028 | 0x2029  // the line and paragraph separators
    or n is 0x61c | 0x200e | 0x200f | 0x202a..=0x202e | 0x2066..=0x2069  // marks of direction
    or n is 0x10fe80..=0x10feff  // Stet's stand-ins for bytes that aren't UTF-8
}

pub spec fn is_station_name(word: [u8]) -> Bool {
  1 <= word.size <= 64
    and every b in word { b is 'A'..='Z' | 'a'..='z' | '0'..='9' | '-' | '_' | '.' }
}

// The microseconds since 1970, or none if it isn't an RFC 3339 time in the years 0 to 9999 UTC.
pub spec fn micros_of(word: [u8]) -> Int? {
  if not time.is_rfc3339(word) or not time.is_valid_timestamp(word) { return none }
  (seconds, nanos, _) = try time.parsed_timestamp(word)
  seconds * 1_000_000 + nanos / 1000
}

// It's well formed if it's made of valid fields. `valid_fields_are_found` shows that there can't be
// any others than these, so a reader needn't check how `fields_of` finds them.
pub spec fn is_well_formed(datagram: [u8], now: Moment) -> Bool {
  fields_of(datagram).are_valid(now) and fields_of(datagram).datagram() == datagram
}

pub spec fn fields_of(datagram: [u8]) -> Fields {
  line = line_of(datagram)
  Fields {
    kind: before_space(line),
    station: before_space(after_space(line)),
    time: before_space(after_space(after_space(line))),
    content: after_space(after_space(after_space(line))),
    ending: datagram[line.size..],
  }
}

pub spec fn line_of(datagram: [u8]) -> [u8] {
  size = if datagram.ends_with("\r\n") { 2 } else if datagram.ends_with("\n") { 1 } else { 0 }
  datagram[..datagram.size - size]
}

pub spec fn before_space(text: [u8]) -> [u8] { text[..text.find(' ') else text.size] }

pub spec fn after_space(text: [u8]) -> [u8] {
  if text.find(' ') is some(at) { text[at + 1..] } else { [] }
}

pub proof fn valid_fields_are_found(fields: Fields, now: Moment) {
  require fields.are_valid(now)

  claim fields_of(fields.datagram()) == fields
  claim is_well_formed(fields.datagram(), now)

  line = fields.line()
  has_no_line_break_at_end(line)
  prove line_of(line + fields.ending) == line
  after_station = fields.time + " " + fields.content
  after_kind = fields.station + " " + after_station
  prove line == fields.kind + " " + after_kind

  // None of the first three fields has a space, so each ends at the next one.
  splits_at_space(fields.kind, after_kind)
  splits_at_space(fields.station, after_station)
  splits_at_space(fields.time, fields.content)
}

// The lemmas below only serve other proofs.

proof fn splits_at_space(word: [u8], rest: [u8]) {
  require not word.has(' ')

  claim before_space(word + " " + rest) == word and after_space(word + " " + rest) == rest
}

proof fn has_no_line_break_at_end(line: [u8]) {
  require is_plain_text(line), line.size > 0

  claim line[line.size - 1] != '\n' and line[line.size - 1] != '\r'
}

pub proof fn chars_are_code_points(text: Str) {
  decreases text.size
  claim text.chars.remaining().map(c => Int(c)) == utf8_chars(text)

  if text.size > 0 {
    width = utf8_width(text[0])
    rest = text.bytes[width..].utf8() else return
    chars_are_code_points(rest)
  }
}
