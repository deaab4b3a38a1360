const sample = "OBS EGLL 2027-01-07T07:50:00Z wind=240/12 temp=7.5°C"

fn parse_today(datagram: [u8]) -> Report {
  parse(datagram, time.parse("2027-01-07T08:00:00Z") else panic("that's a time"))
}

test "a report has a kind, a station, a time and content" {
  datagram = "{sample}{each("", "\n", "\r\n")}"
  report = parse_today(datagram)
  expect report.kind == :original
  expect report.observation.station == "EGLL"
  expect report.observation.time == Moment.from_seconds(1_799_308_200)
  expect report.content == "wind=240/12 temp=7.5°C"
  expect report.line == sample
}

expect parse_today("COR 0-20000-0-03772 2027-01-07T07:50:00Z x").kind == :correction

test "a time is the same observation however it's written" {
  expect parse_today("OBS EGLL 2027-01-07T08:50:00.000+01:00 x").observation
    == parse_today(sample).observation
}

// The first five are RFC 3339's own examples. The answers are microseconds since 1970.
test micros_of {
  "1985-04-12T23:20:50.52Z"           => 482_196_050_520_000
  "1996-12-19T16:39:57-08:00"         => 851_042_397_000_000
  "1990-12-31T23:59:60Z"              => 662_688_000_000_000
  "1990-12-31T15:59:60-08:00"         => 662_688_000_000_000
  "1937-01-01T12:00:27.87+00:20"      => -1_041_337_172_130_000
  "1970-01-01t00:00:01z"              => 1_000_000
  "1970-01-01T00:00:00-00:00"         => 0
  "1970-01-01T23:59:00+23:59"         => 0
  "1970-01-01T00:00:00.000001999999Z" => 1
  "2000-02-29T00:00:00Z"              => 951_782_400_000_000
}

fn micros_of(word: Str) -> Int { parse_today("OBS A {word} x").observation.time.micros() }

test "an offset has hours, a colon and minutes" {
  offset = each("", "+01", "-06", "+0100", "-0600", "+1:00", "+01:0", "+01:", "01:00", "+01:00:00")
  expect parse_today("OBS A 2027-01-06T01:01:00{each("", ".5")}{offset} t=1") fails :bad_time
}

test "a time that isn't RFC 3339 is refused" {
  word = each(
    "2027-01-06",
    "2027-01-06T01:01Z",
    "20270106T010100Z",
    "2027-1-06T01:01:00Z",
    "+2027-01-06T01:01:00Z",
    "2027-01-06_01:01:00Z",
    "2027-01-06T01:01:00.Z",
    "2027-01-06T01:01:00,5Z",
    "2027-01-06T01:01:00ZZ",
    "2026-13-06T01:01:00Z",
    "2027-01-00T01:01:00Z",
    "1900-02-29T01:01:00Z",
    "2027-01-06T24:00:00Z",
    "2027-01-06T01:60:00Z",
    "2027-01-06T01:01:60Z",
    "2027-01-06T01:01:00+24:00",
    "2027-01-06T01:01:00+01:60",
  )
  expect parse_today("OBS A {word} t=1") fails :bad_time
}

expect parse_today("OBS A 0000-01-01T00:00:00+00:01 t=1") fails :bad_time

test "a time that a stray space cuts short is refused" {
  word = each("2027-01-06T01:01:00-06:00", "2027-01-06T01:01:00.25Z")
  cut = each(1..word.size)
  expect parse_today("OBS A {word[..cut]} {word[cut..]} t=1") fails :bad_time
}

expect parse_today("OBS A 2027-01-06T01:01:00-06 :00 t=1") fails :bad_time

test "a malformed datagram is refused with its reason" {
  expect parse_today("") fails :bad_kind
  expect parse_today("obs EGLL 2027-01-07T07:50:00Z x") fails :bad_kind
  expect parse_today("OBS") fails :bad_station
  expect parse_today("OBS  EGLL 2027-01-07T07:50:00Z x") fails :bad_station
  expect parse_today("OBS EG/LL 2027-01-07T07:50:00Z x") fails :bad_station
  expect parse_today("OBS EGLL") fails :bad_time
  expect parse_today("OBS EGLL 2027-02-30T07:50:00Z x") fails :bad_time
  expect parse_today("OBS EGLL 2027-01-07T07:50:00 x") fails :bad_time
  expect parse_today("OBS EGLL 2027-01-07T07:50:00Z") fails :no_content
  expect parse_today("OBS EGLL 2027-01-07T07:50:00Z   \n") fails :no_content
  expect parse_today(concat([sample, [0xff]])) fails :not_text
}

test "a report can't hide a second line or a terminal's escape" {
  expect parse_today(
    "{sample}{each("\n", "\r", "\0", "\u{1b}", "\u{2028}")}{sample}"
  ) fails :not_text
  expect parse_today("{sample}\n\n") fails :not_text
}

test "content keeps its spaces and its case, and may be in any script" {
  content = each(" Temp=7.5  wind=0 ", "気温=7.5", "COR EGKK 2027-01-07T07:50:00Z x")
  expect parse_today("OBS a-Z_0.9 2027-01-07T07:50:00Z {content}\r\n").content == content
}

test "content that's invisible, or that changes the text's direction, is refused" {
  head = "OBS EGLL 2027-01-07T07:50:00Z"
  expect parse_today("{head} \u{a0}\u{200b}") fails :no_content
  expect parse_today("{head} temp=\u{202e}5.7") fails :not_text
}

test "a datagram may have 4,096 bytes, and a station's name 64" {
  longest = sample.pad_end(4096 + sample.char_count() - sample.size, 'x')
  expect parse_today(longest).line.size == 4096
  expect parse_today("{longest}x") fails :too_long
  expect parse_today("{longest}\n") fails :too_long

  expect parse_today("OBS {"A".repeat(64)} 2027-01-07T07:50:00Z x").observation.station.size == 64
  expect parse_today("OBS {"A".repeat(65)} 2027-01-07T07:50:00Z x") fails :bad_station
}

test "a report may be from any time in the past, and up to a day ahead" {
  expect parse_today("OBS EGLL 0001-01-01T00:00:00Z x").content == "x"
  expect parse_today("OBS EGLL 2027-01-08T08:00:00Z x").content == "x"
  expect parse_today("OBS EGLL 2027-01-08T08:00:01Z x") fails :future_time
  expect parse_today("COR EGLL 9999-12-31T23:59:59Z x") fails :future_time
}

test "a damaged report is refused, or is read as one line" (at: u8, noise: List<u8>) {
  cut = Int(at) % (sample.size + 1)
  datagram = concat([sample.bytes[..cut], noise, sample.bytes[cut..]])
  report = parse_today(datagram) catch _ { return }
  expect datagram.starts_with(report.line) and report.line.ends_with(report.content)
  expect not report.line.has('\n') and not report.line.has('\r')
}
