const sample = "OBS EGLL 2027-01-07T07:50:00Z temp=7.5"
const today = Moment.from_seconds(1_799_308_800)

fn of(line: Str, key_byte: u8 = 1) -> u64 {
  SecretKey { bytes: [key_byte; 16] }.fingerprint(report.parse(line, today))
}

test "a fingerprint depends on the key, the station, the time and the content" {
  expect of(sample) != of(sample, key_byte: 2)
  expect of(sample) != of("OBS EGKK 2027-01-07T07:50:00Z temp=7.5")
  expect of(sample) != of("OBS EGLL 2027-01-07T07:50:01Z temp=7.5")
  expect of(sample) != of("OBS EGLL 2027-01-07T07:50:00Z temp=7.6")
  expect of(sample) != of("OBS EGLLt 2027-01-07T07:50:00Z emp=7.5")
}

test "it doesn't depend on how the time is written, or the line ending" {
  expect of(sample) == of("OBS EGLL 2027-01-07T08:50:00+01:00 temp=7.5\r\n")
}

test "two new keys give a report different fingerprints" {
  received = report.parse(sample, today)
  expect SecretKey.random().fingerprint(received) != SecretKey.random().fingerprint(received)
}
