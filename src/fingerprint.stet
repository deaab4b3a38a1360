// Fingerprints reports under a secret key. Without the key, nobody can make up a report that has
// the fingerprint of a real one, and so have the real one absorbed.
import siphash
import ./report { Report }

pub type SecretKey { bytes: secret [u8; 16] }

// A key lasts as long as its ring does.
pub fn SecretKey.random() -> SecretKey {
  claim last Random.bytes(16) returned drawn and drawn == result.bytes

  var bytes = [u8(0); 16]
  for i, byte in Random.bytes(16) { bytes[i] = byte }
  SecretKey { bytes }
}

// Only for the state folder, which no other user can read.
pub fn SecretKey.to_saved(self) -> [u8; 16] { reveal @bytes }

pub fn SecretKey.from_saved(bytes: [u8; 16]) -> SecretKey { SecretKey { bytes } }

// What's hashed. The kind isn't in it, since the ring keeps that beside the fingerprint.
pub spec fn message_of(received: Report) -> [u8] {
  big_endian_bytes(Int(u64.wrap(received.observation.time.micros())), 8)
    + received.observation.station
    + " "
    + received.content
}

pub fn SecretKey.fingerprint(self, received: Report) -> u64 {
  claim result == siphash.siphash(@bytes, message_of(received))

  var message = List<u8>()
  message.put_be64(u64.wrap(received.observation.time.micros()))
  message.extend(received.observation.station)
  message.push(' ')
  message.extend(received.content)
  siphash.siphash(reveal @bytes, message)
}

// A copy always has its report's message, and no other report has. So only a collision in SipHash
// can give two different reports one fingerprint.
pub proof fn message_identifies_report(first: [u8], second: [u8], now: Moment, later: Moment) {
  claim if report.parse(first, now) returns a and report.parse(second, later) returns b {
    (message_of(a) == message_of(b)) == (a.observation == b.observation and a.content == b.content)
  }
}
