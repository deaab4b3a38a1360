// Fingerprints reports under a secret key. Without the key, nobody can make up a report that has
// the fingerprint of a real one, and so have the real one absorbed.
import siphash
import ./report { Report }

pub type SecretKey { bytes: secret [u8; 16] }

// The ring doesn't outlast the process, so each run can have a new key that's never stored.
pub fn SecretKey.random() -> SecretKey {
  var bytes = [u8(0); 16]
  for i, byte in Random.bytes(16) { bytes[i] = byte }
  SecretKey { bytes }
}

pub fn SecretKey.fingerprint(self, received: Report) -> u64 {
  // The time has a fixed size and a station has no spaces, so no two reports give the same message.
  var message = List<u8>()
  message.put_be64(u64.wrap(received.observation.time.micros()))
  message.extend(received.observation.station)
  message.push(' ')
  message.extend(received.content)
  siphash.siphash(reveal @bytes, message)
}
