// Keyed fingerprints of records.

import siphash

// A library's secret. Its field is private, so a caller can't print, log or compare it. Marking it
// `secret` as well would make every user grant this package `may reveal`, to pass it to siphash.
pub type Key { bytes: [u8; 16] }

// Returns the key with these bytes, or none unless there are 16. They have to be unpredictable, as
// those of `Random.bytes(16)` are. Keep them for as long as you keep any fingerprint.
pub fn Key.of(bytes: [u8]) -> Key? {
  claim (result is not none) == (bytes.size == 16)
  claim if result is some(key) { key.bytes[..] == bytes }

  if bytes.size != 16 { return none }
  var kept = [u8(0); 16]
  kept.copy_from(bytes)
  Key { bytes: kept }
}

// Returns SipHash-2-4 of a record. Two records may share a fingerprint by chance, so compare the
// records themselves before you merge them.
pub fn Key.fingerprint(self, record: [u8]) -> u64 {
  claim result == siphash.siphash_spec(@bytes, record, 2, 4)

  siphash.siphash(@bytes, record)
}
