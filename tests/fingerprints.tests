import palletprint { Key, encode }
import ./model
import ./samples { Sketch, across, along, key_from, small }

test "a fingerprint matches the example in SipHash's paper" {
  expect key_from(0).fingerprint(List.filled_by(15, i => u8(i))) == 0xa129_ca61_49be_45e5
}

test "a key has 16 bytes" {
  expect Key.of(List.filled(each(0, 15, 17, 32), u8(7))) is none
}

test "all four symmetries have one fingerprint" (sketch: Sketch, first: u8) {
  key = key_from(first)
  pattern = sketch.legal()
  for version in model.four_versions(pattern) {
    expect key.fingerprint(encode(version)) == key.fingerprint(encode(pattern))
  }
}

test "every byte of the key changes the fingerprint" {
  record = encode(small([along(0, 0), across(4, 1)]))
  var bytes = List.filled_by(16, i => u8(i))
  bytes[each(0..16)] ^= 1
  expect (try Key.of(bytes)).fingerprint(record) != key_from(0).fingerprint(record)
}
