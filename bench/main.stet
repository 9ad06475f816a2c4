// Times each call on everyday layers, and on the largest and most awkward ones.

import palletprint { Key, Pattern, decode, encode, encode_centered }
import ./layers { grid }

// Returns the mean time of a call. Each returns a number, so that its work can't be dropped.
fn time<E>(rounds: Int, work: fn() -> u64 fails E) -> Text fails E {
  var checksum = u64(0)
  start = Clock.monotonic()
  for _ in 0..rounds { checksum +%= work() }
  nanoseconds = (Clock.monotonic() - start).micros() * 1000 / rounds
  if checksum == 0 { panic("the work gave nothing") }
  "{nanoseconds.with_commas()} ns"
}

fn report(name: Str, rounds: Int, pattern: Pattern) {
  key = Key.of(Random.bytes(16)) else panic("16 bytes make a key")
  record = encode(pattern)
  Console.print(
    "{name}: {pattern.placements.size.with_commas()} cartons, {record.size.with_commas()} bytes"
  )
  Console.print("  encode {time(rounds, () => u64(encode(pattern).size))}")
  Console.print("  center {time(rounds, () => u64(encode_centered(pattern).size))}")
  Console.print("  decode {time(rounds, () => u64(decode(record).placements.size))}")
  Console.print("  fingerprint {time(rounds, () => key.fingerprint(record))}")
}

fn main() {
  report("large cartons", 200_000, grid((1200, 800), (300, 200), :lengthwise))
  report("small cartons", 50_000, grid((1200, 800), (120, 80), :lengthwise))
  report("longest cartons", 1, grid((65_535, 65_535), (65_535, 1), :lengthwise))
  report("longest cartons, crosswise", 1, grid((65_535, 65_535), (65_535, 1), :crosswise))
  report("largest pallet", 1, grid((65_535, 65_535), (32, 32), :lengthwise))
}
