#!/bin/sh
# Importers copy README.md's examples. So each has to run in another project and print what its
# comments say, and the one on data from outside has to stand up to all such data.
set -eu

readme=$PWD/README.md
. test/support/importer.sh

# Such a loop would stop the release of an importer that says `must terminate`.
if grep 'may not terminate' added; then exit 1; fi

awk '/^```stet/ { file = "example" ++n; next } /^```/ { file = "" } file { print > file }' "$readme"

# Each `Console.print` runs once, in order. A line that has no comment may print anything.
check_output() {
  stet run src/main.stet > printed
  sed -n '/Console\.print(/ { s|.*)  // ||p; t; s/.*/*/p; }' src/main.stet > expected
  awk 'NR == FNR { said[NR] = $0; next } { print said[FNR] == "*" ? "*" : $0 }' expected printed |
    diff expected -
}

for example in example*; do
  cp "$example" src/main.stet
  check_output
done

careful=$(grep -l 'fn checked_size' example*) || {
  echo "No example checks a size or a record that came from outside."
  exit 1
}

sed '/^fn main/,$d' "$careful" > src/main.stet
cat >> src/main.stet <<'END'
fn main() {
  sides = [Int.min_value(), -1, 0, 1, 1200, 65_535, 65_536, 70_000, Int.max_value()]
  for length in sides {
    for width in sides {
      fits = 1 <= min(length, width) and max(length, width) <= 65_535
      if (checked_size(length, width) is not none) != fits { panic("a size was misjudged") }
    }
  }

  key = Key.of(Random.bytes(16)) else panic("16 bytes make a key")
  layer = Pattern {
    pallet: Rectangle { length: 1200, width: 800 },
    carton: Rectangle { length: 380, width: 280 },
    placements: List.filled_by(8, k => {
      Placement { x: 280 * (k % 4), y: 380 * (k / 4), orientation: :crosswise }
    }),
  }

  var saved = save(key, layer), decoded = 0, loaded = 0
  for bit in 0..8 * saved.record.size {
    saved.record[bit / 8] ^= u8(1) << (bit % 8)
    if load(key, saved) is not none { loaded += 1 }
    decoded += (palletprint.decode(saved.record).placements.size.sign()) catch _ { 0 }
    saved.record[bit / 8] ^= u8(1) << (bit % 8)
  }

  Console.print("{load(key, saved) == layer}")  // true
  Console.print("{8 * saved.record.size} flips, {decoded} decode, {loaded} load")  // 264 flips, 33 decode, 0 load
}
END
check_output
