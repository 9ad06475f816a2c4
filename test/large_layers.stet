// Runs the largest pallet through the built package, with the most cartons that a test has time
// for, and with the cartons that make the search for overlaps slowest.

import palletprint { Pattern, Placement, decode, encode, encode_centered }
import ../bench/layers { grid, million }
import ./support/checks { check }

// The pattern's cartons have to be lengthwise.
fn check_layer(take pattern: Pattern) {
  record = encode(pattern)
  decoded = decode(record)
  check(decoded.placements.size == pattern.placements.size, "every carton reads back")
  check(encode(decoded) == record, "the same bytes come back")

  last_x = pattern.pallet.length - pattern.carton.length
  last_y = pattern.pallet.width - pattern.carton.width
  turned =
    pattern.placements.map(each => Placement { ..each, x: last_x - each.x, y: last_y - each.y })
  check(encode(Pattern { ..pattern, placements: turned }) == record, "a half turn changes nothing")

  centered = encode_centered(pattern)
  check(decode(centered).placements.size == pattern.placements.size, "centering loses no carton")
  check(
    encode_centered(Pattern { ..pattern, placements: turned }) == centered,
    "a half turn changes nothing when centering",
  )

  pattern.placements.push(pattern.placements[0])
  _ = encode(pattern) catch :overlap(_) { return }
  panic("a repeated carton was accepted")
}

fn main() {
  check_layer(grid((65_535, 65_535), (64, 64), :lengthwise))
  check_layer(grid((65_535, 65_535), (65_535, 1), :lengthwise))

  // These cartons leave 1,539 cells free each way.
  check(encode_centered(million(1539, 5)) == encode(million(769, 769)), "a million are centered")
}
