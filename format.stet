// The bytes of a record, as README.md gives them. Planners save records, so this must never change.
// It shares no function or constant with the code that it judges, and has to stay that way.

import cursor/low_bits { number_at }
import ./meaning { are_alike }
import ./pattern { Pattern, Placement }

// Cartons are listed by y, then by x, and then lengthwise first.
pub spec fn comes_before(a: Placement, b: Placement) -> Bool {
  if a.y != b.y { return a.y < b.y }
  if a.x != b.x { return a.x < b.x }
  a.orientation is :lengthwise and b.orientation is :crosswise
}

// Whether the carton's longer side is its length, a square carton is lengthwise, and the cartons
// are listed in order.
pub spec fn is_tidy(layer: Pattern) -> Bool {
  layer.carton.width <= layer.carton.length
    and every placement in layer.placements {
      layer.carton.width < layer.carton.length or placement.orientation is :lengthwise
    }
    and every i in 0..layer.placements.size {
      every j in 0..i { not comes_before(layer.placements[i], layer.placements[j]) }
    }
}

// Whether `a` has the earlier carton at the first place where the lists differ, as in a dictionary.
pub spec fn is_listed_before(a: [Placement], b: [Placement]) -> Bool {
  any at in 0..min(a.size, b.size) { a[..at] == b[..at] and comes_before(a[at], b[at]) }
}

// Whether this is the version that a record holds: the first of the tidy ones.
pub spec fn is_canonical(layer: Pattern) -> Bool {
  is_tidy(layer) and every other: Pattern {
    if is_tidy(other) and are_alike(layer, other) {
      not is_listed_before(other.placements, layer.placements)
    }
  }
}

// How many bits it takes to write every number from 0 to `largest`.
pub spec fn bits_for(largest: Int) -> Int {
  claim result >= 0

  if largest <= 0 { 0 } else { 1 + bits_for(largest / 2) }
}

pub spec fn x_bits(layer: Pattern) -> Int { bits_for(layer.pallet.length - layer.carton.width) }

pub spec fn y_bits(layer: Pattern) -> Int { bits_for(layer.pallet.width - layer.carton.width) }

// The bit at which a carton's fields start.
pub spec fn start_of(layer: Pattern, index: Int) -> Int {
  96 + index * (1 + x_bits(layer) + y_bits(layer))
}

pub spec fn has_carton(bytes: [u8], layer: Pattern, index: Int) -> Bool {
  start = start_of(layer, index)
  layer.placements.get(index) is some(placement)
    and number_at(bytes, start, 1) == Int(placement.orientation is :crosswise)
    and number_at(bytes, start + 1, x_bits(layer)) == placement.x
    and number_at(bytes, start + 1 + x_bits(layer), y_bits(layer)) == placement.y
}

// Whether the bytes hold this pattern just as it's listed, and nothing else.
pub spec fn holds(bytes: [u8], layer: Pattern) -> Bool {
  end = start_of(layer, layer.placements.size)
  bytes.size >= 12
    and little_endian(bytes[0..2]) == layer.pallet.length
    and little_endian(bytes[2..4]) == layer.pallet.width
    and little_endian(bytes[4..6]) == layer.carton.length
    and little_endian(bytes[6..8]) == layer.carton.width
    and little_endian(bytes[8..12]) == layer.placements.size
    and every index in 0..layer.placements.size { has_carton(bytes, layer, index) }
    and bytes.size == (end + 7) / 8
    and number_at(bytes, end, 8 * bytes.size - end) == 0
}
