import codec
import palletprint { Cell, Pattern, decode, encode }
import ./model
import ./samples { Sketch, Sprawl, across, along, library_of, size, small }

fn two_cartons() -> List<u8> {
  [8, 0, 5, 0, 3, 0, 2, 0, 2, 0, 0, 0, 0b01_000000, 0b0000_0110]
}

fn with_byte(take bytes: List<u8>, at: Int, byte: u8) -> List<u8> {
  bytes[at] = byte
  bytes
}

test "the format, worked by hand" {
  expect decode(two_cartons()) == small([along(0, 0), across(4, 1)])
}

test "a record gives back the canonical pattern, and then the same bytes" (
  sketch: Sketch,
  sprawl: Sprawl,
) {
  for pattern in [sketch.legal(), sprawl.legal()] {
    bytes = encode(pattern)
    expect decode(bytes) == model.canonical(pattern)
    expect encode(decode(bytes)) == bytes
  }
}

test "an empty layer reads back, even if its carton is larger than the pallet" {
  empty = Pattern { pallet: size(1, 1), carton: size(65_535, 9), placements: [] }
  expect decode(encode(empty)) == empty
}

test "a record of the wrong size is refused" {
  bytes = two_cartons()
  expect decode(bytes[..each(0..14)]) fails :truncated
  expect decode(bytes + [0]) fails :trailing_bytes
  expect decode([8, 0, 5, 0, 3, 0, 2, 0, 0xff, 0xff, 0xff, 0xff]) fails :truncated
}

test "a full pallet reads back, and one more carton is too many" {
  length = each(1..=5)
  width = each(1..=5)
  placements = List.filled_by(length * width, i => along(i % length, i / length))
  full = Pattern { pallet: size(length, width), carton: size(1, 1), placements }
  expect decode(encode(full)) == full

  crowded = Pattern { ..full, placements: [along(0, 0)] + placements }
  expect decode(model.packed(crowded)) fails :too_many_cartons
}

test "a record with a carton for each cell at which one could start doesn't have too many" {
  record = (try codec.from_hex("08000500030002001c000000")) + List.filled(21, u8(0))
  var library = library_of([])
  expect library.add_record(record) fails :illegal(:overlap(Cell { x: 0, y: 0 }))
  expect library.records.is_empty()
}

test "each unused bit is refused" {
  expect decode(with_byte(two_cartons(), 13, 0b0110 | (u8(1) << each(4..8)))) fails :unused_bits_set
}

test "a side that's out of range is refused" {
  expect decode(with_byte(two_cartons(), each(0, 2, 4, 6), 0)) fails :bad_sides
  expect decode(with_byte(two_cartons(), 6, 4)) fails :bad_sides
}

test "a position that's out of range is refused" {
  stray = each(along(6, 2), across(7, 0), across(4, 3))
  expect decode(model.packed(small([along(0, 0), stray]))) fails :illegal(:off_pallet(1))
}

test "a record whose cartons overlap is refused" {
  expect decode(model.packed(small([along(0, 0), along(2, 1)]))) fails :illegal(:overlap(Cell {
    x: 2,
    y: 1,
  }))
}

test "a legal pattern in another form than the canonical one is refused" {
  other = each(small([across(4, 1), along(0, 0)]), small([along(5, 0), across(2, 1)]), Pattern {
    ..small([across(0, 0)]),
    carton: size(2, 2),
  })

  expect decode(model.packed(other)) fails :not_canonical
}

fn expect_refused_or_canonical(bytes: [u8]) {
  pattern = decode(bytes) catch _ { return }
  expect model.is_legal(pattern)
  expect model.packed(model.canonical(pattern)) == bytes
}

test "a record with a flipped bit is refused, or is another pattern's record" (sketch: Sketch) {
  bytes = encode(sketch.legal())
  for at, byte in bytes {
    for bit in 0..8 {
      expect_refused_or_canonical(with_byte(bytes, at, byte ^ (u8(1) << bit)))
    }
  }
}

test "a record that's overwritten with noise is refused, or is a record" (
  sketch: Sketch,
  noise: List<u8>,
) {
  bytes = encode(sketch.legal())
  for kept in 0..=bytes.size {
    expect_refused_or_canonical(bytes[..kept] + noise)
    expect_refused_or_canonical(bytes[..kept] + noise.first_items(bytes.size - kept))
  }
}
