import palletprint { Pattern, encode, is_same }
import ./model
import ./samples { Sketch, Sprawl, across, along, size, small }

test "the format, worked by hand" {
  // x takes 3 bits and y 2. From the top, the cartons are 00_000_0 and 01_100_1.
  expect encode(small([along(0, 0), across(4, 1)]))
    == [8, 0, 5, 0, 3, 0, 2, 0, 2, 0, 0, 0, 0b01_000000, 0b0000_0110]

  expect encode(small([])) == [8, 0, 5, 0, 3, 0, 2, 0, 0, 0, 0, 0]
}

test "a carton that fills the pallet takes one bit" {
  full = Pattern { pallet: size(258, 258), carton: size(258, 258), placements: [along(0, 0)] }
  expect encode(full) == [2, 1, 2, 1, 2, 1, 2, 1, 1, 0, 0, 0, 0]
}

test "the far corner of the largest pallet takes 33 bits" {
  corners = [along(0, 0), along(65_534, 65_534)]
  bytes = encode(Pattern { pallet: size(65_535, 65_535), carton: size(1, 1), placements: corners })
  expect bytes[12..] == [0, 0, 0, 0, 0xf8, 0xff, 0xfb, 0xff, 0x03]
}

test "an illegal pattern isn't encoded or compared" {
  expect encode(small([along(6, 0)])) fails :off_pallet(0)
  expect encode(small([along(0, 0), along(1, 1)])) fails :overlap(_)
  expect is_same(small([]), small([along(6, 0)])) fails :off_pallet(0)
}

test "all four symmetries encode as the model does" (sketch: Sketch, sprawl: Sprawl) {
  for pattern in [sketch.legal(), sprawl.legal()] {
    expected = model.packed(model.canonical(pattern))
    for version in model.four_versions(pattern) { expect encode(version) == expected }
  }
}

test "two patterns are the same only if a symmetry relates them" {
  pattern = small([along(0, 0), across(4, 1)])
  expect is_same(pattern, small([across(2, 1), along(5, 3)]))
  expect not is_same(pattern, small([along(0, 0), across(4, 2)]))
  expect not is_same(pattern, small([along(0, 0)]))
  expect not is_same(pattern, Pattern { ..pattern, pallet: size(8, 6) })
}

test "a quarter turn is another pattern, even on a square pallet" {
  pattern = Pattern { ..small([along(0, 0)]), pallet: size(5, 5) }
  expect not is_same(pattern, Pattern { ..pattern, placements: [across(0, 0)] })
}
