// Planners save records and fingerprints, so what these tests expect must never change.

import codec
import palletprint { Pattern, Placement, Side, decode, encode, is_same }
import ./model
import ./samples { across, along, key_from, size }

fn layer(pallet: (Side, Side), carton: (Side, Side), take placements: List<Placement>) -> Pattern {
  Pattern { pallet: size(pallet.0, pallet.1), carton: size(carton.0, carton.1), placements }
}

// These were worked out from README.md, by a program that shares no code with the package.
test "saved records and fingerprints stay as they are" {
  (pattern, hex, fingerprint): (Pattern, Text, u64) = each(
    (layer((1200, 800), (400, 300), []), "b004200390012c0100000000", 0xeb18_8645_6698_5a39),
    (
      layer((1200, 800), (400, 300), [along(0, 0), across(400, 0)]),
      "b004200390012c01020000000000103200",
      0x0e37_1350_1761_46c4,
    ),
    (
      layer((1200, 800), (400, 289), [along(0, 0), across(911, 400), along(400, 511)]),
      "b004200390012101030000000000f071c820fb0f",
      0xb22a_de3a_d9d4_d415,
    ),
    (
      layer((1200, 1000), (300, 400), [along(900, 600), across(0, 700), along(450, 20)]),
      "b004e80390012c0103000000000020e100148e48",
      0x680c_5737_89bf_fd99,
    ),
    (
      layer((1100, 1100), (76, 76), [across(1024, 1024), along(0, 500)]),
      "4c044c044c004c0002000000000000006410",
      0xb952_4a4b_0766_d8c8,
    ),
    (
      layer((65_535, 65_535), (2, 1), [along(65_533, 65_534), across(65_534, 0), along(7, 9)]),
      "ffffffff020001000300000000000000d8ffd7ff0700e8ff07",
      0x1cf3_555b_8b10_757e,
    ),
  )

  saved = try codec.from_hex(hex)
  expect encode(pattern) == saved
  expect is_same(decode(saved), pattern)
  expect key_from(0).fingerprint(saved) == fingerprint
}

// The least and the greatest number that need this many bits, of those that a position can be.
fn edges_of(width: Int) -> List<Int> { [(1 << width) / 2, min((1 << width) - 1, 65_534)] }

test "x and y each have just enough bits, at both edges of every width" {
  x_width = each(0..=16)
  y_width = each(0..=16)
  for last_x in edges_of(x_width) {
    for last_y in edges_of(y_width) {
      // With eight cartons, one more bit in a field is one more byte. A tiny pallet gets fewer.
      var placements = List<Placement>()
      for i in 0..8 {
        placements.push_unique(along(last_x * i / 7, last_y * i / 7))
      }

      pattern = layer((last_x + 1, last_y + 1), (1, 1), placements)

      bytes = encode(pattern)
      expect bytes.size == 12 + (placements.size * (1 + x_width + y_width)).ceil_div(8)
      expect bytes == model.packed(model.canonical(pattern))
      expect decode(bytes) == model.canonical(pattern)
    }
  }
}
