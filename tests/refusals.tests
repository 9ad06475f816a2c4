// What a planner reads when a pattern or a record is refused.

import palletprint { Pattern, decode, encode, validate }
import ./model
import ./samples { across, along, small }

fn pattern_refusal(pattern: Pattern) -> Text {
  validate(pattern) catch problem { return "{problem}" }
  "accepted"
}

fn record_refusal(bytes: [u8]) -> Text {
  _ = decode(bytes) catch problem { return "{problem}" }
  "accepted"
}

test "a stray carton is named by its index, in a pattern or a record" {
  pattern = small([along(0, 0), along(3, 0), across(4, 3)])
  expect pattern_refusal(pattern) == "the carton at index 2 leaves the pallet"
  expect record_refusal(model.packed(pattern)) == "the carton at index 2 leaves the pallet"
}

test "an overlap is named by x and then y, in a pattern or a record" {
  pattern = small([along(2, 0), along(4, 1)])
  expect pattern_refusal(pattern) == "two cartons overlap at (4, 1)"
  expect record_refusal(model.packed(pattern)) == "two cartons overlap at (4, 1)"
}

test "each kind of damage has its own words" {
  // After the header, one byte holds a carton's six bits and two unused ones.
  record = encode(small([along(0, 0)]))
  expect record_refusal(record) == "accepted"
  expect record_refusal(record[..12]) == "the record is cut short"
  expect record_refusal(record + [0]) == "there's more data after the record"
  expect record_refusal([0, 0] + record[2..])
    == "a side is 0, or the carton's width is more than its length"
  expect record_refusal(model.packed(small(List.filled(29, along(0, 0)))))
    == "the record has more cartons than its pallet can hold"
  expect record_refusal(record[..12] + [0x80]) == "the record's last byte has unused bits set"
  expect record_refusal(model.packed(small([along(5, 0)])))
    == "the record isn't its pattern's canonical form"
}
