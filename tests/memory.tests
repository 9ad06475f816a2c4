// What a record from an outsider can cost the program that decodes it.

import palletprint { decode }
import sim

fn memory_to_refuse(record: [u8]) -> Int {
  sim.bytes_allocated(() => { expect decode(record) fails _ })
}

test "a count that the pallet has no room for is refused before memory is set aside" {
  // A carton that fills its pallet takes one bit, so these bytes do hold 800,000 of them.
  var record: List<u8> = [1, 0, 1, 0, 1, 0, 1, 0]
  record.put_le32(800_000)
  record.grow_by(100_000, 0)
  expect memory_to_refuse(record) < 1000
}

test "a repeated carton can't take much more memory than its record, however few bits it has" {
  x_width = each(0..=16)
  y_width = each(0..=16)
  side = each(1, 30_000)
  bits = 1 + x_width + y_width

  // The pallet is the largest whose fields have these widths, or else the largest of all.
  var record = List<u8>()
  for width in [x_width, y_width] { record.put_le16(u16(min(side + (1 << width) - 1, 65_535))) }
  for _ in 0..2 { record.put_le16(u16(side)) }
  count = 400_000 / bits
  record.put_le32(u32(count))
  record.grow_by((count * bits).ceil_div(8), 0)

  // The search for overlaps may take two bytes for each cell of the pallet's length.
  expect memory_to_refuse(record) <= 8 * record.size + 2 * 65_535
}
