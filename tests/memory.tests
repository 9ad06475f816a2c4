// What a record from an outsider can cost the program that decodes it.

import palletprint { decode }
import sim

fn memory_to_refuse(record: [u8]) -> Int {
  sim.bytes_allocated(() => { expect decode(record) fails _ })
}

test "a count that the pallet has no room for is refused before memory is set aside" {
  // A carton that fills its pallet takes one bit, so these bytes do hold 800,000 of them.
  var record: List<u8> = [1, 0, 1, 0, 1, 0, 1, 0]
  record.put_le32(800_000)
  record.grow_by(100_000, 0)
  expect memory_to_refuse(record) < 1000
}
