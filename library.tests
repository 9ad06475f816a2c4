// The other tests are in tests/. This one is here so that it can read a Library's private index.

import ./tests/model
import ./tests/samples { along, key_from, small }

test "a refused pattern or record adds nothing" {
  var library = Library.new(key_from(0))
  expect library.add(small([along(6, 0)])) fails :off_pallet(0)
  expect library.add_record(model.packed(small([along(5, 0)]))) fails :not_canonical
  expect library.records.is_empty() and library.index.is_empty()
}
