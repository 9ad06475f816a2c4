import ./tests/model
import ./tests/samples { Sketch, across, along, key_from, small }

test "a pattern's flips and turns are merged with it" {
  var library = Library.new(key_from(0))
  pattern = small([along(0, 0), across(4, 1)])
  expect library.find(pattern) is none
  expect library.add(small([])) == :added(0)
  expect library.add(pattern) == :added(1)
  for version in model.four_versions(pattern) {
    expect library.add(version) == :duplicate(1)
    expect library.find(version) == 1
  }

  expect library.records == [encode(small([])), encode(pattern)]
}

test "a pattern is indexed by the library's own key" {
  var library = Library.new(key_from(0))
  record = encode(small([along(0, 0)]))
  expect library.add_record(record) == :added(0)
  expect library.with_fingerprint(key_from(0).fingerprint(record)) == [0]
  expect library.with_fingerprint(key_from(1).fingerprint(record)) == []
}

test "a refused pattern or record adds nothing" {
  var library = Library.new(key_from(0))
  expect library.add(small([along(6, 0)])) fails :off_pallet(0)
  expect library.add_record(model.packed(small([along(5, 0)]))) fails :not_canonical
  expect library.records.is_empty() and library.index.is_empty()
}

test "patterns whose fingerprints collide are kept apart" {
  var library = Library.new(key_from(0))
  first = small([along(0, 0)])
  second = small([along(1, 0)])
  _ = library.add(first)

  // A real collision takes billions of tries to find, so this lists the first under both.
  library.index[key_from(0).fingerprint(encode(second))] = [0]
  expect library.find(second) is none
  expect library.add(second) == :added(1)
  expect library.add(second) == :duplicate(1)
  expect library.find(first) == 0
}

test "merging two sites' libraries matches a plain list" (sketches: List<(Sketch, Bool)>) {
  var here = Library.new(key_from(0)), there = Library.new(key_from(1))
  for (sketch, is_at_both) in sketches {
    _ = there.add(sketch.legal())
    if is_at_both { _ = here.add(model.end_for_end(sketch.legal())) }
  }

  for record in there.records { _ = here.add_record(record) }

  var expected = List<Pattern>()
  for (sketch, _) in sketches { expected.push_unique(model.canonical(sketch.legal())) }
  expect here.records.size == expected.size
  for pattern in expected {
    expect decode(here.records[try here.find(pattern)]) == pattern
  }
}
