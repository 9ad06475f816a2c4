import palletprint { Library, Pattern, Placement, decode, encode }
import ./model
import ./samples { Sketch, across, along, key_from, size, small }

test "a pattern's flips and turns are merged with it" {
  var library = Library.new(key_from(0))
  pattern = small([along(0, 0), across(4, 1)])
  expect library.find(pattern) is none
  expect library.add(small([])) == :added(0)
  expect library.add(pattern) == :added(1)
  for version in model.four_versions(pattern) {
    expect library.add(version) == :duplicate(1)
    expect library.find(version) == 1
  }

  expect library.records == [encode(small([])), encode(pattern)]
}

test "a pattern is indexed by the library's own key" {
  var library = Library.new(key_from(0))
  record = encode(small([along(0, 0)]))
  expect library.add_record(record) == :added(0)
  expect library.with_fingerprint(key_from(0).fingerprint(record)) == [0]
  expect library.with_fingerprint(key_from(1).fingerprint(record)) == []
}

test "a fingerprint lists its own pattern and no other, however many there are" (
  sketches: List<Sketch>,
  first: u8,
) {
  var library = Library.new(key_from(first))
  for sketch in sketches { _ = library.add(sketch.legal()) }
  for x in 0..3 { _ = library.add(small([along(x, 0)])) }

  for id, record in library.records {
    expect library.with_fingerprint(key_from(first).fingerprint(record)) == [id]
    expect library.with_fingerprint(key_from(first +% 1).fingerprint(record)) == []
  }
}

fn sparse(others: [Placement]) -> Pattern {
  Pattern { pallet: size(65_535, 65_535), carton: size(1, 1), placements: [along(0, 0)] + others }
}

test "patterns whose fingerprints collide are kept apart" {
  // This is a real collision under this key. Finding it took billions of tries, and the key.
  first = sparse([along(860, 3508), along(1708, 4254), along(1365, 6544)])
  second = sparse([along(816, 2361), along(846, 5377), along(1558, 6526)])
  fingerprint = u64(0x0b9b_82d3_c014_8028)
  for pattern in [first, second] {
    expect key_from(0).fingerprint(encode(pattern)) == fingerprint
  }

  var library = Library.new(key_from(0))
  _ = library.add(first)
  expect library.find(second) is none
  expect library.add(second) == :added(1)
  expect library.add(second) == :duplicate(1)
  expect library.find(first) == 0
  expect library.with_fingerprint(fingerprint) == [0, 1]

  // To a library with another key, they're just two patterns.
  var other = Library.new(key_from(1))
  for id, record in library.records {
    expect other.add_record(record) == :added(id)
    expect other.with_fingerprint(key_from(1).fingerprint(record)) == [id]
  }
}

test "merging two sites' libraries matches a plain list" (sketches: List<(Sketch, Bool)>) {
  var here = Library.new(key_from(0)), there = Library.new(key_from(1))
  for (sketch, is_at_both) in sketches {
    _ = there.add(sketch.legal())
    if is_at_both { _ = here.add(model.end_for_end(sketch.legal())) }
  }

  for record in there.records { _ = here.add_record(record) }

  var expected = List<Pattern>()
  for (sketch, _) in sketches { expected.push_unique(model.canonical(sketch.legal())) }
  expect here.records.size == expected.size
  for pattern in expected {
    expect decode(here.records[try here.find(pattern)]) == pattern
  }
}
