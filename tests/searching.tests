import palletprint { Match, Pattern, compare, decode }
import ./model
import ./samples {
  across, along, corner, everyday, far, gapped, library_of, middle, near, pair, size, two_families,
}

test "a search lists the nearest first, and then the shortest slide" {
  library = library_of([gapped, middle, corner])
  expected: List<Match> = [
    Match { id: 2, nearness: near(0, :half_turn, 0, 0) },
    Match { id: 1, nearness: near(0, :unchanged, -40, -20) },
    Match { id: 0, nearness: near(3, :half_turn, 3, 0) },
  ]

  expect library.search(far, each(3, 1_000_000_000, Int.max_value())) == expected
  expect library.search(far, each(0, 2)) == expected[..2]
  expect library.search(far, each(-1, Int.min_value())) == []
}

test "matches that tie are listed by id" {
  library = library_of(each([pair(396), pair(404)], [pair(404), pair(396)]))
  expect library.search(pair(400), 2).map(each => each.id) == [0, 1]
}

test "a match leads to the decoded record, and not to the version that was added" {
  expect library_of([far]).search(far, 0) == [Match { id: 0, nearness: near(0, :half_turn, 0, 0) }]
}

test "no tolerance finds a pattern that isn't near" {
  library = library_of([pair(519), Pattern { ..pair(380), pallet: size(1200, 1000) }, pair(518)])
  expect library.search(pair(380), Int.max_value()).map(each => each.id) == [2]
}

test "a search needs the same carton and count, whichever side is called the carton's length" {
  two = everyday([along(0, 0), across(380, 0)])
  three = everyday(two.placements + [along(0, 280)])
  library = library_of([two, three, Pattern { ..two, carton: size(380, 281) }])
  wanted = Pattern { ..everyday([along(530, 420), across(814, 520)]), carton: size(280, 380) }
  expect library.records.size == 3
  expect library.search(wanted, 1000) == [Match { id: 0, nearness: near(2, :half_turn, -8, 0) }]
  expect library.search(wanted, 1) == []
}

test "an empty layer finds its like, unless the tolerance is negative" {
  library = library_of([corner, everyday([])])
  expect library.search(everyday([]), 0) == [Match { id: 1, nearness: near(0, :unchanged, 0, 0) }]
  expect library.search(everyday([]), -1) == []
}

test "an illegal pattern is refused, even if nothing could be found" {
  expect library_of([]).search(pair(379), each(-1, 3)) fails :overlap(_)
  expect library_of([corner]).search(pair(821), each(-1, 3)) fails :off_pallet(1)
}

test "searching matches the model" (seeds: (u64, u64)) {
  patterns = two_families(seeds, 5)
  library = library_of(patterns[1..])
  held = library.records.map(record => decode(record))
  for tolerance in [0, 1, 2, 99] {
    matches = library.search(patterns[0], tolerance)
    expect matches == model.search(held, patterns[0], tolerance)
    for found in matches {
      expect compare(patterns[0], held[found.id]) == found.nearness
    }
  }
}
