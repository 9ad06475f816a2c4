// Groups libraries whose layers are much alike, with the built package. Each has to be quick.

import palletprint { Library, Match, Nearness, Pattern, Placement, Slide, compare }
import ../bench/layers { crowd, library_of, turned_layer, turned_library }
import ./support/checks { check, timed_groups }

// This is the owner's limit, for 100,000 patterns at 100 to a pallet or 30,000 on one.
const time_limit = 10s

fn check_groups(name: Str, library: Library, tolerance: Int, expected: [List<Size>]) {
  groups = timed_groups(name, library, tolerance, time_limit)
  check(groups == expected, "{name} has the right groups at tolerance {tolerance}")
}

fn end_for_end(distance: Int, x: Int) -> Nearness {
  Nearness { distance, symmetry: :end_for_end, slide: Slide { x, y: 0 } }
}

fn check_turned() {
  found = compare(turned_layer([77, 81, 87]), turned_layer([77, 83, 87]))
  check(found == end_for_end(3, -52), "two of Turned's layers are near")

  library = turned_library(77)
  check(library.records.size == 100_000, "Turned is full")
  check_groups("Turned", library, 0, [])
  pairs: List<List<Size>> = List.filled_by(1000, i => [100 * i + 62, 100 * i + 93])
  for tolerance in [5, 1000] { check_groups("Turned", library, tolerance, pairs) }
}

fn check_crowd() {
  layers = crowd(30_000)
  slid = layers[5].placements.map(each => Placement { ..each, x: each.x + 7, y: each.y + 3 })
  var flipped = copy layers[12_345].placements
  flipped[0].x += 4
  for edit each in flipped { each.x = 1200 - 200 - each.x }
  library = library_of(
    layers
      + [Pattern { ..layers[0], placements: slid }, Pattern { ..layers[0], placements: flipped }]
  )
  check(library.records.size == 30_002, "Crowd is full")

  matches = [
    Match { id: 12_345, nearness: end_for_end(0, 0) },
    Match { id: 30_001, nearness: end_for_end(2, -2) },
  ]

  check(library.search(layers[12_345], 2) == matches, "a search of Crowd finds both")
  for tolerance in [0, 1] { check_groups("Crowd", library, tolerance, [[5, 30_000]]) }
  check_groups("Crowd", library, 2, [[5, 30_000], [12_345, 30_001]])
}

fn main() {
  check_crowd()
  check_turned()
}
