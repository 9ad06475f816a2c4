// Compares layers of a million cartons, and groups 100,000 patterns, with the built package.

import palletprint { Nearness, Placement, Slide, compare, decode }
import ../bench/layers { astray_library, million }
import ./support/checks { check, timed, timed_groups }

// Each of these takes a few seconds at most. The limit leaves room for a busy machine, and still
// catches a change that compares every pair of cartons or of patterns.
const time_limit = 60s

fn check_comparing() {
  first = million(0, 0)
  var second = million(3, 5)
  second.placements[999_999] = Placement { x: 63_943, y: 63_941, orientation: :lengthwise }

  found = timed("comparing", time_limit, () => compare(first, second))
  expected = Nearness { distance: 2, symmetry: :unchanged, slide: Slide { x: 5, y: 3 } }
  check(found == expected, "one carton in a million sets the distance")
}

fn check_grouping() {
  library = astray_library(11, 9, 2)
  check(library.records.size == 100_000, "Astray is full")

  groups = timed_groups("Astray", library, 3, time_limit)
  check(groups.size > 1000, "many patterns are grouped")
  for group in groups {
    leader = decode(library.records[group[0]])
    for id in group[1..] {
      found = compare(decode(library.records[id]), leader)
      check(found is some(nearness) and nearness.distance <= 3, "a member is near its leader")
    }
  }

  matches = library.search(decode(library.records[0]), 1000)
  check(matches.size == 100 and matches[0].id == 0, "a search finds all of a pallet's patterns")
}

fn main() {
  check_comparing()
  check_grouping()
}
