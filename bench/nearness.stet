// Times comparing, searching and grouping at the largest sizes that planners need, and where
// grouping is slowest. The libraries have the names that README.md gives them. It takes a few
// minutes.

import palletprint { Library, Pattern, Placement, Rectangle, compare, decode }
import ./layers {
  astray_library, crowd, grid, library_of, million, on_pallets, triples_from, turned_layer,
  turned_library,
}

fn report_comparison(name: Str, a: Pattern, b: Pattern) {
  start = Clock.monotonic()
  found = compare(a, b) else panic("they're near")
  Console.print("compare {name}: {Clock.monotonic() - start}, at distance {found.distance}")
}

fn report_library(name: Str, library: Library, tolerances: [Int]) {
  Console.print("{name}: {library.records.size.with_commas()} patterns")
  for tolerance in tolerances {
    start = Clock.monotonic()
    groups = library.group(tolerance)
    grouped = groups.sum(group => group.size)
    Console.print("  group at {tolerance}: {Clock.monotonic() - start}, {grouped} grouped")
  }

  start = Clock.monotonic()
  matches = library.search(decode(library.records[0]), 1000)
  Console.print("  search: {Clock.monotonic() - start}, {matches.size} found")
}

// One of Nudged's layers. It has Turned's grid, but these cartons are moved 3 cells across the
// pallet, and none is turned.
fn nudged_layer(moved: [Int]) -> Pattern {
  var layer = turned_layer([])
  for k in moved { layer.placements[k].y += 3 }
  layer
}

// One of Spread's layers, which has two cartons on a very long pallet, with a gap between them.
fn spread_pair(gap: Int) -> Pattern {
  Pattern {
    pallet: Rectangle { length: 65_535, width: 800 },
    carton: Rectangle { length: 200, width: 200 },
    placements: [0, 200 + gap].map(x => Placement { x, y: 0, orientation: :lengthwise }),
  }
}

fn main() {
  report_comparison("a million cartons", million(0, 0), million(3, 5))
  shuffled = grid((65_535, 65_535), (32, 32), :lengthwise)
  report_comparison("4.2 million cartons", shuffled, shuffled)
  for jitter in [0, 2] {
    for (columns, rows) in [(5, 3), (11, 9)] {
      name = "Astray, with {columns * rows} cartons that are up to {jitter} cells off the grid"
      library = astray_library(columns, rows, jitter)
      report_library(name, library, [0, jitter + 1, 1000])
    }
  }

  for (rows, first) in [("first", 0), ("middle", 38), ("last", 77)] {
    report_library("Turned, in the {rows} rows", turned_library(first), [0, 5, 1000])
  }

  report_library("Crowd", library_of(crowd(30_000)), [0, 1, 2, 5, 10])
  report_library("Crowd", library_of(crowd(90_000)), [0, 1, 2])
  report_library("Tight", library_of(crowd(30_000, 4)), [0, 1])
  nudged = on_pallets(triples_from(77).map(choice => nudged_layer(choice)), 1000)
  report_library("Nudged", nudged, [0, 1])
  report_library("Spread", library_of(List.filled_by(60_000, spread_pair)), [0])
}
