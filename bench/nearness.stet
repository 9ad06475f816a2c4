// Times comparing, searching and grouping at the largest sizes that planners need.

import palletprint { Pattern, compare, decode }
import ./layers { crowded_library, grid, million }

fn report_comparison(name: Str, a: Pattern, b: Pattern) {
  start = Clock.monotonic()
  found = compare(a, b) else panic("they're near")
  Console.print("compare {name}: {Clock.monotonic() - start}, at distance {found.distance}")
}

fn report_library(columns: Int, rows: Int, jitter: Int) {
  library = crowded_library(columns, rows, jitter)
  Console.print("{library.records.size} patterns of {columns * rows} cartons, out by {jitter}")
  for tolerance in [0, jitter + 1, 1000] {
    start = Clock.monotonic()
    groups = library.group(tolerance)
    grouped = groups.sum(group => group.size)
    Console.print("  group at {tolerance}: {Clock.monotonic() - start}, {grouped} grouped")
  }

  start = Clock.monotonic()
  matches = library.search(decode(library.records[0]), 1000)
  Console.print("  search: {Clock.monotonic() - start}, {matches.size} found")
}

fn main() {
  report_comparison("a million cartons", million(0, 0), million(3, 5))
  shuffled = grid((65_535, 65_535), (32, 32), :lengthwise)
  report_comparison("4.2 million, shuffled", shuffled, shuffled)
  for jitter in [0, 2] {
    report_library(5, 3, jitter)
    report_library(11, 9, jitter)
  }
}
