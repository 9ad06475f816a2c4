// Prints the most memory that a job holds at once, in bytes for each carton of a large layer, and
// not counting the layer. A run measures one job, since the process only keeps its highest peak.

import palletprint {
  Orientation, Pattern, Placement, Rectangle, compare, decode, encode, encode_centered, is_same,
}
import random
import ./layers { library_of }
import ./usage { peak_memory }

// A square of cartons that lie either way, in a shuffled order.
fn square(side: Int) -> Pattern {
  var rng = random.new(1)
  var placements = List.filled_by(side * side, i => Placement {
    x: 32 * (i % side),
    y: 32 * (i / side) + rng.below(2),
    orientation: Orientation.all[rng.below(2)],
  })

  rng.shuffle(edit placements)
  Pattern {
    pallet: Rectangle { length: 65_535, width: 65_535 },
    carton: Rectangle { length: 31, width: 29 },
    placements,
  }
}

// The layers differ in one carton, so each is a leader, and grouping has to hold them all.
fn add_and_group(edit layer: Pattern, count: Int) -> Bool {
  var library = library_of([])
  last = layer.placements.find_max_by(each => each.x) else panic("the layer has cartons")
  for _ in 0..count {
    _ = library.add(layer)
    layer.placements[last].x += 20
  }

  library.group(0).is_empty()
}

fn add_and_search(layer: Pattern) -> Bool {
  var library = library_of([])
  _ = library.add(layer)
  library.search(layer, 0).size == 1
}

fn main() {
  [job, width] = Env.args() else panic("give a job, and the number of cartons in a row")
  var layer = square(width.to_int() else panic("a row has a whole number of cartons"))
  before = peak_memory()
  is_right = match job.utf8_lossy() {
    "encode" => not encode(layer).is_empty()
    "center" => not encode_centered(layer).is_empty()
    "decode" => decode(encode(layer)).placements.size == layer.placements.size
    "same" => is_same(layer, layer)
    "compare" => compare(layer, layer) is not none
    "search" => add_and_search(layer)
    "group2" => add_and_group(edit layer, 2)
    "group6" => add_and_group(edit layer, 6)
    else => panic("there's no such job")
  }

  if not is_right { panic("the job gave a wrong answer") }
  Console.print("{(peak_memory() - before).ceil_div(layer.placements.size)}")
}
