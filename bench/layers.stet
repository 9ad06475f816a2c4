// Makes layers of any size.

import palletprint { Key, Library, Orientation, Pattern, Placement, Rectangle, Side }
import random

// Fills a pallet with rows of cartons, in a shuffled order, and leaves one out to spoil its
// symmetry.
pub fn grid(pallet: (Side, Side), carton: (Side, Side), orientation: Orientation) -> Pattern {
  (x_span, y_span) = if orientation is :lengthwise { carton } else { (carton.1, carton.0) }
  var placements = List<Placement>()
  for y in 0..=pallet.1 - y_span by y_span {
    for x in 0..=pallet.0 - x_span by x_span { placements.push(Placement { x, y, orientation }) }
  }

  var rng = random.new(1)
  rng.shuffle(edit placements)
  _ = placements.pop()
  Pattern {
    pallet: Rectangle { length: pallet.0, width: pallet.1 },
    carton: Rectangle { length: carton.0, width: carton.1 },
    placements,
  }
}

// A million 60 × 60 cartons on the largest pallet, 64 cells apart, starting at (x, y).
pub fn million(x: Int, y: Int) -> Pattern {
  Pattern {
    pallet: Rectangle { length: 65_535, width: 65_535 },
    carton: Rectangle { length: 60, width: 60 },
    placements: List.filled_by(1_000_000, i => {
      Placement { x: 64 * (i / 1000) + x, y: 64 * (i % 1000) + y, orientation: :lengthwise }
    }),
  }
}

// Makes 100 patterns for each of 1,000 pallets, with the pallets in turns. Each is a grid whose
// cartons are out by up to `jitter` cells, apart from one that's out by 12 or more. So at a
// tolerance of `jitter` most are leaders, and it takes that one carton to tell, under every
// symmetry.
pub fn crowded_library(columns: Int, rows: Int, jitter: Int) -> Library {
  var library = Library.new(Key.of(Random.bytes(16)) else panic("16 bytes make a key"))
  var rng = random.new(1)
  (x_pitch, y_pitch) = (1200 / columns, 800 / rows)
  carton = Rectangle { length: x_pitch - 25, width: y_pitch - 25 }
  for id in 0..100_000 {
    // Each of a pallet's patterns has its own slide, so that none is a duplicate.
    (x, y) = (25 + id / 1000 % 10, 25 + id / 10_000)
    var placements = List.filled_by(columns * rows, i => Placement {
      x: x + i % columns * x_pitch + rng.below(jitter + 1),
      y: y + i / columns * y_pitch + rng.below(jitter + 1),
      orientation: :lengthwise,
    })

    edit stray = placements[rng.below(placements.size)]
    stray.x += (12 + rng.below(9)) * (2 * rng.below(2) - 1)
    stray.y += (12 + rng.below(9)) * (2 * rng.below(2) - 1)
    pallet = Rectangle { length: 1300 + id % 1000, width: 900 }
    _ = library.add(Pattern { pallet, carton, placements }) catch problem { panic("{problem}") }
  }

  library
}
