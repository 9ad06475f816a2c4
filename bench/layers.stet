// Makes layers of any size, and the libraries that README.md describes under "Speed".

import palletprint { Key, Library, Orientation, Pattern, Placement, Rectangle, Side }
import random

// Fills a pallet with rows of cartons, in a shuffled order, and leaves one out to spoil its
// symmetry.
pub fn grid(pallet: (Side, Side), carton: (Side, Side), orientation: Orientation) -> Pattern {
  (x_span, y_span) = if orientation is :lengthwise { carton } else { (carton.1, carton.0) }
  var placements = List<Placement>()
  for y in 0..=pallet.1 - y_span by y_span {
    for x in 0..=pallet.0 - x_span by x_span { placements.push(Placement { x, y, orientation }) }
  }

  var rng = random.new(1)
  rng.shuffle(edit placements)
  _ = placements.pop()
  Pattern {
    pallet: Rectangle { length: pallet.0, width: pallet.1 },
    carton: Rectangle { length: carton.0, width: carton.1 },
    placements,
  }
}

// A million 60 × 60 cartons on the largest pallet, 64 cells apart, starting at (x, y).
pub fn million(x: Int, y: Int) -> Pattern {
  Pattern {
    pallet: Rectangle { length: 65_535, width: 65_535 },
    carton: Rectangle { length: 60, width: 60 },
    placements: List.filled_by(1_000_000, i => {
      Placement { x: 64 * (i / 1000) + x, y: 64 * (i % 1000) + y, orientation: :lengthwise }
    }),
  }
}

// Makes Astray, which has 100 patterns for each of 1,000 pallets, with the pallets in turns. Each
// is a grid whose cartons are out by up to `jitter` cells, apart from one that's out by 12 or more.
// So at a tolerance of `jitter` most are leaders, and it takes that one carton to tell, under every
// symmetry.
pub fn astray_library(columns: Int, rows: Int, jitter: Int) -> Library {
  var library = library_of([])
  var rng = random.new(1)
  (x_pitch, y_pitch) = (1200 / columns, 800 / rows)
  carton = Rectangle { length: x_pitch - 25, width: y_pitch - 25 }
  for id in 0..100_000 {
    // Each of a pallet's patterns has its own slide, so that none is a duplicate.
    (x, y) = (25 + id / 1000 % 10, 25 + id / 10_000)
    var placements = List.filled_by(columns * rows, i => Placement {
      x: x + i % columns * x_pitch + rng.below(jitter + 1),
      y: y + i / columns * y_pitch + rng.below(jitter + 1),
      orientation: :lengthwise,
    })

    edit stray = placements[rng.below(placements.size)]
    stray.x += (12 + rng.below(9)) * (2 * rng.below(2) - 1)
    stray.y += (12 + rng.below(9)) * (2 * rng.below(2) - 1)
    pallet = Rectangle { length: 1300 + id % 1000, width: 900 }
    _ = library.add(Pattern { pallet, carton, placements }) catch problem { panic("{problem}") }
  }

  library
}

// Adds the patterns to a new library.
pub fn library_of(patterns: [Pattern]) -> Library {
  var library = Library.new(Key.of(Random.bytes(16)) else panic("16 bytes make a key"))
  for pattern in patterns {
    _ = library.add(pattern) catch problem { panic("{problem}") }
  }

  library
}

// 99 cartons of 100 × 95 on 1200 × 1000, in rows of 11. Those with these numbers are crosswise.
pub fn turned_layer(crosswise: [Int]) -> Pattern {
  Pattern {
    pallet: Rectangle { length: 1200, width: 1000 },
    carton: Rectangle { length: 100, width: 95 },
    placements: List.filled_by(99, k => Placement {
      x: 105 * (k % 11),
      y: 105 * (k / 11),
      orientation: if crosswise.has(k) { :crosswise } else { :lengthwise },
    }),
  }
}

// The first 100 choices of three cartons from the 22 that start with `first`, in dictionary order.
pub fn triples_from(first: Int) -> List<List<Int>> {
  var choices = List<List<Int>>()
  for a in first..first + 22 {
    for b in a + 1..first + 22 {
      for c in b + 1..first + 22 { choices.push([a, b, c]) }
    }
  }

  choices.truncate(100)
  choices
}

// Makes Turned, whose crosswise cartons are among the 22 that start with `first`.
pub fn turned_library(first: Int) -> Library {
  on_pallets(triples_from(first).map(choice => turned_layer(choice)), 1000)
}

// Adds all the layers on their own pallet, and then on one that's a cell longer, and so on.
pub fn on_pallets(layers: [Pattern], pallets: Int) -> Library {
  var library = library_of([])
  for extra in 0..pallets {
    for layer in layers {
      pallet = Rectangle { ..layer.pallet, length: layer.pallet.length + extra }
      _ = library.add(Pattern { ..copy layer, pallet }) catch problem { panic("{problem}") }
    }
  }

  library
}

// Crowd's layers, which have 15 cartons of 200 × 230 on 1200 × 800. Each carton is up to `jitter`
// cells off a grid in x and y.
pub fn crowd(count: Int, jitter: Int = 30) -> List<Pattern> {
  var draw = 1, layers = List<Pattern>()
  for _ in 0..count {
    var placements = List<Placement>()
    for k in 0..15 {
      draw = draw * 48_271 % 2_147_483_647
      x = 235 * (k % 5) + draw % (jitter + 1)
      draw = draw * 48_271 % 2_147_483_647
      placements.push(Placement {
        x,
        y: 265 * (k / 5) + draw % (jitter + 1),
        orientation: :lengthwise,
      })
    }

    layers.push(Pattern {
      pallet: Rectangle { length: 1200, width: 800 },
      carton: Rectangle { length: 200, width: 230 },
      placements,
    })
  }

  layers
}
