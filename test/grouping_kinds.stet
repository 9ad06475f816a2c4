// Draws libraries whose layers are much alike, in many ways, and holds the built package to the
// owner's limits for grouping each one.

import palletprint { Library, Pattern, Placement, Rectangle }
import random { Rng }
import ../bench/layers { crowd, library_of, on_pallets }
import ./support/checks { timed_groups }

fn check_quick(name: Str, library: Library, tolerances: [Int], limit: Duration) {
  for tolerance in tolerances { _ = timed_groups(name, library, tolerance, limit) }
}

// Picks `count` of the numbers below `total`, which are either in a run or scattered.
fn some_of(total: Int, count: Int, edit rng: Rng) -> List<Int> {
  var numbers = List.filled_by(total, i => i)
  if rng.below(3) == 0 { rng.shuffle(edit numbers) }
  first = rng.below(total - count + 1)
  copy numbers[first..first + count]
}

// 100 layers of 99 cartons on one grid, which differ only in whether some of them are turned.
fn turned_layers(edit rng: Rng) -> List<Pattern> {
  carton = Rectangle { length: 100, width: [99, 95, 80, 60][rng.below(4)] }
  pitch = 100 + rng.below(6)

  // The other cartons all lie one way, or alternate.
  (period, phase) = (1 + rng.below(2), rng.below(2))
  varied = some_of(99, [11, 22, 44][rng.below(3)], edit rng)
  odds = [2, 4, 8][rng.below(3)]
  List.filled_by(100, _ => Pattern {
    pallet: Rectangle { length: 1200, width: 1000 },
    carton,
    placements: List.filled_by(99, k => {
      is_turned = varied.has(k) and rng.below(odds) == 0
      Placement {
        x: pitch * (k % 11),
        y: pitch * (k / 11),
        orientation: if (k % period == phase) == is_turned { :crosswise } else { :lengthwise },
      }
    }),
  })
}

// Crowd's layers, but some cartons are at the same place in all of them.
fn crowded_layers(edit rng: Rng) -> List<Pattern> {
  var layers = crowd(30_000)
  first = copy layers[rng.below(layers.size)].placements
  for k in some_of(15, 1 + rng.below(10), edit rng) {
    for edit layer in layers { layer.placements[k] = first[k] }
  }

  layers
}

fn main() {
  for seed in 0..24 {
    // The limit is 10 s for 1,000 pallets.
    var rng = random.new(u64(seed))
    library = on_pallets(turned_layers(edit rng), 50)
    check_quick("turned layers {seed}", library, [0, 1 + rng.below(24), 1000], 500ms)
  }

  for seed in 0..4 {
    var rng = random.new(u64(seed))
    check_quick("crowded layers {seed}", library_of(crowded_layers(edit rng)), [0, 1, 2], 10s)
  }
}
