// Makes layers of any size.

import palletprint { Orientation, Pattern, Placement, Rectangle, Side }
import random

// Fills a pallet with rows of cartons, in a shuffled order, and leaves one out to spoil its
// symmetry.
pub fn grid(pallet: (Side, Side), carton: (Side, Side), orientation: Orientation) -> Pattern {
  (x_span, y_span) = if orientation is :lengthwise { carton } else { (carton.1, carton.0) }
  var placements = List<Placement>()
  for y in 0..=pallet.1 - y_span by y_span {
    for x in 0..=pallet.0 - x_span by x_span { placements.push(Placement { x, y, orientation }) }
  }

  var rng = random.new(1)
  rng.shuffle(edit placements)
  _ = placements.pop()
  Pattern {
    pallet: Rectangle { length: pallet.0, width: pallet.1 },
    carton: Rectangle { length: carton.0, width: carton.1 },
    placements,
  }
}
