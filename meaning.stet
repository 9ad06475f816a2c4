// What patterns mean, in the words that the package's claims use. It knows nothing of codes or
// records, and calls none of the code that it judges.

import ./pattern { Pattern, Placement, Rectangle }

// The cells that a carton covers, which are `x_start..x_end` by `y_start..y_end`.
pub spec data Footprint { x_start: Int, x_end: Int, y_start: Int, y_end: Int }

pub spec fn footprint(carton: Rectangle, placement: Placement) -> Footprint {
  is_lengthwise = placement.orientation is :lengthwise
  Footprint {
    x_start: placement.x,
    x_end: placement.x + if is_lengthwise { carton.length } else { carton.width },
    y_start: placement.y,
    y_end: placement.y + if is_lengthwise { carton.width } else { carton.length },
  }
}

pub spec fn footprints(pattern: Pattern) -> [Footprint] {
  pattern.placements.map(placement => footprint(pattern.carton, placement))
}

pub spec fn Footprint.is_inside(self, pallet: Rectangle) -> Bool {
  0 <= @x_start and @x_end <= pallet.length and 0 <= @y_start and @y_end <= pallet.width
}

pub spec fn are_apart(a: Footprint, b: Footprint) -> Bool {
  a.x_end <= b.x_start or b.x_end <= a.x_start or a.y_end <= b.y_start or b.y_end <= a.y_start
}

pub spec fn none_overlap(cartons: [Footprint]) -> Bool {
  every i in 0..cartons.size {
    every j in 0..i { are_apart(cartons[i], cartons[j]) }
  }
}

pub spec fn all_on_pallet(pattern: Pattern) -> Bool {
  every carton in footprints(pattern) { carton.is_inside(pattern.pallet) }
}

pub spec fn is_legal(pattern: Pattern) -> Bool {
  all_on_pallet(pattern) and none_overlap(footprints(pattern))
}
