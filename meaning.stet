// What patterns mean, in the words that the package's claims use. It knows nothing of codes or
// records, and calls none of the code that it judges.

part proofs/meaning

import ./pattern { Cell, Illegal, Pattern, Placement, Rectangle, Slide, Symmetry }

// The cells that a carton covers, which are `x_start..x_end` by `y_start..y_end`.
pub spec data Footprint { x_start: Int, x_end: Int, y_start: Int, y_end: Int }

pub spec fn footprint(carton: Rectangle, placement: Placement) -> Footprint {
  is_lengthwise = placement.orientation is :lengthwise
  Footprint {
    x_start: placement.x,
    x_end: placement.x + if is_lengthwise { carton.length } else { carton.width },
    y_start: placement.y,
    y_end: placement.y + if is_lengthwise { carton.width } else { carton.length },
  }
}

pub spec fn footprints(pattern: Pattern) -> [Footprint] {
  pattern.placements.map(placement => footprint(pattern.carton, placement))
}

pub spec fn Footprint.is_inside(self, pallet: Rectangle) -> Bool {
  0 <= @x_start and @x_end <= pallet.length and 0 <= @y_start and @y_end <= pallet.width
}

pub spec fn are_apart(a: Footprint, b: Footprint) -> Bool {
  a.x_end <= b.x_start or b.x_end <= a.x_start or a.y_end <= b.y_start or b.y_end <= a.y_start
}

pub spec fn none_overlap(cartons: [Footprint]) -> Bool {
  every i in 0..cartons.size {
    every j in 0..i { are_apart(cartons[i], cartons[j]) }
  }
}

pub spec fn all_on_pallet(pattern: Pattern) -> Bool {
  every carton in footprints(pattern) { carton.is_inside(pattern.pallet) }
}

pub spec fn is_legal(pattern: Pattern) -> Bool {
  all_on_pallet(pattern) and none_overlap(footprints(pattern))
}

pub spec fn Footprint.covers(self, cell: Cell) -> Bool {
  @x_start <= cell.x < @x_end and @y_start <= cell.y < @y_end
}

pub spec fn is_covered_twice(cartons: [Footprint], cell: Cell) -> Bool {
  cartons.count(carton => carton.covers(cell)) >= 2
}

// Whether a refusal tells the truth about a pattern. It names the first carton that leaves the
// pallet, or if none does, a cell that two cartons cover.
pub spec fn is_true_of(problem: Illegal, pattern: Pattern) -> Bool {
  cartons = footprints(pattern)
  match problem {
    :off_pallet(index) => index < cartons.size
      and not cartons[index].is_inside(pattern.pallet)
      and every earlier in 0..index { cartons[earlier].is_inside(pattern.pallet) }
    :overlap(cell) => all_on_pallet(pattern) and is_covered_twice(cartons, cell)
  }
}

pub spec fn Footprint.end_for_end(self, pallet: Rectangle) -> Footprint {
  Footprint { ..self, x_start: pallet.length - @x_end, x_end: pallet.length - @x_start }
}

pub spec fn Footprint.side_to_side(self, pallet: Rectangle) -> Footprint {
  Footprint { ..self, y_start: pallet.width - @y_end, y_end: pallet.width - @y_start }
}

pub spec fn Footprint.moved(self, pallet: Rectangle, symmetry: Symmetry) -> Footprint {
  match symmetry {
    :unchanged => self
    :end_for_end => @end_for_end(pallet)
    :side_to_side => @side_to_side(pallet)
    :half_turn => @end_for_end(pallet).side_to_side(pallet)
  }
}

pub spec fn Footprint.slid(self, slide: Slide) -> Footprint {
  Footprint {
    x_start: @x_start + slide.x,
    x_end: @x_end + slide.x,
    y_start: @y_start + slide.y,
    y_end: @y_end + slide.y,
  }
}

// Whether a slide is no longer than the largest pallet.
pub spec fn is_short(slide: Slide) -> Bool {
  -65_535 <= slide.x <= 65_535 and -65_535 <= slide.y <= 65_535
}

pub spec fn all_moved(pallet: Rectangle, cartons: [Footprint], symmetry: Symmetry) -> [Footprint] {
  cartons.map(carton => carton.moved(pallet, symmetry))
}

// Whether some symmetry turns the cartons of `a` into those of `b`, in any order.
pub spec fn are_versions(pallet: Rectangle, a: [Footprint], b: [Footprint]) -> Bool {
  any symmetry: Symmetry { is_permutation(all_moved(pallet, a, symmetry), b) }
}

// Whether two patterns are the same up to symmetry. Either side of a carton may be called its
// length.
pub spec fn are_alike(a: Pattern, b: Pattern) -> Bool {
  a.pallet == b.pallet
    and (a.carton == b.carton
      or a.carton.length == b.carton.width and a.carton.width == b.carton.length)
    and are_versions(a.pallet, footprints(a), footprints(b))
}
