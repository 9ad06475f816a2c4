// What centering means, in the words that the package's claims use. It knows nothing of codes, and
// calls none of the code that it judges.

part proofs/margins

import ./meaning { Footprint, all_moved, is_short }
import ./pattern { Rectangle, Slide, Symmetry }

pub spec fn all_slid(cartons: [Footprint], slide: Slide) -> [Footprint] {
  cartons.map(carton => carton.slid(slide))
}

// A symmetry, and then a slide.
pub spec data Move { symmetry: Symmetry, slide: Slide }

pub spec fn leads_to(pallet: Rectangle, a: [Footprint], move: Move, b: [Footprint]) -> Bool {
  is_permutation(all_slid(all_moved(pallet, a, move.symmetry), move.slide), b)
}

// Whether some move turns the cartons of `a` into those of `b`, in any order.
pub spec fn are_one_layer(pallet: Rectangle, a: [Footprint], b: [Footprint]) -> Bool {
  any move: Move { leads_to(pallet, a, move, b) }
}

// Whether this is the smallest rectangle that holds all the cartons.
pub spec fn is_outline(box: Footprint, cartons: [Footprint]) -> Bool {
  every carton in cartons {
    box.x_start <= carton.x_start
      and carton.x_end <= box.x_end
      and box.y_start <= carton.y_start
      and carton.y_end <= box.y_end
  }
    and any carton in cartons { carton.x_start == box.x_start }
    and any carton in cartons { carton.x_end == box.x_end }
    and any carton in cartons { carton.y_start == box.y_start }
    and any carton in cartons { carton.y_end == box.y_end }
}

// The margins are what lies between this and the pallet's edges.
pub spec fn outline(cartons: [Footprint]) -> Footprint {
  claim cartons.size == 0 or is_outline(result, cartons)

  last = cartons.last() else return Footprint { x_start: 0, x_end: 0, y_start: 0, y_end: 0 }
  if cartons.size == 1 { return last }
  rest = outline(cartons[..cartons.size - 1])
  Footprint {
    x_start: min(rest.x_start, last.x_start),
    x_end: max(rest.x_end, last.x_end),
    y_start: min(rest.y_start, last.y_start),
    y_end: max(rest.y_end, last.y_end),
  }
}

spec fn difference(a: Int, b: Int) -> Int { max(a - b, b - a) }

// How much the margins at the pallet's two ends differ.
pub spec fn ends_differ_by(pallet: Rectangle, cartons: [Footprint]) -> Int {
  difference(outline(cartons).x_start, pallet.length - outline(cartons).x_end)
}

// The same for its two sides.
pub spec fn sides_differ_by(pallet: Rectangle, cartons: [Footprint]) -> Int {
  difference(outline(cartons).y_start, pallet.width - outline(cartons).y_end)
}

// Whether no slide would make either pair of margins more nearly equal.
pub spec fn is_centered(pallet: Rectangle, cartons: [Footprint]) -> Bool {
  every slide: Slide {
    ends_differ_by(pallet, cartons) <= ends_differ_by(pallet, all_slid(cartons, slide))
      and sides_differ_by(pallet, cartons) <= sides_differ_by(pallet, all_slid(cartons, slide))
  }
}
