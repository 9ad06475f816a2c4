// An outline follows its cartons, and being one layer in two places is an equivalence.

part of margins

pub proof fn outline_slides(cartons: [Footprint], x: Int, y: Int) {
  require cartons.size > 0

  claim outline(all_slid(cartons, x, y)) == outline(cartons).slid(x, y)
}

proof fn outline_flips(pallet: Rectangle, cartons: [Footprint], symmetry: Symmetry) {
  require cartons.size > 0

  claim outline(all_moved(pallet, cartons, symmetry)) == outline(cartons).moved(pallet, symmetry)

  prove is_outline(outline(cartons).moved(pallet, symmetry), all_moved(pallet, cartons, symmetry))
}

proof fn outline_ignores_order(a: [Footprint], b: [Footprint]) {
  require a.size > 0, is_permutation(a, b)

  claim outline(a) == outline(b)
}

pub proof fn outline_follows(pallet: Rectangle, a: [Footprint], move: Move, b: [Footprint]) {
  require a.size > 0, leads_to(pallet, a, move, b)

  claim outline(b) == outline(a).moved(pallet, move.symmetry).slid(move.x, move.y)

  flipped = all_moved(pallet, a, move.symmetry)
  outline_flips(pallet, a, move.symmetry)
  outline_slides(flipped, move.x, move.y)
  outline_ignores_order(all_slid(flipped, move.x, move.y), b)
}

// A slide changes the difference between two margins by an even number.
pub proof fn centered_is_within_one(pallet: Rectangle, cartons: [Footprint]) {
  require cartons.size > 0

  claim is_centered(pallet, cartons)
    == (ends_differ_by(pallet, cartons) <= 1 and sides_differ_by(pallet, cartons) <= 1)

  box = outline(cartons)
  prove every slide: Slide {
    outline(all_slid(cartons, slide.x, slide.y)) == box.slid(slide.x, slide.y)
  } by {
    outline_slides(cartons, slide.x, slide.y)
  }

  inward = Slide {
    x: if box.x_start + box.x_end < pallet.length { 1 } else { -1 },
    y: if box.y_start + box.y_end < pallet.width { 1 } else { -1 },
  }

  outline_slides(cartons, inward.x, inward.y)
}

// The move that does the work of two.
spec fn Move.then(self, next: Move) -> Move {
  Move {
    symmetry: meaning.combined(@symmetry, next.symmetry),
    x: next.x + if next.symmetry.reverses_x { -@x } else { @x },
    y: next.y + if next.symmetry.reverses_y { -@y } else { @y },
  }
}

spec fn Move.reversed(self) -> Move {
  Move {
    symmetry: @symmetry,
    x: if @symmetry.reverses_x { @x } else { -@x },
    y: if @symmetry.reverses_y { @y } else { -@y },
  }
}

spec fn after(pallet: Rectangle, cartons: [Footprint], move: Move) -> [Footprint] {
  all_slid(all_moved(pallet, cartons, move.symmetry), move.x, move.y)
}

proof fn moves_chain(pallet: Rectangle, a: [Footprint], b: [Footprint], first: Move, second: Move) {
  require leads_to(pallet, a, first, b)

  claim leads_to(pallet, a, first.then(second), after(pallet, b, second))

  between = after(pallet, a, first)
  prove after(pallet, between, second) == after(pallet, a, first.then(second))
  permutation_map(between, b, carton => carton.moved(pallet, second.symmetry))
  permutation_map(
    all_moved(pallet, between, second.symmetry),
    all_moved(pallet, b, second.symmetry),
    carton => carton.slid(second.x, second.y),
  )
}

pub proof fn layers_swap(pallet: Rectangle, a: [Footprint], b: [Footprint]) {
  require are_one_layer(pallet, a, b)

  claim are_one_layer(pallet, b, a)

  prove every move: Move {
    if leads_to(pallet, a, move, b) { leads_to(pallet, b, move.reversed(), a) }
  } by {
    moves_chain(pallet, a, b, move, move.reversed())
    prove after(pallet, a, move.then(move.reversed())) == a
  }
}

pub proof fn layers_chain(pallet: Rectangle, a: [Footprint], b: [Footprint], c: [Footprint]) {
  require are_one_layer(pallet, a, b), are_one_layer(pallet, b, c)

  claim are_one_layer(pallet, a, c)

  prove every first: Move {
    every second: Move {
      if leads_to(pallet, a, first, b) and leads_to(pallet, b, second, c) {
        leads_to(pallet, a, first.then(second), c)
      }
    }
  } by {
    moves_chain(pallet, a, b, first, second)
  }
}

pub proof fn versions_are_one_layer(pallet: Rectangle, a: [Footprint], b: [Footprint]) {
  require meaning.are_versions(pallet, a, b)

  claim are_one_layer(pallet, a, b)

  prove every symmetry: Symmetry {
    if is_permutation(all_moved(pallet, a, symmetry), b) {
      leads_to(pallet, a, Move { symmetry, x: 0, y: 0 }, b)
    }
  }
}

pub proof fn layers_stay_apart(pallet: Rectangle, a: [Footprint], b: [Footprint]) {
  require are_one_layer(pallet, a, b), meaning.none_overlap(a)

  claim meaning.none_overlap(b)
}

pub proof fn versions_stay_centered(pallet: Rectangle, a: [Footprint], b: [Footprint]) {
  require meaning.are_versions(pallet, a, b), is_centered(pallet, a)

  claim is_centered(pallet, b)

  if a.size > 0 {
    centered_is_within_one(pallet, a)
    prove every symmetry: Symmetry {
      if is_permutation(all_moved(pallet, a, symmetry), b) {
        outline(b) == outline(a).moved(pallet, symmetry)
      }
    } by {
      outline_flips(pallet, a, symmetry)
      outline_ignores_order(all_moved(pallet, a, symmetry), b)
    }
  }
}
