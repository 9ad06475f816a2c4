// An outline follows its cartons, and being one layer in two places on a pallet is an equivalence.

part of margins

pub proof fn outline_slides(cartons: [Footprint], slide: Slide) {
  require cartons.size > 0

  claim outline(all_slid(cartons, slide)) == outline(cartons).slid(slide)
}

proof fn outline_flips(pallet: Rectangle, cartons: [Footprint], symmetry: Symmetry) {
  require cartons.size > 0

  claim outline(all_moved(pallet, cartons, symmetry)) == outline(cartons).moved(pallet, symmetry)

  prove is_outline(outline(cartons).moved(pallet, symmetry), all_moved(pallet, cartons, symmetry))
}

proof fn outline_ignores_order(a: [Footprint], b: [Footprint]) {
  require a.size > 0, is_permutation(a, b)

  claim outline(a) == outline(b)
}

pub proof fn outline_follows(pallet: Rectangle, a: [Footprint], move: Move, b: [Footprint]) {
  require a.size > 0, leads_to(pallet, a, move, b)

  claim outline(b) == outline(a).moved(pallet, move.symmetry).slid(move.slide)

  flipped = all_moved(pallet, a, move.symmetry)
  outline_flips(pallet, a, move.symmetry)
  outline_slides(flipped, move.slide)
  outline_ignores_order(all_slid(flipped, move.slide), b)
}

// A slide changes the difference between two margins by an even number.
pub proof fn centered_is_within_one(pallet: Rectangle, cartons: [Footprint]) {
  require cartons.size > 0

  claim is_centered(pallet, cartons)
    == (ends_differ_by(pallet, cartons) <= 1 and sides_differ_by(pallet, cartons) <= 1)

  box = outline(cartons)
  prove every slide: Slide { outline(all_slid(cartons, slide)) == box.slid(slide) } by {
    outline_slides(cartons, slide)
  }

  inward = Slide {
    x: if box.x_start + box.x_end < pallet.length { 1 } else { -1 },
    y: if box.y_start + box.y_end < pallet.width { 1 } else { -1 },
  }

  outline_slides(cartons, inward)
}

// The move that does the work of two. Their slides have to be short, so that the sum is a Slide.
spec fn Move.then(self, next: Move) -> Move {
  require is_short(@slide), is_short(next.slide)

  slide = Slide {
    x: next.slide.x + if next.symmetry.reverses_x { -@slide.x } else { @slide.x },
    y: next.slide.y + if next.symmetry.reverses_y { -@slide.y } else { @slide.y },
  }

  Move { symmetry: meaning.combined(@symmetry, next.symmetry), slide }
}

// The way back has the same symmetry. Its slide is the opposite one, in each direction that the
// symmetry doesn't reverse already.
pub spec fn Move.reversed(self) -> Move {
  require is_short(@slide)

  slide = Slide {
    x: if @symmetry.reverses_x { @slide.x } else { -@slide.x },
    y: if @symmetry.reverses_y { @slide.y } else { -@slide.y },
  }

  Move { ..self, slide }
}

spec fn after(pallet: Rectangle, cartons: [Footprint], move: Move) -> [Footprint] {
  all_slid(all_moved(pallet, cartons, move.symmetry), move.slide)
}

// Whether each carton covers some cells, and they're all on the pallet.
spec fn lie_on(pallet: Rectangle, cartons: [Footprint]) -> Bool {
  every carton in cartons {
    carton.is_inside(pallet) and carton.x_start < carton.x_end and carton.y_start < carton.y_end
  }
}

// No long slide leads from one place on a pallet to another.
proof fn slide_is_short(pallet: Rectangle, a: [Footprint], move: Move, b: [Footprint]) {
  require a.size > 0, lie_on(pallet, a), lie_on(pallet, b), leads_to(pallet, a, move, b)

  claim is_short(move.slide)
}

proof fn moves_chain(pallet: Rectangle, a: [Footprint], b: [Footprint], first: Move, second: Move) {
  require leads_to(pallet, a, first, b), is_short(first.slide), is_short(second.slide)

  claim leads_to(pallet, a, first.then(second), after(pallet, b, second))

  between = after(pallet, a, first)
  prove after(pallet, between, second) == after(pallet, a, first.then(second))
  permutation_map(between, b, carton => carton.moved(pallet, second.symmetry))
  permutation_map(
    all_moved(pallet, between, second.symmetry),
    all_moved(pallet, b, second.symmetry),
    carton => carton.slid(second.slide),
  )
}

pub proof fn layers_swap(pallet: Rectangle, a: [Footprint], b: [Footprint]) {
  require are_one_layer(pallet, a, b), lie_on(pallet, a), lie_on(pallet, b)

  claim are_one_layer(pallet, b, a)

  if a.size > 0 {
    prove every move: Move {
      if leads_to(pallet, a, move, b) { are_one_layer(pallet, b, a) }
    } by {
      slide_is_short(pallet, a, move, b)
      moves_chain(pallet, a, b, move, move.reversed())
      prove after(pallet, a, move.then(move.reversed())) == a
      prove leads_to(pallet, b, move.reversed(), a)
    }
  }
}

pub proof fn layers_chain(pallet: Rectangle, a: [Footprint], b: [Footprint], c: [Footprint]) {
  require are_one_layer(pallet, a, b), are_one_layer(pallet, b, c)
  require lie_on(pallet, a), lie_on(pallet, b), lie_on(pallet, c)

  claim are_one_layer(pallet, a, c)

  if a.size > 0 {
    prove every first: Move {
      every second: Move {
        if leads_to(pallet, a, first, b) and leads_to(pallet, b, second, c) {
          are_one_layer(pallet, a, c)
        }
      }
    } by {
      // Both slides are short, so they can be added.
      slide_is_short(pallet, a, first, b)
      slide_is_short(pallet, b, second, c)
      moves_chain(pallet, a, b, first, second)
      prove leads_to(pallet, a, first.then(second), c)
    }
  }
}

pub proof fn versions_are_one_layer(pallet: Rectangle, a: [Footprint], b: [Footprint]) {
  require meaning.are_versions(pallet, a, b)

  claim are_one_layer(pallet, a, b)

  prove every symmetry: Symmetry {
    if is_permutation(all_moved(pallet, a, symmetry), b) {
      leads_to(pallet, a, Move { symmetry, slide: Slide { x: 0, y: 0 } }, b)
    }
  }
}

pub proof fn layers_stay_apart(pallet: Rectangle, a: [Footprint], b: [Footprint]) {
  require are_one_layer(pallet, a, b), meaning.none_overlap(a)

  claim meaning.none_overlap(b)
}

pub proof fn versions_stay_centered(pallet: Rectangle, a: [Footprint], b: [Footprint]) {
  require meaning.are_versions(pallet, a, b), is_centered(pallet, a)

  claim is_centered(pallet, b)

  if a.size > 0 {
    centered_is_within_one(pallet, a)
    prove every symmetry: Symmetry {
      if is_permutation(all_moved(pallet, a, symmetry), b) {
        outline(b) == outline(a).moved(pallet, symmetry)
      }
    } by {
      outline_flips(pallet, a, symmetry)
    }
  }
}
