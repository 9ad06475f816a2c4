// Being versions of one another is an equivalence, and all versions are as legal as each other.

part of meaning

// The symmetry that does the work of two.
pub spec fn combined(first: Symmetry, second: Symmetry) -> Symmetry {
  match (first.reverses_x != second.reverses_x, first.reverses_y != second.reverses_y) {
    (false, false) => :unchanged
    (true, false) => :end_for_end
    (false, true) => :side_to_side
    (true, true) => :half_turn
  }
}

pub proof fn moves_combine(
  pallet: Rectangle,
  a: [Footprint],
  b: [Footprint],
  first: Symmetry,
  second: Symmetry,
) {
  require is_permutation(all_moved(pallet, a, first), b)

  claim is_permutation(all_moved(pallet, a, combined(first, second)), all_moved(pallet, b, second))

  prove all_moved(pallet, all_moved(pallet, a, first), second)
    == all_moved(pallet, a, combined(first, second))
}

pub proof fn reordering_is_version(pallet: Rectangle, a: [Footprint], b: [Footprint]) {
  require is_permutation(a, b)

  claim are_versions(pallet, a, b)
}

pub proof fn versions_swap(pallet: Rectangle, a: [Footprint], b: [Footprint]) {
  require are_versions(pallet, a, b)

  claim are_versions(pallet, b, a)

  prove all_moved(pallet, a, :unchanged) == a
  prove every symmetry: Symmetry {
    if is_permutation(all_moved(pallet, a, symmetry), b) {
      is_permutation(all_moved(pallet, b, symmetry), a)
    }
  } by {
    moves_combine(pallet, a, b, symmetry, symmetry)
  }
}

pub proof fn versions_chain(pallet: Rectangle, a: [Footprint], b: [Footprint], c: [Footprint]) {
  require are_versions(pallet, a, b), are_versions(pallet, b, c)

  claim are_versions(pallet, a, c)

  prove every first: Symmetry {
    every second: Symmetry {
      if is_permutation(all_moved(pallet, a, first), b)
          and is_permutation(all_moved(pallet, b, second), c) {
        is_permutation(all_moved(pallet, a, combined(first, second)), c)
      }
    }
  } by {
    moves_combine(pallet, a, b, first, second)
  }
}

pub proof fn versions_stay_apart(pallet: Rectangle, a: [Footprint], b: [Footprint]) {
  require are_versions(pallet, a, b), none_overlap(a)

  claim none_overlap(b)
}

pub proof fn alike_is_legal(a: Pattern, b: Pattern) {
  require are_alike(a, b), is_legal(a)

  claim is_legal(b)
}
