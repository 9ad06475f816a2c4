// Cartons that don't overlap can't share a partner, so a pairing needs no more than that each
// carton has one. From that follow the laws of distance.

part of distance

spec fn partner_of(carton: Footprint, b: [Footprint], slide: Slide, error: Int) -> Int {
  b.find_where(partner => is_close(carton, partner, slide, error)) else 0
}

pub proof fn partners_make_pairing(
  a: [Footprint],
  b: [Footprint],
  slide: Slide,
  error: Int,
  side: Int,
) {
  require are_spaced(a, side), 2 * error < side

  claim can_pair(a, b, slide, error) == all_have_partners(a, b, slide, error)

  if all_have_partners(a, b, slide, error) {
    pairing = Pairing { partners: a.map(carton => partner_of(carton, b, slide, error)) }
    prove is_pairing(a, b, pairing.partners, slide, error)
  }
}

pub proof fn partners_ignore_order(
  a: [Footprint],
  b: [Footprint],
  other_a: [Footprint],
  other_b: [Footprint],
  slide: Slide,
  error: Int,
) {
  require is_permutation(a, other_a), is_permutation(b, other_b)

  claim all_have_partners(a, b, slide, error) == all_have_partners(other_a, other_b, slide, error)
}

// If each carton that passes one test has a partner that passes another, at least as many pass
// that.
pub proof fn partners_keep_counts(
  a: [Footprint],
  b: [Footprint],
  slide: Slide,
  error: Int,
  side: Int,
  first: fn(Footprint) -> Bool,
  second: fn(Footprint) -> Bool,
) {
  require are_spaced(a, side), 2 * error < side
  require every carton in a {
    if first(carton) {
      any partner in b { is_close(carton, partner, slide, error) and second(partner) }
    }
  }

  claim a.count(first) <= b.count(second)

  decreases a.size

  if a.last() is some(last) {
    rest = a[..a.size - 1]
    if first(last)
        and b.find_where(partner => is_close(last, partner, slide, error) and second(partner))
          is some(at) {
      partners_keep_counts(rest, b.without(at), slide, error, side, first, second)
    } else {
      partners_keep_counts(rest, b, slide, error, side, first, second)
    }
  }
}

// `reaches`, without saying that the partners differ.
pub proof fn reaching_needs_only_partners(a: Pattern, b: Pattern, way: Nearness) {
  require is_legal(a)

  spec moved = all_moved(a.pallet, footprints(a), way.symmetry)

  claim reaches(a, b, way)
    == (are_comparable(a, b)
      and 0 <= 4 * way.distance < shorter_side(a)
      and all_have_partners(moved, footprints(b), way.slide, way.distance))

  if 0 <= 4 * way.distance < shorter_side(a) {
    partners_make_pairing(moved, footprints(b), way.slide, way.distance, shorter_side(a))
  }
}

// The layers are of one size, so no carton of the second is left without a partner.
pub proof fn pairing_leaves_none(a: [Footprint], b: [Footprint], slide: Slide, error: Int) {
  require can_pair(a, b, slide, error)

  claim every partner in b {
    any carton in a { is_close(carton, partner, slide, error) }
  }

  prove every pairing: Pairing {
    if is_pairing(a, b, pairing.partners, slide, error) {
      every j in 0..b.size {
        any i in 0..a.size { pairing.partners[i] == j }
      }
    }
  } by {
    pigeonhole_in_range(pairing.partners, partner => partner, 0, b.size)
  }
}

spec fn move_of(way: Nearness) -> Move { Move { symmetry: way.symmetry, slide: way.slide } }

// The reverse of a way's move leads back, with the same error.
pub proof fn ways_reverse(a: Pattern, b: Pattern, way: Nearness) {
  require is_legal(b), reaches(a, b, way), is_short(way.slide)

  claim are_within(b, a, way.distance)

  moved_a = all_moved(a.pallet, footprints(a), way.symmetry)
  pairing_leaves_none(moved_a, footprints(b), way.slide, way.distance)

  reaching_needs_only_partners(b, a, Nearness { ..way, slide: move_of(way).reversed().slide })
}

// Another version of `a` reaches `b` by first undoing its own symmetry.
pub proof fn versions_reach_as_far(a: Pattern, version: Pattern, b: Pattern, way: Nearness) {
  require is_legal(a), is_legal(version), are_alike(version, a), reaches(a, b, way)

  claim are_within(version, b, way.distance)

  prove every first: Symmetry {
    if is_permutation(all_moved(a.pallet, footprints(version), first), footprints(a)) {
      reaches(version, b, Nearness { ..way, symmetry: meaning.combined(first, way.symmetry) })
    }
  } by {
    both = meaning.combined(first, way.symmetry)

    // That symmetry gives the same cartons as the way's own gives of `a`, in another order.
    meaning.moves_combine(a.pallet, footprints(version), footprints(a), first, way.symmetry)
    reaching_needs_only_partners(version, b, Nearness { ..way, symmetry: both })
  }
}

// The way that has no error and no slide.
pub spec fn exact(symmetry: Symmetry) -> Nearness {
  Nearness { distance: 0, symmetry, slide: Slide { x: 0, y: 0 } }
}

proof fn members_make_permutation(a: [Footprint], b: [Footprint], side: Int) {
  require side > 0, are_spaced(a, side), a.size == b.size, every carton in a { b.has(carton) }

  claim is_permutation(a, b)

  decreases a.size

  if a.last() is some(last) and b.find(last) is some(at) {
    rest = a[..a.size - 1]
    members_make_permutation(rest, b.without(at), side)
  }
}

pub proof fn exact_ways_are_versions(a: Pattern, b: Pattern) {
  require is_legal(a)

  claim are_alike(a, b) == any symmetry: Symmetry { reaches(a, b, exact(symmetry)) }

  prove every symmetry: Symmetry {
    reaches(a, b, exact(symmetry))
      == (are_comparable(a, b)
        and is_permutation(all_moved(a.pallet, footprints(a), symmetry), footprints(b)))
  } by {
    moved = all_moved(a.pallet, footprints(a), symmetry)
    reaching_needs_only_partners(a, b, exact(symmetry))
    if reaches(a, b, exact(symmetry)) {
      members_make_permutation(moved, footprints(b), shorter_side(a))
    }
  }
}

proof fn errorless_way_is_move(a: Pattern, b: Pattern, way: Nearness) {
  require is_legal(a), are_comparable(a, b), way.distance == 0

  claim reaches(a, b, way) == leads_to(a.pallet, footprints(a), move_of(way), footprints(b))

  moved = all_moved(a.pallet, footprints(a), way.symmetry)
  slid = all_slid(moved, way.slide)
  reaching_needs_only_partners(a, b, way)
  if reaches(a, b, way) {
    members_make_permutation(slid, footprints(b), shorter_side(a))
  }
}

// Two patterns are at distance 0 exactly when a symmetry and a slide turn one into the other.
pub proof fn no_distance_exactly_if_one_layer(a: Pattern, b: Pattern) {
  require is_legal(a), is_legal(b)

  claim are_within(a, b, 0)
    == (are_comparable(a, b) and are_one_layer(a.pallet, footprints(a), footprints(b)))

  prove every way: Nearness {
    if reaches(a, b, way) and way.distance <= 0 {
      are_one_layer(a.pallet, footprints(a), footprints(b))
    }
  } by {
    errorless_way_is_move(a, b, way)
  }

  prove every move: Move {
    if are_comparable(a, b) and leads_to(a.pallet, footprints(a), move, footprints(b)) {
      are_within(a, b, 0)
    }
  } by {
    errorless_way_is_move(a, b, Nearness {
      distance: 0,
      symmetry: move.symmetry,
      slide: move.slide,
    })
  }
}
