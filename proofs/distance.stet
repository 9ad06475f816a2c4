// Cartons that don't overlap can't share a partner, so a pairing needs no more than that each
// carton has one.

part of distance

// Whether every two cartons start at least `side` apart, in x or in y.
pub spec fn are_spaced(cartons: [Footprint], side: Int) -> Bool {
  every i in 0..cartons.size {
    every j in 0..i { start_apart(cartons[i], cartons[j], side) }
  }
}

pub spec fn start_apart(a: Footprint, b: Footprint, side: Int) -> Bool {
  not (-side < a.x_start - b.x_start < side and -side < a.y_start - b.y_start < side)
}

// Like `can_pair`, but it doesn't say that the partners differ.
pub spec fn all_have_partners(a: [Footprint], b: [Footprint], slide: Slide, error: Int) -> Bool {
  a.size == b.size and every carton in a {
    any partner in b { is_close(carton, partner, slide, error) }
  }
}

spec fn partner_of(carton: Footprint, b: [Footprint], slide: Slide, error: Int) -> Int {
  b.find_where(partner => is_close(carton, partner, slide, error)) else 0
}

pub proof fn partners_make_pairing(
  a: [Footprint],
  b: [Footprint],
  slide: Slide,
  error: Int,
  side: Int,
) {
  require are_spaced(a, side), 2 * error < side

  claim can_pair(a, b, slide, error) == all_have_partners(a, b, slide, error)

  if all_have_partners(a, b, slide, error) {
    pairing = Pairing { partners: a.map(carton => partner_of(carton, b, slide, error)) }
    prove is_pairing(a, b, pairing.partners, slide, error)
  }
}

pub proof fn partners_ignore_order(
  a: [Footprint],
  b: [Footprint],
  other_a: [Footprint],
  other_b: [Footprint],
  slide: Slide,
  error: Int,
) {
  require is_permutation(a, other_a), is_permutation(b, other_b)

  claim all_have_partners(a, b, slide, error) == all_have_partners(other_a, other_b, slide, error)
}

// If each carton that passes one test has a partner that passes another, at least as many pass
// that.
pub proof fn partners_keep_counts(
  a: [Footprint],
  b: [Footprint],
  slide: Slide,
  error: Int,
  side: Int,
  first: fn(Footprint) -> Bool,
  second: fn(Footprint) -> Bool,
) {
  require are_spaced(a, side), 2 * error < side
  require every carton in a {
    if first(carton) {
      any partner in b { is_close(carton, partner, slide, error) and second(partner) }
    }
  }

  claim a.count(first) <= b.count(second)

  decreases a.size

  if a.last() is some(last) {
    rest = a[..a.size - 1]
    if first(last)
        and b.find_where(partner => is_close(last, partner, slide, error) and second(partner))
          is some(at) {
      prove every carton in rest {
        if first(carton) {
          any partner in b.without(at) {
            is_close(carton, partner, slide, error) and second(partner)
          }
        }
      }

      partners_keep_counts(rest, b.without(at), slide, error, side, first, second)
    } else {
      partners_keep_counts(rest, b, slide, error, side, first, second)
    }
  }
}
