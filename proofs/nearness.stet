// Why comparing layouts gives the distance between their patterns.

part of nearness

pub spec fn is_partner(carton: Carton, partner: Carton, way: Nearness) -> Bool {
  carton.is_crosswise == partner.is_crosswise
    and -way.distance <= carton.x + way.slide.x - partner.x <= way.distance
    and -way.distance <= carton.y + way.slide.y - partner.y <= way.distance
}

// Whether two cartons lie the same way, at an offset that's within both spreads.
spec fn is_spanned(carton: Carton, partner: Carton, along: Spread, across: Spread) -> Bool {
  carton.is_crosswise == partner.is_crosswise
    and along.has(partner.x - carton.x)
    and across.has(partner.y - carton.y)
}

pub proof fn carton_has_partner(version: Layout, target: Layout, way: Nearness, index: Int) {
  require fits(version, target, way), 0 <= index < version.cartons.size

  claim any partner in target.cartons { is_partner(version.cartons[index], partner, way) }
}

pub proof fn partner_has_carton(version: Layout, target: Layout, way: Nearness, index: Int) {
  require fits(version, target, way), 0 <= index < target.cartons.size

  claim any carton in version.cartons { is_partner(carton, target.cartons[index], way) }

  (a, b) = (version.footprints(), target.footprints())
  distance.partners_make_pairing(a, b, way.slide, way.distance, target.frame.carton.width)
  distance.pairing_leaves_none(a, b, way.slide, way.distance)
  prove any carton in a { is_close(carton, b[index], way.slide, way.distance) }
}

proof fn spanned_cartons_have_partners(
  version: Layout,
  target: Layout,
  along: Spread,
  across: Spread,
  slide: Slide,
  error: Int,
) {
  require version.frame == target.frame, version.cartons.size == target.cartons.size
  require along.allows(slide.x, error), across.allows(slide.y, error)
  require every carton in version.cartons {
    any partner in target.cartons { is_spanned(carton, partner, along, across) }
  }

  claim all_have_partners(version.footprints(), target.footprints(), slide, error)
}

proof fn counts_place_a_rank(sorted: [u16], at: Int, bound: Int) {
  require sorted.sorted((a, b) => a < b), 0 <= at < sorted.size

  claim (sorted[at] <= bound) == (sorted.count(n => n <= bound) > at)
  claim (sorted[at] >= bound) == (sorted.count(n => n >= bound) >= sorted.size - at)

  // No earlier number is greater, and no later one is less.
  prove every n in sorted[..at] { n <= sorted[at] }
  prove every n in sorted[at + 1..] { n >= sorted[at] }
}

// The cartons up to the i-th least x have as many partners, so the target's i-th least can't be
// past where those lie. The same goes for the cartons from there on.
pub proof fn sorted_xs_are_close(version: Layout, target: Layout, way: Nearness) {
  require fits(version, target, way)

  claim every i in 0..version.xs.size {
    -way.distance <= version.xs[i] + way.slide.x - target.xs[i] <= way.distance
  } by {
    x = version.xs[i]
    (low, high) = (x + way.slide.x - way.distance, x + way.slide.x + way.distance)
    (a, b, side) = (version.footprints(), target.footprints(), target.frame.carton.width)
    distance.partners_keep_counts(
      a,
      b,
      way.slide,
      way.distance,
      side,
      c => c.x_start <= x,
      c => c.x_start <= high,
    )
    distance.partners_keep_counts(
      a,
      b,
      way.slide,
      way.distance,
      side,
      c => c.x_start >= x,
      c => c.x_start >= low,
    )
    counts_agree(version, x)
    counts_agree(target, low)
    counts_agree(target, high)
    counts_place_a_rank(version.xs, i, x)
    counts_place_a_rank(target.xs, i, low)
    counts_place_a_rank(target.xs, i, high)
  }
}

// The same for y.
pub proof fn sorted_ys_are_close(version: Layout, target: Layout, way: Nearness) {
  require fits(version, target, way)

  claim every i in 0..version.ys.size {
    -way.distance <= version.ys[i] + way.slide.y - target.ys[i] <= way.distance
  } by {
    y = version.ys[i]
    (low, high) = (y + way.slide.y - way.distance, y + way.slide.y + way.distance)
    (a, b, side) = (version.footprints(), target.footprints(), target.frame.carton.width)
    distance.partners_keep_counts(
      a,
      b,
      way.slide,
      way.distance,
      side,
      c => c.y_start <= y,
      c => c.y_start <= high,
    )
    distance.partners_keep_counts(
      a,
      b,
      way.slide,
      way.distance,
      side,
      c => c.y_start >= y,
      c => c.y_start >= low,
    )
    counts_agree(version, y)
    counts_agree(target, low)
    counts_agree(target, high)
    counts_place_a_rank(version.ys, i, y)
    counts_place_a_rank(target.ys, i, low)
    counts_place_a_rank(target.ys, i, high)
  }
}

proof fn counts_agree(layer: Layout, bound: Int) {
  claim layer.xs.count(n => n <= bound) == layer.footprints().count(c => c.x_start <= bound)
  claim layer.xs.count(n => n >= bound) == layer.footprints().count(c => c.x_start >= bound)
  claim layer.ys.count(n => n <= bound) == layer.footprints().count(c => c.y_start <= bound)
  claim layer.ys.count(n => n >= bound) == layer.footprints().count(c => c.y_start >= bound)
}

pub proof fn fitting_is_reaching(
  version: Layout,
  target: Layout,
  a: Pattern,
  b: Pattern,
  way: Nearness,
) {
  require version.shows(a, way.symmetry), target.shows(b, :unchanged)

  claim reaches(a, b, way) == fits(version, target, way)

  moved = all_moved(a.pallet, footprints(a), way.symmetry)
  prove all_moved(b.pallet, footprints(b), :unchanged) == footprints(b)
  distance.partners_ignore_order(
    version.footprints(),
    target.footprints(),
    moved,
    footprints(b),
    way.slide,
    way.distance,
  )
  if 0 <= 4 * way.distance < version.frame.carton.width {
    distance.partners_make_pairing(
      moved,
      footprints(b),
      way.slide,
      way.distance,
      version.frame.carton.width,
    )
  }
}
