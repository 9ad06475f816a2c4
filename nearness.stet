// Measures how near two layers are, without trying every slide or pairing.
//
// Say that a slide brings each carton within d of its partner. Then it also brings the least x of
// one layer within d of the other's, and the second least, and so on, and the same goes for y. That
// rules out most layers at once. It also gives the slide to within d, and so each carton's partner
// to within 2d. That's less than half a carton's shorter side, where no other carton can be, so a
// symmetry has only one pairing that's worth trying.

part proofs/nearness

import ./codes { Code, Frame }
import ./distance {
  all_have_partners, are_within, is_best, is_better, is_close, reaches, slide_length,
}
import ./layout { Carton, Layout }
import ./meaning { all_moved, footprints, is_short }
import ./pattern { Nearness, Pattern, Slide, Symmetry }

// A layer under each of the four symmetries, ready to be compared with many others.
pub type Versions { pub readonly layouts: [Layout; 4] }

pub spec fn Versions.are_of(self, layer: Pattern) -> Bool {
  every symmetry: Symmetry { @layouts[Int(symmetry)].shows(layer, symmetry) }
}

pub fn Versions.new(frame: Frame, codes: [Code]) -> Versions {
  proved require frame.holds(codes) and meaning.none_overlap(frame.footprints(codes))

  claim every layer: Pattern {
    if frame.stands_for(codes, layer) { result.are_of(layer) }
  }

  Versions {
    layouts: [
      Layout.new(frame, codes, :unchanged),
      Layout.new(frame, codes, :end_for_end),
      Layout.new(frame, codes, :side_to_side),
      Layout.new(frame, codes, :half_turn),
    ],
  }
}

// A tolerance that can be met. A caller's may be negative, and then nothing is within it.
pub type Tolerance = Int where it >= 0

// Returns the greatest distance that's both near and within the tolerance.
pub fn limit_for(frame: Frame, tolerance: Tolerance) -> u16 {
  u16(min(tolerance, (frame.carton.width - 1) / 4))
}

// Returns the best way to bring this layer onto the target, if they're near and within the
// tolerance.
pub fn Versions.nearness_to(self, target: Layout, tolerance: Int) -> Nearness? {
  claim if result is some(found) { 0 <= found.distance <= tolerance and is_short(found.slide) }
  claim every a: Pattern {
    every b: Pattern {
      if @are_of(a) and target.shows(b, :unchanged) {
        if result is some(found) { is_best(a, b, found) } else { not are_within(a, b, tolerance) }
      }
    }
  } by {
    prove every way: Nearness {
      reaches(a, b, way) == fits(@layouts[Int(way.symmetry)], target, way)
    } by {
      fitting_is_reaching(@layouts[Int(way.symmetry)], target, a, b, way)
    }
  }

  if tolerance < 0 { return none }
  limit = limit_for(target.frame, tolerance)
  var best: Nearness? = none
  for index, symmetry in Symmetry.all {
    invariant if best is some(way) {
      Int(way.symmetry) < index
        and way.distance <= limit
        and is_short(way.slide)
        and fits(@layouts[Int(way.symmetry)], target, way)
    }

    invariant every way: Nearness {
      if Int(way.symmetry) < index
          and way.distance <= limit
          and fits(@layouts[Int(way.symmetry)], target, way) {
        best is some(kept) and (kept == way or is_better(kept, way))
      }
    }

    found = fit(@layouts[index], symmetry, target, limit) else continue

    // The earlier symmetry wins a tie.
    if best is some(other) and rank(other) <= rank(found) { continue }
    best = found
  }

  best
}

// Sorts the nearest first, and then the one with the shortest slide.
pub fn rank(found: Nearness) -> (Int, i128) {
  claim result.0 == found.distance and result.1 == slide_length(found.slide)

  (found.distance, i128(found.slide.x).abs() + i128(found.slide.y).abs())
}

// How far a carton is from its partner, in x or in y.
type Offset = Int where -65_535 <= it <= 65_535

// The least and the greatest of some offsets.
data Spread { low: Offset, high: Offset }

spec fn Spread.has(self, offset: Int) -> Bool { @low <= offset <= @high }

// Whether a slide leaves no more than this error.
spec fn Spread.allows(self, slide: Int, error: Int) -> Bool {
  @high - error <= slide <= @low + error
}

// Pairs the numbers by their places in the lists. It has no early exit, so that it's vectorized.
simd fn spread_between(from: [u16], to: [u16]) -> Spread {
  require from.size == to.size

  claim result.low <= result.high
  claim if from.is_empty() {
    result == Spread { low: 0, high: 0 }
  } else {
    any i in 0..from.size { to[i] - from[i] == result.low }
      and any i in 0..from.size { to[i] - from[i] == result.high }
  }

  if from.is_empty() { return Spread { low: 0, high: 0 } }
  var low = i32(to[0]) - i32(from[0]), high = low
  for i in 0..from.size {
    offset = i32(to[i]) - i32(from[i])
    low = min(low, offset)
    high = max(high, offset)
  }

  Spread { low, high }
}

fn Spread.including(self, offset: Offset) -> Spread {
  Spread { low: min(@low, offset), high: max(@high, offset) }
}

// The least error that a slide can leave.
fn Spread.error(self) -> Offset { (@high - @low + 1) / 2 }

// The shortest slide that leaves no more than this error.
fn Spread.shortest_slide(self, error: Offset) -> Int { max(@high - error, min(@low + error, 0)) }

// Whether the slide brings each of a version's cartons within a near distance of one of the
// target's.
pub spec fn fits(version: Layout, target: Layout, way: Nearness) -> Bool {
  version.frame == target.frame
    and 0 <= 4 * way.distance < target.frame.carton.width
    and all_have_partners(version.footprints(), target.footprints(), way.slide, way.distance)
}

// Returns the best slide of one version onto the target, unless its error is over the limit.
pub fn fit(version: Layout, symmetry: Symmetry, target: Layout, limit: u16) -> Nearness? {
  proved require 4 * limit < target.frame.carton.width

  claim if result is some(found) {
    found.symmetry == symmetry
      and found.distance <= limit
      and is_short(found.slide)
      and fits(version, target, found)
  }

  claim every way: Nearness {
    if way.symmetry == symmetry and way.distance <= limit and fits(version, target, way) {
      result is some(found) and (found == way or is_better(found, way))
    }
  }

  if version.frame != target.frame or version.cartons.size != target.cartons.size { return none }

  var along = spread_between(version.xs, target.xs)
  prove every way: Nearness {
    if fits(version, target, way) and version.cartons.size > 0 {
      along.allows(way.slide.x, way.distance)
    }
  } by {
    sorted_xs_are_close(version, target, way)
  }

  if along.error() > limit { return none }
  var across = spread_between(version.ys, target.ys)
  prove every way: Nearness {
    if fits(version, target, way) and version.cartons.size > 0 {
      across.allows(way.slide.y, way.distance)
    }
  } by {
    sorted_ys_are_close(version, target, way)
  }

  if across.error() > limit { return none }

  (rough_x, rough_y) = (along.low, across.low)
  for index, carton in version.cartons {
    invariant along.has(rough_x) and across.has(rough_y)

    // The spreads take in each carton so far, and rule out no slide that would do.
    invariant every i in 0..index {
      any partner in target.cartons { is_spanned(version.cartons[i], partner, along, across) }
    }

    invariant every way: Nearness {
      if fits(version, target, way) and way.distance <= limit and version.cartons.size > 0 {
        along.allows(way.slide.x, way.distance) and across.allows(way.slide.y, way.distance)
      }
    }

    (x, y) = (i32(carton.x + rough_x), i32(carton.y + rough_y))
    found = target.carton_near(x, y, 2 * limit)
    prove every way: Nearness {
      if fits(version, target, way) and way.distance <= limit {
        found is some(partner) and is_partner(carton, partner, way)
      }
    } by {
      carton_has_partner(version, target, way, index)
    }

    partner = try found
    if partner.is_crosswise != carton.is_crosswise { return none }
    along = along.including(Int(partner.x) - carton.x)
    across = across.including(Int(partner.y) - carton.y)
    if max(along.error(), across.error()) > limit { return none }
  }

  error = max(along.error(), across.error())
  slide = Slide { x: along.shortest_slide(error), y: across.shortest_slide(error) }
  proof spanned_cartons_have_partners(version, target, along, across, slide, error)
  Nearness { distance: error, symmetry, slide }
}
