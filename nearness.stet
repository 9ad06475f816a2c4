// Measures how near two layers are, without trying every slide or pairing.
//
// Say that a slide brings each carton within d of its partner. Then it also brings the least x of
// one layer within d of the other's, and the second least, and so on, and the same goes for y. That
// rules out most layers at once. It also gives the slide to within d, and so each carton's partner
// to within 2d. That's less than half a carton's shorter side, where no other carton can be, so a
// symmetry has only one pairing that's worth trying.

import ./codes { Code, Frame }
import ./layout { Layout }
import ./pattern { Nearness, Slide, Symmetry }

// A layer under each of the four symmetries, ready to be compared with many others.
pub type Versions { layouts: List<Layout> }

pub fn Versions.new(frame: Frame, codes: [Code]) -> Versions {
  proved require frame.holds(codes)

  Versions { layouts: Symmetry.all.map(symmetry => Layout.new(frame, codes, symmetry)) }
}

// Returns the best way to bring this layer onto the target, if they're near and within the
// tolerance.
pub fn Versions.nearness_to(self, target: Layout, tolerance: Int) -> Nearness? {
  limit = min(tolerance, (target.frame.carton.width - 1) / 4)
  if limit < 0 { return none }

  var best: Nearness? = none
  for index, symmetry in Symmetry.all {
    found = fit(@layouts[index], symmetry, target, limit) else continue
    if best is some(other) and rank(other) <= rank(found) { continue }
    best = found
  }

  best
}

// Sorts the nearest first, and then the one with the shortest slide.
pub fn rank(found: Nearness) -> (Int, Int) {
  (found.distance, found.slide.x.abs() + found.slide.y.abs())
}

// The least and the greatest of the offsets from cartons to their partners, in x or in y.
data Spread { low: Int, high: Int }

// Pairs the numbers by their places in the lists. It has no early exit, so that it's vectorized.
simd fn spread_between(from: [u16], to: [u16]) -> Spread {
  require from.size == to.size

  if from.is_empty() { return Spread { low: 0, high: 0 } }
  var low = i32(to[0]) - i32(from[0]), high = low
  for i in 0..from.size {
    offset = i32(to[i]) - i32(from[i])
    low = min(low, offset)
    high = max(high, offset)
  }

  Spread { low, high }
}

fn Spread.including(self, offset: Int) -> Spread {
  Spread { low: min(@low, offset), high: max(@high, offset) }
}

// The least error that a slide can leave.
fn Spread.error(self) -> Int { (@high - @low + 1) / 2 }

// The shortest slide that leaves no more than this error.
fn Spread.shortest_slide(self, error: Int) -> Int { max(@high - error, min(@low + error, 0)) }

// Returns the best slide of one version onto the target, unless its error is over the limit.
fn fit(version: Layout, symmetry: Symmetry, target: Layout, limit: Int) -> Nearness? {
  if version.frame != target.frame or version.cartons.size != target.cartons.size { return none }

  var along = spread_between(version.xs, target.xs)
  if along.error() > limit { return none }
  var across = spread_between(version.ys, target.ys)
  if across.error() > limit { return none }

  rough = Slide { x: along.low, y: across.low }
  for carton in version.cartons {
    partner = try target.carton_near(carton.x + rough.x, carton.y + rough.y, 2 * limit)
    if partner.is_crosswise != carton.is_crosswise { return none }
    along = along.including(Int(partner.x) - carton.x)
    across = across.including(Int(partner.y) - carton.y)
    if max(along.error(), across.error()) > limit { return none }
  }

  distance = max(along.error(), across.error())
  slide = Slide { x: along.shortest_slide(distance), y: across.shortest_slide(distance) }
  Nearness { distance, symmetry, slide }
}
