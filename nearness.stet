// Measures how near two layers are, without trying every slide or pairing.
//
// If some slide brings each carton within d of its partner, it also brings the layers' left and top
// edges within d of each other. So lining up those edges brings each carton within 2d of its
// partner. That's less than half a carton's shorter side, where no other carton can be, so a
// symmetry has only one pairing that's worth trying.

import ./codes { Code, Frame }
import ./layout { Layout }
import ./pattern { Nearness, Slide, Symmetry }

// A layer under each of the four symmetries, ready to be compared with many others.
pub type Versions { layouts: List<Layout> }

pub fn Versions.new(frame: Frame, codes: [Code]) -> Versions {
  proved require frame.holds(codes)

  Versions { layouts: Symmetry.all.map(symmetry => Layout.new(frame, codes, symmetry)) }
}

// Returns the best way to bring this layer onto the target, if they're near and within the
// tolerance.
pub fn Versions.nearness_to(self, target: Layout, tolerance: Int) -> Nearness? {
  limit = min(tolerance, (target.frame.carton.width - 1) / 4)
  if limit < 0 { return none }

  var best: Nearness? = none
  for index, symmetry in Symmetry.all {
    found = fit(@layouts[index], symmetry, target, limit) else continue
    if best is some(other) and rank(other) <= rank(found) { continue }
    best = found
  }

  best
}

// Sorts the nearest first, and then the one with the shortest slide.
pub fn rank(found: Nearness) -> (Int, Int) {
  (found.distance, found.slide.x.abs() + found.slide.y.abs())
}

// The least and the greatest of the offsets from cartons to their partners, in x or in y.
data Spread { low: Int, high: Int }

fn Spread.including(self, offset: Int) -> Spread {
  Spread { low: min(@low, offset), high: max(@high, offset) }
}

// The least error that a slide can leave.
fn Spread.error(self) -> Int { (@high - @low + 1) / 2 }

// The shortest slide that leaves no more than this error.
fn Spread.shortest_slide(self, error: Int) -> Int { max(@high - error, min(@low + error, 0)) }

// Returns the best slide of one version onto the target, unless its error is over the limit.
fn fit(version: Layout, symmetry: Symmetry, target: Layout, limit: Int) -> Nearness? {
  if version.frame != target.frame or version.cartons.size != target.cartons.size { return none }

  // The offset between the edges is within the spread of the cartons' own, so it can start it.
  edge_x = Int(target.left) - version.left
  edge_y = Int(target.top) - version.top
  var along = Spread { low: edge_x, high: edge_x }, across = Spread { low: edge_y, high: edge_y }
  for carton in version.cartons {
    partner = try target.carton_near(carton.x + edge_x, carton.y + edge_y, 2 * limit)
    if partner.is_crosswise != carton.is_crosswise { return none }
    along = along.including(Int(partner.x) - carton.x)
    across = across.including(Int(partner.y) - carton.y)
    if max(along.error(), across.error()) > limit { return none }
  }

  distance = max(along.error(), across.error())
  slide = Slide { x: along.shortest_slide(distance), y: across.shortest_slide(distance) }
  Nearness { distance, symmetry, slide }
}
