// Keeps leaders in a tree, so that grouping compares a layer with only the few that could be near.
//
// Measure each layer's cartons from its least x and its least y. If two layers are at distance d,
// that puts each carton within 2d of its partner. Now take any point as a landmark, and call the
// distance from there to a layer's nearest carton its gap. The two layers' gaps differ by at most
// 2d. Each fork of the tree sorts leaders by their gaps from one landmark, which is put where two
// of them differ most.

part proofs/leaders

import ./layout { Carton, Layout }
import ./nearness { fits }
import ./pattern { Nearness, max_side }

pub data Leader { id: Size, layout: Layout }

// The least x and the least y at which a layer's cartons start.
data Corner { x: u16, y: u16 }

// On the largest pallet, two cartons start less than this far apart, in x and in y.
const pallet_span = max_side + 1

// A crosswise carton's point is this much further along. So it's further from any lengthwise one's
// than two that lie the same way can be, even if they're measured from different corners.
const crosswise_offset = 4 * pallet_span

// This leaves room for that offset, and a pallet's span on top of it.
const coordinate_bound = 2 * crosswise_offset
type Coordinate = i32 where -coordinate_bound < it < coordinate_bound

// Where a carton starts, measured from its layer's corner.
data Point { x: Coordinate, y: Coordinate }

// No two points are this far apart. It's the gap of a layer that has no cartons.
const max_gap = 2 * coordinate_bound
type Gap = i32 where 0 <= it <= max_gap

// A place in `Leaders.all`, or in `Leaders.forks`.
type Node = leader(Size) | fork(Size)

// The leaders that a branch leads to have gaps from `low` to `high`.
data Branch { low: i32, high: i32, child: Node }
data Fork { landmark: Point, branches: List<Branch> }

// The first fork is the root.
pub type Leaders { pub readonly all: List<Leader>, forks: List<Fork> }
  claim is_tree(@forks, @all.size)
  claim every index, leader in @all { is_filed(@forks, index, leader.layout) }

pub fn Leaders.new() -> Leaders {
  claim result.all.is_empty()

  Leaders { all: [], forks: [Fork { landmark: Point { x: 0, y: 0 }, branches: [] }] }
}

// Returns the places in `all` of the leaders that a version might fit within the limit, in no
// particular order.
pub fn Leaders.candidates(self, version: Layout, limit: u16) -> List<Size> {
  claim every index in result { index < @all.size }
  claim every index, leader in @all {
    every way: Nearness {
      if fits(version, leader.layout, way) and way.distance <= limit { result.has(index) }
    }
  }

  points = points_of(version)
  slack = slack_for(limit)
  var found = List<Size>(), reached: List<Size> = [0], done: Size = 0

  // Each pass goes down a level. The loops here and in `walk` are counted, since an importer's
  // `must terminate` can't use claims to see that they end.
  for depth in 0..@forks.size {
    // A branch only leads to a later fork, so none is left when the passes run out.
    invariant every i in done..reached.size { reached[i] >= depth }
    invariant every i in 0..done {
      @forks[reached[i]].is_followed(version, slack, reached, found)
    }

    level_end = reached.size
    if done == level_end { break }
    for place in done..level_end {
      invariant every at in reached { at < @forks.size }

      // The forks that this pass adds are a level further down.
      invariant every i in place..reached.size { reached[i] >= depth + Int(i >= level_end) }
      invariant every i in 0..place {
        @forks[reached[i]].is_followed(version, slack, reached, found)
      }

      @forks[reached[place]].follow(points, slack, edit reached, edit found)
    }

    done = level_end
  }

  prove every index, leader in @all {
    every way: Nearness {
      if fits(version, leader.layout, way) and way.distance <= limit { found.has(index) }
    }
  } by {
    near_leader_is_found(@forks, reached, found, version, leader.layout, way, slack, index)
  }

  // If that's most of them, it's quicker to read them all in the order that they lie in memory.
  if 2 * found.size > @all.size { List.filled_by(@all.size, index => index) } else { found }
}

// The tree is shaped to suit `limit`, but `candidates` is right for any.
pub fn Leaders.add(edit self, take leader: Leader, limit: u16) {
  claim identical(@all, old @all + [old leader])

  points = points_of(leader.layout)
  (at, last_branch) = @walk(points, proof_only(leader.layout))
  added = Node.leader(@all.size)
  spec before = @forks

  // If the walk ends at a leader that this one can be told from, a fork takes that one's place.
  if last_branch is some(choice)
      and @forks[at].branches[choice].child is :leader(other)
      and @fork_from(other, leader.layout, points, limit) is some(fork) {
    split_branch(edit @forks, at, choice, fork)

    // Both leaders now go through the new fork, and the others go as they did.
    proof path_stays(before, @forks, at, leader.layout)
    prove @forks[at].sends(leader.layout, :fork(before.size))
    prove gets_to(@forks, before.size, leader.layout)
    prove @forks[before.size].sends(leader.layout, added)
    prove every index, each in @all { is_filed(@forks, index, each.layout) } by {
      leader_stays(before, @forks, index, each.layout)
    }
  } else {
    @forks[at].branches.push(Branch.around(gap(points, @forks[at].landmark), limit, added))
    proof path_stays(before, @forks, at, leader.layout)
  }

  @all.push(leader)
}

// Follows a layout's points down from the root. Returns the last fork that they get to, and the
// branch there that takes them, if one does.
fn Leaders.walk(self, points: [Point], layout: ProofOnly<Layout>) -> (Size, Size?) {
  proved require points == points_of(layout)

  claim gets_to(@forks, result.0, layout)
  claim result.1 == @forks[result.0].branch_for(points)

  var at: Size = 0, taken = @forks[0].branch_for(points)
  for _ in 0..@forks.size {
    invariant gets_to(@forks, at, layout) and taken == @forks[at].branch_for(points)

    choice = taken else break
    :fork(next) = @forks[at].branches[choice].child else break
    (at, taken) = (next, @forks[next].branch_for(points))
  }

  (at, taken)
}

// Returns a fork that tells the next leader, which has this layout and these points, from one
// that's already here. There's none if they're too alike.
fn Leaders.fork_from(self, other: Size, layout: Layout, points: [Point], limit: u16) -> Fork? {
  proved require other < @all.size and points == points_of(layout)

  claim if result is some(fork) {
    fork.sends(layout, :leader(@all.size))
      and fork.sends(@all[other].layout, :leader(other))
      and every branch in fork.branches { branch.child is :leader(index) and index <= @all.size }
  }

  landmark = try landmark_between(layout, @all[other].layout, limit)
  ours = Branch.around(gap(points, landmark), limit, :leader(@all.size))
  theirs = Branch.around(gap(points_of(@all[other].layout), landmark), limit, :leader(other))
  Fork { landmark, branches: [ours, theirs] }
}

// Makes a branch lead to a new fork. That goes last, so each branch still leads to a later one.
fn split_branch(edit forks: List<Fork>, at: Size, choice: Size, take fork: Fork) {
  proved require at < forks.size and choice < forks[at].branches.size

  forks[at].branches[choice].child = :fork(forks.size)
  forks.push(fork)
}

// Adds the child of each branch that's within the slack of a layout's gap to one of the lists.
fn Fork.follow(
  self,
  points: [Point],
  slack: Size,
  edit reached: List<Size>,
  edit found: List<Size>,
) {
  claim reached.size >= (old reached).size and reached[..(old reached).size] == old reached
  claim every i in (old reached).size..reached.size {
    any branch in @branches { branch.child == :fork(reached[i]) }
  }

  claim every index in old found { found.has(index) }
  claim every index in found {
    (old found).has(index) or any branch in @branches { branch.child == :leader(index) }
  }

  claim every branch in @branches {
    if branch.takes(gap(points, @landmark), slack) { branch.child.is_in(reached, found) }
  }

  own = gap(points, @landmark)
  for branch in @branches {
    if not branch.takes(own, slack) { continue }
    match branch.child {
      :leader(index) => found.push(index)
      :fork(next) => reached.push(next)
    }
  }
}

fn Fork.branch_for(self, points: [Point]) -> Size? {
  claim if result is some(choice) {
    choice < @branches.size and @branches[choice].takes(gap(points, @landmark), 0)
  }

  own = gap(points, @landmark)
  @branches.find_where(branch => branch.takes(own, 0))
}

// How much two layers' gaps can differ, if they're within the limit of each other.
fn slack_for(limit: u16) -> Size { 2 * Int(limit) }

// Narrower branches would rule out a few more leaders, but there would be more to follow.
fn Branch.around(middle: Gap, limit: u16, child: Node) -> Branch {
  Branch { low: middle - limit / 2, high: middle + limit / 2, child }
}

fn Branch.takes(self, own: Gap, slack: Size) -> Bool { @low - slack <= own <= @high + slack }

// Returns a carton of `a` that's far from any of `b`, or none if they're too alike to be worth a
// fork. A poor choice only costs time.
fn landmark_between(a: Layout, b: Layout, limit: u16) -> Point? {
  // A tree's leaders have equally many cartons, but its type doesn't say so.
  if a.cartons.size != b.cartons.size { return none }

  (from, to) = (corner(a), corner(b))
  reach = u16((b.frame.carton.width - 1) / 2)

  // A search looks a slack to each side of its own gap. So unless the two gaps are more than two
  // slacks apart, it could fall between them and rule out neither.
  var best: Point? = none, most = 2 * slack_for(limit)
  for index, carton in a.cartons {
    point = point_of(carton, from)

    // A partner is mostly at the same place in its list, which saves looking for it.
    var apart = between(point, point_of(b.cartons[index], to))
    if apart > reach {
      (x, y) = (i32(carton.x) - from.x + to.x, i32(carton.y) - from.y + to.y)

      // If none of `b`'s is within half a side, that's more than any slack, so look no further.
      partner = b.carton_near(x, y, reach) else return point
      apart = between(point, point_of(partner, to))
    }

    if apart > most { (best, most) = (point, Int(apart)) }
  }

  best
}

fn corner(layout: Layout) -> Corner {
  Corner { x: layout.xs.first() else 0, y: layout.ys.first() else 0 }
}

fn point_of(carton: Carton, from: Corner) -> Point {
  offset: i32 = if carton.is_crosswise { crosswise_offset } else { 0 }
  Point { x: i32(carton.x) - from.x + offset, y: i32(carton.y) - from.y }
}

fn points_of(layout: Layout) -> List<Point> {
  from = corner(layout)
  layout.cartons.map(carton => point_of(carton, from))
}

inline fn between(a: Point, b: Point) -> Gap {
  max(max(a.x - b.x, b.x - a.x), max(a.y - b.y, b.y - a.y))
}

// The distance from the landmark to the nearest point. It has no early exit, so that it's
// vectorized.
simd fn gap(points: [Point], landmark: Point) -> Gap {
  claim every point in points { result <= between(point, landmark) }
  claim result == max_gap or any point in points { result == between(point, landmark) }

  var least: Gap = max_gap
  for point in points { least = min(least, between(point, landmark)) }
  least
}
