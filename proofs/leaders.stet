// Why the tree of leaders misses none that a version fits.

part of leaders

spec fn gap_of(layout: Layout, landmark: Point) -> Gap { gap(points_of(layout), landmark) }

// Whether there's a root, and each branch leads to one of `count` leaders or to a later fork.
spec fn is_tree(forks: [Fork], count: Int) -> Bool {
  forks.size > 0 and every at, fork in forks {
    every branch in fork.branches {
      match branch.child {
        :leader(index) => index < count
        :fork(next) => at < next < forks.size
      }
    }
  }
}

// Whether the fork has a branch to this child that takes the layout's gap.
spec fn Fork.sends(self, layout: Layout, child: Node) -> Bool {
  any branch in @branches {
    branch.child == child and branch.takes(gap_of(layout, @landmark), 0)
  }
}

// Whether a layout can get from the root to this fork.
spec fn gets_to(forks: [Fork], at: Int, layout: Layout) -> Bool {
  decreases at

  0 <= at < forks.size
    and (at == 0
      or Size.of(at) is some(place) and any parent in 0..at {
        forks[parent].sends(layout, :fork(place)) and gets_to(forks, parent, layout)
      })
}

// Whether a leader's layout can get from the root to that leader.
spec fn is_filed(forks: [Fork], index: Size, layout: Layout) -> Bool {
  any at in 0..forks.size {
    forks[at].sends(layout, :leader(index)) and gets_to(forks, at, layout)
  }
}

// Whether a search has come to this node.
spec fn Node.is_in(self, reached: [Size], found: [Size]) -> Bool {
  match self {
    :leader(index) => found.has(index)
    :fork(at) => reached.has(at)
  }
}

// Whether a search has followed each branch that's within the slack of the version's gap.
spec fn Fork.is_followed(
  self,
  version: Layout,
  slack: Size,
  reached: [Size],
  found: [Size],
) -> Bool {
  every branch in @branches {
    if branch.takes(gap_of(version, @landmark), slack) { branch.child.is_in(reached, found) }
  }
}

// Partners are within the distance of each other once they're slid, and so are the two corners.
proof fn gaps_are_close(version: Layout, target: Layout, way: Nearness, landmark: Point) {
  require fits(version, target, way)

  claim -2 * way.distance
    <= gap_of(version, landmark) - gap_of(target, landmark)
    <= 2 * way.distance

  (ours, theirs) = (points_of(version), points_of(target))
  (from, to) = (corner(version), corner(target))
  nearness.sorted_xs_are_close(version, target, way)
  nearness.sorted_ys_are_close(version, target, way)
  if version.cartons.size > 0 {
    prove -way.distance <= from.x + way.slide.x - to.x <= way.distance
    prove -way.distance <= from.y + way.slide.y - to.y <= way.distance
  }

  prove every i in 0..ours.size {
    gap(theirs, landmark) <= between(ours[i], landmark) + 2 * way.distance
  } by {
    nearness.carton_has_partner(version, target, way, i)
  }

  prove every j in 0..theirs.size {
    gap(ours, landmark) <= between(theirs[j], landmark) + 2 * way.distance
  } by {
    nearness.partner_has_carton(version, target, way, j)
  }
}

proof fn near_leader_is_found(
  forks: [Fork],
  reached: [Size],
  found: [Size],
  version: Layout,
  layout: Layout,
  way: Nearness,
  slack: Size,
  index: Size,
) {
  require fits(version, layout, way), 2 * way.distance <= slack, is_filed(forks, index, layout)
  require reached.has(0),
    every at in reached {
      at < forks.size and forks[at].is_followed(version, slack, reached, found)
    }

  claim found.has(index)

  prove every at in reached {
    every child: Node {
      if forks[at].sends(layout, child) { child.is_in(reached, found) }
    }
  } by {
    gaps_are_close(version, layout, way, forks[at].landmark)
  }

  prove every at in 0..forks.size {
    if gets_to(forks, at, layout) { reached.has(at) }
  }
}

// Whether each fork still has its landmark and its branches, though one that led to a leader may
// now lead elsewhere.
spec fn keeps_forks(before: [Fork], after: [Fork]) -> Bool {
  before.size <= after.size and every at, fork in before {
    after[at].landmark == fork.landmark
      and fork.branches.size <= after[at].branches.size
      and every choice, branch in fork.branches {
        branch.child is :leader(_) or after[at].branches[choice] == branch
      }
  }
}

proof fn path_stays(before: [Fork], after: [Fork], at: Int, layout: Layout) {
  require keeps_forks(before, after), at >= 0

  claim if gets_to(before, at, layout) { gets_to(after, at, layout) }

  decreases at

  prove every parent in 0..at {
    if gets_to(before, parent, layout) { gets_to(after, parent, layout) }
  } by {
    path_stays(before, after, parent, layout)
  }
}

// A leader can still be found if its branch is as it was, or now leads to it through a new fork.
proof fn leader_stays(before: [Fork], after: [Fork], index: Size, layout: Layout) {
  require keeps_forks(before, after), is_filed(before, index, layout)
  require every at, fork in before {
    if fork.sends(layout, :leader(index)) {
      after[at].sends(layout, :leader(index))
        or before.size < after.size
          and after[at].sends(layout, :fork(before.size))
          and after[before.size].sends(layout, :leader(index))
    }
  }

  claim is_filed(after, index, layout)

  prove every at in 0..before.size {
    if before[at].sends(layout, :leader(index)) and gets_to(before, at, layout) {
      is_filed(after, index, layout)
    }
  } by {
    path_stays(before, after, at, layout)
  }
}
