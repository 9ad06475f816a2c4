// Why the tree of leaders misses none that a version fits.

part of leaders

spec fn gap_of(layout: Layout, landmark: Point) -> Gap { gap(points_of(layout), landmark) }

// Whether there's a root, and each branch leads to one of `count` leaders or to a later fork.
spec fn is_tree(forks: [Fork], count: Int) -> Bool {
  forks.size > 0 and every at, fork in forks {
    every branch in fork.branches {
      match branch.target {
        :leader(index) => index < count
        :fork(next) => at < next < forks.size
      }
    }
  }
}

// Whether the fork has a branch to the target that takes the layout's gap, give or take the slack.
spec fn Fork.sends(self, layout: Layout, slack: Int, target: Target) -> Bool {
  any branch in @branches {
    branch.target == target and branch.takes(gap_of(layout, @landmark), slack)
  }
}

// Whether a layout can get from the root to this fork.
spec fn gets_to(forks: [Fork], at: Size, layout: Layout) -> Bool {
  decreases at

  at < forks.size
    and (at == 0 or any parent in 0..at {
      forks[parent].sends(layout, 0, :fork(at)) and gets_to(forks, parent, layout)
    })
}

// Whether a leader's layout can get from the root to that leader.
spec fn is_filed(forks: [Fork], index: Size, layout: Layout) -> Bool {
  any at in 0..forks.size {
    forks[at].sends(layout, 0, :leader(index)) and gets_to(forks, at, layout)
  }
}
