// Why trying the leaders a symmetry at a time, in any order, finds the nearest, and why taking
// the patterns a header at a time gives the same groups as taking them in order of id.

part of groups

// Whether the best leader so far is within the least distance so far, which starts as the
// tolerance.
spec fn winner_is_reached(
  versions: Versions,
  leaders: [Leader],
  tolerance: Int,
  best: Size?,
  least: Tolerance,
) -> Bool {
  if best is some(winner) {
    0 <= least <= tolerance and any leader in leaders {
      leader.id == winner and any way: Nearness {
        fits(versions.layouts[Int(way.symmetry)], leader.layout, way) and way.distance == least
      }
    }
  } else {
    least == tolerance
  }
}

// Whether this symmetry brings the leader no nearer than the best so far, or as near if it's lower.
spec fn cannot_win(
  versions: Versions,
  symmetry: Symmetry,
  leader: Leader,
  best: Size?,
  least: Tolerance,
) -> Bool {
  every way: Nearness {
    if way.symmetry == symmetry and fits(versions.layouts[Int(symmetry)], leader.layout, way) {
      way.distance > distance_to_win(leader, best, least)
    }
  }
}

// Fitting a version is reaching a pattern, so the least distance is that of the winner's best way.
proof fn winner_has_best_way(
  versions: Versions,
  leaders: [Leader],
  tolerance: Int,
  held: [Pattern],
  id: Size,
  best: Size?,
  least: Tolerance,
) {
  require id < held.size, versions.are_of(held[id]), are_shown(held, leaders)
  require winner_is_reached(versions, leaders, tolerance, best, least)
  require every leader in leaders {
    every symmetry: Symmetry { cannot_win(versions, symmetry, leader, best, least) }
  }

  claim every other in leaders {
    not are_within(held[id], held[other.id], distance_to_win(other, best, least))
  }

  claim if best is some(winner) {
    any way: Nearness {
      is_best(held[id], held[winner], way) and way.distance == least
    }
  }

  prove every leader in leaders {
    every way: Nearness {
      reaches(held[id], held[leader.id], way)
        == fits(versions.layouts[Int(way.symmetry)], leader.layout, way)
    }
  } by {
    nearness.fitting_is_reaching(
      versions.layouts[Int(way.symmetry)],
      leader.layout,
      held[id],
      held[leader.id],
      way,
    )
  }

  if best is some(winner) {
    prove are_within(held[id], held[winner], least)
    prove not are_within(held[id], held[winner], least - 1)
    if leaders.first_where(leader => leader.id == winner) is some(leader) {
      found = versions.nearness_to(leader.layout, 65_535)
      prove found is some(way) and is_best(held[id], held[winner], way) and way.distance == least
    }
  }
}

// The rule is about all the earlier leaders, but only those that are comparable could be near.
proof fn nearest_leader_places(
  held: [Pattern],
  tolerance: Int,
  chosen: [Size],
  id: Size,
  leaders: [Leader],
) {
  require id < held.size, chosen.size == held.size, are_shown(held, leaders)
  require is_nearest(held, tolerance, id, leaders, chosen[id])
  require every leader in leaders { leader.id < id and chosen[leader.id] == leader.id }
  require every other in 0..id {
    if chosen[other] == other and are_comparable(held[id], held[other]) {
      any leader in leaders { leader.id == other }
    }
  }

  claim is_placed(held, tolerance, chosen, id)
}

// A pattern's place depends only on the choices up to its own, for patterns that could be near it.
proof fn place_stays(held: [Pattern], tolerance: Int, before: [Size], after: [Size], id: Int) {
  require 0 <= id < held.size, before.size == held.size, after.size == held.size
  require is_placed(held, tolerance, before, id)
  require every other in 0..id + 1 {
    if are_comparable(held[id], held[other]) { before[other] == after[other] }
  }

  claim is_placed(held, tolerance, after, id)
}

// A proof's lists of ids have another type than the code's, but they're filtered alike.
proof fn small_groups_drop_out(groups: [List<Size>], members: [[Int]]) {
  require groups == members

  claim groups.filter(group => group.size >= 2) == members.filter(group => group.size >= 2)

  decreases groups.size

  if groups.size > 0 {
    small_groups_drop_out(groups[..groups.size - 1], members[..groups.size - 1])
  }
}
