// Sorts a library's patterns into groups, each of which is near its leader.

part proofs/groups

import ./distance {
  are_all_placed, are_comparable, are_within, is_best, is_placed, lists_groups, members_of, reaches,
}
import ./leaders { Leader, Leaders }
import ./nearness { Tolerance, Versions, fit, fits, limit_for }
import ./palletprint { decode }
import ./pattern { Nearness, Pattern, Symmetry }
import ./reading { read_accepted }
import ./record { header_bytes }

// Returns the id of each record's leader, which is its own if it leads.
pub fn choose_leaders(records: [List<u8>], tolerance: Int) -> List<Size> {
  proved require every bytes in records { decode(bytes) succeeds }

  spec held = records.map(bytes => decode(bytes))

  claim are_all_placed(held, tolerance, result)

  all_ids: List<Size> = List.filled_by(records.size, id => id)

  // Nothing is within a negative tolerance, so every pattern leads.
  if tolerance < 0 { return all_ids }

  var chosen = copy all_ids
  prove every i in 0..held.size {
    every j in 0..held.size {
      if are_comparable(held[i], held[j]) { header_bytes(records[i]) == header_bytes(records[j]) }
    }
  } by {
    reading.comparable_records_share_header(records[i], records[j])
  }

  // Only patterns with the same header can be near. Taking them together keeps their leaders in the
  // processor's cache.
  by_header = all_ids.group_by(id => header_bytes(records[id]))
  for header, ids in by_header {
    invariant chosen.size == held.size
    invariant every id in 0..held.size {
      if _rest.has(header_bytes(records[id])) {
        chosen[id] == id
      } else {
        is_placed(held, tolerance, chosen, id)
      }
    }

    prove ids == all_ids.filter(id => header_bytes(records[id]) == header)
    prove every id in 0..held.size { ids.has(id) == (header_bytes(records[id]) == header) }
    prove every id in ids { id < held.size and chosen[id] == id }
    prove every i in 0..ids.size {
      every j in 0..i { ids[j] < ids[i] }
    }

    spec before = chosen
    if ids.size >= 2 { choose_among(records, ids, tolerance, edit chosen) }
    prove every id in ids { is_placed(held, tolerance, chosen, id) }

    // The other patterns can't be near these, so their places still hold.
    prove every id in 0..held.size {
      if not ids.has(id) and is_placed(held, tolerance, before, id) {
        is_placed(held, tolerance, chosen, id)
      }
    } by {
      place_stays(held, tolerance, before, chosen, id)
    }
  }

  chosen
}

// Chooses the leaders of the records that share one header. Each starts as its own leader.
fn choose_among(records: [List<u8>], ids: [Size], tolerance: Tolerance, edit chosen: List<Size>) {
  proved require every bytes in records { decode(bytes) succeeds }

  spec held = records.map(bytes => decode(bytes))

  proved require chosen.size == held.size
    and every id in ids { id < records.size and chosen[id] == id }
  proved require every i in 0..ids.size {
    every j in 0..i { ids[j] < ids[i] }
  }

  proved require every id in ids {
    every other in 0..held.size {
      if are_comparable(held[id], held[other]) { ids.has(other) }
    }
  }

  claim chosen.size == held.size
  claim every id in ids { is_placed(held, tolerance, chosen, id) }
  claim every id in 0..held.size { ids.has(id) or chosen[id] == (old chosen)[id] }

  var leaders = Leaders.new()
  for index, id in ids {
    invariant every other in 0..held.size {
      ids[..index].has(other) or chosen[other] == (old chosen)[other]
    }

    invariant every leader in leaders.all {
      chosen[leader.id] == leader.id and ids[..index].has(leader.id)
    }

    invariant every i in 0..index {
      if chosen[ids[i]] == ids[i] {
        any leader in leaders.all { leader.id == ids[i] }
      }
    }

    (frame, stored) = read_accepted(records[id])
    versions = Versions.new(frame, stored)
    prove every other in 0..id {
      if chosen[other] == other and are_comparable(held[id], held[other]) {
        any leader in leaders.all { leader.id == other }
      }
    }

    if nearest(versions, leaders, tolerance, proof_only(held), proof_only(id)) is some(leader) {
      chosen[id] = leader
      proof nearest_leader_places(held, tolerance, chosen, id, leaders.all)
    } else {
      layout = versions.layouts[Int(Symmetry.unchanged)]
      leaders.add(Leader { id, layout }, limit_for(frame, tolerance))
    }
  }
}

// Whether each leader has the layout of its pattern.
spec fn are_shown(held: [Pattern], leaders: [Leader]) -> Bool {
  every leader in leaders {
    leader.id < held.size and leader.layout.shows(held[leader.id], :unchanged)
  }
}

// Returns the greatest distance at which a leader would beat the best so far, which is at `least`.
// Only a lower leader wins a tie, so any other has to be nearer. It's -1 if none would do.
// Passing it just the leader's id made dense libraries about 4% slower to group.
fn distance_to_win(leader: Leader, best: Size?, least: Tolerance) -> Int {
  if best is some(winner) and leader.id >= winner { least - 1 } else { least }
}

// Whether the winner is a leader that's within the tolerance of a pattern, and no leader beats it.
spec fn is_nearest(
  held: [Pattern],
  tolerance: Int,
  id: Size,
  leaders: [Leader],
  winner: Size,
) -> Bool {
  require id < held.size, are_shown(held, leaders)

  any leader in leaders { leader.id == winner } and any way: Nearness {
    is_best(held[id], held[winner], way)
      and 0 <= way.distance <= tolerance
      and every other in leaders {
        not are_within(held[id], held[other.id], distance_to_win(other, winner, way.distance))
      }
  }
}

// Returns the id of the nearest leader that's within the tolerance, or of the lowest if they tie.
fn nearest(
  versions: Versions,
  leaders: Leaders,
  tolerance: Tolerance,
  held: ProofOnly<List<Pattern>>,
  id: ProofOnly<Size>,
) -> Size? {
  proved require id < held.size and versions.are_of(held[id]) and are_shown(held, leaders.all)

  claim if result is some(winner) {
    is_nearest(held, tolerance, id, leaders.all, winner)
  } else {
    every other in leaders.all { not are_within(held[id], held[other.id], tolerance) }
  }

  var best: Size? = none, least: Tolerance = tolerance
  for turn, symmetry in Symmetry.all {
    // The best so far really is that near, and no symmetry so far has let another beat it.
    invariant winner_is_reached(versions, leaders.all, tolerance, best, least)
    invariant every leader in leaders.all {
      every earlier in 0..turn {
        cannot_win(versions, Symmetry.all[earlier], leader, best, least)
      }
    }

    version = versions.layouts[Int(symmetry)]
    candidates = leaders.candidates(version, limit_for(version.frame, least))
    for at, index in candidates {
      invariant every leader in leaders.all {
        every earlier in 0..turn {
          cannot_win(versions, Symmetry.all[earlier], leader, best, least)
        }
      }

      invariant every other, leader in leaders.all {
        candidates[at..].has(other) or cannot_win(versions, symmetry, leader, best, least)
      }

      leader = leaders.all[index]
      needed = Tolerance.of(distance_to_win(leader, best, least)) else continue
      limit = limit_for(leader.layout.frame, needed)
      found = fit(version, symmetry, leader.layout, limit) else continue
      (best, least) = (leader.id, found.distance)
    }
  }

  proof winner_has_best_way(versions, leaders.all, tolerance, held, id, best, least)

  best
}

// Lists the ids that have each leader, and leaves out the leaders that nobody joined.
pub fn gather(chosen: [Size]) -> List<List<Size>> {
  proved require every leader in chosen { leader < chosen.size }

  claim lists_groups(chosen, result)

  var groups = List.filled(chosen.size, List<Size>())
  for id, leader in chosen {
    invariant every other in 0..chosen.size {
      groups[other] == range_list(0, id).filter(each => chosen[each] == other)
    }

    groups[leader].push(id)
  }

  proof small_groups_drop_out(
    groups,
    range_list(0, chosen.size).map(leader => members_of(chosen, leader)),
  )
  groups.retain(group => group.size >= 2)
  groups
}
