// What nearness means, in the words that the package's claims use. It knows nothing of layouts, and
// calls none of the code that it judges.

part proofs/distance

import ./margins { Move, all_slid, are_one_layer, leads_to }
import ./meaning { Footprint, all_moved, are_alike, footprints, is_legal, is_short }
import ./pattern { Match, Nearness, Pattern, Slide, Symmetry }

// Whether two cartons have one shape, and the slide brings the first within `error` of the second.
pub spec fn is_close(a: Footprint, b: Footprint, slide: Slide, error: Int) -> Bool {
  a.x_end - a.x_start == b.x_end - b.x_start
    and a.y_end - a.y_start == b.y_end - b.y_start
    and -error <= a.x_start + slide.x - b.x_start <= error
    and -error <= a.y_start + slide.y - b.y_start <= error
}

// For each carton of one layer, the index of its partner in another.
pub spec data Pairing { partners: List<Int> }

// Whether each carton is close to a partner of its own, and none is left over.
pub spec fn is_pairing(
  a: [Footprint],
  b: [Footprint],
  partners: [Int],
  slide: Slide,
  error: Int,
) -> Bool {
  a.size == b.size
    and partners.size == a.size
    and every i in 0..a.size {
      0 <= partners[i] < b.size and is_close(a[i], b[partners[i]], slide, error)
    }
    and every i in 0..a.size {
      every j in 0..i { partners[i] != partners[j] }
    }
}

pub spec fn can_pair(a: [Footprint], b: [Footprint], slide: Slide, error: Int) -> Bool {
  any pairing: Pairing { is_pairing(a, b, pairing.partners, slide, error) }
}

// Like `can_pair`, but it doesn't say that the partners differ. If the cartons are spaced, they do.
pub spec fn all_have_partners(a: [Footprint], b: [Footprint], slide: Slide, error: Int) -> Bool {
  a.size == b.size and every carton in a {
    any partner in b { is_close(carton, partner, slide, error) }
  }
}

// Whether every two cartons start at least `side` apart, in x or in y.
pub spec fn are_spaced(cartons: [Footprint], side: Int) -> Bool {
  every i in 0..cartons.size {
    every j in 0..i { start_apart(cartons[i], cartons[j], side) }
  }
}

spec fn start_apart(a: Footprint, b: Footprint, side: Int) -> Bool {
  not (-side < a.x_start - b.x_start < side and -side < a.y_start - b.y_start < side)
}

pub spec fn shorter_side(pattern: Pattern) -> Int {
  min(pattern.carton.length, pattern.carton.width)
}

// Whether they have the same pallet, carton and number of cartons.
pub spec fn are_comparable(a: Pattern, b: Pattern) -> Bool {
  a.pallet == b.pallet
    and (a.carton == b.carton
      or a.carton.length == b.carton.width and a.carton.width == b.carton.length)
    and a.placements.size == b.placements.size
}

// Whether this symmetry and slide bring each carton of `a` within this distance of its own partner
// in `b`, and the distance is small enough to count as near.
pub spec fn reaches(a: Pattern, b: Pattern, way: Nearness) -> Bool {
  are_comparable(a, b)
    and 0 <= 4 * way.distance < shorter_side(a)
    and can_pair(
      all_moved(a.pallet, footprints(a), way.symmetry),
      footprints(b),
      way.slide,
      way.distance,
    )
}

pub spec fn are_near(a: Pattern, b: Pattern) -> Bool {
  any way: Nearness { reaches(a, b, way) }
}

// Whether the patterns are near, at a distance of at most the tolerance.
pub spec fn are_within(a: Pattern, b: Pattern, tolerance: Int) -> Bool {
  any way: Nearness { reaches(a, b, way) and way.distance <= tolerance }
}

pub spec fn slide_length(slide: Slide) -> Int { max(slide.x, -slide.x) + max(slide.y, -slide.y) }

pub spec fn symmetry_order(symmetry: Symmetry) -> Int {
  match symmetry {
    :unchanged => 0
    :end_for_end => 1
    :side_to_side => 2
    :half_turn => 3
  }
}

// The lesser distance wins, then the shorter slide, and then the earlier symmetry.
pub spec fn is_better(a: Nearness, b: Nearness) -> Bool {
  if a.distance != b.distance { return a.distance < b.distance }
  if slide_length(a.slide) != slide_length(b.slide) {
    return slide_length(a.slide) < slide_length(b.slide)
  }

  symmetry_order(a.symmetry) < symmetry_order(b.symmetry)
}

// Whether this way reaches `b` from `a`, and is better than every other that does.
pub spec fn is_best(a: Pattern, b: Pattern, way: Nearness) -> Bool {
  reaches(a, b, way) and every other: Nearness {
    if reaches(a, b, other) { other == way or is_better(way, other) }
  }
}

// Matches are listed by distance, then by length of slide, then by id.
pub spec fn ranks_before(a: Match, b: Match) -> Bool {
  (first, second) = (a.nearness, b.nearness)
  if first.distance != second.distance { return first.distance < second.distance }
  if slide_length(first.slide) != slide_length(second.slide) {
    return slide_length(first.slide) < slide_length(second.slide)
  }

  a.id < b.id
}

// Whether these are all the patterns in `held` that are within the tolerance, each once and with
// its best way, and in order.
pub spec fn lists_matches(
  held: [Pattern],
  pattern: Pattern,
  tolerance: Int,
  matches: [Match],
) -> Bool {
  every found in matches {
    found.id < held.size
      and found.nearness.distance <= tolerance
      and is_best(pattern, held[found.id], found.nearness)
  }
    and every id, other in held {
      if are_within(pattern, other, tolerance) {
        any found in matches { found.id == id }
      }
    }
    and every i in 0..matches.size {
      every j in 0..i {
        matches[j].id != matches[i].id and ranks_before(matches[j], matches[i])
      }
    }
}

// Whether a pattern leads, or has joined a leader, as the rule says. `chosen` has the leader of
// each pattern in `held`, which is itself if it leads.
pub spec fn is_placed(held: [Pattern], tolerance: Int, chosen: [Size], id: Int) -> Bool {
  require 0 <= id < held.size, chosen.size == held.size

  leader = chosen[id]
  if leader == id {
    every other in 0..id {
      chosen[other] != other or not are_within(held[id], held[other], tolerance)
    }
  } else {
    leader < id and chosen[leader] == leader and any way: Nearness {
      is_best(held[id], held[leader], way) and way.distance <= tolerance and every other in 0..id {
        // No leader so far is nearer, and no lower one is as near.
        chosen[other] != other
          or not are_within(held[id], held[other], way.distance - Int(other >= leader))
      }
    }
  }
}

pub spec fn are_all_placed(held: [Pattern], tolerance: Int, chosen: [Size]) -> Bool {
  chosen.size == held.size and every id in 0..held.size { is_placed(held, tolerance, chosen, id) }
}

pub spec fn members_of(chosen: [Size], leader: Int) -> [Int] {
  range_list(0, chosen.size).filter(id => chosen[id] == leader)
}

// Whether these are the groups of two or more, in order of their leaders, each lowest id first.
pub spec fn lists_groups(chosen: [Size], groups: [List<Size>]) -> Bool {
  groups == range_list(0, chosen.size)
    .map(leader => members_of(chosen, leader))
    .filter(group => group.size >= 2)
}
