// Searches a library's patterns for those that are near a given one.

import ./codes { Frame }
import ./distance { are_within, is_best, lists_matches, ranks_before }
import ./form { legal_codes }
import ./layout { Layout }
import ./meaning { is_legal, is_true_of }
import ./nearness { Versions, rank }
import ./palletprint { decode }
import ./pattern { Illegal, Match, Pattern }
import ./reading { read_accepted }
import ./record { header_bytes, new_header }

// Returns a match for each record that's near the pattern and within the tolerance.
pub fn search(records: [List<u8>], pattern: Pattern, tolerance: Int) -> List<Match> fails Illegal {
  proved require every bytes in records { decode(bytes) succeeds }

  spec held = records.map(bytes => decode(bytes))

  claim succeeds == is_legal(pattern)
  claim if fails problem { is_true_of(problem, pattern) }
  claim if succeeds { lists_matches(held, pattern, tolerance, result) }

  versions = Versions.new(Frame.of(pattern), legal_codes(pattern))
  prove versions.are_of(pattern)
  header = new_header(Frame.of(pattern), u32(pattern.placements.size))
  var matches = List<Match>()
  for id, bytes in records {
    invariant every found in matches {
      found.id < id
        and found.nearness.distance <= tolerance
        and is_best(pattern, held[found.id], found.nearness)
    }

    invariant every earlier in 0..id {
      if are_within(pattern, held[earlier], tolerance) {
        any found in matches { found.id == earlier }
      }
    }

    // They're found in order of id, so none is there twice.
    invariant every i in 0..matches.size {
      every j in 0..i { matches[j].id < matches[i].id }
    }

    // Only a pattern with the same header can be near.
    proof reading.comparable_record_has_header(bytes, pattern, header)
    if header_bytes(bytes) != header { continue }
    (frame, stored) = read_accepted(bytes)
    target = Layout.new(frame, stored, :unchanged)
    prove target.shows(held[id], :unchanged)
    found = versions.nearness_to(target, tolerance) else continue
    matches.push(Match { id, nearness: found })
  }

  sort_matches(edit matches)
  matches
}

fn sort_matches(edit matches: List<Match>) {
  proved require every i in 0..matches.size {
    every j in 0..i { matches[j].id != matches[i].id }
  }

  claim is_permutation(matches, old matches)
  claim every i in 0..matches.size {
    every j in 0..i {
      matches[j].id != matches[i].id and ranks_before(matches[j], matches[i])
    }
  }

  matches.sort_by(each => (rank(each.nearness), each.id))
}
