// Sorts a library's patterns into groups, each of which is near its leader.

import ./codes { Frame }
import ./layout { Layout }
import ./nearness { Versions }
import ./palletprint { read_record }

type Leader { id: Size, layout: Layout }

// Returns the id of each record's leader, which is its own if it leads.
pub fn choose_leaders(records: [List<u8>], tolerance: Int) -> List<Size> {
  // Only patterns with the same sizes and count can be near, so no others are compared.
  var leaders = Map<(Frame, Size), List<Leader>>(), chosen = List<Size>()
  for id, bytes in records {
    (frame, stored) = read_record(bytes) catch _ { never }
    edit candidates = leaders.get_or_insert((frame, stored.size), [])
    if nearest(Versions.new(frame, stored), candidates, tolerance) is some(leader) {
      chosen.push(leader)
    } else {
      candidates.push(Leader { id, layout: Layout.new(frame, stored, :unchanged) })
      chosen.push(id)
    }
  }

  chosen
}

// Returns the id of the nearest leader that's within the tolerance, or of the first if they tie.
fn nearest(versions: Versions, leaders: [Leader], tolerance: Int) -> Size? {
  var best: Size? = none, limit = tolerance
  for leader in leaders {
    found = versions.nearness_to(leader.layout, limit) else continue
    best = leader.id
    limit = found.distance - 1
  }

  best
}

// Lists the ids that have each leader, and leaves out the leaders that nobody joined.
pub fn gather(chosen: [Size]) -> List<List<Size>> {
  var groups = List.filled(chosen.size, List<Size>())
  for id, leader in chosen { groups[leader].push(id) }
  groups.retain(group => group.size >= 2)
  groups
}
