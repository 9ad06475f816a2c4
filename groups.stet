// Sorts a library's patterns into groups, each of which is near its leader.

import ./layout { Layout }
import ./nearness { Versions }
import ./palletprint { decode, read_accepted }
import ./record { header_of }

type Leader { id: Size, layout: Layout }

// Returns the id of each record's leader, which is its own if it leads.
pub fn choose_leaders(records: [List<u8>], tolerance: Int) -> List<Size> {
  all_ids: List<Size> = List.filled_by(records.size, id => id)
  var chosen = copy all_ids

  // Only patterns with the same header can be near. Taking them together keeps their leaders in the
  // processor's cache.
  for _, ids in all_ids.group_by(id => header_of(records[id])) {
    if ids.size >= 2 { choose_among(records, ids, tolerance, edit chosen) }
  }

  chosen
}

fn choose_among(records: [List<u8>], ids: [Size], tolerance: Int, edit chosen: List<Size>) {
  var leaders = List<Leader>()
  for id in ids {
    (frame, stored) = read_accepted(records[id])
    if nearest(Versions.new(frame, stored), leaders, tolerance) is some(leader) {
      chosen[id] = leader
    } else {
      leaders.push(Leader { id, layout: Layout.new(frame, stored, :unchanged) })
    }
  }
}

// Returns the id of the nearest leader that's within the tolerance, or of the first if they tie.
fn nearest(versions: Versions, leaders: [Leader], tolerance: Int) -> Size? {
  var best: Size? = none, limit = tolerance
  for leader in leaders {
    found = versions.nearness_to(leader.layout, limit) else continue
    best = leader.id
    limit = found.distance - 1
  }

  best
}

// Lists the ids that have each leader, and leaves out the leaders that nobody joined.
pub fn gather(chosen: [Size]) -> List<List<Size>> {
  var groups = List.filled(chosen.size, List<Size>())
  for id, leader in chosen { groups[leader].push(id) }
  groups.retain(group => group.size >= 2)
  groups
}
