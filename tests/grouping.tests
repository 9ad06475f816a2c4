import palletprint { Library, Pattern, compare, decode, is_same }
import ./model
import ./samples {
  across, along, corner, everyday, family, far, gapped, key_from, library_of, middle, near, pair,
  size, two_families,
}

fn pairs(xs: [Int]) -> Library { library_of(xs.map(pair)) }

test "each pattern joins the nearest leader so far" {
  library = pairs([380, 388, 396, 390, 420, 386])
  expect library.group(5) == [[0, 1, 5], [2, 3]]
  expect library.group(1) == [[1, 3, 5]]
  expect library.group(each(0, -1, Int.min_value())) == []
  expect library.group(each(20, Int.max_value())) == [[0, 1, 2, 3, 4, 5]]
}

test "a pattern that's as near to two leaders joins the lower" {
  expect pairs(each([380, 396, 388], [396, 380, 388])).group(4) == [[0, 2]]
}

test "a length of slide doesn't settle a tie between leaders" {
  // The last is at distance 4 from both, and needs a shorter slide to reach the second.
  slid = everyday([along(100, 100), along(480, 100)])
  expect library_of([slid, pair(396), pair(388)]).group(4) == [[0, 2]]
}

test "no tolerance groups patterns that aren't near" {
  expect pairs([380, 519]).group(Int.max_value()) == []
}

test "groups are in order of their leaders, whatever their sizes and whenever they're joined" {
  wider = [pair(380), pair(382)].map(each => Pattern { ..each, pallet: size(1200, 1000) })
  library = library_of([pair(600), corner, wider[0], pair(380), wider[1], pair(382), middle])
  expect library.group(1) == [[1, 6], [2, 4], [3, 5]]
}

test "a negative tolerance doesn't even group layers that were only slid" {
  expect library_of([corner, middle]).group(0) == [[0, 1]]
  expect library_of([corner, middle]).group(-1) == []
}

test "a layer and its quarter turn, pallet and all, have nothing to do with each other" {
  layer = everyday([along(0, 0)])
  turned = Pattern { ..everyday([across(0, 0)]), pallet: size(800, 1200) }
  expect not is_same(layer, turned) and compare(layer, turned) is none

  var library = library_of([])
  expect library.add(layer) == :added(0)
  expect library.add(turned) == :added(1)
  expect library.group(1000) == []
}

test "two members of a group needn't be within the tolerance of each other" {
  library = pairs([388, 380, 396])
  expect library.group(4) == [[0, 1, 2]]
  expect library.group(3) == []
  expect compare(pair(380), pair(396)) == near(8, :unchanged, 8, 0)
}

test "empty layers are merged if their cartons are the same size, and otherwise aren't grouped" {
  var library = library_of([])
  expect library.add(Pattern { ..everyday([]), carton: size(380, 280) }) == :added(0)
  expect library.add(Pattern { ..everyday([]), carton: size(280, 380) }) == :duplicate(0)
  expect library.add(Pattern { ..everyday([]), carton: size(380, 281) }) == :added(1)
  expect library.group(1000) == []
}

test "cartons at opposite corners of the largest pallet are grouped by how they lie" {
  others = [
    along(65_526, 65_527),
    across(65_527, 65_526),
    along(65_524, 65_527),
    across(65_527, 65_524),
    along(65_523, 65_527),
  ]

  library = library_of(others.map(other => {
    Pattern { pallet: size(65_535, 65_535), carton: size(9, 8), placements: [along(0, 0), other] }
  }))

  expect library.records.size == 5 and library.group(0) == []
  expect library.group(each(1, 1000)) == [[0, 2], [1, 3]]
}

test "an empty library has no groups" { expect library_of([]).group(5) == [] }

test "near patterns keep their own ids, records and fingerprints" {
  var library = library_of([gapped, middle, corner])
  records = copy library.records
  expect library.group(3) == [[0, 1, 2]] and library.search(far, 3).size == 3
  expect library.records == records and library.add(far) == :duplicate(2)
  for id, record in records {
    expect library.with_fingerprint(key_from(0).fingerprint(record)) == [id]
  }
}

test "grouping matches the model" (seeds: (u64, u64)) {
  library = library_of(two_families(seeds, 6))
  held = library.records.map(record => decode(record))
  for tolerance in [0, 1, 2, 99] {
    expect library.group(tolerance) == model.group(held, tolerance)
  }
}

// Groups a library by its searches, which try every pattern and have no tree of leaders.
fn group_by_searching(library: Library, tolerance: Int) -> List<List<Size>> {
  var groups = Map<Size, List<Size>>()
  for id, record in library.records {
    leaders = library.search(decode(record), tolerance).filter(each => groups.has(each.id))
    leader = leaders.min_by(each => (each.nearness.distance, each.id))?.id else id
    groups.get_or_insert(leader, []).push(id)
  }

  groups.values().filter(members => members.size >= 2)
}

test "no near leader is missed when there are many" (seed: u64) {
  library = library_of(family(seed, 40))
  for tolerance in [0, 1, 2, 99] {
    expect library.group(tolerance) == group_by_searching(library, tolerance)
  }
}
