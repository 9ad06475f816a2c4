import palletprint { Pattern, compare, encode, is_same }
import ./model
import ./samples {
  Sprawl, across, along, corner, everyday, family, far, gapped, middle, near, pair, size,
}

test "a layer that was only slid is at distance 0, but isn't the same pattern" {
  expect compare(corner, middle) == near(0, :unchanged, 40, 20)
  expect not is_same(corner, middle) and encode(corner) != encode(middle)
}

test "a shorter slide wins over an earlier symmetry" {
  expect compare(corner, far) == near(0, :half_turn, 0, 0)
}

test "the slide shares out the gaps between cartons" {
  expect compare(corner, gapped) == near(3, :unchanged, 3, 0)
  expect compare(gapped, corner) == near(3, :unchanged, -3, 0)
}

test "the slide follows the symmetry, may leave the pallet, and ignores the sides' names" {
  first = everyday([along(0, 0), across(380, 0), along(0, 280)])
  second = everyday([along(810, 10), across(525, 10), along(810, 292)])
  expect compare(first, second) == near(3, :end_for_end, -12, 9)
  expect compare(first, model.renamed(second)) == near(3, :end_for_end, -12, 9)
}

test "four times the distance has to be less than the carton's shorter side" {
  expect compare(pair(380), pair(518)) == near(69, :unchanged, 69, 0)
  expect compare(pair(380), pair(519)) is none
}

test "partners have to lie the same way, unless the carton is square" {
  lengthwise = everyday([along(0, 0)])
  crosswise = everyday([across(0, 0)])
  expect compare(lengthwise, crosswise) is none

  carton = size(300, 300)
  expect compare(Pattern { ..lengthwise, carton }, Pattern { ..crosswise, carton })
    == near(0, :unchanged, 0, 0)
}

test "another count, pallet or carton is never near" {
  other = each(
    everyday(corner.placements[1..]),
    Pattern { ..corner, pallet: size(1200, 1000) },
    Pattern { ..corner, carton: size(379, 280) },
  )

  expect compare(corner, other) is none and compare(other, corner) is none
}

test "a quarter turn isn't tried" {
  row = Pattern { ..pair(380), pallet: size(800, 800) }
  expect compare(row, Pattern { ..row, placements: [across(0, 0), across(0, 380)] }) is none
}

test "two empty layers are at distance 0, if their sizes agree" {
  expect compare(everyday([]), everyday([])) == near(0, :unchanged, 0, 0)
  expect compare(everyday([]), Pattern { ..everyday([]), carton: size(380, 281) }) is none
}

test "a slide may cross the largest pallet" {
  origin = Pattern { pallet: size(65_535, 65_535), carton: size(1, 1), placements: [along(0, 0)] }
  expect compare(origin, Pattern { ..origin, placements: [along(32_767, 32_768)] })
    == near(0, :side_to_side, 32_767, -32_766)
}

test "an illegal pattern is refused as is_same refuses it, even if the sizes differ" {
  expect compare(corner, pair(379)) fails :overlap(_)
  expect compare(pair(379), corner) fails :overlap(_)
  expect compare(pair(821), pair(379)) fails :off_pallet(1)
  expect compare(pair(379), pair(821)) fails :overlap(_)
}

test "comparing matches the model" (seed: u64) {
  patterns = family(seed, 3)
  for a in patterns {
    for b in patterns { expect compare(a, b) == model.compare(a, b) }
  }
}

test "the generated families have full layers at every distance, and some that aren't near" {
  var seen = Set<Int?>()
  for seed in 0..500 {
    [a, b] = family(u64(seed), 2) else panic("two were asked for")
    if a.placements.size >= 4 { seen.add(model.compare(a, b)?.distance) }
  }

  expect seen.has(none)
  for distance in 0..=3 { expect seen.has(distance) }
}

test "the distance doesn't depend on the order, or on how a pattern is described" (seed: u64) {
  [a, b] = family(seed, 2) else panic("two were asked for")
  distance = compare(a, b)?.distance
  for version in model.four_versions(a) {
    relisted = model.renamed(Pattern { ..version, placements: version.placements.reversed() })
    expect compare(relisted, b)?.distance == distance
    expect compare(b, version)?.distance == distance
  }

  is_exact = compare(a, b) is some(found) and found == near(0, found.symmetry, 0, 0)
  expect is_exact == is_same(a, b)
}

test "a pattern of any size is at distance 0 from its versions, with no slide" (sprawl: Sprawl) {
  for version in model.four_versions(sprawl.legal()) {
    found = try compare(sprawl.legal(), version)
    expect found == near(0, found.symmetry, 0, 0)
  }
}
