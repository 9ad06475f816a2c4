import palletprint { Pattern, canonical }
import ./model
import ./samples { Sketch, across, along, size, small }

test "the four versions of a pattern, worked by hand" {
  version = each(
    small([along(0, 0), across(4, 1)]),
    small([along(5, 0), across(2, 1)]),
    small([along(0, 3), across(4, 1)]),
    small([along(5, 3), across(2, 1)]),
  )

  expect canonical(version) == small([along(0, 0), across(4, 1)])
}

test "a tie between first cartons is settled by the later ones" {
  expect canonical(small([along(0, 0), along(5, 0), along(4, 2)]))
    == small([along(0, 0), along(5, 0), along(1, 2)])
}

test "a carton's longer side becomes its length" {
  wide = Pattern { ..small([across(0, 0), along(3, 0)]), carton: size(2, 3) }
  expect canonical(wide) == small([along(0, 0), across(3, 0)])
}

test "a square carton is always lengthwise" {
  square = Pattern { ..small([across(0, 0)]), carton: size(2, 2) }
  expect canonical(square).placements == [along(0, 0)]
}

test "an illegal pattern has no canonical form" {
  expect canonical(small([along(6, 0)])) fails :off_pallet(0)
  expect canonical(small([along(0, 0), along(1, 1)])) fails :overlap(_)
}

test "every description of a pattern has the model's canonical form" (sketch: Sketch) {
  pattern = sketch.legal()
  expected = model.canonical(pattern)
  for version in model.four_versions(pattern) {
    expect canonical(version) == expected
    expect canonical(model.renamed(version)) == expected
    expect canonical(Pattern { ..version, placements: version.placements.reversed() }) == expected
  }
}
