import palletprint { Cell, Pattern, is_same, validate }
import ./model
import ./samples { Sketch, across, along, library_of, size, small }

test "cartons may touch each other and the pallet's edges" {
  expect validate(small([along(0, 0), along(3, 0), across(6, 0), along(5, 3)])) succeeds
  expect validate(small([])) succeeds
}

test "a carton that leaves the pallet by one cell is refused" {
  stray = each(along(-1, 2), along(3, -1), along(6, 0), along(0, 4), across(7, 0), across(0, 3))
  expect validate(small([along(0, 0), stray])) fails :off_pallet(1)
}

test "a position at the end of Int's range is refused" {
  far = each(Int.min_value(), Int.max_value(), 1 << 16)
  expect validate(small([each(along(far, 0), across(0, far))])) fails :off_pallet(0)
}

test "cartons that share a cell are refused" {
  expect validate(small([along(0, 0), along(2, 1)])) fails :overlap(Cell { x: 2, y: 1 })
  expect validate(small([along(4, 2), along(4, 2)])) fails :overlap(Cell { x: 4, y: 2 })
}

test "cartons that cross are refused, though neither has a corner in the other" {
  cross = Pattern {
    pallet: size(5, 5),
    carton: size(5, 1),
    placements: [along(0, 2), across(2, 0)],
  }

  expect validate(cross) fails :overlap(Cell { x: 2, y: 2 })
}

test "a stray carton is named before an overlap, and the first pattern before the second" {
  a = small([along(0, 0), along(2, 1)])
  b = small(a.placements + [along(6, 0)])
  expect library_of([]).find(b) fails :off_pallet(2)
  expect is_same(a, b) fails :overlap(Cell { x: 2, y: 1 })
  expect is_same(b, a) fails :off_pallet(2)
}

fn expect_same_verdict_as_model(pattern: Pattern) {
  validate(pattern) catch problem {
    first_stray = pattern.placements.find_where(each => not model.is_on_pallet(pattern, each))
    match problem {
      :off_pallet(index) => expect first_stray == index
      :overlap(cell) => expect first_stray is none and model.cartons_over(pattern, cell) >= 2
    }

    return
  }

  expect model.is_legal(pattern)
}

test "a pattern is refused when the model refuses it, and for a true reason" (sketch: Sketch) {
  raw = sketch.raw()
  expect_same_verdict_as_model(raw)

  // Most sketches have a stray carton, which would hide their overlaps.
  legal = sketch.legal()
  for extra in raw.placements {
    expect_same_verdict_as_model(Pattern { ..legal, placements: legal.placements + [extra] })
  }
}
