// A layer has exactly one canonical version.

part of symmetry

spec fn code_of(carton: meaning.Footprint) -> Int {
  is_turned = carton.x_end - carton.x_start < carton.y_end - carton.y_start
  carton.y_start * y_step + carton.x_start * x_step + Int(is_turned)
}

// The same cartons, in any order, have one tidy list of codes.
proof fn one_tidy_list(frame: Frame, a: [Code], b: [Code]) {
  require is_tidy(frame, a),
    is_tidy(frame, b),
    is_permutation(frame.footprints(a), frame.footprints(b))

  claim a == b

  prove frame.footprints(a).map(code_of) == a
  prove frame.footprints(b).map(code_of) == b

  permutation_map(frame.footprints(a), frame.footprints(b), code_of)
  permutation_sorted(a, b, (x, y) => x < y)
}

proof fn one_image(frame: Frame, codes: [Code], symmetry: Symmetry, a: [Code], b: [Code]) {
  require is_image(frame, codes, symmetry, a)

  claim if is_image(frame, codes, symmetry, b) { a == b }

  if is_image(frame, codes, symmetry, b) { one_tidy_list(frame, a, b) }
}

proof fn least_of_four_is_canonical(
  frame: Frame,
  codes: [Code],
  ends: [Code],
  sides: [Code],
  turned: [Code],
  least: [Code],
) {
  require is_tidy(frame, codes)
  require is_image(frame, codes, :end_for_end, ends)
  require is_image(frame, codes, :side_to_side, sides)
  require is_image(frame, codes, :half_turn, turned)
  require least == codes or least == ends or least == sides or least == turned
  require not (codes < least or ends < least or sides < least or turned < least)

  claim is_canonical(frame, least) and is_version(frame, codes, least)

  prove all_moved(frame.pallet, frame.footprints(codes), :unchanged) == frame.footprints(codes)
  prove every other: List<Code> {
    if is_tidy(frame, other) and is_version(frame, least, other) {
      other == codes or other == ends or other == sides or other == turned
    }
  } by {
    meaning.versions_chain(
      frame.pallet,
      frame.footprints(codes),
      frame.footprints(least),
      frame.footprints(other),
    )
    one_image(frame, codes, :unchanged, codes, other)
    one_image(frame, codes, :end_for_end, ends, other)
    one_image(frame, codes, :side_to_side, sides, other)
    one_image(frame, codes, :half_turn, turned, other)
  }
}

pub proof fn one_canonical_version(frame: Frame, a: [Code], b: [Code]) {
  require is_version(frame, a, b)

  claim if is_canonical(frame, a) and is_canonical(frame, b) { a == b }

  meaning.versions_swap(frame.pallet, frame.footprints(a), frame.footprints(b))
}
