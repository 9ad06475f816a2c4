// Picks the canonical form of a layer. Each symmetry gives a sorted list of codes, its image, and
// the canonical one is the image that would come first in a dictionary.

part proofs/symmetry

import ./codes { Code, Frame, is_crosswise, x_of, x_step, y_of, y_step }
import ./meaning { all_moved, are_versions }
import ./pattern { Symmetry }

// Whether the codes are those of cartons on the pallet, in order, and few enough for a record.
pub spec fn is_tidy(frame: Frame, codes: [Code]) -> Bool {
  frame.holds(codes) and codes.sorted((a, b) => a < b) and codes.size <= frame.max_cartons()
}

pub spec fn is_version(frame: Frame, a: [Code], b: [Code]) -> Bool {
  are_versions(frame.pallet, frame.footprints(a), frame.footprints(b))
}

spec fn is_image(frame: Frame, codes: [Code], symmetry: Symmetry, image: [Code]) -> Bool {
  is_tidy(frame, image)
    and is_permutation(
      all_moved(frame.pallet, frame.footprints(codes), symmetry),
      frame.footprints(image),
    )
}

// Whether no version of the layer comes before this one.
pub spec fn is_canonical(frame: Frame, codes: [Code]) -> Bool {
  is_tidy(frame, codes) and every other: List<Code> {
    if is_tidy(frame, other) and is_version(frame, codes, other) { not (other < codes) }
  }
}

// Returns the canonical image.
pub fn least_image(frame: Frame, sorted: [Code]) -> List<Code> {
  proved require is_tidy(frame, sorted)

  claim is_canonical(frame, result) and is_version(frame, sorted, result)

  ends = image(frame, sorted, :end_for_end)
  sides = image(frame, sorted, :side_to_side)
  turned = image(frame, sorted, :half_turn)
  spec images = (ends, sides, turned)
  least = lesser(lesser(copy sorted, ends), lesser(sides, turned))
  proof least_of_four_is_canonical(frame, sorted, images.0, images.1, images.2, least)
  least
}

// Whether the codes are their own canonical image.
pub fn is_least(frame: Frame, sorted: [Code]) -> Bool {
  proved require is_tidy(frame, sorted)

  claim result == is_canonical(frame, sorted)

  least = least_image(frame, sorted)
  proof one_canonical_version(frame, sorted, least)
  least == sorted
}

fn lesser(take a: List<Code>, take b: List<Code>) -> List<Code> {
  if b < a { b } else { a }
}

fn image(frame: Frame, codes: [Code], symmetry: Symmetry) -> List<Code> {
  proved require is_tidy(frame, codes)

  claim is_image(frame, codes, symmetry, result)

  var moved = codes.map(code => mirror(frame, code, symmetry))
  prove frame.footprints(moved) == all_moved(frame.pallet, frame.footprints(codes), symmetry)
  spec unsorted = moved
  moved.sort()
  proof permutation_map(unsorted, moved, code => frame.footprint(code))
  moved
}

// Returns the code of the carton that a symmetry turns this one into.
pub fn mirror(frame: Frame, code: Code, symmetry: Symmetry) -> Code {
  proved require frame.is_on_pallet(code)

  claim frame.is_on_pallet(result) and is_crosswise(result) == is_crosswise(code)
  claim frame.footprint(result) == frame.footprint(code).moved(frame.pallet, symmetry)

  var x = x_of(code), y = y_of(code)
  if symmetry.reverses_x { x = frame.pallet.length - frame.x_span(code) - x }
  if symmetry.reverses_y { y = frame.pallet.width - frame.y_span(code) - y }
  y * y_step + x * x_step + code % x_step
}
