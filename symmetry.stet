// Picks the canonical form of a layer. Each symmetry gives a sorted list of codes, its image, and
// the canonical one is the image that would come first in a dictionary.

import ./codes { Code, Frame, x_of, x_step, y_of, y_step }
import ./pattern { Symmetry }

// Returns the canonical image. The codes have to be sorted.
pub fn least_image(frame: Frame, sorted: [Code]) -> List<Code> {
  claim if frame.holds(sorted) { frame.holds(result) and result.size == sorted.size }

  var least = copy sorted
  keep_lesser(edit least, image(frame, sorted, :end_for_end))
  keep_lesser(edit least, image(frame, sorted, :side_to_side))
  keep_lesser(edit least, image(frame, sorted, :half_turn))
  least
}

// Whether the codes are their own canonical image, on the same conditions.
pub fn is_least(frame: Frame, sorted: [Code]) -> Bool { least_image(frame, sorted) == sorted }

fn keep_lesser(edit least: List<Code>, take other: List<Code>) {
  if other < least { least = other }
}

fn image(frame: Frame, codes: [Code], symmetry: Symmetry) -> List<Code> {
  claim if frame.holds(codes) { frame.holds(result) and result.size == codes.size }

  var moved = codes.map(code => mirror(frame, code, symmetry))
  moved.sort()
  moved
}

// Returns the code of the carton that a symmetry turns this one into.
fn mirror(frame: Frame, code: Code, symmetry: Symmetry) -> Code {
  var x = x_of(code), y = y_of(code)
  if symmetry.reverses_x { x = frame.pallet.length - frame.x_span(code) - x }
  if symmetry.reverses_y { y = frame.pallet.width - frame.y_span(code) - y }
  y * y_step + x * x_step + code % x_step
}
