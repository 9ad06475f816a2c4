// Slides a layer to the middle of its pallet.
//
// If a layer leaves an odd number of cells free, one margin gets the spare cell. Giving it to the
// far margin of the layer as it was drawn would give that layer and its flip different records. So
// the spare cell is cut off the pallet, and the canonical form is picked on what's left, where
// every flip of the layer is exactly in the middle.

import ./codes { Code, Frame, x_of, x_step, y_of, y_step }
import ./pattern { Rectangle }
import ./symmetry

// The margins at a pallet's two ends, or at its two sides. The near one is at 0.
data Margins { near: Int, far: Int }

// The slide that evens them, and leaves any spare cell in the far one.
fn Margins.slide(self) -> Int { (@near + @far) / 2 - @near }

fn Margins.spare(self) -> Int { (@near + @far) % 2 }

// Returns the canonical codes of the layer, centered.
pub fn center(frame: Frame, sorted: [Code]) -> List<Code> {
  proved require symmetry.is_tidy(frame, sorted)

  if sorted.is_empty() { return [] }
  (ends, sides) = margins_of(frame, sorted)
  slid = all_slid_by(sorted, ends.slide(), sides.slide())
  pallet = Rectangle {
    length: frame.pallet.length - ends.spare(),
    width: frame.pallet.width - sides.spare(),
  }

  symmetry.least_image(Frame { ..frame, pallet }, slid)
}

// Returns the margins at the pallet's ends, and those at its sides.
fn margins_of(frame: Frame, codes: [Code]) -> (Margins, Margins) {
  Rectangle { length, width } = frame.pallet
  var ends = Margins { near: length, far: length }, sides = Margins { near: width, far: width }
  for code in codes {
    ends.near = min(ends.near, x_of(code))
    ends.far = min(ends.far, length - x_of(code) - frame.x_span(code))
    sides.near = min(sides.near, y_of(code))
    sides.far = min(sides.far, width - y_of(code) - frame.y_span(code))
  }

  (ends, sides)
}

fn all_slid_by(codes: [Code], x: Int, y: Int) -> List<Code> {
  codes.map(code => code + y * y_step + x * x_step)
}
