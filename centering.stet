// Slides a layer to the middle of its pallet.
//
// If a layer leaves an odd number of cells free, one margin gets the spare cell. Giving it to the
// far margin of the layer as it was drawn would give that layer and its flip different records. So
// the spare cell is cut off the pallet, and the canonical form is picked on what's left, where
// every flip of the layer is exactly in the middle.

part proofs/centering

import ./codes { Code, Frame, x_of, x_step, y_of, y_step }
import ./margins { Move, all_slid, are_one_layer, is_centered, is_outline, leads_to, outline }
import ./meaning { Footprint, all_moved, none_overlap }
import ./pattern { Rectangle, Slide, Symmetry }
import ./symmetry { is_canonical, is_tidy }

// How many cells lie between a layer and an edge of its pallet.
type Margin = Int where 0 <= it <= 65_535

// The margins at a pallet's two ends, or at its two sides. The near one is at 0.
data Margins { near: Margin, far: Margin }

// The slide that evens them, and leaves any spare cell in the far one.
fn Margins.slide(self) -> Int { (@near + @far) / 2 - @near }

fn Margins.spare(self) -> Int { (@near + @far) % 2 }

// Whether the layer is centered, and no other way to flip and center it comes before this one.
pub spec fn is_first_centered(frame: Frame, codes: [Code]) -> Bool {
  is_tidy(frame, codes)
    and is_centered(frame.pallet, frame.footprints(codes))
    and every other: List<Code> {
      if is_tidy(frame, other)
          and is_centered(frame.pallet, frame.footprints(other))
          and are_one_layer(frame.pallet, frame.footprints(codes), frame.footprints(other)) {
        not (other < codes)
      }
    }
}

// Returns the canonical codes of the layer, centered.
pub fn center(frame: Frame, sorted: [Code]) -> List<Code> {
  proved require is_tidy(frame, sorted) and none_overlap(frame.footprints(sorted))

  claim is_first_centered(frame, result)
  claim are_one_layer(frame.pallet, frame.footprints(sorted), frame.footprints(result))

  if sorted.is_empty() { return [] }

  (ends, sides) = margins_of(frame, sorted)
  pallet = Rectangle {
    length: frame.pallet.length - ends.spare(),
    width: frame.pallet.width - sides.spare(),
  }

  trimmed = Frame { ..frame, pallet }
  slide = Slide { x: ends.slide(), y: sides.slide() }
  slid = slide_all(trimmed, sorted, slide)
  proof slid_codes_are_tidy(frame, trimmed, sorted, slide, slid)
  least = symmetry.least_image(trimmed, slid)
  proof margins.outline_slides(frame.footprints(sorted), slide)
  proof trimming_keeps_the_layer(frame, trimmed, sorted, slide, slid, least)
  proof least_on_trimmed_is_first(frame, trimmed, least)
  least
}

// Returns the margins at the pallet's ends, and those at its sides.
fn margins_of(frame: Frame, codes: [Code]) -> (Margins, Margins) {
  proved require frame.holds(codes) and codes.size > 0

  claim outline(frame.footprints(codes)) == inside(frame.pallet, result.0, result.1)

  Rectangle { length, width } = frame.pallet
  var ends = Margins { near: length, far: length }, sides = Margins { near: width, far: width }
  for index, code in codes {
    invariant inside(frame.pallet, ends, sides)
      == if index == 0 {
        Footprint { x_start: length, x_end: 0, y_start: width, y_end: 0 }
      } else {
        outline(frame.footprints(codes)[..index])
      }

    ends.near = min(ends.near, x_of(code))
    ends.far = min(ends.far, length - x_of(code) - frame.x_span(code))
    sides.near = min(sides.near, y_of(code))
    sides.far = min(sides.far, width - y_of(code) - frame.y_span(code))
  }

  (ends, sides)
}

fn slide_all(frame: Frame, codes: [Code], slide: Slide) -> List<Code> {
  proved require every code in codes { frame.footprint(code).slid(slide).is_inside(frame.pallet) }

  claim result.size == codes.size
    and every i in 0..codes.size { result[i] == codes[i] + slide.y * y_step + slide.x * x_step }

  claim frame.footprints(result) == all_slid(frame.footprints(codes), slide)

  codes.map(code => slide_one(frame, code, slide))
}

fn slide_one(frame: Frame, code: Code, slide: Slide) -> Code {
  proved require frame.footprint(code).slid(slide).is_inside(frame.pallet)

  claim frame.footprint(result) == frame.footprint(code).slid(slide)

  code + slide.y * y_step + slide.x * x_step
}
