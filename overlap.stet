// Finds overlapping cartons in one sweep across the pallet, without comparing every pair.

import ./codes { Code, Frame, x_of, y_of }
import ./pattern { Cell }

// Returns a cell that two cartons cover, if there is one. The codes have to be sorted, and their
// cartons on the pallet.
pub simd fn find(frame: Frame, sorted: [Code]) -> Cell? {
  // For each x, the y at which the cartons so far end. A carton starts no earlier than they did, so
  // it overlaps one of them exactly if it starts before that.
  var skyline = List.filled(frame.pallet.length, u16(0))
  for code in sorted {
    left = x_of(code)
    right = left + frame.x_span(code)
    y = y_of(code)
    if highest(skyline[left..right]) > y {
      for x in left..right {
        if skyline[x] > y { return Cell { x, y } }
      }
    }

    skyline[left..right].fill(u16(y + frame.y_span(code)))
  }

  none
}

// This has no early exit, so that it's vectorized.
inline fn highest(heights: [u16]) -> u16 {
  var top = u16(0)
  for height in heights { top = max(top, height) }
  top
}
