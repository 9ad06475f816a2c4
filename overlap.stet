// Finds overlapping cartons in one sweep across the pallet, without comparing every pair.

import ./codes { Code, Frame, x_of, y_of }
import ./meaning { is_covered_twice, none_overlap }
import ./pattern { Cell }

// Returns a cell that two cartons cover, if there is one.
pub simd fn find(frame: Frame, sorted: [Code]) -> Cell? {
  proved require frame.holds(sorted) and sorted.sorted((a, b) => a < b)

  spec cartons = frame.footprints(sorted)

  claim (result is none) == none_overlap(cartons)
  claim if result is some(cell) { is_covered_twice(cartons, cell) }

  // For each x, the y at which the cartons so far end. A carton starts no earlier than they did, so
  // it overlaps one of them exactly if it starts before that.
  var skyline = List.filled(frame.pallet.length, u16(0))
  for index, code in sorted {
    // No carton so far ends above the skyline, and each height is where one of them ends.
    invariant every i in 0..index {
      every x in cartons[i].x_start..cartons[i].x_end { cartons[i].y_end <= skyline[x] }
    }

    invariant every x in 0..skyline.size {
      skyline[x] == 0 or any i in 0..index {
        cartons[i].x_start <= x < cartons[i].x_end and cartons[i].y_end == skyline[x]
      }
    }

    left = x_of(code)
    right = left + frame.x_span(code)
    y = y_of(code)
    if highest(skyline[left..right]) > y {
      for x in left..right {
        if skyline[x] > y { return Cell { x, y } }
      }
    }

    skyline[left..right].fill(u16(y + frame.y_span(code)))
  }

  none
}

// This has no early exit, so that it's vectorized.
inline fn highest(heights: [u16]) -> u16 {
  claim every height in heights { height <= result }

  var top = u16(0)
  for height in heights { top = max(top, height) }
  top
}
