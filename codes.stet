// Holds each carton as one number, its code, so that a layer is cheap to sort and compare.

import ./meaning { Footprint, all_on_pallet, footprint, footprints, is_true_of, none_overlap }
import ./pattern { Illegal, Pattern, Placement, Rectangle, Side }

// From the top, a code has 16 bits of y, 16 of x, and one that's set if the carton is crosswise. So
// codes sort by y, then by x, and then lengthwise first.
pub type Code = Int where 0 <= it < 1 << 33

pub const x_step = 2
pub const y_step = 1 << 17

pub fn x_of(code: Code) -> Int { code % y_step / x_step }

pub fn y_of(code: Code) -> Int { code / y_step }

pub fn is_crosswise(code: Code) -> Bool { code % x_step == 1 }

// The sizes that give codes their meaning. The carton's longer side counts as its length, and a
// square carton as lengthwise, so that the cells which a carton covers decide its code.
pub data Frame { pallet: Rectangle, carton: Rectangle } where carton.width <= carton.length

pub fn Frame.of(pattern: Pattern) -> Frame {
  Rectangle { length, width } = pattern.carton
  carton = Rectangle { length: max(length, width), width: min(length, width) }
  Frame { pallet: pattern.pallet, carton }
}

// The greatest x at which a carton can start, or 0 if none fits.
pub fn Frame.last_x(self) -> Size { max(@pallet.length - @carton.width, 0) }

// The same for y.
pub fn Frame.last_y(self) -> Size { max(@pallet.width - @carton.width, 0) }

// How many cells the carton covers along the pallet's length.
pub fn Frame.x_span(self, code: Code) -> Side {
  if is_crosswise(code) { @carton.width } else { @carton.length }
}

// How many cells the carton covers across the pallet.
pub fn Frame.y_span(self, code: Code) -> Side {
  if is_crosswise(code) { @carton.length } else { @carton.width }
}

pub fn Frame.is_on_pallet(self, code: Code) -> Bool {
  x_of(code) + @x_span(code) <= @pallet.length and y_of(code) + @y_span(code) <= @pallet.width
}

// Whether the code says crosswise of a square carton, which `from_pattern` never does.
pub fn Frame.is_turned_square(self, code: Code) -> Bool {
  is_crosswise(code) and @carton.length == @carton.width
}

// One for each cell at which a carton can start. A record's count has room for that many.
pub fn Frame.max_cartons(self) -> Int {
  claim result < 1 << 32

  (@last_x() + 1) * (@last_y() + 1)
}

// The cells that a code stands for.
pub spec fn Frame.footprint(self, code: Code) -> Footprint {
  Footprint {
    x_start: x_of(code),
    x_end: x_of(code) + @x_span(code),
    y_start: y_of(code),
    y_end: y_of(code) + @y_span(code),
  }
}

pub spec fn Frame.footprints(self, codes: [Code]) -> [Footprint] {
  codes.map(code => @footprint(code))
}

// Whether each code is one that a carton on the pallet could have.
pub spec fn Frame.holds(self, codes: [Code]) -> Bool {
  every code in codes { @is_on_pallet(code) and not @is_turned_square(code) }
}

// Whether the codes are those of a pattern's cartons, in any order.
pub spec fn Frame.stands_for(self, codes: [Code], pattern: Pattern) -> Bool {
  self == Frame.of(pattern) and is_permutation(@footprints(codes), footprints(pattern))
}

// Returns the code of each placement, in the pattern's own order.
pub fn from_pattern(pattern: Pattern) -> List<Code> fails Illegal {
  spec frame = Frame.of(pattern)

  claim succeeds == all_on_pallet(pattern)
  claim if fails problem { is_true_of(problem, pattern) }
  claim if succeeds {
    frame.holds(result) and frame.footprints(result) == footprints(pattern)
  }

  var codes = List<Code>()
  codes.reserve(pattern.placements.size)
  for index, placement in pattern.placements {
    code = code_on_pallet(pattern, placement) else fail Illegal.off_pallet(index)
    codes.push(code)
  }

  codes
}

fn code_on_pallet(pattern: Pattern, placement: Placement) -> Code? {
  spec frame = Frame.of(pattern)
  spec cells = footprint(pattern.carton, placement)

  claim (result is not none) == cells.is_inside(pattern.pallet)
  claim if result is some(code) {
    frame.is_on_pallet(code) and not frame.is_turned_square(code) and frame.footprint(code) == cells
  }

  Rectangle { length, width } = pattern.carton
  (x_span, y_span) = match placement.orientation {
    :lengthwise => (length, width)
    :crosswise => (width, length)
  }

  if not (0 <= placement.x <= pattern.pallet.length - x_span) { return none }
  if not (0 <= placement.y <= pattern.pallet.width - y_span) { return none }
  placement.y * y_step + placement.x * x_step + Int(x_span < y_span)
}

// Returns the pattern that has these cartons, in this order.
pub fn to_pattern(frame: Frame, codes: [Code]) -> Pattern {
  claim Frame.of(result) == frame and footprints(result) == frame.footprints(codes)

  Pattern { pallet: frame.pallet, carton: frame.carton, placements: codes.map(to_placement) }
}

fn to_placement(code: Code) -> Placement {
  Placement {
    x: x_of(code),
    y: y_of(code),
    orientation: if is_crosswise(code) { :crosswise } else { :lengthwise },
  }
}

// No two cartons start at one cell, so no legal layer has too many for a record.
pub proof fn count_is_limited(frame: Frame, codes: [Code]) {
  require frame.holds(codes), none_overlap(frame.footprints(codes))

  claim codes.size <= frame.max_cartons()

  row = frame.last_x() + 1
  pigeonhole_in_range(codes, code => y_of(code) * row + x_of(code), 0, frame.max_cartons())
}
