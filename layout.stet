// A layer that's arranged so that a carton can be found from roughly where it is.

import ./codes { Code, Frame, is_crosswise, x_of, y_of }
import ./distance { are_spaced }
import ./meaning { Footprint, all_moved, none_overlap }
import ./pattern { Pattern, Symmetry }
import ./symmetry { mirror }

// The pallet is cut into bands along its length, each as wide as a carton's shorter side. Cartons
// that start in one band are at least that far apart in x, or they'd overlap.
pub data Carton { band: u16, x: u16, y: u16, is_crosswise: Bool }

// The cartons are in order of band and then x. `xs` and `ys` hold their x and their y, each sorted
// by itself.
pub type Layout {
  pub readonly frame: Frame,
  pub readonly cartons: List<Carton>,
  pub readonly xs: List<u16>,
  pub readonly ys: List<u16>,
}
  claim every carton in @cartons { carton.suits(@frame) }
  claim @cartons.sorted((a, b) => position(a.band, a.x) < position(b.band, b.x))
  claim are_spaced(footprints_of(@frame, @cartons), @frame.carton.width)
  claim is_permutation(@xs, @cartons.map(carton => carton.x)) and @xs.sorted((a, b) => a < b)
  claim is_permutation(@ys, @cartons.map(carton => carton.y)) and @ys.sorted((a, b) => a < b)

// Whether the carton has the right band, and is lengthwise if it's square.
pub spec fn Carton.suits(self, frame: Frame) -> Bool {
  @band == @y / frame.carton.width
    and not (@is_crosswise and frame.carton.length == frame.carton.width)
}

pub spec fn Carton.footprint(self, frame: Frame) -> Footprint {
  Footprint {
    x_start: @x,
    x_end: @x + if @is_crosswise { frame.carton.width } else { frame.carton.length },
    y_start: @y,
    y_end: @y + if @is_crosswise { frame.carton.length } else { frame.carton.width },
  }
}

pub spec fn footprints_of(frame: Frame, cartons: [Carton]) -> [Footprint] {
  cartons.map(carton => carton.footprint(frame))
}

pub spec fn Layout.footprints(self) -> [Footprint] { footprints_of(@frame, @cartons) }

// Whether this is what a symmetry makes of a pattern.
pub spec fn Layout.shows(self, layer: Pattern, symmetry: Symmetry) -> Bool {
  @frame == Frame.of(layer)
    and is_permutation(@footprints(), all_moved(layer.pallet, meaning.footprints(layer), symmetry))
}

fn position(band: u16, x: i32) -> Int { Int(band) * 65_536 + x }

// Lays out what a symmetry makes of a legal layer.
pub fn Layout.new(frame: Frame, codes: [Code], symmetry: Symmetry) -> Layout {
  proved require frame.holds(codes) and none_overlap(frame.footprints(codes))

  spec moved = all_moved(frame.pallet, frame.footprints(codes), symmetry)

  claim every layer: Pattern {
    if frame.stands_for(codes, layer) { result.shows(layer, symmetry) }
  } by {
    permutation_map(
      frame.footprints(codes),
      meaning.footprints(layer),
      carton => carton.moved(frame.pallet, symmetry),
    )
  }

  var cartons = codes.map(code => to_carton(frame, mirror(frame, code, symmetry)))
  prove footprints_of(frame, cartons) == moved
  prove are_spaced(moved, frame.carton.width)
  prove every carton in cartons { carton.suits(frame) }
  spec unsorted = cartons
  cartons.sort_by_int(carton => position(carton.band, carton.x))
  proof permutation_map(cartons, unsorted, carton => carton.footprint(frame))
  prove are_spaced(footprints_of(frame, cartons), frame.carton.width)
  var xs = cartons.map(carton => carton.x), ys = cartons.map(carton => carton.y)
  xs.sort()
  ys.sort()
  Layout { frame, cartons, xs, ys }
}

fn to_carton(frame: Frame, code: Code) -> Carton {
  claim result.footprint(frame) == frame.footprint(code)
  claim result.suits(frame) == not frame.is_turned_square(code)

  Carton {
    band: u16(y_of(code) / frame.carton.width),
    x: u16(x_of(code)),
    y: u16(y_of(code)),
    is_crosswise: is_crosswise(code),
  }
}

// Returns the carton that starts within `reach` of (x, y) in both directions. The reach is less
// than half a carton's shorter side, so there can't be two.
pub fn Layout.carton_near(self, x: i32, y: i32, reach: u16) -> Carton? {
  proved require 2 * reach < @frame.carton.width

  claim if result is some(carton) { @cartons.has(carton) }
  claim every carton in @cartons {
    if carton.is_near(x, y, reach) { result == carton }
  }

  side = @frame.carton.width
  first_band = max(Int(y) - reach, 0) / side
  left = i32(max(Int(x) - reach, 0))
  for band in first_band..min(Int(y) + reach, 65_535) / side + 1 {
    invariant every carton in @cartons {
      if carton.is_near(x, y, reach) { carton.band >= band }
    }

    start = position(u16(band), left)
    at = @cartons.partition_point(carton => position(carton.band, carton.x) < start)

    // If the carton is in this band, no other fits between the start and it.
    prove every i, carton in @cartons {
      if carton.is_near(x, y, reach) and carton.band == band { i == at }
    } by {
      prove @cartons[at].band == band and left <= @cartons[at].x <= carton.x
    }

    if @cartons.get(at) is some(carton) and carton.is_near(x, y, reach) {
      prove every i, other in @cartons {
        if other.is_near(x, y, reach) { i == at }
      }

      return carton
    }
  }

  none
}

pub fn Carton.is_near(self, x: i32, y: i32, reach: u16) -> Bool {
  (Int(@x) - x).abs() <= reach and (Int(@y) - y).abs() <= reach
}
