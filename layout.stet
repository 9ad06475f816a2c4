// A layer that's arranged so that a carton can be found from roughly where it is.

import ./codes { Code, Frame, is_crosswise, x_of, y_of }
import ./pattern { Symmetry }
import ./symmetry { mirror }

// The pallet is cut into bands along its length, each as wide as a carton's shorter side. Cartons
// that start in one band are at least that far apart in x, or they'd overlap.
pub data Carton { band: u16, x: u16, y: u16, is_crosswise: Bool }

// The cartons are in order of band and then x. `xs` and `ys` hold their x and their y, each sorted
// by itself.
pub type Layout {
  pub readonly frame: Frame,
  pub readonly cartons: List<Carton>,
  pub readonly xs: List<u16>,
  pub readonly ys: List<u16>,
}

fn position(band: u16, x: Int) -> Int { Int(band) * 65_536 + x }

// Lays out what a symmetry makes of a legal layer.
pub fn Layout.new(frame: Frame, codes: [Code], symmetry: Symmetry) -> Layout {
  proved require frame.holds(codes)

  var cartons = codes.map(code => to_carton(frame, mirror(frame, code, symmetry)))
  cartons.sort_by_int(carton => position(carton.band, carton.x))
  var xs = cartons.map(carton => carton.x), ys = cartons.map(carton => carton.y)
  xs.sort()
  ys.sort()
  Layout { frame, cartons, xs, ys }
}

fn to_carton(frame: Frame, code: Code) -> Carton {
  Carton {
    band: u16(y_of(code) / frame.carton.width),
    x: u16(x_of(code)),
    y: u16(y_of(code)),
    is_crosswise: is_crosswise(code),
  }
}

// Returns the carton that starts within `reach` of (x, y) in both directions. The reach is less
// than half a carton's shorter side, so there can't be two.
pub fn Layout.carton_near(self, x: Int, y: Int, reach: Int) -> Carton? {
  side = @frame.carton.width
  for band in max(y - reach, 0) / side..min(y + reach, 65_535) / side + 1 {
    start = position(u16(band), max(x - reach, 0))
    at = @cartons.partition_point(carton => position(carton.band, carton.x) < start)
    if @cartons.get(at) is some(carton) and carton.is_near(x, y, reach) { return carton }
  }

  none
}

fn Carton.is_near(self, x: Int, y: Int, reach: Int) -> Bool {
  x - reach <= @x <= x + reach and y - reach <= @y <= y + reach
}
