// Patterns for the other tests.

import palletprint { Key, Orientation, Pattern, Placement, Rectangle, Side }
import ./model

pub fn size(length: Side, width: Side) -> Rectangle { Rectangle { length, width } }

pub fn along(x: Int, y: Int) -> Placement { Placement { x, y, orientation: :lengthwise } }

pub fn across(x: Int, y: Int) -> Placement { Placement { x, y, orientation: :crosswise } }

// A pattern of 3 × 2 cartons on an 8 × 5 pallet.
pub fn small(take placements: List<Placement>) -> Pattern {
  Pattern { pallet: size(8, 5), carton: size(3, 2), placements }
}

// Generated patterns are small, so that cartons often touch, collide and mirror each other.
pub type PalletSide = Int where 1 <= it <= 12
pub type CartonSide = Int where 1 <= it <= 4
pub type Position = Int where -1 <= it <= 12

pub data Sketch {
  pallet: (PalletSide, PalletSide),
  carton: (CartonSide, CartonSide),
  spots: List<(Position, Position, Orientation)>,
}

// Returns the sketch as it is, which is often illegal.
pub fn Sketch.raw(self) -> Pattern {
  Pattern {
    pallet: size(@pallet.0, @pallet.1),
    carton: size(@carton.0, @carton.1),
    placements: @spots.map(((x, y, orientation)) => Placement { x, y, orientation }),
  }
}

pub fn Sketch.legal(self) -> Pattern { without_misfits(@raw()) }

// Drops the cartons that don't fit beside the earlier ones.
fn without_misfits(raw: Pattern) -> Pattern {
  var kept = List<Placement>()
  for placement in raw.placements {
    if model.fits_beside(raw, kept, placement) { kept.push(placement) }
  }

  Pattern { ..raw, placements: kept }
}

// A few cartons on a pallet of any size, so that fields of every width are tried.
pub data Sprawl { pallet: Rectangle, carton: Rectangle, spots: List<(u16, u16, Orientation)> }

pub fn Sprawl.legal(self) -> Pattern {
  carton = size((@carton.length - 1) % @pallet.length + 1, (@carton.width - 1) % @pallet.width + 1)
  placements = @spots.map(((x, y, orientation)) => {
    Placement {
      x: x % (@pallet.length - carton.length + 1),
      y: y % (@pallet.width - carton.width + 1),
      orientation,
    }
  })

  without_misfits(Pattern { pallet: @pallet, carton, placements })
}

// The key whose bytes count up from `first`.
pub fn key_from(first: u8) -> Key {
  Key.of(List.filled_by(16, i => first +% u8(i))) else panic("a key has 16 bytes")
}
