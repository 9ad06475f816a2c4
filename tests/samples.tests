// Patterns for the other tests.

import palletprint {
  Key, Library, Nearness, Orientation, Pattern, Placement, Rectangle, Side, Slide, Symmetry,
}
import random
import ./model

pub fn size(length: Side, width: Side) -> Rectangle { Rectangle { length, width } }

pub fn along(x: Int, y: Int) -> Placement { Placement { x, y, orientation: :lengthwise } }

pub fn across(x: Int, y: Int) -> Placement { Placement { x, y, orientation: :crosswise } }

// A pattern of 3 × 2 cartons on an 8 × 5 pallet.
pub fn small(take placements: List<Placement>) -> Pattern {
  Pattern { pallet: size(8, 5), carton: size(3, 2), placements }
}

// Generated patterns are small, so that cartons often touch, collide and mirror each other.
pub type PalletSide = Int where 1 <= it <= 12
pub type CartonSide = Int where 1 <= it <= 4
pub type Position = Int where -1 <= it <= 12

pub data Sketch {
  pallet: (PalletSide, PalletSide),
  carton: (CartonSide, CartonSide),
  spots: List<(Position, Position, Orientation)>,
}

// Returns the sketch as it is, which is often illegal.
pub fn Sketch.raw(self) -> Pattern {
  Pattern {
    pallet: size(@pallet.0, @pallet.1),
    carton: size(@carton.0, @carton.1),
    placements: @spots.map(((x, y, orientation)) => Placement { x, y, orientation }),
  }
}

pub fn Sketch.legal(self) -> Pattern { without_misfits(@raw()) }

// Drops the cartons that don't fit beside the earlier ones.
fn without_misfits(raw: Pattern) -> Pattern {
  var kept = List<Placement>()
  for placement in raw.placements {
    if model.fits_beside(raw, kept, placement) { kept.push(placement) }
  }

  Pattern { ..raw, placements: kept }
}

// A few cartons on a pallet of any size, so that fields of every width are tried.
pub data Sprawl { pallet: Rectangle, carton: Rectangle, spots: List<(u16, u16, Orientation)> }

pub fn Sprawl.legal(self) -> Pattern {
  carton = size((@carton.length - 1) % @pallet.length + 1, (@carton.width - 1) % @pallet.width + 1)
  placements = @spots.map(((x, y, orientation)) => {
    Placement {
      x: x % (@pallet.length - carton.length + 1),
      y: y % (@pallet.width - carton.width + 1),
      orientation,
    }
  })

  without_misfits(Pattern { pallet: @pallet, carton, placements })
}

// A layer of 380 × 280 cartons on a 1200 × 800 pallet.
pub fn everyday(take placements: List<Placement>) -> Pattern {
  Pattern { pallet: size(1200, 800), carton: size(380, 280), placements }
}

pub fn crosswise_grid(xs: [Int], ys: [Int]) -> Pattern {
  everyday(xs.flat_map(x => ys.map(y => across(x, y))))
}

pub const corner = crosswise_grid([0, 280, 560, 840], [0, 380])
pub const middle = crosswise_grid([40, 320, 600, 880], [20, 400])
pub const far = crosswise_grid([80, 360, 640, 920], [40, 420])
pub const gapped = crosswise_grid([0, 282, 564, 846], [0, 382])

pub fn pair(x: Int) -> Pattern { everyday([along(0, 0), along(x, 0)]) }

pub fn near(distance: Int, symmetry: Symmetry, x: Int, y: Int) -> Nearness {
  Nearness { distance, symmetry, slide: Slide { x, y } }
}

// Returns one layer as several sites might write it. It has few enough cartons for the model to try
// every pairing. It's drawn from a seed, since generated sizes are mostly too small to be near.
pub fn family(seed: u64, count: Int) -> List<Pattern> {
  var rng = random.new(seed)
  carton = size(1 + rng.below(24), 1 + rng.below(24))
  longer = max(carton.length, carton.width)
  pallet = size(2 * longer + rng.below(60), longer + rng.below(60))

  // On a coarse grid, cartons often touch and mirror each other.
  step = if rng.below(2) == 0 { 1 } else { min(carton.length, carton.width) }
  placements = List.filled_by(20, _ => Placement {
    x: rng.below(pallet.length) / step * step,
    y: rng.below(pallet.width) / step * step,
    orientation: Orientation.all[rng.below(2)],
  })

  var original = without_misfits(Pattern { pallet, carton, placements })
  original.placements.truncate(rng.below(6))
  List.filled_by(count, _ => variation(original, edit rng))
}

// Slides the layer and nudges its cartons, wherever that's legal, and then describes it another
// way.
fn variation(take pattern: Pattern, edit rng: random.Rng) -> Pattern {
  (x, y) = (rng.below(9) - 4, rng.below(9) - 4)
  slid = model.slid(pattern, x, y)
  if model.is_legal(slid) { pattern = slid }

  reach = rng.below(6)
  for index in 0..pattern.placements.size {
    (along_by, across_by) = (rng.below(2 * reach + 1) - reach, rng.below(2 * reach + 1) - reach)
    var nudged = copy pattern
    nudged.placements[index] = shifted(pattern.placements[index], along_by, across_by)
    if model.is_legal(nudged) { pattern = nudged }
  }

  if rng.below(2) == 0 { pattern = model.renamed(pattern) }
  rng.shuffle(edit pattern.placements)
  model.four_versions(pattern)[rng.below(4)]
}

fn shifted(placement: Placement, x: Int, y: Int) -> Placement {
  Placement { ..placement, x: placement.x + x, y: placement.y + y }
}

// The key whose bytes count up from `first`.
pub fn key_from(first: u8) -> Key {
  Key.of(List.filled_by(16, i => first +% u8(i))) else panic("a key has 16 bytes")
}

pub fn library_of(patterns: [Pattern]) -> Library {
  var library = Library.new(key_from(0))
  for pattern in patterns { _ = library.add(pattern) }
  library
}

// The members of two families, in turns.
pub fn two_families(seeds: (u64, u64), count: Int) -> List<Pattern> {
  families = [family(seeds.0, count), family(seeds.1, count)]
  List.filled_by(2 * count, i => families[i % 2][i / 2])
}
