// A slow, plain version of the package, written from SPEC.md. It calls none of the package's code.

import palletprint { Cell, Pattern, Placement }

// Returns the cells that a carton covers along the pallet, and across it.
fn spans(pattern: Pattern, placement: Placement) -> (Int, Int) {
  match placement.orientation {
    :lengthwise => (pattern.carton.length, pattern.carton.width)
    :crosswise => (pattern.carton.width, pattern.carton.length)
  }
}

pub fn is_on_pallet(pattern: Pattern, placement: Placement) -> Bool {
  (along, across) = spans(pattern, placement)
  placement.x >= 0
    and placement.y >= 0
    and placement.x + along <= pattern.pallet.length
    and placement.y + across <= pattern.pallet.width
}

pub fn cartons_over(pattern: Pattern, cell: Cell) -> Int {
  pattern.placements.count(placement => {
    (along, across) = spans(pattern, placement)
    placement.x <= cell.x < placement.x + along and placement.y <= cell.y < placement.y + across
  })
}

pub fn is_legal(pattern: Pattern) -> Bool {
  if not pattern.placements.all(placement => is_on_pallet(pattern, placement)) { return false }

  // If two cartons overlap, the corner of what they share has the x of one and the y of one.
  pattern.placements.all(a => {
    pattern.placements.all(b => cartons_over(pattern, Cell { x: a.x, y: b.y }) <= 1)
  })
}
