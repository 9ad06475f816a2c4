// A layer pattern, as a planner describes it.

// The most that a record's 16-bit fields can hold.
pub const max_side = 65_535

// A number of cells.
pub type Side = Int where 1 <= it <= max_side

// The size of a pallet or a carton, seen from above.
pub data Rectangle { length: Side, width: Side }

// A lengthwise carton has its length along the pallet's length, and a crosswise one across it.
pub type Orientation = lengthwise | crosswise

// Where one carton lies. `x` counts cells along the pallet's length and `y` across it, both from 0,
// and they name the carton's cell that's nearest to (0, 0).
pub data Placement { x: Int, y: Int, orientation: Orientation }

// One layer of equal cartons. The order of the placements doesn't matter.
pub data Pattern { pallet: Rectangle, carton: Rectangle, placements: List<Placement> }

// The four symmetries of a rectangle, by the axes that they reverse.
pub table Symmetry | reverses_x: Bool | reverses_y: Bool {
  unchanged        | false            | false
  end_for_end      | true             | false
  side_to_side     | false            | true
  half_turn        | true             | true
}

// A move of a whole layer, in cells.
pub data Slide { x: Int, y: Int }

// How near one pattern is to another. After the symmetry and then the slide, each of its cartons is
// within `distance` cells of its partner, in x and in y.
pub data Nearness { distance: Int, symmetry: Symmetry, slide: Slide }

// A pattern that a search found in a library, and how near it is.
pub data Match { id: Size, nearness: Nearness }

// One cell of a pallet.
pub data Cell { x: Int, y: Int }

// Why a pattern is refused: the index of the first placement that leaves the pallet, or else a cell
// that two cartons cover.
pub type Illegal = off_pallet(Size) | overlap(Cell)

Illegal is Shown {
  fn text(self) -> Text {
    match self {
      :off_pallet(index) => "the carton at index {index} leaves the pallet"
      :overlap(cell) => "two cartons overlap at ({cell.x}, {cell.y})"
    }
  }
}
