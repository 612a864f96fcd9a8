// A square of paper as the search sees it: lying on both boxes at once, with no place on the page.
import ./surface { Direction, Stance, Surface, cell_of, turned }

// 0 is the thin box, and 1 is the thick one. tables.stet says which those are.
pub type Which = Int where 0 <= it < 2

pub data Square { thin: Stance, thick: Stance }

// Squares that hang together, and cover no cell twice. One that covers every cell is a covering.
pub type Shape = List<Square>

pub inline fn Square.cell(self, box: Which) -> Int {
  cell_of(if box == 0 { @thin } else { @thick })
}

// Returns the square that's joined to this one in a direction.
pub inline fn Square.next(self, direction: Direction, thin: Surface, thick: Surface) -> Square {
  Square { thin: thin.rolls[@thin][direction], thick: thick.rolls[@thick][direction] }
}

// Returns the quarter turns between the two stances. Squares on the same two cells with the same
// twist are one square, seen from different sides of the page.
pub inline fn Square.twist(self) -> Direction { Int((@thick -% @thin) & 3) }

pub inline fn Square.is_same(self, other: Square) -> Bool {
  (@cell(0) == other.cell(0)) & (@cell(1) == other.cell(1)) & (@twist() == other.twist())
}

// Returns the same square, seen so that it has no turns on the thin box.
pub inline fn Square.upright(self) -> Square {
  Square { thin: @thin & ~u16(3), thick: turned(@thick & ~u16(3), @twist()) }
}
