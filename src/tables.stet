// What the inner search reads and never changes, for one pair of boxes.
//
// The search calls the boxes thin and thick, whichever the user gave first. The thin one takes no
// more squares to go around. Swapping them, as some tests do, finds the same cutouts more slowly.
import ./square { Square }
import ./starts { Starts }
import ./surface { Direction, Surface }
import ./terrain { Terrain }

// The masks of cells have c words.
pub type Tables<c> {
  pub readonly area: Size,
  pub readonly thin: Surface,
  pub readonly thick: Surface,
  pub readonly terrains: [Terrain<c>; 2],
  pub readonly starts: Starts,
}

pub fn Tables.new<c>(thin: Surface, thick: Surface) -> Tables<c> {
  require thin.area() == thick.area()

  Tables {
    area: thin.area(),
    thin,
    thick,
    terrains: [Terrain<c>.new(thin), Terrain<c>.new(thick)],
    starts: Starts.new(thin, thick),
  }
}

pub fn Tables.first_square<c>(self, start: Int) -> Square {
  Square { thin: @starts.root, thick: @starts.stances[start] }
}

pub inline fn Tables.next_to<c>(self, square: Square, direction: Direction) -> Square {
  square.next(direction, @thin, @thick)
}
