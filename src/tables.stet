// What the inner search reads and never changes, for one pair of boxes.
import ./square { Square }
import ./starts { Starts }
import ./surface { Direction, Surface }
import ./terrain { Terrain }

// The masks of cells have c words.
pub type Tables<c> {
  pub readonly area: Size,
  pub readonly first: Surface,
  pub readonly second: Surface,
  pub readonly terrains: [Terrain<c>; 2],
  pub readonly starts: Starts,
}

pub fn Tables.new<c>(first: Surface, second: Surface) -> Tables<c> {
  require first.area() == second.area()

  Tables {
    area: first.area(),
    first,
    second,
    terrains: [Terrain<c>.new(first), Terrain<c>.new(second)],
    starts: Starts.new(first, second),
  }
}

pub fn Tables.first_square<c>(self, start: Int) -> Square {
  Square { first: @starts.root, second: @starts.stances[start] }
}

pub inline fn Tables.next_to<c>(self, square: Square, direction: Direction) -> Square {
  square.next(direction, @first, @second)
}
