// What the inner search reads and never changes, for one pair of boxes.
import ./cutout { Cutout, Point }
import ./starts { Starts }
import ./surface { Direction, Stance, Surface, cell_of }
import ./terrain { Terrain }

// 0 is the first box, and 1 is the second.
pub type Which = Int where 0 <= it < 2

// A square of paper, packed in one word: its stance on each box in the two low quarters, and its
// place in the flat grid in the high half.
pub data Square { bits: u64 }

pub inline fn Square.stance(self, box: Which) -> Stance { u16.wrap(@bits >> (16 * box)) }

pub inline fn Square.cell(self, box: Which) -> Int { cell_of(@stance(box)) }

pub inline fn Square.place(self) -> Int { Int(@bits >> 32) }

// The masks of cells have c words.
pub type Tables<c> {
  pub readonly area: Size,
  pub readonly terrains: [Terrain<c>; 2],
  pub readonly starts: Starts,
  // Each box's rolls, shifted to their part of a Square. The first box's also move the place.
  moves: [List<[u64; 4]>; 2],
}

pub fn Tables.new<c>(first: Surface, second: Surface) -> Tables<c> {
  require first.area() == second.area()

  row = grid_side(first.area())
  steps = [1, row, -1, -row]
  Tables {
    area: first.area(),
    terrains: [Terrain<c>.new(first), Terrain<c>.new(second)],
    starts: Starts.new(first, second),
    moves: [
      first.rolls.map(rolls => by_direction(d => u64(rolls[d]) | u64.wrap(steps[d] << 32))),
      second.rolls.map(rolls => by_direction(d => u64(rolls[d]) << 16)),
    ],
  }
}

fn by_direction(move: fn(Direction) -> u64) -> [u64; 4] { [move(0), move(1), move(2), move(3)] }

// The first square is in the middle of the grid, so even a straight strip stays inside it.
fn grid_side(area: Size) -> Int { 2 * area + 1 }

pub fn Tables.grid_size<c>(self) -> Size { grid_side(@area) * grid_side(@area) }

pub fn Tables.first_square<c>(self, start: Int) -> Square {
  Square { bits: (u64(@starts.stances[start]) << 16) | (u64(@grid_size() / 2) << 32) }
}

// Returns the square that's joined to this one in a direction. A step left or up is negative, so
// the sum is meant to wrap.
pub inline fn Tables.next_to<c>(self, square: Square, direction: Direction) -> Square {
  moves = @moves[0][square.stance(0)][direction] | @moves[1][square.stance(1)][direction]
  Square { bits: (square.bits & 0xffff_ffff_0000_0000) +% moves }
}

// Returns the cutout that these squares make. Two that touch are joined unless either box parts
// them.
pub fn Tables.cutout_of<c>(self, squares: [Square]) -> Cutout {
  var points = List<Point>()
  row = grid_side(@area)
  for square in squares {
    center = Point { x: 2 * (square.place() % row), y: 2 * (square.place() / row) }
    points.push(center)
    for direction in 0..2 {
      if squares.has(@next_to(square, direction)) { points.push(center.moved(direction, 1)) }
    }
  }

  Cutout.of(points)
}
