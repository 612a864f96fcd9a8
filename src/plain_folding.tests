// The plain version of folding.stet, which tries every stance.
import ./cutout { Cutout }
import ./plain_cutout { Picture, Point }
import ./surface { Direction, Stance, Surface, cell_of }

// The face of the box that each square ends up on, by the square's center.
pub data Folding { faces: Map<Point, Int> }

// A joint is folded, by a right angle, if its two squares are on different faces.
pub fn Folding.is_fold(self, joint: Point) -> Bool {
  (before, after) = joint.sides()
  @faces.get(before) != @faces.get(after)
}

// Returns a folding that covers each of the box's cells once, or none if there isn't one.
pub fn Folding.find(picture: Picture, surface: Surface) -> Folding? {
  tour = Tour.of(picture)
  if tour.squares.size != surface.area() or picture.squares().size != surface.area() { return none }

  var stances = List<Stance>(), is_covered = List.filled(surface.area(), false)
  for start in 0..surface.rolls.size {
    stances.push(u16(start))
    if tour.wrap(surface, edit stances, edit is_covered) {
      var faces = Map<Point, Int>()
      for i, square in tour.squares { faces[square] = Int(surface.faces[cell_of(stances[i])]) }
      return Folding { faces }
    }

    stances.clear()
    is_covered.fill(false)
  }

  none
}

// The squares that hang together with the first one, in the order that the crossings reach them.
type Tour { squares: List<Point>, crossings: List<Crossing> }

// A step over a joint, between two of a tour's squares.
data Crossing { from: Int, direction: Direction, to: Int }

fn Tour.of(picture: Picture) -> Tour {
  var squares = copy picture.squares().first_items(1), crossings = List<Crossing>(), from = 0
  while from < squares.size {
    for direction in 0..4 {
      if not picture.has(squares[from].moved(direction, 1)) { continue }
      neighbor = squares[from].moved(direction, 2)
      to = squares.find(neighbor) else squares.size
      if to == squares.size { squares.push(neighbor) }
      if to > from { crossings.push(Crossing { from, direction, to }) }
    }

    from += 1
  }

  Tour { squares, crossings }
}

// Given the first square's stance, adds the others'. Returns false if a cell would be covered
// twice, or a joint would tear.
fn Tour.wrap(self, surface: Surface, edit stances: List<Stance>, edit is_covered: [Bool]) -> Bool {
  is_covered[cell_of(stances[0])] = true
  for crossing in @crossings {
    stance = surface.rolls[stances[crossing.from]][crossing.direction]
    if crossing.to < stances.size {
      if stances[crossing.to] != stance { return false }
    } else {
      if is_covered[cell_of(stance)] { return false }
      is_covered[cell_of(stance)] = true
      stances.push(stance)
    }
  }

  true
}

pub fn Folding.by_center(cutout: Cutout, faces: [u8]) -> Folding {
  var folding = Folding { faces: Map() }
  for i, spot in cutout.spots {
    folding.faces[Point { x: 2 * Int(spot.x), y: 2 * Int(spot.y) }] = Int(faces[i])
  }

  folding
}
