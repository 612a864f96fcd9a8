// One box's surface as bitmasks, to tell quickly how covering a cell divides the bare cells.
import ./ease { Place }
import ./mask { Mask }
import ./surface { Surface, cell_of }

pub type Terrain<n> { cells: List<Surroundings<n>> }

// `bridges` has the cells around each of the cell's four corners, apart from itself: two neighbors,
// and the cell between them unless that's a corner of the box.
data Surroundings<n> { place: Place<n>, bridges: [Mask<n>; 4] }

pub fn Terrain.new<n>(surface: Surface) -> Terrain<n> {
  require surface.area() <= 64 * n

  Terrain { cells: List.filled_by(surface.area(), cell => Surroundings<n>.of(cell, surface)) }
}

fn Surroundings.of<n>(cell: Int, surface: Surface) -> Surroundings<n> {
  var place = Place { neighbors: Mask<n>.empty(), outskirts: Mask<n>.empty(), corner_count: 0 }
  var bridges = [Mask<n>.empty(); 4]
  for direction in 0..4 {
    next = (direction + 1) % 4
    neighbor = surface.rolls[4 * cell][direction]
    place.neighbors = place.neighbors.plus(cell_of(neighbor))
    bridges[direction] = Mask<n>.only(cell_of(neighbor))
      .plus(cell_of(surface.rolls[neighbor][next]))
      .plus(cell_of(surface.rolls[4 * cell][next]))
    place.corner_count += Int(bridges[direction].count() == 2)
    for beyond in surface.rolls[neighbor] {
      place.outskirts = place.outskirts.plus(cell_of(beyond))
    }
  }

  place.outskirts = place.outskirts.without(place.neighbors).minus(cell)
  Surroundings { place, bridges }
}

pub inline fn Terrain.neighbors<n>(self, cell: Int) -> Mask<n> { @cells[cell].place.neighbors }

pub inline fn Terrain.bridge<n>(self, cell: Int, corner: Int) -> Mask<n> {
  @cells[cell].bridges[corner]
}

pub inline fn Terrain.place<n>(self, cell: Int) -> Place<n> { @cells[cell].place }

// A patch is a set of bare cells that hang together. Given what's left of one after `cell` is
// covered, this returns how many patches that makes, or 0 for the very first cell of the box.
//
// It only counts the runs of bare cells around `cell`. The covered cells are all one piece, so they
// wall in the cells between any two of their arms, and two runs can't meet again further off.
pub inline fn Terrain.count_pieces<n>(self, cell: Int, rest: Mask<n>) -> Int {
  around = @cells[cell]
  var pieces = around.place.neighbors.common(rest).count()
  for corner in 0..4 {
    pieces -= Int(around.bridges[corner].without(rest).is_empty())
  }

  pieces
}

// No cell of `rest` that's beside one of the piece's is left out of it, so the only way into the
// piece is from a cell that's covered.
pub spec fn Terrain.is_walled_in<n>(self, piece: Mask<n>, rest: Mask<n>) -> Bool {
  every cell in 0..@cells.size {
    every other in 0..64 * n {
      if piece.holds(cell) and @cells[cell].place.neighbors.holds(other) and rest.holds(other) {
        piece.holds(other)
      }
    }
  }
}

// Returns the cells of `rest` that hang together with its last one, and calls `visit` with each,
// at least once.
pub inline fn Terrain.last_piece<n>(self, rest: Mask<n>, visit: fn(Int)) -> Mask<n> {
  claim result.holds(rest.last())
  claim every cell in 0..64 * n {
    if result.holds(cell) { rest.holds(cell) }
  }

  claim @is_walled_in(result, rest)

  var waiting = Mask<n>.only(rest.last())
  var unseen = rest.without(waiting)
  while not waiting.is_empty() {
    invariant not unseen.holds(rest.last())
    invariant every cell in 0..@cells.size {
      every other in 0..64 * n {
        if rest.holds(cell) and @cells[cell].place.neighbors.holds(other) and unseen.holds(other) {
          unseen.holds(cell) or waiting.holds(cell)
        }
      }
    }

    // Each pass has to wait for the last one's lookups, so two cells cost little more than one.
    (low, high) = (waiting.first(), waiting.last())
    visit(low)
    visit(high)
    reached = @cells[low].place.neighbors.union(@cells[high].place.neighbors).common(unseen)
    waiting = waiting.minus(low).minus(high).union(reached)
    unseen = unseen.without(reached)
  }

  rest.without(unseen)
}
