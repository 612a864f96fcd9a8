// The plain version of assembly.stet, with vectors in place of tables.
import ./box { Cuboid }
import ./plain_cutout { Picture, Point }
import ./plain_folding { Folding }

// A position or a direction in space, in half squares.
type Vector = [Int; 3]

// A square of paper in space. `right` and `down` are the paper's directions, and `front` points out
// of its printed side.
data Tile { center: Vector, right: Vector, down: Vector, front: Vector }

// Says whether the picture is one piece that, with a right angle at each fold, covers every square
// of the box exactly once and tears nowhere.
pub fn makes_box(picture: Picture, folding: Folding, box: Cuboid) -> Bool {
  tiles = fold_up(picture, folding) else return false
  tiles.size == picture.squares().size and covers_exactly(tiles, box)
}

// Returns the tiles that hang together with the first, or none if a joint would have to tear.
fn fold_up(picture: Picture, folding: Folding) -> List<Tile>? {
  first = try picture.squares().first()
  var tiles = Map<Point, Tile>(), waiting: List<Point> = [first]
  tiles[first] = Tile { center: [0, 0, 0], right: [1, 0, 0], down: [0, 1, 0], front: [0, 0, 1] }
  while waiting.pop() is some(square) {
    tile = tiles.get(square) else panic("a waiting square has been placed")
    for (dx, dy) in [(1, 0), (0, 1), (-1, 0), (0, -1)] {
      joint = Point { x: square.x + dx, y: square.y + dy }
      if not picture.has(joint) { continue }
      neighbor = Point { x: joint.x + dx, y: joint.y + dy }
      if not picture.has(neighbor) { return none }
      next = tile.across(dx, dy, folding.is_fold(joint))
      if tiles.get(neighbor) is some(placed) {
        if placed != next { return none }
      } else {
        tiles[neighbor] = next
        waiting.push(neighbor)
      }
    }
  }

  tiles.values()
}

// Returns the tile over one of this one's edges. A fold bends it away from the printed side.
fn Tile.across(self, dx: Int, dy: Int, is_fold: Bool) -> Tile {
  heading = plus(times(dx, @right), times(dy, @down))
  if not is_fold {
    return Tile { ..self, center: plus(@center, times(2, heading)) }
  }

  back = times(-1, @front)
  Tile {
    center: plus(@center, plus(heading, back)),
    right: if dx == 0 { @right } else { times(dx, back) },
    down: if dy == 0 { @down } else { times(dy, back) },
    front: heading,
  }
}

// There are as many tiles as the box has squares, so if each is on its own square, none is bare.
fn covers_exactly(tiles: [Tile], box: Cuboid) -> Bool {
  if tiles.size != box.area() { return false }
  if Set.of(tiles.map(tile => tile.center)).size != tiles.size { return false }

  var low = tiles[0].center, high = tiles[0].center
  for tile in tiles {
    for axis in 0..3 {
      low[axis] = min(low[axis], tile.center[axis])
      high[axis] = max(high[axis], tile.center[axis])
    }
  }

  extents = plus(high, times(-1, low))
  extents.sorted() == times(2, box.sides()) and tiles.all(tile => tile.is_on_outside(low, high))
}

fn Tile.is_on_outside(self, low: Vector, high: Vector) -> Bool {
  [0, 1, 2].all(axis => match @front[axis] {
    1 => @center[axis] == high[axis]
    -1 => @center[axis] == low[axis]
    else => low[axis] < @center[axis] < high[axis]
  })
}

fn plus(a: Vector, b: Vector) -> Vector { [a[0] + b[0], a[1] + b[1], a[2] + b[2]] }

fn times(factor: Int, v: Vector) -> Vector { [factor * v[0], factor * v[1], factor * v[2]] }
