// Folds a cutout in space, as a person with the printout would, and looks at what comes out.
//
// This is the last check on every result. It shares no geometry with the surface tables on purpose,
// so that a mistake in them can't pass unseen.
import ./box { Cuboid, max_area }
import ./cutout { Cutout, left, up }
import ./folding { Folding }
import ./surface { Direction }

// A position or a direction in space, in half squares.
type Vector = [Int; 3]

// The paper's directions in space. `front` points out of its printed side.
data Frame { right: Vector, down: Vector, front: Vector }

const paper_steps: [(Int, Int); 4] = [(1, 0), (0, 1), (-1, 0), (0, -1)]

// Returns the frame over one of a square's edges, and the way from center to center. A fold bends
// the paper away from the printed side.
fn Frame.across(self, direction: Direction, is_fold: Bool) -> (Frame, Vector) {
  (dx, dy) = paper_steps[direction]
  heading = plus(times(dx, @right), times(dy, @down))
  if not is_fold { return (self, times(2, heading)) }

  back = times(-1, @front)
  bent = Frame {
    right: if dx == 0 { @right } else { times(dx, back) },
    down: if dy == 0 { @down } else { times(dy, back) },
    front: heading,
  }

  (bent, plus(heading, back))
}

fn all_frames() -> List<Frame> {
  var found: List<Frame> = [Frame { right: [1, 0, 0], down: [0, 1, 0], front: [0, 0, 1] }], at = 0
  while at < found.size {
    for direction in 0..4 { found.push_unique(found[at].across(direction, true).0) }
    at += 1
  }

  found
}

const frames: List<Frame> = all_frames()

// A square of paper in space, as 16 bits for each coordinate of its center, above 16 for its frame.
// The first is in the middle of that range, which no cutout is long enough to leave.
type Tile = Int

const first_tile: Tile = 0x4000_4000_4000_0000

inline fn coordinate(tile: Tile, axis: Int) -> Int { (tile >> (16 * axis + 16)) & 0xffff }

// What to add to a tile to get the next one, by its frame, the direction and whether it's a fold.
const moves: List<Int> = List.filled_by(frames.size * 8, i => {
  (frame, way) = frames[i / 8].across(i / 2 % 4, i % 2 == 1)
  number = frames.find(frame) else panic("every frame is listed")
  (way[2] << 48) + (way[1] << 32) + (way[0] << 16) + number - i / 8
})

inline fn across(tile: Tile, direction: Int, is_fold: Bool) -> Tile {
  tile + moves[8 * (tile & 0xffff) + 2 * direction + Int(is_fold)]
}

// The axis that a frame's front is along, the two others, and 1 if it points to the high side.
data Facing { axis: u8, u: u8, v: u8, side: u8 }

const facings: List<Facing> = frames.map(frame => {
  axis = frame.front.find_where(part => part != 0) else panic("a unit vector isn't zero")
  Facing {
    axis: u8(axis),
    u: u8((axis + 1) % 3),
    v: u8((axis + 2) % 3),
    side: u8(Int(frame.front[axis] > 0)),
  }
})

// Says whether the cutout is one piece that, with a right angle at each fold, covers every square
// of the box exactly once and tears nowhere.
pub fn makes_box(cutout: Cutout, folding: Folding, box: Cuboid) -> Bool {
  if cutout.spots.size != box.area() or box.area() > max_area { return false }
  var tiles = List.filled(box.area(), first_tile)
  fold_up(cutout, folding, edit tiles) and covers_exactly(tiles, box)
}

// Places the tiles. Returns false if one isn't joined to an earlier one, or a joint would tear.
fn fold_up(cutout: Cutout, folding: Folding, edit tiles: [Tile]) -> Bool {
  for i in 1..tiles.size {
    spot = cutout.spots[i]
    parent = cutout.spots[spot.parent]
    (dx, dy) = paper_steps[spot.heading]
    is_beside = Int(parent.x) + dx == Int(spot.x) and Int(parent.y) + dy == Int(spot.y)
    if not (Int(spot.parent) < i and is_beside and parent.is_joined(spot.heading)) { return false }
    tiles[i] = across(tiles[spot.parent], spot.heading, folding.is_fold(i, spot.parent))
  }

  var is_torn = false
  for i, spot in cutout.spots {
    is_torn |= spot.is_joined(left)
      & (across(tiles[i], left, folding.is_fold(i, spot.to_left)) != tiles[spot.to_left])
    is_torn |= spot.is_joined(up)
      & (across(tiles[i], up, folding.is_fold(i, spot.above)) != tiles[spot.above])
  }

  not is_torn
}

// There are as many tiles as the box has squares, so if each is on its own square, none is bare.
fn covers_exactly(tiles: [Tile], box: Cuboid) -> Bool {
  var low = [0xffff; 3], high = [0; 3]
  for tile in tiles {
    for axis in 0..3 {
      low[axis] = min(low[axis], coordinate(tile, axis))
      high[axis] = max(high[axis], coordinate(tile, axis))
    }
  }

  extents = plus(high, times(-1, low))
  (shortest, longest) =
    (min(extents[0], min(extents[1], extents[2])), max(extents[0], max(extents[1], extents[2])))
  middle = extents[0] + extents[1] + extents[2] - shortest - longest
  if [shortest, middle, longest] != times(2, box.sides()) { return false }

  // The squares of the two faces across each axis are numbered together.
  sides = [extents[0] / 2, extents[1] / 2, extents[2] / 2]
  first_numbers = [0, 2 * sides[1] * sides[2], 2 * sides[2] * (sides[0] + sides[1])]
  var is_covered = List.filled(tiles.size, false)
  for tile in tiles {
    facing = facings[tile & 0xffff]
    depth = coordinate(tile, facing.axis) - low[facing.axis]
    u = coordinate(tile, facing.u) - low[facing.u]
    v = coordinate(tile, facing.v) - low[facing.v]
    if depth != facing.side * extents[facing.axis] or u & v & 1 == 0 { return false }
    number = first_numbers[facing.axis] + 2 * ((u >> 1) * sides[facing.v] + (v >> 1)) + facing.side
    if replace(edit is_covered[number], true) { return false }
  }

  true
}

inline fn plus(a: Vector, b: Vector) -> Vector { [a[0] + b[0], a[1] + b[1], a[2] + b[2]] }

inline fn times(factor: Int, v: Vector) -> Vector { [factor * v[0], factor * v[1], factor * v[2]] }
