// Folds a cutout in space, as a person with the printout would, and looks at what comes out.
//
// This is the last check on every result. It shares no geometry with the surface tables on purpose,
// so that a mistake in them can't pass unseen.
part proofs/assembly

import ./box { Cuboid, max_area }
import ./cutout { Cutout, Spot, left, up }
import ./folding { Folding }
import ./meaning { Model, Pose, Triple, are_joined, folds_into, is_on_box }
import ./surface { Direction }

// A position or a direction in space, in half squares.
type Vector = [Int; 3]

// The paper's directions in space. `front` points out of its printed side.
data Frame { right: Vector, down: Vector, front: Vector }

const paper_steps: [(Int, Int); 4] = [(1, 0), (0, 1), (-1, 0), (0, -1)]

// Returns the frame over one of a square's edges, and the way from center to center. A fold bends
// the paper away from the printed side.
fn Frame.across(self, direction: Direction, is_fold: Bool) -> (Frame, Vector) {
  (dx, dy) = paper_steps[direction]
  heading = plus(times(dx, @right), times(dy, @down))
  if not is_fold { return (self, times(2, heading)) }

  back = times(-1, @front)
  bent = Frame {
    right: if dx == 0 { @right } else { times(dx, back) },
    down: if dy == 0 { @down } else { times(dy, back) },
    front: heading,
  }

  (bent, plus(heading, back))
}

fn all_frames() -> List<Frame> {
  var found: List<Frame> = [Frame { right: [1, 0, 0], down: [0, 1, 0], front: [0, 0, 1] }], at = 0
  while at < found.size {
    for direction in 0..4 { found.push_unique(found[at].across(direction, true).0) }
    at += 1
  }

  found
}

const frames: List<Frame> = all_frames()

// A square of paper in space, as 16 bits for each coordinate of its center, above 16 for its frame.
// The first is in the middle of that range, which no cutout is long enough to leave.
type Tile = Int

const first_tile: Tile = 0x4000_4000_4000_0000

inline fn coordinate(tile: Tile, axis: Int) -> Int { (tile >> (16 * axis + 16)) & 0xffff }

// What to add to a tile to get the next one, by its frame, the direction and whether it's a fold.
const moves: List<Int> = List.filled_by(frames.size * 8, i => {
  (frame, way) = frames[i / 8].across(i / 2 % 4, i % 2 == 1)
  number = frames.find(frame) else panic("every frame is listed")
  (way[2] << 48) + (way[1] << 32) + (way[0] << 16) + number - i / 8
})

inline fn across(tile: Tile, direction: Int, is_fold: Bool) -> Tile {
  tile + moves[8 * (tile & 0xffff) + 2 * direction + Int(is_fold)]
}

// The axis that a frame's front is along, the two others, and 1 if it points to the high side.
data Facing { axis: u8, u: u8, v: u8, side: u8 }

const facings: List<Facing> = frames.map(frame => {
  axis = frame.front.find_where(part => part != 0) else panic("a unit vector isn't zero")
  Facing {
    axis: u8(axis),
    u: u8((axis + 1) % 3),
    v: u8((axis + 2) % 3),
    side: u8(Int(frame.front[axis] > 0)),
  }
})

// Says whether the cutout is one piece that, with a right angle at each fold, covers every square
// of the box exactly once and tears nowhere.
pub fn makes_box(cutout: Cutout, folding: Folding, box: Cuboid) -> Bool {
  claim if result { folds_into(cutout.spots, folding.faces, box) }

  area = box.area()
  if cutout.spots.size != area or folding.faces.size != area or area > max_area { return false }
  var tiles = List.filled(area, first_tile)
  if not fold_up(cutout, folding, edit tiles) { return false }

  (low, high) = bounds_of(tiles)
  extents = plus(high, times(-1, low))
  (shortest, longest) =
    (min(extents[0], min(extents[1], extents[2])), max(extents[0], max(extents[1], extents[2])))
  middle = extents[0] + extents[1] + extents[2] - shortest - longest
  if [shortest, middle, longest] != times(2, box.sides()) { return false }

  sides = [extents[0] / 2, extents[1] / 2, extents[2] / 2]
  if not covers_exactly(tiles, low, sides) { return false }
  proof tiles_make_box(tiles, cutout.spots, folding.faces, box, triple_of(low), triple_of(sides))
  true
}

// Places the tiles. Returns false if one isn't joined to an earlier one, or a joint would tear.
fn fold_up(cutout: Cutout, folding: Folding, edit tiles: [Tile]) -> Bool {
  proved require 0 < tiles.size <= max_area and tiles[0] == first_tile
  proved require cutout.spots.size == tiles.size and folding.faces.size == tiles.size
  claim tiles[0] == first_tile
  claim if result { meaning.is_one_piece(cutout.spots) }
  claim if result {
    every i in 0..tiles.size {
      is_near(tiles[i], max_area) and holds_on(tiles, cutout.spots, folding.faces, i)
    }
  }

  for i in 1..tiles.size {
    invariant every k in 0..i { is_near(tiles[k], k) }
    invariant every k in 1..i {
      Int(cutout.spots[k].parent) < k
        and are_joined(cutout.spots[k], cutout.spots[cutout.spots[k].parent])
    }

    spot = cutout.spots[i]
    parent = cutout.spots[spot.parent]
    is_held = parent.is_joined(spot.heading) & spot.is_joined(spot.heading ^ 2)
    if not (Int(spot.parent) < i and is_beside(parent, spot.heading, spot) and is_held) {
      return false
    }

    proof moves_stay_near(tiles[spot.parent], i - 1, spot.heading, folding.is_fold(i, spot.parent))
    tiles[i] = across(tiles[spot.parent], spot.heading, folding.is_fold(i, spot.parent))
  }

  var is_torn = false
  for i, spot in cutout.spots {
    invariant is_torn or every k in 0..i { holds_on(tiles, cutout.spots, folding.faces, k) }

    is_torn |= tears(cutout, folding, tiles, i, left, spot.to_left)
    is_torn |= tears(cutout, folding, tiles, i, up, spot.above)
  }

  not is_torn
}

inline fn is_beside(from: Spot, direction: Int, to: Spot) -> Bool {
  (dx, dy) = paper_steps[direction]
  (Int(from.x) + dx == Int(to.x)) & (Int(from.y) + dy == Int(to.y))
}

// Says whether a spot has a joint that doesn't lead to the other one, on the page or in space.
inline fn tears(
  cutout: Cutout,
  folding: Folding,
  tiles: [Tile],
  one: Int,
  direction: Int,
  other: Int,
) -> Bool {
  meets = is_beside(cutout.spots[one], direction, cutout.spots[other])
    & (across(tiles[one], direction, folding.is_fold(one, other)) == tiles[other])
  cutout.spots[one].is_joined(direction) & (not meets)
}

inline fn bounds_of(tiles: [Tile]) -> (Vector, Vector) {
  claim every tile in tiles { is_between(tile, result.0, result.1) }

  var low = [0xffff; 3], high = [0; 3]
  for tile in tiles {
    for axis in 0..3 {
      low[axis] = min(low[axis], coordinate(tile, axis))
      high[axis] = max(high[axis], coordinate(tile, axis))
    }
  }

  (low, high)
}

// There are as many tiles as the box has squares, so if each is on its own square, none is bare.
inline fn covers_exactly(tiles: [Tile], low: Vector, sides: Vector) -> Bool {
  proved require sides[0] > 0 and sides[1] > 0 and sides[2] > 0
  proved require every tile in tiles {
    tile >= 0 and is_within(center_of(tile).minus(triple_of(low)), triple_of(sides))
  }

  claim if result {
    are_on_own_squares(tiles, tiles.size, triple_of(low), triple_of(sides))
  }

  // The squares of the two faces across each axis are numbered together.
  first_numbers = [0, 2 * sides[1] * sides[2], 2 * sides[2] * (sides[0] + sides[1])]
  var is_covered = List.filled(tiles.size, false)
  for i, tile in tiles {
    invariant are_on_own_squares(tiles, i, triple_of(low), triple_of(sides))
    invariant every k in 0..i {
      is_covered.get(number_of(center_of(tiles[k]).minus(triple_of(low)), triple_of(sides))) == true
    }

    facing = facings[tile & 0xffff]
    depth = coordinate(tile, facing.axis) - low[facing.axis]
    u = coordinate(tile, facing.u) - low[facing.u]
    v = coordinate(tile, facing.v) - low[facing.v]
    if depth != 2 * sides[facing.axis] * facing.side or u & v & 1 == 0 { return false }
    number = first_numbers[facing.axis] + 2 * ((u >> 1) * sides[facing.v] + (v >> 1)) + facing.side
    spec at = center_of(tile).minus(triple_of(low))
    prove facing.axis < 3
        and facing.u == (facing.axis + 1) % 3
        and facing.v == (facing.axis + 2) % 3
        and facing.side < 2 by {
      cases tile & 0xffff
    }

    prove coordinate(tile, 0) == center_of(tile).x
      and coordinate(tile, 1) == center_of(tile).y
      and coordinate(tile, 2) == center_of(tile).z
    prove u % 2 == 1 and v % 2 == 1
    prove is_on_box(at, triple_of(sides))
    prove number == number_of(at, triple_of(sides))
    if replace(edit is_covered[number], true) { return false }
  }

  true
}

inline fn plus(a: Vector, b: Vector) -> Vector { [a[0] + b[0], a[1] + b[1], a[2] + b[2]] }

inline fn times(factor: Int, v: Vector) -> Vector { [factor * v[0], factor * v[1], factor * v[2]] }
