// Why the packed tiles and the numbered squares mean what meaning.stet says.
part of assembly

spec fn triple_of(vector: Vector) -> Triple { Triple { x: vector[0], y: vector[1], z: vector[2] } }

spec fn center_of(tile: Int) -> Triple {
  Triple {
    x: tile / 0x1_0000 % 0x1_0000,
    y: tile / 0x1_0000_0000 % 0x1_0000,
    z: tile / 0x1_0000_0000_0000,
  }
}

spec fn pose_of(tile: Int, corner: Triple) -> Pose {
  frame = frames.get(tile % 0x1_0000) else frames[0]
  Pose {
    center: center_of(tile).minus(corner),
    right: triple_of(frame.right),
    down: triple_of(frame.down),
    front: triple_of(frame.front),
  }
}

// The tile has a frame, and is at most this many squares from the first along each axis.
spec fn is_near(tile: Int, squares: Int) -> Bool {
  center = center_of(tile)
  tile >= 0
    and tile % 0x1_0000 < 24
    and (center.x - 0x4000).abs() <= 2 * squares
    and (center.y - 0x4000).abs() <= 2 * squares
    and (center.z - 0x4000).abs() <= 2 * squares
}

spec fn moved(tile: Int, direction: Int, is_fold: Bool) -> Int {
  tile + (moves.get(8 * (tile % 0x1_0000) + 2 * direction + Int(is_fold)) else 0)
}

proof fn moves_stay_near(tile: Int, squares: Int, direction: Int, is_fold: Bool) {
  require is_near(tile, squares), squares <= max_area, 0 <= direction < 4
  claim is_near(moved(tile, direction, is_fold), squares + 1) by { cases tile % 0x1_0000 }
}

proof fn moves_follow_folds(tile: Int, is_fold: Bool, corner: Triple) {
  require is_near(tile, max_area)

  spec pose = pose_of(tile, corner)
  claim pose_of(moved(tile, 2, is_fold), corner) == pose.to_left(is_fold)

  claim pose_of(moved(tile, 3, is_fold), corner) == pose.above(is_fold)
}

// Each joint that's drawn on a spot's left or top leads to the neighbor that the spot names.
spec fn holds_on(tiles: [Int], spots: [Spot], faces: [u8], i: Int) -> Bool {
  require 0 <= i < spots.size and tiles.size == spots.size and faces.size == spots.size

  (spot, to_left, above) = (spots[i], Int(spots[i].to_left), Int(spots[i].above))
  (not has_bit(spot.joints, 2)
      or to_left < spots.size
        and meaning.holds_to_left(spot, spots[to_left])
        and tiles[to_left] == moved(tiles[i], 2, faces[i] != faces[to_left]))
    and (not has_bit(spot.joints, 3)
      or above < spots.size
        and meaning.holds_above(spot, spots[above])
        and tiles[above] == moved(tiles[i], 3, faces[i] != faces[above]))
}

spec fn is_between(tile: Int, low: Vector, high: Vector) -> Bool {
  at = center_of(tile)
  tile < 0 or low[0] <= at.x <= high[0] and low[1] <= at.y <= high[1] and low[2] <= at.z <= high[2]
}

spec fn is_within(at: Triple, sides: Triple) -> Bool {
  0 <= at.x <= 2 * sides.x and 0 <= at.y <= 2 * sides.y and 0 <= at.z <= 2 * sides.z
}

spec fn number_of(at: Triple, sides: Triple) -> Int {
  if at.x % 2 == 0 {
    2 * (at.y / 2 * sides.z + at.z / 2) + Int(at.x != 0)
  } else if at.y % 2 == 0 {
    2 * sides.y * sides.z + 2 * (at.z / 2 * sides.x + at.x / 2) + Int(at.y != 0)
  } else {
    2 * sides.z * (sides.x + sides.y) + 2 * (at.x / 2 * sides.y + at.y / 2) + Int(at.z != 0)
  }
}

spec fn area_of(sides: Triple) -> Int {
  2 * (sides.x * sides.y + sides.y * sides.z + sides.z * sides.x)
}

spec fn are_on_own_squares(tiles: [Int], count: Int, low: Triple, sides: Triple) -> Bool {
  every i in 0..min(count, tiles.size) {
    at = center_of(tiles[i]).minus(low)
    is_on_box(at, sides) and every j in 0..i {
      number_of(center_of(tiles[j]).minus(low), sides) != number_of(at, sides)
    }
  }
}

// In a grid that's read row by row, each place has a number of its own.
proof fn rows_are_apart(row: Int, column: Int, other_row: Int, other_column: Int, width: Int) {
  require 0 <= column < width, 0 <= other_column
  claim if row < other_row { row * width + column < other_row * width + other_column }
}

// Each pair of faces has its own run of numbers.
proof fn number_is_in_its_run(at: Triple, sides: Triple) {
  require is_on_box(at, sides), sides.x > 0, sides.y > 0, sides.z > 0
  claim 0 <= number_of(at, sides) < area_of(sides)
  claim (at.x % 2 == 0) == (number_of(at, sides) < 2 * sides.y * sides.z)
  claim (at.z % 2 == 0) == (number_of(at, sides) >= 2 * sides.z * (sides.x + sides.y))

  // A face's last number comes before the row that would follow it.
  if at.x % 2 == 0 {
    rows_are_apart(at.y / 2, at.z / 2, sides.y, 0, sides.z)
  } else if at.y % 2 == 0 {
    rows_are_apart(at.z / 2, at.x / 2, sides.z, 0, sides.x)
  } else {
    rows_are_apart(at.x / 2, at.y / 2, sides.x, 0, sides.y)
  }
}

proof fn numbers_differ(a: Triple, b: Triple, sides: Triple) {
  require is_on_box(a, sides), is_on_box(b, sides), sides.x > 0, sides.y > 0, sides.z > 0
  require number_of(a, sides) == number_of(b, sides)
  claim a == b

  number_is_in_its_run(a, sides)
  number_is_in_its_run(b, sides)

  // They're on the same pair of faces, and neither is in an earlier row than the other.
  if a.x % 2 == 0 {
    rows_are_apart(a.y / 2, a.z / 2, b.y / 2, b.z / 2, sides.z)
    rows_are_apart(b.y / 2, b.z / 2, a.y / 2, a.z / 2, sides.z)
  } else if a.y % 2 == 0 {
    rows_are_apart(a.z / 2, a.x / 2, b.z / 2, b.x / 2, sides.x)
    rows_are_apart(b.z / 2, b.x / 2, a.z / 2, a.x / 2, sides.x)
  } else {
    rows_are_apart(a.x / 2, a.y / 2, b.x / 2, b.y / 2, sides.y)
    rows_are_apart(b.x / 2, b.y / 2, a.x / 2, a.y / 2, sides.y)
  }
}

proof fn none_is_bare(poses: [Pose], sides: Triple) {
  require sides.x > 0, sides.y > 0, sides.z > 0, poses.size == area_of(sides)
  require every pose in poses { is_on_box(pose.center, sides) }
  require poses.all_distinct(pose => number_of(pose.center, sides))
  claim meaning.covers_once(poses, sides)

  // There are as many poses as numbers, so every square's number is some pose's.
  prove every pose in poses { 0 <= number_of(pose.center, sides) < area_of(sides) }

  pigeonhole_in_range(poses, pose => number_of(pose.center, sides), 0, area_of(sides))
  prove every center: Triple {
    if is_on_box(center, sides) {
      any pose in poses { pose.center == center }
    }
  } by {
    number_is_in_its_run(center, sides)
    if poses.first_where(pose => number_of(pose.center, sides) == number_of(center, sides))
        is some(pose) {
      numbers_differ(pose.center, center, sides)
    }
  }
}

proof fn tiles_make_box(
  tiles: [Int],
  spots: [Spot],
  faces: [u8],
  box: Cuboid,
  low: Triple,
  sides: Triple,
) {
  require meaning.has_sides(box, sides),
    meaning.is_one_piece(spots),
    cutout.are_apart(spots, spots.size)
  require tiles.size == box.area(), spots.size == tiles.size, faces.size == tiles.size
  require tiles[0] == first_tile, are_on_own_squares(tiles, tiles.size, low, sides)
  require every i in 0..tiles.size {
    is_near(tiles[i], max_area) and holds_on(tiles, spots, faces, i)
  }

  claim folds_into(spots, faces, box)

  poses = tiles.map(tile => pose_of(tile, low))
  none_is_bare(poses, sides)
  prove every i in 0..spots.size {
    every j in 0..spots.size {
      (not meaning.holds_to_left(spots[i], spots[j])
          or poses[j] == poses[i].to_left(faces[i] != faces[j]))
        and (not meaning.holds_above(spots[i], spots[j])
          or poses[j] == poses[i].above(faces[i] != faces[j]))
    }
  } by {
    prove holds_on(tiles, spots, faces, i)
    moves_follow_folds(tiles[i], true, low)
    moves_follow_folds(tiles[i], false, low)
  }

  prove meaning.follows_the_folds(poses, spots, faces)
}
