// What it means for a cutout to fold into a box, for the claims. None of this is ever run, and it
// calls none of the code that it judges.
import ./box { Cuboid }
import ./cutout { Spot }

// The squares are one piece, and with a right angle wherever two faces meet, they cover each square
// of the box exactly once and tear nowhere.
pub spec fn folds_into(spots: [Spot], faces: [u8], box: Cuboid) -> Bool {
  is_one_piece(spots) and any model: Model {
    has_sides(box, model.sides)
      and follows_the_folds(model.poses, spots, faces)
      and covers_once(model.poses, model.sides)
  }
}

// A position or a direction in space, in half squares.
pub spec data Triple { x: Int, y: Int, z: Int }

// A square of paper in space, with the paper's directions. `front` points out of its printed side.
pub spec data Pose { center: Triple, right: Triple, down: Triple, front: Triple }

// The folded paper, with a pose for each spot. One corner of the box is at the origin.
pub spec data Model { poses: List<Pose>, sides: Triple }

// A drawing shows each square's left and top edges, so these two say what the user leaves uncut.
pub spec fn holds_to_left(spot: Spot, other: Spot) -> Bool {
  has_bit(spot.joints, 2) and Int(other.x) + 1 == Int(spot.x) and other.y == spot.y
}

pub spec fn holds_above(spot: Spot, other: Spot) -> Bool {
  has_bit(spot.joints, 3) and other.x == spot.x and Int(other.y) + 1 == Int(spot.y)
}

pub spec fn are_joined(a: Spot, b: Spot) -> Bool {
  holds_to_left(a, b) or holds_to_left(b, a) or holds_above(a, b) or holds_above(b, a)
}

pub spec fn is_one_piece(spots: [Spot]) -> Bool {
  every i in 1..spots.size {
    any j in 0..i { are_joined(spots[i], spots[j]) }
  }
}

pub spec fn follows_the_folds(poses: [Pose], spots: [Spot], faces: [u8]) -> Bool {
  if spots.size == 0 or poses.size != spots.size or faces.size != spots.size { return false }
  poses[0].is_level() and every i in 0..spots.size {
    every j in 0..spots.size {
      is_fold = faces[i] != faces[j]
      (not holds_to_left(spots[i], spots[j]) or poses[j] == poses[i].to_left(is_fold))
        and (not holds_above(spots[i], spots[j]) or poses[j] == poses[i].above(is_fold))
    }
  }
}

pub spec fn Pose.is_level(self) -> Bool {
  @right == Triple { x: 1, y: 0, z: 0 }
    and @down == Triple { x: 0, y: 1, z: 0 }
    and @front == Triple { x: 0, y: 0, z: 1 }
}

// A fold bends the paper away from its printed side.
pub spec fn Pose.to_left(self, is_fold: Bool) -> Pose {
  if not is_fold {
    return Pose { ..self, center: @center.minus(@right).minus(@right) }
  }

  Pose {
    center: @center.minus(@right).minus(@front),
    right: @front,
    down: @down,
    front: @right.negated(),
  }
}

pub spec fn Pose.above(self, is_fold: Bool) -> Pose {
  if not is_fold {
    return Pose { ..self, center: @center.minus(@down).minus(@down) }
  }

  Pose {
    center: @center.minus(@down).minus(@front),
    right: @right,
    down: @front,
    front: @down.negated(),
  }
}

pub spec fn Triple.minus(self, other: Triple) -> Triple {
  Triple { x: @x - other.x, y: @y - other.y, z: @z - other.z }
}

pub spec fn Triple.negated(self) -> Triple { Triple { x: -@x, y: -@y, z: -@z } }

pub spec fn has_sides(box: Cuboid, sides: Triple) -> Bool {
  (x, y, z) = (sides.x, sides.y, sides.z)
  [(x, y, z), (x, z, y), (y, x, z), (y, z, x), (z, x, y), (z, y, x)].any(
    ((short, middle, long)) => short == box.short and middle == box.middle and long == box.long
  )
}

pub spec fn covers_once(poses: [Pose], sides: Triple) -> Bool {
  (every pose in poses { is_on_box(pose.center, sides) })
    and poses.all_distinct(pose => pose.center)
    and every center: Triple {
      if is_on_box(center, sides) {
        any pose in poses { pose.center == center }
      }
    }
}

// Says whether a point is the center of one of the squares on a box's surface.
pub spec fn is_on_box(at: Triple, sides: Triple) -> Bool {
  is_at_end(at.x, sides.x) and is_along(at.y, sides.y) and is_along(at.z, sides.z)
    or is_along(at.x, sides.x) and is_at_end(at.y, sides.y) and is_along(at.z, sides.z)
    or is_along(at.x, sides.x) and is_along(at.y, sides.y) and is_at_end(at.z, sides.z)
}

spec fn is_at_end(at: Int, side: Int) -> Bool { at == 0 or at == 2 * side }

spec fn is_along(at: Int, side: Int) -> Bool { 0 < at < 2 * side and at % 2 == 1 }
