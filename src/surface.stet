// A box's surface as small tables, so that the search can roll across it with no geometry.
//
// The surface's squares are called cells, to tell them from the squares of the paper.
import ./box { Cuboid }

// A direction on the paper, in quarter turns: 0 is right, 1 is down, 2 is left and 3 is up.
pub type Direction = Int where 0 <= it < 4

// The way that a square of paper lies on the box: 4 times its cell, plus its quarter turns.
pub type Stance = u16

pub inline fn cell_of(stance: Stance) -> Int { Int(stance >> 2) }

pub inline fn turns_of(stance: Stance) -> Direction { Int(stance & 3) }

pub inline fn opposite(direction: Direction) -> Direction { direction ^ 2 }

// Returns the direction by which one stance has to be `turned` to give another on the same cell.
pub inline fn turns_between(from: Stance, to: Stance) -> Direction { turns_of(to -% from) }

// Returns the stance on the same cell whose right is this one's `direction`.
pub inline fn turned(stance: Stance, direction: Direction) -> Stance {
  (stance & ~u16(3)) | (((stance & 3) + u16(direction)) & 3)
}

// A way to turn or mirror the box onto itself. It takes each stance s to images[s].
pub data Symmetry { is_mirror: Bool, images: List<Stance> }

pub type Surface {
  pub readonly box: Cuboid,
  // rolls[s][d] is the stance of the next square in direction d, if it's joined to one in stance s.
  pub readonly rolls: List<[Stance; 4]>,
  // The face that each cell is on, from 0 to 5. Opposite faces add up to 5.
  pub readonly faces: List<u8>,
  pub readonly symmetries: List<Symmetry>,  // The first changes nothing.
  // The stances that no turn of the box takes to a lower one.
  pub readonly distinct_stances: List<Stance>,
}

pub fn Surface.new(box: Cuboid) -> Surface {
  sides = box.sides()
  poses = all_poses(sides)
  var stances = Map<Pose, Stance>()
  for stance, pose in poses { stances[pose] = u16(stance) }

  ahead = poses.map(pose => stance_of(stances, pose.ahead(sides)))
  symmetries = motions(sides).map(motion => Symmetry {
    is_mirror: motion.is_mirror(),
    images: poses.map(pose => stance_of(stances, motion.apply(pose))),
  })

  Surface {
    box,
    rolls: List.filled_by(poses.size, stance => rolls_from(u16(stance), ahead)),
    faces: List.filled_by(box.area(), cell => u8(poses[4 * cell].face())),
    distinct_stances: List.filled_by(poses.size, stance => u16(stance)).filter(stance => {
      symmetries.all(symmetry => symmetry.is_mirror or symmetry.images[stance] >= stance)
    }),
    symmetries,
  }
}

pub fn Surface.area(self) -> Size { @faces.size }

// Says whether the upper right corner of a square in this stance is a corner of the box.
pub inline fn Surface.starts_at_corner(self, stance: Stance) -> Bool {
  cell_of(@rolls[@rolls[stance][0]][3]) == cell_of(@rolls[stance][3])
}

// To roll in a direction, turn that way, go ahead and turn back.
fn rolls_from(stance: Stance, ahead: [Stance]) -> [Stance; 4] {
  var rolls = [Stance(0); 4]
  for direction in 0..4 {
    rolls[direction] = turned(ahead[turned(stance, direction)], (4 - direction) % 4)
  }

  rolls
}

fn stance_of(stances: Map<Pose, Stance>, pose: Pose) -> Stance {
  stances.get(pose) else panic("every pose on the surface has a stance")
}

// Space is measured in half squares from the middle of the box, so cells have whole centers.
type Vector = [Int; 3]

// A stance in space. `right` and `out` are unit vectors, and `out` points away from the box.
data Pose { center: Vector, right: Vector, out: Vector }

// Lists the poses in the order of their stances.
fn all_poses(sides: Vector) -> List<Pose> {
  var poses = List<Pose>()
  for axis in 0..3 {
    (u, v) = ((axis + 1) % 3, (axis + 2) % 3)
    for sign in [-1, 1] {
      for i in 0..sides[u] * sides[v] {
        var pose = Pose { center: [0; 3], right: [0; 3], out: [0; 3] }
        pose.center[axis] = sign * sides[axis]
        pose.center[u] = 2 * (i % sides[u]) + 1 - sides[u]
        pose.center[v] = 2 * (i / sides[u]) + 1 - sides[v]
        pose.right[u] = 1
        pose.out[axis] = sign
        for _ in 0..4 {
          poses.push(pose)
          pose.right = cross(pose.right, pose.out)
        }
      }
    }
  }

  poses
}

// Returns the pose of the square to the right, which bends over the box's edge if there is one.
fn Pose.ahead(self, sides: Vector) -> Pose {
  straight = vector(axis => @center[axis] + 2 * @right[axis])
  if [0, 1, 2].all(axis => straight[axis].abs() <= sides[axis]) {
    return Pose { ..self, center: straight }
  }

  Pose {
    center: vector(axis => @center[axis] + @right[axis] - @out[axis]),
    right: vector(axis => -@out[axis]),
    out: @right,
  }
}

fn Pose.face(self) -> Int {
  axis = @out.find_where(part => part != 0) else panic("a unit vector isn't zero")
  if @out[axis] < 0 { axis } else { 5 - axis }
}

// A turn or a reflection of space, which reorders the axes and then reverses some of them.
data Motion { axes: Vector, signs: Vector }

// Lists the motions that take a box with these sides onto itself.
fn motions(sides: Vector) -> List<Motion> {
  var found = List<Motion>()
  for axes in [[0, 1, 2], [1, 2, 0], [2, 0, 1], [0, 2, 1], [1, 0, 2], [2, 1, 0]] {
    if vector(axis => sides[axes[axis]]) != sides { continue }
    for flips in 0..8 {
      found.push(Motion { axes, signs: vector(axis => 1 - 2 * ((flips >> axis) & 1)) })
    }
  }

  found
}

fn Motion.moved(self, v: Vector) -> Vector { vector(axis => @signs[axis] * v[@axes[axis]]) }

fn Motion.apply(self, pose: Pose) -> Pose {
  Pose { center: @moved(pose.center), right: @moved(pose.right), out: @moved(pose.out) }
}

fn Motion.is_mirror(self) -> Bool {
  cross(@moved([1, 0, 0]), @moved([0, 1, 0])) != @moved([0, 0, 1])
}

fn vector(part: fn(Int) -> Int) -> Vector { [part(0), part(1), part(2)] }

fn cross(a: Vector, b: Vector) -> Vector {
  [a[1] * b[2] - a[2] * b[1], a[2] * b[0] - a[0] * b[2], a[0] * b[1] - a[1] * b[0]]
}
