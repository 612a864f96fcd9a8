// Boxes, paper and cutouts that several tests share.
import random
import ./box { Cuboid }
import ./cutout { Cutout }
import ./paper { Paper }
import ./plain_cutout { Point, cutout_of }
import ./surface { Stance, Surface, cell_of }

pub const a4 = Paper { width: 210, height: 297 }

pub type SmallSide = Int where 1 <= it <= 4

pub fn surface_of(box: Str) -> Surface { Surface.new(Cuboid.parse(box)) }

// Grows a net of one box at random. It may have slits, loops and holes.
pub fn any_net(surface: Surface, seed: u64) -> Cutout { any_net_with_joints(surface, seed).0 }

// Also returns a bit for each edge of each cell, which is set where the net is joined.
pub fn any_net_with_joints(surface: Surface, seed: u64) -> (Cutout, List<u8>) {
  var rng = random.new(seed)
  loop {
    var placed = Map<Point, Stance>(), cells = Set<Int>(), points = List<Point>()
    var offers: List<(Point, Stance)> = [(Point { x: 0, y: 0 }, 0)]
    while not offers.is_empty() {
      (center, stance) = offers.swap_remove(rng.below(offers.size))
      if placed.has(center) or not cells.add(cell_of(stance)) { continue }
      placed[center] = stance
      points.push(center)
      for direction in 0..4 {
        next = (center.moved(direction, 2), surface.rolls[stance][direction])
        if placed.get(next.0) == next.1 { points.push(center.moved(direction, 1)) }
        offers.push(next)
      }
    }

    if placed.size < surface.area() { continue }
    var joints = List.filled(surface.area(), u8(0))
    for center, stance in placed {
      for direction in 0..4 {
        if placed.get(center.moved(direction, 2)) == surface.rolls[stance][direction] {
          joints[cell_of(stance)] |= u8(1) << ((Int(stance) + direction) % 4)
        }
      }
    }

    return (cutout_of(points), joints)
  }
}

// Reads a sketch in which o is a square, and - and | are joints.
pub fn sketch(rows: [Str]) -> Cutout {
  var points = List<Point>()
  for y, row in rows {
    for x, symbol in row.bytes {
      if symbol != ' ' { points.push(Point { x, y }) }
    }
  }

  cutout_of(points)
}

// The best-known net of a cube.
pub fn cross() -> Cutout { sketch(["  o", "  |", "o-o-o", "  |", "  o", "  |", "  o"]) }

// A net of a 1x1x2 box, whose middle is a block that can hold together or have a slit.
pub fn block(is_slit: Bool) -> Cutout {
  top = if is_slit { "o-o-o o" } else { "o-o-o-o" }
  sketch(["o", "|", top, "| | | |", "o-o-o-o", "|", "o"])
}

// Folds into both 1x1x5 and 1x2x3, but only if the slit at its lower right is cut.
pub fn slit_net() -> Cutout {
  sketch([
    "            o   o",
    "            |   |",
    "o     o   o-o-o-o",
    "|     |   |     |",
    "o-o-o-o-o-o     o",
    "| |       |     |",
    "o-o       o-o-o o",
    "          |",
    "          o",
  ])
}
