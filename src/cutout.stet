// A flat piece of paper made of squares, in the one position that stands for all eight of its turns
// and mirror images.
import ./layout { Joints }
import ./surface { Direction, Stance, Surface, cell_of, turned }

// A place on the paper, in half squares. A square's center has an even x and y, and the middle of
// an edge has one of them odd.
pub data Point { x: Int, y: Int }

pub fn Point.moved(self, direction: Direction, half_squares: Int) -> Point {
  match direction {
    0 => Point { x: @x + half_squares, y: @y }
    1 => Point { x: @x, y: @y + half_squares }
    2 => Point { x: @x - half_squares, y: @y }
    else => Point { x: @x, y: @y - half_squares }
  }
}

pub fn Point.is_center(self) -> Bool { @x % 2 == 0 and @y % 2 == 0 }

// Returns the centers of the squares on the two sides of an edge.
pub fn Point.sides(self) -> (Point, Point) {
  across: Direction = if @x % 2 == 0 { 1 } else { 0 }
  (@moved(across, -1), @moved(across, 1))
}

pub const left: Direction = 2
pub const up: Direction = 3

// A square of a cutout. Each but the first is joined to an earlier one, its parent, from which it
// lies in the direction `heading`. Where there's no such square, a spot names itself.
pub data Spot {
  x: u16,
  y: u16,
  parent: u16,
  to_left: u16,
  above: u16,
  heading: u8,
  joints: u8,  // a bit for each direction
}

pub inline fn Spot.is_joined(self, direction: Int) -> Bool { (@joints >> direction) & 1 == 1 }

// `paper` has a row for each y. It's true at each square's center and at each joint, which is an
// edge where two squares hold together. An edge between two squares that isn't a joint is a slit.
pub type Cutout {
  pub readonly width: Size,
  pub readonly height: Size,
  paper: List<Bool>,
  pub readonly columns: Size = 0,
  pub readonly rows: Size = 0,
  pub readonly slit_count: Size = 0,
  pub readonly spots: List<Spot> = [],
  pub readonly is_one_piece: Bool = true,
}

pub Cutout is Equal

// Makes a cutout from its squares' centers and its joints. Turned, mirrored or shifted copies of
// the points give an equal cutout, which is no wider than it's tall.
pub fn Cutout.of(points: [Point]) -> Cutout {
  require not points.is_empty()

  var best = Cutout.as_placed(points), view = copy points
  for step in 1..8 {
    // Two reflections in turn go through all eight positions.
    for edit point in view {
      point = if step % 2 == 0 {
        Point { x: point.y, y: point.x }
      } else {
        Point { ..point, x: -point.x }
      }
    }

    other = Cutout.as_placed(view)
    if other.width < best.width or (other.width == best.width and other.paper > best.paper) {
      best = other
    }
  }

  best.list_spots()
  best
}

fn Cutout.list_spots(edit self) {
  @columns = (@width + 1) / 2
  @rows = (@height + 1) / 2
  @slit_count = @slits().size
  var numbers = Map<Point, u16>(), at = 0
  for first in @squares() {
    if numbers.has(first) { continue }
    @is_one_piece = numbers.size == 0
    @add_spot(first, u16(at), 0, edit numbers)
    while at < @spots.size {
      for direction in 0..4 {
        next = @spots[at].center().moved(direction, 2)
        if @spots[at].is_joined(direction) and not numbers.has(next) {
          @add_spot(next, u16(at), direction, edit numbers)
        }
      }

      at += 1
    }
  }

  for edit spot in @spots {
    if numbers.get(spot.center().moved(left, 2)) is some(number) { spot.to_left = number }
    if numbers.get(spot.center().moved(up, 2)) is some(number) { spot.above = number }
  }
}

fn Cutout.add_spot(
  edit self,
  center: Point,
  parent: u16,
  heading: Direction,
  edit numbers: Map<Point, u16>,
) {
  var joints: u8 = 0
  for direction in 0..4 {
    joints |= u8(Int(@has(center.moved(direction, 1)))) << direction
  }

  number = u16(@spots.size)
  numbers[center] = number
  @spots.push(Spot {
    x: u16(center.x / 2),
    y: u16(center.y / 2),
    parent,
    to_left: number,
    above: number,
    heading: u8(heading),
    joints,
  })
}

pub fn Spot.center(self) -> Point { Point { x: 2 * Int(@x), y: 2 * Int(@y) } }

// Spreads out a layout of a box's cells. Returns none if one square would lie on another.
pub fn Cutout.unfold(joints: [Joints], surface: Surface) -> Cutout? {
  var waiting: List<(Stance, Point)> = [(0, Point { x: 0, y: 0 })], points = List<Point>()
  var is_placed = List.filled(joints.size, false)
  while waiting.pop() is some((stance, center)) {
    if replace(edit is_placed[cell_of(stance)], true) { continue }
    points.push(center)
    for direction in 0..4 {
      if (joints[cell_of(stance)] >> (turned(stance, direction) & 3)) & 1 == 0 { continue }
      points.push(center.moved(direction, 1))
      waiting.push((surface.rolls[stance][direction], center.moved(direction, 2)))
    }
  }

  cutout = Cutout.of(points)
  if cutout.squares().size == joints.size { cutout } else { none }
}

fn Cutout.as_placed(points: [Point]) -> Cutout {
  var low = points[0], high = points[0]
  for point in points {
    low = Point { x: min(low.x, point.x), y: min(low.y, point.y) }
    high = Point { x: max(high.x, point.x), y: max(high.y, point.y) }
  }

  (width, height) = (high.x - low.x + 1, high.y - low.y + 1)
  var paper = List.filled(width * height, false)
  for point in points { paper[(point.y - low.y) * width + point.x - low.x] = true }
  Cutout { width, height, paper }
}

// Says whether there's a square or a joint at a point, which may be outside the cutout.
pub fn Cutout.has(self, point: Point) -> Bool {
  0 <= point.x < @width and 0 <= point.y < @height and @paper[point.y * @width + point.x]
}

pub fn Cutout.is_slit(self, edge: Point) -> Bool {
  (before, after) = edge.sides()
  (edge.x + edge.y) % 2 != 0 and @has(before) and @has(after) and not @has(edge)
}

// Lists the squares' centers, in reading order.
pub fn Cutout.squares(self) -> List<Point> {
  @points_where(point => point.is_center() and @has(point))
}

pub fn Cutout.slits(self) -> List<Point> { @points_where(point => @is_slit(point)) }

// Returns the same cutout with one of its slits left uncut.
pub fn Cutout.without_slit(self, slit: Point) -> Cutout {
  require @is_slit(slit)

  Cutout.of(@points_where(point => point == slit or @has(point)))
}

fn Cutout.points_where(self, test: fn(Point) -> Bool) -> List<Point> {
  var points = List<Point>()
  for y in 0..@height {
    for x in 0..@width {
      if test(Point { x, y }) { points.push(Point { x, y }) }
    }
  }

  points
}
