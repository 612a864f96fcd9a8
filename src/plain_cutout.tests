// The plain version of cutout.stet, which builds all eight positions as pictures, and compares
// them.
import ./cutout { Cutout, Scrap }
import ./surface { Direction }

// A place on the paper, in half squares. A square's center has an even x and y, and the middle of
// an edge has one of them odd.
pub data Point { x: Int, y: Int }

pub fn Point.moved(self, direction: Direction, half_squares: Int) -> Point {
  match direction {
    0 => Point { x: @x + half_squares, y: @y }
    1 => Point { x: @x, y: @y + half_squares }
    2 => Point { x: @x - half_squares, y: @y }
    else => Point { x: @x, y: @y - half_squares }
  }
}

pub fn Point.is_center(self) -> Bool { @x % 2 == 0 and @y % 2 == 0 }

// Returns the centers of the squares on the two sides of an edge.
pub fn Point.sides(self) -> (Point, Point) {
  across: Direction = if @x % 2 == 0 { 1 } else { 0 }
  (@moved(across, -1), @moved(across, 1))
}

// `paper` has a row for each y. It's true at each square's center and at each joint, which is an
// edge where two squares hold together. An edge between two squares that isn't a joint is a slit.
pub type Picture { pub readonly width: Size, pub readonly height: Size, paper: List<Bool> }

pub Picture is Equal

// Makes a picture from its squares' centers and its joints. Turned, mirrored or shifted copies of
// the points give an equal picture, which is no wider than it's tall.
pub fn Picture.of(points: [Point]) -> Picture {
  require not points.is_empty()

  var best = Picture.as_placed(points), view = copy points
  for step in 1..8 {
    // Two reflections in turn go through all eight positions.
    for edit point in view {
      point = if step % 2 == 0 {
        Point { x: point.y, y: point.x }
      } else {
        Point { ..point, x: -point.x }
      }
    }

    other = Picture.as_placed(view)
    if other.width < best.width or (other.width == best.width and other.paper > best.paper) {
      best = other
    }
  }

  best
}

fn Picture.as_placed(points: [Point]) -> Picture {
  var low = points[0], high = points[0]
  for point in points {
    low = Point { x: min(low.x, point.x), y: min(low.y, point.y) }
    high = Point { x: max(high.x, point.x), y: max(high.y, point.y) }
  }

  (width, height) = (high.x - low.x + 1, high.y - low.y + 1)
  var paper = List.filled(width * height, false)
  for point in points { paper[(point.y - low.y) * width + point.x - low.x] = true }
  Picture { width, height, paper }
}

// Says whether there's a square or a joint at a point, which may be outside the picture.
pub fn Picture.has(self, point: Point) -> Bool {
  0 <= point.x < @width and 0 <= point.y < @height and @paper[point.y * @width + point.x]
}

pub fn Picture.is_slit(self, edge: Point) -> Bool {
  (before, after) = edge.sides()
  (edge.x + edge.y) % 2 != 0 and @has(before) and @has(after) and not @has(edge)
}

// Lists the squares' centers, in reading order.
pub fn Picture.squares(self) -> List<Point> {
  @points_where(point => point.is_center() and @has(point))
}

pub fn Picture.slits(self) -> List<Point> { @points_where(point => @is_slit(point)) }

// Lists the grid points with exactly two squares around them, diagonally opposite.
pub fn Picture.pinches(self) -> List<Point> {
  @points_where(point => {
    around = [(-1, -1), (1, -1), (1, 1), (-1, 1)].filter(((dx, dy)) => @has(Point {
      x: point.x + dx,
      y: point.y + dy,
    }))

    is_corner = point.x % 2 == 1 and point.y % 2 == 1
    is_corner and around is [(x, y), opposite] and opposite == (-x, -y)
  })
}

// Returns the same picture with one of its slits left uncut.
pub fn Picture.without_slit(self, slit: Point) -> Picture {
  require @is_slit(slit)

  Picture.of(@points_where(point => point == slit or @has(point)))
}

pub fn Picture.points_where(self, test: fn(Point) -> Bool) -> List<Point> {
  var points = List<Point>()
  for y in 0..@height {
    for x in 0..@width {
      if test(Point { x, y }) { points.push(Point { x, y }) }
    }
  }

  points
}

pub fn cutout_of(points: [Point]) -> Cutout {
  all = Set.of(points)
  scraps = all.keys().filter(point => point.is_center()).map(center => {
    var joints: u8 = 0
    for direction in 0..4 {
      joints |= u8(Int(all.has(center.moved(direction, 1)))) << direction
    }

    Scrap { x: i16(center.x / 2), y: i16(center.y / 2), joints }
  })

  Cutout.of(scraps) else panic("a set has no point twice")
}

// Returns the picture of a cutout as it lies, with no turning.
pub fn picture_of(cutout: Cutout) -> Picture {
  var points = List<Point>()
  for spot in cutout.spots {
    center = Point { x: 2 * Int(spot.x), y: 2 * Int(spot.y) }
    points.push(center)
    for direction in 0..4 {
      if spot.is_joined(direction) { points.push(center.moved(direction, 1)) }
    }
  }

  Picture.as_placed(points)
}
