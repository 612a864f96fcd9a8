// Cutouts that several tests share.
import ./cutout { Cutout, Point }

// Reads a sketch in which o is a square, and - and | are joints.
pub fn sketch(rows: [Str]) -> Cutout {
  var points = List<Point>()
  for y, row in rows {
    for x, symbol in row.bytes {
      if symbol != ' ' { points.push(Point { x, y }) }
    }
  }

  Cutout.of(points)
}

// The best-known net of a cube.
pub fn cross() -> Cutout { sketch(["  o", "  |", "o-o-o", "  |", "  o", "  |", "  o"]) }
