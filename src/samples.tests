// Cutouts that several tests share.
import ./cutout { Cutout, Point }

// Reads a sketch in which o is a square, and - and | are joints.
pub fn sketch(rows: [Str]) -> Cutout {
  var points = List<Point>()
  for y, row in rows {
    for x, symbol in row.bytes {
      if symbol != ' ' { points.push(Point { x, y }) }
    }
  }

  Cutout.of(points)
}

// The best-known net of a cube.
pub fn cross() -> Cutout { sketch(["  o", "  |", "o-o-o", "  |", "  o", "  |", "  o"]) }

// A net of a 1x1x2 box, whose middle is a block that can hold together or have a slit.
pub fn block(is_slit: Bool) -> Cutout {
  top = if is_slit { "o-o-o o" } else { "o-o-o-o" }
  sketch(["o", "|", top, "| | | |", "o-o-o-o", "|", "o"])
}

// Folds into both 1x1x5 and 1x2x3, but only if the slit at its lower right is cut.
pub fn slit_net() -> Cutout {
  sketch([
    "            o   o",
    "            |   |",
    "o     o   o-o-o-o",
    "|     |   |     |",
    "o-o-o-o-o-o     o",
    "| |       |     |",
    "o-o       o-o-o o",
    "          |",
    "          o",
  ])
}
