// The plain version of drawing.stet, which works out one character at a time.
import ./cutout { Cutout }
import ./net { Net, Plan }
import ./plain_cutout { Picture, Point, picture_of }
import ./plain_folding { Folding }

const gap = "    "

// What to do along one edge of the paper's grid, and how that's drawn.
table Edge | level: Str | upright: Str {
  leave    | "   "      | " "
  fold     | "..."      | ":"
  cut      | "---"      | "|"
  slit     | "###"      | "#"
}

pub fn draw(net: Net) -> Text {
  left = panel(net.cutout, net.first)
  right = panel(net.cutout, net.second)
  width = left.map(line => line.size).max() else panic("a panel has a title")
  var text = ""
  for row, line in left {
    both = "{line.pad_end(width)}{gap}{right[row]}"
    text.add("{both.trim_end()}\n")
  }

  text
}

fn panel(cutout: Cutout, plan: Plan) -> List<Text> {
  faces = Folding.by_center(cutout, plan.folding.faces).faces
  picture = picture_of(cutout)
  var lines: List<Text> = ["{plan.box}"]
  for y in -1..=picture.height {
    var line = ""
    for x in -1..=picture.width {
      point = Point { x, y }
      match (x % 2 == 0, y % 2 == 0) {
        (true, true) => if faces.get(point) is some(face) {
          line.add(" {face + 1} ")
        } else {
          line.add("   ")
        }
        (true, false) => line.add(edge_at(point, picture, faces).level)
        (false, true) => line.add(edge_at(point, picture, faces).upright)
        (false, false) => line.push(corner_at(point, picture, faces))
      }
    }

    lines.push(line)
  }

  lines
}

fn edge_at(edge: Point, picture: Picture, faces: Map<Point, Int>) -> Edge {
  if picture.has(edge) {
    (one, other) = edge.sides()
    return if faces.get(one) != faces.get(other) { :fold } else { :leave }
  }

  if picture.is_slit(edge) { return :slit }
  (before, after) = edge.sides()
  if picture.has(before) or picture.has(after) { :cut } else { :leave }
}

fn corner_at(corner: Point, picture: Picture, faces: Map<Point, Int>) -> u8 {
  var symbol: u8 = ' '
  for direction in 0..4 {
    match edge_at(corner.moved(direction, 1), picture, faces) {
      :cut | :slit => return '+'
      :fold => symbol = '.'
      :leave => {}
    }
  }

  symbol
}
