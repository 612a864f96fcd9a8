// Draws a net as text, once for each box, side by side.
//
// A square takes four columns and two lines, and shares its outline with its neighbors.
import ./cutout { Cutout, left, up }
import ./folding { Folding }
import ./net { Net }

pub const legend = """
  Cut along --- and |, slit along ### and #, and fold away from you along ... and :
  Squares with the same number make one face, and opposite faces add up to 7.
  """

const gap = 4

// What to do along one edge of a square, and how that's drawn with the corner or the square after
// it. `edge_number` relies on the order.
table Edge | level: Str | upright: Str {
  cut      | "+---"     | "| 1 "
  slit     | "+###"     | "# 1 "
  leave    | "+   "     | "  1 "
  fold     | "+..."     | ": 1 "
}

const levels: List<u32> = Edge.all.map(edge => edge.level.bytes.load_le32(0))
const uprights: List<u32> = Edge.all.map(edge => edge.upright.bytes.load_le32(0))

inline fn edge_number(has_neighbor: Bool, is_joined: Bool, is_fold: Bool) -> Int {
  Int(has_neighbor) + Int(is_joined) + Int(is_joined & is_fold)
}

pub simd fn draw(net: Net, edit text: List<u8>) {
  cutout = net.cutout
  title_start = text.size
  net.first.box.add_name(edit text)
  second_column = max(text.size - title_start, 4 * cutout.columns + 1) + gap
  text.grow_to(title_start + second_column, ' ')
  net.second.box.add_name(edit text)
  text.push('\n')

  starts = add_blank_lines(cutout, second_column, edit text)

  // Every square is given a whole outline, and then its neighbors redraw the edges that they share.
  for spot in cutout.spots {
    for column in [4 * Int(spot.x), 4 * Int(spot.x) + second_column] {
      line = 2 * Int(spot.y)
      text[starts[line] + column + 4] = '+'
      text[starts[line + 1] + column + 4] = '|'
      text.store_le32(starts[line + 2] + column, levels[Int(Edge.cut)])
      text[starts[line + 2] + column + 4] = '+'
    }
  }

  draw_squares(cutout, net.first.folding, starts, 0, edit text)
  draw_squares(cutout, net.second.folding, starts, second_column, edit text)
}

// Returns where each line starts. A line ends with the last square that it touches.
inline fn add_blank_lines(cutout: Cutout, second_column: Int, edit text: List<u8>) -> List<Int> {
  var lines = List.filled(2 * cutout.rows + 2, 0)
  for spot in cutout.spots {
    edit columns = lines[2 * Int(spot.y) + 1]
    columns = max(columns, Int(spot.x) + 1)
  }

  var end = text.size, above = 0
  for row in 0..cutout.rows {
    columns = lines[2 * row + 1]
    lines[2 * row] = end
    lines[2 * row + 1] = end + second_column + 4 * max(above, columns) + 2
    end = lines[2 * row + 1] + second_column + 4 * columns + 2
    above = columns
  }

  lines[2 * cutout.rows] = end
  lines[2 * cutout.rows + 1] = end + second_column + 4 * above + 2
  text.grow_to(lines[2 * cutout.rows + 1], ' ')
  for next_start in lines[1..] { text[next_start - 1] = '\n' }
  lines
}

// Draws each square's number, its top and left edges, and the corner between them.
inline fn draw_squares(
  cutout: Cutout,
  folding: Folding,
  starts: [Int],
  first_column: Int,
  edit text: [u8],
) {
  for i, spot in cutout.spots {
    top = edge_number(Int(spot.above) != i, spot.is_joined(up), folding.is_fold(i, spot.above))
    side =
      edge_number(Int(spot.to_left) != i, spot.is_joined(left), folding.is_fold(i, spot.to_left))
    (line, column) = (2 * Int(spot.y), first_column + 4 * Int(spot.x))
    text.store_le32(starts[line] + column, levels[top])
    text.store_le32(starts[line + 1] + column, uprights[side] + (u32(folding.faces[i]) << 16))

    // Nothing is cut where four squares are joined in a ring.
    if (top >= 2)
        & (side >= 2)
        & cutout.spots[spot.above].is_joined(left)
        & cutout.spots[spot.to_left].is_joined(up) {
      diagonal = cutout.spots[spot.above].to_left
      is_flat = [spot.above, spot.to_left, diagonal].all(other => not folding.is_fold(i, other))
      text[starts[line] + column] = if is_flat { ' ' } else { '.' }
    }
  }
}
