// Draws a net as text, once for each box, side by side.
//
// A square takes four columns and two lines, and shares its outline with its neighbors.
import ./cutout { Cutout, left, up }
import ./folding { Folding }
import ./net { Net }

pub const legend = """
  Cut along --- and |, slit along ### and #, and fold away from you along ... and :
  Squares with the same number make one face, and opposite faces add up to 7.
  """

const gap = 4

// What to do along one edge of a square, and how that's drawn with the corner or the square after
// it. `edge_number` relies on the order.
table Edge | level: Str | upright: Str {
  cut      | "+---"     | "| 1 "
  slit     | "+###"     | "# 1 "
  leave    | "+   "     | "  1 "
  fold     | "+..."     | ": 1 "
}

const levels: List<u32> = Edge.all.map(edge => edge.level.bytes.load_le32(0))
const uprights: List<u32> = Edge.all.map(edge => edge.upright.bytes.load_le32(0))

inline fn edge_number(has_neighbor: Bool, is_joined: Bool, is_fold: Bool) -> Int {
  Int(has_neighbor) + Int(is_joined) + Int(is_joined & is_fold)
}

// Puts a face's number in place of the 1 in an upright's text, which is its third byte.
inline fn with_face(upright: u32, face: u8) -> u32 { upright + (u32(face) << 16) }

// A row of squares has a line for its top edges, and one through its middle. `top` and `middle` are
// where those start in the text, and `columns` reaches as far as the row's last square.
data Row { columns: Int, top: Int, middle: Int }

pub simd fn draw(net: Net, edit text: List<u8>) {
  cutout = net.cutout
  title_start = text.size
  net.first.box.add_name(edit text)
  second_column = max(text.size - title_start, 4 * cutout.columns + 1) + gap
  text.grow_to(title_start + second_column, ' ')
  net.second.box.add_name(edit text)
  text.push('\n')

  rows = add_blank_lines(cutout, second_column, edit text)

  // Every square is given a whole outline, and then its neighbors redraw the edges that they share.
  for spot in cutout.spots {
    (row, below) = (rows[spot.y], rows[Int(spot.y) + 1])
    for column in [4 * Int(spot.x), 4 * Int(spot.x) + second_column] {
      text[row.top + column + 4] = '+'
      text[row.middle + column + 4] = '|'
      text.store_le32(below.top + column, levels[Int(Edge.cut)])
      text[below.top + column + 4] = '+'
    }
  }

  draw_squares(cutout, net.first.folding, rows, 0, edit text)
  draw_squares(cutout, net.second.folding, rows, second_column, edit text)
}

// Returns the rows, and one more that's empty, whose top is the foot of the drawing.
inline fn add_blank_lines(cutout: Cutout, second_column: Int, edit text: List<u8>) -> List<Row> {
  var rows = List.filled(cutout.rows + 1, Row { columns: 0, top: 0, middle: 0 })
  for spot in cutout.spots {
    rows[spot.y].columns = max(rows[spot.y].columns, Int(spot.x) + 1)
  }

  var end = text.size, columns_above = 0
  for edit row in rows {
    row.top = end
    row.middle = row.top + line_size(max(columns_above, row.columns), second_column)
    end = row.middle + line_size(row.columns, second_column)
    columns_above = row.columns
  }

  // The empty row has no line through its middle, so the text ends where that would start.
  text.grow_to(rows[cutout.rows].middle, ' ')
  for row in rows { text[row.middle - 1] = '\n' }
  for row in rows[1..] { text[row.top - 1] = '\n' }
  rows
}

// A line ends with the right edge of the last square that it touches, and then a newline.
inline fn line_size(columns: Int, second_column: Int) -> Int { second_column + 4 * columns + 2 }

// Draws each square's number, its top and left edges, and the corner between them.
inline fn draw_squares(
  cutout: Cutout,
  folding: Folding,
  rows: [Row],
  first_column: Int,
  edit text: [u8],
) {
  for i, spot in cutout.spots {
    top = edge_number(Int(spot.above) != i, spot.is_joined(up), folding.is_fold(i, spot.above))
    side =
      edge_number(Int(spot.to_left) != i, spot.is_joined(left), folding.is_fold(i, spot.to_left))
    (row, column) = (rows[spot.y], first_column + 4 * Int(spot.x))
    text.store_le32(row.top + column, levels[top])
    text.store_le32(row.middle + column, with_face(uprights[side], folding.faces[i]))

    // Nothing is cut where four squares are joined in a ring.
    if spot.is_joined(up)
        & spot.is_joined(left)
        & cutout.spots[spot.above].is_joined(left)
        & cutout.spots[spot.to_left].is_joined(up) {
      diagonal = cutout.spots[spot.above].to_left
      is_flat = [spot.above, spot.to_left, diagonal].all(other => not folding.is_fold(i, other))
      text[row.top + column] = if is_flat { ' ' } else { '.' }
    }
  }
}
