import ./samples { a4, slit_net, surface_of }

fn pattern_on(paper: Paper, cutout: Cutout, first: Str, second: Str) -> Pattern {
  net = Net.of(cutout, surface_of(first), surface_of(second))
  Pattern.of(net, paper, paper.fit(cutout.columns, cutout.rows) else panic("it should fit"))
}

// Sketches the lines, with each action's symbol, from the given corner and size of square.
fn Pattern.sketch(self, corner: Position, square: Distance) -> List<Text> {
  var rows = List<List<u8>>()
  for line in @lines {
    (dx, dy) = (line.from.x + line.to.x - 2 * corner.x, line.from.y + line.to.y - 2 * corner.y)
    expect dx % square == 0 and dy % square == 0
    (x, y) = (dx.units / square.units, dy.units / square.units)
    rows.grow_to(y + 1, [])
    rows[y].grow_to(x + 1, ' ')
    expect rows[y][x] == ' '
    rows[y][x] = match line.action {
      :cut => if y % 2 == 0 { '-' } else { '|' }
      :slit => '#'
      :fold_first => '1'
      :fold_second => '2'
      :fold_both => 'B'
    }
  }

  rows.map(row => copy row.utf8_lossy())
}

// This is the net that's drawn in drawing.tests.
test "a pattern has the outline, the hole, the slit and both boxes' folds, each edge once" {
  pattern = pattern_on(a4, slit_net(), "1x1x5", "1x2x3")
  expect pattern.squares.size == 22
  expect pattern.sketch(Position { x: 33.75, y: 10.25 }, 28.5) == [
    " - - - -",
    "| 1 B   |",
    " - B - #",
    "  | | | |",
    " -",
    "| 1 | | |",
    " -   -   -",
    "  | B B 1 |",
    "   - 2 - -",
    "    | |",
    "   -",
    "  | B |",
    "   - B",
    "    | |",
    "     1 -",
    "    | B |",
    "   -",
    "  | B B |",
    "   - - -",
  ]
}

test "a pattern is turned, and not mirrored, where that makes it larger" {
  pattern = pattern_on(Paper { width: 305, height: 305 }, slit_net(), "1x1x5", "1x2x3")
  expect pattern.sketch(Position { x: 10.3, y: 63.5 }, 31.6) == [
    "             -   -",
    "            | | | |",
    " -     -   - 1 - 1",
    "| |   | | |     B |",
    " B - - B - B - - B",
    "|   1 B   2 |   | |",
    " B B - - - B - -",
    "|   |     |     # |",
    " - -       1 - - -",
    "          | |",
    "           -",
  ]
}
