// What the views of a grid show, and the order in which they're ranked.
part of cutout

// A turn is a number below 8. Its bits mirror left with right, mirror top with bottom, and swap the
// axes.
spec fn Grid.is_upright(self, turn: Int) -> Bool {
  0 <= turn < 8 and if turn < 4 { @columns <= @rows } else { @rows <= @columns }
}

// Returns the place that's in column x and row y once the page has been turned.
spec fn Grid.turned_place(self, turn: Int, x: Int, y: Int) -> Int {
  (width, height) = if turn < 4 { (@columns, @rows) } else { (@rows, @columns) }
  across = if turn % 2 == 0 { x } else { width - 1 - x }
  along = if turn / 2 % 2 == 0 { y } else { height - 1 - y }
  (column, row) = if turn < 4 { (across, along) } else { (along, across) }
  (row + 1) * (@columns + 2) + column + 1
}

spec fn Grid.shows(self, view: View) -> Bool {
  0 <= view.number < 8
    and view.origin == @turned_place(view.number, 0, 0)
    and view.right == @turned_place(view.number, 1, 0) - view.origin
    and view.down == @turned_place(view.number, 0, 1) - view.origin
}

// A turned page is read in lines, two for each row. The first has the squares and their joints to
// the right, and the second has their joints below.
spec fn Grid.mark(self, turn: Int, line: Int, x: Int) -> Int {
  mark_of(@places.get(@turned_place(turn, x, line / 2)) else 0, turn, line % 2)
}

spec fn mark_of(place: u16, turn: Int, half: Int) -> Int {
  (right, down) = (turn / 4 + 2 * (turn % 2), 1 - turn / 4 + 2 * (turn / 2 % 2))
  if half == 0 {
    16 * Int(has_bit(place, 4)) + Int(has_bit(place, right))
  } else {
    2 * Int(has_bit(place, down))
  }
}

spec fn Grid.agree_before(self, one: Int, other: Int, line: Int, x: Int) -> Bool {
  every earlier in 0..line + 1 {
    every at in 0..min(@columns, @rows) {
      if earlier < line or at < x { @mark(one, earlier, at) == @mark(other, earlier, at) }
    }
  }
}

spec fn Grid.reads_sooner(self, one: Int, other: Int) -> Bool {
  any line in 0..2 * max(@columns, @rows) {
    any x in 0..min(@columns, @rows) {
      @agree_before(one, other, line, x) and @mark(one, line, x) > @mark(other, line, x)
    }
  }
}

proof fn sooner_is_transitive(grid: Grid, a: Int, b: Int, c: Int) {
  claim if grid.reads_sooner(a, b) and grid.reads_sooner(b, c) { grid.reads_sooner(a, c) }
}

proof fn first_difference_decides(grid: Grid, one: Int, other: Int, line: Int, x: Int) {
  require 0 <= line < 2 * max(grid.columns, grid.rows), 0 <= x < min(grid.columns, grid.rows)
  require grid.agree_before(one, other, line, x),
    grid.mark(one, line, x) != grid.mark(other, line, x)
  claim grid.reads_sooner(one, other) == (grid.mark(one, line, x) > grid.mark(other, line, x))
}

proof fn sees_the_mark(grid: Grid, view: View, y: Int, half: Int, x: Int) {
  require grid.shows(view), 0 <= half < 2, y >= 0
  claim if grid.places.get(view.origin + y * view.down + x * view.right) is some(place) {
    Int(as_seen[32 * view.number + Int(place & 31)] & if half == 0 { 17 } else { 2 })
      == grid.mark(view.number, 2 * y + half, x)
  }

  prove view.origin + y * view.down + x * view.right == grid.turned_place(view.number, x, y)

  if grid.places.get(grid.turned_place(view.number, x, y)) is some(place) {
    table_is_right(place, view.number)
  }
}

proof fn table_is_right(place: u16, turn: Int) {
  require 0 <= turn < 8
  claim Int(as_seen[32 * turn + Int(place & 31)] & 17) == mark_of(place, turn, 0)
  claim Int(as_seen[32 * turn + Int(place & 31)] & 2) == mark_of(place, turn, 1)
}

spec fn Grid.has_numbered(self, view: View, spots: [Spot], count: Int) -> Bool {
  every i in 0..min(count, spots.size) {
    place = view.origin + Int(spots[i].x) * view.right + Int(spots[i].y) * view.down
    0 <= place < @places.size and @places[place] >> number_shift != 0
  }
}

// Each pinch is counted from the upper of its two squares.
pub spec fn pinches_among(spots: [Spot]) -> Int {
  claim result >= 0

  spots.sum(spot => pinches_below(spots, spot))
}

spec fn pinches_below(spots: [Spot], spot: Spot) -> Int {
  (x, y) = (Int(spot.x), Int(spot.y))
  if has_square(spots, x, y + 1) { return 0 }
  Int(has_square(spots, x - 1, y + 1) and not has_square(spots, x - 1, y))
    + Int(has_square(spots, x + 1, y + 1) and not has_square(spots, x + 1, y))
}

spec fn has_square(spots: [Spot], x: Int, y: Int) -> Bool {
  any spot in spots { spot.x == x and spot.y == y }
}
