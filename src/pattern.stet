// Where a net's squares and lines go on a page.
import ./cutout { Cutout, left, up }
import ./net { Net }
import ./paper { Fit, Length, Paper, foot_margin, margin }

// In millimetres from the page's top left corner. Centring can take half of a tenth.
pub type Distance = Decimal(2)
pub data Position { x: Distance, y: Distance }

pub fn Position.moved(self, right: Distance, down: Distance) -> Position {
  Position { x: @x + right, y: @y + down }
}

pub fn distance(length: Length) -> Distance { Distance.units(10 * length.units) }

pub type Action = cut | slit | fold_first | fold_second | fold_both

// One edge of a square.
pub data Line { action: Action, from: Position, to: Position }

// Each square is given by its corners, in order around it.
pub data Pattern { squares: List<[Position; 4]>, lines: List<Line> }

spec fn is_within_margins(at: Position, paper: Paper) -> Bool {
  1000 <= at.x.units <= 10 * paper.width.units - 1000
    and 1000 <= at.y.units <= 10 * paper.height.units - 3000
}

// The two are one square's side apart, either across the page or down it.
spec fn is_edge(from: Position, to: Position, square: Length) -> Bool {
  (across, down) = ((to.x.units - from.x.units).abs(), (to.y.units - from.y.units).abs())
  (across == 10 * square.units and down == 0) or (across == 0 and down == 10 * square.units)
}

// Centres a net within the margins, with a line for every edge that's cut, or folded for either
// box.
pub fn Pattern.of(net: Net, paper: Paper, fit: Fit) -> Pattern {
  proved require paper.is_fit(net.cutout.columns, net.cutout.rows, fit)
  claim every square in result.squares {
    every corner in square { is_within_margins(corner, paper) }
  }

  claim every line in result.lines {
    is_within_margins(line.from, paper) and is_within_margins(line.to, paper)
  }

  // It's drawn to size.
  claim every line in result.lines { is_edge(line.from, line.to, fit.square) }

  spots = net.cutout.spots
  var ends_row = List.filled(spots.size, true), ends_column = List.filled(spots.size, true)
  for i, spot in spots {
    if Int(spot.to_left) != i { ends_row[spot.to_left] = false }
    if Int(spot.above) != i { ends_column[spot.above] = false }
  }

  // An edge that two squares share belongs to the one that's below it or to its right.
  var squares = List<[Position; 4]>(), lines = List<Line>()
  for i, spot in spots {
    (x, y) = (Int(spot.x), Int(spot.y))
    top_left = place(x, y, net.cutout, paper, fit)
    top_right = place(x + 1, y, net.cutout, paper, fit)
    low_right = place(x + 1, y + 1, net.cutout, paper, fit)
    low_left = place(x, y + 1, net.cutout, paper, fit)
    squares.push([top_left, top_right, low_right, low_left])
    if action_between(net, i, up, spot.above) is some(action) {
      lines.push(Line { action, from: top_left, to: top_right })
    }

    if action_between(net, i, left, spot.to_left) is some(action) {
      lines.push(Line { action, from: top_left, to: low_left })
    }

    if ends_row[i] {
      lines.push(Line { action: :cut, from: top_right, to: low_right })
    }

    if ends_column[i] {
      lines.push(Line { action: :cut, from: low_left, to: low_right })
    }
  }

  Pattern { squares, lines }
}

// Returns none for an edge that stays flat in both boxes.
fn action_between(net: Net, one: Int, direction: Int, other: Int) -> Action? {
  if other == one { return :cut }
  if not net.cutout.spots[one].is_joined(direction) { return :slit }
  match (net.first.folding.is_fold(one, other), net.second.folding.is_fold(one, other)) {
    (true, true) => :fold_both
    (true, false) => :fold_first
    (false, true) => :fold_second
    (false, false) => none
  }
}

// Returns where a point of the cutout's grid is on the page. A turn is clockwise.
fn place(x: Int, y: Int, cutout: Cutout, paper: Paper, fit: Fit) -> Position {
  proved require paper.is_fit(cutout.columns, cutout.rows, fit)
  require 0 <= x <= cutout.columns and 0 <= y <= cutout.rows
  claim is_within_margins(result, paper)

  (wide, tall) = (paper.width - 2 * margin, paper.height - margin - foot_margin)
  if fit.is_turned {
    Position {
      x: centred(cutout.rows - y, cutout.rows, fit.square, wide),
      y: centred(x, cutout.columns, fit.square, tall),
    }
  } else {
    Position {
      x: centred(x, cutout.columns, fit.square, wide),
      y: centred(y, cutout.rows, fit.square, tall),
    }
  }
}

// Returns where a grid line falls when `count` squares are centred in the room after a margin.
fn centred(grid_line: Int, count: Int, square: Length, room: Length) -> Distance {
  distance(margin + square * grid_line) + distance(room - square * count).div(2, :down)
}
