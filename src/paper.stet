// The user's paper, and how large a cutout can be drawn on it.
import ./box { Cuboid }

// A length in millimetres, in whole tenths.
pub type Length = Decimal(1)

type PageSide = Length where 100 <= it <= 2000

// A page that stands upright.
pub data Paper { width: PageSide, height: PageSide } where width <= height

pub const margin: Length = 10  // at the top and the sides
pub const foot_margin: Length = 30
const least_square: Length = 5

// A side that the user may give the squares.
pub type SquareSide = Length where 5 <= it <= 300

// Reads a paper's name, or its sides in whole millimetres and either order, as in 305x305.
pub fn Paper.parse(text: Str) -> Paper? {
  match text {
    "A4" => Paper { width: 210, height: 297 }
    "A3" => Paper { width: 297, height: 420 }
    "letter" => Paper { width: 215.9, height: 279.4 }
    else => {
      [one, other] = text.split('x').list() else return none
      (a, b) = (try parse_side(one), try parse_side(other))
      Paper { width: min(a, b), height: max(a, b) }
    }
  }
}

fn parse_side(text: Str) -> PageSide? {
  number = try text.parse_digits(10)
  if 100 <= number <= 2000 { Length(Int(number)) } else { none }
}

// Reads millimetres, as a whole number or with one digit after a point, as in 20 or 12.7.
pub fn parse_square(text: Str) -> SquareSide? {
  (whole, tenth) = text.cut('.')
  if whole.parse_digits(10) is none { return none }
  if tenth is some(digit) and not (digit.size == 1 and digit[0].is_digit()) { return none }
  SquareSide.of(try Length.read(text))
}

// Returns a finished box's sides, as in 36.7x73.4x110.1.
pub fn finished_size(box: Cuboid, square: Length) -> Text {
  "{square * box.short}x{square * box.middle}x{square * box.long}"
}

// The size of a cutout's squares on a page, and whether it's given a quarter turn there.
pub data Fit { square: Length, is_turned: Bool }

// Says whether a block of squares of some size lies within the margins. The numbers are the
// owner's, and on purpose aren't taken from the constants above.
pub spec fn Paper.holds(self, across: Int, down: Int, tenths: Int) -> Bool {
  100 + across * tenths + 100 <= @width.units and 100 + down * tenths + 300 <= @height.units
}

pub spec fn Paper.holds_either_way(self, columns: Int, rows: Int, tenths: Int) -> Bool {
  @holds(columns, rows, tenths) or @holds(rows, columns, tenths)
}

// The squares are at least 5 mm, and lie within the margins. It's only turned if it has to be.
pub spec fn Paper.is_fit(self, columns: Int, rows: Int, fit: Fit) -> Bool {
  fit.square.units >= 50
    and @holds_either_way(columns, rows, fit.square.units)
    and fit.is_turned == (not @holds(columns, rows, fit.square.units))
}

// It fits, and the squares are as large as they can be.
pub spec fn Paper.is_best_fit(self, columns: Int, rows: Int, fit: Fit) -> Bool {
  @is_fit(columns, rows, fit) and every tenths: Int {
    @holds_either_way(columns, rows, tenths) == (tenths <= fit.square.units)
  }
}

// Returns the largest squares at which a cutout fits, or none if they'd be too small.
pub fn Paper.fit(self, columns: Size, rows: Size) -> Fit? {
  require columns > 0 and rows > 0
  claim if result is some(fit) {
    @is_best_fit(columns, rows, fit)
  } else {
    every tenths: Int {
      if tenths >= 50 { not @holds_either_way(columns, rows, tenths) }
    }
  }

  (upright, turned) = (@largest_square(columns, rows), @largest_square(rows, columns))
  square = max(upright, turned)
  if square < least_square { none } else { Fit { square, is_turned: turned > upright } }
}

// Returns how a cutout lies with squares of just this size, or none if it's too large either way.
pub fn Paper.fit_at(self, columns: Size, rows: Size, square: SquareSide) -> Fit? {
  require columns > 0 and rows > 0
  claim if result is some(fit) {
    fit.square == square and @is_fit(columns, rows, fit)
  } else {
    not @holds_either_way(columns, rows, square.units)
  }

  if square <= @largest_square(columns, rows) { return Fit { square, is_turned: false } }
  if square <= @largest_square(rows, columns) { Fit { square, is_turned: true } } else { none }
}

fn Paper.largest_square(self, across: Size, down: Size) -> Length {
  require across > 0 and down > 0
  claim every tenths: Int { @holds(across, down, tenths) == (tenths <= result.units) }

  min((@width - 2 * margin).div(across, :down), (@height - margin - foot_margin).div(down, :down))
}
