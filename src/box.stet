// The boxes that the user asks for, and the reasons to refuse a pair of them.

// The widest masks that the search is built with have this many bits.
pub const max_area = 1024

pub type Side = Int where 1 <= it <= max_area

// The sides are in order, so a box that's only been turned is equal to itself.
pub data Cuboid { short: Side, middle: Side, long: Side } where short <= middle <= long

pub type ParseError = malformed | too_large

// Reads a box such as 1x2x3, with its sides in any order.
pub fn Cuboid.parse(text: Str) -> Cuboid {
  [a, b, c] = text.split('x').list() else fail ParseError.malformed
  Cuboid.of(parse_side(a), parse_side(b), parse_side(c))
}

fn parse_side(text: Str) -> Side {
  digits = text.trim_start_chars("0")
  if digits.is_empty() or not digits.bytes.all(byte => byte.is_digit()) {
    fail ParseError.malformed
  }

  number = digits.to_int() else fail ParseError.too_large
  Side.of(number) else fail ParseError.too_large
}

pub fn Cuboid.of(a: Side, b: Side, c: Side) -> Cuboid {
  claim result.area() == 2 * (a * b + b * c + a * c)

  Cuboid {
    short: min(a, min(b, c)),
    middle: max(min(a, b), min(max(a, b), c)),
    long: max(a, max(b, c)),
  }
}

pub fn Cuboid.sides(self) -> [Int; 3] { [@short, @middle, @long] }

// Returns the number of squares on the surface.
pub fn Cuboid.area(self) -> Int { 2 * (@short * @middle + @middle * @long + @short * @long) }

// Adds the box's text with no allocation, since it's in every drawing.
pub fn Cuboid.add_name(self, edit text: List<u8>) {
  for i, side in @sides() {
    if i > 0 { text.push('x') }
    text.extend_number(side, 10)
  }
}

pub Cuboid is Shown {
  fn text(self) -> Text { "{@short}x{@middle}x{@long}" }
}

// Two boxes that are worth a search.
pub type Pair { pub readonly first: Cuboid, pub readonly second: Cuboid }
  claim @first.area() == @second.area() and @first.area() <= max_area
  claim @first != @second

pub type Refusal = unequal_areas | same_box | too_large

pub fn Pair.of(first: Cuboid, second: Cuboid) -> Pair {
  claim succeeds == (first.area() == second.area() and first != second and first.area() <= max_area)
  claim if succeeds { result.first == first and result.second == second }

  if first.area() != second.area() { fail Refusal.unequal_areas }
  if first == second { fail Refusal.same_box }
  if first.area() > max_area { fail Refusal.too_large }
  Pair { first, second }
}
