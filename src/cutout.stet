// A flat piece of paper made of squares, in the one position that stands for all eight of its turns
// and mirror images.
part proofs/cutout

import ./box { max_area }
import ./layout { Joints }
import ./surface { Direction, Stance, Surface, cell_of, turns_of }

pub const left: Direction = 2
pub const up: Direction = 3

const x_steps: [i16; 4] = [1, 0, -1, 0]
const y_steps: [i16; 4] = [0, 1, 0, -1]

// A square anywhere on the page. `joints` has a bit for each direction in which it holds on to its
// neighbor. An edge between two squares that isn't a joint is a slit.
pub data Scrap { x: i16, y: i16, joints: u8 }

// A square of a cutout. Each but the first is joined to an earlier one, its parent, from which it
// lies in the direction `heading`. Where there's no such square, a spot names itself.
pub data Spot { x: u16, y: u16, parent: u16, to_left: u16, above: u16, heading: u8, joints: u8 }

pub inline fn Spot.is_joined(self, direction: Int) -> Bool { (@joints >> direction) & 1 == 1 }

// The spots spread out from the first square in reading order, so their joints alone tell one
// cutout in one piece from every other.
pub type Cutout {
  pub readonly columns: Size,
  pub readonly rows: Size,
  pub readonly spots: List<Spot>,
  pub readonly slit_count: Size,
  pub readonly is_one_piece: Bool,
}
  claim are_apart(@spots, @spots.size)
  claim every spot in @spots { spot.joints < 16 }
  claim @columns <= @rows

// None of the first `count` spots lies on another.
pub spec fn are_apart(spots: [Spot], count: Int) -> Bool {
  every i in 0..min(count, spots.size) {
    every j in 0..i { spots[i].x != spots[j].x or spots[i].y != spots[j].y }
  }
}

pub Cutout is Equal

// Spreads out a layout of a box's cells. Returns none if one square would lie on another.
pub simd fn Cutout.unfold(joints: [Joints], surface: Surface) -> Cutout? {
  var scraps = List.filled(joints.size, Scrap { x: 0, y: 0, joints: 0 })
  var stances = List.filled(joints.size, Stance(0)), is_placed = List.filled(joints.size, false)
  var count = 1
  is_placed[0] = true
  for i in 0..joints.size {
    stance = stances[i]
    on_page = joints_on_page(joints[cell_of(stance)], stance)

    // Until now, a scrap has only had the joint that led to it.
    var ways = on_page & ~u32(replace(edit scraps[i].joints, u8(on_page)))
    while ways != 0 {
      direction = ways.trailing_zeros()
      ways &= ways - 1
      next = surface.rolls[stance][direction]
      if replace(edit is_placed[cell_of(next)], true) { continue }
      stances[count] = next
      scraps[count] = Scrap {
        x: scraps[i].x + x_steps[direction],
        y: scraps[i].y + y_steps[direction],
        joints: back_bit(direction),
      }

      count += 1
    }
  }

  Cutout.of(scraps)
}

// A cell has a bit for each of its own edges, and the page has one for each direction. So this
// rotates the four bits by the square's quarter turns.
inline fn joints_on_page(of_cell: Joints, stance: Stance) -> u32 {
  twice_over = u32(of_cell) | (u32(of_cell) << 4)
  (twice_over >> turns_of(stance)) & 15
}

inline fn back_bit(direction: Int) -> u8 { u8(1) << (direction ^ 2) }

// Turned, mirrored or shifted copies of the scraps give an equal cutout, which is no wider than
// it's tall. Returns none if two scraps are in one place.
pub simd fn Cutout.of(scraps: [Scrap]) -> Cutout? {
  require 0 < scraps.size <= max_area

  var grid = try Grid.of(scraps)
  grid.trace(grid.upright_view(), scraps.size)
}

// Returns the cutouts that have one slit fewer.
pub fn Cutout.with_a_slit_uncut(self) -> List<Cutout> {
  var found = List<Cutout>()
  for i, spot in @spots {
    for (direction, other) in [(left, spot.to_left), (up, spot.above)] {
      if Int(other) == i or spot.is_joined(direction) { continue }
      var scraps = @spots.map(one => Scrap { x: i16(one.x), y: i16(one.y), joints: one.joints })
      scraps[i].joints |= u8(1) << direction
      scraps[other].joints |= back_bit(direction)
      found.push(Cutout.of(scraps) else panic("a cutout's squares are apart"))
    }
  }

  found
}

// Counts the grid points that have exactly two squares around them, diagonally opposite.
pub fn Cutout.pinch_count(self) -> Int {
  require every spot in @spots { spot.x < @columns and spot.y < @rows }
  claim result == pinches_among(@spots)

  // There's a blank column on each side, and a blank row below.
  width = @columns + 2
  var is_paper = List.filled(width * (@rows + 1), false)
  for i, spot in @spots {
    invariant every y in 0..=@rows {
      every x in -1..=@columns { is_paper[y * width + x + 1] == has_square(@spots[..i], x, y) }
    }

    is_paper[Int(spot.y) * width + Int(spot.x) + 1] = true
  }

  var count = 0
  for i, spot in @spots {
    invariant count == @spots[..i].sum(one => pinches_below(@spots, one))

    here = Int(spot.y) * width + Int(spot.x) + 1
    if is_paper[here + width] { continue }
    for side in [here - 1, here + 1] { count += Int(is_paper[side + width] & (not is_paper[side])) }
  }

  count
}

// The page around some scraps, with a blank margin. A place holds a square's joints, `paper`, and
// above those its spot's number plus 1 once it has one.
type Grid { columns: Size, rows: Size, places: List<u16> }

const paper: u16 = 16
const number_shift = 5

inline fn Grid.of(scraps: [Scrap]) -> Grid? {
  var low_x = scraps[0].x, low_y = scraps[0].y, high_x = scraps[0].x, high_y = scraps[0].y
  for scrap in scraps {
    (low_x, high_x) = (min(low_x, scrap.x), max(high_x, scrap.x))
    (low_y, high_y) = (min(low_y, scrap.y), max(high_y, scrap.y))
  }

  (columns, rows) = (Int(high_x) - Int(low_x) + 1, Int(high_y) - Int(low_y) + 1)
  var places = List.filled((columns + 2) * (rows + 2), u16(0))
  origin = (1 - Int(low_y)) * (columns + 2) + 1 - Int(low_x)
  for scrap in scraps {
    edit place = places[origin + Int(scrap.y) * (columns + 2) + Int(scrap.x)]
    if replace(edit place, paper | u16(scrap.joints)) != 0 { return none }
  }

  Grid { columns, rows, places }
}

// One of the eight ways to look at a grid, with its top left place, and its steps right and down.
data View { number: Int, origin: Int, right: Int, down: Int }

// The directions on the grid that are each view's right and down. The last four swap the axes.
const view_axes: [(Int, Int); 8] = [(0, 1), (2, 1), (0, 3), (2, 3), (1, 0), (3, 0), (1, 2), (3, 2)]

// A place's `paper` and joints as a view sees them, at 32 times the view's number plus the place's.
const as_seen: List<u8> = List.filled_by(8 * 32, i => {
  (right, down) = view_axes[i / 32]
  var seen = i & 16
  for bit, direction in [right, down, right ^ 2, down ^ 2] { seen |= ((i >> direction) & 1) << bit }
  u8(seen)
})

inline fn Grid.view(self, number: Int) -> View {
  claim result.number == number and @shows(result)

  (right, down) = view_axes[number]
  steps = [1, @columns + 2, -1, -@columns - 2]
  x = if right == left or down == left { @columns } else { 1 }
  y = if right == up or down == up { @rows } else { 1 }
  View { number, origin: y * (@columns + 2) + x, right: steps[right], down: steps[down] }
}

inline fn Grid.seen(self, view: View, place: Int) -> u8 {
  as_seen[32 * view.number + Int(@places[place] & 31)]
}

// Of the ways to turn or mirror the page that leave it no wider than it's tall, picks the one that
// reads soonest. That depends only on what each way shows, and not on how the page lay at first.
inline fn Grid.upright_view(self) -> View {
  claim @is_upright(result.number) and @shows(result)
  claim every turn in 0..8 {
    if @is_upright(turn) { not @reads_sooner(turn, result.number) }
  }

  var best = @view(if @columns <= @rows { 0 } else { 4 })
  for number in best.number + 1..if @columns < @rows { 4 } else { 8 } {
    invariant every turn in 0..number {
      if @is_upright(turn) { not @reads_sooner(turn, best.number) }
    }

    view = @view(number)
    prove every turn in 0..number {
      if @reads_sooner(turn, number) and @reads_sooner(number, best.number) {
        @reads_sooner(turn, best.number)
      }
    } by {
      sooner_is_transitive(self, turn, number, best.number)
    }

    if @has_paper_sooner(view, best) { best = view }
  }

  best
}

// Reads two views of one width side by side: each row's squares and the joints between them, and
// then the joints below it. Says whether the first is the one with paper where they first differ.
inline fn Grid.has_paper_sooner(self, one: View, other: View) -> Bool {
  proved require @shows(one) and @shows(other)
  claim result == @reads_sooner(one.number, other.number)

  for y in 0..max(@columns, @rows) {
    for half, bits in [u8(paper) | 1, 2] {
      var here = one.origin + y * one.down, there = other.origin + y * other.down
      for x in 0..min(@columns, @rows) {
        // The two views are alike in all that's been read.
        invariant @agree_before(one.number, other.number, 2 * y + half, x)
        invariant here == one.origin + y * one.down + x * one.right
        invariant there == other.origin + y * other.down + x * other.right

        (mine, theirs) = (@seen(one, here) & bits, @seen(other, there) & bits)
        proof sees_the_mark(self, one, y, half, x)
        proof sees_the_mark(self, other, y, half, x)
        if mine != theirs {
          proof first_difference_decides(self, one.number, other.number, 2 * y + half, x)
          return mine > theirs
        }

        (here, there) = (here + one.right, there + other.right)
      }
    }
  }

  false
}

// Lists the squares as a view has them, following the joints outward from the first.
inline fn Grid.trace(edit self, view: View, size: Size) -> Cutout {
  proved require size <= max_area

  (columns, rows) = (min(@columns, @rows), max(@columns, @rows))
  var spots =
    List.filled(size, Spot { x: 0, y: 0, parent: 0, to_left: 0, above: 0, heading: 0, joints: 0 })
  var count = 0, piece_count = 0
  for i in 0..size {
    invariant i <= count <= size and spots.size == size
    invariant are_apart(spots, count) and @has_numbered(view, spots, count)

    var ways: u8 = 15
    if i == count {
      (spots[i].x, spots[i].y) = @first_untraced(view, columns)
      spots[i].parent = u16(i)
      count += 1
      @places[view.place_of(spots[i])] |= u16(count) << number_shift
      piece_count += 1
    } else {
      ways = ~back_bit(spots[i].heading)
    }

    (x, y) = (spots[i].x, spots[i].y)
    joints = @seen(view, view.place_of(spots[i])) & 15
    spots[i].joints = joints
    ways &= joints
    while ways != 0 {
      invariant are_apart(spots, count) and @has_numbered(view, spots, count)

      direction = ways.trailing_zeros()
      ways &= ways - 1
      next = Spot {
        x: u16(Int(x) + Int(x_steps[direction])),
        y: u16(Int(y) + Int(y_steps[direction])),
        parent: u16(i),
        to_left: 0,
        above: 0,
        heading: u8(direction),
        joints: 0,
      }

      edit place = @places[view.place_of(next)]
      if place >> number_shift != 0 { continue }
      spots[count] = next
      count += 1
      place |= u16(count) << number_shift
    }
  }

  var slit_count = 0
  for i, edit spot in spots {
    place = view.place_of(spot)
    (to_left, above) = (@spot_at(place - view.right), @spot_at(place - view.down))
    spot.to_left = u16(to_left else i)
    spot.above = u16(above else i)
    slit_count += Int((to_left is not none) & (not spot.is_joined(left)))
    slit_count += Int((above is not none) & (not spot.is_joined(up)))
  }

  Cutout { columns, rows, spots, slit_count, is_one_piece: piece_count == 1 }
}

// Returns the number of the spot that has been traced at a place, if any.
inline fn Grid.spot_at(self, place: Int) -> Int? {
  number = Int(@places[place] >> number_shift) - 1
  if number >= 0 { number } else { none }
}

inline fn View.place_of(self, spot: Spot) -> Int {
  @origin + Int(spot.x) * @right + Int(spot.y) * @down
}

inline fn Grid.first_untraced(self, view: View, columns: Size) -> (u16, u16) {
  claim @places[view.origin + Int(result.0) * view.right + Int(result.1) * view.down]
      >> number_shift
    == 0

  var y = 0
  loop {
    for x in 0..columns {
      if @places[view.origin + x * view.right + y * view.down] & ~u16(15) == paper {
        return (u16(x), u16(y))
      }
    }

    y += 1
  }
}
