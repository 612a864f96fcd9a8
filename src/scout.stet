// Looks for good places for a grower to start, on boxes that are too large to search in order.
//
// A scout grows one shape at random until no square fits. Then it keeps laying squares on cells
// that are still bare, and where that would cover the other box twice, it gives up the older square
// if the shape holds together without it. That moves the bare cells about until they can be filled.
// A scout only suggests. A grower finishes the shape in each way that it can, and the growers that
// search in order would come to those too in the end, so nothing is lost if a scout misses it.
import random { Rng }
import ./square { Shape, Square }
import ./surface { Stance, Surface, cell_of, turned }

// A try is given up after this many moves for each cell in which the shape hasn't grown.
const patience = 5

// A square is known by its cell of the first box. The number after the last cell stands for none.
type Cell = u16

pub type Scout {
  rng: Rng,
  nobody: Cell,
  squares: List<Square>,       // each is upright
  owners: List<[Cell; 2]>,     // the square on this cell of each box
  joined: List<[Cell; 4]>,     // the square that's joined on in each direction
  bare: [List<Cell>; 2],       // in no order
  positions: List<[Cell; 2]>,  // where this cell is in each of `bare`
  visits: List<Int>,
  visit_count: Int = 0,
  queue: List<Cell>,
}

pub fn Scout.new(area: Size, number: Int) -> Scout {
  nobody = Cell(area)
  Scout {
    rng: random.stream(0, number),
    nobody,
    squares: List.filled(area, Square { first: 0, second: 0 }),
    owners: List.filled(area, [nobody; 2]),
    joined: List.filled(area + 1, [nobody; 4]),
    bare: [List<Cell>(), List<Cell>()],
    positions: List.filled(area, [nobody; 2]),
    visits: List.filled(area + 1, 0),
    queue: List.filled(area + 1, nobody),
  }
}

// Makes one try. If that covers both boxes, it returns the shape without its loose ends.
pub simd fn Scout.find_seed(edit self, first: Surface, second: Surface) -> Shape? {
  @grow_afresh(first, second)
  var moves_left = patience * first.area()
  var given_up = Square { first: 0, second: Stance.max_value() }
  while moves_left > 0 and not @bare[0].is_empty() {
    moves_left -= 1
    new = @pick_offer(first, second) else continue
    rival = min(@owners[new.cell(0)][0], @owners[new.cell(1)][1])
    if rival == @nobody {
      @join(new, first, second)
      @cover(new)
      moves_left = patience * first.area()
    } else if new != given_up {
      older = @squares[rival]
      if @try_swap(older, new, first, second) { given_up = older }
    }
  }

  if @bare[0].is_empty() { @trimmed() } else { none }
}

fn Scout.grow_afresh(edit self, first: Surface, second: Surface) {
  @owners.fill([@nobody; 2])
  @joined.fill([@nobody; 4])
  for edit cells in @bare { cells.clear() }
  for cell in 0..@nobody {
    for edit cells in @bare { cells.push(Cell(cell)) }
    @positions[cell] = [Cell(cell); 2]
  }

  stance_count = first.rolls.size
  var offers: List<Square> = [
    Square { first: u16(@rng.below(stance_count)), second: u16(@rng.below(stance_count)) },
  ]
  while not offers.is_empty() {
    offer = offers.swap_remove(@rng.below(offers.size))
    if not @fits(offer) { continue }
    @join(offer.upright(), first, second)
    @cover(offer)
    for direction in 0..4 {
      next = offer.next(direction, first, second)
      if @fits(next) { offers.push(next) }
    }
  }
}

inline fn Scout.fits(self, square: Square) -> Bool {
  min(@owners[square.cell(0)][0], @owners[square.cell(1)][1]) == @nobody
}

// Picks an edge of a bare cell, and returns the square that could be joined on over it.
inline fn Scout.pick_offer(edit self, first: Surface, second: Surface) -> Square? {
  choice = @rng.below(8 * @bare[0].size)
  (box, direction) = (choice & 1, (choice >> 1) & 3)
  stance = 4 * @bare[box][choice >> 3]
  beside = if box == 0 { first.rolls[stance][direction] } else { second.rolls[stance][direction] }
  owner = @owners[cell_of(beside)][box]
  if owner == @nobody { return none }
  holder = @squares[owner]
  turns = if box == 0 { holder.first } else { holder.second }
  holder.next((Int(beside) + direction + 2 - Int(turns)) & 3, first, second).upright()
}

// Puts a new square in an older one's stead, unless the shape would fall apart.
inline fn Scout.try_swap(
  edit self,
  older: Square,
  new: Square,
  first: Surface,
  second: Surface,
) -> Bool {
  loose = @joined[older.cell(0)]
  @part(older, first)
  @join(new, first, second)
  if @hangs_together(Cell(new.cell(0)), loose) {
    @uncover(older)
    @cover(new)
    return true
  }

  @part(new, first)
  @join(older, first, second)
  false
}

// Says whether the shape is still in one piece, given the squares that have just lost a neighbor.
inline fn Scout.hangs_together(edit self, new: Cell, loose: [Cell; 4]) -> Bool {
  new_joints = @count_squares(@joined[new])
  if new_joints == 0 { return false }
  if @count_squares(loose) == 1 { return true }

  // With one joint, the new square mends nothing. Only a loop would, and most loops are tiny.
  if new_joints == 1 and not @are_any_close(loose) { return false }

  @visit_count += 1
  (@visits[@nobody], @visits[new], @queue[0]) = (@visit_count, @visit_count, new)
  var at = 0, reached = 1
  while at < reached {
    for other in @joined[@queue[at]] {
      @queue[reached] = other
      reached += Int(replace(edit @visits[other], @visit_count) != @visit_count)
    }

    at += 1
  }

  reached == @nobody - @bare[0].size
}

inline fn Scout.count_squares(self, cells: [Cell; 4]) -> Int {
  var count = 0
  for cell in cells { count += Int(cell != @nobody) }
  count
}

// Says whether two of the squares are joined, or are both joined to a third.
inline fn Scout.are_any_close(edit self, cells: [Cell; 4]) -> Bool {
  @visit_count += 1
  var is_close = false
  for cell in cells {
    is_close |= (cell != @nobody) & (@visits[cell] == @visit_count)
    for other in @joined[cell] {
      is_close |= (other != @nobody) & (replace(edit @visits[other], @visit_count) == @visit_count)
    }
  }

  is_close
}

// The row of `joined` for nobody takes the writes that have no square, and is then put back.
inline fn Scout.join(edit self, square: Square, first: Surface, second: Surface) {
  cell = Cell(square.cell(0))
  for direction in 0..4 {
    next = square.next(direction, first, second)
    is_there = (@owners[next.cell(0)][0] != @nobody) & next.is_same(@squares[next.cell(0)])
    other = @nobody - Cell(Int(is_there)) * (@nobody - Cell(next.cell(0)))
    @joined[cell][direction] = other
    @joined[other][turned(next.first, direction ^ 2) & 3] = cell
  }

  @joined[@nobody] = [@nobody; 4]
  @squares[cell] = square
  (@owners[cell][0], @owners[square.cell(1)][1]) = (cell, cell)
}

inline fn Scout.part(edit self, square: Square, first: Surface) {
  for direction in 0..4 {
    next = first.rolls[square.first][direction]
    @joined[cell_of(next)][turned(next, direction ^ 2) & 3] = @nobody
  }

  (@owners[square.cell(0)][0], @owners[square.cell(1)][1]) = (@nobody, @nobody)
}

inline fn Scout.cover(edit self, square: Square) {
  for box in 0..2 {
    position = @positions[square.cell(box)][box]
    @positions[@bare[box][@bare[box].size - 1]][box] = position
    @bare[box].swap_remove(position)
  }
}

inline fn Scout.uncover(edit self, square: Square) {
  for box in 0..2 {
    @positions[square.cell(box)][box] = Cell(@bare[box].size)
    @bare[box].push(Cell(square.cell(box)))
  }
}

// Lists the squares that have more than one joint, each after one that it's joined to.
fn Scout.trimmed(self) -> Shape? {
  var is_left = @joined.map(others => @count_squares(others) > 1)
  root = try is_left.find(true)
  var seed: Shape = [@squares[root]], at = 0
  is_left[root] = false
  while at < seed.size {
    for other in @joined[seed[at].cell(0)] {
      if replace(edit is_left[other], false) { seed.push(@squares[other]) }
    }

    at += 1
  }

  seed
}
