// Looks for good places for a grower to start, on boxes that are too large to search in order.
//
// A scout grows one shape at random until no square fits. Then it keeps laying squares on cells
// that are still bare, and where that would cover the other box twice, it gives up the older square
// if the shape holds together without it. That moves the bare cells about until they can be filled.
// A scout only suggests. A grower finishes the shape in each way that it can, and the growers that
// search in order would come to those too in the end, so nothing is lost if a scout misses it.
import random { Rng }
import ./mask { Mask }
import ./square { Shape, Square }
import ./surface { Stance, Surface, cell_of, opposite, turns_between }

// A try is given up after this many moves for each cell in which the shape hasn't grown.
const patience = 5

// A square is known by its cell of the thin box. The number after the last cell stands for none.
type Cell = u16

// Masks of cells have c words.
pub type Scout<c> {
  rng: Rng,
  nobody: Cell,
  squares: List<Square>,       // each is upright
  owners: List<[Cell; 2]>,     // the square on this cell of each box
  joined: List<Mask<c>>,       // the squares that are joined to this one
  bare: [List<Cell>; 2],       // in no order
  positions: List<[Cell; 2]>,  // where this cell is in each of `bare`
}

pub fn Scout.new<c>(area: Size, number: Int) -> Scout<c> {
  require area <= 64 * c

  nobody = Cell(area)
  Scout {
    rng: random.stream(0, number),
    nobody,
    squares: List.filled(area, Square { thin: 0, thick: 0 }),
    owners: List.filled(area, [nobody; 2]),
    joined: List.filled(area, Mask<c>.empty()),
    bare: [List<Cell>(), List<Cell>()],
    positions: List.filled(area, [nobody; 2]),
  }
}

// Makes one try. If that covers both boxes, it returns the shape without its loose ends.
pub simd fn Scout.find_seed<c>(edit self, thin: Surface, thick: Surface) -> Shape? {
  @grow_afresh(thin, thick)
  var moves_left = patience * thin.area()
  var given_up = Square { thin: 0, thick: Stance.max_value() }
  while moves_left > 0 and not @bare[0].is_empty() {
    moves_left -= 1
    new = @pick_offer(thin, thick) else continue
    rival = min(@owners[new.cell(0)][0], @owners[new.cell(1)][1])
    if rival == @nobody {
      @join(new, thin, thick)
      @cover(new)
      moves_left = patience * thin.area()
    } else if new != given_up {
      older = @squares[rival]
      if @try_swap(older, new, thin, thick) { given_up = older }
    }
  }

  if @bare[0].is_empty() { @trimmed() } else { none }
}

fn Scout.grow_afresh<c>(edit self, thin: Surface, thick: Surface) {
  @owners.fill([@nobody; 2])
  for edit cells in @bare { cells.clear() }
  for cell in 0..@nobody {
    for edit cells in @bare { cells.push(Cell(cell)) }
    @positions[cell] = [Cell(cell); 2]
  }

  stance_count = thin.rolls.size
  var offers: List<Square> = [
    Square { thin: u16(@rng.below(stance_count)), thick: u16(@rng.below(stance_count)) },
  ]
  while not offers.is_empty() {
    offer = offers.swap_remove(@rng.below(offers.size))
    if not @fits(offer) { continue }
    @join(offer.upright(), thin, thick)
    @cover(offer)
    for direction in 0..4 {
      next = offer.next(direction, thin, thick)
      if @fits(next) { offers.push(next) }
    }
  }
}

inline fn Scout.fits<c>(self, square: Square) -> Bool {
  min(@owners[square.cell(0)][0], @owners[square.cell(1)][1]) == @nobody
}

// Picks an edge of a bare cell, and returns the square that could be joined on over it.
inline fn Scout.pick_offer<c>(edit self, thin: Surface, thick: Surface) -> Square? {
  choice = @rng.below(8 * @bare[0].size)
  (box, direction) = (choice & 1, (choice >> 1) & 3)
  stance = 4 * @bare[box][choice >> 3]
  beside = if box == 0 { thin.rolls[stance][direction] } else { thick.rolls[stance][direction] }
  owner = @owners[cell_of(beside)][box]
  if owner == @nobody { return none }

  // The way back to the bare cell is as `beside` sees it, but the square there may lie another way.
  holder = @squares[owner]
  turns = turns_between(if box == 0 { holder.thin } else { holder.thick }, beside)
  way_back = (opposite(direction) + turns) % 4
  holder.next(way_back, thin, thick).upright()
}

// Puts a new square in an older one's stead, unless the shape would fall apart.
inline fn Scout.try_swap<c>(
  edit self,
  older: Square,
  new: Square,
  thin: Surface,
  thick: Surface,
) -> Bool {
  loose = @joined[older.cell(0)]
  @part(older, thin)
  @join(new, thin, thick)
  if @hangs_together(@joined[new.cell(0)], loose) {
    @uncover(older)
    @cover(new)
    return true
  }

  @part(new, thin)
  @join(older, thin, thick)
  false
}

// Says whether the shape is still in one piece, given the squares that hold the new one, and those
// that have just lost a neighbor.
inline fn Scout.hangs_together<c>(self, holders: Mask<c>, parted: Mask<c>) -> Bool {
  if holders.is_empty() { return false }
  var loose = copy parted
  while loose.count() > 1 {
    one = loose.pop()
    if not @are_linked(one, loose.first()) { return false }
  }

  true
}

// Spreads out from both squares by turns, so that it soon runs out if either is on a small part.
inline fn Scout.are_linked<c>(self, one: Int, other: Int) -> Bool {
  var ours = @joined[one].plus(one), theirs = @joined[other].plus(other)
  var our_edge = copy @joined[one], their_edge = copy @joined[other]
  while ours.common(theirs).is_empty() {
    if our_edge.is_empty() | their_edge.is_empty() { return false }
    (our_next, their_next) = (@joined[our_edge.pop()], @joined[their_edge.pop()])
    (our_edge, their_edge) =
      (our_edge.union(our_next.without(ours)), their_edge.union(their_next.without(theirs)))
    (ours, theirs) = (ours.union(our_next), theirs.union(their_next))
  }

  true
}

inline fn Scout.join<c>(edit self, square: Square, thin: Surface, thick: Surface) {
  cell = square.cell(0)
  var holders = Mask<c>.empty()
  for direction in 0..4 {
    next = square.next(direction, thin, thick)
    other = next.cell(0)
    is_there = (@owners[other][0] != @nobody) & next.is_same(@squares[other])
    holders = holders.union(mask.select(is_there, Mask<c>.only(other), Mask<c>.empty()))
    @joined[other] =
      @joined[other].union(mask.select(is_there, Mask<c>.only(cell), Mask<c>.empty()))
  }

  @joined[cell] = holders
  @squares[cell] = square
  (@owners[cell][0], @owners[square.cell(1)][1]) = (Cell(cell), Cell(cell))
}

inline fn Scout.part<c>(edit self, square: Square, thin: Surface) {
  for next in thin.rolls[square.thin] {
    @joined[cell_of(next)] = @joined[cell_of(next)].minus(square.cell(0))
  }

  (@owners[square.cell(0)][0], @owners[square.cell(1)][1]) = (@nobody, @nobody)
}

inline fn Scout.cover<c>(edit self, square: Square) {
  for box in 0..2 {
    position = @positions[square.cell(box)][box]
    @positions[@bare[box][@bare[box].size - 1]][box] = position
    @bare[box].swap_remove(position)
  }
}

inline fn Scout.uncover<c>(edit self, square: Square) {
  for box in 0..2 {
    @positions[square.cell(box)][box] = Cell(@bare[box].size)
    @bare[box].push(Cell(square.cell(box)))
  }
}

// Lists the squares that have more than one joint, each after one that it's joined to.
fn Scout.trimmed<c>(self) -> Shape? {
  var is_left = @joined.map(others => others.count() > 1)
  root = try is_left.find(true)
  var seed: Shape = [@squares[root]], at = 0
  is_left[root] = false
  while at < seed.size {
    var others = copy @joined[seed[at].cell(0)]
    while not others.is_empty() {
      other = others.pop()
      if replace(edit is_left[other], false) { seed.push(@squares[other]) }
    }

    at += 1
  }

  seed
}
