// A second search, to say what the answers are for boxes that are too large for src/plain.tests.
// It prints a sketch of every cutout for two boxes of up to 64 squares, some more than once.
//
// It shares no code with src/, not even the geometry, so don't import any. It works out all that it
// needs afresh at each step, and takes a hundred times as long.
import parallel

// An edge of a cell, as 4 times the cell plus its place in clockwise order.
type Edge = Int

fn clockwise(edge: Edge, turns: Int) -> Edge { (edge & ~3) + ((edge + turns) & 3) }

fn bit(edge: Edge) -> u64 { u64(1) << (edge >> 2) }

// `across` has the same edge as the next cell sees it, and `neighbors` has the cells beside each.
type Solid { across: List<Edge>, neighbors: List<u64> }

type Vector = [Int; 3]

fn Solid.new(sides: [Int]) -> Solid {
  // The middle of every edge, in half squares from one corner of the box.
  var middles = List<Vector>()
  for axis in 0..3 {
    for is_high in [false, true] {
      // Seen from outside, the axes u and v swap places on the opposite face.
      (u, v) = if is_high {
        ((axis + 1) % 3, (axis + 2) % 3)
      } else {
        ((axis + 2) % 3, (axis + 1) % 3)
      }

      for number in 0..sides[u] * sides[v] {
        // The search is quickest if cell 0 is halfway along a face.
        cell = (number + sides[u] / 2) % (sides[u] * sides[v])
        for (du, dv) in [(1, 0), (0, 1), (-1, 0), (0, -1)] {
          var middle = [0; 3]
          middle[axis] = 2 * sides[axis] * Int(is_high)
          middle[u] = 2 * (cell % sides[u]) + 1 + du
          middle[v] = 2 * (cell / sides[u]) + 1 + dv
          middles.push(middle)
        }
      }
    }
  }

  edges = List.filled_by(middles.size, edge => edge)
  across = edges.map(edge => {
    edges.find_where(other => other != edge and middles[other] == middles[edge])
      else panic("two cells share each edge")
  })

  neighbors =
    across.chunks(4).map(four => bit(four[0]) | bit(four[1]) | bit(four[2]) | bit(four[3]))
  Solid { across, neighbors }
}

// Numbers the edges in the order that they're reached from one. Two edges give the same list just
// if the box looks the same from both. `turns` is 1, or 3 for a look in the mirror.
fn Solid.look_from(self, start: Edge, turns: Int) -> List<Int> {
  var reached: List<Edge> = [start], look = List<Int>()
  for at in 0..@across.size {
    for next in [clockwise(reached[at], turns), @across[reached[at]]] {
      reached.push_unique(next)
      look.push(reached.find(next) else panic("it's there now"))
    }
  }

  look
}

// Returns some cells, and the bare ones that can be reached from them.
fn flood(from: u64, neighbors: [u64], bare: u64) -> u64 {
  var reached = from, done: u64 = 0
  while reached != done {
    cell = (reached & ~done).trailing_zeros()
    done |= u64(1) << cell
    reached |= neighbors[cell] & bare
  }

  reached
}

// A square of paper, as the edges of both boxes that one of its own edges lies on.
type Square = [Edge; 2]

fn turned(square: Square, turns: Int) -> Square {
  [clockwise(square[0], turns), clockwise(square[1], turns)]
}

// `partners` has the edge of the second box that lies with each of the first, or 0 if it's bare.
data Shape { bare: [u64; 2], partners: [u8; 256] }

fn Shape.has(self, square: Square) -> Bool {
  @bare[0] & bit(square[0]) == 0 and Int(@partners[square[0]]) == square[1]
}

fn Shape.fits(self, square: Square) -> Bool {
  @bare[0] & bit(square[0]) != 0 and @bare[1] & bit(square[1]) != 0
}

fn Shape.plus(self, square: Square) -> Shape {
  var larger = self
  for box in 0..2 { larger.bare[box] &= ~bit(square[box]) }
  for turns in 0..4 {
    larger.partners[turned(square, turns)[0]] = u8(turned(square, turns)[1])
  }

  larger
}

// Two squares are of one kind if turning the boxes, or mirroring both, takes one to the other.
type Boxes { solids: [Solid; 2], area: Int, kinds: List<List<Int>> }

fn Boxes.new(take solids: [Solid; 2]) -> Boxes {
  count = solids[0].across.size
  var numbers = Map<List<Int>, Int>(), looks = List<List<Int>>()
  for turns in [1, 3] {
    for solid in solids {
      looks.push(
        List.filled_by(
          count,
          edge => numbers.get_or_insert(solid.look_from(edge, turns), numbers.size),
        )
      )
    }
  }

  kinds = List.filled_by(count, one => List.filled_by(count, other => {
    var kind = Int.max_value()
    for turns in 0..4 {
      [a, b] = turned([one, other], turns)
      kind = min(kind, min(1024 * looks[0][a] + looks[1][b], 1024 * looks[2][a] + looks[3][b]))
    }

    kind
  }))

  Boxes { solids, area: count / 4, kinds }
}

// Returns the square that's joined on over this one's edge, by that same edge.
fn Boxes.across(self, square: Square) -> Square {
  [@solids[0].across[square[0]], @solids[1].across[square[1]]]
}

// A strip grows from a shape until it covers one bare cell, which is its target.
data Target { box: Int, cell: u64 }

// The search for the coverings that have a given first square, and no square of a kind in `done`.
type Search { boxes: read Boxes, done: List<Int>, found: Set<Shape> }

fn Search.allows(self, square: Square) -> Bool { not @done.has(@boxes.kinds[square[0]][square[1]]) }

// Adds a square to a shape, and tries every way on. `offers` has the squares that could be joined
// to the shape. In a covering, a shortest strip from the shape to the target touches itself and the
// shape nowhere else, so a strip only goes on to squares that weren't on offer before.
fn Search.grow(edit self, smaller: Shape, older_offers: [Square], square: Square, target: Target) {
  shape = smaller.plus(square)
  if shape.bare[0] == 0 {
    @found.add(shape)
    return
  }

  var offers = List<Square>()
  offers.reserve(older_offers.size + 4)
  for offer in older_offers {
    if shape.fits(offer) { offers.push(offer) }
  }

  first_new = offers.size
  for turns in 0..4 {
    next = @boxes.across(turned(square, turns))
    if not shape.fits(next) or not @allows(next) { continue }
    is_new = [1, 2, 3].all(other => not shape.has(@boxes.across(turned(next, other))))
    if is_new { offers.push(next) }
  }

  for box, solid in @boxes.solids {
    if flood(cells_of(offers, box), solid.neighbors, shape.bare[box]) != shape.bare[box] { return }
  }

  has_arrived = shape.bare[target.box] & target.cell == 0
  next_target = if has_arrived { @aim(shape, offers) } else { target }
  neighbors = @boxes.solids[next_target.box].neighbors
  patch = flood(next_target.cell, neighbors, shape.bare[next_target.box])
  for offer in offers[if has_arrived { 0 } else { first_new }..] {
    if patch & bit(offer[next_target.box]) != 0 { @grow(shape, offers, offer, next_target) }
  }
}

fn cells_of(squares: [Square], box: Int) -> u64 {
  var cells: u64 = 0
  for square in squares { cells |= bit(square[box]) }
  cells
}

// Any bare cell would do. This picks one that's hemmed in and has few offers, in a small patch.
fn Search.aim(self, shape: Shape, offers: [Square]) -> Target {
  var best = Target { box: 0, cell: 0 }, least = Int.max_value()
  for box, solid in @boxes.solids {
    var unseen = copy shape.bare[box]
    while unseen != 0 {
      patch = flood(u64(1) << unseen.trailing_zeros(), solid.neighbors, unseen)
      unseen &= ~patch
      ways_in = offers.count(offer => patch & bit(offer[box]) != 0)
      for cell in 0..@boxes.area {
        if patch & bit(4 * cell) == 0 { continue }
        direct = offers.count(offer => offer[box] >> 2 == cell)
        cost = 3 * (solid.neighbors[cell] & patch).count_ones()
          + 8 * Int(direct > 0)
          + 5 * direct
          + 2 * u64(ways_in).bit_width()
          + 3 * u64(patch.count_ones()).bit_width()
          - 100 * Int(ways_in == direct and ways_in == 1)
        if cost < least { (best, least) = (Target { box, cell: bit(4 * cell) }, cost) }
      }
    }
  }

  best
}

// Some square of every covering is on the first box's cell 0. Once one kind of square has been
// tried there, every covering that has that kind anywhere has been found, turned or mirrored.
fn Boxes.coverings(self) -> List<Shape> {
  var kinds = List<Int>()
  for kind in @kinds[0] { kinds.push_unique(kind) }
  cells = ~u64(0) >> (64 - @area)
  parallel
    .filled_by(kinds.size, number => {
      first: Square = [0, @kinds[0].find(kinds[number]) else panic("that's where it came from")]
      var search = Search { boxes: self, done: kinds[..number], found: Set() }
      search.grow(Shape { bare: [cells; 2], partners: [0; 256] }, [], first, Target {
        box: 0,
        cell: 1,
      })

      search.found.keys()
    })
    .flatten()
}

// A square's center on the page, in half squares, and the edge of a box that's on its right.
data Laid { x: Int, y: Int, right: Edge }

const steps: [(Int, Int); 4] = [(1, 0), (0, 1), (-1, 0), (0, -1)]

// Returns the square that's joined to this one on its right, below it, on its left or above it.
fn Solid.beside(self, square: Laid, way: Int) -> Laid {
  Laid {
    x: square.x + 2 * steps[way].0,
    y: square.y + 2 * steps[way].1,
    right: clockwise(@across[clockwise(square.right, way)], 6 - way),
  }
}

// A covering that's being laid flat. By cell of the first box, `joints` has the cells that its
// square can be joined to, and `uncut` those that it still is.
type Page { laid: List<Laid>, bare: u64, joints: [u64; 64], uncut: [u64; 64] }

fn Boxes.sketches(self, covering: Shape) -> List<Text> {
  var joints = [u64(0); 64], found = List<Text>()
  for edge in 0..4 * @area {
    next = @across([edge, Int(covering.partners[edge])])
    if covering.has(next) { joints[edge >> 2] |= bit(next[0]) }
  }

  bare = (~u64(0) >> (64 - @area)) & ~bit(0)
  var page = Page { laid: [Laid { x: 0, y: 0, right: 0 }], bare, joints, uncut: joints }
  @lay_flat(edit page, edit found)
  found
}

// Takes a joint that leads to a square that isn't laid yet, and tries it both kept and cut.
fn Boxes.lay_flat(self, edit page: Page, edit found: List<Text>) {
  solid = @solids[0]
  if page.bare == 0 {
    paper = page.paper(solid)
    if not @has_needless_slit(paper) { found.push(paper.sketch()) }
    return
  }

  from = page.laid.last_where(one => page.uncut[one.right >> 2] & page.bare != 0) else return
  ways = [0, 1, 2, 3].map(way => solid.beside(from, way))
  next = ways.first_where(one => page.uncut[from.right >> 2] & page.bare & bit(one.right) != 0)
    else panic("a joint leads somewhere")
  (here, there) = (from.right >> 2, next.right >> 2)

  // A cut between two squares that would hold together is a needless slit.
  cuts = page.joints[there] & ~page.uncut[there]
  is_needless = [0, 1, 2, 3].any(way => {
    cuts & bit(solid.beside(next, way).right) != 0 and page.laid.has(solid.beside(next, way))
  })

  if not is_needless and page.laid.all(other => other.x != next.x or other.y != next.y) {
    page.laid.push(next)
    page.bare ^= bit(next.right)
    @lay_flat(edit page, edit found)
    page.bare ^= bit(next.right)
    page.laid.pop()
  }

  page.toggle(here, there)
  if flood(bit(next.right), page.uncut, ~u64(0)).count_ones() == @area {
    @lay_flat(edit page, edit found)
  }

  page.toggle(here, there)
}

fn Page.toggle(edit self, one: Int, other: Int) {
  @uncut[one] ^= u64(1) << other
  @uncut[other] ^= u64(1) << one
}

// The squares' centers, and the middles of the edges at which they hold together.
type Paper { squares: Set<(Int, Int)>, joints: Set<(Int, Int)> }

fn Page.paper(self, solid: Solid) -> Paper {
  var paper = Paper { squares: Set.of(@laid.map(one => (one.x, one.y))), joints: Set() }
  for one in @laid {
    for way in 0..2 {
      next = solid.beside(one, way)
      if @joints[one.right >> 2] & bit(next.right) != 0 and @laid.has(next) {
        paper.joints.add((one.x + steps[way].0, one.y + steps[way].1))
      }
    }
  }

  paper
}

fn Paper.slits(self) -> List<(Int, Int)> {
  var slits = List<(Int, Int)>()
  for (x, y) in @squares {
    for (dx, dy) in steps[..2] {
      if @squares.has((x + 2 * dx, y + 2 * dy)) and not @joints.has((x + dx, y + dy)) {
        slits.push((x + dx, y + dy))
      }
    }
  }

  slits
}

fn Boxes.has_needless_slit(self, paper: Paper) -> Bool {
  paper.slits().any(slit => {
    var uncut = copy paper
    uncut.joints.add(slit)
    @solids.all(solid => solid.across.any(first_edge => uncut.folds(solid, first_edge)))
  })
}

// Says whether the paper covers each cell once, and tears nowhere, with this start.
fn Paper.folds(self, solid: Solid, first_edge: Edge) -> Bool {
  var laid: List<Laid> = [Laid { x: 0, y: 0, right: first_edge }]
  for at in 0..@squares.size {
    for way, (dx, dy) in steps {
      next = solid.beside(laid[at], way)
      if not @joints.has((next.x - dx, next.y - dy)) or laid.has(next) { continue }
      if laid.any(one => (one.x, one.y) == (next.x, next.y) or bit(one.right) == bit(next.right)) {
        return false
      }

      laid.push(next)
    }
  }

  true
}

// Returns the rows with a slash between them, in which o is a square and # is a slit.
fn Paper.sketch(self) -> Text {
  var left = 0, top = 0, right = 0, bottom = 0
  for (x, y) in @squares {
    (left, top, right, bottom) = (min(left, x), min(top, y), max(right, x), max(bottom, y))
  }

  var rows = List.filled(bottom - top + 1, List.filled(right - left + 1, u8(' ')))
  for (x, y) in @squares { rows[y - top][x - left] = 'o' }
  for (x, y) in @slits() { rows[y - top][x - left] = '#' }
  rows.join(['/']).into_text_lossy()
}

fn main() {
  [first, second] = Env.args().map(box => {
    Solid.new(box.split('x').map(side => side.to_int() else panic("a side is a number")))
  }) else panic("give two boxes")

  boxes = Boxes.new([first, second])
  for batch in boxes.coverings().chunks(256) {
    for sketch in parallel.map(batch, covering => boxes.sketches(covering)).flatten() {
      Console.print(sketch)
    }
  }
}
