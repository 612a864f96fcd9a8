// Lays a covering flat, in every way that it can be done.
//
// A covering's squares can be joined wherever they're neighbors on both boxes. If those joints make
// a loop around a corner of the boxes, the loop can't lie flat, and each joint that could be cut to
// open it gives another cutout. The search is spared those choices, and they're made here.
import ./cutout { Cutout, Point }
import ./square { Square }
import ./surface { Direction, Stance, Surface, cell_of, turned }

// An edge of a cell of the first box, named by the stance that has it on its right.
type Edge = Stance

// A joint that's `kept` may not be cut, since the layouts that cut it have been tried already.
type Seam = apart | joined | kept | cut

// Where a cell's square lies on the page, and the edge of the cell before it that led there.
data Spot { center: Point, stance: Stance, through: Edge, distance: Int }

const unplaced = Spot { center: Point { x: 0, y: 0 }, stance: 0, through: 0, distance: -1 }

type Layout {
  seams: List<Seam>,  // by edge
  cuts: List<Edge>,
  spots: List<Spot>,  // by cell
  queue: List<Stance>,
}

// Adds the covering's cutouts to `found`. Some may be copies of others.
pub fn add_cutouts(covering: [Square], first: Surface, second: Surface, edit found: List<Cutout>) {
  require covering.size == first.area()

  var by_cell = copy covering
  for square in covering { by_cell[square.cell(0)] = square.upright() }
  var layout = Layout {
    seams: List.filled_by(4 * covering.size, edge => {
      next = by_cell[edge >> 2].next(edge & 3, first, second)
      if next.is_same(by_cell[next.cell(0)]) { Seam.joined } else { Seam.apart }
    }),
    cuts: [],
    spots: List.filled(covering.size, unplaced),
    queue: List.filled(covering.size, 0),
  }

  layout.open_loops(first, edit found)
}

fn Layout.open_loops(edit self, surface: Surface, edit found: List<Cutout>) {
  torn = @spread(surface) else {
    // With a cut that doesn't part its squares, this is the layout that another branch comes to.
    if @cuts.any(edge => @lies_flat(edge, surface)) { return }
    if @cutout() is some(cutout) { found.push(cutout) }
    return
  }

  choices = @loop_through(torn, surface)
  for edge in choices {
    @set_seam(edge, :cut, surface)
    @cuts.push(edge)
    @open_loops(surface, edit found)
    @cuts.pop()
    @set_seam(edge, :kept, surface)
  }

  for edge in choices { @set_seam(edge, :joined, surface) }
}

// Places the squares, outward from cell 0. It stops at a joint that would tear, and returns it.
fn Layout.spread(edit self, surface: Surface) -> Edge? {
  @spots.fill(unplaced)
  @spots[0].distance = 0
  var placed = 1
  for at in 0..@queue.size {
    stance = @queue[at]
    here = @spots[cell_of(stance)]
    for direction in 0..4 {
      edge = turned(stance, direction)
      if not @is_joint(edge) { continue }
      next = surface.rolls[stance][direction]
      center = here.center.moved(direction, 2)
      edit there = @spots[cell_of(next)]
      if there.distance < 0 {
        there = Spot { center, stance: next, through: edge, distance: here.distance + 1 }
        @queue[placed] = next
        placed += 1
      } else if there.stance != next or there.center != center {
        return edge
      }
    }
  }

  none
}

// Returns the joints that may be cut on the loop that a torn one closes.
fn Layout.loop_through(self, torn: Edge, surface: Surface) -> List<Edge> {
  var edges: List<Edge> = [torn]
  var one = cell_of(torn), other = cell_of(surface.rolls[torn][0])
  while one != other {
    if @spots[one].distance < @spots[other].distance { swap(edit one, edit other) }
    edges.push(@spots[one].through)
    one = cell_of(@spots[one].through)
  }

  edges.retain(edge => @seams[edge] is :joined)
  edges
}

inline fn Layout.is_joint(self, edge: Edge) -> Bool { @seams[edge] is :joined | :kept }

fn Layout.set_seam(edit self, edge: Edge, seam: Seam, surface: Surface) {
  @seams[edge] = seam
  @seams[turned(surface.rolls[edge][0], 2)] = seam
}

// Says whether the squares on the two sides of an edge lie as if they were joined.
fn Layout.lies_flat(self, edge: Edge, surface: Surface) -> Bool {
  here = @spots[cell_of(edge)]
  direction: Direction = Int((edge -% here.stance) & 3)
  next = surface.rolls[here.stance][direction]
  there = @spots[cell_of(next)]
  there.stance == next and there.center == here.center.moved(direction, 2)
}

// Returns none if one square lies on top of another.
fn Layout.cutout(self) -> Cutout? {
  var points = List<Point>()
  for spot in @spots {
    points.push(spot.center)
    for direction in 0..2 {
      if @is_joint(turned(spot.stance, direction)) { points.push(spot.center.moved(direction, 1)) }
    }
  }

  cutout = Cutout.of(points)
  if cutout.squares().size == @spots.size { cutout } else { none }
}
