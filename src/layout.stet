// Lays a covering flat, in every way that it can be done.
//
// A covering's squares can be joined wherever they're neighbors on both boxes. Those joints may
// make loops, and a loop with a corner of the box on each side can't lie flat. So joints have to be
// cut until the cuts link all eight corners, and each way to do that with no spare cut is a layout.
// The search is spared those choices, and they're made here. One covering can have millions.
import ./square { Square }
import ./surface { Stance, Surface, cell_of, turned }

// The joints of the square on one cell of the thin box, with a bit for each of the cell's edges.
pub type Joints = u8

// An edge of a cell of the thin box, named by the stance that has it on its right.
type Edge = Stance

// A gap is a point where squares meet, or several that are linked by edges that aren't joints.
// `links` has its ways out from `first_link` up to `end_link`.
data Gap { first_link: Size, end_link: Size, cut_number: Int = uncut, last_visit: Int = 0 }

const uncut = Int.max_value()

// A joint that leads from one gap to another, as each of its two cells has it.
data Link { edges: [Edge; 2], to: Size }

// A gap that a cut passes through. The link before `next_link` is the one that the cut leaves by.
data Turn { gap: Size, next_link: Size }

// Each cut runs from a corner that's still on its own to any gap on an earlier cut. The choices are
// kept on a stack, so that the layouts can be taken a few at a time.
pub type Layouts {
  pub readonly joints: List<Joints>,  // by cell, for the latest layout
  gaps: List<Gap>,
  links: List<Link>,
  corners: List<Size>,  // the gaps that have one
  // For each symmetry of the box that the covering has too, the edge that it takes each link's to.
  echoes: List<List<Edge>> = [],
  turns: List<Turn> = [],
  has_begun: Bool = false,
  visit_count: Int = 0,
}

pub fn Layouts.new(joints: [Joints], thin: Surface) -> Layouts {
  require joints.size == thin.area()
  claim result.joints == joints

  // An echo only ever comes from a symmetry that takes each of the covering's joints to a joint.
  claim every images in result.echoes {
    any symmetry in thin.symmetries {
      are_alike(joints, symmetry.images, thin.symmetries[0].images)
        and are_images(images, result.links, symmetry.images)
    }
  }

  var layouts = Layouts { joints, gaps: [], links: [], corners: [] }

  // An edge stands for the point at its start, going clockwise. This walks around each gap in turn.
  var gap_at = List.filled(thin.rolls.size, -1)
  for start in 0..gap_at.size {
    if gap_at[start] >= 0 { continue }
    var edge = Edge(start)
    (gap, first_link) = (layouts.gaps.size, layouts.links.size)
    while gap_at[edge] < 0 {
      gap_at[edge] = gap
      if thin.starts_at_corner(edge) { layouts.corners.push_unique(gap) }
      if is_joint(joints, edge) {
        across = thin.rolls[edge][0]
        layouts.links.push(Link { edges: [edge, turned(across, 2)], to: 0 })
        edge = turned(across, 3)
      } else {
        edge = turned(edge, 1)
      }
    }

    layouts.gaps.push(Gap { first_link, end_link: layouts.links.size })
  }

  layouts.aim_links(gap_at)
  itself = thin.symmetries[0].images
  for symmetry in thin.symmetries[1..] {
    if first_difference(joints, symmetry.images, itself) is none {
      layouts.echoes.push(layouts.links.map(link => symmetry.images[link.edges[0]]))
    }
  }

  layouts
}

spec fn has_joint(joints: [Joints], edge: Edge) -> Bool {
  has_bit(joints.get(edge / 4) else 0, edge % 4)
}

spec fn are_alike(joints: [Joints], one: [Edge], other: [Edge]) -> Bool {
  every i, edge in one {
    other.get(i) is some(counterpart) and has_joint(joints, edge) == has_joint(joints, counterpart)
  }
}

spec fn are_images(images: [Edge], links: [Link], symmetry: [Edge]) -> Bool {
  images.size == links.size and every i, link in links { symmetry.get(link.edges[0]) == images[i] }
}

// Returns a covering's joints, which are all that its cutouts depend on. They're turned or mirrored
// so that coverings that differ by a symmetry of the thin box give the same list.
pub simd fn joints_of(covering: [Square], thin: Surface, thick: Surface) -> List<Joints> {
  var by_cell = copy covering
  for square in covering { by_cell[square.cell(0)] = square.upright() }
  as_found = by_cell.map(square => {
    var joints: Joints = 0
    for direction in 0..4 {
      next = square.next(direction, thin, thick)
      joints |= u8(Int(next.is_same(by_cell[next.cell(0)]))) << direction
    }

    joints
  })

  var best = 0
  for number, symmetry in thin.symmetries {
    if number == best { continue }
    edge = first_difference(as_found, symmetry.images, thin.symmetries[best].images) else continue
    if is_joint(as_found, symmetry.images[edge]) { best = number }
  }

  List.filled_by(as_found.size, cell => {
    var joints: Joints = 0
    for direction in 0..4 {
      joints |= u8(Int(is_joint(as_found, thin.symmetries[best].images[4 * cell + direction])))
        << direction
    }

    joints
  })
}

inline fn is_joint(joints: [Joints], edge: Edge) -> Bool {
  (joints[cell_of(edge)] >> (edge & 3)) & 1 == 1
}

// Returns the first position at which one list of edges has a joint and the other hasn't.
inline fn first_difference(joints: [Joints], one: [Edge], other: [Edge]) -> Int? {
  claim are_alike(joints, one[..result else one.size], other)
  claim if result is some(i) { has_joint(joints, one[i]) != has_joint(joints, other[i]) }

  for i, edge in one {
    if is_joint(joints, edge) != is_joint(joints, other[i]) { return i }
  }

  none
}

// Read link by link, the layout has a joint where it first differs from its image. That's a strict
// order, so the least of a layout's images comes after none of the others.
spec fn Layouts.comes_after(self, images: [Edge]) -> Bool {
  any at in 0..min(@links.size, images.size) {
    has_joint(@joints, @links[at].edges[0])
      and not has_joint(@joints, images[at])
      and every i in 0..at {
        has_joint(@joints, @links[i].edges[0]) == has_joint(@joints, images[i])
      }
  }
}

// Says whether this layout is only a turn or a mirror image of another, which stands for both.
pub fn Layouts.is_echo(self) -> Bool {
  claim result == any images in @echoes { @comes_after(images) }

  @echoes.any(images => {
    for i, link in @links {
      is_joined = is_joint(@joints, link.edges[0])
      if is_joined != is_joint(@joints, images[i]) { return is_joined }
    }

    false
  })
}

// Fills in where each link leads, and drops those that are on no loop, which can never be cut.
fn Layouts.aim_links(edit self, gap_at: [Int]) {
  var kept = 0
  for number, edit gap in @gaps {
    first_link = kept
    for index in gap.first_link..gap.end_link {
      to = gap_at[@links[index].edges[1]]
      @links[kept] = Link { edges: @links[index].edges, to }
      kept += Int(to != number)
    }

    gap = Gap { first_link, end_link: kept }
  }

  @links.truncate(kept)
  @links.shrink_to_fit()
}

// Changes `joints` to the next layout, or returns false if there are no more.
pub fn Layouts.advance(edit self) -> Bool {
  if not @has_begun {
    @has_begun = true
    @gaps[@corners[0]].cut_number = 0
    if not @begin_cut(1) { return true }
  }

  while @turns.last() is some(turn) {
    gap = @gaps[turn.gap]
    if turn.next_link > gap.first_link { @toggle(turn.next_link - 1) }
    link = @way_on(turn.next_link, gap) else {
      @gaps[turn.gap].cut_number = uncut
      @turns.pop()
      continue
    }

    @turns[@turns.size - 1].next_link = link + 1
    @toggle(link)
    to = @links[link].to
    if @gaps[to].cut_number == uncut {
      @enter(to, gap.cut_number)
    } else if not @begin_cut(gap.cut_number + 1) {
      return true
    }
  }

  false
}

// Returns false if every corner is on a cut already.
fn Layouts.begin_cut(edit self, cut_number: Int) -> Bool {
  corner = @corners.first_where(gap => @gaps[gap].cut_number == uncut) else return false
  @enter(corner, cut_number)
  true
}

fn Layouts.enter(edit self, gap: Size, cut_number: Int) {
  @gaps[gap].cut_number = cut_number
  @turns.push(Turn { gap, next_link: @gaps[gap].first_link })
}

fn Layouts.toggle(edit self, link: Int) {
  for edge in @links[link].edges { @joints[cell_of(edge)] ^= u8(1) << (edge & 3) }
}

// Returns the gap's next link by which its cut can still end, so that no time goes on dead ends.
fn Layouts.way_on(edit self, from: Size, gap: Gap) -> Int? {
  @visit_count += 1
  for link in from..gap.end_link {
    if @can_end(@links[link].to, gap.cut_number) { return link }
  }

  none
}

fn Layouts.can_end(edit self, gap: Size, cut_number: Int) -> Bool {
  if @gaps[gap].cut_number != uncut { return @gaps[gap].cut_number < cut_number }
  if replace(edit @gaps[gap].last_visit, @visit_count) == @visit_count { return false }
  for link in @gaps[gap].first_link..@gaps[gap].end_link {
    if @can_end(@links[link].to, cut_number) { return true }
  }

  false
}
