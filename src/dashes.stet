// Where a fold's ink goes along its edge.
import ./paper { Length }
import ./pattern { Distance, distance }

// Ink at the end of a fold would look like more of a cut that it meets there.
const clearance: Length = 1
const gap: Length = 0.6

// The length of a dash or a dot.
type Mark = Length where 0 < it <= 3

// A fold is drawn with these two marks in turn.
pub type Rhythm = (Mark, Mark)

// Centres as many whole marks as fit along an edge. Returns the lengths of ink and of bare paper in
// turn, as SVG takes them, so the first is ink of no length.
pub fn dashes_along(edge: Length, rhythm: Rhythm) -> List<Distance> {
  require edge >= 5

  var inner = List<Distance>(), spare = edge - 2 * clearance - rhythm.0
  var next = rhythm.1, after_next = rhythm.0
  inner.push(distance(rhythm.0))
  while gap + next <= spare {
    inner.push(distance(gap))
    inner.push(distance(next))
    spare -= gap + next
    swap(edit next, edit after_next)
  }

  end = distance(clearance) + distance(spare).div(2, :down)
  [0, end] + inner + [end]
}
