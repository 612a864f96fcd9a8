// Where a fold's ink goes along its edge.
import ./paper { Length }
import ./pattern { Distance, distance }

// Ink at the end of a fold would look like more of a cut that it meets there.
const clearance: Length = 1
const gap: Length = 0.6

// The length of a dash or a dot.
type Mark = Length where 0 < it <= 3

// A fold is drawn with these two marks in turn.
pub type Rhythm = (Mark, Mark)

// Centres as many whole marks as fit along an edge. Returns the lengths of ink and of bare paper in
// turn, as SVG takes them, so the first is ink of no length.
pub fn dashes_along(edge: Length, rhythm: Rhythm) -> List<Distance> {
  require edge >= 5

  // They make up just one edge, so none is drawn again at its far end.
  claim result.sum(step => step.units) == 10 * edge.units and every step in result { step >= 0 }

  // The first and last millimetres are bare, and there's ink between them.
  claim result.size % 2 == 0 and result.size >= 4
  claim result[0] == 0 and result[1] >= 1 and result[2] > 0 and result[result.size - 1] >= 1

  var inner = List<Distance>(), spare = edge - 2 * clearance - rhythm.0
  var next = rhythm.1, after_next = rhythm.0
  inner.push(distance(rhythm.0))
  while gap + next <= spare {
    invariant spare >= 0
      and inner.sum(step => step.units) + 10 * spare.units + 200 == 10 * edge.units
    invariant inner.size % 2 == 1 and every step in inner { step > 0 }

    inner.push(distance(gap))
    inner.push(distance(next))
    spare -= gap + next
    swap(edit next, edit after_next)
  }

  end = distance(clearance) + distance(spare).div(2, :down)
  [0, end] + inner + [end]
}
