// Works out where to fold a given cutout, so that it becomes a given box.
import ./cutout { Cutout, left, up }
import ./surface { Stance, Surface, cell_of }

// The face of the box that each of the cutout's spots ends up on.
pub data Folding { faces: List<u8> }

// A joint is folded, by a right angle, if its two squares are on different faces.
pub inline fn Folding.is_fold(self, one: Int, other: Int) -> Bool { @faces[one] != @faces[other] }

// Returns a folding that covers each of the box's cells once, or none if there isn't one.
pub fn Folding.find(cutout: Cutout, surface: Surface) -> Folding? {
  if cutout.spots.size != surface.area() or not cutout.is_one_piece { return none }

  area = surface.area()
  var scratch = List.filled(2 * area, Stance.max_value())
  for start in surface.distinct_stances {
    if wrap(cutout, surface, start, edit scratch[..area], edit scratch[area..]) {
      return Folding { faces: scratch[..area].map(stance => surface.faces[cell_of(stance)]) }
    }
  }

  none
}

// Works out each spot's stance from the first one's. Returns false if a cell would be covered
// twice, or a joint would tear. Cells are marked with `start`, so they needn't be cleared.
inline fn wrap(
  cutout: Cutout,
  surface: Surface,
  start: Stance,
  edit stances: [Stance],
  edit marks: [Stance],
) -> Bool {
  stances[0] = start
  marks[cell_of(start)] = start
  for i in 1..cutout.spots.size {
    spot = cutout.spots[i]
    stance = surface.rolls[stances[spot.parent]][spot.heading]
    if replace(edit marks[cell_of(stance)], start) == start { return false }
    stances[i] = stance
  }

  var is_torn = false
  for i, spot in cutout.spots {
    rolls = surface.rolls[stances[i]]
    is_torn |= spot.is_joined(left) & (rolls[left] != stances[spot.to_left])
    is_torn |= spot.is_joined(up) & (rolls[up] != stances[spot.above])
  }

  not is_torn
}
