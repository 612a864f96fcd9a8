import ./box { Cuboid }
import ./samples { SmallSide, surface_of }
import ./surface { cell_of }

fn starts_for(thin: Str, thick: Str) -> Starts { Starts.new(surface_of(thin), surface_of(thick)) }

test "every way to lay a square on two cubes is the same" {
  expect starts_for("1x1x1", "1x1x1").stances == [0]
}

test "every stance on the thick box is a start, or a twin of one" {
  starts = starts_for("1x1x5", "1x2x3")
  expect starts.stances.size < 88 / 4
  for stance in 0..88 {
    expect Int(starts.twin(starts.root, u16(stance))) < starts.stances.size
  }
}

test "a start is left to no earlier one, and later ones leave it alone" {
  starts = starts_for("1x2x3", "1x1x5")
  for start, stance in starts.stances {
    expect not starts.is_left_to_earlier(start, starts.root, stance)
    expect starts.is_left_to_earlier(start + 1, starts.root, stance)
  }
}

// Numbers the cells as a search from one stance comes to them, and lists the neighbors of each.
// Two stances give one list just if the box looks the same from both.
fn look_from(surface: Surface, start: Stance, is_mirrored: Bool) -> List<Int> {
  var reached: List<Stance> = [start], look = List<Int>()
  var numbers = List.filled(surface.area(), -1)
  numbers[cell_of(start)] = 0
  for at in 0..surface.area() {
    for direction in if is_mirrored { [0, 3, 2, 1] } else { [0, 1, 2, 3] } {
      next = surface.rolls[reached[at]][direction]
      if numbers[cell_of(next)] < 0 {
        numbers[cell_of(next)] = reached.size
        reached.push(next)
      }

      look.push(numbers[cell_of(next)])
    }
  }

  look
}

// Returns a number for each stance's look, and then for each one's look in the mirror.
fn looks_of(surface: Surface) -> List<List<Int>> {
  var numbers = Map<List<Int>, Int>()
  [false, true].map(is_mirrored => List.filled_by(surface.rolls.size, stance => {
    numbers.get_or_insert(look_from(surface, u16(stance), is_mirrored), numbers.size)
  }))
}

type SmallBox = (SmallSide, SmallSide, SmallSide)

test "a square is only left to a start from which both boxes look the same" (
  one: SmallBox,
  other: SmallBox,
) {
  thin = Surface.new(Cuboid.of(one.0, one.1, one.2))
  thick = Surface.new(Cuboid.of(other.0, other.1, other.2))
  starts = Starts.new(thin, thick)
  (thin_looks, thick_looks) = (looks_of(thin), looks_of(thick))
  for a in 0..thin.rolls.size {
    if not starts.has_twins(u16(a)) { continue }
    for b in 0..thick.rolls.size {
      start = starts.stances[starts.twin(u16(a), u16(b))]
      expect [0, 1, 2, 3].any(turns => [0, 1].any(mirror => {
        thin_looks[mirror][turned(u16(a), turns)] == thin_looks[0][starts.root]
          and thick_looks[mirror][turned(u16(b), turns)] == thick_looks[0][start]
      }))
    }
  }
}
