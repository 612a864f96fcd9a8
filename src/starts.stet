// The ways to lay the first square on both boxes, without those that only mirror or turn another.
//
// Some square of every cutout covers any given cell of the thin box, so the search begins with
// the one on its root. What's left to choose is that square's stance on the thick box.
import ./surface { Stance, Surface, turned }

const no_start = u16.max_value()

pub type Starts {
  // Every start's stance on the thin box.
  pub readonly root: Stance,
  // Each start's stance on the thick box.
  pub readonly stances: List<Stance>,
  // twins[rows[a] + b] is the start that a symmetry of each box takes to the stances a and b. Most
  // stances a have no twins and share the first row, which keeps the table in the fastest cache.
  rows: List<u32>,
  twins: List<u16>,
}

pub fn Starts.new(thin: Surface, thick: Surface) -> Starts {
  count = thick.rolls.size

  // Cell 0 is at one end of a long face, and this is halfway along it. Strips from here soon go
  // around the box and cut it in two.
  root = u16(4 * (thin.box.long / 2) * thin.box.middle)
  var starts = Starts {
    root,
    stances: [],
    rows: List.filled(thin.rolls.size, 0),
    twins: List.filled(count, no_start),
  }

  for stance in 0..count {
    if starts.twin(root, u16(stance)) != no_start { continue }
    for one in thin.symmetries {
      for other in thick.symmetries {
        // Mirroring the paper mirrors both boxes, and turning it turns both stances.
        if one.is_mirror != other.is_mirror { continue }
        for direction in 0..4 {
          starts.mark(
            turned(one.images[root], direction),
            turned(other.images[stance], direction),
            count,
          )
        }
      }
    }

    starts.stances.push(u16(stance))
  }

  starts
}

// Records that these stances are a twin of the start that's about to be added.
fn Starts.mark(edit self, thin: Stance, thick: Stance, row_size: Size) {
  if @rows[thin] == 0 {
    @rows[thin] = u32(@twins.size)
    @twins.grow_by(row_size, no_start)
  }

  @twins[Int(@rows[thin]) + Int(thick)] = u16(@stances.size)
}

inline fn Starts.twin(self, thin: Stance, thick: Stance) -> u16 {
  @twins[Int(@rows[thin]) + Int(thick)]
}

pub fn Starts.has_twins(self, thin: Stance) -> Bool { @rows[thin] != 0 }

pub spec fn Starts.has_earlier_twin(self, start: Int, thin: Stance, thick: Stance) -> Bool {
  @rows.get(thin) is some(row)
    and @twins.get(Int(row) + Int(thick)) is some(twin)
    and Int(twin) < start
}

// Says whether every cutout that has a square in these stances is found from a start before this
// one, so that this one can pass over them.
pub inline fn Starts.is_left_to_earlier(self, start: Int, thin: Stance, thick: Stance) -> Bool {
  Int(@twin(thin, thick)) < start
}
