// The grower's search again, cut down for small boxes, whose whole search takes a moment.
// Every mask is one word, and every table is an array inside one record.
//
// It keeps no list of patches, but only each patch's offers, one of which has to stay live. A shape
// that has made more offers than a word has bits is handed to a grower, which seldom happens.
import ./ease { Place }
import ./mask { Mask }
import ./square { Shape, Square, Which }
import ./surface { Direction, Surface, turned }
import ./tables { Tables }
import ./terrain { Terrain }

// A word has room for 64 cells, but on larger boxes than this the offers run out too often.
pub const max_area = 44

// A square's stance on the thin box, below its stance on the thick one. Both are turned so that the
// square was reached from its left.
data Offer { bits: u16 }

fn Offer.of(square: Square) -> Offer { Offer { bits: square.thin | (square.thick << 8) } }

inline fn Offer.stance(self, box: Which) -> Int { Int((@bits >> (8 * box)) & 255) }

inline fn Offer.cell(self, box: Which) -> Int { Int((@bits >> (8 * box + 2)) & 63) }

inline fn Offer.twist(self) -> Int { Int(((@bits >> 8) -% @bits) & 3) }

// One bit of the twist is enough to tell apart the offers on the same two cells, since their twists
// can only differ by a half turn. A walk that comes back to its cell has an odd number of steps
// just if it goes around an odd number of the box's corners, and each of those gives it a quarter
// turn. Two routes to the same two cells make a walk with one number of steps on both boxes, so the
// turns are odd on both or even on both.
inline fn Offer.is_flipped(self) -> Bool { @twist() & 2 != 0 }

fn Offer.square(self) -> Square { Square { thin: u16(@stance(0)), thick: u16(@stance(1)) } }

// The offers into each patch of a box. A spare lane has `no_patch`, which is the first square's
// bit, and is always live. If a box has more patches than lanes, some aren't watched.
type Patches = [u64; 8]

const no_patch: u64 = 1

// A shape that has offers left to try. Its fields mean what those of a grower's level do.
data Level {
  patches: [Patches; 2],
  bare: [u64; 2],
  target: [u64; 2],  // the target's bit, in one box or the other
  next_offer: u64,   // the bit of the next offer to be made
  live: u64,
  flipped: u64,  // the offers for which `is_flipped` holds
  to_try: u64,
  shortcuts: u64,
  size: Int,
}

// The directions of a square's ways on: up, right, down and left. Left comes last since it leads
// back to where the square was reached from, so only the first square has to look there. Offers are
// numbered in this order, so it also decides the order of the cutouts.
const way_directions: [Direction; 4] = [3, 0, 1, 2]

// One box's terrain and rolls.
data Ground {
  ways_on: [u64; 256],  // by stance: the next stance on each way, 16 bits apart
  neighbors: [u64; 64],
  bridges: [[u64; 4]; 64],
  places: [Place<1>; 64],
}

// What all the sprinters of a search read, and never change.
pub type Track { grounds: [Ground; 2] }

pub type Sprinter {
  // By 4 times a cell of the thin box plus a twist: the cells of the thick box on which that
  // square isn't left to an earlier start.
  allowed: [u64; 256],
  offers: [Offer; 64],
  offers_at: [[u64; 64]; 2],
  shape: [Offer; 64],
  levels: [Level; 64],
  level_count: Int,
  found: List<Shape>,
  seeds: List<Shape>,
}

inline fn bit(number: Int) -> u64 { u64(1) << number }

inline fn as_mask(bits: u64) -> Mask<1> { Mask { words: [bits] } }

inline fn ones_if(is_set: Bool) -> u64 { u64(0) -% u64(Int(is_set)) }

inline fn lowest(mask: u64) -> Int { mask.trailing_zeros() }

inline fn highest(mask: u64) -> Int { 63 - mask.leading_zeros() }

pub fn Track.new<c>(tables: Tables<c>) -> Track {
  require tables.area <= max_area

  Track {
    grounds: [
      Ground.new(tables.thin, tables.terrains[0]),
      Ground.new(tables.thick, tables.terrains[1]),
    ],
  }
}

fn Ground.new<c>(surface: Surface, masks: Terrain<c>) -> Ground {
  var made = Ground {
    ways_on: [0; 256],
    neighbors: [0; 64],
    bridges: [[0; 4]; 64],
    places: [Place { neighbors: as_mask(0), outskirts: as_mask(0), corner_count: 0 }; 64],
  }

  for stance, rolls in surface.rolls {
    for way, direction in way_directions {
      made.ways_on[stance] |= u64(turned(rolls[direction], direction)) << (16 * way)
    }
  }

  for cell in 0..surface.area() {
    place = masks.place(cell)
    made.neighbors[cell] = place.neighbors.words[0]
    made.places[cell] = Place {
      neighbors: as_mask(place.neighbors.words[0]),
      outskirts: as_mask(place.outskirts.words[0]),
      corner_count: place.corner_count,
    }

    for corner in 0..4 {
      made.bridges[cell][corner] = masks.bridge(cell, corner).words[0]
    }
  }

  made
}

pub fn Sprinter.new<c>(tables: Tables<c>, track: Track, start: Int) -> Sprinter {
  first = Offer.of(tables.first_square(start))
  cells = ~u64(0) >> (64 - tables.area)
  var level = Level {
    patches: [[no_patch; 8]; 2],
    bare: [cells & ~bit(first.cell(0)), cells & ~bit(first.cell(1))],
    target: [0; 2],
    next_offer: 2,
    live: no_patch,
    flipped: 0,
    to_try: 0,
    shortcuts: 0,
    size: 1,
  }

  var sprinter = Sprinter {
    allowed: [~u64(0); 256],
    offers: [first; 64],
    offers_at: [[0; 64]; 2],
    shape: [first; 64],
    levels: [level; 64],
    level_count: 0,
    found: [],
    seeds: [],
  }

  for cell in 0..tables.area {
    if not tables.starts.has_twins(u16(4 * cell)) { continue }
    for stance in 0..4 * tables.area {
      is_left = tables.starts.is_left_to_earlier(start, u16(4 * cell), u16(stance))
      sprinter.allowed[4 * cell + stance % 4] ^= u64(Int(is_left)) << (stance / 4)
    }
  }

  for way in 0..4 {
    offer = way_on(track.ways_on(first), way)
    if sprinter.fits(offer, level.bare) {
      sprinter.write_offer(offer, edit level.next_offer, edit level.flipped)
    }
  }

  level.live = level.next_offer - 1
  for box in 0..2 { level.patches[box][0] = level.live & ~no_patch }
  sprinter.levels[0] = level
  sprinter.level_count = Int(sprinter.aim(track, 0))
  sprinter
}

pub fn Sprinter.is_done(self) -> Bool { @level_count == 0 }

// Returns the coverings that have been found since the last call.
pub fn Sprinter.take_found(edit self) -> List<Shape> { replace(edit @found, []) }

// Returns the unfinished shapes that have run out of offers since the last call. Each needs a
// grower.
pub fn Sprinter.take_seeds(edit self) -> List<Shape> { replace(edit @seeds, []) }

// Returns the depth at which `split` would divide the work, or none if it can't.
pub fn Sprinter.split_depth(self) -> Int? {
  if @level_count > 1 { @levels[0].size } else { none }
}

// Hands the untried offers of the shallowest level to a new sprinter.
pub fn Sprinter.split(edit self) -> Sprinter {
  require @level_count > 1

  // Each level goes to one sprinter or the other, and both keep all that the levels refer to.
  claim result.levels[..result.level_count] + @levels[..@level_count]
    == (old @levels)[..old @level_count]
  claim result.level_count == 1 and result.found.is_empty() and result.seeds.is_empty()
  claim result == Sprinter { ..old self, level_count: 1, found: result.found, seeds: result.seeds }
  claim self == Sprinter { ..old self, levels: @levels, level_count: @level_count }

  other = Sprinter { ..self, level_count: 1, found: [], seeds: [] }
  @level_count -= 1
  for i in 0..@level_count { @levels[i] = @levels[i + 1] }
  other
}

inline fn Track.ways_on(self, from: Offer) -> u64 {
  @grounds[0].ways_on[from.stance(0)] | (@grounds[1].ways_on[from.stance(1)] << 8)
}

inline fn way_on(ways: u64, way: Int) -> Offer { Offer { bits: u16.wrap(ways >> (16 * way)) } }

inline fn Sprinter.fits(self, offer: Offer, bare: [u64; 2]) -> Bool {
  on_thick = bare[1] & @allowed[4 * offer.cell(0) + offer.twist()]
  (bare[0] >> offer.cell(0)) & (on_thick >> offer.cell(1)) & 1 == 1
}

inline fn Sprinter.write_offer(edit self, offer: Offer, edit next_offer: u64, edit flipped: u64) {
  stale = replace(edit @offers[lowest(next_offer)], offer)
  for box in 0..2 {
    @offers_at[box][stale.cell(box)] &= ~next_offer
    @offers_at[box][offer.cell(box)] |= next_offer
  }

  flipped |= next_offer & ones_if(offer.is_flipped())
  next_offer *= 2
}

// Tries at most this many more squares.
pub simd fn Sprinter.run(edit self, track: Track, steps: Int) {
  var count = @level_count
  for _ in 0..steps {
    if count == 0 { break }
    top = count - 1
    number = highest(@levels[top].to_try)
    @levels[top].to_try ^= bit(number)

    // A level is dropped with its last offer, so the new one may take its place.
    count -= Int(@levels[top].to_try == 0)
    if @try_offer(track, top, number, count) { count += 1 }
  }

  @level_count = count
}

// Adds an offered square to the level at `from`, and returns whether that has made one at `to`.
// The new level is only put together at the end, so that its parts can stay in registers.
inline fn Sprinter.try_offer(edit self, track: Track, from: Int, number: Int, to: Int) -> Bool {
  square = @offers[number]
  taken = bit(number)
  var live = @levels[from].live & ~(@offers_at[0][square.cell(0)] | @offers_at[1][square.cell(1)])
  if is_any_cut_off(@levels[from].patches, live | taken) { return false }

  covered = [bit(square.cell(0)), bit(square.cell(1))]
  bare = [@levels[from].bare[0] ^ covered[0], @levels[from].bare[1] ^ covered[1]]
  target = copy @levels[from].target
  has_arrived = (covered[0] & target[0]) | (covered[1] & target[1]) != 0
  ways = track.ways_on(square)
  open = open_ways(ways, bare)
  if (open == 0) & (not has_arrived) { return false }

  var next_offer = @levels[from].next_offer, flipped = @levels[from].flipped
  size = @levels[from].size + 1
  @shape[size - 1] = square
  if @hand_over(size, bare, next_offer) { return false }

  made = next_offer - 1
  offered_again = @make_offers(ways, open, bare, edit next_offer, edit flipped)
  fresh = (next_offer - 1) ^ made
  live = (live & ~(offered_again & @levels[from].shortcuts)) | fresh

  step = Step { square, taken, fresh, live, bare, target }
  var to_try = fresh, patches = [[u64(0); 8]; 2]
  for box in 0..2 {
    for lane in 0..8 { patches[box][lane] = @levels[from].patches[box][lane] }
    if @divide_patch(track, box, step, edit patches[box], edit to_try) { return false }
  }

  if is_any_cut_off(patches, live) { return false }
  shortcuts = taken - 1
  @levels[to] = Level { patches, bare, target, next_offer, live, flipped, to_try, shortcuts, size }
  if has_arrived { @aim(track, to) } else { to_try != 0 }
}

// Returns a bit for each way on whose square would cover a bare cell of both boxes.
inline fn open_ways(ways: u64, bare: [u64; 2]) -> u32 {
  var open: u32 = 0
  for way in 0..3 {
    offer = way_on(ways, way)
    open |= u32((bare[0] >> offer.cell(0)) & (bare[1] >> offer.cell(1)) & 1) << way
  }

  open
}

// Keeps the shape for the crew if it's complete or its offers may run out, and returns whether so.
inline fn Sprinter.hand_over(edit self, size: Int, bare: [u64; 2], next_offer: u64) -> Bool {
  is_complete = bare[0] == 0

  // A square makes three offers at most, and `next_offer` needs a bit after those.
  if not is_complete and next_offer < bit(61) { return false }
  @record(size, is_complete)
  true
}

// Makes the offers on the open ways, and returns those that another square had made already.
inline fn Sprinter.make_offers(
  edit self,
  ways: u64,
  open: u32,
  bare: [u64; 2],
  edit next_offer: u64,
  edit flipped: u64,
) -> u64 {
  made = next_offer - 1
  var rest = open, offered_again: u64 = 0
  while rest != 0 {
    offer = way_on(ways, rest.trailing_zeros())
    rest &= rest - 1
    alike = @offers_at[0][offer.cell(0)] & @offers_at[1][offer.cell(1)] & made
    same = alike & (flipped ^ ones_if(not offer.is_flipped()))
    offered_again |= same
    if same == 0 and @fits(offer, bare) { @write_offer(offer, edit next_offer, edit flipped) }
  }

  offered_again
}

// A square that has just been added. `taken` is its offer's bit, and `fresh` has those that it
// made.
data Step { square: Offer, taken: u64, fresh: u64, live: u64, bare: [u64; 2], target: [u64; 2] }

// Divides the patch that a square entered on one box. Each piece but the last gets a new lane, and
// the last keeps the patch's own. Returns true if it finds that a piece is cut off.
inline fn Sprinter.divide_patch(
  self,
  track: Track,
  box: Which,
  step: Step,
  edit patches: Patches,
  edit to_try: u64,
) -> Bool {
  ground = track.grounds[box]
  (bare, target) = (step.bare[box], step.target[box])
  var beside = ground.neighbors[step.square.cell(box)] & bare
  pieces = ground.count_pieces(step.square.cell(box), bare)

  // If nothing is left of the patch, these leave its lane with just `no_patch`, to be used again.
  added = step.fresh | (no_patch & ones_if(beside == 0))
  var kept = (step.live & ones_if(pieces != 0)) | no_patch
  for _ in 1..pieces {
    invariant beside & ~bare == 0

    (piece, into_piece) = @flood(ground, box, bit(lowest(beside)), bare)
    ways_in = into_piece & step.live
    if ways_in == 0 { return true }
    add_patch(ways_in, edit patches)
    beside &= ~piece
    kept &= ~ways_in

    // A strip that enters one piece can't get to a target in another.
    to_try &= (ways_in ^ ones_if(piece & target == 0)) | ones_if(target == 0)
  }

  for lane in 0..8 {
    offers = patches[lane]
    patches[lane] = if offers & step.taken != 0 { (offers | added) & kept } else { offers }
  }

  false
}

// This is `Terrain.count_pieces`, which says why it works.
inline fn Ground.count_pieces(self, cell: Int, bare: u64) -> Int {
  var pieces = (@neighbors[cell] & bare).count_ones()
  for corner in 0..4 { pieces -= Int(@bridges[cell][corner] & ~bare == 0) }
  pieces
}

inline fn is_any_cut_off(patches: [Patches; 2], live: u64) -> Bool {
  claim result == any lane in 0..8 { patches[0][lane] & live == 0 or patches[1][lane] & live == 0 }

  var cut_off: u8 = 0
  for lane in 0..8 {
    cut_off |= if min(patches[0][lane] & live, patches[1][lane] & live) == 0 {
      u8(1) << lane
    } else {
      0
    }
  }

  cut_off != 0
}

inline fn add_patch(offers: u64, edit patches: Patches) {
  // It only takes a spare lane, and takes one if there is one.
  claim every lane in 0..8 {
    patches[lane] == (old patches)[lane]
      or (old patches)[lane] == no_patch and patches[lane] == offers
  }

  claim if (old patches).has(no_patch) { patches.has(offers) }

  var spare: u8 = 0
  for lane in 0..8 {
    spare |= if patches[lane] == no_patch { u8(1) << lane } else { 0 }
  }

  first = u64(spare & (0 -% spare))
  for lane in 0..8 {
    patches[lane] = if first == u64(1) << lane { offers } else { patches[lane] }
  }
}

// Returns the patch that has a cell, and the offers that would cover any of it.
inline fn Sprinter.flood(self, ground: Ground, box: Which, cell: u64, bare: u64) -> (u64, u64) {
  proved require cell & ~bare == 0
  claim cell & ~result.0 == 0 and result.0 & ~bare == 0

  // It leaves out no bare neighbor of the patch, and no offer into it.
  claim every i in 0..64 {
    every j in 0..64 {
      if has_bit(result.0, i) {
        (has_bit(result.0, j) or not has_bit(ground.neighbors[i], j) or not has_bit(bare, j))
          and (has_bit(result.1, j) or not has_bit(@offers_at[box][i], j))
      }
    }
  }

  var waiting = cell, unseen = bare ^ cell, offers: u64 = 0
  loop {
    invariant (unseen | waiting) & ~bare == 0 and (cell | waiting) & unseen == 0
    invariant every i in 0..64 {
      every j in 0..64 {
        if has_bit(bare, i) and not has_bit(unseen, i) and not has_bit(waiting, i) {
          not (has_bit(ground.neighbors[i], j) and has_bit(unseen, j))
            and (has_bit(offers, j) or not has_bit(@offers_at[box][i], j))
        }
      }
    }

    spec (was_waiting, was_unseen, had) = (waiting, unseen, offers)
    (low, high) = (lowest(waiting), highest(waiting))
    offers |= @offers_at[box][low] | @offers_at[box][high]
    reached = (ground.neighbors[low] | ground.neighbors[high]) & unseen
    waiting = (waiting & (waiting - 1) & ~bit(high)) | reached
    unseen ^= reached

    // These say what the lines above do to each bit.
    prove every i in 0..64 {
      has_bit(waiting, i)
        == (has_bit(reached, i) or has_bit(was_waiting, i) and i != low and i != high)
    }

    prove every i in 0..64 {
      has_bit(unseen, i) == (has_bit(was_unseen, i) and not has_bit(reached, i))
    }

    prove every i in 0..64 {
      has_bit(reached, i)
        == (has_bit(was_unseen, i)
          and (has_bit(ground.neighbors[low], i) or has_bit(ground.neighbors[high], i)))
    }

    prove every i in 0..64 {
      has_bit(offers, i)
        == (has_bit(had, i)
          or has_bit(@offers_at[box][low], i)
          or has_bit(@offers_at[box][high], i))
    }

    prove every i in 0..64 {
      has_bit(bare ^ unseen, i) == (has_bit(bare, i) and not has_bit(unseen, i))
    }

    if waiting == 0 { return (bare ^ unseen, offers) }
  }
}

fn Sprinter.record(edit self, size: Int, is_complete: Bool) {
  shape = @shape[..size].map(offer => offer.square())
  if is_complete { @found.push(shape) } else { @seeds.push(shape) }
}

// Starts a strip from a level, with the target that a grower would pick. Returns false if it finds
// that a patch is cut off.
simd fn Sprinter.aim(edit self, track: Track, index: Int) -> Bool {
  @levels[index].shortcuts = 0
  live = @levels[index].live & ~no_patch
  for box in 0..2 {
    for offers in @levels[index].patches[box] {
      if (offers & live).count_ones() == 1 {
        @levels[index].to_try = offers & live
        @levels[index].target = [bit(@offers[lowest(offers & live)].cell(0)), 0]
        return true
      }
    }
  }

  var offered = [u64(0); 2], rest = live
  while rest != 0 {
    for box in 0..2 { offered[box] |= bit(@offers[lowest(rest)].cell(box)) }
    rest &= rest - 1
  }

  // A cell's score is its ease, above 7 bits that say which it is.
  var best = Int.max_value(), to_try: u64 = 0
  for box in 0..2 {
    ground = track.grounds[box]
    near = ground.neighbors[@shape[@levels[index].size - 1].cell(box)]
    var unseen = copy @levels[index].bare[box]
    while unseen != 0 {
      (patch, offers) = @flood(ground, box, bit(lowest(unseen)), unseen)
      unseen ^= patch
      ways_in = offers & live
      if ways_in == 0 { return false }
      patch_ease = ease.of_patch(patch.count_ones(), ways_in.count_ones())
      var cells = patch, least = best
      while cells != 0 {
        cell = lowest(cells)
        cells &= cells - 1
        direct = (@offers_at[box][cell] & live).count_ones()
        total = patch_ease + ease.of_cell(
          ground.places[cell],
          direct,
          as_mask(patch),
          as_mask(offered[box]),
          as_mask(near),
        )
        least = min(least, 128 * total + 64 * box + 63 - cell)
      }

      to_try ^= (to_try ^ ways_in) & ones_if(least < best)
      best = least
    }
  }

  target = (best & 127) ^ 63
  @levels[index].to_try = to_try
  @levels[index].target = if target < 64 { [bit(target), 0] } else { [0, bit(target - 64)] }
  true
}
