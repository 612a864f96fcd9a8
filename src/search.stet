// Has the crew and the scouts take turns, and turns the coverings that they find into cutouts, each
// given once.
//
// The work goes in rounds, each of a fixed number of steps or tries. Nothing depends on the clock
// or the number of cores, so every run gives the same cutouts in the same order.
import parallel
import ./crew { Crew }
import ./cutout { Cutout }
import ./grower { Grower, offer_numbers }
import ./layout { Joints, Layouts }
import ./net { has_needless_slit }
import ./scout { Scout }
import ./seen { Seen }
import ./square { Shape }
import ./surface { Surface }
import ./tables { Tables }

const squares_per_batch = 16_384

// The crew finishes smaller boxes in a second or two, and scouts would only hold them up.
const least_area_to_scout = 46
const rounds_per_crew_turn = 16  // at most, however well the scouts are doing
const most_scouts = 64
const tries_per_scout = 3
const seed_steps_per_cell = 4

// A search with the narrowest masks that fit its boxes.
pub type AnySearch = small(Search<1, 2>) | medium(Search<2, 4>) | large(Search<16, 33>)

pub fn AnySearch.new(one: Surface, other: Surface) -> AnySearch {
  numbers = offer_numbers(one.area())
  if numbers <= 128 {
    :small(Search<1, 2>.new(one, other))
  } else if numbers <= 256 {
    :medium(Search<2, 4>.new(one, other))
  } else {
    :large(Search<16, 33>.new(one, other))
  }
}

// Works for a moment, and returns the cutouts that are new, if any. Returns none at the end.
pub fn AnySearch.next_batch(edit self) -> List<Cutout>? {
  match edit self {
    :small(search) => search.next_batch()
    :medium(search) => search.next_batch()
    :large(search) => search.next_batch()
  }
}

pub type Search<c, o> {
  tables: Tables<c>,
  crew: Crew<c, o>,
  coverings: Deque<Layouts> = Deque(),  // those that have layouts left
  turns_owed: Int = 0,
  batch_size: Int = 16,  // in layouts. It starts small, for someone who wants just a few.
  queued: Seen,
  listed: Seen,
  has_scouts: Bool,
  round: Int = 0,
  was_scouted: Bool = false,  // whether the latest round was the scouts'
  is_stalled: Bool = false,   // whether the latest batch had nothing new
  scouts_sent: Int = 0,
  // How many of its own rounds each side has had since it last found anything. For the scouts that
  // has to be something new, so the crew takes over when there's little left to scout.
  crew_drought: Int? = none,
  scouts_drought: Int = 0,
}

fn Search.new<c, o>(one: Surface, other: Surface) -> Search<c, o> {
  // The search is quicker from the box that takes fewer squares to go around.
  is_thinner = one.box.short + one.box.middle <= other.box.short + other.box.middle
  tables = if is_thinner { Tables<c>.new(one, other) } else { Tables<c>.new(other, one) }
  Search {
    tables,
    crew: Crew<c, o>.new(),
    queued: Seen.new(one.area()),
    listed: Seen.new(one.area()),
    has_scouts: one.area() >= least_area_to_scout,
  }
}

fn Search.next_batch<c, o>(edit self) -> List<Cutout>? {
  claim are_newly_listed(result else [], old @listed.keys, @listed.keys)

  // It only ends once the crew has no start or shape left, and every covering has been laid out.
  claim if result is none { @crew.has_finished(@tables) and @coverings.is_empty() }

  // A covering may have a great many layouts that are all useless, and mustn't hold the search up
  // once each has had a turn.
  if @coverings.is_empty() or (@is_stalled and @turns_owed <= 0) {
    @round += 1
    @was_scouted = @is_scouts_round()
    if @was_scouted { @scout() } else { @grow() }
    if @crew.has_finished(@tables) and @coverings.is_empty() { return none }
    @turns_owed = @coverings.size
  }

  batch = @next_layouts()
  area = @tables.area
  cutouts = admit(
    batch.size / area,
    @tables.thin,
    @tables.thick,
    edit @listed,
    i => Cutout.unfold(batch[i * area..(i + 1) * area], @tables.thin),
  )

  @is_stalled = cutouts.is_empty()
  if @was_scouted and not @is_stalled { @scouts_drought = 0 }
  cutouts
}

fn Search.is_scouts_round<c, o>(self) -> Bool {
  if not @has_scouts or @round % rounds_per_crew_turn == 0 or @crew.has_finished(@tables) {
    return false
  }

  @scouts_drought <= (@crew_drought else Int.max_value())
}

fn Search.grow<c, o>(edit self) {
  found = @crew.run_round(@tables)
  @crew_drought = if found.is_empty() { @crew_drought.map(rounds => rounds + 1) } else { 0 }
  @queue(found)
}

// The first rounds are short, since someone may be waiting for just a few cutouts.
fn Search.scout<c, o>(edit self) {
  count = min(8 + @scouts_sent / 4, most_scouts)
  found = parallel.filled_by(count, i => {
    var scout = Scout<c>.new(@tables.area, @scouts_sent + i), coverings = List<Shape>()
    for _ in 0..tries_per_scout {
      seed = scout.find_seed(@tables.thin, @tables.thick) else continue
      var grower = Grower<c, o>.from_seed(@tables, seed)
      grower.run(@tables, seed_steps_per_cell * @tables.area)
      coverings.append(grower.take_found())
    }

    coverings
  })

  @scouts_sent += count
  @scouts_drought += 1
  @queue(found.flatten())
}

// Queues the layouts of the coverings that are new.
fn Search.queue<c, o>(edit self, found: [Shape]) {
  var key = List.filled(seen.key_size(@tables.area), u8(0))
  var new = parallel.map(found, covering => layout.joints_of(covering, @tables.thin, @tables.thick))
  new.retain(joints => {
    seen.pack(joints.size, cell => joints[cell], edit key)
    @queued.add(key)
  })

  for layouts in take parallel.map(new, joints => Layouts.new(joints, @tables.thin)) {
    @coverings.push_back(layouts)
  }
}

// Takes a batch of layouts from the coverings in turn, and returns their joints end to end.
fn Search.next_layouts<c, o>(edit self) -> List<Joints> {
  var batch = List<Joints>(), room = @batch_size
  while room > 0 and @coverings.pop_front() is some(popped) {
    var layouts = popped
    @turns_owed -= 1
    while room > 0 and layouts.advance() {
      room -= 1
      if not layouts.is_echo() { batch.extend(layouts.joints) }
    }

    if room == 0 { @coverings.push_back(layouts) }
  }

  @batch_size = min(2 * @batch_size, squares_per_batch / @tables.area)
  batch
}

// Each cutout has added its own key to the list, and no key is in a `Seen` twice. So none of them
// has the joints of another, or of one that was listed before.
spec fn are_newly_listed(cutouts: [Cutout], before: [List<u8>], after: [List<u8>]) -> Bool {
  after.size == before.size + cutouts.size
    and before.is_prefix_of(after)
    and every i, cutout in cutouts {
      seen.has_joints(after[before.size + i], cutout.spots.map(spot => spot.joints))
    }
}

// Makes some cutouts on all cores, and returns those that are new. One with a needless slit is
// dropped, since the search also finds it with that slit uncut.
inline fn admit(
  count: Size,
  thin: Surface,
  thick: Surface,
  edit listed: Seen,
  make: pure fn(Int) -> Cutout?,
) -> List<Cutout> {
  claim are_newly_listed(result, old listed.keys, listed.keys)

  key_size = seen.key_size(thin.area())
  var keys = List.filled(count * key_size, u8(0)), made = List<Cutout?>.filled(count, none)
  parallel.each_index(count, i => {
    invariant every k in 0..count {
      if made[k] is some(one) {
        seen.has_joints(keys[k * key_size..(k + 1) * key_size], one.spots.map(spot => spot.joints))
      }
    }

    cutout = make(i) else return
    if cutout.slit_count > 0 and has_needless_slit(cutout, thin, thick) { return }
    seen.write_key(cutout, edit keys.chunk(i, key_size))
    made[i] = cutout
  })

  var new = List<Cutout>()
  for i in 0..count {
    if made[i].take() is some(cutout) and listed.add(keys.chunk(i, key_size)) { new.push(cutout) }
  }

  new
}
