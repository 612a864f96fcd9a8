// Runs many growers on all cores, and turns what they find into cutouts, each given once.
//
// The work goes in rounds, in which every grower takes the same number of steps. Nothing depends on
// the clock or the number of cores, so every run gives the same cutouts in the same order.
import parallel
import ./cutout { Cutout }
import ./grower { Grower, offer_numbers }
import ./layout { Joints, Layouts }
import ./net { has_needless_slit }
import ./seen { Seen }
import ./surface { Surface }
import ./tables { Tables }

const grower_count = 64
const steps_per_round = 20_000
const squares_per_batch = 32_768

pub type Next = go_on | stop

// Passes the cutouts to `receive` in batches, as they're found, until it stops or there are no
// more.
pub fn each_batch<E>(first: Surface, second: Surface, receive: fn([Cutout]) -> Next fails E) {
  numbers = offer_numbers(first.area())
  if numbers <= 64 {
    Search<1, 1>.new(first, second).run(receive)
  } else if numbers <= 128 {
    Search<1, 2>.new(first, second).run(receive)
  } else if numbers <= 256 {
    Search<2, 4>.new(first, second).run(receive)
  } else {
    Search<16, 33>.new(first, second).run(receive)
  }
}

type Search<c, o> {
  first: Surface,
  second: Surface,
  tables: Tables<c>,
  next_start: Size = 0,
  growers: List<Grower<c, o>> = [],
  coverings: Deque<Layouts> = Deque(),  // those that have layouts left
  listed: Seen,
}

fn Search.new<c, o>(take first: Surface, take second: Surface) -> Search<c, o> {
  // The search is quicker from the box that takes fewer squares to go around.
  is_thinner = first.box.short + first.box.middle <= second.box.short + second.box.middle
  tables = if is_thinner { Tables<c>.new(first, second) } else { Tables<c>.new(second, first) }
  Search { tables, listed: Seen.new(first.area()), first, second }
}

fn Search.run<c, o, E>(take self, receive: fn([Cutout]) -> Next fails E) {
  var is_stalled = false
  loop {
    // A covering may have a great many layouts that are all useless, so it can't hold the rest up.
    if @coverings.is_empty() or is_stalled {
      @replace_finished()
      if @growers.is_empty() and @coverings.is_empty() { return }
      @grow()
    }

    batch = @next_layouts()
    area = @tables.area
    cutouts = admit(
      batch.size / area,
      @first,
      @second,
      edit @listed,
      i => Cutout.unfold(batch[i * area..(i + 1) * area], @tables.first),
    )
    is_stalled = cutouts.is_empty()
    if not cutouts.is_empty() and receive(cutouts) is :stop { return }
  }
}

fn Search.grow<c, o>(edit self) {
  @growers.parallel_each((_, edit grower) => grower.run(@tables, steps_per_round))
  for edit grower in @growers {
    for covering in grower.take_found() {
      @coverings.push_back(Layouts.new(covering, @tables.first, @tables.second))
    }
  }
}

// Takes a batch of layouts from the coverings in turn, and returns their joints end to end.
fn Search.next_layouts<c, o>(edit self) -> List<Joints> {
  var batch = List<Joints>()
  while batch.size < squares_per_batch and @coverings.pop_front() is some(popped) {
    var layouts = popped
    while batch.size < squares_per_batch and layouts.advance() { batch.extend(layouts.joints) }
    if batch.size >= squares_per_batch { @coverings.push_back(layouts) }
  }

  batch
}

// New growers take the starts that are left, and then work that's split off from the others.
fn Search.replace_finished<c, o>(edit self) {
  @growers.retain(grower => not grower.is_done())
  while @growers.size < grower_count and @next_start < @tables.starts.stances.size {
    @growers.push(Grower<c, o>.new(@tables, @next_start))
    @next_start += 1
  }

  while @growers.size < grower_count {
    (depth, index) = @shallowest_split() else return
    other = @growers[index].split(depth)
    @growers.push(other)
  }
}

// Returns the depth of the best split, and the grower that has it.
fn Search.shallowest_split<c, o>(self) -> (Int, Int)? {
  var splits = List<(Int, Int)>()
  for index, grower in @growers {
    if grower.split_depth() is some(depth) { splits.push((depth, index)) }
  }

  splits.min()
}

// Makes some cutouts on all cores, and returns those that are new. One with a needless slit is
// dropped, since the search also finds it with that slit uncut.
inline fn admit(
  count: Size,
  first: Surface,
  second: Surface,
  edit listed: Seen,
  make: pure fn(Int) -> Cutout?,
) -> List<Cutout> {
  key_size = seen.key_size(first.area())
  var keys = List.filled(count * key_size, u8(0)), made = List<Cutout?>.filled(count, none)
  parallel.each_index(count, i => {
    cutout = make(i) else return
    if cutout.slit_count > 0 and has_needless_slit(cutout, first, second) { return }
    seen.write_key(cutout, edit keys.chunk(i, key_size))
    made[i] = cutout
  })

  var new = List<Cutout>()
  for i in 0..count {
    if made[i].take() is some(cutout) and listed.add(keys.chunk(i, key_size)) { new.push(cutout) }
  }

  new
}
