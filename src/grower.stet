// The inner search, which grows a flat shape square by square while it rolls across both boxes.
//
// Each new square makes an offer at each of its open edges: a square that could be joined on there.
// An offer dies when either of its cells is covered, and a shape is abandoned when a bare patch of
// either box has no live offer into it.
//
// The shape grows in strips. The search picks a bare cell as its target, and tries every strip of
// squares that leads there from the shape, before it picks another. Every covering has such a
// strip, and strips cut the boxes into patches with far fewer choices than bushy shapes do. Only
// the shortest strip is needed, so an offer that would be a shortcut dies too.
//
// Offers are numbered as they're made. Masks of cells have c words, and masks of offers have o.
import ./ease
import ./mask { Mask }
import ./surface { Direction }
import ./square { Shape, Square, Which }
import ./tables { Tables }

// Bare cells of one box that hang together, and the offers, live or not, that would cover one.
data Patch<c, o> { box: Which, cells: Mask<c>, offers: Mask<o> }

data Target { box: Which, cell: Int }

// One shape on the way to a covering. The next level's has one more square.
data Level<c, o> {
  newest: Square,
  bare: [Mask<c>; 2],
  made: Mask<o>,  // every offer so far
  live: Mask<o>,
  target: Target,
  to_try: Mask<o>,  // the offers that could go on toward the target
  // The offers made before `newest` was, or none if a strip starts here. One that the next square
  // makes again would reach that square sooner, or as soon and by an earlier choice.
  shortcuts: Mask<o>,
  first_patch: Size,
  end_patch: Size,
}

// A depth-first search with its own stack, so that it can be paused.
pub type Grower<c, o> {
  start: Int,
  depth: Size,
  levels: List<Level<c, o>>,   // by depth, which is the number of squares
  patches: List<Patch<c, o>>,  // each level's come after the one before's
  offers: List<Square>,
  // The offers that would cover each cell of each box. Backtracking doesn't tidy this or `offers`,
  // so they mean nothing for a number that isn't in the level's `made`.
  offers_at: List<[Mask<o>; 2]>,
  found: List<Shape>,
}
  // No offer is ever taken for one that covers a cell, unless it does.
  claim is_true_index(@offers_at, @offers)
  claim every level in @levels { level.made.has_no_gap() }

spec fn is_true_index<o>(offers_at: [[Mask<o>; 2]], offers: [Square]) -> Bool {
  every cell in 0..offers_at.size {
    every number in 0..offers.size {
      (not offers_at[cell][0].holds(number) or offers[number].cell(0) == cell)
        and (not offers_at[cell][1].holds(number) or offers[number].cell(1) == cell)
    }
  }
}

// Each edge of the thin box makes one offer at most. The first square takes another number, and
// one is spare, for an offer that's written down before it's judged.
pub fn offer_numbers(area: Size) -> Int { 2 * area + 2 }

pub fn Grower.new<c, o>(tables: Tables<c>, start: Int) -> Grower<c, o> {
  Grower<c, o>.from_square(tables, tables.first_square(start), start)
}

// Makes a grower for the coverings that have all of a seed's squares. Each of those has to come
// after one that it's joined to.
pub simd fn Grower.from_seed<c, o>(tables: Tables<c>, seed: [Square]) -> Grower<c, o> {
  require 0 < seed.size <= tables.area

  var grower = Grower<c, o>.from_square(tables, seed[0], 0)
  for depth, square in seed {
    if grower.depth < depth { break }  // A patch was cut off, so there are no such coverings.
    offer = grower.same_offer(square, grower.levels[depth].made)
    grower.levels[depth].target = Target { box: 0, cell: square.cell(0) }
    grower.levels[depth].to_try = Mask<o>.empty()
    grower.levels[depth].shortcuts = Mask<o>.empty()
    _ = grower.try_offer(tables, offer.last())
  }

  if grower.depth == seed.size { grower.aim(tables) }
  grower
}

fn Grower.from_square<c, o>(tables: Tables<c>, first: Square, start: Int) -> Grower<c, o> {
  require offer_numbers(tables.area) <= 64 * o

  (cells, offers) = (Mask<c>.below(tables.area), Mask<o>.only(0))
  no_paper = Level {
    newest: first,
    bare: [cells, cells],
    made: offers,
    live: offers,
    target: Target { box: 0, cell: first.cell(0) },
    to_try: offers,
    shortcuts: Mask<o>.empty(),
    first_patch: 0,
    end_patch: 2,
  }

  var grower = Grower {
    start,
    depth: 0,
    levels: List.filled(tables.area, no_paper),
    patches: [Patch { box: 0, cells, offers }, Patch { box: 1, cells, offers }],
    offers: List.filled(offer_numbers(tables.area), first),
    offers_at: List.filled(tables.area, [Mask<o>.empty(); 2]),
    found: [],
  }

  grower.write_offer(0, first)
  grower
}

pub fn Grower.is_done<c, o>(self) -> Bool { @depth == 0 and @levels[0].to_try.is_empty() }

// Returns the coverings that have been found since the last call. Some may be copies of others.
pub fn Grower.take_found<c, o>(edit self) -> List<Shape> { replace(edit @found, []) }

// Returns the depth at which `split` would divide the work, or none if it can't. The shallower that
// is, the more work it's likely to hand over.
pub fn Grower.split_depth<c, o>(self) -> Int? {
  @levels[..@depth].find_where(level => not level.to_try.is_empty())
}

// Hands the untried offers of one level to a new grower.
pub fn Grower.split<c, o>(edit self, depth: Size) -> Grower<c, o> {
  require @split_depth() == depth

  // The new grower has just those offers to try, and this one has all the others.
  claim result == Grower { ..old self, depth, found: result.found } and result.found.is_empty()
  claim every i in 0..depth { result.levels[i].to_try.is_empty() }
  claim @levels
    == (old @levels).with_item_at(depth, Level { ..(old @levels)[depth], to_try: Mask<o>.empty() })
  claim self == Grower { ..old self, levels: @levels }

  other = Grower { ..self, depth, found: [] }
  @levels[depth].to_try = Mask<o>.empty()
  other
}

// Tries at most this many more squares.
pub simd fn Grower.run<c, o>(edit self, tables: Tables<c>, steps: Int) {
  for _ in 0..steps {
    while @levels[@depth].to_try.is_empty() {
      if @depth == 0 { return }
      @depth -= 1
    }

    taken = @levels[@depth].to_try.pop()
    if @try_offer(tables, taken) { @aim(tables) }
  }
}

// Adds an offered square, and goes down to the next level unless the shape is complete or hopeless.
// Returns whether that level needs a new target.
inline fn Grower.try_offer<c, o>(edit self, tables: Tables<c>, taken: Int) -> Bool {
  square = @offers[taken]
  if @depth + 1 == tables.area {
    @record(square)
    return false
  }

  parent = @levels[@depth]
  rivals = @offers_at[square.cell(0)][0].union(@offers_at[square.cell(1)][1])
  var level = Level {
    newest: square,
    bare: [parent.bare[0].minus(square.cell(0)), parent.bare[1].minus(square.cell(1))],
    made: parent.made,
    live: parent.live.without(rivals),
    target: parent.target,
    to_try: Mask<o>.empty(),
    shortcuts: Mask<o>.below(taken),
    first_patch: parent.end_patch,
    end_patch: parent.end_patch,
  }

  offered_again = @make_offers(tables, edit level)
  level.live = level.live.without(offered_again.common(parent.shortcuts))
  fresh = level.made.without(parent.made)
  level.to_try = fresh
  has_arrived = square.cell(level.target.box) == level.target.cell

  // The square's two patches may each fall into four.
  room = 2 * parent.end_patch - parent.first_patch + 6
  if @patches.size < room { @patches.grow_to(room, copy @patches[0]) }

  // The square entered one patch of each box. The others carry over, with fewer live offers.
  var entered = [0; 2], is_hopeless = fresh.is_empty() & (not has_arrived)
  for index in parent.first_patch..parent.end_patch {
    patch = @patches[index]
    is_entered = patch.offers.has(taken)
    entered[patch.box] |= index * Int(is_entered)
    is_hopeless |= @keep_patch_if(not is_entered, patch, edit level)
  }

  if is_hopeless { return false }
  if @divide_patch(tables, 0, entered[0], fresh, edit level) { return false }
  if @divide_patch(tables, 1, entered[1], fresh, edit level) { return false }

  @depth += 1
  @levels[@depth] = level
  has_arrived
}

// Returns whether a patch that's kept is cut off. The condition is hard to predict, so this doesn't
// branch on it.
inline fn Grower.keep_patch_if<c, o>(
  edit self,
  is_kept: Bool,
  patch: Patch<c, o>,
  edit level: Level<c, o>,
) -> Bool {
  @patches[level.end_patch] = patch
  level.end_patch += Int(is_kept)
  is_kept & patch.offers.common(level.live).is_empty()
}

// Returns the offers that the newest square would have made, if another hadn't already.
inline fn Grower.make_offers<c, o>(
  edit self,
  tables: Tables<c>,
  edit level: Level<c, o>,
) -> Mask<o> {
  proved require level.made.has_no_gap()
  claim level.made.has_no_gap() and only_adds_offers(old level, old @offers, level, @offers)

  // Each square that fits beside the newest has been offered, unless an earlier start has it.
  claim every direction in 0..4 { @has_offered(tables, level, direction) }

  var open = level.opening(tables, 0)
    | level.opening(tables, 1)
    | level.opening(tables, 2)
    | level.opening(tables, 3)
  var offered_again = Mask<o>.empty()
  while open != 0 {
    invariant open < 16 and level.made.has_no_gap() and @start == old @start
    invariant only_adds_offers(old level, old @offers, level, @offers)
    invariant every direction in 0..4 {
      has_bit(open, direction) or @has_offered(tables, level, direction)
    }

    spec (before, level_before, was_open) = (self, level, open)
    spec way = open.trailing_zeros()
    offer = tables.next_to(level.newest, open.trailing_zeros())
    open &= open - 1
    is_twin = tables.starts.is_left_to_earlier(@start, offer.thin, offer.thick)
    same = @same_offer(offer, level.made)
    offered_again = offered_again.union(same)
    number = level.made.count()
    @write_offer(number, offer)
    added = mask.select(same.is_empty() & (not is_twin), Mask<o>.only(number), Mask<o>.empty())
    level.made = level.made.union(added)
    level.live = level.live.union(added)
    prove not level_before.made.holds(number)
    prove every k in 0..@offers.size {
      if level_before.made.holds(k) { level.made.holds(k) and @offers[k] == before.offers[k] }
    }

    prove if not same.is_empty() {
      same.holds(same.last())
        and @offers[same.last()].is_same(offer)
        and level.made.holds(same.last())
    }

    prove if same.is_empty() and not is_twin {
      level.made.holds(number) and @offers[number].is_same(offer)
    }

    prove @has_offered(tables, level, way)
    prove every direction in 0..4 {
      if before.has_offered(tables, level_before, direction) {
        @has_offered(tables, level, direction)
      }
    }

    prove every direction in 0..4 {
      has_bit(open, direction) or direction == way or not has_bit(was_open, direction)
    }
  }

  offered_again
}

// The new offers are live, and all else is as it was.
spec fn only_adds_offers<c, o>(
  before: Level<c, o>,
  offers_before: [Square],
  after: Level<c, o>,
  offers: [Square],
) -> Bool {
  after == Level { ..before, made: after.made, live: after.live } and every number in 0..64 * o {
    if before.made.holds(number) {
      after.made.holds(number)
        and after.live.holds(number) == before.live.holds(number)
        and offers.get(number) == offers_before.get(number)
    } else {
      after.live.holds(number) or not after.made.holds(number)
    }
  }
}

spec fn Grower.has_offered<c, o>(
  self,
  tables: Tables<c>,
  level: Level<c, o>,
  direction: Direction,
) -> Bool {
  on_thin = tables.thin.rolls.get(level.newest.thin) else return true
  on_thick = tables.thick.rolls.get(level.newest.thick) else return true
  next = Square { thin: on_thin[direction], thick: on_thick[direction] }
  not level.bare[0].holds(next.cell(0))
    or not level.bare[1].holds(next.cell(1))
    or tables.starts.has_earlier_twin(@start, next.thin, next.thick)
    or any number, offer in @offers { level.made.holds(number) and offer.is_same(next) }
}

// Returns the direction's bit if the next square that way would cover a bare cell of both boxes.
inline fn Level.opening<c, o>(self, tables: Tables<c>, direction: Direction) -> u32 {
  next = tables.next_to(@newest, direction)
  u32(Int(@bare[0].has(next.cell(0)) & @bare[1].has(next.cell(1)))) << direction
}

// Another neighbor may have offered the very same square, which may have died since.
inline fn Grower.same_offer<c, o>(self, offer: Square, made: Mask<o>) -> Mask<o> {
  claim every number in 0..64 * o {
    if result.holds(number) {
      made.holds(number) and @offers.get(number) is some(one) and one.is_same(offer)
    }
  }

  var alike = @offers_at[offer.cell(0)][0].common(@offers_at[offer.cell(1)][1]).common(made)
  while not alike.is_empty() {
    number = alike.pop()
    if @offers[number].twist() == offer.twist() { return Mask<o>.only(number) }
  }

  alike
}

inline fn Grower.write_offer<c, o>(edit self, number: Int, offer: Square) {
  claim @offers == (old @offers).with_item_at(number, offer)

  // The offer can be found from both its cells, and the others still can.
  claim @offers_at[offer.cell(0)][0].holds(number) and @offers_at[offer.cell(1)][1].holds(number)
  claim @offers_at.size == old @offers_at.size and every cell, masks in old @offers_at {
    every box in 0..2 {
      every other in 0..64 * o {
        other == number or @offers_at[cell][box].holds(other) == masks[box].holds(other)
      }
    }
  }

  stale = replace(edit @offers[number], offer)
  @offers_at[stale.cell(0)][0] = @offers_at[stale.cell(0)][0].minus(number)
  @offers_at[stale.cell(1)][1] = @offers_at[stale.cell(1)][1].minus(number)
  @offers_at[offer.cell(0)][0] = @offers_at[offer.cell(0)][0].plus(number)
  @offers_at[offer.cell(1)][1] = @offers_at[offer.cell(1)][1].plus(number)
}

// Gives the level what's left of the patch that its newest square entered, in up to four pieces,
// and returns whether one is cut off.
inline fn Grower.divide_patch<c, o>(
  edit self,
  tables: Tables<c>,
  box: Which,
  index: Int,
  fresh: Mask<o>,
  edit level: Level<c, o>,
) -> Bool {
  covered = level.newest.cell(box)
  var cells = @patches[index].cells.minus(covered), offers = @patches[index].offers.union(fresh)
  var is_cut_off = false
  for _ in 1..tables.terrains[box].count_pieces(covered, cells) {
    var into_piece = Mask<o>.empty()
    piece = tables.terrains[box].last_piece(cells, cell => {
      into_piece = into_piece.union(@offers_at[cell][box])
    })

    patch = Patch { box, cells: piece, offers: offers.common(into_piece) }
    is_cut_off |= @keep_patch_if(true, patch, edit level)
    cells = cells.without(piece)
    offers = offers.without(into_piece)

    // A strip that enters one piece can't get to a target in another.
    if box == level.target.box {
      astray = mask.select(piece.has(level.target.cell), offers, patch.offers)
      level.to_try = level.to_try.without(astray)
    }
  }

  is_cut_off | @keep_patch_if(not cells.is_empty(), Patch { box, cells, offers }, edit level)
}

// Starts a strip from the newest level, toward a patch that has only one way in, or else the cell
// that looks hardest to reach.
simd fn Grower.aim<c, o>(edit self, tables: Tables<c>) {
  edit level = @levels[@depth]
  level.shortcuts = Mask<o>.empty()
  patches = @patches[level.first_patch..level.end_patch]
  for patch in patches {
    ways_in = patch.offers.common(level.live)
    if ways_in.count() == 1 {
      level.target = Target { box: patch.box, cell: @offers[ways_in.last()].cell(patch.box) }
      level.to_try = ways_in
      return
    }
  }

  var offered = [Mask<c>.empty(); 2], live = copy level.live
  while not live.is_empty() {
    offer = @offers[live.pop()]
    offered = [offered[0].plus(offer.cell(0)), offered[1].plus(offer.cell(1))]
  }

  var least = Int.max_value()
  for patch in patches {
    ways_in = patch.offers.common(level.live)
    patch_ease = ease.of_patch(patch.cells.count(), ways_in.count())
    terrain = tables.terrains[patch.box]
    near = terrain.neighbors(level.newest.cell(patch.box))
    var cells = copy patch.cells
    while not cells.is_empty() {
      cell = cells.pop()
      direct = @offers_at[cell][patch.box].common(level.live).count()
      total = patch_ease
        + ease.of_cell(terrain.place(cell), direct, patch.cells, offered[patch.box], near)
      if total < least {
        least = total
        level.target = Target { box: patch.box, cell }
        level.to_try = ways_in
      }
    }
  }
}

fn Grower.record<c, o>(edit self, last: Square) {
  @found.push(@levels[1..=@depth].map(level => level.newest) + [last])
}
