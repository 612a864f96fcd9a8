// The inner search, which grows a flat shape square by square while it rolls across both boxes.
//
// Each new square makes an offer at each of its open edges: a square that could be joined on there.
// The search takes an offer or passes it over for good, so it never comes to the same shape twice.
// An offer dies when either of its cells is covered, and a shape is abandoned when a bare patch of
// either box has no live offer into it.
//
// Offers are numbered as they're made. Masks of cells have c words, and masks of offers have o.
import ./mask { Mask }
import ./surface { Direction }
import ./square { Shape, Square, Which }
import ./tables { Tables }

// Bare cells of one box that hang together, and the offers, live or not, that would cover one.
data Patch<c, o> { box: Which, cells: Mask<c>, offers: Mask<o> }

// One shape on the way to a cutout. The next level's has one more square.
data Level<c, o> {
  newest: Square,
  bare: [Mask<c>; 2],
  made: Mask<o>,  // every offer so far
  live: Mask<o>,
  to_try: Mask<o>,  // the live offers into the patch that has fewest
  first_patch: Size,
  end_patch: Size,
}

// A depth-first search with its own stack, so that it can be paused.
pub type Grower<c, o> {
  start: Int,
  depth: Size,
  levels: List<Level<c, o>>,   // by depth, which is the number of squares
  patches: List<Patch<c, o>>,  // each level's come after the one before's
  offers: List<Square>,
  // The offers that would cover each cell of each box. Backtracking doesn't tidy this or `offers`,
  // so they mean nothing for a number that isn't in the level's `made`.
  offers_at: List<[Mask<o>; 2]>,
  found: List<Shape>,
}

// Each edge of the first box makes one offer at most. The first square takes another number, and
// one is spare, for an offer that's written down before it's judged.
pub fn offer_numbers(area: Size) -> Int { 2 * area + 2 }

pub fn Grower.new<c, o>(tables: Tables<c>, start: Int) -> Grower<c, o> {
  require offer_numbers(tables.area) <= 64 * o

  first = tables.first_square(start)
  (cells, offers) = (Mask<c>.below(tables.area), Mask<o>.only(0))
  no_paper = Level {
    newest: first,
    bare: [cells, cells],
    made: offers,
    live: offers,
    to_try: offers,
    first_patch: 0,
    end_patch: 2,
  }

  var grower = Grower {
    start,
    depth: 0,
    levels: List.filled(tables.area, no_paper),
    patches: [Patch { box: 0, cells, offers }, Patch { box: 1, cells, offers }],
    offers: List.filled(offer_numbers(tables.area), first),
    offers_at: List.filled(tables.area, [Mask<o>.empty(); 2]),
    found: [],
  }

  grower.write_offer(0, first)
  grower
}

pub fn Grower.is_done<c, o>(self) -> Bool { @depth == 0 and @levels[0].to_try.is_empty() }

// Returns the coverings that have been found since the last call. Some may be copies of others.
pub fn Grower.take_found<c, o>(edit self) -> List<Shape> { replace(edit @found, []) }

// Returns the depth at which `split` would divide the work, or none if it can't. The shallower that
// is, the more work it's likely to hand over.
pub fn Grower.split_depth<c, o>(self) -> Int? {
  @levels[..@depth].find_where(level => not level.to_try.is_empty())
}

// Hands the untried offers of one level to a new grower.
pub fn Grower.split<c, o>(edit self, depth: Size) -> Grower<c, o> {
  require @split_depth() == depth

  other = Grower { ..self, depth, found: [] }
  @levels[depth].to_try = Mask<o>.empty()
  other
}

// Tries at most this many more squares.
pub simd fn Grower.run<c, o>(edit self, tables: Tables<c>, steps: Int) {
  for _ in 0..steps {
    while @levels[@depth].to_try.is_empty() {
      if @depth == 0 { return }
      @depth -= 1
    }

    edit level = @levels[@depth]
    taken = level.to_try.pop()
    level.live = level.live.minus(taken)
    @try_offer(tables, taken)
  }
}

// Adds an offered square, and goes down to the next level unless the shape is complete or hopeless.
inline fn Grower.try_offer<c, o>(edit self, tables: Tables<c>, taken: Int) {
  square = @offers[taken]
  if @depth + 1 == tables.area { return @record(square) }

  parent = @levels[@depth]
  rivals = @offers_at[square.cell(0)][0].union(@offers_at[square.cell(1)][1])
  var level = Level {
    newest: square,
    bare: [parent.bare[0].minus(square.cell(0)), parent.bare[1].minus(square.cell(1))],
    made: parent.made,
    live: parent.live.without(rivals),
    to_try: Mask<o>.below(64 * o),  // This is more than any patch has, so the first replaces it.
    first_patch: parent.end_patch,
    end_patch: parent.end_patch,
  }

  // The square's two patches may each fall into four.
  room = 2 * parent.end_patch - parent.first_patch + 6
  if @patches.size < room { @patches.grow_to(room, copy @patches[0]) }

  // The square entered one patch of each box. The others carry over, with fewer live offers.
  var entered = [0; 2]
  for index in parent.first_patch..parent.end_patch {
    patch = @patches[index]
    is_entered = patch.offers.has(taken)
    entered[patch.box] |= index * Int(is_entered)
    @keep_patch_if(not is_entered, patch, edit level)
  }

  if level.to_try.is_empty() { return }

  @make_offers(tables, edit level)
  fresh = level.made.without(parent.made)
  @divide_patch(tables, 0, entered[0], fresh, edit level)
  if level.to_try.is_empty() { return }
  @divide_patch(tables, 1, entered[1], fresh, edit level)
  if level.to_try.is_empty() { return }

  @depth += 1
  @levels[@depth] = level
}

// Some offer into each patch has to be taken, so it's enough to try those of the one with fewest. A
// patch that's cut off has none. The condition is hard to predict, so this doesn't branch on it.
inline fn Grower.keep_patch_if<c, o>(
  edit self,
  is_kept: Bool,
  patch: Patch<c, o>,
  edit level: Level<c, o>,
) {
  @patches[level.end_patch] = patch
  level.end_patch += Int(is_kept)
  ways_in = patch.offers.common(level.live)
  is_fewest = is_kept & (ways_in.count() < level.to_try.count())
  level.to_try = mask.select(is_fewest, ways_in, level.to_try)
}

inline fn Grower.make_offers<c, o>(edit self, tables: Tables<c>, edit level: Level<c, o>) {
  var open = level.opening(tables, 0)
    | level.opening(tables, 1)
    | level.opening(tables, 2)
    | level.opening(tables, 3)
  while open != 0 {
    offer = tables.next_to(level.newest, open.trailing_zeros())
    open &= open - 1
    is_twin = tables.starts.is_left_to_earlier(@start, offer.first, offer.second)
    is_wanted = not (is_twin | @was_offered(offer, level.made))
    number = level.made.count()
    @write_offer(number, offer)
    added = mask.select(is_wanted, Mask<o>.only(number), Mask<o>.empty())
    level.made = level.made.union(added)
    level.live = level.live.union(added)
  }
}

// Returns the direction's bit if the next square that way would cover a bare cell of both boxes.
inline fn Level.opening<c, o>(self, tables: Tables<c>, direction: Direction) -> u32 {
  next = tables.next_to(@newest, direction)
  u32(Int(@bare[0].has(next.cell(0)) & @bare[1].has(next.cell(1)))) << direction
}

// Another neighbor may have offered the very same square, which is then live or was passed over.
inline fn Grower.was_offered<c, o>(self, offer: Square, made: Mask<o>) -> Bool {
  var alike = @offers_at[offer.cell(0)][0].common(@offers_at[offer.cell(1)][1]).common(made)
  while alike.count() > 1 {
    if @offers[alike.pop()].is_same(offer) { return true }
  }

  // Offer 0 is the first square, which is never offered again, so it can stand in for none.
  @offers[alike.plus(0).last()].is_same(offer)
}

inline fn Grower.write_offer<c, o>(edit self, number: Int, offer: Square) {
  stale = replace(edit @offers[number], offer)
  @offers_at[stale.cell(0)][0] = @offers_at[stale.cell(0)][0].minus(number)
  @offers_at[stale.cell(1)][1] = @offers_at[stale.cell(1)][1].minus(number)
  @offers_at[offer.cell(0)][0] = @offers_at[offer.cell(0)][0].plus(number)
  @offers_at[offer.cell(1)][1] = @offers_at[offer.cell(1)][1].plus(number)
}

// Gives the level what's left of the patch that its newest square entered, in up to four pieces.
inline fn Grower.divide_patch<c, o>(
  edit self,
  tables: Tables<c>,
  box: Which,
  index: Int,
  fresh: Mask<o>,
  edit level: Level<c, o>,
) {
  covered = level.newest.cell(box)
  var cells = @patches[index].cells.minus(covered), offers = @patches[index].offers.union(fresh)
  for _ in 1..tables.terrains[box].count_pieces(covered, cells) {
    var into_piece = Mask<o>.empty()
    piece = tables.terrains[box].last_piece(cells, cell => {
      into_piece = into_piece.union(@offers_at[cell][box])
    })

    @keep_patch_if(true, Patch { box, cells: piece, offers: offers.common(into_piece) }, edit level)
    cells = cells.without(piece)
    offers = offers.without(into_piece)
  }

  @keep_patch_if(not cells.is_empty(), Patch { box, cells, offers }, edit level)
}

fn Grower.record<c, o>(edit self, last: Square) {
  @found.push(@levels[1..=@depth].map(level => level.newest) + [last])
}
