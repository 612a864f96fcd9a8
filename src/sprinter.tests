import ./grower { Grower }
import ./growing { FewSteps, finish, in_order, tables_of }

test "it finds the coverings that a grower does, start by start" {
  (one, other) =
    each(("1x1x1", "1x1x1"), ("1x1x2", "1x1x2"), ("1x1x5", "1x2x3"), ("1x2x3", "1x1x5"))
  tables = tables_of<1>(one, other)
  track = Track.new(tables)
  for start in 0..tables.starts.stances.size {
    var sprinter = Sprinter.new(tables, track, start)
    while not sprinter.is_done() { sprinter.run(track, 1000) }
    expect Set.of(sprinter.take_found().map(in_order))
      == finish(Grower<1, 2>.new(tables, start), tables)
    expect sprinter.take_seeds().is_empty()
  }
}

test "with the shapes that it hands over, it misses nothing when offers run out" {
  tables = tables_of<1>("1x1x5", "1x2x3")
  track = Track.new(tables)
  var sprinter = Sprinter.new(tables, track, 0)
  sprinter.levels[0].next_offer = bit(34)  // It's as if 30 more offers had died already.
  while not sprinter.is_done() { sprinter.run(track, 1000) }
  var found = Set.of(sprinter.take_found().map(in_order))
  seeds = sprinter.take_seeds()
  for seed in seeds {
    expect seed.size < tables.area
    found.add_all(finish(Grower<1, 2>.from_seed(tables, seed), tables))
  }

  expect not seeds.is_empty() and found == finish(Grower<1, 2>.new(tables, 0), tables)
}

test "splitting the work loses nothing and repeats nothing" (steps: FewSteps) {
  tables = tables_of<1>("1x1x3", "1x1x3")
  track = Track.new(tables)
  var whole = Sprinter.new(tables, track, 0)
  var waiting: List<Sprinter> = [whole], found = List<Shape>(), split_count = 0
  while not whole.is_done() { whole.run(track, 1000) }
  while waiting.pop() is some(popped) {
    var sprinter = popped
    while not sprinter.is_done() {
      sprinter.run(track, steps)
      if sprinter.split_depth() is not none {
        waiting.push(sprinter.split())
        split_count += 1
      }
    }

    found.append(sprinter.take_found() + sprinter.take_seeds())
  }

  expected = whole.take_found() + whole.take_seeds()
  expect split_count > 0
  expect found.group_by(shape => shape) == expected.group_by(shape => shape)
}

// Returns every square that a chain of joints leads to, whatever it covers on the way.
fn reachable_from(first: Square, tables: Tables<1>) -> List<Square> {
  var reached: List<Square> = [first.upright()], seen = Set.of([first.upright()]), at = 0
  while at < reached.size {
    for direction in 0..4 {
      next = tables.next_to(reached[at], direction).upright()
      if seen.add(next) { reached.push(next) }
    }

    at += 1
  }

  reached
}

test "one bit of the twist tells squares on the same cells apart, for every pair that it's given" {
  (thin, thick) = each(
    ("1x1x5", "1x2x3"),
    ("1x1x7", "1x3x3"),
    ("1x1x8", "1x2x5"),
    ("1x1x9", "1x3x4"),
    ("1x2x6", "2x2x4"),
    ("1x1x10", "2x3x3"),
  )
  tables = tables_of<1>(thin, thick)
  for start in 0..tables.starts.stances.size {
    offers = reachable_from(tables.first_square(start), tables).map(Offer.of)
    looks = offers.map(offer => (offer.cell(0), offer.cell(1), offer.is_flipped()))
    expect Set.of(looks).size == offers.size
  }
}
