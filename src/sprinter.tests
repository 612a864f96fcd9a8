import ./box { Cuboid }
import ./grower { Grower }

fn tables_of(first: Str, second: Str) -> Tables<1> {
  Tables<1>.new(Surface.new(Cuboid.parse(first)), Surface.new(Cuboid.parse(second)))
}

fn in_order(shape: Shape) -> Shape {
  shape.map(square => square.upright()).sorted_by(square => square.first)
}

fn finish(take grower: Grower<1, 2>, tables: Tables<1>) -> List<Shape> {
  while not grower.is_done() { grower.run(tables, 1000) }
  grower.take_found().map(in_order)
}

test "it finds the coverings that a grower does, start by start" {
  (one, other) =
    each(("1x1x1", "1x1x1"), ("1x1x2", "1x1x2"), ("1x1x5", "1x2x3"), ("1x2x3", "1x1x5"))
  tables = tables_of(one, other)
  track = Track.new(tables)
  for start in 0..tables.starts.stances.size {
    var sprinter = Sprinter.new(tables, track, start)
    while not sprinter.is_done() { sprinter.run(track, 1000) }
    expect Set.of(sprinter.take_found().map(in_order))
      == Set.of(finish(Grower<1, 2>.new(tables, start), tables))
  }
}

test "with the shapes that it hands over, it misses nothing when offers run out" {
  tables = tables_of("1x1x5", "1x2x3")
  track = Track.new(tables)
  var sprinter = Sprinter.new(tables, track, 0), found = Set<Shape>(), seed_count = 0
  sprinter.levels[0].next_offer = bit(34)  // It's as if 30 more offers had died already.
  while not sprinter.is_done() { sprinter.run(track, 1000) }
  for shape in sprinter.take_found() {
    seed_count += Int(shape.size < tables.area)
    found.extend(finish(Grower<1, 2>.from_seed(tables, shape), tables))
  }

  expect seed_count > 0 and found == Set.of(finish(Grower<1, 2>.new(tables, 0), tables))
}

type FewSteps = Int where 1 <= it <= 50

test "splitting the work loses nothing and repeats nothing" (steps: FewSteps) {
  tables = tables_of("1x1x3", "1x1x3")
  track = Track.new(tables)
  var whole = Sprinter.new(tables, track, 0)
  var waiting: List<Sprinter> = [whole], found = List<Shape>(), split_count = 0
  while not whole.is_done() { whole.run(track, 1000) }
  while waiting.pop() is some(popped) {
    var sprinter = popped
    while not sprinter.is_done() {
      sprinter.run(track, steps)
      if sprinter.split_depth() is not none {
        waiting.push(sprinter.split())
        split_count += 1
      }
    }

    found.append(sprinter.take_found())
  }

  expect split_count > 0
  expect found.group_by(shape => shape) == whole.take_found().group_by(shape => shape)
}
