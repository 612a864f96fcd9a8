import ./box { Cuboid }
import ./cutout { Cutout }
import ./layout { Layouts }
import ./plain { Boxes }
import ./plain_cutout { picture_of }
import ./samples { cross }
import ./surface { Surface }

fn grow_all<c, o>(first: Str, second: Str) -> Set<Cutout> {
  tables = Tables<c>.new(Surface.new(Cuboid.parse(first)), Surface.new(Cuboid.parse(second)))
  var cutouts = List<Cutout>()
  for start in 0..tables.starts.stances.size {
    var grower = Grower<c, o>.new(tables, start)
    while not grower.is_done() { grower.run(tables, 1000) }
    for covering in grower.take_found() {
      var layouts =
        Layouts.new(layout.joints_of(covering, tables.first, tables.second), tables.first)
      while layouts.advance() {
        if Cutout.unfold(layouts.joints, tables.first) is some(cutout) { cutouts.push(cutout) }
      }
    }
  }

  Set.of(cutouts)
}

// The command refuses a box paired with itself, but that makes a small test with a known answer.
test "a cube has eleven nets" {
  nets = grow_all<1, 1>("1x1x1", "1x1x1")
  expect nets.size == 11 and nets.has(cross())
}

test "a 1x1x2 box has 723 nets" { expect grow_all<1, 1>("1x1x2", "1x1x2").size == 723 }

test "2,263 cutouts fold into 1x1x5 and 1x2x3 with no slit" {
  expect grow_all<1, 1>("1x1x5", "1x2x3").count(cutout => cutout.slit_count == 0) == 2263
}

fn boxes(first: Str, second: Str) -> Boxes {
  Boxes { first: Surface.new(Cuboid.parse(first)), second: Surface.new(Cuboid.parse(second)) }
}

test "it finds exactly what the plain search does, at each width of mask" {
  box = each("1x1x1", "1x1x2")
  expected = boxes(box, box).all_cutouts()
  expect grow_all<1, 1>(box, box) == expected
  expect grow_all<2, 4>(box, box) == expected
}

// The plain search is too slow to run whole on two different boxes, so it's given a head start.
test "the plain search finds nothing new by regrowing half of a cutout" {
  (first, second) = each(("1x1x5", "1x2x3"), ("1x2x3", "1x1x5"))
  found = grow_all<1, 1>(first, second)
  plain = boxes(first, second)
  for number, cutout in found.keys() {
    if number % 40 != 0 and cutout.slit_count == 0 { continue }
    picture = picture_of(cutout)
    shape = plain.lay(picture, picture.squares()[number % 22]) else panic("a found cutout folds")
    regrown = plain.complete(shape[..11])
    expect regrown.has(cutout) and found.has_all(regrown)
  }
}

test "the order of the boxes makes no difference" {
  expect grow_all<1, 1>("1x1x5", "1x2x3") == grow_all<1, 2>("1x2x3", "1x1x5")
}

type FewSteps = Int where 1 <= it <= 50

test "splitting the work loses nothing and repeats nothing" (steps: FewSteps) {
  surface = Surface.new(Cuboid.of(1, 1, 2))
  tables = Tables<1>.new(surface, surface)
  var whole = Grower<1, 1>.new(tables, 0)
  var waiting: List<Grower<1, 1>> = [whole]
  while not whole.is_done() { whole.run(tables, 1000) }

  var unclaimed = whole.take_found().group_by(covering => covering), split_count = 0
  while waiting.pop() is some(popped) {
    var grower = popped
    while not grower.is_done() {
      grower.run(tables, steps)
      if grower.split_depth() is some(depth) {
        waiting.push(grower.split(depth))
        split_count += 1
      }
    }

    for covering in grower.take_found() {
      edit copies = unclaimed.get(covering) else panic("only a split grower found this")
      expect copies.pop() is not none
    }
  }

  expect split_count > 0 and unclaimed.all((_, copies) => copies.is_empty())
}
