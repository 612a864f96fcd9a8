import random
import ./cutout { Cutout }
import ./growing { FewSteps, finish, in_order, run_to_end, tables_of }
import ./layout { Layouts }
import ./plain { Boxes }
import ./plain_cutout { picture_of }
import ./samples { cross, surface_of }
import ./scout { Scout }

fn grow_all<c, o>(thin: Str, thick: Str) -> Set<Cutout> {
  tables = tables_of<c>(thin, thick)
  var cutouts = List<Cutout>()
  for start in 0..tables.starts.stances.size {
    for covering in run_to_end(Grower<c, o>.new(tables, start), tables) {
      var layouts = Layouts.new(layout.joints_of(covering, tables.thin, tables.thick), tables.thin)
      while layouts.advance() {
        if Cutout.unfold(layouts.joints, tables.thin) is some(cutout) { cutouts.push(cutout) }
      }
    }
  }

  Set.of(cutouts)
}

// The command refuses a box paired with itself, but that makes a small test with a known answer.
test "a cube has eleven nets" {
  nets = grow_all<1, 1>("1x1x1", "1x1x1")
  expect nets.size == 11 and nets.has(cross())
}

test "a 1x1x2 box has 723 nets" { expect grow_all<1, 1>("1x1x2", "1x1x2").size == 723 }

test "2,263 cutouts fold into 1x1x5 and 1x2x3 with no slit" {
  expect grow_all<1, 1>("1x1x5", "1x2x3").count(cutout => cutout.slit_count == 0) == 2263
}

fn boxes(thin: Str, thick: Str) -> Boxes {
  Boxes { thin: surface_of(thin), thick: surface_of(thick) }
}

test "it finds exactly what the plain search does, at each width of mask" {
  box = each("1x1x1", "1x1x2")
  expected = boxes(box, box).all_cutouts()
  expect grow_all<1, 1>(box, box) == expected
  expect grow_all<2, 4>(box, box) == expected
}

// The plain search is too slow to run whole on two different boxes, so it's given a head start.
test "the plain search finds nothing new by regrowing half of a cutout" {
  (thin, thick) = each(("1x1x5", "1x2x3"), ("1x2x3", "1x1x5"))
  found = grow_all<1, 1>(thin, thick)
  plain = boxes(thin, thick)
  for number, cutout in found.keys() {
    if number % 40 != 0 and cutout.slit_count == 0 { continue }
    picture = picture_of(cutout)
    shape = plain.lay(picture, picture.squares()[number % 22]) else panic("a found cutout folds")
    regrown = plain.complete(shape[..11])
    expect regrown.has(cutout) and found.has_all(regrown)
  }
}

test "the order of the boxes makes no difference" {
  expect grow_all<1, 1>("1x1x5", "1x2x3") == grow_all<1, 2>("1x2x3", "1x1x5")
}

test "splitting the work loses nothing and repeats nothing" (steps: FewSteps) {
  tables = tables_of<1>("1x1x2", "1x1x2")
  whole = Grower<1, 1>.new(tables, 0)
  var waiting: List<Grower<1, 1>> = [whole]
  var unclaimed = run_to_end(whole, tables).group_by(covering => covering), split_count = 0
  while waiting.pop() is some(popped) {
    var grower = popped
    while not grower.is_done() {
      grower.run(tables, steps)
      if grower.split_depth() is some(depth) {
        waiting.push(grower.split(depth))
        split_count += 1
      }
    }

    for covering in grower.take_found() {
      edit copies = unclaimed.get(covering) else panic("only a split grower found this")
      expect copies.pop() is not none
    }
  }

  expect split_count > 0 and unclaimed.all((_, copies) => copies.is_empty())
}

// Returns the first covering that each of a few scouts leads to.
fn scouted<c, o>(tables: Tables<c>, count: Int) -> List<Shape> {
  var found = List<Shape>(), scout = Scout<c>.new(tables.area, 0)
  while found.size < count {
    seed = scout.find_seed(tables.thin, tables.thick) else continue
    var grower = Grower<c, o>.from_seed(tables, seed)
    while grower.found.is_empty() and not grower.is_done() { grower.run(tables, 1) }
    found.push(in_order(grower.found.first() else panic("a scout's seed can be finished")))
  }

  found
}

// Returns how many coverings were compared.
fn compare_regrowth<c, o>(plain: Boxes, tables: Tables<c>, coverings: [Shape]) -> Int {
  var rng = random.new(1), count = 0
  for covering in coverings {
    for _ in 0..4 {
      seed = plain.worn_down(covering, 16, edit rng)
      expected = plain.coverings(seed)
      expect expected.has(covering)
      expect finish(Grower<c, o>.from_seed(tables, seed), tables) == expected
      count += expected.size
    }
  }

  count
}

fn compare_scouted<c, o>(thin: Str, thick: Str) -> Int {
  plain = boxes(thin, thick)
  tables = Tables<c>.new(plain.thin, plain.thick)
  compare_regrowth<c, o>(plain, tables, scouted<c, o>(tables, 4))
}

test "on boxes that fill its masks, it regrows a shape in every way that the plain search does" {
  set_time_limit(120s)
  counts = [
    compare_scouted<1, 2>("1x3x7", "2x3x5"),
    compare_scouted<2, 4>("1x3x8", "1x5x5"),
    compare_scouted<2, 4>("1x3x15", "1x7x7"),
    compare_scouted<16, 33>("1x1x49", "3x3x15"),
  ]

  // Most shapes can only be finished in the way that they came from, but some have to have more.
  expect counts.sum() > 4 * 16
}

test "it regrows the largest box on itself as the plain search does" {
  plain = boxes("8x16x16", "8x16x16")
  itself = List.filled_by(1024, cell => Square { thin: u16(4 * cell), thick: u16(4 * cell) })
  tables = Tables<16>.new(plain.thin, plain.thick)
  expect compare_regrowth<16, 33>(plain, tables, [itself]) == 4
}

// Runs a whole search from one start, but only lets it try the squares of one covering. Whatever
// it prunes or skips on the way, it has to get there.
fn can_follow<c, o>(tables: Tables<c>, start: Int, covering: Shape) -> Bool {
  var grower = Grower<c, o>.new(tables, start)
  while grower.found.is_empty() and not grower.is_done() {
    edit level = grower.levels[grower.depth]
    for number, offer in grower.offers[..level.made.count()] {
      if not covering[offer.cell(0)].is_same(offer) {
        level.to_try = level.to_try.minus(number)
      } else if level.bare[0].has(offer.cell(0)) and not level.live.has(number) {
        level.to_try = Mask<o>.empty()  // This strip has given the square up, so try another.
      }
    }

    grower.run(tables, 1)
  }

  grower.found.map(in_order) == [covering]
}

fn expect_to_follow_scouted<c, o>(thin: Str, thick: Str) {
  plain = boxes(thin, thick)
  tables = Tables<c>.new(plain.thin, plain.thick)
  for covering in scouted<c, o>(tables, 4) {
    expect plain.thin.symmetries.any(one => plain.thick.symmetries.any(other => {
      if one.is_mirror != other.is_mirror { return false }
      image = in_order(covering.map(square => Square {
        thin: one.images[square.thin],
        thick: other.images[square.thick],
      }))

      start = tables.starts.stances.find(image[tables.starts.root / 4].thick) else return false
      can_follow<c, o>(tables, start, image)
    }))
  }
}

test "on boxes too large to search, nothing stops it from reaching a known covering" {
  match each(0..4) {
    0 => expect_to_follow_scouted<1, 2>("1x3x7", "2x3x5")
    1 => expect_to_follow_scouted<2, 4>("1x3x8", "1x5x5")
    2 => expect_to_follow_scouted<2, 4>("1x3x15", "1x7x7")
    else => expect_to_follow_scouted<16, 33>("1x1x49", "3x3x15")
  }
}

// Searches from the first start as if so many offers had been made, and had died, beforehand.
fn search_after_offers<c, o>(plain: Boxes, dead_count: Int) -> Set<Shape> {
  tables = Tables<c>.new(plain.thin, plain.thick)
  var grower = Grower<c, o>.new(tables, 0)
  grower.offers.grow_to(64 * o, copy grower.offers[0])
  grower.levels[0].made = Mask<o>.below(1 + dead_count)
  finish(grower, tables)
}

test "a search finds the same when its offers' numbers cross from one word to the next" {
  plain = boxes("1x1x5", "1x2x3")
  expected = search_after_offers<1, 1>(plain, 0)
  expect not expected.is_empty()
  expect search_after_offers<1, 2>(plain, 50) == expected
  expect search_after_offers<2, 4>(plain, each(114, 178)) == expected
  expect search_after_offers<16, 33>(plain, 2034) == expected
}
