import ./box { Cuboid }
import ./samples { cross }
import ./surface { Surface }

fn grow_all<c, o>(first: Str, second: Str) -> Set<Cutout> {
  tables = Tables<c>.new(Surface.new(Cuboid.parse(first)), Surface.new(Cuboid.parse(second)))
  var cutouts = Set<Cutout>()
  for start in 0..tables.starts.stances.size {
    var grower = Grower<c, o>.new(tables, start)
    while not grower.is_done() { grower.run(tables, 1000) }
    cutouts.extend(grower.take_found())
  }

  cutouts
}

// The command refuses a box paired with itself, but that makes a small test with a known answer.
test "a cube has eleven nets" {
  nets = grow_all<1, 1>("1x1x1", "1x1x1")
  expect nets.size == 11 and nets.has(cross())
}

test "a 1x1x2 box has 723 nets" { expect grow_all<1, 1>("1x1x2", "1x1x2").size == 723 }

test "2,263 cutouts fold into 1x1x5 and 1x2x3 with no slit" {
  expect grow_all<1, 1>("1x1x5", "1x2x3").count(cutout => cutout.slits().is_empty()) == 2263
}
