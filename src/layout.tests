import ./box { Cuboid }
import ./cutout { Cutout }
import ./plain { Boxes }

// A box lies on itself with every pair of neighbors joined, which makes as many loops as can be.
fn layouts_of_whole(surface: Surface) -> Layouts {
  stances = List.filled_by(surface.area(), cell => u16(4 * cell))
  Layouts.new(stances.map(stance => Square { first: stance, second: stance }), surface, surface)
}

fn cutouts_of_whole(surface: Surface) -> List<Cutout> {
  var layouts = layouts_of_whole(surface), found = List<Cutout>()
  while layouts.advance() {
    if Cutout.unfold(layouts.joints, surface) is some(cutout) { found.push(cutout) }
  }

  found
}

test "a cube opens in 384 ways, each found once, which make eleven nets" {
  found = cutouts_of_whole(Surface.new(Cuboid.of(1, 1, 1)))
  expect found.size == 384 and Set.of(found).size == 11
}

test "a box with flat loops opens into every net that the plain search finds" {
  surface = Surface.new(Cuboid.of(1, 1, 2))
  expect Set.of(cutouts_of_whole(surface))
    == Boxes { first: surface, second: surface }.all_cutouts()
}

test "a large box's layouts come one at a time, with no wait in a dead end" {
  var layouts = layouts_of_whole(Surface.new(Cuboid.of(8, 9, 10))), seen = Set<List<Joints>>()
  for _ in 0..200 { expect layouts.advance() and seen.add(layouts.joints) }
}
