import ./box { Cuboid }
import ./plain { Boxes }

// A box lies on itself with every pair of neighbors joined, which makes as many loops as can be.
fn cutouts_of_whole(box: Str) -> List<Cutout> {
  surface = Surface.new(Cuboid.parse(box))
  covering =
    List.filled_by(surface.area(), cell => Square { first: u16(4 * cell), second: u16(4 * cell) })
  var found = List<Cutout>()
  add_cutouts(covering, surface, surface, edit found)
  found
}

test "a cube opens in 384 ways, each found once, which make eleven nets" {
  found = cutouts_of_whole("1x1x1")
  expect found.size == 384 and Set.of(found).size == 11
}

test "a box with flat loops opens into every net that the plain search finds" {
  surface = Surface.new(Cuboid.of(1, 1, 2))
  expect Set.of(cutouts_of_whole("1x1x2"))
    == Boxes { first: surface, second: surface }.all_cutouts()
}
