import ./cutout { Scrap }
import ./plain_assembly
import ./plain_cutout { Point, picture_of }
import ./plain_folding
import ./samples { SmallSide, any_net, block, cross, sketch, slit_net }
import ./surface { Surface }

fn folding_of(cutout: Cutout, box: Cuboid) -> Folding {
  Folding.find(cutout, Surface.new(box)) else panic("the sample folds")
}

fn fold_everywhere(cutout: Cutout) -> Folding {
  Folding { faces: List.filled_by(cutout.spots.size, i => u8(i)) }
}

test "the folds that the tables find make the box, and not the other one" {
  (tube, brick) = (Cuboid.of(1, 1, 5), Cuboid.of(1, 2, 3))
  (box, other) = each((tube, brick), (brick, tube))
  expect makes_box(slit_net(), folding_of(slit_net(), box), box)
  expect not makes_box(slit_net(), folding_of(slit_net(), box), other)
}

test "a square that's bent when it shouldn't be spoils the box" {
  box = Cuboid.of(1, 1, 2)
  var folding = folding_of(block(false), box)
  expect makes_box(block(false), folding, box)
  bent = block(false).spots.find_where(spot => spot.x == 1 and spot.y == 1) else panic("it's there")
  folding.faces[bent] = 6
  expect not makes_box(block(false), folding, box)
}

test "a slit that isn't cut tears" {
  box = Cuboid.of(1, 2, 3)
  uncut = slit_net().with_a_slit_uncut()[0]
  expect picture_of(uncut).squares() == picture_of(slit_net()).squares()
  faces = plain_folding.Folding.by_center(slit_net(), folding_of(slit_net(), box).faces).faces
  folding = Folding {
    faces: uncut.spots.map(
      spot => u8(
        faces.get(Point { x: 2 * Int(spot.x), y: 2 * Int(spot.y) }) else panic("same squares")
      )
    ),
  }

  expect not makes_box(uncut, folding, box)
}

test "a cube needs six squares in one piece, each on its own face" {
  cube = Cuboid.of(1, 1, 1)
  expect makes_box(cross(), fold_everywhere(cross()), cube)
  wrong = each(
    sketch(["o-o-o-o-o-o"]),
    sketch(["o o", "| |", "o-o-o-o"]),
    sketch(["o", "|", "o-o-o-o"]),
    sketch(["o", "|", "o-o-o-o", "", "o"]),
    sketch(["o", "|", "o-o-o-o o", "|", "o"]),
    sketch(["o", "|", "o-o-o-o-o", "|", "o"]),
  )
  expect not makes_box(wrong, fold_everywhere(wrong), cube)
}

// The drawing might show such a joint as a slit, and the cutout would fall apart.
test "a joint that only one of its squares has doesn't hold" {
  (spot, direction) = (each(0..6), each(0..4))
  var scraps = cross().spots.map(one => Scrap { x: i16(one.x), y: i16(one.y), joints: one.joints })
  scraps[spot].joints &= ~(u8(1) << direction)
  cutout = Cutout.of(scraps) else panic("no square has moved")
  expect makes_box(cutout, fold_everywhere(cutout), Cuboid.of(1, 1, 1))
    == (not cross().spots[spot].is_joined(direction))
}

test "it agrees with the plain check, on nets and on spoiled ones" (
  a: SmallSide,
  b: SmallSide,
  c: SmallSide,
  seed: u64,
  slips: List<(u8, u8)>,
) {
  box = Cuboid.of(a, b, c)
  cutout = any_net(Surface.new(box), seed)
  var folding = folding_of(cutout, box)
  expect makes_box(cutout, folding, box)
  for (spot, face) in slips.first_items(4) {
    folding.faces[Int(spot) % box.area()] = face % 6
    plain = plain_folding.Folding.by_center(cutout, folding.faces)
    expect makes_box(cutout, folding, box)
      == plain_assembly.makes_box(picture_of(cutout), plain, box)
  }
}
