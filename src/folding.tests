import ./box { Cuboid }
import ./plain_cutout { picture_of }
import ./plain_folding
import ./samples { SmallSide, any_net, block, cross, sketch, slit_net, surface_of }

fn finds_folds(cutout: Cutout, box: Str) -> Bool {
  Folding.find(cutout, surface_of(box)) is not none
}

test "a cross has a square on each face of a cube" {
  folding = Folding.find(cross(), surface_of("1x1x1")) else panic("it's a net")
  expect folding.faces.sorted() == [0, 1, 2, 3, 4, 5]
}

test "a strip covers a cell twice" { expect not finds_folds(sketch(["o-o-o-o-o-o"]), "1x1x1") }

test "a cutout with too few or too many squares doesn't fold" {
  expect not finds_folds(cross(), "1x1x2")
  expect not finds_folds(block(false), "1x1x1")
}

test "two pieces don't fold, even if one of them would" {
  expect not finds_folds(sketch(["  o", "  |", "o-o-o", "  |", "  o", "", "  o"]), "1x1x1")
  expect not finds_folds(sketch(["  o", "  |", "o-o-o-o o", "  |", "  o"]), "1x1x1")
}

test "squares may be joined in a ring where the box has no corner" {
  expect finds_folds(block(each(false, true)), "1x1x2")
}

test "two squares that part in the folding need a slit" {
  box = each("1x1x5", "1x2x3")
  expect finds_folds(slit_net(), box)
  expect not finds_folds(slit_net().with_a_slit_uncut()[0], box)
}

test "it finds the folds that the plain version does" (
  a: SmallSide,
  b: SmallSide,
  c: SmallSide,
  seed: u64,
) {
  cutout = any_net(Surface.new(Cuboid.of(a, b, c)), seed)
  for box in [Cuboid.of(a, b, c), Cuboid.of(1, 1, 5), Cuboid.of(1, 1, 7), Cuboid.of(1, 2, 6)] {
    found = Folding.find(cutout, Surface.new(box))
    expect found.map(folding => plain_folding.Folding.by_center(cutout, folding.faces))
      == plain_folding.Folding.find(picture_of(cutout), Surface.new(box))
  }
}
