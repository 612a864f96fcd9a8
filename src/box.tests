test "a box's sides can come in any order" {
  expect Cuboid.parse(each("1x2x3", "1x3x2", "2x1x3", "2x3x1", "3x1x2", "3x2x01"))
    == Cuboid { short: 1, middle: 2, long: 3 }
}

test "a box is three whole numbers above zero" {
  text = each("", "1x2", "1x2x3x4", "1xx3", "0x2x3", "-1x2x3", "+1x2x3", "1.5x2x3", "1 x2x3")
  expect Cuboid.parse(text) fails :malformed
}

test "a huge side is too large, and not malformed" {
  expect Cuboid.parse(each("1x1x1025", "1x1x99999999999999999999999")) fails :too_large
}

test "a pair is two different boxes of one area" {
  expect Pair.of(Cuboid.of(1, 1, 5), Cuboid.of(1, 2, 3)).first.area() == 22
  expect Pair.of(Cuboid.of(1, 1, 5), Cuboid.of(1, 2, 4)) fails :unequal_areas
  expect Pair.of(Cuboid.of(3, 1, 2), Cuboid.of(1, 2, 3)) fails :same_box
  expect Pair.of(Cuboid.of(1, 1, 257), Cuboid.of(1, 2, 171)) fails :too_large
}
