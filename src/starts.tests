import ./box { Cuboid }

fn starts_for(first: Str, second: Str) -> Starts {
  Starts.new(Surface.new(Cuboid.parse(first)), Surface.new(Cuboid.parse(second)))
}

test "every way to lay a square on two cubes is the same" {
  expect starts_for("1x1x1", "1x1x1").stances == [0]
}

test "every stance on the second box is a start, or a twin of one" {
  starts = starts_for("1x1x5", "1x2x3")
  expect starts.stances.size < 88 / 4
  for stance in 0..88 {
    expect Int(starts.twin(starts.root, u16(stance))) < starts.stances.size
  }
}

test "a start is left to no earlier one, and later ones leave it alone" {
  starts = starts_for("1x2x3", "1x1x5")
  for start, stance in starts.stances {
    expect not starts.is_left_to_earlier(start, starts.root, stance)
    expect starts.is_left_to_earlier(start + 1, starts.root, stance)
  }
}
