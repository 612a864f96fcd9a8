import ./samples { SmallSide, surface_of }

fn Surface.walk(self, start: Stance, directions: [Int]) -> Stance {
  var stance = start
  for direction in directions { stance = @rolls[stance][direction] }
  stance
}

test "rolling back undoes a roll" (a: SmallSide, b: SmallSide, c: SmallSide) {
  surface = Surface.new(Cuboid.of(a, b, c))
  expect surface.rolls.size == 4 * 2 * (a * b + b * c + a * c)
  for stance in 0..surface.rolls.size {
    for direction in 0..4 {
      expect surface.walk(u16(stance), [direction, (direction + 2) % 4]) == u16(stance)
    }
  }
}

test "four cells meet at each point, but three at a corner" (
  a: SmallSide,
  b: SmallSide,
  c: SmallSide,
) {
  surface = Surface.new(Cuboid.of(a, b, c))
  var at_corners = 0
  for number in 0..surface.rolls.size {
    stance = u16(number)
    if cell_of(surface.walk(stance, [0, 1, 2])) == cell_of(stance) {
      at_corners += 1
    } else {
      expect surface.walk(stance, [0, 1, 2, 3]) == stance
    }
  }

  expect at_corners == 8 * 3
}

test "a straight strip goes around the box" {
  surface = surface_of("1x2x3")
  var lengths = Set<Int>()
  for number in 0..surface.rolls.size {
    var stance = surface.rolls[number][0], length = 1
    while stance != u16(number) {
      stance = surface.rolls[stance][0]
      length += 1
    }

    lengths.add(length)
  }

  expect lengths == Set.of([6, 8, 10])
}

test "opposite faces add up to 5" {
  faces = surface_of("1x2x3").faces
  expect List.filled_by(6, face => faces.count(each_face => Int(each_face) == face))
    == [6, 3, 2, 2, 3, 6]
}

test "a box with more equal sides has more symmetries" {
  expect surface_of("1x2x3").symmetries.size == 8
  expect surface_of("1x1x5").symmetries.size == 16
  expect surface_of("3x3x3").symmetries.size == 48
}

test "a symmetry keeps rolls, and a mirror swaps up with down" {
  surface = surface_of(each("1x2x3", "1x3x3", "2x2x2"))
  for symmetry in surface.symmetries {
    for stance, image in symmetry.images {
      for direction in 0..4 {
        seen_as = if symmetry.is_mirror { (4 - direction) % 4 } else { direction }
        expect symmetry.images[surface.rolls[stance][direction]] == surface.rolls[image][seen_as]
      }
    }
  }
}
