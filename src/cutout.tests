import ./samples { cross, sketch }

type Near = Int where -4 <= it <= 4

test "turned, mirrored and shifted copies are equal" (
  first: (Near, Near),
  others: List<(Near, Near)>,
  shift: Near,
) {
  var points = others.map(((x, y)) => Point { x: 2 * x, y: 2 * y })
  points.push(Point { x: 2 * first.0, y: 2 * first.1 })
  original = Cutout.of(points)
  expect original.width <= original.height
  expect original.squares().size == Set.of(points).size
  for _ in 0..4 {
    points = points.map(point => Point { x: 2 * shift - point.y, y: point.x })
    expect Cutout.of(points) == original
    expect Cutout.of(points.map(point => Point { ..point, y: -point.y })) == original
  }
}

test "different shapes aren't equal" {
  expect sketch(["o-o-o", "|", "o"]) != sketch(["o-o-o", "  |", "  o"])
  expect cross().squares().size == 6 and cross().slits().is_empty()
}

test "a slit is part of the cutout" {
  whole = sketch(["o-o", "| |", "o-o"])
  slit = sketch(["o-o", "| |", "o o"])
  expect slit != whole and slit == sketch(["o-o", "|", "o-o"])
  expect whole.slits().is_empty() and slit.slits().size == 1
  expect slit.without_slit(slit.slits()[0]) == whole
}
