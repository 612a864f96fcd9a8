import ./box { Cuboid }
import ./plain_cutout { Picture, Point, cutout_of, picture_of }
import ./samples { SmallSide, any_net, cross, sketch }

type Near = Int where -4 <= it <= 4

test "turned, mirrored and shifted copies are equal" (
  first: (Near, Near),
  others: List<(Near, Near)>,
  shift: Near,
) {
  var points = others.map(((x, y)) => Point { x: 2 * x, y: 2 * y })
  points.push(Point { x: 2 * first.0, y: 2 * first.1 })
  original = cutout_of(points)
  expect original.columns <= original.rows
  expect picture_of(original) == Picture.of(points)
  expect original.spots.size == Set.of(points).size
  for _ in 0..4 {
    points = points.map(point => Point { x: 2 * shift - point.y, y: point.x })
    expect cutout_of(points) == original
    expect cutout_of(points.map(point => Point { ..point, y: -point.y })) == original
  }
}

fn all_turns(points: [Point]) -> List<List<Point>> {
  List.filled_by(8, turn => points.map(point => {
    (x, y) = (point.x * [1, -1][turn % 2], point.y * [1, -1][turn / 2 % 2])
    if turn < 4 { Point { x, y } } else { Point { x: y, y: x } }
  }))
}

// The outline looks the same from every side, so only the slits can decide which way is up. The
// numbers of kinds come from Burnside's lemma.
test "a block with any slits at all is one cutout, however it's turned" {
  (columns, rows, kind_count) = each((2, 2, 6), (2, 3, 48), (3, 3, 570))
  places = List.filled_by((2 * columns - 1) * (2 * rows - 1), i => Point {
    x: i % (2 * columns - 1),
    y: i / (2 * columns - 1),
  })

  edges = places.filter(point => (point.x + point.y) % 2 == 1)
  var kinds = Set<Cutout>()
  for kept in 0..1 << edges.size {
    var points = places.filter(point => point.is_center())
    for i, edge in edges {
      if (kept >> i) & 1 == 1 { points.push(edge) }
    }

    cutout = cutout_of(points)
    if kinds.add(cutout) {
      expect picture_of(cutout) == Picture.of(points)
      expect all_turns(points).all(turned => cutout_of(turned) == cutout)
    }
  }

  expect kinds.size == kind_count
}

test "a net is one cutout with its joints and slits, however it's turned" (
  a: SmallSide,
  b: SmallSide,
  c: SmallSide,
  seed: u64,
) {
  cutout = any_net(Surface.new(Cuboid.of(a, b, c)), seed)
  picture = picture_of(cutout)
  for turned in all_turns(picture.points_where(point => picture.has(point))) {
    expect cutout_of(turned) == cutout
  }
}

test "different shapes aren't equal" {
  expect sketch(["o-o-o", "|", "o"]) != sketch(["o-o-o", "  |", "  o"])
  expect cross().spots.size == 6 and cross().slit_count == 0
}

test "a slit is part of the cutout" {
  whole = sketch(["o-o", "| |", "o-o"])
  slit = sketch(["o-o", "| |", "o o"])
  expect slit != whole and slit == sketch(["o-o", "|", "o-o"])
  expect whole.slit_count == 0 and slit.slit_count == 1
  expect slit.with_a_slit_uncut() == [whole]
}

test "a net lies as the plain version has it, with the same slits" (
  a: SmallSide,
  b: SmallSide,
  c: SmallSide,
  seed: u64,
) {
  cutout = any_net(Surface.new(Cuboid.of(a, b, c)), seed)
  picture = picture_of(cutout)
  expect cutout.is_one_piece
    and picture == Picture.of(picture.points_where(point => picture.has(point)))
  expect cutout.slit_count == picture.slits().size
  expect Set.of(cutout.with_a_slit_uncut().map(picture_of))
    == Set.of(picture.slits().map(slit => picture.without_slit(slit)))
}

test "two squares in one place aren't a cutout" {
  expect Cutout.of([Scrap { x: 3, y: -1, joints: 0 }, Scrap { x: 3, y: -1, joints: 0 }]) is none
}

test "squares that touch only at a corner make a pinch" {
  expect cross().pinch_count() == 0
  expect sketch(["o-o-o", "|   |", "o   o", "|", "o-o"]).pinch_count() == 1
  expect sketch(["o   o", "", "  o", "", "o   o"]).pinch_count() == 4

  // A third square spoils it, even one that's slit off from both.
  expect sketch(["o o", "", "  o"]).pinch_count() == 0
}

test "a net has the pinches that a look at every grid point finds" (
  a: SmallSide,
  b: SmallSide,
  c: SmallSide,
  seed: u64,
) {
  cutout = any_net(Surface.new(Cuboid.of(a, b, c)), seed)
  expect cutout.pinch_count() == picture_of(cutout).pinches().size
}
