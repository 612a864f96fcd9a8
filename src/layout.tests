import ./box { Cuboid }
import ./cutout { Cutout }
import ./plain { Boxes }
import ./plain_cutout { picture_of }
import ./samples { SmallSide, any_net_with_joints, slit_net, surface_of }

// A box lies on itself with every pair of neighbors joined, which makes as many loops as can be.
fn layouts_of_whole(surface: Surface) -> Layouts {
  stances = List.filled_by(surface.area(), cell => u16(4 * cell))
  covering = stances.map(stance => Square { thin: stance, thick: stance })
  Layouts.new(joints_of(covering, surface, surface), surface)
}

fn cutouts_of_whole(surface: Surface) -> List<Cutout> {
  var layouts = layouts_of_whole(surface), found = List<Cutout>()
  while layouts.advance() {
    if Cutout.unfold(layouts.joints, surface) is some(cutout) { found.push(cutout) }
  }

  found
}

test "a cube opens in 384 ways, each found once, which make eleven nets" {
  found = cutouts_of_whole(surface_of("1x1x1"))
  expect found.size == 384 and Set.of(found).size == 11
}

test "a box with flat loops opens into every net that the plain search finds" {
  surface = surface_of("1x1x2")
  expect Set.of(cutouts_of_whole(surface)) == Boxes { thin: surface, thick: surface }.all_cutouts()
}

test "a large box's layouts come one at a time, with no wait in a dead end" {
  var layouts = layouts_of_whole(surface_of("8x9x10")), seen = Set<List<Joints>>()
  for _ in 0..200 { expect layouts.advance() and seen.add(layouts.joints) }
}

// Some nets of 1x1x2 fold into it in two ways, so it has more kinds of layout than nets.
test "one layout of each kind isn't an echo, and those make all the nets" {
  (box, net_count) = each(("1x1x1", 11), ("1x1x2", 723))
  surface = surface_of(box)
  var layouts = layouts_of_whole(surface), nets = Set<Cutout>()
  var kept_of_kind = Map<List<Bool>, Int>()
  while layouts.advance() {
    views = surface.symmetries.map(
      symmetry => symmetry.images.map(edge => is_joint(layouts.joints, edge))
    )
    kept_of_kind.get_or_insert(views.min() else panic("a box has symmetries"), 0) += Int(
      not layouts.is_echo()
    )
    if not layouts.is_echo() and Cutout.unfold(layouts.joints, surface) is some(net) {
      nets.add(net)
    }
  }

  expect kept_of_kind.all((_, kept) => kept == 1) and nets.size == net_count
}

test "a covering has the same joints however both boxes are turned or mirrored" {
  (thin, thick) = (surface_of("1x1x5"), surface_of("1x2x3"))
  picture = picture_of(slit_net())
  shape = Boxes { thin, thick }.lay(picture, picture.squares()[0]) else panic("the sample folds")
  var found = Set<List<Joints>>()
  for one in thin.symmetries {
    for other in thick.symmetries.filter(symmetry => symmetry.is_mirror == one.is_mirror) {
      covering = shape.map(placed => Square {
        thin: one.images[placed.thin],
        thick: other.images[placed.thick],
      })

      found.add(joints_of(covering, thin, thick))
    }
  }

  expect found.size == 1
}

// A net of a fatter box has so many flat loops that one more joint gives it millions of layouts.
type Width = Int where 1 <= it <= 2

test "a net with more joints, which make loops, is laid out as that net again" (
  width: Width,
  length: SmallSide,
  seed: u64,
  more: List<u16>,
) {
  surface = Surface.new(Cuboid.of(1, width, length))
  (net, own_joints) = any_net_with_joints(surface, seed)
  var joints = copy own_joints
  for number in more.first_items(2) {
    edge = u16(Int(number) % surface.rolls.size)
    for side in [edge, turned(surface.rolls[edge][0], 2)] {
      joints[cell_of(side)] |= u8(1) << (side & 3)
    }
  }

  var layouts = Layouts.new(joints, surface), seen = Set<List<Joints>>(), is_kept = false
  while layouts.advance() {
    expect seen.add(layouts.joints)
    is_kept = is_kept or not layouts.is_echo() and Cutout.unfold(layouts.joints, surface) == net
  }

  expect seen.has(own_joints) and is_kept
}
