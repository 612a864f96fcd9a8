import ./box { Cuboid }
import ./plain_cutout { picture_of }
import ./samples { SmallSide, a4, any_net, cross, sketch }
import ./surface { Surface }

fn shortlist_of(cutouts: [Cutout], paper: Paper, wanted: Wanted, square: SquareSide?) -> Shortlist {
  var shortlist = Shortlist.new(paper, wanted, square)
  for cutout in cutouts { shortlist.offer(cutout) }
  shortlist
}

fn numbers_chosen(
  cutouts: [Cutout],
  paper: Paper,
  wanted: Wanted,
  square: SquareSide? = none,
) -> List<Int> {
  shortlist_of(cutouts, paper, wanted, square).chosen.map(choice => choice.number)
}

// The first is a row taller than the cross, and the next two are its size but have a flaw each.
fn tall() -> Cutout { sketch(["o", "|", "o", "|", "o", "|", "o", "|", "o"]) }

fn slit() -> Cutout { sketch(["o-o-o", "|", "o-o", "|", "o", "|", "o"]) }

fn pinched() -> Cutout { sketch(["o-o-o", "|   |", "o   o", "|", "o-o", "|", "o"]) }

// These 17 squares in a line are too long for the smallest paper.
fn strip() -> Cutout { sketch(["o" + "-o".repeat(16)]) }

test "size counts first, then slits, then pinches, then the order" {
  cutouts = [tall(), slit(), pinched(), cross(), cross()]
  expect numbers_chosen(cutouts, a4, 100) == [4, 5, 3, 2, 1]
  expect numbers_chosen(cutouts, a4, 3) == [4, 5, 3]
  expect numbers_chosen(cutouts, a4, 1) == [4]
  expect numbers_chosen([], a4, 1).is_empty()
}

test "a cutout that doesn't fit is never chosen, but still has its number" {
  expect numbers_chosen([strip(), cross(), strip()], Paper { width: 100, height: 100 }, 3) == [2]
}

test "at a given size, slits count first, then pinches, then the order, among those that fit" {
  cutouts = [slit(), pinched(), tall(), cross()]
  expect numbers_chosen(cutouts, a4, 100, square: 51.4) == [3, 4, 2, 1]
  expect numbers_chosen(cutouts, a4, 1, square: 51.4) == [3]
  expect numbers_chosen(cutouts, a4, 100, square: 51.5) == [4, 2, 1]
  expect numbers_chosen(cutouts, a4, 1, square: 51.5) == [4]
  expect numbers_chosen(cutouts, a4, 100, square: 63.4).is_empty()
}

test "if none is chosen, it knows the largest squares that any would allow, from 5 mm up" {
  expect shortlist_of([strip(), cross(), strip()], a4, 1, 300).largest_allowed == 63.3
  expect shortlist_of([strip()], Paper { width: 105, height: 105 }, 1, 5.1).largest_allowed == 5
  expect shortlist_of([strip()], Paper { width: 104, height: 104 }, 1, 5.1).largest_allowed is none
  expect shortlist_of([], a4, 1, 5).largest_allowed is none
}

type Few = Int where 1 <= it <= 12
type Millimetres = Int where 100 <= it <= 200

// On such paper, these range from sizes at which every net fits to ones at which none does.
type GivenTenths = Int where 50 <= it <= 400

test "it chooses what sorting every cutout would" (
  side: SmallSide,
  seeds: List<u64>,
  wanted: Few,
  sides: (Millimetres, Millimetres),
  given: GivenTenths,
) {
  (width, height) = (min(sides.0, sides.1), max(sides.0, sides.1))
  surface = Surface.new(Cuboid.of(1, 3, side))
  cutouts = seeds.map(seed => any_net(surface, seed))
  var ranks = List<(Int, Int, Int, Int)>(), given_ranks = List<(Int, Int, Int)>()
  for i, cutout in cutouts {
    picture = picture_of(cutout)
    (a, b) = ((picture.width + 1) / 2, (picture.height + 1) / 2)
    var tenths = 0
    while [(a, b), (b, a)].any(((across, down)) => {
      across * (tenths + 1) <= 10 * (width - 20) and down * (tenths + 1) <= 10 * (height - 40)
    }) {
      tenths += 1
    }

    if tenths >= 50 {
      ranks.push((-tenths, picture.slits().size, picture.pinches().size, i + 1))
    }

    if tenths >= given {
      given_ranks.push((picture.slits().size, picture.pinches().size, i + 1))
    }
  }

  paper = Paper { width: Length(width), height: Length(height) }
  expect numbers_chosen(cutouts, paper, wanted)
    == ranks.sorted().first_items(wanted).map(rank => rank.3)
  expect numbers_chosen(cutouts, paper, wanted, square: Length.units(given))
    == given_ranks.sorted().first_items(wanted).map(rank => rank.2)
  if given_ranks.is_empty() {
    expect shortlist_of(cutouts, paper, wanted, Length.units(given)).largest_allowed?.units
      == ranks.map(rank => -rank.0).max()
  }
}
