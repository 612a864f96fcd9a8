// Keeps the best few of the cutouts that it's offered, and forgets the rest.
import ./cutout { Cutout, pinches_among }
import ./paper { Fit, Length, Paper, SquareSide }

pub const most_wanted = 100
pub type Wanted = Int where 1 <= it <= most_wanted, "must be from 1 to 100"

// `number` is the cutout's place in the ordinary list.
pub data Choice { number: Int, cutout: Cutout, fit: Fit, pinch_count: Int }

// The better of two cutouts has the lower rank.
type Rank = (Length, Int, Int, Int)

fn rank_of(number: Int, cutout: Cutout, fit: Fit, pinch_count: Int) -> Rank {
  (-fit.square, cutout.slit_count, pinch_count, number)
}

fn Choice.rank(self) -> Rank { rank_of(@number, @cutout, @fit, @pinch_count) }

pub type Shortlist {
  pub readonly paper: Paper,
  pub readonly chosen: List<Choice> = [],
  // While none is chosen, this is the largest size of square at which one would have been.
  pub readonly largest_allowed: Length? = none,
  wanted: Wanted,
  square: SquareSide?,  // none to make each cutout's squares as large as they can be
  offer_count: Int = 0,
  offered: ProofOnly<List<Cutout>> = proof_only([]),  // for the claims
}
  claim @offered.size == @offer_count and @chosen.size <= @wanted
  claim every choice in @chosen { is_true_of(choice, @offered, @paper, @square) }

  // They're in order, so none is there twice.
  claim every i, later in @chosen {
    every j in 0..i {
      outranks(@chosen[j], later.number, later.cutout, later.fit.square.units)
    }
  }

  // A cutout that fits is only left out if the list is full, and all on it rank above that one.
  claim every i in 0..@offered.size {
    is_chosen(i + 1, @chosen) or every tenths: Int {
      if is_allowed(tenths, @square)
          and @paper.holds_either_way(@offered[i].columns, @offered[i].rows, tenths) {
        @chosen.size == @wanted
          and every choice in @chosen { outranks(choice, i + 1, @offered[i], tenths) }
      }
    }
  }

  // While none is chosen, the sizes at which any would fit run from 5 mm to just the one that's
  // kept.
  claim if @largest_allowed is some(largest) { largest >= 5 }
  claim every tenths: Int {
    if @chosen.is_empty() and tenths >= 50 {
      any_fits(@offered, @paper, tenths)
        == (@largest_allowed is some(largest) and tenths <= largest.units)
    }
  }

spec fn any_fits(cutouts: [Cutout], paper: Paper, tenths: Int) -> Bool {
  any cutout in cutouts { paper.holds_either_way(cutout.columns, cutout.rows, tenths) }
}

spec fn is_allowed(tenths: Int, square: SquareSide?) -> Bool {
  if square is some(given) { tenths == given.units } else { tenths >= 50 }
}

spec fn is_true_of(choice: Choice, offered: [Cutout], paper: Paper, square: SquareSide?) -> Bool {
  (columns, rows) = (choice.cutout.columns, choice.cutout.rows)
  1 <= choice.number <= offered.size
    and choice.cutout == offered[choice.number - 1]
    and paper.is_fit(columns, rows, choice.fit)
    and is_allowed(choice.fit.square.units, square)
    and (square is not none or paper.is_best_fit(columns, rows, choice.fit))
    and choice.pinch_count == pinches_among(choice.cutout.spots)
}

spec fn is_chosen(number: Int, chosen: [Choice]) -> Bool {
  any choice in chosen { choice.number == number }
}

// Larger squares come first, then fewer slits, then fewer pinches, then the earlier.
spec fn outranks(choice: Choice, number: Int, cutout: Cutout, tenths: Int) -> Bool {
  if choice.fit.square.units != tenths { return choice.fit.square.units > tenths }
  if choice.cutout.slit_count != cutout.slit_count {
    return choice.cutout.slit_count < cutout.slit_count
  }

  pinches = pinches_among(cutout.spots)
  if choice.pinch_count != pinches { return choice.pinch_count < pinches }
  choice.number < number
}

pub fn Shortlist.new(paper: Paper, wanted: Wanted, square: SquareSide?) -> Shortlist {
  claim result.paper == paper and result.wanted == wanted and result.offered.is_empty()
  claim result.square == square

  Shortlist { paper, wanted, square }
}

// Considers the next cutout of the ordinary list.
pub fn Shortlist.offer(edit self, cutout: Cutout) {
  claim @offered == old @offered + [cutout] and @paper == old @paper and @wanted == old @wanted
  claim @square == old @square

  @offer_count += 1
  @offered = proof_only(@offered + [cutout])
  if @chosen.is_empty() and @paper.fit(cutout.columns, cutout.rows) is some(best) {
    @largest_allowed = max(best.square, @largest_allowed else best.square)
  }

  fit = match @square {
    some(given) => @paper.fit_at(cutout.columns, cutout.rows, given) else return
    none => @paper.fit(cutout.columns, cutout.rows) else return
  }

  // Most would lose even with no pinches, so theirs needn't be counted.
  is_full = @chosen.size == @wanted
  if is_full and @chosen[@wanted - 1].rank() < rank_of(@offer_count, cutout, fit, 0) { return }

  choice = Choice { number: @offer_count, cutout, fit, pinch_count: cutout.pinch_count() }
  place = @chosen.find_where(other => choice.rank() < other.rank()) else @chosen.size
  @chosen.insert(place, choice)
  @chosen.truncate(@wanted)
}

// Ranking the same cutouts again chooses one at the suggested size, and none at any larger size.
// With no size given, the best has the suggested one.
pub proof fn suggestion_holds(refused: Shortlist, again: Shortlist) {
  require refused.chosen.is_empty()
  require again.offered == refused.offered and again.paper == refused.paper
  claim if again.square is some(given) {
    again.chosen.is_empty() == not (refused.largest_allowed is some(largest) and given <= largest)
  } else {
    again.chosen.first()?.fit.square == refused.largest_allowed
  }

  prove if again.square is some(given) {
    again.chosen.is_empty() == not any_fits(again.offered, again.paper, given.units)
  }
}
