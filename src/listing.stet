// The ordinary list: a search's cutouts in order, as far as the user's limit.
import parallel
import ./box { Pair }
import ./cutout { Cutout }
import ./net { Net }
import ./search { AnySearch }
import ./surface { Surface }

const most_shares = 16

// Waking another core takes as long as this many cutouts do.
const smallest_share = 16

pub type Listing {
  pub readonly first: Surface,
  pub readonly second: Surface,
  pub readonly count: Int = 0,
  pub readonly is_over: Bool = false,
  search: AnySearch,
  limit: Int?,
}

pub fn Listing.new(pair: Pair, limit: Int?) -> Listing {
  (first, second) = (Surface.new(pair.first), Surface.new(pair.second))
  Listing { search: AnySearch.new(first, second), first, second, limit }
}

// If so, there may be cutouts that weren't found.
pub fn Listing.is_at_limit(self) -> Bool { @limit == @count }

// Searches for a moment, and returns the next cutouts, if any. Each still has to go through
// `net_of`, even if it's only counted.
pub fn Listing.next_batch(edit self) -> Batch {
  var cutouts = @search.next_batch() else {
    @is_over = true
    return Batch { first_number: @count + 1, cutouts: [] }
  }

  if @limit is some(limit) { cutouts.truncate(limit - @count) }
  batch = Batch { first_number: @count + 1, cutouts }
  @count += batch.cutouts.size
  @is_over = @is_at_limit()
  batch
}

// Finds a cutout's folds, and checks that they make both boxes. They're the same every time, so
// they needn't be kept.
pub fn Listing.net_of(self, cutout: Cutout) -> Net { Net.of(cutout, @first, @second) }

// Searches to the end, checks the cutouts on all cores, and calls `visit` with each in order.
pub fn Listing.check_each(edit self, visit: fn(Cutout)) {
  while not @is_over {
    batch = @next_batch()
    parallel.each_index(batch.share_count(), index => {
      for cutout in batch.share(index).cutouts { _ = @net_of(cutout) }
    })

    for cutout in batch.cutouts { visit(cutout) }
  }
}

// Cutouts that come one after another in the list, which is numbered from 1.
pub data Batch { first_number: Int, cutouts: List<Cutout> }

// The part of a batch that one core takes.
pub data Share { first_number: Int, cutouts: [Cutout] }

pub fn Batch.share_count(self) -> Int { @cutouts.size.ceil_div(@share_size()) }

pub fn Batch.share(self, index: Int) -> Share {
  start = index * @share_size()
  Share {
    first_number: @first_number + start,
    cutouts: @cutouts[start..].first_items(@share_size()),
  }
}

fn Batch.share_size(self) -> Int { max(@cutouts.size.ceil_div(most_shares), smallest_share) }
