// Writes the results to standard output: the entries, the lines on the best cutouts, and the last
// line.
import io
import parallel
import ./drawing
import ./listing { Listing }
import ./net { Net }
import ./paper { finished_size }
import ./shortlist { Choice, Shortlist }

// The text of one batch, with a page for each share. Its memory is used again for a later one.
type Pages = List<List<u8>>

// Room that's never written takes no memory, whereas a page that grew would leave old copies about.
const page_room = 256 * 1024

// Runs the search, and prints the entries as they're found.
pub fn print_list(edit listing: Listing) {
  var ready: Pages = [], next: Pages = []
  while not listing.is_over {
    if ready.all(page => page.is_empty()) {
      draw_next_batch(edit listing, edit next)
    } else {
      // One core writes a batch while the others make the next.
      _ = parallel.both_complete(() => write(ready), () => draw_next_batch(edit listing, edit next))
    }

    swap(edit ready, edit next)
  }

  write(ready)
  print_last_line(listing)
}

// Searches for a moment, and puts the entries for what's found in place of the pages' text.
fn draw_next_batch(edit listing: Listing, edit pages: Pages) {
  for edit page in pages { page.clear() }
  batch = listing.next_batch()
  pages.grow_to(batch.share_count(), [])
  pages[..batch.share_count()].parallel_each((index, edit page) => {
    // The pages' sizes are side by side in memory, where the cores would fight over them.
    var text = page.take()
    text.reserve_exact(page_room)
    share = batch.share(index)
    if share.first_number == 1 { add_legend(edit text) }
    for i, cutout in share.cutouts {
      add_entry(share.first_number + i, listing.net_of(cutout), edit text)
    }

    page = text
  })
}

fn write(pages: Pages) {
  for page in pages { Stdout.write(page) }
  if Stdout.flush() is :failed(reason) { fail io.Error { path: "standard output", reason } }
}

// Prints a line for each chosen cutout, with its entry if those are drawn. Large entries would take
// more memory than the search, so they're printed one at a time.
pub fn print_best(best: Shortlist, listing: Listing, is_drawn: Bool) {
  if best.chosen.is_empty() { io.write_stdout(why_none_is_chosen(best, listing)) }
  for i, choice in best.chosen {
    var page = List<u8>()
    if is_drawn and i == 0 { add_legend(edit page) }
    page.extend(best_line(i + 1, choice, listing))
    if is_drawn {
      add_entry(choice.number, listing.net_of(choice.cutout), edit page)
    }

    io.write_stdout(page)
  }

  print_last_line(listing)
}

fn best_line(place: Int, choice: Choice, listing: Listing) -> Text {
  square = choice.fit.square
  slits = choice.cutout.slit_count.with_noun("slit", "slits")
  pinches = choice.pinch_count.with_noun("pinch", "pinches")
  (first, second) = (listing.first.box, listing.second.box)
  sizes = "{finished_size(first, square)} and {finished_size(second, square)}"
  "Best {place}: {square} mm squares, {slits}, {pinches}, boxes {sizes} mm\n"
}

fn why_none_is_chosen(best: Shortlist, listing: Listing) -> Text {
  verdict = if listing.is_at_limit() {
    "No cutout found so far fits the paper. Try a higher --limit.\n"
  } else {
    "No cutout fits the paper.\n"
  }

  // Without --square, a cutout that allowed any size would have been chosen.
  square = best.largest_allowed else return verdict
  page = "{best.paper.width}x{best.paper.height}"
  "{verdict}Those found allow squares of up to {square} mm on {page} mm paper.\n"
}

pub fn print_last_line(listing: Listing) {
  ending = if listing.is_at_limit() { "Stopped at the limit of" } else { "The whole search found" }
  cutouts = listing.count.with_noun("cutout", "cutouts")
  io.write_stdout("{ending} {cutouts} for {listing.first.box} and {listing.second.box}.\n")
}

fn add_legend(edit page: List<u8>) { page.extend("{drawing.legend}\n\n") }

fn add_entry(number: Int, net: Net, edit page: List<u8>) {
  page.extend("Cutout ")
  page.extend_number(number, 10)
  slits = net.cutout.slit_count
  if slits > 0 { page.extend(", with {slits.with_noun("slit", "slits")}") }
  page.push('\n')
  drawing.draw(net, edit page)
  page.push('\n')
}
