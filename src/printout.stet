// Turns a search's cutouts into checked nets, and those into numbered entries, on all cores.
import ./box { Pair }
import ./drawing
import ./net { Net }
import ./paper { finished_size }
import ./search { AnySearch }
import ./shortlist { Choice, Shortlist }
import ./surface { Surface }

const page_count = 16

// Waking another core takes as long as this many entries do.
const fewest_on_a_page = 16

// The text of one batch, in order. Its memory is used again for a later one.
pub type Pages = List<List<u8>>

// Room that's never written takes no memory, whereas a page that grew would leave old copies about.
const page_room = 256 * 1024

pub type Printout {
  pub readonly count: Int = 0,
  pub readonly is_over: Bool = false,
  pub readonly shortlist: Shortlist?,
  first: Surface,
  second: Surface,
  search: AnySearch,
  limit: Int?,
  is_drawn: Bool,
}

// Nets are checked and counted even if they aren't drawn. With a shortlist, they're offered to
// that, and nothing is drawn until `report_best`.
pub fn Printout.new(
  pair: Pair,
  limit: Int?,
  is_drawn: Bool,
  take shortlist: Shortlist? = none,
) -> Printout {
  (first, second) = (Surface.new(pair.first), Surface.new(pair.second))
  Printout { search: AnySearch.new(first, second), first, second, limit, is_drawn, shortlist }
}

// Searches for a moment, and puts the entries for what's found in place of the pages' text.
pub fn Printout.fill(edit self, edit pages: Pages) {
  for edit page in pages { page.clear() }
  found = @search.next_batch() else {
    @is_over = true
    return
  }

  cutouts = found.first_items(if @limit is some(limit) { limit - @count } else { found.size })
  is_listed = @is_drawn and @shortlist is none
  on_a_page = max(cutouts.size.ceil_div(page_count), fewest_on_a_page)
  used = cutouts.size.ceil_div(on_a_page)
  pages.grow_to(used, [])
  pages[..used].parallel_each((index, edit page) => {
    // The pages' sizes are side by side in memory, where the cores would fight over them.
    var text = page.take()
    if is_listed { text.reserve_exact(page_room) }
    for i in index * on_a_page..min((index + 1) * on_a_page, cutouts.size) {
      net = Net.of(cutouts[i], @first, @second)
      if not is_listed { continue }
      if @count + i == 0 { add_legend(edit text) }
      add_entry(@count + i + 1, net, edit text)
    }

    page = text
  })

  if edit @shortlist is some(shortlist) {
    for cutout in cutouts { shortlist.offer(cutout) }
  }

  @count += cutouts.size
  @is_over = @is_at_limit()
}

// If so, there may be cutouts that weren't found.
pub fn Printout.is_at_limit(self) -> Bool { @limit == @count }

// Gives a line for each chosen cutout, with its entry if those are drawn. Large entries would take
// more memory than the search, so they're passed on one at a time.
pub fn Printout.report_best<E>(self, best: Shortlist, write: fn([u8]) fails E) {
  if best.chosen.is_empty() { write(@explain_none_chosen(best)) }
  for i, choice in best.chosen {
    var page = List<u8>()
    if @is_drawn and i == 0 { add_legend(edit page) }
    square = choice.fit.square
    slits = choice.cutout.slit_count.with_noun("slit", "slits")
    pinches = choice.pinch_count.with_noun("pinch", "pinches")
    sizes = "{finished_size(@first.box, square)} and {finished_size(@second.box, square)}"
    page.extend("Best {i + 1}: {square} mm squares, {slits}, {pinches}, boxes {sizes} mm\n")
    if @is_drawn { add_entry(choice.number, @net_of(choice), edit page) }

    write(page)
  }
}

fn Printout.explain_none_chosen(self, best: Shortlist) -> Text {
  verdict = if @is_at_limit() {
    "No cutout found so far fits the paper. Try a higher --limit.\n"
  } else {
    "No cutout fits the paper.\n"
  }

  // Without --square, a cutout that allowed any size would have been chosen.
  square = best.largest_allowed else return verdict
  page = "{best.paper.width}x{best.paper.height}"
  "{verdict}Those found allow squares of up to {square} mm on {page} mm paper.\n"
}

// Finding the folds again gives the same ones, so a choice needn't keep them.
pub fn Printout.net_of(self, choice: Choice) -> Net { Net.of(choice.cutout, @first, @second) }

fn add_legend(edit page: List<u8>) { page.extend("{drawing.legend}\n\n") }

fn add_entry(number: Int, net: Net, edit page: List<u8>) {
  page.extend("Cutout ")
  page.extend_number(number, 10)
  slits = net.cutout.slit_count
  if slits > 0 { page.extend(", with {slits.with_noun("slit", "slits")}") }
  page.push('\n')
  drawing.draw(net, edit page)
  page.push('\n')
}
