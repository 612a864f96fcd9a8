// Turns a search's cutouts into checked nets, and those into numbered entries, on all cores.
import ./box { Pair }
import ./drawing
import ./net { Net }
import ./search { AnySearch }
import ./surface { Surface }

const page_count = 16

// Waking another core takes as long as this many entries do.
const fewest_on_a_page = 16

// The text of one batch, in order. Its memory is used again for a later one.
pub type Pages = List<List<u8>>

// Room that's never written takes no memory, whereas a page that grew would leave old copies about.
const page_room = 256 * 1024

pub type Printout {
  pub readonly count: Int = 0,
  pub readonly is_over: Bool = false,
  first: Surface,
  second: Surface,
  search: AnySearch,
  limit: Int?,
  is_drawn: Bool,
}

// Nets are checked and counted even if they aren't drawn.
pub fn Printout.new(pair: Pair, limit: Int?, is_drawn: Bool) -> Printout {
  (first, second) = (Surface.new(pair.first), Surface.new(pair.second))
  Printout { search: AnySearch.new(first, second), first, second, limit, is_drawn }
}

// Searches for a moment, and puts the entries for what's found in place of the pages' text.
pub fn Printout.fill(edit self, edit pages: Pages) {
  for edit page in pages { page.clear() }
  found = @search.next_batch() else {
    @is_over = true
    return
  }

  cutouts = found.first_items(if @limit is some(limit) { limit - @count } else { found.size })
  on_a_page = max(cutouts.size.ceil_div(page_count), fewest_on_a_page)
  used = cutouts.size.ceil_div(on_a_page)
  pages.grow_to(used, [])
  pages[..used].parallel_each((index, edit page) => {
    // The pages' sizes are side by side in memory, where the cores would fight over them.
    var text = page.take()
    if @is_drawn { text.reserve_exact(page_room) }
    for i in index * on_a_page..min((index + 1) * on_a_page, cutouts.size) {
      net = Net.of(cutouts[i], @first, @second)
      if @is_drawn { add_entry(@count + i + 1, net, edit text) }
    }

    page = text
  })

  @count += cutouts.size
  @is_over = @limit == @count
}

fn add_entry(number: Int, net: Net, edit page: List<u8>) {
  if number == 1 { page.extend("{drawing.legend}\n\n") }
  page.extend("Cutout ")
  page.extend_number(number, 10)
  slits = net.cutout.slit_count
  if slits > 0 { page.extend(", with {slits.with_noun("slit", "slits")}") }
  page.push('\n')
  drawing.draw(net, edit page)
  page.push('\n')
}
