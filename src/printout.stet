// Turns cutouts into checked nets, and those into numbered entries of text, on all cores.
import ./cutout { Cutout }
import ./drawing
import ./net { Net }
import ./surface { Surface }

const page_count = 16

// Waking another core takes as long as this many entries do.
const fewest_on_a_page = 16

pub type Printout {
  pub readonly count: Int = 0,
  // The text of the latest cutouts, in order. The pages' memory is used again each time.
  pub readonly pages: List<List<u8>> = [],
  is_drawn: Bool,
}

// Nets are checked and counted even if they aren't drawn.
pub fn Printout.new(is_drawn: Bool) -> Printout { Printout { is_drawn } }

pub fn Printout.replace_pages(edit self, cutouts: [Cutout], first: Surface, second: Surface) {
  on_a_page = max(cutouts.size.ceil_div(page_count), fewest_on_a_page)
  used = cutouts.size.ceil_div(on_a_page)
  @pages.grow_to(used, [])
  for edit page in @pages { page.clear() }
  @pages[..used].parallel_each((index, edit page) => {
    for i in index * on_a_page..min((index + 1) * on_a_page, cutouts.size) {
      net = Net.of(cutouts[i], first, second)
      if @is_drawn { add_entry(@count + i + 1, net, edit page) }
    }
  })

  @count += cutouts.size
}

fn add_entry(number: Int, net: Net, edit page: List<u8>) {
  if number == 1 { page.extend("{drawing.legend}\n\n") }
  page.extend("Cutout ")
  page.extend_number(number, 10)
  slits = net.cutout.slit_count
  if slits > 0 { page.extend(", with {slits.with_noun("slit", "slits")}") }
  page.push('\n')
  drawing.draw(net, edit page)
  page.push('\n')
}
