import ./box { Cuboid, Pair }

test "a printout stops at its limit, with its entries numbered in order across pages and batches" {
  pair = Pair.of(Cuboid.of(1, 1, 8), Cuboid.of(1, 2, 5))
  var listing = Listing.new(pair, 200), pages: Pages = [], text = ""
  while not listing.is_over {
    draw_next_batch(edit listing, edit pages)
    text.add(pages.flatten().into_text_lossy())
  }

  headings =
    text.lines().filter(line => line.starts_with("Cutout ")).map(line => "{line.cut(',').0}")
  expect listing.count == 200 and headings == List.filled_by(200, i => "Cutout {i + 1}")
}
