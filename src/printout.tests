import ./box { Cuboid }

test "a printout stops at its limit, with its entries numbered in order across pages and batches" {
  pair = Pair.of(Cuboid.of(1, 1, 8), Cuboid.of(1, 2, 5))
  var printout = Printout.new(pair, 200, is_drawn: true), pages: Pages = [], text = ""
  while not printout.is_over {
    printout.fill(edit pages)
    text.add(pages.flatten().into_text_lossy())
  }

  headings =
    text.lines().filter(line => line.starts_with("Cutout ")).map(line => "{line.cut(',').0}")
  expect printout.count == 200 and headings == List.filled_by(200, i => "Cutout {i + 1}")
}
