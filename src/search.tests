import ./plain { Boxes }
import ./samples { block, slit_net, surface_of }

fn all_found(take search: AnySearch) -> List<Cutout> {
  var cutouts = List<Cutout>()
  while search.next_batch() is some(batch) { cutouts.extend(batch) }
  cutouts
}

test "each cutout of the smallest pair comes once" {
  cutouts = all_found(AnySearch.new(surface_of("1x1x5"), surface_of("1x2x3")))
  expect Set.of(cutouts).size == cutouts.size
  expect cutouts.count(cutout => cutout.slit_count == 0) == 2263
  expect cutouts.size == 2294 and cutouts.has(slit_net())
}

test "many growers find what the plain search does, with the widest masks too" {
  box = surface_of("1x1x2")
  cutouts = Set.of(all_found(:large(Search<16, 33>.new(box, box))))
  expect cutouts == Boxes { thin: box, thick: box }.all_cutouts()
}

test "a repeat, or a cutout with a needless slit, isn't let through" {
  box = surface_of("1x1x2")
  var listed = Seen.new(box.area())
  expect admit(3, box, box, edit listed, i => block(i == 0)) == [block(false)]
  expect admit(1, box, box, edit listed, _ => block(false)).is_empty()
}

test "scouts change the order of a whole search, and nothing else" {
  search = Search<1, 2>.new(surface_of("1x2x3"), surface_of("1x1x5"))
  (in_order, scouted) =
    (all_found(:small(search)), all_found(:small(Search { ..search, has_scouts: true })))
  expect scouted != in_order
  expect scouted.size == in_order.size and Set.of(scouted) == Set.of(in_order)
}
