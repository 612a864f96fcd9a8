import random
import ./samples { any_net, surface_of }

test "two cutouts have one key only if they're equal" {
  surface = surface_of(each("1x1x1", "1x1x2", "1x2x3"))
  var seen = Seen.new(surface.area()), model = Set<Cutout>()
  var key = List.filled(key_size(surface.area()), u8(0))
  for seed in 0..400 {
    cutout = any_net(surface, u64(seed))
    write_key(cutout, edit key)
    expect seen.add(key) == model.add(cutout)
  }
}

test "it acts as the built-in Set does, as it grows through several blocks" {
  area = each(16, 18, 34, 70)
  var rng = random.new(area), seen = Seen.new(area), model = Set<List<u8>>()
  for _ in 0..5000 {
    var key = List.filled(key_size(area), u8(0))
    key[rng.below(key.size)] = u8(rng.below(256))
    expect seen.add(key) == model.add(key)
  }
}
