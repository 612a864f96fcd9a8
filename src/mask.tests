fn mask_of(bits: [u8]) -> Mask<4> {
  var mask = Mask<4>.empty()
  for bit in bits { mask = mask.union(Mask<4>.only(bit)) }
  mask
}

fn members(mask: Mask<4>) -> Set<u8> {
  Set.of(List.filled_by(256, bit => u8(bit)).filter(bit => mask.has(bit)))
}

test "a mask acts as the built-in Set does" (some_bits: List<u8>, other_bits: List<u8>) {
  (a, b) = (mask_of(some_bits), mask_of(other_bits))
  (set_a, set_b) = (Set.of(some_bits), Set.of(other_bits))
  expect members(a) == set_a
  expect a.count() == set_a.size and a.is_empty() == some_bits.is_empty()
  expect members(a.union(b)) == set_a.union(set_b)
  expect members(a.common(b)) == set_a.intersection(set_b)
  expect members(a.without(b)) == set_a.difference(set_b)
  expect select(true, a, b) == a and select(false, a, b) == b
  if some_bits.min() is some(least) { expect a.first() == Int(least) }
}

test "members are popped from the largest down" (bits: List<u8>) {
  var mask = mask_of(bits)
  for bit in reverse Set.of(bits).keys().sorted() { expect mask.pop() == Int(bit) }
  expect mask.is_empty()
}

test "a run of bits can end at a word's edge" {
  end = each(0, 1, 63, 64, 65, 256)
  expect Mask<4>.below(end).count() == end and Mask<4>.below(end).last() == end - 1
}
