// Why the hash table never loses a key, and never makes one up.
part of seen

spec fn is_power_of_two(count: Int) -> Bool {
  any power in 0..57 { count == 1 << power }
}

spec fn are_stored(keys: [List<u8>], blocks: [List<u8>], size: Int) -> Bool {
  blocks.size == keys.size.ceil_div(keys_in_a_block)
    and (keys.size % keys_in_a_block == 0
      or blocks[keys.size / keys_in_a_block].size == keys.size % keys_in_a_block * size)
    and every number, key in keys {
      (block, start) = (blocks[number / keys_in_a_block], number % keys_in_a_block * size)
      key.size == size
        and 0 <= start
        and start + size <= block.size
        and block[start..start + size] == key
    }
}

// Going on from `home`, and around the end of the table, `other` comes before `slot`.
spec fn is_on_the_way(home: Int, other: Int, slot: Int) -> Bool {
  if home <= slot { home <= other < slot } else { other >= home or other < slot }
}

spec fn is_full_between(slots: [u32], key: [u8], slot: Int) -> Bool {
  8 <= key.size <= 1 << 48 and slots.size <= 1 << 48 and every other in 0..slots.size {
    if is_on_the_way(home_of(key, slots.size), other, slot) { slots[other] != 0 }
  }
}

// Just the first `count` keys have slots, and no empty slot lies between a key's home and its own.
spec fn can_find_all(keys: [List<u8>], count: Int, slots: [u32]) -> Bool {
  count <= keys.size
    and (every number in 0..count {
      any slot in 0..slots.size { Int(slots[slot]) == number + 1 }
    })
    and every slot in 0..slots.size {
      number = Int(slots[slot]) - 1
      number < 0 or number < count and is_full_between(slots, keys[number], slot)
    }
}

proof fn can_find_one_more(keys: [List<u8>], count: Int, slots: [u32], slot: Int) {
  require 0 <= count < keys.size, 0 <= slot < slots.size, slots[slot] == 0
  require can_find_all(keys, count, slots), is_full_between(slots, keys[count], slot)
  claim if count < u32.max_value() {
    can_find_all(keys, count + 1, slots.with_item_at(slot, u32(count + 1)))
  }
}

// A key isn't in the table if it isn't on the way from its home to an empty slot.
proof fn is_missing(keys: [List<u8>], slots: [u32], key: [u8], slot: Int) {
  require can_find_all(keys, keys.size, slots), 0 <= slot < slots.size, slots[slot] == 0
  require is_full_between(slots, key, slot)
  require every other in 0..slots.size {
    if is_on_the_way(home_of(key, slots.size), other, slot) { keys[Int(slots[other]) - 1] != key }
  }

  claim not keys.has(key)
}
