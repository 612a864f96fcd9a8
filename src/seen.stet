// A set of cutouts or of coverings, each kept exactly, as half a byte of joints for each square.
part proofs/seen

import ./cutout { Cutout }

// Keys are stored in blocks, so that none is ever moved and little room is spare.
const keys_in_a_block = 1024

pub type Seen {
  key_size: Size,
  count: Size = 0,
  blocks: List<List<u8>> = [],
  // A hash table with open addressing. A slot is 0, or a key's number plus 1.
  slots: List<u32>,
  // Every key that's been added, for the claims.
  pub readonly keys: ProofOnly<List<List<u8>>> = proof_only([]),
}
  claim @keys.all_distinct(key => key)
  claim @key_size >= 8 and @keys.size == @count and is_power_of_two(@slots.size)
  claim are_stored(@keys, @blocks, @key_size)
  claim can_find_all(@keys, @count, @slots)

// A key is read eight bytes at a time, so it's at least that long.
pub fn key_size(area: Size) -> Size { max(area.ceil_div(2), 8) }

// Says whether a key is just the joints of so many squares, half a byte each, and then zeros.
pub spec fn has_joints(key: [u8], joints: [u8]) -> Bool {
  joints.size <= 2 * key.size and every i in 0..2 * key.size {
    (if i % 2 == 0 { key[i / 2] % 16 } else { key[i / 2] / 16 }) == (joints.get(i) else 0)
  }
}

pub fn write_key(cutout: Cutout, edit key: [u8]) {
  require cutout.is_one_piece
  claim has_joints(key, cutout.spots.map(spot => spot.joints))

  pack(cutout.spots.size, i => cutout.spots[i].joints, edit key)
}

pub inline fn pack(area: Size, joints_at: fn(Int) -> u8, edit key: [u8]) {
  require key.size == key_size(area)
  claim if every i in 0..area { joints_at(i) < 16 } {
    has_joints(key, range_list(0, area).map(i => joints_at(i)))
  }

  for i in 0..area / 2 { key[i] = joints_at(2 * i) | (joints_at(2 * i + 1) << 4) }
  key[area / 2..].fill(0)
  if area % 2 == 1 { key[area / 2] = joints_at(area - 1) }
}

// So a key forgets no joint, and keeps nothing of the key that was written there before.
pub proof fn keys_match_just_if_joints_do(key: [u8], joints: [u8], other_key: [u8], others: [u8]) {
  require has_joints(key, joints), has_joints(other_key, others)
  require key.size == other_key.size, joints.size == others.size
  claim (key == other_key) == (joints == others)

  if joints == others {
    prove every i in 0..key.size { key[i] == other_key[i] } by {
      prove key[2 * i / 2] % 16 == other_key[2 * i / 2] % 16
      prove key[(2 * i + 1) / 2] / 16 == other_key[(2 * i + 1) / 2] / 16
    }
  }
}

pub fn Seen.new(area: Size) -> Seen {
  claim result.keys.is_empty()

  Seen { key_size: key_size(area), slots: List.filled(256, 0) }
}

// Returns whether the key is new.
pub fn Seen.add(edit self, key: [u8]) -> Bool {
  require key.size == @key_size
  claim result == not (old @keys).has(key)
  claim @keys == if result { old @keys + [key] } else { old @keys }

  var slot = home_of(key, @slots.size)
  while @slots[slot] != 0 {
    // Every slot that's been passed holds some other key.
    invariant every other in 0..@slots.size {
      if is_on_the_way(home_of(key, @slots.size), other, slot) {
        @slots[other] != 0 and @keys[Int(@slots[other]) - 1] != key
      }
    }

    if key_at(@blocks, @key_size, Int(@slots[slot]) - 1) == key { return false }
    slot = after(slot, @slots.size)
  }

  proof is_missing(@keys, @slots, key, slot)
  store(key, @count, edit @blocks, proof_only(@keys))
  @keys = proof_only(@keys + [key])
  @count += 1
  @slots[slot] = u32(@count)
  if 2 * @count > @slots.size { @grow() }
  true
}

fn Seen.grow(edit self) {
  claim @keys == old @keys

  @slots = List.filled(2 * @slots.size, 0)
  for number in 0..@count {
    // The keys go back in order, and each can be found once it's in.
    invariant is_power_of_two(@slots.size) and can_find_all(@keys, number, @slots)

    var slot = home_of(key_at(@blocks, @key_size, number), @slots.size)
    while @slots[slot] != 0 { slot = after(slot, @slots.size) }

    proof can_find_one_more(@keys, number, @slots, slot)
    @slots[slot] = u32(number + 1)
  }
}

inline fn store(
  key: [u8],
  number: Size,
  edit blocks: List<List<u8>>,
  keys: ProofOnly<List<List<u8>>>,
) {
  proved require number == keys.size and are_stored(keys, blocks, key.size)
  claim are_stored(keys + [key], blocks, key.size)

  if number % keys_in_a_block == 0 {
    blocks.push([])
    blocks[number / keys_in_a_block].reserve_exact(keys_in_a_block * key.size)
  }

  blocks[number / keys_in_a_block].extend(key)
}

inline fn key_at(blocks: [List<u8>], size: Size, number: Int) -> [u8] {
  start = number % keys_in_a_block * size
  blocks[number / keys_in_a_block][start..start + size]
}

inline fn home_of(key: [u8], slot_count: Size) -> Int {
  require key.size >= 8
  claim never panics

  var hash = key.load_le64(key.size - 8)
  for at in 0..key.size - 8 by 8 { hash = mix(hash) ^ key.load_le64(at) }
  Int(mix(hash).mul_high(u64(slot_count)))
}

inline fn after(slot: Int, slot_count: Size) -> Int {
  proved require is_power_of_two(slot_count) and 0 <= slot < slot_count
  claim result == if slot + 1 == slot_count { 0 } else { slot + 1 }

  (slot + 1) & (slot_count - 1)
}

inline fn mix(bits: u64) -> u64 { (bits ^ (bits >> 29)) *% 0x9e37_79b9_7f4a_7c15 }
