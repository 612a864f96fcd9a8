// A set of cutouts or of coverings, each kept exactly, as half a byte of joints for each square.
import ./cutout { Cutout }

// Keys are stored in blocks, so that none is ever moved and little room is spare.
const keys_in_a_block = 1024

pub type Seen {
  key_size: Size,
  count: Size = 0,
  blocks: List<List<u8>> = [],
  // A hash table with open addressing. A slot is 0, or a key's number plus 1.
  slots: List<u32>,
}

// A key is read eight bytes at a time, so it's at least that long.
pub fn key_size(area: Size) -> Size { max(area.ceil_div(2), 8) }

pub fn write_key(cutout: Cutout, edit key: [u8]) {
  require cutout.is_one_piece

  pack(cutout.spots.size, i => cutout.spots[i].joints, edit key)
}

pub inline fn pack(area: Size, joints_at: fn(Int) -> u8, edit key: [u8]) {
  require key.size == key_size(area)

  for i in 0..area / 2 { key[i] = joints_at(2 * i) | (joints_at(2 * i + 1) << 4) }
  key[area / 2..].fill(0)
  if area % 2 == 1 { key[area / 2] = joints_at(area - 1) }
}

pub fn Seen.new(area: Size) -> Seen {
  Seen { key_size: key_size(area), slots: List.filled(256, 0) }
}

// Returns whether the key is new.
pub fn Seen.add(edit self, key: [u8]) -> Bool {
  require key.size == @key_size

  var slot = @home_of(key)
  while @slots[slot] != 0 {
    if @key(Int(@slots[slot]) - 1) == key { return false }
    slot = (slot + 1) & (@slots.size - 1)
  }

  if @count % keys_in_a_block == 0 {
    @blocks.push([])
    @blocks[@count / keys_in_a_block].reserve_exact(keys_in_a_block * @key_size)
  }

  @blocks[@count / keys_in_a_block].extend(key)
  @count += 1
  @slots[slot] = u32(@count)
  if 2 * @count > @slots.size { @grow() }
  true
}

fn Seen.grow(edit self) {
  @slots = List.filled(2 * @slots.size, 0)
  for number in 0..@count {
    var slot = @home_of(@key(number))
    while @slots[slot] != 0 { slot = (slot + 1) & (@slots.size - 1) }
    @slots[slot] = u32(number + 1)
  }
}

inline fn Seen.key(self, number: Int) -> [u8] {
  start = number % keys_in_a_block * @key_size
  @blocks[number / keys_in_a_block][start..start + @key_size]
}

inline fn Seen.home_of(self, key: [u8]) -> Int {
  var hash = key.load_le64(key.size - 8)
  for at in 0..key.size - 8 by 8 { hash = mix(hash) ^ key.load_le64(at) }
  Int(mix(hash).mul_high(u64(@slots.size)))
}

inline fn mix(bits: u64) -> u64 { (bits ^ (bits >> 29)) *% 0x9e37_79b9_7f4a_7c15 }
