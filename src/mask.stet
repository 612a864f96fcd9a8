// A set of small numbers, as the bits of n words. The search picks the narrowest that fits, so for
// most boxes each operation here is one instruction.

pub data Mask<n> { words: [u64; n] }

pub inline fn Mask.empty<n>() -> Mask<n> { Mask { words: [u64(0); n] } }

pub inline fn Mask.only<n>(bit: Int) -> Mask<n> {
  require 0 <= bit < 64 * n

  var words = [u64(0); n]
  for i in 0..n { words[i] = u64(Int(bit >> 6 == i)) << (bit & 63) }
  Mask { words }
}

// Returns the set of all the numbers from 0 up to, but not including, `end`.
pub fn Mask.below<n>(end: Int) -> Mask<n> {
  var mask = Mask<n>.empty()
  for bit in 0..end { mask = mask.union(Mask<n>.only(bit)) }
  mask
}

pub inline fn Mask.has<n>(self, bit: Int) -> Bool {
  require 0 <= bit < 64 * n

  (@words[bit >> 6] >> (bit & 63)) & 1 == 1
}

pub inline fn Mask.is_empty<n>(self) -> Bool {
  var bits: u64 = 0
  for i in 0..n { bits |= @words[i] }
  bits == 0
}

pub inline fn Mask.count<n>(self) -> Int {
  var count = 0
  for i in 0..n { count += @words[i].count_ones() }
  count
}

pub inline fn Mask.union<n>(self, other: Mask<n>) -> Mask<n> {
  var words = @words
  for i in 0..n { words[i] |= other.words[i] }
  Mask { words }
}

pub inline fn Mask.common<n>(self, other: Mask<n>) -> Mask<n> {
  var words = @words
  for i in 0..n { words[i] &= other.words[i] }
  Mask { words }
}

pub inline fn Mask.without<n>(self, other: Mask<n>) -> Mask<n> {
  var words = @words
  for i in 0..n { words[i] &= ~other.words[i] }
  Mask { words }
}

// Returns the largest member, or -1 if there's none.
pub inline fn Mask.last<n>(self) -> Int {
  var last = -1
  for i in 0..n {
    if @words[i] != 0 { last = 64 * i + 63 - @words[i].leading_zeros() }
  }

  last
}

// Removes and returns the largest member.
pub inline fn Mask.pop<n>(edit self) -> Int {
  last = @last()
  self = @without(Mask<n>.only(last))
  last
}
