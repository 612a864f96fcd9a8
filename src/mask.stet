// A set of small numbers, as the bits of n words. The search picks the narrowest that fits, so for
// most boxes each operation here is one instruction.

pub data Mask<n> { words: [u64; n] }

inline fn Mask.of_words<n>(word: fn(Int) -> u64) -> Mask<n> {
  // Storing to an item would keep even a single word in a vector register.
  if n == 1 { return Mask { words: [word(0); n] } }
  var words = [u64(0); n]
  for i in 0..n { words[i] = word(i) }
  Mask { words }
}

pub inline fn Mask.empty<n>() -> Mask<n> { Mask { words: [u64(0); n] } }

pub inline fn Mask.only<n>(bit: Int) -> Mask<n> {
  require 0 <= bit < 64 * n

  Mask<n>.of_words(i => u64(Int(n == 1 or bit >> 6 == i)) << (bit & 63))
}

// Returns the set of all the numbers from 0 up to, but not including, `end`.
pub inline fn Mask.below<n>(end: Int) -> Mask<n> {
  require 0 <= end <= 64 * n

  Mask<n>.of_words(i => if end >= 64 * (i + 1) {
    ~u64(0)
  } else if end > 64 * i {
    (u64(1) << (end & 63)) - 1
  } else {
    0
  })
}

pub inline fn Mask.has<n>(self, bit: Int) -> Bool {
  require 0 <= bit < 64 * n

  (@words[bit >> 6] >> (bit & 63)) & 1 == 1
}

pub inline fn Mask.is_empty<n>(self) -> Bool {
  var bits: u64 = 0
  for i in 0..n { bits |= @words[i] }
  bits == 0
}

pub inline fn Mask.count<n>(self) -> Int {
  var count = 0
  for i in 0..n { count += @words[i].count_ones() }
  count
}

pub inline fn Mask.union<n>(self, other: Mask<n>) -> Mask<n> {
  Mask<n>.of_words(i => @words[i] | other.words[i])
}

pub inline fn Mask.common<n>(self, other: Mask<n>) -> Mask<n> {
  Mask<n>.of_words(i => @words[i] & other.words[i])
}

pub inline fn Mask.without<n>(self, other: Mask<n>) -> Mask<n> {
  Mask<n>.of_words(i => @words[i] & ~other.words[i])
}

pub inline fn Mask.plus<n>(self, bit: Int) -> Mask<n> { @union(Mask<n>.only(bit)) }

pub inline fn Mask.minus<n>(self, bit: Int) -> Mask<n> { @without(Mask<n>.only(bit)) }

// Returns `yes` or `no`, without a branch.
pub inline fn select<n>(is_yes: Bool, yes: Mask<n>, no: Mask<n>) -> Mask<n> {
  chosen = u64(0) -% u64(Int(is_yes))
  Mask<n>.of_words(i => (yes.words[i] & chosen) | (no.words[i] & ~chosen))
}

// Returns the smallest member, or 64 * n if there's none.
pub inline fn Mask.first<n>(self) -> Int {
  var first = 64 * (n - 1) + @words[n - 1].trailing_zeros()
  for i in reverse 0..n - 1 {
    if @words[i] != 0 { first = 64 * i + @words[i].trailing_zeros() }
  }

  first
}

// Returns the largest member, or -1 if there's none.
pub inline fn Mask.last<n>(self) -> Int {
  var last = -1
  for i in 0..n {
    if @words[i] != 0 { last = 64 * i + 63 - @words[i].leading_zeros() }
  }

  last
}

// Removes and returns the largest member.
pub inline fn Mask.pop<n>(edit self) -> Int {
  last = @last()
  self = @minus(last)
  last
}
