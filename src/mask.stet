// A set of small numbers, as the bits of n words. The search picks the narrowest that fits, so for
// most boxes each operation here is one instruction.

pub data Mask<n> { words: [u64; n] }

pub spec fn Mask.holds<n>(self, number: Int) -> Bool {
  0 <= number < 64 * n and has_bit(@words[number / 64], number % 64)
}

// Says whether the members are all the numbers up to some point.
pub spec fn Mask.has_no_gap<n>(self) -> Bool {
  every i in 0..64 * n {
    every j in 0..i { @holds(j) or not @holds(i) }
  }
}

inline fn Mask.of_words<n>(word: fn(Int) -> u64) -> Mask<n> {
  // Storing to an item would keep even a single word in a vector register.
  if n == 1 { return Mask { words: [word(0); n] } }
  var words = [u64(0); n]
  for i in 0..n { words[i] = word(i) }
  Mask { words }
}

pub inline fn Mask.empty<n>() -> Mask<n> {
  claim every i in 0..64 * n { not result.holds(i) }

  Mask { words: [u64(0); n] }
}

pub inline fn Mask.only<n>(bit: Int) -> Mask<n> {
  require 0 <= bit < 64 * n
  claim every i in 0..64 * n { result.holds(i) == (i == bit) }

  Mask<n>.of_words(i => u64(Int(n == 1 or bit >> 6 == i)) << (bit & 63))
}

// Returns the set of all the numbers from 0 up to, but not including, `end`.
pub inline fn Mask.below<n>(end: Int) -> Mask<n> {
  require 0 <= end <= 64 * n
  claim every i in 0..64 * n { result.holds(i) == (i < end) }

  Mask<n>.of_words(i => if end >= 64 * (i + 1) {
    ~u64(0)
  } else if end > 64 * i {
    (u64(1) << (end & 63)) - 1
  } else {
    0
  })
}

pub inline fn Mask.has<n>(self, bit: Int) -> Bool {
  require 0 <= bit < 64 * n
  claim result == @holds(bit)

  (@words[bit >> 6] >> (bit & 63)) & 1 == 1
}

pub inline fn Mask.is_empty<n>(self) -> Bool {
  claim result == every i in 0..64 * n { not @holds(i) }

  var bits: u64 = 0
  for i in 0..n { bits |= @words[i] }
  bits == 0
}

pub inline fn Mask.count<n>(self) -> Int {
  claim if @has_no_gap() {
    every i in 0..64 * n { @holds(i) == (i < result) }
  }

  var count = 0
  for i in 0..n {
    invariant 0 <= count <= 64 * i
    invariant if @has_no_gap() {
      every j in 0..64 * i { @holds(j) == (j < count) }
    }

    prove if @has_no_gap() {
      every j in 0..64 { has_bit(@words[i], j) == (j < @words[i].count_ones()) }
    } by {
      prove every j in 0..63 { has_bit(@words[i], j) or not has_bit(@words[i], j + 1) } by {
        prove @holds(64 * i + j) or not @holds(64 * i + j + 1)
      }

      ones_come_first(@words[i])
    }

    prove if @has_no_gap() and count < 64 * i { not has_bit(@words[i], 0) }
    count += @words[i].count_ones()
  }

  count
}

proof fn ones_come_first(word: u64) {
  require every j in 0..63 { has_bit(word, j) or not has_bit(word, j + 1) }
  claim every j in 0..64 { has_bit(word, j) == (j < word.count_ones()) } by bits
}

pub inline fn Mask.union<n>(self, other: Mask<n>) -> Mask<n> {
  claim every i in 0..64 * n { result.holds(i) == (@holds(i) or other.holds(i)) }

  Mask<n>.of_words(i => @words[i] | other.words[i])
}

pub inline fn Mask.common<n>(self, other: Mask<n>) -> Mask<n> {
  claim every i in 0..64 * n { result.holds(i) == (@holds(i) and other.holds(i)) }

  Mask<n>.of_words(i => @words[i] & other.words[i])
}

pub inline fn Mask.without<n>(self, other: Mask<n>) -> Mask<n> {
  claim every i in 0..64 * n { result.holds(i) == (@holds(i) and not other.holds(i)) }

  Mask<n>.of_words(i => @words[i] & ~other.words[i])
}

pub inline fn Mask.plus<n>(self, bit: Int) -> Mask<n> {
  claim every i in 0..64 * n { result.holds(i) == (@holds(i) or i == bit) }

  @union(Mask<n>.only(bit))
}

pub inline fn Mask.minus<n>(self, bit: Int) -> Mask<n> {
  claim every i in 0..64 * n { result.holds(i) == (@holds(i) and i != bit) }

  @without(Mask<n>.only(bit))
}

// Returns `yes` or `no`, without a branch.
pub inline fn select<n>(is_yes: Bool, yes: Mask<n>, no: Mask<n>) -> Mask<n> {
  claim result == if is_yes { yes } else { no }

  chosen = u64(0) -% u64(Int(is_yes))
  Mask<n>.of_words(i => (yes.words[i] & chosen) | (no.words[i] & ~chosen))
}

// Returns the smallest member, or 64 * n if there's none.
pub inline fn Mask.first<n>(self) -> Int {
  claim result == 64 * n or @holds(result)
  claim every i in 0..result { not @holds(i) }

  var first = 64 * (n - 1) + @words[n - 1].trailing_zeros()
  for i in reverse 0..n - 1 {
    invariant every number in 64 * i..first { not @holds(number) }

    if @words[i] != 0 { first = 64 * i + @words[i].trailing_zeros() }
  }

  first
}

// Returns the largest member, or -1 if there's none.
pub inline fn Mask.last<n>(self) -> Int {
  claim result == -1 or @holds(result)
  claim every i in result + 1..64 * n { not @holds(i) }

  var last = -1
  for i in 0..n {
    if @words[i] != 0 { last = 64 * i + 63 - @words[i].leading_zeros() }
  }

  last
}

// Removes and returns the largest member.
pub inline fn Mask.pop<n>(edit self) -> Int {
  claim (old self).holds(result)
  claim every i in 0..64 * n { @holds(i) == ((old self).holds(i) and i != result) }

  last = @last()
  self = @minus(last)
  last
}
