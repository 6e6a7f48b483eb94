// A set of small numbers. Unlike the library's BitSet it never grows, and it shows its words, so
// that a mask can be tested against one directly.

pub type Bits { pub readonly words: List<u64> }

// Returns an empty set with room for the numbers below `size`.
pub fn Bits.new(size: Size) -> Bits { Bits { words: List.filled(size.ceil_div(64), u64(0)) } }

pub inline fn Bits.has(self, n: Size) -> Bool { @words[n >> 6] & bit(n) != 0 }

pub inline fn Bits.add(edit self, n: Size) { @words[n >> 6] |= bit(n) }

pub inline fn Bits.remove(edit self, n: Size) { @words[n >> 6] &= ~bit(n) }

pub fn Bits.clear(edit self) { @words.fill(0) }

pub fn Bits.count(self) -> Size { @words.sum(word => word.count_ones()) }

// Makes this the members that two sets share. Either of them may have more room than this one.
pub fn Bits.set_to_shared(edit self, left: Bits, right: Bits) {
  for at in 0..@words.size { @words[at] = left.words[at] & right.words[at] }
}

// Returns the member that has `rank` smaller ones.
pub fn Bits.member_at(self, rank: Size) -> Size {
  var to_skip = rank
  for at, word in @words {
    if to_skip < word.count_ones() {
      var rest = word
      for _ in 0..to_skip { rest &= rest - 1 }
      return 64 * at + rest.trailing_zeros()
    }

    to_skip -= word.count_ones()
  }

  panic("the rank is less than the count")
}

pub inline fn Bits.each(self, visit: fn(Size)) {
  for at, word in @words {
    var rest = word
    while rest != 0 {
      visit(64 * at + rest.trailing_zeros())
      rest &= rest - 1
    }
  }
}

// Returns the words of a set that has only those members that are below `size`.
pub fn Bits.words_below(self, size: Size) -> List<u64> {
  var words = copy @words[..size / 64]
  if size % 64 != 0 { words.push(@words[size / 64] & (bit(size) - 1)) }
  words
}

inline fn bit(n: Size) -> u64 { u64(1) << (n & 63) }
