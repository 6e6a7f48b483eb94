// A set of small numbers. Unlike the library's BitSet it never grows, and it shows its words, so
// that a mask can be tested against one directly.

pub type Bits { pub readonly words: List<u64> }

// Returns an empty set with room for the numbers below `size`.
pub fn Bits.new(size: Size) -> Bits { Bits { words: List.filled(size.ceil_div(64), u64(0)) } }

pub inline fn Bits.has(self, n: Size) -> Bool { @words[n >> 6] & bit(n) != 0 }

pub inline fn Bits.add(edit self, n: Size) { @words[n >> 6] |= bit(n) }

pub fn Bits.clear(edit self) { @words.fill(0) }

// Returns the words of a set that has only those members that are below `size`.
pub fn Bits.words_below(self, size: Size) -> List<u64> {
  var words = copy @words[..size / 64]
  if size % 64 != 0 { words.push(@words[size / 64] & (bit(size) - 1)) }
  words
}

inline fn bit(n: Size) -> u64 { u64(1) << (n & 63) }
