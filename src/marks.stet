// The referee's set of rooms or chests. It shares no code with the search's sets, and is proved.

pub type Marks { words: List<u64> }

// Returns an empty set with room for the numbers below `size`.
pub fn Marks.new(size: Size) -> Marks {
  claim every n: Int { not result.holds(n) }

  Marks { words: List.filled(size.ceil_div(64), 0) }
}

pub spec fn Marks.holds(self, n: Int) -> Bool {
  opaque

  0 <= n < 64 * @words.size and is_set(@words[n / 64], n % 64)
}

pub inline fn Marks.has(self, n: Size) -> Bool {
  claim result == @holds(n)

  is_set(@words[n / 64], n % 64)
}

pub inline fn Marks.add(edit self, n: Size) {
  claim every other: Int { @holds(other) == (other == n or (old self).holds(other)) }

  @words[n / 64] = with_bit(@words[n / 64], n % 64)
}

type Bit = Int where 0 <= it < 64

inline fn is_set(word: u64, bit: Bit) -> Bool { (word >> bit) & 1 == 1 }

inline fn with_bit(word: u64, bit: Bit) -> u64 {
  claim every other in 0..64 {
    is_set(result, other) == (other == bit or is_set(word, other))
  }

  word | (u64(1) << bit)
}
