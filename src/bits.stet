// Sets of small numbers, which never grow. Code that's written for any Bits is built once for each
// kind, so it keeps an ordinary world's sets in registers, and still works on a world of any size.

pub trait Bits: Owned + Copy + Key {
  // A set that's made ahead of time, to be added to others.
  type Mask: Owned + Copy

  // A fixed set is small enough that going through all of its words is cheaper than a branch.
  const is_fixed: Bool

  // Returns an empty set with room for the numbers below `size`.
  empty(size: Size) -> Self
  word_count(self) -> Size
  word(self, at: Size) -> u64
  set_word(edit self, at: Size, word: u64)

  empty_mask() -> Self.Mask
  add_to_mask(edit mask: Self.Mask, n: Size)
  remove_from_mask(edit mask: Self.Mask, n: Size)
  add_mask(edit self, mask: Self.Mask)
  remove_mask(edit self, mask: Self.Mask)
  count_in(self, mask: Self.Mask) -> Size
}

// What a fixed set is kept in. The compiler puts a u64 or a Pair in ordinary registers, which are
// quicker to search for a bit, and a Row in vectors.
pub trait Words: Plain + Key {
  const size: Size
  zeros() -> Self
  at(self, index: Size) -> u64
  put(edit self, index: Size, word: u64)
}

pub data Pair { low: u64, high: u64 }
pub data Row<n> { words: [u64; n] }

pub u64 is Words {
  size = 1
  fn zeros() -> u64 { 0 }
  fn at(self, _index: Size) -> u64 { self }
  fn put(edit self, _index: Size, word: u64) { self = word }
}

pub Pair is Words {
  size = 2
  fn zeros() -> Pair { Pair { low: 0, high: 0 } }

  fn at(self, index: Size) -> u64 {
    if index == 0 { @low } else { @high }
  }

  fn put(edit self, index: Size, word: u64) {
    @low = if index == 0 { word } else { @low }
    @high = if index == 0 { @high } else { word }
  }
}

pub Row<n> is Words {
  size = n
  fn zeros() -> Self { Row { words: [0; n] } }
  fn at(self, index: Size) -> u64 { @words[index] }
  fn put(edit self, index: Size, word: u64) { @words[index] = word }
}

// This has room for 64 numbers in each of its words.
pub data Fixed<W: Words> { words: W }

pub Fixed<W> is Bits {
  Mask = Fixed<W>
  is_fixed = true

  fn empty(size: Size) -> Self {
    if size > 64 * W.size { panic("a world is only given sets that have room for it") }
    Fixed { words: W.zeros() }
  }

  fn word_count(self) -> Size { W.size }

  fn word(self, at: Size) -> u64 { @words.at(at) }

  fn set_word(edit self, at: Size, word: u64) { @words.put(at, word) }

  fn empty_mask() -> Self { Fixed { words: W.zeros() } }

  fn add_to_mask(edit mask: Self, n: Size) { mask.add(n) }

  fn remove_from_mask(edit mask: Self, n: Size) { mask.remove(n) }

  fn add_mask(edit self, mask: Self) { @add_all(mask) }

  fn remove_mask(edit self, mask: Self) {
    for at in 0..W.size { @set_word(at, @word(at) & ~mask.word(at)) }
  }

  fn count_in(self, mask: Self) -> Size { @within(mask).count() }
}

pub type Bits64 = Fixed<u64>
pub type Bits128 = Fixed<Pair>
pub type Bits512 = Fixed<Row<8>>
pub type Bits1536 = Fixed<Row<24>>

// This has room for any number. Its masks leave out their empty words, or a large world's would
// take memory and time by the square of its size.
pub data Wide { words: List<u64> }
pub data MaskWord { at: Size, bits: u64 }

pub Wide is Bits {
  Mask = List<MaskWord>
  is_fixed = false

  fn empty(size: Size) -> Self { Wide { words: List.filled(size.ceil_div(64), 0) } }

  fn word_count(self) -> Size { @words.size }

  fn word(self, at: Size) -> u64 { @words[at] }

  fn set_word(edit self, at: Size, word: u64) { @words[at] = word }

  fn empty_mask() -> List<MaskWord> { [] }

  fn add_to_mask(edit mask: List<MaskWord>, n: Size) {
    if mask.find_last_where(word => word.at == n >> 6) is some(place) {
      mask[place].bits |= bit(n)
    } else {
      mask.push(MaskWord { at: n >> 6, bits: bit(n) })
    }
  }

  fn remove_from_mask(edit mask: List<MaskWord>, n: Size) {
    for edit word in mask {
      if word.at == n >> 6 { word.bits &= ~bit(n) }
    }
  }

  fn add_mask(edit self, mask: List<MaskWord>) {
    for word in mask { @words[word.at] |= word.bits }
  }

  fn remove_mask(edit self, mask: List<MaskWord>) {
    for word in mask { @words[word.at] &= ~word.bits }
  }

  fn count_in(self, mask: List<MaskWord>) -> Size {
    mask.sum(word => (@words[word.at] & word.bits).count_ones())
  }
}

pub inline fn Bits.has(self, n: Size) -> Bool { @word(n >> 6) & bit(n) != 0 }

pub inline fn Bits.add(edit self, n: Size) {
  if not Self.is_fixed { return @set_word(n >> 6, @word(n >> 6) | bit(n)) }

  // Storing just one word would hold up the next load of them all.
  for at in 0..@word_count() {
    @set_word(at, @word(at) | if at == n >> 6 { bit(n) } else { 0 })
  }
}

pub inline fn Bits.remove(edit self, n: Size) { @set_word(n >> 6, @word(n >> 6) & ~bit(n)) }

pub inline fn Bits.clear(edit self) {
  for at in 0..@word_count() { @set_word(at, 0) }
}

pub inline fn Bits.set_to(edit self, other: Self) {
  for at in 0..@word_count() { @set_word(at, other.word(at)) }
}

pub inline fn Bits.add_all(edit self, other: Self) {
  for at in 0..@word_count() { @set_word(at, @word(at) | other.word(at)) }
}

// Returns the members that the other set has too.
pub inline fn Bits.within(take self, other: Self) -> Self {
  var shared = take self
  for at in 0..shared.word_count() { shared.set_word(at, shared.word(at) & other.word(at)) }
  shared
}

pub inline fn Bits.without(take self, other: Self) -> Self {
  var rest = take self
  for at in 0..rest.word_count() { rest.set_word(at, rest.word(at) & ~other.word(at)) }
  rest
}

pub inline fn Bits.is_empty(self) -> Bool {
  var any_word: u64 = 0
  for at in 0..@word_count() { any_word |= @word(at) }
  any_word == 0
}

// This is `==`, in a form that the compiler can build for every processor.
pub inline fn Bits.has_same_members(self, other: Self) -> Bool {
  var differences: u64 = 0
  for at in 0..@word_count() { differences |= @word(at) ^ other.word(at) }
  differences == 0
}

pub inline fn Bits.count(self) -> Size {
  var count = 0
  for at in 0..@word_count() { count += @word(at).count_ones() }
  count
}

// Returns the member that has `rank` smaller ones. The rank is random, so this doesn't branch on
// it.
pub inline fn Bits.member_at(self, rank: Size) -> Size {
  var word = 0, before = 0, so_far = 0
  for at in 0..@word_count() - 1 {
    so_far += @word(at).count_ones()
    word += Int(so_far <= rank)
    before = if so_far <= rank { so_far } else { before }
  }

  64 * word + bit_at(@word(word), rank - before)
}

inline fn bit_at(word: u64, rank: Int) -> Size {
  var start = 0, to_skip = rank
  for step in 0..3 {
    width = 32 >> step
    in_lower = ((word >> start) & (bit(width) - 1)).count_ones()
    is_in_upper = in_lower <= to_skip
    start += if is_in_upper { width } else { 0 }
    to_skip -= if is_in_upper { in_lower } else { 0 }
  }

  start + bits_by_rank[u8.wrap(word >> start)][to_skip]
}

// This has the positions of the bits in each byte.
const bits_by_rank: [[u8; 8]; 256] = rank_bytes()

fn rank_bytes() -> [[u8; 8]; 256] {
  var table = [[u8(0); 8]; 256]
  for byte in 0..256 {
    var count = 0
    each_bit(u64(byte), n => {
      table[byte][count] = u8(n)
      count += 1
    })
  }

  table
}

pub inline fn Bits.first_where(self, is_wanted: fn(Size) -> Bool) -> Size? {
  for at in 0..@word_count() {
    var rest = @word(at)
    while rest != 0 {
      n = 64 * at + rest.trailing_zeros()
      if is_wanted(n) { return n }
      rest &= rest - 1
    }
  }

  none
}

pub inline fn Bits.last(self) -> Size? {
  for at in reverse 0..@word_count() {
    if @word(at) != 0 { return 64 * at + @word(at).bit_width() - 1 }
  }

  none
}

// Visits the members in order. For a fixed set that's one loop, as a loop for each word would end
// where the processor can't predict.
pub inline fn Bits.each(self, visit: fn(Size)) {
  if not Self.is_fixed {
    for at in 0..@word_count() { each_bit(@word(at), n => visit(64 * at + n)) }
    return
  }

  if @word_count() == 1 { return each_bit(@word(0), visit) }

  var rest = copy self, words_left: u64 = 0
  for at in 0..@word_count() {
    words_left |= if @word(at) != 0 { bit(at) } else { 0 }
  }

  while words_left != 0 {
    at = words_left.trailing_zeros()
    word = rest.word(at)
    later = word & (word -% 1)
    rest.set_word(at, later)
    words_left = if later == 0 { words_left & (words_left - 1) } else { words_left }
    visit(64 * at + word.trailing_zeros())
  }
}

inline fn each_bit(word: u64, visit: fn(Size)) {
  var rest = word
  while rest != 0 {
    visit(rest.trailing_zeros())
    rest &= rest - 1
  }
}

// Mixes this set into a hash, whose top bits are the best.
pub inline fn Bits.hash(self, start: u64 = 0) -> u64 {
  var hash = start
  for at in 0..@word_count() {
    hash = (hash.rotate_left(29) ^ @word(at)) *% 0x9e37_79b9_7f4a_7c15
  }

  hash
}

pub fn Bits.members(self) -> List<Size> {
  var members = List<Size>()
  @each(n => members.push(n))
  members
}

inline fn bit(n: Size) -> u64 { u64(1) << (n & 63) }
