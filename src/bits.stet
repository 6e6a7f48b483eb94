// Sets of small numbers, which never grow. Code that's written for any Bits is built once for each
// kind, so it keeps an ordinary world's sets in registers, and still works on a world of any size.

pub trait Bits: Owned + Copy + Key {
  // A set that's made ahead of time, to be added to others.
  type Mask: Owned + Copy

  // A fixed set is small enough that going through all of its words is cheaper than a branch.
  const is_fixed: Bool

  // Returns an empty set with room for the numbers below `size`.
  empty(size: Size) -> Self
  word_count(self) -> Size
  word(self, at: Size) -> u64
  set_word(edit self, at: Size, word: u64)

  empty_mask() -> Self.Mask
  add_to_mask(edit mask: Self.Mask, n: Size)
  join_masks(edit mask: Self.Mask, other: Self.Mask)
  add_mask(edit self, mask: Self.Mask)
  remove_mask(edit self, mask: Self.Mask)
  count_in(self, mask: Self.Mask) -> Size
}

// This has room for 64 numbers in each of its `n` words.
pub data Fixed<n> { words: [u64; n] }

pub Fixed<n> is Bits {
  Mask = [u64; n]
  is_fixed = true

  fn empty(size: Size) -> Self {
    if size > 64 * n { panic("a world is only given sets that have room for it") }
    Fixed { words: [0; n] }
  }

  fn word_count(self) -> Size { n }

  fn word(self, at: Size) -> u64 { @words[at] }

  fn set_word(edit self, at: Size, word: u64) { @words[at] = word }

  fn empty_mask() -> [u64; n] { [0; n] }

  fn add_to_mask(edit mask: [u64; n], number: Size) { mask[number >> 6] |= bit(number) }

  fn join_masks(edit mask: [u64; n], other: [u64; n]) {
    for at in 0..n { mask[at] |= other[at] }
  }

  fn add_mask(edit self, mask: [u64; n]) {
    for at in 0..n { @words[at] |= mask[at] }
  }

  fn remove_mask(edit self, mask: [u64; n]) {
    for at in 0..n { @words[at] &= ~mask[at] }
  }

  fn count_in(self, mask: [u64; n]) -> Size {
    var count = 0
    for at in 0..n { count += (@words[at] & mask[at]).count_ones() }
    count
  }
}

// This has room for any number. Its masks leave out their empty words, or a large world's would
// take memory and time by the square of its size.
pub data Wide { words: List<u64> }
pub data MaskWord { at: Size, bits: u64 }

pub Wide is Bits {
  Mask = List<MaskWord>
  is_fixed = false

  fn empty(size: Size) -> Self { Wide { words: List.filled(size.ceil_div(64), 0) } }

  fn word_count(self) -> Size { @words.size }

  fn word(self, at: Size) -> u64 { @words[at] }

  fn set_word(edit self, at: Size, word: u64) { @words[at] = word }

  fn empty_mask() -> List<MaskWord> { [] }

  fn add_to_mask(edit mask: List<MaskWord>, n: Size) {
    if mask.find_last_where(word => word.at == n >> 6) is some(place) {
      mask[place].bits |= bit(n)
    } else {
      mask.push(MaskWord { at: n >> 6, bits: bit(n) })
    }
  }

  fn join_masks(edit mask: List<MaskWord>, other: List<MaskWord>) { mask.extend(other) }

  fn add_mask(edit self, mask: List<MaskWord>) {
    for word in mask { @words[word.at] |= word.bits }
  }

  fn remove_mask(edit self, mask: List<MaskWord>) {
    for word in mask { @words[word.at] &= ~word.bits }
  }

  fn count_in(self, mask: List<MaskWord>) -> Size {
    mask.sum(word => (@words[word.at] & word.bits).count_ones())
  }
}

pub inline fn Bits.has(self, n: Size) -> Bool { @word(n >> 6) & bit(n) != 0 }

pub inline fn Bits.add(edit self, n: Size) { @set_word(n >> 6, @word(n >> 6) | bit(n)) }

pub inline fn Bits.remove(edit self, n: Size) { @set_word(n >> 6, @word(n >> 6) & ~bit(n)) }

pub inline fn Bits.clear(edit self) {
  for at in 0..@word_count() { @set_word(at, 0) }
}

pub inline fn Bits.set_to(edit self, other: Self) {
  for at in 0..@word_count() { @set_word(at, other.word(at)) }
}

pub inline fn Bits.add_all(edit self, other: Self) {
  for at in 0..@word_count() { @set_word(at, @word(at) | other.word(at)) }
}

// Returns the members that the other set has too.
pub inline fn Bits.within(take self, other: Self) -> Self {
  var shared = take self
  for at in 0..shared.word_count() { shared.set_word(at, shared.word(at) & other.word(at)) }
  shared
}

pub inline fn Bits.without(take self, other: Self) -> Self {
  var rest = take self
  for at in 0..rest.word_count() { rest.set_word(at, rest.word(at) & ~other.word(at)) }
  rest
}

pub inline fn Bits.is_empty(self) -> Bool {
  var any_word: u64 = 0
  for at in 0..@word_count() { any_word |= @word(at) }
  any_word == 0
}

pub inline fn Bits.count(self) -> Size {
  var count = 0
  for at in 0..@word_count() { count += @word(at).count_ones() }
  count
}

// Returns the member that has `rank` smaller ones.
pub inline fn Bits.member_at(self, rank: Size) -> Size {
  var to_skip = rank
  for at in 0..@word_count() {
    if to_skip < @word(at).count_ones() {
      var rest = @word(at)
      for _ in 0..to_skip { rest &= rest - 1 }
      return 64 * at + rest.trailing_zeros()
    }

    to_skip -= @word(at).count_ones()
  }

  panic("the rank is less than the count")
}

pub inline fn Bits.first_where(self, is_wanted: fn(Size) -> Bool) -> Size? {
  for at in 0..@word_count() {
    var rest = @word(at)
    while rest != 0 {
      n = 64 * at + rest.trailing_zeros()
      if is_wanted(n) { return n }
      rest &= rest - 1
    }
  }

  none
}

pub inline fn Bits.last(self) -> Size? {
  for at in reverse 0..@word_count() {
    if @word(at) != 0 { return 64 * at + @word(at).bit_width() - 1 }
  }

  none
}

// Visits the members in order. For a fixed set that's one loop, as a loop for each word would end
// where the processor can't predict.
pub inline fn Bits.each(self, visit: fn(Size)) {
  if not Self.is_fixed or @word_count() == 1 { return @each_by_word(visit) }

  var rest = copy self, words_left: u64 = 0
  for at in 0..@word_count() {
    words_left |= if @word(at) != 0 { bit(at) } else { 0 }
  }

  while words_left != 0 {
    at = words_left.trailing_zeros()
    word = rest.word(at)
    later = word & (word -% 1)
    rest.set_word(at, later)
    words_left = if later == 0 { words_left & (words_left - 1) } else { words_left }
    visit(64 * at + word.trailing_zeros())
  }
}

inline fn Bits.each_by_word(self, visit: fn(Size)) {
  for at in 0..@word_count() {
    var rest = @word(at)
    while rest != 0 {
      visit(64 * at + rest.trailing_zeros())
      rest &= rest - 1
    }
  }
}

pub fn Bits.members(self) -> List<Size> {
  var members = List<Size>()
  @each(n => members.push(n))
  members
}

inline fn bit(n: Size) -> u64 { u64(1) << (n & 63) }
