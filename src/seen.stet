// A set for the explorer, which adds a few hundred keys and then starts again. Unlike the library's
// Set, it takes no time to clear, and keeps the room that it has grown to.

type Entry<K> { key: K, hash: u64 }

pub type Seen<K: Equal> {
  entries: List<Entry<K>> = [],

  // Every key that's ever added gets the next number, which is kept in the first free slot from its
  // hash on. A slot is free if its number is below `first`, which is that of the first entry.
  slots: List<Int> = List.filled(16, 0),
  first: Int = 1,
}

pub fn Seen.new<K: Equal>() -> Seen<K> { Seen<K> {} }

pub inline fn Seen.clear(edit self) {
  @first += @entries.size
  @entries.clear()
}

// Returns whether the key is new. Equal keys have to have the same hash.
pub inline fn Seen.add(edit self, take key: K, hash: u64) -> Bool {
  var at = @slot_for(hash)
  while @slots[at] >= @first {
    if @entries[@slots[at] - @first].key == key { return false }
    at = (at + 1) & (@slots.size - 1)
  }

  @slots[at] = @first + @entries.size
  @entries.push(Entry { key, hash })
  if 2 * @entries.size > @slots.size { @grow() }
  true
}

inline fn Seen.slot_for(self, hash: u64) -> Int { Int(hash.mul_high(u64(@slots.size))) }

fn Seen.grow(edit self) {
  @slots = List.filled(2 * @slots.size, 0)
  for index, entry in @entries {
    var at = @slot_for(entry.hash)
    while @slots[at] != 0 { at = (at + 1) & (@slots.size - 1) }
    @slots[at] = @first + index
  }
}
