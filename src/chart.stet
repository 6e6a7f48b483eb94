// A layout as bitmasks. D is the kind of set for gates and for areas, and C for spots.
//
// Each mask says what one event does to all the gates or spots at once. Entering an area puts the
// player near some of them, and reaching a level meets the first or the second clause of some.
import ./bits { Bits }
import ./layout { Condition, GateId, Layout, Level }
import ./world { ItemId }

// The 64 crossings of each word of gates are followed by an empty one.
pub const crossings_per_word = 65

// What a player is near, once they've entered an area. They aren't near a one-way gate into it.
pub data Vicinity<D: Bits, C: Bits> { gates: D.Mask, area: D.Mask, spots: C.Mask }

// The vicinities of both sides of a gate, so it doesn't matter which side the player came from.
pub data Crossing<D: Bits, C: Bits> { gates: D, areas: D, spots: C }

// The clauses that a level meets, with a mask for the first clauses and one for the second.
pub data Gain<D: Bits, C: Bits> { gates: [D.Mask; 2], spots: [C.Mask; 2] }

pub data Chart<D: Bits, C: Bits> {
  layout: Layout,
  vicinities: List<Vicinity<D, C>>,  // This has an entry for each area.
  gains: List<Gain<D, C>>,           // This has an entry for each level.
  free: Gain<D, C>,                  // These clauses ask for nothing.
  locks: D,
  locks_by_kind: List<D.Mask>,

  // Only fixed sets have these, since wide masks would repeat a large area for every gate.
  crossings: List<Crossing<D, C>>,
}

pub fn Chart.new<D: Bits, C: Bits>(take layout: Layout) -> Chart<D, C> {
  nowhere = Vicinity<D, C> { gates: D.empty_mask(), area: D.empty_mask(), spots: C.empty_mask() }
  var vicinities = List.filled(layout.area_count, nowhere)
  for id, edit vicinity in vicinities { D.add_to_mask(edit vicinity.area, id) }

  var free = Gain<D, C> {
    gates: [D.empty_mask(), D.empty_mask()],
    spots: [C.empty_mask(), C.empty_mask()],
  }

  var gains = List.filled(layout.level_count(), free)
  for id, gate in layout.gates {
    D.add_to_mask(edit vicinities[gate.sides[0]].gates, id)
    if not gate.is_one_way { D.add_to_mask(edit vicinities[gate.sides[1]].gates, id) }
    for at in gate.condition.size..2 { D.add_to_mask(edit free.gates[at], id) }
    each_level(gate.condition, (at, level) => D.add_to_mask(edit gains[level].gates[at], id))
  }

  for id, spot in layout.spots {
    C.add_to_mask(edit vicinities[spot.area].spots, id)
    for at in spot.condition.size..2 { C.add_to_mask(edit free.spots[at], id) }
    each_level(spot.condition, (at, level) => C.add_to_mask(edit gains[level].spots[at], id))
  }

  var locks = D.empty(gate_room(layout))
  var locks_by_kind = List.filled(layout.keys.size, D.empty_mask())
  for id, lock in layout.locks {
    locks.add(id)
    D.add_to_mask(edit locks_by_kind[lock.kind], id)
  }

  crossings = if D.is_fixed { join_sides(layout, vicinities) } else { [] }
  Chart { layout, crossings, vicinities, gains, free, locks, locks_by_kind }
}

fn join_sides<D: Bits, C: Bits>(
  layout: Layout,
  vicinities: [Vicinity<D, C>],
) -> List<Crossing<D, C>> {
  nowhere = Crossing { gates: D.empty(0), areas: D.empty(0), spots: C.empty(0) }
  var crossings = List.filled(crossings_per_word * nowhere.gates.word_count(), nowhere)
  for id, gate in layout.gates {
    edit crossing = crossings[crossing_of(id)]
    for side in gate.sides {
      crossing.gates.add_mask(vicinities[side].gates)
      crossing.areas.add_mask(vicinities[side].area)
      crossing.spots.add_mask(vicinities[side].spots)
    }
  }

  crossings
}

pub inline fn crossing_of(gate: GateId) -> Size { gate + gate / 64 }

fn each_level(condition: Condition, visit: fn(Size, Level)) {
  for at, clause in condition {
    for level in clause { visit(at, level) }
  }
}

// Says how many numbers a D needs room for.
pub fn gate_room(layout: Layout) -> Size { max(layout.gates.size, layout.area_count) }

pub fn Chart.no_gates(self) -> D { D.empty(gate_room(@layout)) }

pub inline fn Chart.locks_of(self, kind: Size) -> D {
  var locks = @no_gates()
  locks.add_mask(@locks_by_kind[kind])
  locks
}

pub fn Chart.no_spots(self) -> C { C.empty(@layout.spots.size) }

// The locks that open at each level. A lock's price is how many of its keys a player has to have
// found, spent or not, to go through it.
pub type Tolls<D: Bits> {
  pub readonly prices: List<Size>,
  pub readonly paid_at: List<D.Mask>,
  pub readonly affordable: D,  // The world has enough keys for these.
}

// At first each lock costs a key more than there are.
pub fn Tolls.shut<D: Bits>(layout: Layout) -> Tolls<D> {
  Tolls<D> {
    prices: layout.locks.map(lock => layout.copies(lock.key) + 1),
    paid_at: List.filled(layout.level_count() + 1, D.empty_mask()),
    affordable: D.empty(gate_room(layout)),
  }
}

pub fn Tolls.new<D: Bits>(layout: Layout, prices: [Size]) -> Tolls<D> {
  var tolls = Tolls.shut<D>(layout)
  tolls.set(layout, prices)
  tolls
}

// `prices` has an entry of at least 1 for each lock.
pub inline fn Tolls.set(edit self, layout: Layout, prices: [Size]) {
  for id, price in prices {
    if price == @prices[id] { continue }
    key = layout.locks[id].key
    D.remove_from_mask(edit @paid_at[layout.level(key, @prices[id])], id)
    D.add_to_mask(edit @paid_at[layout.level(key, price)], id)
    @prices[id] = price
    if price <= layout.copies(key) { @affordable.add(id) } else { @affordable.remove(id) }
  }
}

// The items that a player picks up, and where they are. The helpers' items are always there.
pub type Loot<C: Bits> { pub readonly spots: C, pub readonly item_at: List<u32> }

pub fn Loot.new<C: Bits>(layout: Layout) -> Loot<C> {
  var loot = Loot<C> {
    spots: C.empty(layout.spots.size),
    item_at: List.filled(layout.spots.size, 0),
  }

  for helper in 0..layout.helper_count() {
    loot.put(layout.roles.size + helper, layout.goal + 1 + helper)
  }

  loot
}

pub inline fn Loot.put(edit self, item: ItemId, spot: Size) {
  @spots.add(spot)
  @item_at[spot] = u32(item)
}

pub inline fn Loot.remove(edit self, spot: Size) { @spots.remove(spot) }

pub inline fn Loot.remove_all(edit self, spots: C) { @spots = @spots.without(spots) }
