// The reachability test: finds all that a player can get to, picking up items on the way.
//
// It spends no keys. Instead a lock opens for a player who has found as many as its price. A Reach
// only grows, so a test that has more items or more open locks than an earlier one can start from a
// copy of that, and only pays for what's new.
import ./bits { Bits }
import ./chart { Chart, Crossing, Gain, Loot, Tolls, Vicinity, crossing_of, crossings_per_word }
import ./layout { GateId, Level }
import ./world { ItemId }

pub type Reach<D: Bits, C: Bits> {
  pub readonly areas: D,
  pub readonly near_gates: D,
  gate_clauses: [D; 2],  // These have their first or their second clause met.
  unpaid: D,
  pub readonly opened: D,
  pub readonly near_spots: C,
  spot_clauses: [C; 2],
  pub readonly looted: C,
  next_levels: List<u32>,  // For each item, this is the level that another copy would bring.
}

// Puts the player at the start, with nothing in hand.
pub fn Reach.new<D: Bits, C: Bits>(chart: Chart<D, C>) -> Reach<D, C> {
  (gates, spots) = (chart.no_gates(), chart.no_spots())
  var reach = Reach<D, C> {
    areas: gates,
    near_gates: gates,
    gate_clauses: [gates, gates],
    unpaid: chart.locks,
    opened: gates,
    near_spots: spots,
    spot_clauses: [spots, spots],
    looted: spots,
    next_levels: chart.layout.first_level.map(level => u32(level)),
  }

  reach.gain(chart.free)
  reach.approach(chart.vicinities[chart.layout.start])
  reach
}

// Unlike an assignment, this allocates nothing.
pub inline fn Reach.set_to(edit self, other: Reach<D, C>) {
  @areas.set_to(other.areas)
  @near_gates.set_to(other.near_gates)
  @unpaid.set_to(other.unpaid)
  @opened.set_to(other.opened)
  @near_spots.set_to(other.near_spots)
  @looted.set_to(other.looted)
  for at in 0..2 {
    @gate_clauses[at].set_to(other.gate_clauses[at])
    @spot_clauses[at].set_to(other.spot_clauses[at])
  }

  @next_levels.copy_from(other.next_levels)
}

// These three change what the player may do, for the next `spread` or `roam` to act on.
pub inline fn Reach.give(edit self, chart: Chart<D, C>, tolls: Tolls<D>, item: ItemId) {
  level = @next_levels[item]
  @next_levels[item] = level + 1
  @gain(chart.gains[level])
  @unpaid.remove_mask(tolls.paid_at[level])
}

pub inline fn Reach.pay_for(edit self, locks: D) { @unpaid = @unpaid.without(locks) }

pub inline fn Reach.open(edit self, chart: Chart<D, C>, gate: GateId) {
  @opened.add(gate)
  if D.is_fixed { return @cross(chart.crossings[crossing_of(gate)]) }
  for side in chart.layout.gates[gate].sides {
    if not @areas.has(side) { @approach(chart.vicinities[side]) }
  }
}

// From now on these locks count as opened, but the player can't go through those that weren't.
pub inline fn Reach.seal(edit self, locks: D) { @opened.add_all(locks) }

// Goes everywhere that it can without picking anything up.
pub inline fn Reach.roam(edit self, chart: Chart<D, C>) {
  if D.is_fixed { return @roam_by_words(chart) }
  loop {
    passable = @facing().without(@unpaid)
    if passable.is_empty() { return }
    passable.each(gate => @open(chart, gate))
  }
}

// Each pass crosses the first gate that's ready in each word. That takes no branch, as a word with
// none has 64 trailing zeros, and so picks the empty crossing.
inline fn Reach.roam_by_words(edit self, chart: Chart<D, C>) {
  crossings = chart.crossings[..crossings_per_word * @opened.word_count()]
  passable = @gates_met().without(@unpaid)
  var ahead = passable.without(@opened)
  loop {
    ready = ahead.within(@near_gates)
    if ready.is_empty() { break }
    for at in 0..ready.word_count() {
      word = ready.word(at)
      ahead.set_word(at, ahead.word(at) ^ (word & (0 -% word)))
      @cross(crossings[crossings_per_word * at + word.trailing_zeros()])
    }
  }

  @opened.add_all(passable.without(ahead))
}

// Goes everywhere that it can.
pub simd fn Reach.spread(edit self, chart: Chart<D, C>, tolls: Tolls<D>, loot: Loot<C>) {
  _ = @spread_until(chart, tolls, loot, _ => false)
}

// Returns true if it stopped early, because it had got far enough.
pub inline fn Reach.spread_until(
  edit self,
  chart: Chart<D, C>,
  tolls: Tolls<D>,
  loot: Loot<C>,
  is_far_enough: fn(Reach<D, C>) -> Bool,
) -> Bool {
  loop {
    @roam(chart)
    if is_far_enough(self) { return true }
    fresh = @spots().within(loot.spots).without(@looted)
    if fresh.is_empty() { return false }
    @looted.add_all(fresh)
    fresh.each(spot => @give(chart, tolls, loot.item_at[spot]))
  }
}

// Returns the spots that the player is near, and meets the condition of.
pub inline fn Reach.spots(self) -> C {
  @near_spots.within(@spot_clauses[0]).within(@spot_clauses[1])
}

// Returns the same for the gates.
pub inline fn Reach.gates(self) -> D { @gates_met().within(@near_gates) }

pub inline fn Reach.gates_met(self) -> D { @gate_clauses[0].within(@gate_clauses[1]) }

// After a spread, these are the locks that the player could open next, given a key.
pub inline fn Reach.facing(self) -> D { @gates().without(@opened) }

pub inline fn Reach.next_level(self, item: ItemId) -> Level { @next_levels[item] }

// Counts the copies that were given or picked up.
pub inline fn Reach.found(self, chart: Chart<D, C>, item: ItemId) -> Int {
  Int(@next_levels[item]) - chart.layout.first_level[item]
}

inline fn Reach.approach(edit self, vicinity: Vicinity<D, C>) {
  @areas.add_mask(vicinity.area)
  @near_gates.add_mask(vicinity.gates)
  @near_spots.add_mask(vicinity.spots)
}

inline fn Reach.cross(edit self, crossing: Crossing<D, C>) {
  @areas.add_all(crossing.areas)
  @near_gates.add_all(crossing.gates)
  @near_spots.add_all(crossing.spots)
}

inline fn Reach.gain(edit self, gain: Gain<D, C>) {
  for at in 0..2 {
    @gate_clauses[at].add_mask(gain.gates[at])
    @spot_clauses[at].add_mask(gain.spots[at])
  }
}
