// Looks ahead for the explorer: with some locks of one kind kept shut, which of them could a player
// get to if the other kinds of key were never used up?
//
// For one placement that depends only on which locks are shut, and not on the rest of the game so
// far. The explorer asks about the same few again and again, so the answers are kept.
import ./bits { Bits }
import ./chart { Chart, Loot, Tolls }
import ./reach { Reach }

pub type Outlook<D: Bits, C: Bits> {
  chart: read Chart<D, C>,
  one_key_tolls: Tolls<D>,
  answers: Map<D, D> = Map(),

  // A question about some of `base_shut` can go on from `base`, which answered for all of them.
  base_shut: D,
  base: Reach<D, C>,
  further: Reach<D, C>,
}

pub fn Outlook.new<D: Bits, C: Bits>(chart: Chart<D, C>) -> Outlook<D, C> {
  Outlook {
    chart,
    one_key_tolls: Tolls<D>(chart.layout, List.filled(chart.layout.locks.size, 1)),
    base_shut: chart.no_gates(),
    base: Reach(chart),
    further: Reach(chart),
  }
}

// Moves on to another placement.
pub inline fn Outlook.clear(edit self) {
  @answers.clear()
  @base_shut.clear()
}

// `shut` is all the locks of one kind that the player in `now` hasn't opened, and can't be empty.
pub inline fn Outlook.faced(edit self, shut: D, now: Reach<D, C>, loot: Loot<C>) -> D {
  if @answers.get(shut) is some(known) { return known }
  answer = @look_ahead(shut, now, loot)
  @answers[shut] = answer
  answer
}

simd fn Outlook.look_ahead(edit self, shut: D, now: Reach<D, C>, loot: Loot<C>) -> D {
  if shut.without(@base_shut).is_empty() {
    @further.set_to(@base)
    @base_shut.without(shut).each(lock => @further.open(@chart, lock))
    @further.spread(@chart, @one_key_tolls, loot)
    return shut.within(@further.gates())
  }

  var paid = @chart.no_gates()
  for kind, key in @chart.layout.keys {
    if now.found(@chart, key) > 0 { paid.add_mask(@chart.locks_by_kind[kind]) }
  }

  @base_shut.set_to(shut)
  @base.set_to(now)
  @base.pay_for(paid)
  @base.seal(shut)
  @base.spread(@chart, @one_key_tolls, loot)
  shut.within(@base.gates())
}

// Returns these locks, which are all of one kind, and those of each other kind that they lead to.
// Returns none if between them they could get the player to another item or the goal.
pub simd fn Outlook.idle_locks(edit self, locks: D, now: Reach<D, C>, filled: C) -> D? {
  (goal, wanted) = (@chart.layout.goal, filled.without(now.spots()))
  var idle = copy locks
  @further.set_to(now)
  loop {
    @further.pay_for(idle)
    @further.roam(@chart)
    if not @further.spots().within(wanted).is_empty() { return none }
    if @further.near_spots.has(goal) != now.near_spots.has(goal) { return none }

    others = @further.gates().without(now.gates()).within(@chart.locks).without(idle)
    lock = others.last() else return idle
    idle.add_mask(@chart.locks_by_kind[@chart.layout.locks[lock].kind])
  }
}
