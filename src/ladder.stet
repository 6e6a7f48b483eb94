// Answers the fill's reachability tests: what can be reached with the items that are still waiting
// in hand, and the rest in their chests?
//
// The hand shrinks from one test to the next, but a Reach can only grow. So the ladder keeps one
// for the half of the hand that will be placed last, another for the last three quarters, and so
// on. Each stays true as other items are put in chests. A test starts from the highest rung that
// holds nothing it shouldn't, and so has only a few items to add.
import ./bits { Bits }
import ./chart { Chart, Loot, Tolls }
import ./reach { Reach }
import ./world { ChestId, ItemId }

// Its player holds the first `held` of the waiting items.
type Rung<D: Bits, C: Bits> { held: Size, reach: Reach<D, C> }

pub type Ladder<D: Bits, C: Bits> {
  chart: read Chart<D, C>,
  start: Reach<D, C>,
  waiting: List<ItemId> = [],  // The next to be placed is last.
  rungs: List<Rung<D, C>>,
  top: Size = 0,  // The rungs above this one are spare.
}

pub fn Ladder.new<D: Bits, C: Bits>(chart: Chart<D, C>) -> Ladder<D, C> {
  start = Reach(chart)
  Ladder { chart, rungs: [Rung { held: 0, reach: start }], start }
}

// This has to follow any change to the tolls.
pub inline fn Ladder.clear(edit self) {
  @waiting.clear()
  @top = 0
  @rungs[0].reach.set_to(@start)
}

pub inline fn Ladder.push(edit self, item: ItemId) { @waiting.push(item) }

pub inline fn Ladder.pop(edit self) {
  @waiting.truncate(@waiting.size - 1)
  while @rungs[@top].held > @waiting.size { @top -= 1 }
}

// Drops the rungs that relied on an item which has left this chest.
pub fn Ladder.forget(edit self, chest: ChestId) {
  while @top > 0 and @rungs[@top].reach.looted.has(chest) { @top -= 1 }
  if @rungs[@top].reach.looted.has(chest) { @rungs[0].reach.set_to(@start) }
}

// Returns the spots that can be reached with the waiting items in hand.
pub inline fn Ladder.spots(edit self, tolls: Tolls<D>, loot: Loot<C>) -> C {
  loop {
    @rungs[@top].reach.spread(@chart, tolls, loot)
    held = @rungs[@top].held
    if held == @waiting.size { return @rungs[@top].reach.spots() }

    @top += 1
    if @top == @rungs.size { @rungs.push(@rungs[0]) }
    @rungs[@top].reach.set_to(@rungs[@top - 1].reach)
    edit rung = @rungs[@top]
    rung.held = (held + @waiting.size + 1) / 2
    for item in @waiting[held..rung.held] { rung.reach.give(@chart, tolls, item) }
  }
}
