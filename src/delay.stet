// Finds a tool that let a player waste a key, and a chest where it would come too late for that.
import random { Rng }
import ./bits { Bits }
import ./chart { Loot, Tolls }
import ./meter { Meter }
import ./plan { Plan }
import ./reach { Reach }
import ./world { ChestId, ItemId }

pub data Move { from: ChestId, to: ChestId }

// It looks into one stranded game, in which the player ran out of one kind of key.
pub type Delayer<D: Bits, C: Bits> {
  plan: read Plan<D, C>,
  contents: [ItemId?],
  pinned: read C,
  key: ItemId,
  spent: D,  // These are the locks that took those keys.
  hoped_tolls: Tolls<D>,
  stranded_tolls: Tolls<D>,  // These allow that game, and keep the key's other locks shut.
}

pub fn Delayer.new<D: Bits, C: Bits>(
  plan: Plan<D, C>,
  contents: [ItemId?],
  pinned: C,
  prices: [Size],
  opened: D,
  kind: Size,
) -> Delayer<D, C> {
  layout = plan.chart.layout
  key = layout.keys[kind]
  stranded_prices = List<Size>.filled_by(prices.size, lock => {
    if opened.has(lock) { return 1 }
    if layout.locks[lock].key == key { layout.copies(key) + 1 } else { prices[lock] }
  })

  Delayer {
    plan,
    contents,
    pinned,
    key,
    spent: plan.chart.locks_of(kind).within(opened),
    hoped_tolls: Tolls<D>(layout, prices),
    stranded_tolls: Tolls<D>(layout, stranded_prices),
  }
}

// The player has to fetch the items in the `fetched` chests, and is handed the rest. With just the
// pinned ones, it finds a tool that the way to the locks asks for, and a move that holds wherever
// the loose items go. With more, it may find a tool that only leads to such a one.
pub fn Delayer.find_move(self, fetched: C, edit rng: Rng, edit meter: Meter) -> Move? {
  claim meter.limit == old meter.limit

  var suspects = List<ChestId>(), staying = List<ChestId>()
  for chest, held in @contents {
    item = held else continue
    if @plan.chart.layout.roles[item] is not :opens_ways { continue }
    if item == @key or @pinned.has(chest) { staying.push(chest) } else { suspects.push(chest) }
  }

  every_chest = staying + suspects
  rng.shuffle(edit suspects)
  loop {
    // The last of those that it takes is to blame. If that can't move, the next is among the rest.
    suspects.truncate(@count_needed(suspects, staying, fetched, edit meter))
    from = try suspects.pop()
    others = every_chest.filter(chest => chest != from)
    usable = @tester(others, @pinned, @hoped_tolls, edit meter).reach.spots()
    early = @tester(others, fetched, @stranded_tolls, edit meter).reach.spots()
    meter.count_visits(2 * @contents.size)
    late = usable.without(early).without(@pinned).within(@plan.allowed[@item_in(from)])
    if not late.is_empty() {
      return Move { from, to: late.member_at(rng.below(late.count())) }
    }

    staying.push(from)
  }
}

// Says how many of the suspects, from the first on, it takes to spend the keys as that game did.
fn Delayer.count_needed(
  self,
  suspects: [ChestId],
  staying: [ChestId],
  fetched: C,
  edit meter: Meter,
) -> Size {
  var tester = @tester(staying, fetched, @stranded_tolls, edit meter), count: Size = 0
  while not @spent.without(tester.reach.opened).is_empty() {
    @supply(edit tester, suspects[count..=count], fetched, @stranded_tolls, edit meter)
    count += 1
  }

  meter.count_visits(@contents.size)
  count
}

// A player in a world that has only some of its items.
type Tester<D: Bits, C: Bits> { reach: Reach<D, C>, loot: Loot<C> }

fn Delayer.tester(
  self,
  chests: [ChestId],
  fetched: C,
  tolls: Tolls<D>,
  edit meter: Meter,
) -> Tester<D, C> {
  var tester = Tester { reach: Reach(@plan.chart), loot: Loot<C>(@plan.chart.layout) }
  @supply(edit tester, chests, fetched, tolls, edit meter)
  tester
}

fn Delayer.supply(
  self,
  edit tester: Tester<D, C>,
  chests: [ChestId],
  fetched: C,
  tolls: Tolls<D>,
  edit meter: Meter,
) {
  for chest in chests {
    if fetched.has(chest) {
      tester.loot.put(@item_in(chest), chest)
    } else {
      tester.reach.give(@plan.chart, tolls, @item_in(chest))
    }
  }

  meter.count_test()
  tester.reach.spread(@plan.chart, tolls, tester.loot)
}

fn Delayer.item_in(self, chest: ChestId) -> ItemId {
  @contents[chest] else panic("only the full chests are looked at")
}
