// Places items, each in a chest that can be reached without it. One run of that is called a fill.
//
// The player is assumed to hold every item that isn't placed yet, apart from the one being placed.
// Whatever could be reached with that item in hand can still be reached once it's in such a chest,
// so when the last one is placed, everything can be reached with empty hands.
import random { Rng }
import ./bits { Bits }
import ./chart { Chart, Loot, Tolls }
import ./ladder { Ladder }
import ./meter { Meter }
import ./placement { Placement }
import ./reach { Reach }
import ./world { ChestId, ItemId, World }

// No chest could be found for this item.
pub data DeadEnd { item: ItemId }

// Returns the chests that may hold each item. The items that may be anywhere share one set.
pub fn allowed_chests<C: Bits>(world: World, no_spots: C) -> List<Frozen<C>> {
  var every_chest = copy no_spots
  for chest in 0..world.chests.size { every_chest.add(chest) }
  anywhere = Frozen.of(every_chest)
  var allowed = world.items.map(item => {
    chests = item.only_in else return anywhere
    var some_chests = copy no_spots
    for chest in chests { some_chests.add(chest) }
    Frozen.of(some_chests)
  })

  for id, chest in world.chests {
    for item in chest.forbids { allowed[item].edit_value(chests => chests.remove(id)) }
  }

  allowed
}

// It works on one placement at a time, and keeps masks of what's in that.
pub type Placer<D: Bits, C: Bits> {
  chart: read Chart<D, C>,
  equipped: read Reach<D, C>,
  allowed: [Frozen<C>],
  pub readonly filled: C,
  pub readonly loot: Loot<C>,  // This has only the items that open ways.
  pinned: C,                   // The items in these chests can't be moved.
  tolls: Tolls<D>,
  ladder: Ladder<D, C>,
  furthest: C,  // A player with every item gets to these spots.
}

pub fn Placer.new<D: Bits, C: Bits>(
  chart: Chart<D, C>,
  equipped: Reach<D, C>,
  allowed: [Frozen<C>],
) -> Placer<D, C> {
  Placer {
    chart,
    equipped,
    allowed,
    filled: chart.no_spots(),
    pinned: chart.no_spots(),
    loot: Loot<C>(chart.layout),
    tolls: Tolls.shut<D>(chart.layout),
    ladder: Ladder(chart),
    furthest: equipped.spots(),
  }
}

// Moves on to a new placement, whose chests are empty.
pub inline fn Placer.clear(edit self) {
  @loot.remove_all(@filled)
  @filled.clear()
  @pinned.clear()
}

// Moves on to a new placement, and puts these contents in it.
pub fn Placer.load(edit self, edit placement: Placement, contents: [ItemId?], take pinned: C) {
  @clear()
  @pinned = pinned
  for chest, held in contents {
    if held is some(item) { @put(edit placement, item, chest) }
  }
}

// Returns whether a player with every item can reach the goal at these prices.
pub simd fn Placer.set_prices(edit self, prices: [Size]) -> Bool {
  affordable = copy @tolls.affordable
  @tolls.set(@chart.layout, prices)
  @ladder.clear()
  if not @tolls.affordable.has_same_members(affordable) {
    var reach = copy @equipped
    reach.pay_for(@tolls.affordable)
    reach.roam(@chart)
    @furthest = reach.spots()
  }

  @furthest.has(@chart.layout.goal)
}

// Says whether the prices leave as many chests as there are items.
pub fn Placer.has_room(self, placement: Placement) -> Bool {
  @usable_chests().count() >= @filled.count() + placement.unplaced.sum()
}

// Returns the chests that a player with every item gets to.
pub fn Placer.usable_chests(self) -> C {
  var chests = copy @furthest
  for spot in @chart.layout.goal..@chart.layout.spots.size { chests.remove(spot) }
  chests
}

// Takes out the items that can't be collected with empty hands.
pub simd fn Placer.lift_unreachable(edit self, edit placement: Placement) {
  from constants

  reached = @ladder.spots(@tolls, @loot)
  @lift(edit placement, @filled.without(reached))
}

// Takes out the loose items that can't be collected with the unplaced ones in hand. Returns whether
// the pinned ones then can be.
pub fn Placer.lift_around_pins(edit self, edit placement: Placement) -> Bool {
  before = @reached_with(placement.unplaced)
  @lift(edit placement, @filled.without(before).without(@pinned))
  after = @reached_with(placement.unplaced)
  @pinned.without(after).is_empty()
}

fn Placer.reached_with(edit self, in_hand: [Size]) -> C {
  for item, copies in in_hand {
    if @chart.layout.roles[item] is not :opens_ways { continue }
    for _ in 0..copies { @ladder.push(item) }
  }

  reached = @ladder.spots(@tolls, @loot)
  @ladder.clear()
  reached
}

inline fn Placer.lift(edit self, edit placement: Placement, take chests: C) {
  from constants

  chests.each(chest => { _ = placement.lift(chest) })
  @loot.remove_all(chests)
  @filled = @filled.without(chests)
}

// `order` has an entry for each copy that's unplaced. The rest have to be within reach.
pub simd fn Placer.fill(
  edit self,
  edit placement: Placement,
  order: [ItemId],
  edit rng: Rng,
  max_evictions: Int,
  edit meter: Meter,
) {
  from constants
  claim identical(placement.world, (old placement).world), meter.limit == old meter.limit
  claim if succeeds {
    every item, left in placement.unplaced {
      left == (old placement).unplaced[item] - order.count(id => id == item)
    }
  }

  roles = @chart.layout.roles
  for item in reverse order {
    if roles[item] is :opens_ways { @ladder.push(item) }
  }

  // A run of treasures all go by the same test.
  var evictions = Evictions { chest_count: placement.contents.size }, is_tested = false
  for at, first in order {
    invariant identical(placement.world, (old placement).world)
    invariant every id, left in placement.unplaced {
      left == (old placement).unplaced[id] - order[..at].count(each => each == id)
    }

    var homeless: ItemId? = first
    while homeless is some(item) {
      invariant identical(placement.world, (old placement).world)
      invariant every id, left in placement.unplaced {
        left
          == (old placement).unplaced[id]
            - order[..at + 1].count(each => each == id)
            + Int(homeless == id)
      }

      if not (is_tested and roles[item] is :treasure) { meter.count_test() }
      is_tested = roles[item] is :treasure

      reached = @reached_without(item)
      choices = reached.within(@allowed[item]).without(@filled)
      choice_count = choices.count()
      var chest: ChestId = 0
      if choice_count > 0 {
        chest = choices.member_at(rng.below(choice_count))
        homeless = none
      } else {
        if evictions.count >= max_evictions { fail DeadEnd { item } }
        usable = reached.within(@allowed[item]).without(@pinned)
        meter.count_visits(usable.count())
        chest = evictions.choose(usable, edit rng) else fail DeadEnd { item }
        homeless = @evict(edit placement, chest)
        is_tested = false
      }

      @put(edit placement, item, chest)
    }
  }
}

// Takes the next copy out of the player's hand. Every other can still be collected, so one that
// opens no way makes no difference.
inline fn Placer.reached_without(edit self, item: ItemId) -> C {
  if @chart.layout.roles[item] is not :opens_ways { return copy @furthest }
  @ladder.pop()
  @ladder.spots(@tolls, @loot)
}

inline fn Placer.put(edit self, edit placement: Placement, item: ItemId, chest: ChestId) {
  from constants

  // allow(slow-guard): this checks the masks against the designer's lists, once for each move.
  placement.put(item, chest)
  @filled.add(chest)
  if @chart.layout.roles[item] is :opens_ways { @loot.put(item, chest) }
}

// Puts a chest's item back in the player's hand, as the next to be placed.
inline fn Placer.evict(edit self, edit placement: Placement, chest: ChestId) -> ItemId? {
  from constants

  item = try placement.lift(chest)
  if @chart.layout.roles[item] is :opens_ways {
    @loot.remove(chest)
    @ladder.forget(chest)
    @ladder.push(item)
  }

  item
}

// When every chest that an item could use is full, it takes one, and the item there has to move. As
// in push-relabel matching, each full chest has an estimate of how many moves it takes to free it.
// Taking the lowest and then raising it steers the moves toward a vacant chest, and not in circles.
type Evictions {
  chest_count: Size,
  moves_to_free: List<Int> = [],  // Most fills evict nothing, so this waits for the first.
  count: Int = 0,
  chests_disturbed: Int = 0,
}

// Returns none if no series of moves can free any of these chests.
fn Evictions.choose(edit self, usable: any Bits, edit rng: Rng) -> ChestId? {
  @moves_to_free.grow_to(@chest_count, 1)
  hopeless = @chest_count + 2
  var best: ChestId? = none, lowest = hopeless, second_lowest = hopeless, ties = 0
  usable.each(chest => {
    moves = @moves_to_free[chest]
    second_lowest = min(second_lowest, max(lowest, moves))
    if moves < lowest { (lowest, ties) = (moves, 0) }
    if moves == lowest {
      ties += 1
      if rng.below(ties) == 0 { best = chest }
    }
  })

  // A series of n moves passes a chest with each estimate up to n, and only the chests that have
  // been disturbed have one above 1.
  if lowest > @chests_disturbed + 1 { return none }

  chest = try best
  @count += 1
  @chests_disturbed += Int(lowest == 1)
  @moves_to_free[chest] = second_lowest + 1
  chest
}
