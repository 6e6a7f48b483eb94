// Searches for a placement that can't strand the player.
//
// An attempt starts out hopeful, with locks priced for one random game. It fills the chests and has
// the explorer try every other game. Where one gets stuck, the locks that stopped it were too
// cheap, so their prices go up, and the items that are now out of reach are placed again. Prices
// only rise, and at the safe ones nobody gets stuck, so an attempt ends in a good placement or a
// dead end.
import random { Rng }
import ./bits { Bits, Wide }
import ./chart { Chart }
import ./explore { Explorer, Game }
import ./fill { DeadEnd, Filler, allowed_chests }
import ./layout { Layout }
import ./outfit { Outfitter, equipped }
import ./placement { Placement, copies_in }
import ./prices { prices_for_one_game, safe_prices, tight_kinds }
import ./reach { Reach }
import ./world { DoorId, ItemId, World }

// A hasty attempt is hopeful about this many kinds of key by choice, for this many repairs.
const hopeful_kinds = 3
const hopeful_repairs = 16

// Why no seed could work.
pub type Flaw = too_few_chests(items: i128, chests: Size) | goal_out_of_reach | no_place_for(ItemId)

// Why an attempt failed.
pub type Setback =
  | too_few_keys
  | no_chest_left(ItemId)
  | stranded(opened: List<DoorId>, blocking: List<DoorId>)
  | too_many_games

// The search stopped without an answer. A good placement may still exist.
pub data GaveUp { seed: u64, sweeps: Int, setback: Setback }

pub data Shuffled { placement: Placement, sweeps: Int }

// All that's worked out once for a world, and shared by every seed.
pub type Shuffler {
  world: read World,
  chart: Chart<Wide, Wide>,
  equipped: Reach<Wide, Wide>,
  safe_prices: List<Size>,
  is_tight: List<Bool>,  // This says which kinds of key can't be placed at their safe prices.
  allowed: List<Wide>,
  place_counts: List<Size>,  // Each item has at most this many chests that it could be in.
}

pub fn Shuffler.new(world: World) -> Shuffler {
  var items: i128 = 0
  for item in world.items { items += item.copies }
  if items > world.chests.size { fail Flaw.too_few_chests(items, world.chests.size) }

  chart = Chart<Wide, Wide>(Layout(world))
  allowed = allowed_chests(world, chart.no_spots())
  place_counts = count_places(chart, allowed)
  with_every_item = equipped(chart)
  safe = safe_prices(chart, with_every_item)
  is_tight = tight_kinds(chart, safe, allowed)
  Shuffler {
    world,
    chart,
    equipped: with_every_item,
    safe_prices: safe,
    is_tight,
    allowed,
    place_counts,
  }
}

// Counts the chests that allow each item and can be reached without it, if keys were never used up.
fn count_places<D: Bits, C: Bits>(chart: Chart<D, C>, allowed: [C]) -> List<Size> {
  layout = chart.layout
  outfitter = Outfitter(chart, List.filled(layout.locks.size, 1))
  if not outfitter.with_every_item().spots().has(layout.goal) { fail Flaw.goal_out_of_reach }

  var counts = List<Size>()
  outfitter.each_lacking(outfitter.items(), (item, edit reach) => {
    outfitter.give(edit reach, item, layout.copies(item) - 1)
    counts.push(reach.spots().within(allowed[item]).count())
  })

  for item, places in counts {
    if places < layout.copies(item) { fail Flaw.no_place_for(item) }
  }

  counts
}

// Once it has made `effort` sweeps, it starts no further attempt or repair. More effort can find a
// placement where less gave up, but never a different one.
pub fn Shuffler.shuffle(self, seed: u64, effort: Int) -> Shuffled {
  // Every copy of every item is in a chest, and there are no others.
  tested claim if succeeds {
    identical(result.placement.world, @world)
      and every id, item in @world.items { copies_in(result.placement.contents, id) == item.copies }
  }

  var search = Search {
    filler: Filler(@chart, @equipped, @allowed),
    explorer: Explorer(@chart, @safe_prices),
    rng: random.new(seed),
  }

  least_patience = 256 + @world.chests.size
  var attempt = Attempt { number: 1, patience: least_patience }
  loop {
    if @try_once(attempt, effort, edit search) is some(placement) {
      return Shuffled { placement, sweeps: search.tests }
    }

    if search.tests >= effort {
      fail GaveUp { seed, sweeps: search.tests, setback: search.setback }
    }

    more = if search.setback is :too_many_games { attempt.patience } else { least_patience }
    effort_left = max(least_patience, effort - search.tests)
    attempt.patience += min(more, effort_left - attempt.patience)
    attempt.number += 1
  }
}

// What one seed's attempts share.
type Search {
  filler: Filler<Wide, Wide>,
  explorer: Explorer<Wide, Wide>,
  rng: Rng,
  tests: Int = 0,
  setback: Setback = :too_few_keys,
}

// `patience` is how many evictions a fill may make, and how many sweeps the explorer may. It grows,
// so that one unlucky attempt can't use up the effort, and a world that needs more gets it in the
// end.
type Attempt { number: Int, patience: Int }

// A hasty attempt places items in a random order, and raises a price straight to the safe one,
// which suits most worlds. Every second attempt is careful, for worlds that have little slack: it
// starts with the items that have the fewest places, and raises a price no more than it has to.
fn Attempt.is_careful(self) -> Bool { @number % 2 == 0 }

fn Shuffler.try_once(self, attempt: Attempt, effort: Int, edit search: Search) -> Placement? {
  tested claim if result is some(placement) {
    identical(placement.world, @world) and every left in placement.unplaced { left == 0 }
  }

  edit filler = search.filler
  edit explorer = search.explorer
  var placement = Placement(@world), prices = @first_prices(attempt, edit search.rng), repairs = 0
  filler.clear()
  search.tests += 1
  loop {
    search.tests += 2
    if not filler.set_prices(prices) { return none }
    filler.lift_unreachable(edit placement)

    order = @placing_order(placement, attempt, edit search.rng)
    filler.fill(edit placement, order, edit search.rng, attempt.patience) catch DeadEnd(dead_end) {
      // If a standstill led to this, it tells the designer more.
      if search.setback is :too_few_keys { search.setback = :no_chest_left(dead_end.item) }
      search.tests += filler.tests
      return none
    }

    game = Game { loot: filler.loot, filled: filler.filled, hoped_prices: prices }
    verdict = explorer.explore(game, attempt.patience)
    search.tests += filler.tests + explorer.tests
    if verdict is :winnable { return placement }
    standstill = explorer.standstill()
    search.setback = if verdict is :stranded {
      :stranded(@doors_of(standstill.opened), @doors_of(standstill.blocking))
    } else {
      :too_many_games
    }

    if search.tests >= effort { return none }
    @raise_prices(edit prices, standstill.blocking, explorer, attempt)
    repairs += 1
    if repairs == hopeful_repairs and not attempt.is_careful() {
      @play_safe(edit prices, except: [])
    }
  }
}

// Each kind of key that starts below its safe prices brings some repairs. So a hasty attempt is
// only hopeful about the kinds that have to be, and a few others for variety.
fn Shuffler.first_prices(self, attempt: Attempt, edit rng: Rng) -> List<Size> {
  var prices = prices_for_one_game(@chart, @equipped, @safe_prices, edit rng)
  if not attempt.is_careful() {
    @play_safe(
      edit prices,
      except: rng.sample(@chart.layout.keys, min(hopeful_kinds, @chart.layout.keys.size)),
    )
  }

  prices
}

fn Shuffler.play_safe(self, edit prices: [Size], except: [ItemId]) {
  for id, lock in @chart.layout.locks {
    if not @is_tight[lock.kind] and not except.has(lock.key) { prices[id] = @safe_prices[id] }
  }
}

fn Shuffler.placing_order(
  self,
  placement: Placement,
  attempt: Attempt,
  edit rng: Rng,
) -> List<ItemId> {
  claim every item, left in placement.unplaced { result.count(id => id == item) == left }

  var order = List<ItemId>()
  for item, copies in placement.unplaced {
    invariant every other, left in placement.unplaced {
      order.count(id => id == other) == if other < item { left } else { 0 }
    }

    order.grow_by(copies, item)
  }

  rng.shuffle(edit order)
  if attempt.is_careful() {
    order.sort_by_int(item => @place_counts[item])
  } else {
    // A dungeon's own keys go before the tools, which could otherwise leave them nowhere to go.
    order.sort_by_int(item => {
      if @chart.layout.roles[item] is :treasure {
        2
      } else {
        Int(@world.items[item].only_in is none)
      }
    })
  }

  order
}

fn Shuffler.raise_prices(
  self,
  edit prices: [Size],
  blocking: Wide,
  explorer: Explorer<Wide, Wide>,
  attempt: Attempt,
) {
  var has_raised = false
  for lock in blocking.members() {
    keys_found = explorer.keys_found(lock)
    if prices[lock] > keys_found { continue }
    is_gradual = attempt.is_careful() or @is_tight[@chart.layout.locks[lock].kind]
    prices[lock] = if is_gradual { keys_found + 1 } else { @safe_prices[lock] }
    has_raised = true
  }

  if not has_raised {
    panic("the fill got past this standstill, so some lock was too cheap")
  }
}

fn Shuffler.doors_of(self, locks: Wide) -> List<DoorId> {
  locks.members().map(lock => @chart.layout.gates[lock].door)
}
