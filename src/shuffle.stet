// Searches for a placement that can't strand the player.
//
// An attempt starts out hopeful, with locks priced for one random game. It fills the chests and has
// the explorer try every other game. Where one gets stuck, the locks that stopped it were too
// cheap, so their prices go up, and the items that are now out of reach are placed again. Prices
// only rise, and at the safe ones nobody gets stuck, so an attempt ends in a good placement or a
// dead end. If the first few attempts all fail, they take turns with the mending of one placement.
// If it's the fill that keeps coming to a dead end, the pioneer places the items instead.
part mend

import random { Rng }
import ./bits { Bits, Bits64, Bits128, Bits512, Bits1536, Wide }
import ./chart { gate_room }
import ./delay { Delayer, Move }
import ./explore { Explorer, Game, Standstill, Verdict }
import ./placer { DeadEnd, Placer }
import ./layout { Layout }
import ./meter { Meter, OutOfTests, usual_least_limit }
import ./pioneer { Pioneer }
import ./placement { Placement, copies_in }
import ./plan { Flaw, Haste, Plan }
import ./prices { prices_for_one_game }
import ./referee
import ./rules { is_always_winnable }
import ./world { ChestId, DoorId, ItemId, World }

// A hasty attempt is hopeful about this many kinds of key by choice, for this many repairs.
const hopeful_kinds = 3
const hopeful_repairs = 16

// Most seeds need less than either of these. From then on, mending gets half of the effort.
const attempts_before_mending = 8
const work_before_mending = 100_000

// The fill's games are more varied than the pioneer's, so it gets this long to find one by itself.
const usual_work_before_pioneer = 100_000

// Why an attempt failed.
pub type Setback<Doors = List<DoorId>> =
  | unfinished  // The tests ran out before any had.
  | too_few_keys
  | no_chest_left(ItemId)
  | stranded(opened: Doors, blocking: Doors)
  | too_many_games

// The search stopped without an answer. A good placement may still exist.
pub data GaveUp { seed: u64, tests: Int, setback: Setback }

// `prices` has the price of each lock that the chests were filled by.
pub data Shuffled { placement: Placement, prices: List<Size>, tests: Int }

// A world's plan, in the narrowest sets that have room for it.
pub type Shuffler =
  | small(Plan<Bits64, Bits64>)
  | medium(Plan<Bits128, Bits512>)
  | large(Plan<Bits512, Bits1536>)
  | huge(Plan<Wide, Wide>)

pub fn Shuffler.new(world: World) -> Shuffler {
  claim if succeeds { identical(result.world(), world) }

  var items: i128 = 0
  for item in world.items { items += item.copies }
  if items > world.chests.size { fail Flaw.too_few_chests(items, world.chests.size) }

  layout = Layout(world)
  match (gate_room(layout).ceil_div(64), layout.spots.size.ceil_div(64)) {
    (0..=1, 0..=1) => :small(Plan<Bits64, Bits64>(world, layout))
    (0..=2, 0..=8) => :medium(Plan<Bits128, Bits512>(world, layout))
    (0..=8, 0..=24) => :large(Plan<Bits512, Bits1536>(world, layout))
    else => :huge(Plan<Wide, Wide>(world, layout))
  }
}

// The referee has the last word on the game, so no slip in the search can strand a player.
pub fn Shuffler.shuffle(self, seed: u64, effort: Int) -> Shuffled {
  claim if succeeds { is_complete(result.placement, @world()) }
  claim if succeeds { is_always_winnable(@world(), result.placement.contents) }
  claim if succeeds { result.tests <= max(2 * effort, 20_000) }
  claim if fails GaveUp(outcome) { outcome.tests <= max(2 * effort, 20_000) }

  shuffled = match self {
    :small(plan) => shuffle_once(plan, seed, effort)
    :medium(plan) => shuffle_once(plan, seed, effort)
    :large(plan) => shuffle_once(plan, seed, effort)
    :huge(plan) => shuffle_once(plan, seed, effort)
  }

  if not referee.approves(shuffled.placement.world, shuffled.placement.contents, shuffled.prices) {
    panic("the explorer only accepts a placement that can't strand the player")
  }

  shuffled
}

pub spec fn Shuffler.world(self) -> World {
  match self {
    :small(plan) => plan.world
    :medium(plan) => plan.world
    :large(plan) => plan.world
    :huge(plan) => plan.world
  }
}

// Every copy of every item is in a chest, and there are no others.
spec fn is_complete(placement: Placement, world: World) -> Bool {
  identical(placement.world, world)
    and every id, item in world.items { copies_in(placement.contents, id) == item.copies }
}

fn shuffle_once<D: Bits, C: Bits>(plan: Plan<D, C>, seed: u64, effort: Int) -> Shuffled {
  claim if succeeds { is_complete(result.placement, plan.world) }

  var search = Search(plan)
  search.shuffle(seed, effort)
}

// It can be used for one seed after another, which saves making its lists again.
pub type Search<D: Bits, C: Bits> {
  plan: read Plan<D, C>,
  placer: Placer<D, C>,
  explorer: Explorer<D, C>,
  rng: Rng = random.new(0),
  meter: Meter = Meter(0),
  work_before_pioneer: Int = usual_work_before_pioneer,
  pioneer_runs: Int = 0,
  pioneer_credit: Int = 0,  // The fills that it could stand in for have done this much more work.
  setback: Setback<D> = :unfinished,
}

pub fn Search.new<D: Bits, C: Bits>(plan: Plan<D, C>) -> Search<D, C> {
  Search {
    plan,
    placer: Placer(plan.chart, plan.equipped, plan.allowed),
    explorer: Explorer(plan.chart, plan.locks_behind, plan.safe_prices),
  }
}

// Once it has spent its effort, it starts no further attempt or repair, and the meter cuts off one
// that goes on too long. More effort can find a placement where less gave up, but never a different
// one.
pub fn Search.shuffle(
  edit self,
  seed: u64,
  effort: Int,
  least_limit: Size = usual_least_limit,
) -> Shuffled {
  claim if succeeds { is_complete(result.placement, old @plan.world) }

  // A seed stops within twice its effort, whether or not it gets a game.
  claim if succeeds { result.tests <= max(2 * effort, least_limit) }
  claim if fails GaveUp(outcome) { outcome.tests <= max(2 * effort, least_limit) }

  // The placement is the one that the explorer accepted.
  claim if succeeds {
    last Explorer<D, C>.explore(_, game, _, _) returned :winnable
      and game.shows(result.placement.contents, @plan.chart.layout.roles)
  }

  (@rng, @meter, @setback) = (random.new(seed), Meter(effort, least_limit), :unfinished)
  (@pioneer_runs, @pioneer_credit) = (0, 0)
  var attempt = Attempt { number: 1, patience: @least_patience() }, mending: Mending<D>? = none
  loop {
    invariant @meter.limit <= max(2 * effort, least_limit)

    work_before = @meter.work()
    tried = @try_once(attempt) catch OutOfTests(_) { break }
    if tried is some(shuffled) { return shuffled }
    more = if @setback is :too_many_games { attempt.patience } else { @least_patience() }
    @add_patience(edit attempt, more)

    if mending is none and @should_mend(attempt) { mending = @start_mending() }
    if edit mending is some(under_way) {
      under_way.credit += @meter.work() - work_before
      mended = @mend_for_a_while(edit under_way, edit attempt) catch OutOfTests(_) { break }
      if mended is some(shuffled) { return shuffled }
    }

    if @meter.is_spent() { break }
    attempt.may_pioneer = @should_pioneer(mending)
    attempt.number += 1
  }

  fail GaveUp { seed, tests: @meter.tests, setback: @setback_by_doors() }
}

fn Search.should_mend(self, attempt: Attempt) -> Bool {
  not @plan.chart.layout.keys.is_empty()
    and (attempt.number >= attempts_before_mending or @meter.work() >= work_before_mending)
}

// Once a draft has been filled, the trouble is with the keys and not with the fill.
fn Search.should_pioneer(self, mending: Mending<D>?) -> Bool {
  @meter.work() >= @work_before_pioneer and not (mending?.has_filled_a_draft else false)
}

// Only what would use up the effort anyway is cut off, so more effort never gives another game.
fn Search.add_patience(self, edit attempt: Attempt, more: Int) {
  effort_left = max(@least_patience(), @meter.effort_left())
  attempt.patience += min(more, effort_left - attempt.patience)
}

fn Search.least_patience(self) -> Int { 256 + @plan.world.chests.size }

// `patience` is how many evictions a fill may make, and how many tests the explorer may. It grows,
// so that one unlucky attempt can't use up the effort, and a world that needs more gets it in the
// end.
type Attempt { number: Int, patience: Int, may_pioneer: Bool = false }

// A hasty attempt places items in a random order, and raises a price straight to the safe one,
// which suits most worlds. Every second attempt is careful, for worlds that have little slack: it
// starts with the items that have the fewest places, and raises a price no more than it has to.
fn Attempt.is_careful(self) -> Bool { @number % 2 == 0 }

fn Search.try_once(edit self, attempt: Attempt) -> Shuffled? {
  claim identical(@plan.world, (old self).plan.world), @meter.limit == old @meter.limit
  claim if succeeds and result is some(shuffled) {
    identical(shuffled.placement.world, @plan.world)
      and shuffled.tests == @meter.tests
      and every left in shuffled.placement.unplaced { left == 0 }
  }

  claim if succeeds and result is some(shuffled) {
    last Explorer<D, C>.explore(_, game, _, _) returned :winnable
      and game.shows(shuffled.placement.contents, @plan.chart.layout.roles)
  }

  var placement = Placement(@plan.world), prices = @first_prices(attempt), repairs = 0
  work_before = @meter.work()
  @placer.clear()
  @meter.count_test()  // This is for the first prices.
  loop {
    if not @set_prices(prices) {
      if @setback is :unfinished { @setback = :too_few_keys }
      return none
    }

    @placer.lift_unreachable(edit placement)
    @fill(edit placement, attempt.is_careful(), attempt.patience) catch DeadEnd(dead_end) {
      // If a standstill led to this, it tells the designer more.
      if @setback is :unfinished | :too_few_keys { @setback = :no_chest_left(dead_end.item) }
      if repairs > 0 or not attempt.may_pioneer or not @placer.has_room(placement) { return none }
      contents = try @pioneer(prices, credit: @meter.work() - work_before)
      placement = Placement(@plan.world)
      @placer.load(edit placement, contents, pinned: @plan.chart.no_spots())
      continue
    }

    verdict = @judge(placement, prices, attempt.patience)
    if verdict is :winnable { return Shuffled { placement, prices, tests: @meter.tests } }

    standstill = @explorer.standstill()
    @setback = if verdict is :stranded {
      :stranded(standstill.opened, standstill.blocking)
    } else {
      :too_many_games
    }

    if @meter.is_spent() { return none }
    @raise_prices(edit prices, standstill.blocking, attempt)
    repairs += 1
    if repairs == hopeful_repairs and not attempt.is_careful() {
      @play_safe(edit prices, except: [])
    }
  }
}

// It gets about as much work as the fills that failed, since a later one may yet succeed.
fn Search.pioneer(edit self, prices: [Size], credit: Int) -> List<ItemId?>? {
  @pioneer_credit += credit
  if @pioneer_credit <= 0 { return none }
  work_before = @meter.work()
  pioneer = Pioneer(@plan, prices, @placer.usable_chests())
  @pioneer_runs += 1
  contents = pioneer.place(is_thrifty: @pioneer_runs % 2 == 0, edit @rng, edit @meter)
  @pioneer_credit -= @meter.work() - work_before
  contents
}

inline fn Search.set_prices(edit self, prices: [Size]) -> Bool {
  @meter.count_test()  // This is for the goal.
  @meter.count_test()  // This is for the items that are out of reach.
  @meter.count_visits(@plan.world.chests.size + prices.size)
  @placer.set_prices(prices)
}

inline fn Search.fill(edit self, edit placement: Placement, is_careful: Bool, patience: Int) {
  order = @placing_order(placement, is_careful)
  @placer.fill(edit placement, order, edit @rng, patience, edit @meter)
}

// The placer has to have just filled this placement.
inline fn Search.judge(edit self, placement: Placement, prices: [Size], patience: Int) -> Verdict {
  game = Game { loot: @placer.loot, filled: @placer.filled, hoped_prices: prices }
  verdict = @explorer.explore(game, patience, edit @meter)
  if verdict is :winnable and not game.shows(placement.contents, @plan.chart.layout.roles) {
    panic("the placer's masks follow its placement")
  }

  verdict
}

// Each kind of key that starts below its safe prices brings some repairs. So a hasty attempt is
// only hopeful about the kinds that have to be, and a few others for variety.
fn Search.first_prices(edit self, attempt: Attempt) -> List<Size> {
  var prices = prices_for_one_game(@plan.chart, @plan.equipped, @plan.safe_prices, edit @rng)
  if not attempt.is_careful() { @play_mostly_safe(edit prices) }
  prices
}

fn Search.play_mostly_safe(edit self, edit prices: [Size]) {
  keys = @plan.chart.layout.keys
  hopeful = @rng.sample(keys, min(hopeful_kinds, keys.size))
  @play_safe(edit prices, except: hopeful)
}

fn Search.play_safe(self, edit prices: [Size], except: [ItemId]) {
  for id, lock in @plan.chart.layout.locks {
    if not @plan.is_tight[lock.kind] and not except.has(lock.key) {
      prices[id] = @plan.safe_prices[id]
    }
  }
}

fn Search.placing_order(edit self, placement: Placement, is_careful: Bool) -> List<ItemId> {
  claim every item, left in placement.unplaced { result.count(id => id == item) == left }

  var order = List<ItemId>()
  order.reserve(placement.contents.size)
  for item, copies in placement.unplaced {
    invariant every other, left in placement.unplaced {
      order.count(id => id == other) == if other < item { left } else { 0 }
    }

    order.grow_by(copies, item)
  }

  @rng.shuffle(edit order)
  if is_careful {
    order.sort_by_int(item => @plan.place_counts[item])
    return order
  }

  by_haste(order, @plan.hastes)
}

// Does what `sorted_by` would, without a branch that depends on the shuffled order.
fn by_haste(items: [ItemId], hastes: [Haste]) -> List<ItemId> {
  claim every item: ItemId {
    result.count(id => id == item) == items.count(id => id == item)
  }

  // An item whose turn it isn't is written too, and then written over.
  var sorted = List<ItemId>.filled(items.size + 1, 0), end: Size = 0
  for turn in 0..3 {
    for at, next in items {
      invariant every item: ItemId {
        sorted[..end].count(id => id == item)
          == if item >= hastes.size or Int(hastes[item]) > turn {
            0
          } else if Int(hastes[item]) == turn {
            items[..at].count(id => id == item)
          } else {
            items.count(id => id == item)
          }
      }

      invariant every item in items[..at] { item < hastes.size }

      sorted[end] = next
      end += Int(Int(hastes[next]) == turn)
    }
  }

  sorted.truncate(end)
  sorted
}

fn Search.raise_prices(self, edit prices: [Size], blocking: D, attempt: Attempt) {
  var has_raised = false
  blocking.each(lock => {
    keys_found = @explorer.keys_found(lock)
    if prices[lock] > keys_found { return }
    is_gradual = attempt.is_careful() or @plan.is_tight[@plan.chart.layout.locks[lock].kind]
    prices[lock] = if is_gradual { keys_found + 1 } else { @plan.safe_prices[lock] }
    has_raised = true
  })

  if not has_raised {
    panic("the fill got past this standstill, so some lock was too cheap")
  }
}

fn Search.setback_by_doors(self) -> Setback {
  match @setback {
    :unfinished => :unfinished
    :too_few_keys => :too_few_keys
    :no_chest_left(item) => :no_chest_left(item)
    :stranded(opened, blocking) => :stranded(@doors_of(opened), @doors_of(blocking))
    :too_many_games => :too_many_games
  }
}

fn Search.doors_of(self, locks: D) -> List<DoorId> {
  locks.members().map(lock => @plan.chart.layout.gates[lock].door)
}
