// Searches for a placement that can't strand the player.
//
// It makes one attempt after another. If the first few all fail, they take turns with the mending
// of one placement. If it's the fill that keeps coming to a dead end, the pioneer places the items
// instead.
part attempt, mend, pioneering

import random { Rng }
import ./bits { Bits }
import ./delay { Delayer, Move }
import ./explore { Explorer, Game, Standstill, Verdict }
import ./layout { Layout }
import ./meter { Meter, OutOfTests, usual_least_limit }
import ./order { placing_order }
import ./patience { Patience }
import ./pioneer { Pioneer }
import ./placement { Placement, copies_in }
import ./placer { DeadEnd, Placer }
import ./plan { Plan }
import ./prices { prices_for_one_game }
import ./world { ChestId, DoorId, ItemId, World }

// Why an attempt failed.
pub type Setback<Doors = List<DoorId>> =
  | unfinished  // The tests ran out before any had.
  | too_few_keys
  | no_chest_left(ItemId)
  | stranded(opened: Doors, blocking: Doors)
  | too_many_games

// The search stopped without an answer. A good placement may still exist.
pub data GaveUp { seed: u64, tests: Int, setback: Setback }

// `prices` has the price of each lock that the chests were filled by.
pub data Shuffled { placement: Placement, prices: List<Size>, tests: Int }

// Every copy of every item is in a chest, and there are no others.
pub spec fn is_complete(placement: Placement, world: World) -> Bool {
  identical(placement.world, world)
    and every id, item in world.items { copies_in(placement.contents, id) == item.copies }
}

// It can be used for one seed after another, which saves making its lists again.
pub type Search<D: Bits, C: Bits> {
  plan: read Plan<D, C>,
  placer: Placer<D, C>,
  explorer: Explorer<D, C>,
  rng: Rng = random.new(0),
  meter: Meter = Meter(0),
  setback: Setback<D> = :unfinished,
}

pub fn Search.new<D: Bits, C: Bits>(plan: Plan<D, C>) -> Search<D, C> {
  Search {
    plan,
    placer: Placer(plan.chart, plan.equipped, plan.allowed),
    explorer: Explorer(plan.chart, plan.locks_behind, plan.safe_prices),
  }
}

// Once it has spent its effort, it starts no further attempt or repair, and the meter cuts off one
// that goes on too long. More effort can find a placement where less gave up, but never a different
// one.
pub fn Search.shuffle(
  edit self,
  seed: u64,
  effort: Int,
  least_limit: Size = usual_least_limit,
  work_before_pioneer: Int = usual_work_before_pioneer,
) -> Shuffled {
  claim if succeeds { is_complete(result.placement, old @plan.world) }
  claim if succeeds { @explorer_accepted(result.placement) }

  // A seed stops within twice its effort, whether or not it gets a game.
  claim if succeeds { result.tests <= max(2 * effort, least_limit) }
  claim if fails GaveUp(outcome) { outcome.tests <= max(2 * effort, least_limit) }

  (@rng, @meter, @setback) = (random.new(seed), Meter(effort, least_limit), :unfinished)
  var attempt = Attempt { number: 1 }, patience = Patience(@plan.world)
  var mending: Mending<D>? = none, pioneering = Pioneering {}
  loop {
    invariant @meter.limit <= max(2 * effort, least_limit)

    work_before = @meter.work()
    tried = @try_once(attempt, patience.amount, edit pioneering) catch OutOfTests(_) { break }
    if tried is some(shuffled) { return shuffled }
    if @setback is :too_many_games { patience.double(@meter) } else { patience.grow(@meter) }

    if mending is none and @should_mend(attempt) { mending = @start_mending() }
    if edit mending is some(under_way) {
      under_way.credit += @meter.work() - work_before
      mended = @mend_for_a_while(edit under_way, edit patience) catch OutOfTests(_) { break }
      if mended is some(shuffled) { return shuffled }
    }

    if @meter.is_spent() { break }
    pioneering.is_due = @should_pioneer(mending, work_before_pioneer)
    attempt.number += 1
  }

  fail GaveUp { seed, tests: @meter.tests, setback: @setback_by_doors() }
}

// It's still on the same world, and has the same limit on its tests.
spec fn Search.is_continuing(self, before: Search<D, C>) -> Bool {
  identical(@plan.world, before.plan.world) and @meter.limit == before.meter.limit
}

// This has every item placed and every test counted, and is what the explorer last accepted.
spec fn Search.has_just_accepted(self, shuffled: Shuffled) -> Bool {
  identical(shuffled.placement.world, @plan.world)
    and (every left in shuffled.placement.unplaced { left == 0 })
    and shuffled.tests == @meter.tests
    and @explorer_accepted(shuffled.placement)
}

spec fn Search.explorer_accepted(self, placement: Placement) -> Bool {
  last Explorer<D, C>.explore(_, game, _, _) returned :winnable
    and game.shows(placement.contents, @plan.chart.layout.roles)
}

// Returns whether the goal can be reached at these prices.
inline fn Search.set_prices(edit self, prices: [Size]) -> Bool {
  @meter.count_test()
  @meter.count_visits(@plan.world.chests.size + prices.size)
  @placer.set_prices(prices)
}

inline fn Search.fill(edit self, edit placement: Placement, is_careful: Bool, patience: Int) {
  order = placing_order(@plan, placement, is_careful, edit @rng)
  @placer.fill(edit placement, order, edit @rng, patience, edit @meter)
}

// The placer has to have just filled this placement.
inline fn Search.judge(edit self, placement: Placement, prices: [Size], patience: Int) -> Verdict {
  game = Game { loot: @placer.loot, filled: @placer.filled, hoped_prices: prices }
  verdict = @explorer.explore(game, patience, edit @meter)
  if verdict is :winnable and not game.shows(placement.contents, @plan.chart.layout.roles) {
    panic("the placer's masks follow its placement")
  }

  verdict
}

fn Search.setback_by_doors(self) -> Setback {
  match @setback {
    :unfinished => :unfinished
    :too_few_keys => :too_few_keys
    :no_chest_left(item) => :no_chest_left(item)
    :stranded(opened, blocking) => :stranded(@doors_of(opened), @doors_of(blocking))
    :too_many_games => :too_many_games
  }
}

fn Search.doors_of(self, locks: D) -> List<DoorId> {
  locks.members().map(lock => @plan.chart.layout.gates[lock].door)
}
