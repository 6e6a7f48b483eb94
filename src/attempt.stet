// One attempt at a placement, which starts from empty chests.
//
// It starts out hopeful, with locks priced for one random game. It fills the chests and has the
// explorer try every other game. Where one gets stuck, the locks that stopped it were too cheap, so
// their prices go up, and the items that are now out of reach are placed again. Prices only rise,
// and at the safe ones nobody gets stuck, so an attempt ends in a good placement or a dead end.
part of search

// A hasty attempt is hopeful about this many kinds of key by choice, for this many repairs.
const hopeful_kinds = 3
const hopeful_repairs = 16

type Attempt { number: Int }

// A hasty attempt places items in a random order, and raises a price straight to the safe one,
// which suits most worlds. Every second attempt is careful, for worlds that have little slack: it
// starts with the items that have the fewest places, and raises a price no more than it has to.
fn Attempt.is_careful(self) -> Bool { @number % 2 == 0 }

fn Search.try_once(
  edit self,
  attempt: Attempt,
  patience: Int,
  edit pioneering: Pioneering,
) -> Shuffled? {
  claim @is_continuing(old self)
  claim if succeeds and result is some(shuffled) { @has_just_accepted(shuffled) }

  work_before = @meter.work()
  var placement = Placement(@plan.world), prices = @first_prices(attempt)
  @placer.clear()
  var outcome = @refill(edit placement, prices, attempt, patience)
  if outcome is :dead_end and pioneering.is_due and @placer.has_room(placement) {
    contents = try @pioneer(edit pioneering, prices, wasted_work: @meter.work() - work_before)
    placement = Placement(@plan.world)
    @placer.load(edit placement, contents, pinned: @plan.chart.no_spots())

    // This finds nothing to move, unless the pioneer has slipped.
    outcome = @refill(edit placement, prices, attempt, patience)
  }

  if outcome is not :filled { return none }
  @repair_until_safe(placement, prices, attempt, patience)
}

type Refill = filled | goal_out_of_reach | dead_end

// Places each item that's in no chest, or is out of reach at these prices.
fn Search.refill(
  edit self,
  edit placement: Placement,
  prices: [Size],
  attempt: Attempt,
  patience: Int,
) -> Refill {
  claim @is_continuing(old self), identical(placement.world, (old placement).world)
  claim if succeeds and result is :filled {
    every left in placement.unplaced { left == 0 }
  }

  reaches_goal = @set_prices(prices)
  @meter.count_test()  // Lifting counts as a test, even when there's no need to make it.
  if not reaches_goal {
    if @setback is :unfinished { @setback = :too_few_keys }
    return :goal_out_of_reach
  }

  @placer.lift_unreachable(edit placement)
  @fill(edit placement, attempt.is_careful(), patience) catch DeadEnd(dead_end) {
    // If a standstill led to this, it tells the designer more.
    if @setback is :unfinished | :too_few_keys { @setback = :no_chest_left(dead_end.item) }
    return :dead_end
  }

  :filled
}

// Judges a placement that has just been filled, and raises the prices for as long as that fails.
fn Search.repair_until_safe(
  edit self,
  take first: Placement,
  take first_prices: List<Size>,
  attempt: Attempt,
  patience: Int,
) -> Shuffled? {
  proved require identical(first.world, @plan.world), every left in first.unplaced { left == 0 }
  claim @is_continuing(old self)
  claim if succeeds and result is some(shuffled) { @has_just_accepted(shuffled) }

  var placement = take first, prices = take first_prices, repairs = 0
  loop {
    verdict = @judge(placement, prices, patience)
    if verdict is :winnable { return Shuffled { placement, prices, tests: @meter.tests } }

    standstill = @explorer.standstill()
    @setback = if verdict is :stranded {
      :stranded(standstill.opened, standstill.blocking)
    } else {
      :too_many_games
    }

    if @meter.is_spent() { return none }
    repairs += 1
    @raise_prices(edit prices, standstill.blocking, attempt)
    if repairs == hopeful_repairs and not attempt.is_careful() {
      @play_safe(edit prices, except: [])
    }

    if @refill(edit placement, prices, attempt, patience) is not :filled { return none }
  }
}

// Each kind of key that starts below its safe prices brings some repairs. So a hasty attempt is
// only hopeful about the kinds that have to be, and a few others for variety.
fn Search.first_prices(edit self, attempt: Attempt) -> List<Size> {
  @meter.count_test()
  var prices = prices_for_one_game(@plan.chart, @plan.equipped, @plan.safe_prices, edit @rng)
  if not attempt.is_careful() { @play_mostly_safe(edit prices) }
  prices
}

fn Search.play_mostly_safe(edit self, edit prices: [Size]) {
  keys = @plan.chart.layout.keys
  hopeful = @rng.sample(keys, min(hopeful_kinds, keys.size))
  @play_safe(edit prices, except: hopeful)
}

fn Search.play_safe(self, edit prices: [Size], except: [ItemId]) {
  for id, lock in @plan.chart.layout.locks {
    if not @plan.is_tight[lock.kind] and not except.has(lock.key) {
      prices[id] = @plan.safe_prices[id]
    }
  }
}

fn Search.raise_prices(self, edit prices: [Size], blocking: D, attempt: Attempt) {
  var has_raised = false
  blocking.each(lock => {
    keys_found = @explorer.keys_found(lock)
    if prices[lock] > keys_found { return }
    is_gradual = attempt.is_careful() or @plan.is_tight[@plan.chart.layout.locks[lock].kind]
    prices[lock] = if is_gradual { keys_found + 1 } else { @plan.safe_prices[lock] }
    has_raised = true
  })

  if not has_raised {
    panic("the fill got past this standstill, so some lock was too cheap")
  }
}
