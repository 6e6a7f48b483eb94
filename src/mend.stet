// Mends one placement, a kind of key at a time, for worlds that the attempts don't solve.
//
// An attempt has to be lucky in every dungeon at once, and can only stop a key from being wasted by
// raising a price, which may give up chests that are needed. A draft may delay the tool that let
// the key be wasted instead. And a repair that leads to a dead end is taken back, so what has been
// learned about the other dungeons is kept.
part of search

// Most seeds need less than either of these. From then on, mending gets half of the effort.
const attempts_before_mending = 8
const work_before_mending = 100_000

// A few random games find most faults much sooner than the explorer does.
const random_games = 8

// After this many dead ends in a row, it looks further for a tool to delay.
const dead_ends_before_fetching = 2

// This often, a dead end is blamed on more than the kind of key that was being repaired.
const dead_ends_per_shake = 8

type Draft {
  contents: List<ItemId?>,
  prices: List<Size>,
  pins: List<Size?>,  // A chest with a delayed tool has the kind of key that the delay protects.
}

type Mending<D: Bits> {
  draft: Draft,
  standstill: Standstill<D>? = none,  // The draft strands a player here.
  has_filled_a_draft: Bool = false,
  dead_ends: Int = 0,
  dead_ends_in_a_row: Int = 0,
  credit: Int = 0,  // The attempts have done this much more work than it has, since it began.
}

fn Search.should_mend(self, attempt: Attempt) -> Bool {
  not @plan.chart.layout.keys.is_empty()
    and (attempt.number >= attempts_before_mending or @meter.work() >= work_before_mending)
}

// The locks start as cheap as they can be, so that no chest is given up without a reason.
fn Search.start_mending(self) -> Mending<D> {
  (chests, locks) = (@plan.world.chests.size, @plan.safe_prices.size)
  Mending<D> {
    draft: Draft {
      contents: List.filled(chests, none),
      prices: List.filled(locks, 1),
      pins: List.filled(chests, none),
    },
  }
}

// Goes on until it has done as much work as the attempts have.
fn Search.mend_for_a_while(
  edit self,
  edit mending: Mending<D>,
  edit patience: Patience,
) -> Shuffled? {
  claim @is_continuing(old self)
  claim if succeeds and result is some(shuffled) { @has_just_accepted(shuffled) }

  while mending.credit > 0 and not @meter.is_spent() {
    work_before = @meter.work()
    if @mend(edit mending, edit patience) is some(shuffled) { return shuffled }
    mending.credit -= @meter.work() - work_before
  }

  none
}

// Makes one repair, and judges the result. It shares the attempts' patience.
fn Search.mend(edit self, edit mending: Mending<D>, edit patience: Patience) -> Shuffled? {
  claim @is_continuing(old self)
  claim if succeeds and result is some(shuffled) { @has_just_accepted(shuffled) }

  var draft = copy mending.draft, placement = Placement(@plan.world)
  kind = @repair(edit draft, mending)

  // A draft that's new, or had too many games to try them all, is quicker to judge at safe prices.
  if kind is none and mending.dead_ends_in_a_row == 0 { @play_mostly_safe(edit draft.prices) }
  evictions = if kind is none { patience.amount } else { patience.least }
  if not @complete(draft, edit placement, evictions) {
    @back_off(edit mending, kind)
    patience.trim(@meter)
    return none
  }

  verdict: Verdict = if @strands_by_chance(draft.prices) {
    :stranded
  } else {
    @judge(placement, draft.prices, patience.amount)
  }

  if verdict is :winnable {
    return Shuffled { placement, prices: draft.prices, tests: @meter.tests }
  }

  mending.draft = Draft { ..draft, contents: placement.contents }
  mending.standstill = if verdict is :stranded { @explorer.standstill() } else { none }
  (mending.has_filled_a_draft, mending.dead_ends_in_a_row) = (true, 0)
  if verdict is :undecided { patience.double(@meter) } else { patience.trim(@meter) }
  none
}

// Delays a tool or raises some prices, for one kind of key that ran out, and returns that kind.
fn Search.repair(edit self, edit draft: Draft, mending: Mending<D>) -> Size? {
  Standstill { opened, blocking } = try mending.standstill
  locks = @plan.chart.layout.locks
  keys_spent = @plan.chart.locks_by_kind.map(of_kind => opened.count_in(of_kind))
  too_cheap = blocking.members().filter(lock => draft.prices[lock] <= keys_spent[locks[lock].kind])
  chosen = @rng.choice(too_cheap) else panic("the fill got past this standstill")
  kind = locks[chosen].kind

  // Either repair would often do, and games vary more if it's left to chance. But dead ends show
  // that there are few chests to give up.
  if @rng.below(2 + mending.dead_ends) > 0 and @find_delay(mending, opened, kind) is some(move) {
    draft.contents[move.to] = draft.contents[move.from].take()
    (draft.pins[move.from], draft.pins[move.to]) = (none, kind)
    return kind
  }

  for lock in too_cheap {
    if locks[lock].kind == kind { draft.prices[lock] = keys_spent[kind] + 1 }
  }

  kind
}

// It keeps this kind's earlier delays, or two of them could undo each other for ever.
fn Search.find_delay(edit self, mending: Mending<D>, opened: D, kind: Size) -> Move? {
  draft = mending.draft
  pinned = @chests_where(chest => draft.pins[chest] == kind)
  delayer = Delayer(@plan, draft.contents, pinned, draft.prices, opened, kind)
  var move = delayer.find_move(fetched: pinned, edit @rng, edit @meter)
  if move is none and mending.dead_ends_in_a_row >= dead_ends_before_fetching {
    move = delayer.find_move(fetched: @chests_where(_ => true), edit @rng, edit @meter)
  }

  move
}

// Fills an empty placement as the draft says, and finds chests for the items that it leaves out or
// out of reach. Returns false at a dead end.
fn Search.complete(edit self, draft: Draft, edit placement: Placement, evictions: Int) -> Bool {
  claim identical(placement.world, (old placement).world), @meter.limit == old @meter.limit
  claim if succeeds and result {
    every left in placement.unplaced { left == 0 }
  }

  pinned = @chests_where(chest => draft.pins[chest] is not none)
  @placer.load(edit placement, draft.contents, pinned)
  could_fit = @set_prices(draft.prices) and @placer.has_room(placement)
  @meter.count_test()  // Lifting counts as a test, even when there's no need to make it.
  if not could_fit or not @placer.lift_around_pins(edit placement) { return false }
  @fill(edit placement, is_careful: true, evictions) catch DeadEnd(_) { return false }
  true
}

fn Search.strands_by_chance(edit self, prices: [Size]) -> Bool {
  game = Game { loot: @placer.loot, filled: @placer.filled, hoped_prices: prices }
  for _ in 0..random_games {
    @meter.count_visits(@plan.world.chests.size)
    if @explorer.strands_by_chance(game, edit @rng, edit @meter) { return true }
  }

  false
}

// Starts this kind of key afresh. But the fault may be with another kind that has given up too many
// chests, or with where the items that aren't pinned happen to be, so at times it shakes those up.
fn Search.back_off(edit self, edit mending: Mending<D>, kind: Size?) {
  edit draft = mending.draft
  if kind is some(repaired) { draft.forget(repaired, @plan.chart.layout) }
  mending.dead_ends += 1
  mending.dead_ends_in_a_row += 1
  if mending.dead_ends % dead_ends_per_shake > 0 { return }

  other = @rng.below(@plan.chart.layout.keys.size)
  draft.forget(other, @plan.chart.layout)
  for chest, pin in draft.pins {
    if pin is none { draft.contents[chest] = none }
  }

  mending.standstill = none
}

fn Draft.forget(edit self, kind: Size, layout: Layout) {
  for id, lock in layout.locks {
    if lock.kind == kind { @prices[id] = 1 }
  }

  for edit pin in @pins {
    if pin == kind { pin = none }
  }
}

fn Search.chests_where(self, is_wanted: fn(ChestId) -> Bool) -> C {
  var chests = @plan.chart.no_spots()
  for chest in 0..@plan.world.chests.size {
    if is_wanted(chest) { chests.add(chest) }
  }

  chests
}
