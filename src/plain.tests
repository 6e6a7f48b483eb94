// The search, written as plainly as it can be. It makes the same choices from the same random
// numbers as the program, but answers each reachability test afresh, with the model's player.
import random { Rng }
import ./model { Progress }
import ./plan { Flaw }
import ./search { GaveUp, Setback }
import ./world { ChestId, Door, DoorId, ItemId, Need, World }

// The tests give the program this too, since they could never wait for its usual figure.
pub const work_before_pioneer = 200

pub data Shuffled { contents: List<ItemId?>, tests: Int }

// This has an entry for each door. A lock with no price stays shut.
type Prices = List<Size?>

data Reach { progress: Progress, opened: List<DoorId>, shut: List<DoorId> }
type Verdict = winnable | stranded(Reach) | undecided(Reach)

pub type Search {
  world: read World,
  locks: List<DoorId>,
  keys: List<ItemId> = [],
  safe: Prices = [],
  tight_keys: List<ItemId> = [],
  place_counts: List<Size> = [],
  rng: Rng = random.new(0),
  tests: Int = 0,
  most_tests: Int = 0,
  seed: u64 = 0,
  visits: Int = 0,
  patience: Int = 0,
  pioneer_runs: Int = 0,
  pioneer_credit: Int = 0,
  setback: Setback = :unfinished,
}

pub fn Search.new(world: World) -> Search {
  items = world.every_item().sum()
  if items > world.chests.size { fail Flaw.too_few_chests(items, world.chests.size) }

  var search = Search { world, locks: ids(world.doors.size, id => world.doors[id].key is not none) }
  search.keys = Set.of(search.locks.map(lock => search.key_of(lock))).keys()
  one_each = search.priced(_ => 1)
  if not search.equipped(one_each).progress.is_at_goal(world) { fail Flaw.goal_out_of_reach }
  for item, copies in world.every_item() {
    places = search.places_for(item, copies - 1, one_each)
    if places < copies { fail Flaw.no_place_for(item) }
    search.place_counts.push(places)
  }

  search.safe = search.priced(lock => {
    elsewhere = search.equipped(search.priced(other => if other == lock { none } else { 0 }))
    search.spent(elsewhere.opened, search.key_of(lock)) + 1
  })

  search.tight_keys = search.keys.filter(key => search.is_tight(key))
  search
}

fn Search.is_tight(self, key: ItemId) -> Bool {
  prices = @priced(lock => if @key_of(lock) == key { @safe[lock] } else { 0 })
  for copies in 0..@world.items[key].copies {
    if @places_for(key, copies, prices) <= copies { return true }
  }

  @equipped(prices).progress != @equipped(@priced(_ => 0)).progress
}

fn Search.places_for(self, item: ItemId, copies: Size, prices: Prices) -> Size {
  var in_hand = @world.every_item()
  in_hand[item] = copies
  @usable_chests(item, @reach(prices, in_hand, @no_contents())).size
}

pub fn Search.shuffle(edit self, seed: u64, effort: Int, least_limit: Size) -> Shuffled {
  (@rng, @tests, @visits, @setback) = (random.new(seed), 0, 0, :unfinished)
  (@seed, @most_tests) = (seed, max(2 * effort, least_limit))
  (@patience, @pioneer_runs, @pioneer_credit) = (@least_patience(), 0, 0)
  var attempts = 0, mending: Mending? = none, credit = 0, may_pioneer = false
  loop {
    var work_before = @work()
    attempts += 1
    if @try_once(attempts % 2 == 0, may_pioneer, @patience, effort) is some(contents) {
      return Shuffled { contents, tests: @tests }
    }

    @add_patience(if @setback is :too_many_games { @patience } else { @least_patience() }, effort)
    if mending is none and not @keys.is_empty() and (attempts >= 8 or @work() >= 100_000) {
      draft = Draft { contents: @no_contents(), prices: @priced(_ => 1), pins: @no_contents() }
      mending = Mending { draft }
    }

    if edit mending is some(under_way) {
      credit += @work() - work_before
      while credit > 0 and not @has_spent(effort) {
        work_before = @work()
        if @mend(edit under_way, effort) is some(contents) {
          return Shuffled { contents, tests: @tests }
        }

        credit -= @work() - work_before
      }
    }

    if @has_spent(effort) { fail GaveUp { seed, tests: @tests, setback: @setback } }
    may_pioneer = @work() >= work_before_pioneer and mending?.has_filled != true
  }
}

fn Search.least_patience(self) -> Int { 256 + @world.chests.size }

fn Search.add_patience(edit self, more: Int, effort: Int) {
  @patience = min(@patience + more, max(@least_patience(), effort - @tests))
}

fn Search.work(self) -> Int { @tests + @visits / 128 }

fn Search.has_spent(self, effort: Int) -> Bool { @tests >= effort or @visits >= 128 * effort }

fn Search.try_once(
  edit self,
  is_careful: Bool,
  may_pioneer: Bool,
  patience: Int,
  effort: Int,
) -> List<ItemId?>? {
  work_before = @work()
  var contents = @no_contents(), prices = @prices_for_one_game(), repairs = 0
  if not is_careful {
    hopeful = @rng.sample(@keys, min(3, @keys.size))
    @play_safe(edit prices, hopeful)
  }

  loop {
    @visits += contents.size + @locks.size
    reach = @test_reach(prices, @unplaced(contents), contents)
    for chest, is_reached in reach.progress.chests {
      if not is_reached { contents[chest] = none }
    }

    if not @test_reach(prices, @unplaced(contents), contents).progress.is_at_goal(@world) {
      if @setback is :unfinished { @setback = :too_few_keys }
      return none
    }

    if @fill(edit contents, prices, is_careful, patience, pinned: []) is some(homeless) {
      if @setback is :unfinished | :too_few_keys { @setback = :no_chest_left(homeless) }
      usable = chests_in(@equipped(prices))
      if repairs > 0 or not may_pioneer or usable.size < @copies().size { return none }
      @pioneer_credit += @work() - work_before
      if @pioneer_credit <= 0 { return none }
      work_at_start = @work()
      @pioneer_runs += 1
      placed = @pioneer(prices, usable, effort)
      @pioneer_credit -= @work() - work_at_start
      contents = try placed
      continue
    }

    verdict = @explore(contents, prices, patience)
    (:stranded(end) | :undecided(end)) = verdict else return contents
    blocking = @blocking(end)
    @setback = if verdict is :stranded(_) {
      :stranded(end.opened, blocking)
    } else {
      :too_many_games
    }

    if @has_spent(effort) { return none }
    for lock in blocking {
      found = end.progress.found[@key_of(lock)]
      if not is_paid(prices[lock], found) { continue }
      is_gradual = is_careful or @tight_keys.has(@key_of(lock))
      prices[lock] = if is_gradual { found + 1 } else { @safe[lock] }
    }

    repairs += 1
    if repairs == 16 and not is_careful { @play_safe(edit prices, []) }
  }
}

// Returns the item that each copy is of. The pioneer knows a copy by its place in this list.
fn Search.copies(self) -> List<ItemId> {
  var items = List<ItemId>()
  for item, copies in @world.every_item() { items.grow_by(copies, item) }
  items
}

fn chests_in(reach: Reach) -> List<ChestId> {
  ids(reach.progress.chests.size, chest => reach.progress.chests[chest])
}

fn Search.test_holding(edit self, prices: Prices, held: [Size]) -> Reach {
  items = @copies()
  var in_hand = @no_items()
  for each_copy in held { in_hand[items[each_copy]] += 1 }
  @test_reach(prices, in_hand, @no_contents())
}

// The copies that were `taken` to get here have to be in the `earlier` chests.
data Stage {
  taken: List<Size>,
  earlier: List<ChestId>,
  reached: List<ChestId>,
  untried: List<Step>,
}

data Step { taken: List<Size>, gain: Int }

fn Search.pioneer(edit self, prices: Prices, usable: [ChestId], effort: Int) -> List<ItemId?>? {
  items = @copies()
  var holders = List<Size?>.filled(@world.chests.size, none), order = ids(items.size, _ => true)
  var stages: List<Stage> = [
    Stage { taken: order, earlier: usable, reached: [], untried: [Step { taken: [], gain: 0 }] },
  ]
  @rng.shuffle(edit order)
  if not order.all(first => @seat(edit holders, first, stages)) { return none }

  var blame = List.filled(items.size, 0), dead_ends = 0
  while not stages.is_empty() and dead_ends < 256 and not @has_spent(effort) {
    top = stages.size - 1
    step = stages[top].untried.pop() else {
      dead_ends += 1
      var back = top
      if dead_ends % 8 == 0 and top > 0 {
        span = 1 + @rng.below(top)
        back -= @rng.below(span)
      }

      blamed = Step { taken: stages[back].taken, gain: 0 }
      for at in blamed.taken { blame[at] = dead_ends }
      if back < top { stages[back - 1].untried.insert(0, blamed) }
      stages.truncate(back)
      continue
    }

    stages.push(Stage { taken: step.taken, earlier: stages[top].reached, reached: [], untried: [] })
    if not step.taken.all(first => @seat(edit holders, first, stages)) {
      stages.truncate(top + 1)
      continue
    }

    held = stages[1..].flat_map(stage => stage.taken)
    reach = @test_holding(prices, held)
    if chests_in(reach) == usable { return holders.map(holder => holder.map(at => items[at])) }

    var steps = @steps_from(reach, prices, held)
    @rng.shuffle(edit steps)
    steps.sort_by_int(next => order[next.taken[next.taken.size - 1]])
    if @pioneer_runs % 2 == 0 {
      steps.sort_by_int(next => if next.gain >= next.taken.size { usable.size } else { next.gain })
    }

    steps.sort_by_int(next => -(next.taken.map(at => blame[at]).min() else 0))
    (stages[top + 1].reached, stages[top + 1].untried) = (chests_in(reach), steps)
  }

  none
}

// Each series of moves lists the chests that are moved into, and the first is for this copy.
fn Search.seat(edit self, edit holders: [Size?], first: Size, stages: [Stage]) -> Bool {
  items = @copies()
  var series: List<List<ChestId>> = [[]], seen = Set<ChestId>()
  while not series.is_empty() {
    moves = series.remove(0)
    mover = if moves.last() is some(chest) { holders[chest] else panic("it's full") } else { first }
    stage = stages.last_where(later => later.taken.has(mover)) else panic("the first has them all")
    choices = stage.earlier.filter(
      chest => not seen.has(chest) and model.may_hold(@world, chest, items[mover])
    )
    if mover == first and choices.any(chest => holders[chest] == first) { return true }
    if @rng.choice(choices.filter(chest => (holders[chest] else first) == first)) is some(vacant) {
      if holders.find(first) is some(home) { holders[home] = none }
      var moving: Size? = first
      for chest in moves + [vacant] { moving = replace(edit holders[chest], moving) }
      return true
    }

    var full = copy choices
    @visits += full.size
    @rng.shuffle(edit full)
    seen.extend(full)
    for chest in full { series.push(copy moves + [chest]) }
  }

  false
}

fn Search.steps_from(edit self, reach: Reach, prices: Prices, held: [Size]) -> List<Step> {
  (world, reached) = (@world, chests_in(reach).size)
  var doors = @locks + ids(world.doors.size, id => {
    door = world.doors[id]
    door.key is none and (door.is_one_way or door.need is not :all_of([]))
  })

  var chests = ids(world.chests.size, _ => true), steps = List<Step>()
  var starts: List<(Progress, List<Size>)> = [(reach.progress, [])]
  while starts.pop() is some((now, taken)) {
    var needs = List<Need>()
    doors.retain(id => {
      door = world.doors[id]
      if not is_near(now, door) { return true }
      @visits += 1
      if now.rooms[door.from] and now.rooms[door.to] { return false }
      if door.key is none { needs.push(door.need) }
      if door.key is some(key) and prices[id] is some(price) and price <= world.items[key].copies {
        needs.push(:all_of([door.need, :carrying(key, price)]))
      }

      false
    })

    for id in chests {
      if now.rooms[world.chests[id].room] and not now.chests[id] {
        needs.push(world.chests[id].need)
      }
    }

    chests.retain(id => not now.rooms[world.chests[id].room])
    for way in needs.flat_map(need => @ways_to_meet(need, now.found)) {
      @visits += way.size
      more = copy taken + way
      if held.size + more.size > reached { continue }
      further = @test_holding(prices, copy held + more)
      gain = chests_in(further).size - reached
      sees_more = world.doors.any(door => is_near(further.progress, door) != is_near(now, door))
        or world.chests.any(chest => further.progress.rooms[chest.room] != now.rooms[chest.room])
      if gain == 0 and not sees_more { continue }
      if gain < more.size { starts.push((further.progress, more)) }
      steps.push(Step { taken: more, gain })
    }
  }

  steps
}

fn is_near(progress: Progress, door: Door) -> Bool {
  progress.rooms[door.from] or (progress.rooms[door.to] and not door.is_one_way)
}

fn Search.ways_to_meet(edit self, need: Need, found: [Size]) -> List<List<Size>> {
  match need {
    :carrying(item, copies) => {
      first = @world.every_item()[..item].sum()
      [ids(first + copies, at => at >= first + found[item])]
    }
    :any_of(choices) => {
      ways = choices.flat_map(choice => @ways_to_meet(choice, found))
      if model.meets(need, found) { [[]] } else { ways }
    }
    :all_of(parts) => {
      var ways: List<List<Size>> = [[]]
      for part in parts {
        endings = @ways_to_meet(part, found)
        ways = ways.flat_map(way => endings.map(ending => Set.of(copy way + ending).keys()))
        if ways.size > 8 { ways = @rng.sample(ways, 8) }
      }

      ways
    }
  }
}

fn Search.blocking(self, end: Reach) -> List<DoorId> {
  end.shut.filter(lock => {
    door = @world.doors[lock]
    not (end.progress.rooms[door.from] and end.progress.rooms[door.to])
  })
}

// `pins` has, for each chest with a delayed tool, the key that the delay protects.
data Draft { contents: List<ItemId?>, prices: Prices, pins: List<ItemId?> }

data Mending {
  draft: Draft,
  end: Reach? = none,
  dead_ends: Int = 0,
  in_a_row: Int = 0,
  has_filled: Bool = false,
}

fn Search.mend(edit self, edit mending: Mending, effort: Int) -> List<ItemId?>? {
  var draft = copy mending.draft
  key = @repair(edit draft, mending)
  if key is none and mending.in_a_row == 0 {
    hopeful = @rng.sample(@keys, min(3, @keys.size))
    @play_safe(edit draft.prices, hopeful)
  }

  if not @complete(edit draft, if key is none { @patience } else { @least_patience() }) {
    (mending.dead_ends, mending.in_a_row) = (mending.dead_ends + 1, mending.in_a_row + 1)
    if key is some(repaired) { @forget(edit mending.draft, repaired) }
    if mending.dead_ends % 8 == 0 {
      other = @keys[@rng.below(@keys.size)]
      @forget(edit mending.draft, other)
      for chest, pin in mending.draft.pins {
        if pin is none { mending.draft.contents[chest] = none }
      }

      mending.end = none
    }

    @add_patience(0, effort)
    return none
  }

  verdict = @play_at_random(draft.contents) else @explore(draft.contents, draft.prices, @patience)
  if verdict is :winnable { return draft.contents }
  mending.end = if verdict is :stranded(end) { end } else { none }
  (mending.draft, mending.in_a_row, mending.has_filled) = (draft, 0, true)
  @add_patience(if verdict is :undecided(_) { @patience } else { 0 }, effort)
  none
}

fn Search.repair(edit self, edit draft: Draft, mending: Mending) -> ItemId? {
  end = try mending.end
  too_cheap =
    @blocking(end).filter(lock => is_paid(draft.prices[lock], end.progress.found[@key_of(lock)]))
  chosen = try @rng.choice(too_cheap)
  key = @key_of(chosen)
  if @rng.below(2 + mending.dead_ends) > 0 {
    if @delay(edit draft, end, key, fetches_all: false) { return key }
    if mending.in_a_row >= 2 and @delay(edit draft, end, key, fetches_all: true) { return key }
  }

  for lock in too_cheap {
    if @key_of(lock) == key { draft.prices[lock] = end.progress.found[key] + 1 }
  }

  key
}

// Returns whether it moved a tool.
fn Search.delay(edit self, edit draft: Draft, end: Reach, key: ItemId, fetches_all: Bool) -> Bool {
  (contents, chest_count) = (copy draft.contents, @world.chests.size)
  pinned = ids(chest_count, chest => draft.pins[chest] == key)
  with_tools = ids(chest_count, chest => contents[chest] is some(item) and @opens_ways(item))
  fetched = if fetches_all { copy with_tools } else { copy pinned }
  stranding = @priced(lock => {
    if end.opened.has(lock) { 1 } else if @key_of(lock) == key { none } else { draft.prices[lock] }
  })

  var staying = with_tools.filter(chest => contents[chest] == key or pinned.has(chest))
  var suspects = with_tools.filter(chest => not staying.has(chest))
  @rng.shuffle(edit suspects)
  loop {
    var count = 0
    loop {
      reach = @test_with(stranding, contents, staying + suspects[..count], fetched)
      if @spent(reach.opened, key) == @spent(end.opened, key) { break }
      count += 1
    }

    @visits += chest_count
    suspects.truncate(count)
    from = suspects.pop() else return false
    item = contents[from] else panic("a suspect isn't empty")
    others = with_tools.filter(chest => chest != from)
    hoped = @test_with(draft.prices, contents, others, pinned)
    early = @test_with(stranding, contents, others, fetched).progress.chests
    @visits += 2 * chest_count
    late = @usable_chests(item, hoped).filter(chest => not early[chest] and not pinned.has(chest))
    if @rng.choice(late) is some(to) {
      (draft.contents[from], draft.pins[from]) = (none, none)
      (draft.contents[to], draft.pins[to]) = (item, key)
      return true
    }

    staying.push(from)
  }
}

// The world has only what's in these chests, and the player starts with all that isn't `fetched`.
fn Search.test_with(
  edit self,
  prices: Prices,
  contents: [ItemId?],
  chests: [ChestId],
  fetched: [ChestId],
) -> Reach {
  var in_hand = @no_items(), in_chests = @no_contents()
  for chest in chests {
    item = contents[chest] else continue
    if fetched.has(chest) { in_chests[chest] = item } else { in_hand[item] += 1 }
  }

  @test_reach(prices, in_hand, in_chests)
}

fn Search.complete(edit self, edit draft: Draft, max_evictions: Int) -> Bool {
  @visits += draft.contents.size + @locks.size
  pinned = ids(draft.pins.size, chest => draft.pins[chest] is not none)
  before = @test_reach(draft.prices, @unplaced(draft.contents), draft.contents).progress
  for chest, is_reached in before.chests {
    if not is_reached and not pinned.has(chest) { draft.contents[chest] = none }
  }

  after = @test_reach(draft.prices, @unplaced(draft.contents), draft.contents).progress
  pinned.all(chest => after.chests[chest])
    and after.is_at_goal(@world)
    and after.chests.count(is_reached => is_reached) >= @world.every_item().sum()
    and @fill(edit draft.contents, draft.prices, true, max_evictions, pinned) is none
}

fn Search.forget(self, edit draft: Draft, key: ItemId) {
  draft.prices = @priced(lock => if @key_of(lock) == key { 1 } else { draft.prices[lock] })
  draft.pins = draft.pins.map(pin => if pin == key { none } else { pin })
}

// Returns none unless one of eight games is stranded.
fn Search.play_at_random(edit self, contents: [ItemId?]) -> Verdict? {
  for _ in 0..8 {
    var choices = List<DoorId>()
    @visits += contents.size
    loop {
      reach = @play(contents, choices)
      if reach.progress.has_finished(@world) { break }
      moves = reach.shut.filter(lock => @has_key_for(lock, reach))
      choices.push(@rng.choice(moves) else return :stranded(reach))
    }
  }

  none
}

fn Search.prices_for_one_game(edit self) -> Prices {
  var prices = copy @safe, opened = List<DoorId>()
  @count_test()
  loop {
    reach = @equipped(@priced(lock => if opened.has(lock) { 0 } else { none }))
    choices = reach.shut.filter(lock => @has_key_for(lock, reach))
    chosen = @rng.choice(choices) else return prices
    opened.push(chosen)
    prices[chosen] = @spent(opened, @key_of(chosen))
  }
}

fn Search.play_safe(self, edit prices: Prices, except: [ItemId]) {
  for lock in @locks {
    key = @key_of(lock)
    if not @tight_keys.has(key) and not except.has(key) { prices[lock] = @safe[lock] }
  }
}

// Returns the item that no chest could be found for, if there is one.
fn Search.fill(
  edit self,
  edit contents: [ItemId?],
  prices: Prices,
  is_careful: Bool,
  max_evictions: Int,
  pinned: [ChestId],
) -> ItemId? {
  var in_hand = @unplaced(contents), order = List<ItemId>()
  for item, copies in in_hand { order.grow_by(copies, item) }
  @rng.shuffle(edit order)
  order.sort_by_int(item => {
    if is_careful { return @place_counts[item] }
    if not @is_asked_for(item) { 2 } else { Int(@world.items[item].only_in is none) }
  })

  var moves_to_free = List.filled(contents.size, 1), evictions = 0, last: Reach? = none
  for first in order {
    var homeless: ItemId? = first
    while homeless is some(item) {
      in_hand[item] -= 1
      if @is_asked_for(item) { last = none }
      reach = last else @test_reach(prices, in_hand, contents)
      usable = @usable_chests(item, reach).filter(chest => not pinned.has(chest))
      chest = @rng.choice(usable.filter(chest => contents[chest] is none)) else {
        if evictions >= max_evictions { return item }
        evictions += 1
        @visits += usable.size
        @evict(usable, edit moves_to_free) else return item
      }

      homeless = replace(edit contents[chest], item)
      if homeless is some(evicted) { in_hand[evicted] += 1 }
      last = if @is_asked_for(item) or homeless is not none { none } else { reach }
    }
  }

  none
}

fn Search.evict(edit self, usable: [ChestId], edit moves_to_free: [Int]) -> ChestId? {
  hopeless = moves_to_free.size + 2
  var best: ChestId? = none, lowest = hopeless, ties = 0
  for chest in usable {
    if moves_to_free[chest] < lowest { (lowest, ties) = (moves_to_free[chest], 0) }
    if moves_to_free[chest] == lowest {
      ties += 1
      if @rng.below(ties) == 0 { best = chest }
    }
  }

  if lowest > moves_to_free.count(moves => moves > 1) + 1 { return none }
  second_lowest = usable.map(chest => moves_to_free[chest]).sorted().get(1) else hopeless
  chest = try best
  moves_to_free[chest] = min(second_lowest, hopeless) + 1
  chest
}

fn Search.explore(edit self, contents: [ItemId?], hoped: Prices, max_tests: Int) -> Verdict {
  var seen = Set<(List<Bool>, List<Bool>, List<Size>)>(), played = Set<List<DoorId>>()
  var branches = List<List<DoorId>>(), choices = List<DoorId>()
  tests_before = @tests
  loop {
    reach = @play(contents, choices)
    spent = @keys.map(key => @spent(reach.opened, key))
    if not reach.progress.has_finished(@world)
        and seen.add((reach.progress.rooms, reach.progress.chests, spent)) {
      moves = reach.shut.filter(lock => @has_key_for(lock, reach))
      if moves.is_empty() { return :stranded(reach) }
      for lock in @moves_worth_trying(moves, choices, reach, contents, hoped) {
        branches.push((choices + [lock]).sorted())
      }
    }

    loop {
      choices = branches.pop() else return :winnable
      if played.add(choices) { break }
    }

    if @tests - tests_before >= max_tests { return :undecided(@play(contents, [])) }
  }
}

fn Search.play(edit self, contents: [ItemId?], choices: [DoorId]) -> Reach {
  @test_reach(
    @priced(lock => if choices.has(lock) { 0 } else { @safe[lock] }),
    @no_items(),
    contents,
  )
}

fn Search.moves_worth_trying(
  edit self,
  moves: [DoorId],
  choices: [DoorId],
  now: Reach,
  contents: [ItemId?],
  hoped: Prices,
) -> List<DoorId> {
  promising_first =
    moves.sorted_by(lock => not is_paid(hoped[lock], now.progress.found[@key_of(lock)]))
  keys = Set.of(promising_first.map(lock => @key_of(lock)))
  var pressing = copy moves
  for key in keys {
    if not pressing.any(lock => @key_of(lock) == key) { continue }
    if pressing.all(lock => @key_of(lock) == key) { break }
    @count_test()
    if not choices.any(lock => @key_of(lock) == key)
        and @idle_keys(key, now, contents) is some(idle) {
      if pressing.all(lock => idle.has(@key_of(lock))) { break }
      pressing.retain(lock => not idle.has(@key_of(lock)))
      continue
    }

    prices = @priced(lock => {
      if now.opened.has(lock) { 0 } else if @key_of(lock) == key { none } else { 1 }
    })

    facing_now = moves.filter(lock => @key_of(lock) == key)
    facing_later = @reach(prices, @no_items(), contents).shut.filter(lock => @key_of(lock) == key)
    if facing_later == facing_now { return facing_now }
  }

  pressing
}

// Returns the keys that this one leads to the locks of, unless they lead to an item or the goal.
fn Search.idle_keys(edit self, key: ItemId, now: Reach, contents: [ItemId?]) -> Set<ItemId>? {
  var idle = Set<ItemId>.of([key])
  loop {
    prices = @priced(lock => if now.opened.has(lock) or idle.has(@key_of(lock)) { 0 } else { none })
    ahead = @reach(prices, @no_items(), contents)
    if ahead.progress.found != now.progress.found { return none }
    if ahead.progress.rooms[@world.goal.room] != now.progress.rooms[@world.goal.room] {
      return none
    }

    others = ahead.shut.filter(lock => not now.shut.has(lock))
    if others.is_empty() { return idle }
    idle.extend(others.map(lock => @key_of(lock)))
  }
}

// A reachability test that counts toward the effort.
fn Search.test_reach(edit self, prices: Prices, in_hand: [Size], contents: [ItemId?]) -> Reach {
  @count_test()
  @reach(prices, in_hand, contents)
}

fn Search.count_test(edit self) {
  if @tests == @most_tests {
    fail GaveUp { seed: @seed, tests: @tests, setback: @setback }
  }

  @tests += 1
}

fn Search.equipped(self, prices: Prices) -> Reach {
  @reach(prices, @world.every_item(), @no_contents())
}

fn Search.reach(self, prices: Prices, in_hand: [Size], contents: [ItemId?]) -> Reach {
  progress = model.wander(@world, contents, in_hand, (lock, found) => {
    is_paid(prices[lock], found[@key_of(lock)])
  })

  facing = @locks.filter(lock => progress.is_facing(@world.doors[lock]))
  opened = facing.filter(lock => is_paid(prices[lock], progress.found[@key_of(lock)]))
  Reach { shut: facing.filter(lock => not opened.has(lock)), opened, progress }
}

fn is_paid(price: Size?, keys: Size) -> Bool { price is some(count) and keys >= count }

fn Search.priced(self, price_of: fn(DoorId) -> Size?) -> Prices {
  var prices = List<Size?>.filled(@world.doors.size, none)
  for lock in @locks { prices[lock] = price_of(lock) }
  prices
}

fn Search.usable_chests(self, item: ItemId, reach: Reach) -> List<ChestId> {
  ids(@world.chests.size, id => reach.progress.chests[id] and model.may_hold(@world, id, item))
}

fn Search.is_asked_for(self, item: ItemId) -> Bool {
  mentions(@world.goal.need, item) or @opens_ways(item)
}

fn Search.opens_ways(self, item: ItemId) -> Bool {
  @world.chests.any(chest => mentions(chest.need, item))
    or @world.doors.any(door => door.key == item or mentions(door.need, item))
}

fn mentions(need: Need, item: ItemId) -> Bool {
  match need {
    :carrying(carried, _) => carried == item
    :all_of(parts) | :any_of(parts) => parts.any(part => mentions(part, item))
  }
}

fn Search.key_of(self, lock: DoorId) -> ItemId { @world.doors[lock].key else panic("it's a lock") }

fn Search.spent(self, opened: [DoorId], key: ItemId) -> Size {
  opened.count(lock => @key_of(lock) == key)
}

fn Search.has_key_for(self, lock: DoorId, reach: Reach) -> Bool {
  reach.progress.found[@key_of(lock)] > @spent(reach.opened, @key_of(lock))
}

fn Search.unplaced(self, contents: [ItemId?]) -> List<Size> {
  var left = @world.every_item()
  for held in contents {
    if held is some(item) { left[item] -= 1 }
  }

  left
}

fn Search.no_items(self) -> List<Size> { List.filled(@world.items.size, 0) }

fn Search.no_contents(self) -> List<ItemId?> { List.filled(@world.chests.size, none) }

fn ids(count: Size, keep: fn(Size) -> Bool) -> List<Size> {
  List<Size>.filled_by(count, id => id).filter(id => keep(id))
}
