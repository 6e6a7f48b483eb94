// Confirms that no order of spending keys can strand the player. The explorer decides the same much
// sooner, but this is proved, and works from the designer's own words and not the masks.
import ./atlas { Atlas }
import ./budget { Budget }
import ./fences { Fences }
import ./idle { idle_keys }
import ./player { Case, Player, Position }
import ./rules { is_always_winnable }
import ./world { DoorId, ItemId, World }

// `hoped_prices` has the price that each lock was filled by, in the order of the doors. They only
// say which choices to try first.
pub fn approves(world: World, contents: [ItemId?], hoped_prices: [Size]) -> Bool {
  claim if result { is_always_winnable(world, contents) }

  atlas = Atlas(world)
  fences = Fences(world, atlas)
  by_door = price_each_door(world, hoped_prices)
  var budget = Budget.unlimited()
  upholds(Case { world, contents, atlas, fences, hoped_prices: by_door }, edit budget)
}

// Returns false if the budget runs out.
pub fn upholds(case: Case, edit budget: Budget) -> Bool {
  proved require case.fences.fits(case.world)
  claim if result { case.is_safe() }

  var begun = List<ItemId>(), cleared = Set<Position>()
  clears(case, Player(case), edit begun, edit cleared, edit budget)
}

// Tries every way on from here. `cleared` has the positions from which that has been done already,
// and `begun` the keys that this game has made a choice with.
fn clears(
  case: Case,
  take from: Player,
  edit begun: List<ItemId>,
  edit cleared: Set<Position>,
  edit budget: Budget,
) -> Bool {
  proved require from.is_valid(case), every position in cleared { not position.is_at_risk(case) }
  claim every position in cleared { not position.is_at_risk(case) }
  claim if result { not (old from).position.is_at_risk(case) }

  if budget.is_spent() { return false }
  budget.count_position(case.world)

  var player = take from
  player.settle(case, edit budget)
  if cleared.has(player.position) or player.has_won(case, edit budget) { return true }
  locks = locks_worth_trying(case, player, begun, edit budget) else return false
  for at, lock in locks {
    invariant every earlier in locks[..at] { not player.position.is_at_risk_by(case, earlier) }

    var next = copy player
    next.unlock(case, lock)
    begun.push(key_of(case, lock))
    if not clears(case, next, edit begun, edit cleared, edit budget) { return false }
    _ = begun.pop()
  }

  cleared.add(take player.position)
  true
}

// This takes the kinds of key in the explorer's order, so that it has about as few games to play.
fn locks_worth_trying(
  case: Case,
  player: Player,
  begun: [ItemId],
  edit budget: Budget,
) -> List<DoorId>? {
  proved require player.is_valid(case)
  claim if result is some(locks) { player.has_risk_in(case, locks) }

  choices = try player.choices(case, edit budget)
  promising_first =
    choices.sorted_by(lock => case.hoped_prices[lock] > player.found[key_of(case, lock)])
  keys = Set.of(promising_first.map(lock => key_of(case, lock)))
  var pressing = copy keys, left = Set<ItemId>()
  for key in keys {
    if pressing.size == 1 { break }
    if left.has(key) { continue }
    if case.target is none and not begun.has(key) and idle_keys(case, player, key) is some(idle) {
      if idle.has_all(pressing) { break }
      for other in idle { _ = pressing.swap_remove(other) }
      left.add_all(idle)
    } else if player.choices_for(case, [key], edit budget) is some(locks) {
      return locks
    }
  }

  if left.is_empty() { return choices }
  others = Set.of(case.world.doors.filter_map(door => door.key)).difference(left)
  player.choices_for(case, others.keys(), edit budget) else choices
}

fn key_of(case: Case, lock: DoorId) -> ItemId {
  case.world.doors[lock].key else panic("only a lock is a choice")
}

fn price_each_door(world: World, lock_prices: [Size]) -> List<Size> {
  var locks = 0
  world.doors.map(door => {
    if door.key is none { return 0 }
    locks += 1
    lock_prices[locks - 1]
  })
}
