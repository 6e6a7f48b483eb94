// Confirms that no order of spending keys can strand the player. The explorer decides the same much
// sooner, but this is proved, and works from the designer's own words and not the masks.
import ./atlas { Atlas }
import ./budget { Budget }
import ./fences { Fences }
import ./idle { idle_keys }
import ./inquiry { Promise, inquire }
import ./player { Case, Player, winner_wins_every_game }
import ./rules { Opening, is_always_winnable, is_won }
import ./world { DoorId, ItemId, World }

// `hoped_prices` has the price that each lock was filled by, in the order of the doors. They only
// say which choices to try first.
pub fn approves(world: World, contents: [ItemId?], hoped_prices: [Size]) -> Bool {
  claim if result { is_always_winnable(world, contents) }

  atlas = Atlas(world)
  fences = Fences(world, atlas)
  var budget = Budget.unlimited()
  inquire(Winning(world, hoped_prices), Case { world, contents, atlas, fences }, edit budget)
    is :kept
}

// The promise that a game reaches the goal and every item.
type Winning { hoped_prices: List<Size> }  // This has an entry for each door.

fn Winning.new(world: World, lock_prices: [Size]) -> Winning {
  var locks = 0
  hoped_prices: List<Size> = world.doors.map(door => {
    if door.key is none { return 0 }
    locks += 1
    lock_prices[locks - 1]
  })

  Winning { hoped_prices }
}

Winning is Promise {
  spec fn is_kept_by(self, case: Case, game: [Opening]) -> Bool {
    is_won(case.world, case.contents, game)
  }

  fn is_certain(self, case: Case, player: Player, edit _budget: Budget) -> Bool {
    has_won(case, player)
  }

  // This takes the kinds of key in the explorer's order, so that it has about as few games to play.
  fn locks_worth_trying(
    self,
    case: Case,
    player: Player,
    take choices: List<DoorId>,
    begun: [ItemId],
    edit budget: Budget,
  ) -> List<DoorId> {
    promising_first =
      choices.sorted_by(lock => @hoped_prices[lock] > player.found[case.key_of(lock)])
    keys = Set.of(promising_first.map(lock => case.key_of(lock)))
    var pressing = copy keys, left = Set<ItemId>()
    for key in keys {
      if pressing.size == 1 { break }
      if left.has(key) { continue }
      if not begun.has(key) and idle_keys(case, player, key) is some(idle) {
        if idle.has_all(pressing) { break }
        for other in idle { _ = pressing.swap_remove(other) }
        left.add_all(idle)
      } else if locks_of_kinds(case, player, [key], edit budget) is some(locks) {
        return locks
      }
    }

    if left.is_empty() { return choices }
    others = Set.of(case.world.doors.filter_map(door => door.key)).difference(left)
    locks_of_kinds(case, player, others.keys(), edit budget) else choices
  }
}

fn has_won(case: Case, player: Player) -> Bool {
  proved require player.is_valid(case)
  claim if result {
    every game: List<Opening> {
      if player.position.stands_for(case, game) { is_won(case.world, case.contents, game) }
    }
  }

  goal = case.world.goal
  if not player.position.rooms.has(goal.room) or not goal.need.is_met_by(player.found) {
    return false
  }

  for chest, held in case.contents {
    if held is not none and not player.position.chests.has(chest) { return false }
  }

  proof winner_wins_every_game(case, player)
  true
}

// Returns the player's choices for these keys, unless other keys lead to any more of their locks.
//
// One between two rooms that the player has entered would do no harm. But the explorer passes over
// such a kind, so this does too, or it could have far more games to play.
fn locks_of_kinds(
  case: Case,
  player: Player,
  keys: [ItemId],
  edit budget: Budget,
) -> List<DoorId>? {
  proved require player.is_valid(case)
  claim if result is some(locks) { player.goes_on_by(case, locks) }

  ahead = player.ahead_without(case, keys, edit budget)
  faces_more = case.world.doors.any(door => {
    door.key is some(key) and keys.has(key) and ahead.is_facing(door) and not player.is_facing(door)
  })

  if faces_more { none } else { player.choices_for(case, keys, ahead, edit budget) }
}
