// Confirms that no order of spending keys can strand the player. The explorer decides the same much
// sooner, but this is proved, and works from the designer's own words and not the masks.
import ./atlas { Atlas }
import ./fences { Fences }
import ./player { Case, Player, Position }
import ./rules { is_always_winnable }
import ./world { ItemId, World }

pub fn approves(world: World, contents: [ItemId?]) -> Bool {
  claim if result { is_always_winnable(world, contents) }

  atlas = Atlas(world)
  fences = Fences(world, atlas)
  case = Case { world, contents, atlas, fences }
  var cleared = Set<Position>()
  clears(case, Player(case), edit cleared)
}

// Tries every way on from here. `cleared` has the positions from which that has been done already.
fn clears(case: Case, take from: Player, edit cleared: Set<Position>) -> Bool {
  proved require from.is_valid(case), every position in cleared { not position.is_at_risk(case) }
  claim every position in cleared { not position.is_at_risk(case) }
  claim if result { not (old from).position.is_at_risk(case) }

  var player = take from
  player.settle(case)
  if cleared.has(player.position) or player.has_won(case) { return true }
  locks = player.choices(case) else return false
  for at, lock in locks {
    invariant every position in cleared { not position.is_at_risk(case) }
    invariant every earlier in locks[..at] { not player.position.is_at_risk_by(case, earlier) }

    var next = copy player
    next.unlock(case, lock)
    if not clears(case, next, edit cleared) { return false }
  }

  cleared.add(take player.position)
  true
}
