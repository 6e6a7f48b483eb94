// Tries the orders in which the locks can be opened, to see whether every game keeps a promise. The
// referee asks that they're all won, and the filler that they all enter some room.
import ./budget { Budget }
import ./player { Case, Player, Position }
import ./rules { Opening }
import ./world { DoorId, ItemId }

pub trait Promise {
  // This is only asked of a game that has been played to its end.
  spec is_kept_by(self, case: Case, game: [Opening]) -> Bool

  // Says whether it's plain already that no game from here breaks the promise.
  is_certain(self, case: Case, player: Player, edit budget: Budget) -> Bool
    proved require player.is_valid(case)
    claim if result {
      every game: List<Opening> {
        if player.position.stands_for(case, game) { @is_kept_by(case, game) }
      }
    }

  // Narrows down the player's choices. `begun` has the keys that this game has made a choice with.
  locks_worth_trying(
    self,
    case: Case,
    player: Player,
    take choices: List<DoorId>,
    begun: [ItemId],
    edit budget: Budget,
  ) -> List<DoorId>
    proved require player.is_valid(case), player.goes_on_by(case, choices)
    claim player.goes_on_by(case, result)
}

pub type Answer =
  | kept     // Every game keeps the promise.
  | broken   // A game can end without it being certain.
  | ran_out  // The budget was spent first.

pub spec fn is_always_kept<P: Promise>(promise: P, case: Case) -> Bool {
  every game: List<Opening> {
    if case.is_played_out(game) { promise.is_kept_by(case, game) }
  }
}

pub fn inquire<P: Promise>(promise: P, case: Case, edit budget: Budget) -> Answer {
  proved require case.fences.fits(case.world)
  claim if result is :kept { is_always_kept(promise, case) }

  var begun = List<ItemId>(), cleared = Set<Position>()
  try_from(promise, case, Player(case), edit begun, edit cleared, edit budget)
}

// Tries every way on from here. `cleared` has the positions from which that has been done already.
fn try_from<P: Promise>(
  promise: P,
  case: Case,
  take from: Player,
  edit begun: List<ItemId>,
  edit cleared: Set<Position>,
  edit budget: Budget,
) -> Answer {
  proved require from.is_valid(case),
    every position in cleared { is_clear(promise, case, position) }
  claim every position in cleared { is_clear(promise, case, position) }
  claim if result is :kept { is_clear(promise, case, (old from).position) }

  if budget.is_spent() { return :ran_out }
  budget.count_position(case.world)

  var player = take from
  player.settle(case, edit budget)
  if cleared.has(player.position) or promise.is_certain(case, player, edit budget) { return :kept }

  // With more of a budget, the promise might have been found to be certain after all.
  choices = player.choices(case, edit budget)
    else return if budget.is_spent() { :ran_out } else { :broken }

  locks = promise.locks_worth_trying(case, player, choices, begun, edit budget)
  for at, lock in locks {
    invariant every earlier in locks[..at] { is_clear_by(promise, case, player.position, earlier) }

    var next = copy player
    next.unlock(case, lock)
    begun.push(case.key_of(lock))
    answer = try_from(promise, case, next, edit begun, edit cleared, edit budget)
    if answer is not :kept { return answer }
    _ = begun.pop()
  }

  cleared.add(take player.position)
  :kept
}

// Every game that could go on from here keeps the promise.
spec fn is_clear<P: Promise>(promise: P, case: Case, position: Position) -> Bool {
  every game: List<Opening> {
    if position.stands_for(case, game) { promise.is_kept_by(case, game) }
  }
}

// Every game that could go on from here by opening this lock keeps the promise.
spec fn is_clear_by<P: Promise>(promise: P, case: Case, position: Position, lock: Int) -> Bool {
  every game: List<Opening> {
    if position.stands_for_by(case, game, lock) { promise.is_kept_by(case, game) }
  }
}
