// Decides whether any order of spending keys can strand the player, by exploring the sets of doors
// that can be opened.
//
// Doors work both ways and only keys are lost, so the one choice that can hurt is which lock to
// open next. A lock isn't a choice once the player has found its safe price: it can't take a key
// that another lock could have had, and every game ends with it open. The sweep opens those by
// itself.
import ./bits { Bits, Wide }
import ./logic { LockId, Logic }
import ./sweep { Sweep }
import ./world { ItemId }

// Where a player stands after some choices. The `blocking` locks lead to rooms not yet reached.
pub data Standstill { opened: List<LockId>, blocking: List<LockId>, found: List<Size> }

pub type Verdict =
  | winnable               // Every game reaches the goal and every item.
  | stranded(Standstill)   // This game doesn't, and has no key for any lock that it can get to.
  | undecided(Standstill)  // The sweeps ran out. This is where the first choice had to be made.

// A lock to open after the first `depth` choices of the present game.
data Branch { depth: Size, lock: LockId }

// Two games that have reached the same rooms, and spent as many keys of each kind, have the same
// future. They differ only in which locks are left between rooms that they've both seen.
data Position { places: List<u64>, spent: List<Size> }

// `hoped_prices` are those that the chests were filled by. They only say which choices to try
// first, and any prices would give the same verdict in the end.
pub fn explore(
  logic: Logic,
  safe_prices: [Size],
  hoped_prices: [Size],
  contents: [ItemId?],
  edit sweep: Sweep,
  max_sweeps: Int,
) -> Verdict {
  var game = Game { logic, safe_prices, hoped_prices, contents }
  var seen = Set<Position>(), played = Set<List<u64>>(), branches = List<Branch>()
  runs_before = sweep.runs
  loop {
    game.play(edit sweep)
    if not game.is_won(sweep) {
      spent = game.keys_spent(sweep)
      places = sweep.reached.words_below(logic.place_count)
      if seen.add(Position { places, spent }) {
        moves = sweep.shut_locks().filter(id => {
          lock = logic.locks[id]
          sweep.found[lock.key] > spent[lock.kind]
        })

        if moves.is_empty() { return :stranded(game.standstill(sweep)) }
        for lock in game.moves_worth_trying(moves, edit sweep) {
          branches.push(Branch { depth: game.choices.size, lock })
        }
      }
    }

    if not game.take_next_branch(edit branches, edit played) { return :winnable }
    if sweep.runs - runs_before >= max_sweeps {
      game.choices.clear()
      game.play(edit sweep)
      return :undecided(game.standstill(sweep))
    }
  }
}

type Game {
  logic: read Logic,
  safe_prices: [Size],
  hoped_prices: [Size],
  contents: [ItemId?],
  choices: List<LockId> = [],
}

// Moves on to a set of choices that hasn't been played in any order, or returns false.
fn Game.take_next_branch(
  edit self,
  edit branches: List<Branch>,
  edit played: Set<List<u64>>,
) -> Bool {
  var chosen = Wide.empty(@logic.locks.size)
  while branches.pop() is some(branch) {
    @choices.truncate(branch.depth)
    @choices.push(branch.lock)
    chosen.clear()
    for lock in @choices { chosen.add(lock) }
    if played.add(chosen.words) { return true }
  }

  false
}

// Leaves the sweep where a player ends up who makes these choices and no others.
fn Game.play(self, edit sweep: Sweep) {
  sweep.set_prices(@safe_prices)
  @sweep_through(@choices, edit sweep)
}

// Choices in separate dungeons would multiply if every interleaving were tried. But suppose that
// the player has a key of some kind, and that nothing they do with other keys can bring them to a
// further lock of that kind. Then every game from here opens one of the locks that they're facing
// now, and would end the same if it did so first. So just those need trying. This uses up the
// sweep's state.
fn Game.moves_worth_trying(self, moves: [LockId], edit sweep: Sweep) -> List<LockId> {
  // Choices that lead nowhere yet would each have to be tried with all those that do.
  promising_first = moves.sorted_by(id => @hoped_prices[id] > sweep.found[@logic.locks[id].key])
  kinds = Set.of(promising_first.map(id => @logic.locks[id].kind))
  if kinds.size == 1 { return copy moves }

  opened = @opened_locks(sweep)
  for kind in kinds {
    for id, lock in @logic.locks {
      sweep.set_price(id, if lock.kind == kind { none } else { 1 })
    }

    @sweep_through(opened, edit sweep)
    facing_now = moves.filter(id => @logic.locks[id].kind == kind)
    if sweep.shut_locks().count(id => @logic.locks[id].kind == kind) == facing_now.size {
      return facing_now
    }
  }

  copy moves
}

fn Game.sweep_through(self, locks: [LockId], edit sweep: Sweep) {
  sweep.restart(List.filled(@logic.tallies.size, 0))
  for lock in locks { sweep.unlock(lock) }
  sweep.spread(@contents)
}

fn Game.opened_locks(self, sweep: Sweep) -> List<LockId> {
  List<LockId>.filled_by(@logic.locks.size, id => id).filter(id => sweep.has_opened(id))
}

fn Game.is_won(self, sweep: Sweep) -> Bool {
  for chest, item in @contents {
    if item is not none and not sweep.reached.has(chest) { return false }
  }

  sweep.has_reached_goal()
}

fn Game.keys_spent(self, sweep: Sweep) -> List<Size> {
  var spent = List<Size>.filled(@logic.keys.size, 0)
  for id, lock in @logic.locks { spent[lock.kind] += Int(sweep.has_opened(id)) }
  spent
}

fn Game.standstill(self, sweep: Sweep) -> Standstill {
  Standstill {
    opened: @opened_locks(sweep),
    blocking: sweep.shut_locks().filter(id => {
      @logic.locks[id].sides.any(side => not sweep.reached.has(side))
    }),
    found: sweep.found,
  }
}
