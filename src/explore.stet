// Decides whether any order of spending keys can strand the player, by exploring the sets of doors
// that can be opened.
//
// The player can always walk or warp back to the start, and so to any room that they've entered.
// Only keys are lost, so the one choice that can hurt is which lock to open next. A lock isn't a
// choice once the player has found its safe price: it can't take a key that another lock could have
// had, and every game ends with it open. A spread opens those by itself.
import random { Rng }
import ./bits { Bits }
import ./chart { Chart, Loot, Tolls }
import ./layout { LockId, Role }
import ./meter { Meter }
import ./outlook { Outlook }
import ./reach { Reach }
import ./seen { Seen }
import ./world { ItemId }

// Trying more would cost more than it saves.
const most_shortcuts = 16

pub type Verdict =
  | winnable   // Every game reaches the goal and every item.
  | stranded   // One game doesn't, and has no key for any lock that it can get to.
  | undecided  // The tests ran out.

// Where a player stands after some choices. The `blocking` locks lead to rooms not yet reached.
pub data Standstill<D: Bits> { opened: D, blocking: D }

// One placement, as the explorer sees it.
pub data Game<C: Bits> {
  loot: read Loot<C>,
  filled: read C,  // These are the chests that aren't empty. Between them they hold every item.

  // These are the prices that the chests were filled by. They only say which choices to try first,
  // and any prices would give the same verdict in the end.
  hoped_prices: [Size],
}

// Says whether these masks stand for the chests' contents. Only the items that open ways are loot.
pub fn Game.shows(self, contents: [ItemId?], roles: [Role]) -> Bool {
  var items = 0
  for chest, held in contents {
    is_loot = held is some(item) and roles[item] is :opens_ways
    if @filled.has(chest) != (held is not none) or @loot.spots.has(chest) != is_loot {
      return false
    }

    if is_loot and held != Size(@loot.item_at[chest]) { return false }
    items += Int(held is not none)
  }

  @filled.count() == items
}

// The present game after some of its choices, and the locks that are still to be tried from there.
type Turn<D: Bits, C: Bits> {
  reach: Reach<D, C>,
  chosen: D,
  entered: D,  // These are the areas that the chosen locks led straight into.
  untried: D,
}

// Two games that have reached the same rooms, and spent as many keys of each kind, have the same
// future. They differ only in which locks are left between rooms that they've both seen.
data Position<D: Bits> { areas: D, spent: D }

// A kind of key has a run of `spent_marks`, with one for each number of them that could be spent.
// No two marks overlap, so a Position can tell them all apart in one set.
type Kind<D: Bits> { locks: D.Mask, key: u32, first_level: u32, first_mark: u32 }

// Its lists are reused from one placement to the next.
pub type Explorer<D: Bits, C: Bits> {
  chart: read Chart<D, C>,
  locks_behind: [D.Mask],
  start: Reach<D, C>,
  kinds: List<Kind<D>>,
  spent_marks: List<D.Mask>,
  safe_tolls: Tolls<D>,
  turns: List<Turn<D, C>>,
  depth: Size = 0,  // This is the present turn. Those above it are spare.
  outlook: Outlook<D, C>,
  seen: Seen<Position<D>> = Seen(),
  played: Seen<D> = Seen(),

  // Each is what a won game `entered`. Any game that gets into all those areas can do the same.
  shortcuts: List<D> = [],
}

pub fn Explorer.new<D: Bits, C: Bits>(
  chart: Chart<D, C>,
  locks_behind: [D.Mask],
  safe_prices: [Size],
) -> Explorer<D, C> {
  layout = chart.layout
  var kinds = List<Kind<D>>(), spent_marks = List<D.Mask>()
  for kind, key in layout.keys {
    kinds.push(Kind<D> {
      locks: chart.locks_by_kind[kind],
      key: u32(key),
      first_level: u32(layout.first_level[key]),
      first_mark: u32(spent_marks.size),
    })

    spent_marks.push(D.empty_mask())
    chart.locks_of(kind).each(lock => {
      var mark = D.empty_mask()
      D.add_to_mask(edit mark, lock)
      spent_marks.push(mark)
    })
  }

  (start, nothing) = (Reach(chart), chart.no_gates())
  Explorer {
    chart,
    locks_behind,
    kinds,
    spent_marks,
    safe_tolls: Tolls<D>(layout, safe_prices),
    turns: [Turn { reach: start, chosen: nothing, entered: nothing, untried: nothing }],
    outlook: Outlook(chart),
    start,
  }
}

// Unless it's winnable, this leaves the explorer at a standstill: where the stranded game ended, or
// where the first choice had to be made.
pub simd fn Explorer.explore(
  edit self,
  game: Game<C>,
  max_tests: Int,
  edit meter: Meter,
) -> Verdict {
  claim meter.limit == old meter.limit

  tests_before = meter.tests
  meter.count_test()
  @seen.clear()
  @played.clear()
  @outlook.clear()
  @shortcuts.clear()
  @depth = 0
  @turns[0].reach.set_to(@start)
  @turns[0].reach.spread(@chart, @safe_tolls, game.loot)
  var is_won = @is_won(game)
  loop {
    @turns[@depth].untried.clear()
    if not is_won and @new_moves() is some(moves) {
      if moves.is_empty() { return :stranded }
      worth_trying = @moves_worth_trying(moves, game, edit meter)
      @turns[@depth].untried = worth_trying
    }

    lock = @next_branch() else return :winnable
    if meter.tests - tests_before >= max_tests {
      // Going back to the first choice counts as a test.
      meter.count_test()
      @depth = 0
      return :undecided
    }

    meter.count_test()
    is_won = @take_turn(lock, game)
  }
}

// Plays one random game. If that's stranded, this leaves the explorer where it ended.
pub fn Explorer.strands_by_chance(
  edit self,
  game: Game<C>,
  edit rng: Rng,
  edit meter: Meter,
) -> Bool {
  @seen.clear()
  @depth = 0
  @turns[0].reach.set_to(@start)
  loop {
    meter.count_test()
    @turns[0].reach.spread(@chart, @safe_tolls, game.loot)
    if @is_won(game) { return false }
    moves = @new_moves() else panic("each move spends a key, so no position comes twice")
    if moves.is_empty() { return true }
    @turns[0].reach.open(@chart, moves.member_at(rng.below(moves.count())))
  }
}

pub fn Explorer.standstill(self) -> Standstill<D> {
  reach = @turns[@depth].reach
  var blocking = @chart.no_gates()
  reach.facing().each(lock => {
    sides = @chart.layout.gates[lock].sides
    if not (reach.areas.has(sides[0]) and reach.areas.has(sides[1])) { blocking.add(lock) }
  })

  Standstill { opened: reach.opened.within(@chart.locks), blocking }
}

// Says how many keys for this lock the player has found, by the present turn.
pub inline fn Explorer.keys_found(self, lock: LockId) -> Int {
  @turns[@depth].reach.found(@chart, @chart.layout.locks[lock].key)
}

// A player who has every item meets the goal's need.
inline fn Explorer.is_won(self, game: Game<C>) -> Bool {
  reach = @turns[@depth].reach
  reach.near_spots.has(@chart.layout.goal) and game.filled.without(reach.spots()).is_empty()
}

// Returns the locks that the player is facing with a key, unless this position was seen before.
inline fn Explorer.new_moves(edit self) -> D? {
  reach = @turns[@depth].reach
  var spent = @chart.no_gates(), with_key = @chart.no_gates()
  for kind in @kinds {
    count = reach.opened.count_in(kind.locks)
    spent.add_mask(@spent_marks[Int(kind.first_mark) + count])
    if reach.next_level(kind.key) > Int(kind.first_level) + count { with_key.add_mask(kind.locks) }
  }

  if not @seen.add(Position { areas: reach.areas, spent }, spent.hash(reach.areas.hash())) {
    return none
  }

  reach.facing().within(with_key)
}

// Backs up to a turn with a lock whose set of choices hasn't been played in any order.
inline fn Explorer.next_branch(edit self) -> LockId? {
  loop {
    edit turn = @turns[@depth]
    if turn.untried.last() is some(lock) {
      turn.untried.remove(lock)
      var chosen = copy turn.chosen
      chosen.add(lock)
      if @played.add(chosen, chosen.hash()) { return lock }
    } else {
      @depth = try Size.of(@depth - 1)
    }
  }
}

// Returns whether that wins the game, in which case the turn may be left unfinished.
inline fn Explorer.take_turn(edit self, lock: LockId, game: Game<C>) -> Bool {
  @depth += 1
  if @depth == @turns.size { @turns.push(@turns[0]) }
  @turns[@depth].follow(@turns[@depth - 1], @chart, lock)
  has_shortcut = @turns[@depth].reach.spread_until(@chart, @safe_tolls, game.loot, reach => {
    var matches = 0
    for areas in @shortcuts { matches += Int(areas.without(reach.areas).is_empty()) }
    matches > 0
  })

  if has_shortcut { return true }
  if not @is_won(game) { return false }
  if @shortcuts.size == most_shortcuts { @shortcuts.remove(0) }
  @shortcuts.push(@turns[@depth].entered)
  true
}

inline fn Turn.follow(edit self, before: Turn<D, C>, chart: Chart<D, C>, lock: LockId) {
  @reach.set_to(before.reach)
  @reach.open(chart, lock)
  @chosen.set_to(before.chosen)
  @chosen.add(lock)
  @entered.set_to(before.entered)
  @entered.add_all(@reach.areas.without(before.reach.areas))
}

// Choices in separate dungeons would multiply if every interleaving were tried. But suppose that
// the player has a key of some kind, and that nothing they do with other keys can bring them to a
// further lock of that kind. Then every game from here opens one of the locks that they're facing
// now, and would end the same if it did so first. So just those need trying.
//
// They'd still multiply if each dungeon could end in several ways. So the kinds of key that lead to
// nothing are left until later, which is often never.
inline fn Explorer.moves_worth_trying(edit self, moves: D, game: Game<C>, edit meter: Meter) -> D {
  var candidates = copy moves, pressing = copy moves
  loop {
    // Choices that lead nowhere yet would each have to be tried with all those that do.
    promising = candidates.first_where(lock => game.hoped_prices[lock] <= @keys_found(lock))
    lock = promising else (candidates.first_where(_ => true) else return pressing)

    locks = @chart.locks_of(@chart.layout.locks[lock].kind)
    if pressing.without(locks).is_empty() { return pressing }

    // Seeing where a kind leads, and what leads to it, count as one test.
    meter.count_test()
    if @idle_locks(locks, game) is some(idle) {
      if pressing.without(idle).is_empty() { return pressing }
      (pressing, candidates) = (pressing.without(idle), candidates.without(idle))
      continue
    }

    if not @could_face_more(locks, game) { return moves.within(locks) }
    candidates = candidates.without(locks)
  }
}

// A kind that this game has begun on isn't left, since its games may yet come to one position.
inline fn Explorer.idle_locks(edit self, locks: D, game: Game<C>) -> D? {
  turn = @turns[@depth]
  if not turn.chosen.within(locks).is_empty() { return none }
  @outlook.idle_locks(locks, turn.reach, game.filled)
}

// Says whether other keys, if they were never used up, would lead to any more of these locks.
inline fn Explorer.could_face_more(edit self, locks: D, game: Game<C>) -> Bool {
  now = @turns[@depth].reach
  var further = locks.without(now.gates())
  now.facing().within(locks).each(lock => further.remove_mask(@locks_behind[lock]))
  if further.is_empty() { return false }
  not @outlook.faced(locks.without(now.opened), now, game.loot).within(further).is_empty()
}
