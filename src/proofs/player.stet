// Why the player's moves never lose sight of a game.
//
// Each lemma takes one game that has ended, and leaves it as it is. The player stays inside what
// that game opens in the end, though it may go in another order.
part of player

pub spec fn Player.is_valid(self, case: Case) -> Bool {
  @position.rooms.holds(case.world.start)
    and case.fences.fits(case.world)
    and is_fenced(case, @position.rooms)
    and has_paid(case.world, @position.rooms, @position.spent)
    and @found.size == case.world.items.size
    and every item, copies in @found { copies == found_in(case.contents, @position.chests, item) }
}

pub spec fn Case.is_played_out(self, game: [Opening]) -> Bool {
  rules.is_legal(@world, @contents, game) and rules.is_over(@world, @contents, game)
}

// The game could go on from here.
pub spec fn Position.stands_for(self, case: Case, game: [Opening]) -> Bool {
  opaque

  @trails(case, game)
}

// The game could go on from here by opening this lock.
pub spec fn Position.stands_for_by(self, case: Case, game: [Opening], lock: Int) -> Bool {
  opaque

  @trails(case, game) and @may_open_early(case, game, lock)
}

pub spec fn Position.stands_for_all(self, case: Case) -> Bool {
  every game: List<Opening> {
    if case.is_played_out(game) { @stands_for(case, game) }
  }
}

// Each game that could go on from `before` could go on from here.
pub spec fn Position.keeps_games(self, case: Case, before: Position) -> Bool {
  every game: List<Opening> {
    if before.stands_for(case, game) { @stands_for(case, game) }
  }
}

// Each game that could go on from `before` by this lock could go on from here.
pub spec fn Position.keeps_games_by(self, case: Case, before: Position, lock: Int) -> Bool {
  every game: List<Opening> {
    if before.stands_for_by(case, game, lock) { @stands_for(case, game) }
  }
}

// Each game that could go on from here could do so by one of these locks.
pub spec fn Player.goes_on_by(self, case: Case, locks: [DoorId]) -> Bool {
  every game: List<Opening> {
    if @position.stands_for(case, game) {
      any id in locks { @position.stands_for_by(case, game, id) }
    }
  }
}

// By its end the game has opened all that the player has, and the player's spending leaves it a key
// for each further lock.
pub spec fn Position.trails(self, case: Case, game: [Opening]) -> Bool {
  case.is_played_out(game)
    and (every room: Int {
      if @rooms.holds(room) { rules.has_entered(case.world, game, room) }
    })
    and (every id: Int {
      if @chests.holds(id) { rules.has_opened_chest(game, id) }
    })
    and every turn in 0..game.size { @leaves_a_key(case, game, turn) }
}

pub spec fn Position.leaves_a_key(self, case: Case, game: [Opening], turn: Int) -> Bool {
  opaque

  key = @further_key(case.world, game, turn) else return true
  keys = max(found_in(case.contents, @chests, key), rules.found(case.contents, game[..turn], key))
  @spent_of(key) + @spent_further(case.world, game[..turn], key) < keys
}

// The game opens this lock, and the player has keys for all the others of its kind that come first.
spec fn Position.may_open_early(self, case: Case, game: [Opening], lock: Int) -> Bool {
  case.world.doors.get(lock) is some(door)
    and door.key is some(key)
    and not @surrounds(door)
    and rules.has_opened_door(game, lock)
    and every turn in 0..game.size {
      if @further_key(case.world, game, turn) == key
          and not rules.has_opened_door(game[..turn + 1], lock) {
        @spent_of(key) + @spent_further(case.world, game[..turn], key) + 1
          < found_in(case.contents, @chests, key)
      }
    }
}

// Returns the key that the game spends on this turn, if it's on a lock that the player isn't past.
spec fn Position.further_key(self, world: World, game: [Opening], turn: Int) -> ItemId? {
  :door(id) = try game.get(turn) else return none
  door = try world.doors.get(id)
  if @surrounds(door) { none } else { door.key }
}

spec fn Position.spent_further(self, world: World, game: [Opening], key: Int) -> Int {
  range_list(0, world.doors.size)
    .count(id => rules.has_opened_door(game, id) and @is_further(world, id, key))
}

spec fn Position.is_further(self, world: World, id: Int, key: Int) -> Bool {
  rules.spends(world, id, key) and not @surrounds(world.doors[id])
}

pub spec fn Position.spent_of(self, key: Int) -> Int { @spent.get(key) else 0 }

pub spec fn found_in(contents: [ItemId?], chests: Marks, item: Int) -> Int {
  range_list(0, contents.size).count(id => chests.holds(id) and rules.holds(contents, id, item))
}

pub spec fn Position.surrounds(self, door: Door) -> Bool {
  @rooms.holds(door.from) and @rooms.holds(door.to)
}

spec fn Position.is_through(self, before: Position, door: Door) -> Bool {
  @chests == before.chests and every room: Int {
    @rooms.holds(room) == (before.rooms.holds(room) or room == door.from or room == door.to)
  }
}

pub spec fn Position.includes(self, other: Position) -> Bool {
  (every room: Int {
    if other.rooms.holds(room) { @rooms.holds(room) }
  })
    and every id: Int {
      if other.chests.holds(id) { @chests.holds(id) }
    }
}

spec fn Position.is_at(self, door: Door) -> Bool {
  @rooms.holds(door.from) or (not door.is_one_way and @rooms.holds(door.to))
}

pub spec fn Player.faces(self, door: Door) -> Bool {
  @position.is_at(door) and rules.is_met(door.need, @found)
}

pub spec fn Player.reaches(self, chest: Chest) -> Bool {
  @position.rooms.holds(chest.room) and rules.is_met(chest.need, @found)
}

// Whatever need the player meets, the game does in the end.
proof fn game_has_more(case: Case, player: Player, game: [Opening], need: Need) {
  require player.is_valid(case), player.position.trails(case, game)
  claim every item, copies in player.found { copies <= rules.found(case.contents, game, item) }
  claim if rules.is_met(need, player.found) {
    rules.is_met(need, rules.bag(case.world, case.contents, game))
  }
}

proof fn start_stands_for_all(case: Case, start: Position) {
  require every room: Int { start.rooms.holds(room) == (room == case.world.start) }
  require every id: Int { not start.chests.holds(id) }
  require every count in start.spent { count == 0 }
  claim start.stands_for_all(case)

  prove every game: List<Opening> {
    if case.is_played_out(game) { start.trails(case, game) }
  } by {
    prove every turn in 0..game.size { start.leaves_a_key(case, game, turn) } by {
      if start.further_key(case.world, game, turn) is some(key) {
        prove start.spent_further(case.world, game[..turn], key)
          <= rules.spent(case.world, game[..turn], key)
      }
    }
  }
}

// Going further for nothing leaves a key wherever there was one.
proof fn growing_leaves_keys(case: Case, before: Position, after: Position, game: [Opening]) {
  require before.trails(case, game), after.includes(before)
  require every key: Int { after.spent_of(key) <= before.spent_of(key) }
  claim every turn in 0..game.size { after.leaves_a_key(case, game, turn) } by {
    if after.further_key(case.world, game, turn) is some(key) {
      prove before.leaves_a_key(case, game, turn)
      prove before.further_key(case.world, game, turn) == key
      prove found_in(case.contents, before.chests, key)
        <= found_in(case.contents, after.chests, key)
    }
  }
}

proof fn less_spending_keeps_games(case: Case, before: Position, after: Position) {
  require after.rooms == before.rooms, after.chests == before.chests
  require every key: Int { after.spent_of(key) <= before.spent_of(key) }
  claim after.keeps_games(case, before)
  claim if has_paid(case.world, before.rooms, before.spent) {
    has_paid(case.world, after.rooms, after.spent)
  }
}

proof fn free_door_keeps_games(case: Case, before: Player, after: Position, id: DoorId) {
  require before.is_valid(case), id < case.world.doors.size
  require case.world.doors[id].key is none, before.faces(case.world.doors[id])
  require after.is_through(before.position, case.world.doors[id]),
    after.spent == before.position.spent
  claim after.keeps_games(case, before.position)

  prove every game: List<Opening> {
    if before.position.trails(case, game) { after.trails(case, game) }
  } by {
    game_has_more(case, before, game, case.world.doors[id].need)
    growing_leaves_keys(case, before.position, after, game)
  }
}

proof fn loot_is_counted(case: Case, before: Position, after: Position, id: ChestId) {
  require id < case.contents.size, not before.chests.holds(id)
  require every other: Int {
    after.chests.holds(other) == (other == id or before.chests.holds(other))
  }

  claim every item: Int {
    found_in(case.contents, after.chests, item)
      == found_in(case.contents, before.chests, item) + Int(rules.holds(case.contents, id, item))
  } by {
    count_differs_at(
      range_list(0, case.contents.size),
      id,
      each => after.chests.holds(each) and rules.holds(case.contents, each, item),
      each => before.chests.holds(each) and rules.holds(case.contents, each, item),
    )
  }
}

proof fn chest_keeps_games(case: Case, before: Player, after: Position, id: ChestId) {
  require before.is_valid(case), id < case.world.chests.size, before.reaches(case.world.chests[id])
  require every other: Int {
    after.chests.holds(other) == (other == id or before.position.chests.holds(other))
  }

  require after.rooms == before.position.rooms, after.spent == before.position.spent
  claim after.keeps_games(case, before.position)

  prove every game: List<Opening> {
    if before.position.trails(case, game) { after.trails(case, game) }
  } by {
    game_has_more(case, before, game, case.world.chests[id].need)
  }
}

proof fn lock_keeps_games(
  case: Case,
  before: Position,
  after: Position,
  lock: DoorId,
  key: ItemId,
) {
  require rules.spends(case.world, lock, key), after.is_through(before, case.world.doors[lock])
  require every other: Int {
    after.spent_of(other) <= before.spent_of(other) + Int(other == key)
  }

  claim after.keeps_games_by(case, before, lock)

  prove every game: List<Opening> {
    if before.trails(case, game) and before.may_open_early(case, game, lock) {
      after.trails(case, game)
    }
  } by {
    prove every turn in 0..game.size { after.leaves_a_key(case, game, turn) } by {
      lock_leaves_a_key(case, before, after, lock, key, game, turn)
    }
  }
}

// Once the game has opened the lock too, they've spent the same key on it.
proof fn lock_leaves_a_key(
  case: Case,
  before: Position,
  after: Position,
  lock: DoorId,
  key: ItemId,
  game: [Opening],
  turn: Int,
) {
  require rules.spends(case.world, lock, key), after.is_through(before, case.world.doors[lock])
  require every other: Int {
    after.spent_of(other) <= before.spent_of(other) + Int(other == key)
  }

  require 0 <= turn < game.size,
    before.leaves_a_key(case, game, turn),
    before.may_open_early(case, game, lock)
  claim after.leaves_a_key(case, game, turn)

  (world, so_far) = (case.world, game[..turn])
  if after.further_key(world, game, turn) is some(next) {
    prove after.spent_further(world, so_far, next) <= before.spent_further(world, so_far, next)
    if next == key and rules.has_opened_door(so_far, lock) {
      fewer_count(
        world.doors.size,
        lock,
        id => rules.has_opened_door(so_far, id) and after.is_further(world, id, key),
        id => rules.has_opened_door(so_far, id) and before.is_further(world, id, key),
      )
    }
  }
}

proof fn fewer_count(size: Int, at: Int, f: fn(Int) -> Bool, g: fn(Int) -> Bool) {
  require every n in 0..size {
    if f(n) { g(n) }
  }

  require 0 <= at < size, g(at), not f(at)
  claim range_list(0, size).count(f) < range_list(0, size).count(g)

  count_differs_at(range_list(0, size), at, n => f(n) or n == at, f)
}

pub proof fn winner_wins_every_game(case: Case, player: Player) {
  require player.is_valid(case)
  require player.position.rooms.holds(case.world.goal.room),
    rules.is_met(case.world.goal.need, player.found)
  require every chest, held in case.contents { held is none or player.position.chests.holds(chest) }
  claim every game: List<Opening> {
    if player.position.stands_for(case, game) { rules.is_won(case.world, case.contents, game) }
  } by {
    game_has_more(case, player, game, case.world.goal.need)
  }
}

proof fn one_more_turn(game: [Opening], turn: Int) {
  require 0 <= turn < game.size
  claim every id: Int {
    rules.has_opened_door(game[..turn + 1], id)
      == (rules.has_opened_door(game[..turn], id) or game[turn] is :door(opened) and opened == id)
  }

  claim every id: Int {
    rules.has_opened_chest(game[..turn + 1], id)
      == (rules.has_opened_chest(game[..turn], id) or game[turn] is :chest(opened) and opened == id)
  }
}
