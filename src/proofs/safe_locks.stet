// Why a lock can be opened as soon as its safe price has been found: until a game opens it, that
// game stays inside its fence, where there are too few other locks to use up the keys.
part of player

// The player is inside the fence of each lock that it isn't past.
spec fn is_fenced(case: Case, rooms: Marks) -> Bool {
  opaque

  every lock, door in case.world.doors {
    if door.key is not none and not (rooms.holds(door.from) and rooms.holds(door.to)) {
      every room: Int {
        if rooms.holds(room) { case.fences.has(lock, room) }
      }
    }
  }
}

// Each key that was spent went on a lock that the player is past.
spec fn has_paid(world: World, rooms: Marks, spent: [u32]) -> Bool {
  opaque

  every key: Int { (spent.get(key) else 0) <= locks_passed(world, rooms, key) }
}

spec fn locks_passed(world: World, rooms: Marks, key: Int) -> Int {
  range_list(0, world.doors.size).count(id => has_passed(world, rooms, id, key))
}

spec fn has_passed(world: World, rooms: Marks, id: Int, key: Int) -> Bool {
  rules.spends(world, id, key)
    and rooms.holds(world.doors[id].from)
    and rooms.holds(world.doors[id].to)
}

proof fn crossing_is_fenced(case: Case, before: Position, after: Position, id: DoorId) {
  require case.fences.fits(case.world),
    is_fenced(case, before.rooms),
    has_paid(case.world, before.rooms, before.spent)
  require id < case.world.doors.size, after.is_through(before, case.world.doors[id])
  require before.is_at(case.world.doors[id])
  claim is_fenced(case, after.rooms), has_paid(case.world, after.rooms, before.spent)

  (world, crossed) = (case.world, case.world.doors[id])
  prove every lock, door in world.doors {
    if door.key is not none and not after.surrounds(door) {
      case.fences.has(lock, crossed.from) and case.fences.has(lock, crossed.to)
    }
  }
}

proof fn spending_is_fenced(
  case: Case,
  before: Position,
  after: Position,
  lock: DoorId,
  key: ItemId,
) {
  require has_paid(case.world, before.rooms, before.spent), rules.spends(case.world, lock, key)
  require not before.surrounds(case.world.doors[lock]),
    after.is_through(before, case.world.doors[lock])
  require every other: Int {
    after.spent_of(other) <= before.spent_of(other) + Int(other == key)
  }

  claim has_paid(case.world, after.rooms, after.spent)

  world = case.world
  prove every other: Int {
    after.spent_of(other) <= locks_passed(world, after.rooms, other)
  } by {
    prove before.spent_of(other) <= locks_passed(world, before.rooms, other)
  }
}

proof fn stays_fenced(case: Case, game: [Opening], lock: DoorId, key: ItemId, turns: Int) {
  require case.fences.fits(case.world), rules.spends(case.world, lock, key)
  require rules.is_legal(case.world, case.contents, game), 0 <= turns <= game.size
  require not rules.has_opened_door(game[..turns], lock)
  decreases turns
  claim every id, door in case.world.doors {
    if rules.has_opened_door(game[..turns], id) {
      case.fences.has(lock, door.from) and case.fences.has(lock, door.to)
    }
  }

  if turns == 0 { return }
  (world, last) = (case.world, turns - 1)
  stays_fenced(case, game, lock, key, last)
}

// The player is at this lock, isn't past it, and has found its price.
spec fn Player.can_afford(self, case: Case, lock: Int, key: Int) -> Bool {
  rules.spends(case.world, lock, key)
    and @faces(case.world.doors[lock])
    and not @position.surrounds(case.world.doors[lock])
    and key < @found.size
    and lock < case.fences.prices.size
    and @found[key] >= case.fences.prices[lock]
}

proof fn safe_lock_is_opened(case: Case, player: Player, lock: DoorId, key: ItemId) {
  require player.is_valid(case), player.can_afford(case, lock, key)
  claim every game: List<Opening> {
    if player.position.stands_for(case, game) { player.position.stands_for_by(case, game, lock) }
  }

  (world, position) = (case.world, player.position)
  prove every game: List<Opening> {
    if position.trails(case, game) { position.may_open_early(case, game, lock) }
  } by {
    a_key_is_left(case, player, game, lock, key)
    prove every turn in 0..game.size {
      if position.further_key(world, game, turn) == key
          and not rules.has_opened_door(game[..turn + 1], lock) {
        position.spent_of(key) + position.spent_further(world, game[..turn], key) + 1
          < player.found[key]
      }
    } by {
      keys_go_round(case, player, game, lock, key, turn)
    }
  }
}

// A game that left the lock shut couldn't have spent all the keys.
proof fn a_key_is_left(case: Case, player: Player, game: [Opening], lock: DoorId, key: ItemId) {
  require player.is_valid(case),
    player.can_afford(case, lock, key),
    player.position.trails(case, game)
  claim rules.has_opened_door(game, lock)

  world = case.world
  if rules.has_opened_door(game, lock) { return }
  stays_fenced(case, game, lock, key, game.size)
  case.fences.describe(world, lock, key)
  game_has_more(case, player, game, world.doors[lock].need)
  fewer_count(
    world.doors.size,
    lock,
    id => rules.has_opened_door(game, id) and rules.spends(world, id, key),
    id => case.fences.has_rival(world, lock, id, key),
  )

  // So the game isn't over.
  prove rules.can_open_door(world, case.contents, game, lock)
}

// The locks that the player has passed, those that the game has opened beyond them, the one that it
// opens on this turn and the safe lock are all different, and all touch the fence.
proof fn keys_go_round(
  case: Case,
  player: Player,
  game: [Opening],
  lock: DoorId,
  key: ItemId,
  turn: Int,
) {
  require player.is_valid(case), player.can_afford(case, lock, key)
  require rules.is_legal(case.world, case.contents, game),
    player.position.further_key(case.world, game, turn) == key
  require not rules.has_opened_door(game[..turn + 1], lock)
  claim player.position.spent_of(key)
      + player.position.spent_further(case.world, game[..turn], key)
      + 1
    < player.found[key]

  (world, position) = (case.world, player.position)
  (before, after) = (game[..turn], game[..turn + 1])
  one_more_turn(game, turn)
  stays_fenced(case, game, lock, key, turn + 1)
  case.fences.describe(world, lock, key)
  prove every room: Int {
    if position.rooms.holds(room) { case.fences.has(lock, room) }
  }

  prove position.spent_of(key) <= locks_passed(world, position.rooms, key)
  if game[turn] is :door(next) {
    prove rules.can_open_door(world, case.contents, before, next)
    fewer_count(
      world.doors.size,
      next,
      id => rules.has_opened_door(before, id) and position.is_further(world, id, key),
      id => rules.has_opened_door(after, id) and position.is_further(world, id, key),
    )
  }

  fewer_count(
    world.doors.size,
    lock,
    id => has_passed(world, position.rooms, id, key)
      or rules.has_opened_door(after, id) and position.is_further(world, id, key),
    id => case.fences.has_rival(world, lock, id, key),
  )
  prove locks_passed(world, position.rooms, key) + position.spent_further(world, after, key)
    == range_list(0, world.doors.size).count(
      id => has_passed(world, position.rooms, id, key)
        or rules.has_opened_door(after, id) and position.is_further(world, id, key)
    )
}
