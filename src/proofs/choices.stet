// Why only some locks need trying: a game stays inside the preview until it opens one of them, and
// it has to open one, or it would end with a key to spare.
part of player

// The preview has opened all that it can, but for the locks in question. `locks` has those.
spec fn Preview.is_bounded_by(self, case: Case, from: Position, locks: [DoorId]) -> Bool {
  @player.is_valid(case)
    and @player.position.includes(from)
    and (every id, chest in case.world.chests {
      if @player.reaches(chest) { @player.position.chests.holds(id) }
    })
    and every id in 0..case.world.doors.size { @accounts_for(case.world, from, locks, id) }
}

spec fn Preview.accounts_for(self, world: World, from: Position, locks: [DoorId], id: Int) -> Bool {
  door = world.doors.get(id) else return true
  if not @player.faces(door) { return true }
  is_in_question = not from.surrounds(door) and door.key is some(kind) and @asks_about(kind)
  if not is_in_question and @player.position.surrounds(door) { return true }
  key = door.key else return false
  found = @player.found.get(key) else return false
  if not is_in_question { return found == 0 }
  from.spent_of(key) >= found or any lock in locks { lock == id }
}

// Says whether the game opens one of the locks in question on this turn.
spec fn Preview.is_left_at(self, world: World, from: Position, game: [Opening], turn: Int) -> Bool {
  from.further_key(world, game, turn) is some(key) and @asks_about(key)
}

spec fn Preview.could_waste(self, world: World, from: Position, id: Int, key: Int) -> Bool {
  rules.spends(world, id, key)
    and from.surrounds(world.doors[id])
    and @player.faces(world.doors[id])
}

spec fn Player.is_sure_of(self, world: World, preview: Preview, lock: Int) -> Bool {
  world.doors.get(lock) is some(door)
    and door.key is some(key)
    and preview.asks_about(key)
    and @faces(door)
    and not @position.surrounds(door)
    and key < @found.size
    and range_list(0, world.doors.size).count(id => preview.could_waste(world, @position, id, key))
      < @found[key]
}

// The player has all that the game has opened.
pub spec fn Player.covers(self, world: World, game: [Opening]) -> Bool {
  (every id: Int {
    if rules.has_opened_chest(game, id) { @position.chests.holds(id) }
  })
    and every id, door in world.doors {
      if rules.has_opened_door(game, id) { @position.surrounds(door) and @faces(door) }
    }
}

pub proof fn player_has_more(case: Case, player: Player, game: [Opening], need: Need) {
  require player.is_valid(case), player.covers(case.world, game)
  claim every item, copies in player.found { rules.found(case.contents, game, item) <= copies }
  claim if rules.is_met(need, rules.bag(case.world, case.contents, game)) {
    rules.is_met(need, player.found)
  }

  claim every room: Int {
    if rules.has_entered(case.world, game, room) { player.position.rooms.holds(room) }
  }
}

proof fn stays_inside(
  case: Case,
  from: Position,
  preview: Preview,
  locks: [DoorId],
  game: [Opening],
  turns: Int,
) {
  require preview.is_bounded_by(case, from, locks)
  require rules.is_legal(case.world, case.contents, game), 0 <= turns <= game.size
  require every turn in 0..turns { not preview.is_left_at(case.world, from, game, turn) }
  decreases turns
  claim preview.player.covers(case.world, game[..turns])
  claim every id, door in case.world.doors {
    if rules.has_opened_door(game[..turns], id)
        and door.key is some(key)
        and preview.asks_about(key) {
      from.surrounds(door)
    }
  }

  if turns == 0 { return }
  (world, last) = (case.world, turns - 1)
  stays_inside(case, from, preview, locks, game, last)
  if game[last] is :door(id) {
    player_has_more(case, preview.player, game[..last], world.doors[id].need)
  }

  if game[last] is :chest(id) {
    player_has_more(case, preview.player, game[..last], world.chests[id].need)
  }
}

proof fn each_game_makes_a_choice(
  case: Case,
  player: Player,
  preview: Preview,
  locks: [DoorId],
  sure: DoorId,
) {
  require player.is_valid(case), player.is_sure_of(case.world, preview, sure)
  require preview.is_bounded_by(case, player.position, locks)
  claim player.goes_on_by(case, locks)

  from = player.position
  prove every game: List<Opening> {
    if from.trails(case, game) {
      any id in locks { from.stands_for_by(case, game, id) }
    }
  } by {
    first =
      range_list(0, game.size).find_where(turn => preview.is_left_at(case.world, from, game, turn))
    if first is some(turn) {
      first_lock_is_a_choice(case, from, preview, locks, game, turn)
    } else {
      sure_lock_is_opened(case, player, preview, locks, game, sure)
    }
  }
}

proof fn first_lock_is_a_choice(
  case: Case,
  from: Position,
  preview: Preview,
  locks: [DoorId],
  game: [Opening],
  turn: Int,
) {
  require preview.is_bounded_by(case, from, locks), from.trails(case, game)
  require preview.is_left_at(case.world, from, game, turn)
  require every earlier in 0..turn { not preview.is_left_at(case.world, from, game, earlier) }
  claim game[turn] is :door(id) and locks.has(id) and from.may_open_early(case, game, id)

  world = case.world
  if game[turn] is :door(id) and world.doors[id].key is some(key) {
    stays_inside(case, from, preview, locks, game, turn)
    player_has_more(case, preview.player, game[..turn], world.doors[id].need)
    prove from.leaves_a_key(case, game, turn)
    prove found_in(case.contents, from.chests, key)
      <= found_in(case.contents, preview.player.position.chests, key)
  }
}

// A game that never left the preview would still have a key for this lock.
proof fn sure_lock_is_opened(
  case: Case,
  player: Player,
  preview: Preview,
  locks: [DoorId],
  game: [Opening],
  lock: DoorId,
) {
  require player.is_valid(case), player.is_sure_of(case.world, preview, lock)
  require preview.is_bounded_by(case, player.position, locks)
  require every turn in 0..game.size {
    not preview.is_left_at(case.world, player.position, game, turn)
  }

  claim not player.position.trails(case, game)

  (world, from) = (case.world, player.position)
  if from.trails(case, game) and world.doors[lock].key is some(key) {
    stays_inside(case, from, preview, locks, game, game.size)
    game_has_more(case, player, game, world.doors[lock].need)

    // Each of these keys that it spent was wasted in the rooms behind the player.
    prove rules.spent(world, game, key)
      <= range_list(0, world.doors.size).count(id => preview.could_waste(world, from, id, key))

    // So the game isn't over.
    prove rules.can_open_door(world, case.contents, game, lock)
  }
}
