// Why a game that misses the target has to keep out of all the shunned rooms.
part of detour

pub spec fn Target.is_missed_by(self, world: World, contents: [ItemId?], game: [Opening]) -> Bool {
  rules.misses(world, contents, game, @room)
    and (every room: Int {
      if @sure.holds(room) { rules.has_entered(world, game, room) }
    })
    and has_found(world, contents, game, @stock)
}

spec fn has_found(world: World, contents: [ItemId?], game: [Opening], stock: [Size]) -> Bool {
  stock.size == world.items.size
    and every item, copies in stock { copies == rules.found(contents, game, item) }
}

// The game could go on from here, and misses the target.
pub spec fn skirts(player: Player, case: Case, target: Target, game: [Opening]) -> Bool {
  player.position.stands_for(case, game) and target.is_missed_by(case.world, case.contents, game)
}

spec fn must_miss(player: Player, case: Case, target: Target, room: Int) -> Bool {
  every game: List<Opening> {
    if skirts(player, case, target, game) { not rules.has_entered(case.world, game, room) }
  }
}

spec fn must_shun(player: Player, case: Case, target: Target, rooms: Marks) -> Bool {
  every game: List<Opening> {
    if skirts(player, case, target, game) { shuns(case.world, game, rooms) }
  }
}

spec fn shuns(world: World, game: [Opening], rooms: Marks) -> Bool {
  every room: Int {
    if rooms.holds(room) { not rules.has_entered(world, game, room) }
  }
}

spec fn borders(door: Door, rooms: Marks) -> Bool { rooms.holds(door.from) or rooms.holds(door.to) }

spec fn is_other_lock(world: World, shunned: Marks, id: Int, key: Int) -> Bool {
  rules.spends(world, id, key) and not borders(world.doors[id], shunned)
}

// A game that has entered this room, and found every item, can't end outside the shunned ones.
spec fn leads_on(case: Case, stock: [Size], room: Int, shunned: Marks) -> Bool {
  opaque

  every game: List<Opening> {
    if ends_outside(case, stock, game, shunned) { not rules.has_entered(case.world, game, room) }
  }
}

spec fn ends_outside(case: Case, stock: [Size], game: [Opening], shunned: Marks) -> Bool {
  rules.is_over(case.world, case.contents, game)
    and has_found(case.world, case.contents, game, stock)
    and shuns(case.world, game, shunned)
}

proof fn door_leads_on(case: Case, stock: [Size], id: DoorId, room: RoomId, shunned: Marks) {
  require id < case.world.doors.size, case.world.doors[id].opens_from(room)
  require borders(case.world.doors[id], shunned), rules.is_met(case.world.doors[id].need, stock)
  require if case.world.doors[id].key is some(key) {
    key < stock.size
      and range_list(0, case.world.doors.size)
          .count(lock => is_other_lock(case.world, shunned, lock, key))
        < stock[key]
  }

  claim leads_on(case, stock, room, shunned)

  (world, door) = (case.world, case.world.doors[id])
  prove every game: List<Opening> {
    if ends_outside(case, stock, game, shunned) { not rules.has_entered(world, game, room) }
  } by {
    prove rules.is_met(door.need, rules.bag(world, case.contents, game))
    if door.key is some(key) {
      prove rules.spent(world, game, key)
        <= range_list(0, world.doors.size).count(lock => is_other_lock(world, shunned, lock, key))
    }

    // The game has all that the door takes, so it can only be over if it never got there.
    prove not rules.can_open_door(world, case.contents, game, id)
  }
}

// No game from here gets to this room without entering a shunned one.
spec fn is_cut_off(from: Position, case: Case, room: Int, shunned: Marks) -> Bool {
  opaque

  every game: List<Opening> {
    if from.trails(case, game) and shuns(case.world, game, shunned) {
      not rules.has_entered(case.world, game, room)
    }
  }
}

// The player has opened all that it can outside the shunned rooms.
spec fn bounds(player: Player, world: World, from: Position, shunned: Marks) -> Bool {
  (every id, chest in world.chests {
    if player.reaches(chest) { player.position.chests.holds(id) }
  }) and every door in world.doors { is_done_with(player, door, from, shunned) }
}

spec fn is_done_with(player: Player, door: Door, from: Position, shunned: Marks) -> Bool {
  player.position.surrounds(door)
    or borders(door, shunned)
    or not player.faces(door)
    or (door.key is some(key)
      and key < player.found.size
      and from.spent_of(key) >= player.found[key])
}

proof fn rest_is_cut_off(case: Case, from: Position, ahead: Player, shunned: Marks) {
  require ahead.is_valid(case),
    ahead.position.includes(from),
    bounds(ahead, case.world, from, shunned)
  claim every room: Int {
    ahead.position.rooms.holds(room) or is_cut_off(from, case, room, shunned)
  }

  prove every game: List<Opening> {
    if from.trails(case, game) and shuns(case.world, game, shunned) {
      ahead.covers(case.world, game)
    }
  } by {
    stays_in_bounds(case, from, ahead, shunned, game, game.size)
  }
}

proof fn stays_in_bounds(
  case: Case,
  from: Position,
  ahead: Player,
  shunned: Marks,
  game: [Opening],
  turns: Int,
) {
  require ahead.is_valid(case),
    ahead.position.includes(from),
    bounds(ahead, case.world, from, shunned)
  require from.trails(case, game), shuns(case.world, game, shunned), 0 <= turns <= game.size
  decreases turns
  claim ahead.covers(case.world, game[..turns])

  if turns == 0 { return }
  (world, last) = (case.world, turns - 1)
  stays_in_bounds(case, from, ahead, shunned, game, last)
  if game[last] is :door(id) {
    player_has_more(case, ahead, game[..last], world.doors[id].need)
    prove rules.has_opened_door(game, id)
    if world.doors[id].key is some(key) {
      // The game had a key for this lock, and the player who looked ahead has found as many.
      prove from.leaves_a_key(case, game, last)
      prove found_in(case.contents, from.chests, key)
        <= found_in(case.contents, ahead.position.chests, key)
    }
  }

  if game[last] is :chest(id) {
    player_has_more(case, ahead, game[..last], world.chests[id].need)
  }
}
