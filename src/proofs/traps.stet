// Why the guesses miss no trap: a trapped player lost the way back at some first door, and as the
// guesses about that door are narrowed, one of them stays true of that player.
part of traps

spec fn can_get_back(world: World, kit: Kit, room: Int) -> Bool {
  opaque

  rules.can_walk(world, kit, room, world.start)
}

// The player can get back from every room of some way to this door, but not from beyond it.
spec fn is_first_loss(world: World, kit: Kit, id: Int) -> Bool {
  world.doors.get(id) is some(door)
    and rules.is_mix(world, kit.carried)
    and rules.is_met(door.need, kit.carried)
    and not can_get_back(world, kit, door.to)
    and any way: Way { is_safe_way(world, kit, way.rooms, door.from) }
}

spec fn is_safe_way(world: World, kit: Kit, way: [Int], end: Int) -> Bool {
  rules.is_way(world, kit, way, world.start, end)
    and every room in way { can_get_back(world, kit, room) }
}

spec fn is_cleared(world: World, id: Int) -> Bool {
  opaque

  every kit: Kit { not is_first_loss(world, kit, id) }
}

spec fn Guess.fits(self, world: World, kit: Kit) -> Bool {
  is_within(@least, kit.carried)
    and is_within(kit.carried, @most)
    and (every need in @unmet { not rules.is_met(need, kit.carried) })
    and (every room in @lost { not can_get_back(world, kit, room) })
    and every room in @home { can_get_back(world, kit, room) }
}

spec fn some_fit(guesses: [Guess], world: World, kit: Kit) -> Bool {
  any guess in guesses { guess.fits(world, kit) }
}

spec fn are_lost(world: World, kit: Kit, rooms: Marks) -> Bool {
  every room: Int {
    if rooms.holds(room) { not can_get_back(world, kit, room) }
  }
}

// It's true of any player that the earlier guess was, and they can't get back from these rooms.
spec fn Guess.follows_from(self, earlier: Guess, world: World, lost: Marks) -> Bool {
  every kit: Kit {
    if earlier.fits(world, kit) { @fits(world, kit) and are_lost(world, kit, lost) }
  }
}

spec fn is_within(fewer: [Int], more: [Int]) -> Bool {
  fewer.size == more.size and every item, copies in fewer { copies <= more[item] }
}

proof fn more_meets_more(need: Need, fewer: [Int], more: [Int]) {
  require is_within(fewer, more)
  claim if rules.is_met(need, fewer) { rules.is_met(need, more) }
}

proof fn need_lies_between(need: Need, guess: Guess, world: World) {
  claim every kit: Kit {
    if guess.fits(world, kit) {
      (not rules.is_met(need, guess.least) or rules.is_met(need, kit.carried))
        and (not rules.is_met(need, kit.carried) or rules.is_met(need, guess.most))
    }
  }
}

proof fn home_spreads(world: World, kit: Kit, from: Int, into: Int) {
  require rules.can_step(world, kit, from, into)
  claim if can_get_back(world, kit, into) { can_get_back(world, kit, from) }

  prove every way: Way {
    if rules.is_way(world, kit, way.rooms, into, world.start) {
      rules.can_walk(world, kit, from, world.start)
    }
  } by {
    longer = Way { rooms: [from] + way.rooms }
    prove rules.is_way(world, kit, longer.rooms, from, world.start)
  }
}

proof fn way_stays_safe(world: World, kit: Kit, way: [Int], end: Int) {
  require every id, door in world.doors { not door.is_one_way or is_cleared(world, id) }
  require rules.is_mix(world, kit.carried), rules.is_way(world, kit, way, world.start, end)
  decreases way.size
  claim is_safe_way(world, kit, way, end)

  if way.size == 1 { return }
  (earlier, before) = (way[..way.size - 1], way[way.size - 2])
  way_stays_safe(world, kit, earlier, before)
  prove every id in 0..world.doors.size {
    if rules.can_pass(world, kit, id, before, end) { can_get_back(world, kit, end) }
  } by {
    if not world.doors[id].is_one_way { home_spreads(world, kit, end, before) }
  }
}

proof fn cleared_doors_leave_no_trap(world: World) {
  require every id, door in world.doors { not door.is_one_way or is_cleared(world, id) }
  claim rules.has_no_trap(world)

  prove every kit: Kit {
    every room: Int {
      every way: Way {
        if rules.is_mix(world, kit.carried)
            and rules.is_way(world, kit, way.rooms, world.start, room) {
          rules.can_walk(world, kit, room, world.start)
        }
      }
    }
  } by {
    way_stays_safe(world, kit, way.rooms, room)
  }
}

// A door with no lock is open to a player who meets its need.
proof fn loss_spreads(world: World, kit: Kit, id: DoorId, from: Int, into: Int) {
  require id < world.doors.size,
    world.doors[id].key is none,
    rules.leads(world.doors[id], from, into)
  claim if rules.is_met(world.doors[id].need, kit.carried) and can_get_back(world, kit, into) {
    can_get_back(world, kit, from)
  } by {
    home_spreads(world, kit, from, into)
  }
}

proof fn sure_exit_is_lost(world: World, guess: Guess, id: DoorId, from: RoomId, into: RoomId) {
  require id < world.doors.size,
    world.doors[id].key is none,
    rules.leads(world.doors[id], from, into)
  require guess.lost.has(from), rules.is_met(world.doors[id].need, guess.least)
  claim every kit: Kit {
    if guess.fits(world, kit) { not can_get_back(world, kit, into) }
  } by {
    more_meets_more(world.doors[id].need, guess.least, kit.carried)
    loss_spreads(world, kit, id, from, into)
  }
}

// With these items, and keeping out of the lost rooms, no door leads beyond those that are reached.
spec fn is_closed(world: World, reached: Marks, carried: [Int], lost: Marks) -> Bool {
  every from: Int {
    if reached.holds(from) {
      every door in world.doors {
        into = if from == door.from { door.to } else { door.from }
        not rules.leads(door, from, into)
          or not rules.is_met(door.need, carried)
          or reached.holds(into)
          or lost.holds(into)
      }
    }
  }
}

proof fn safe_way_is_reached(
  world: World,
  kit: Kit,
  reached: Marks,
  carried: [Int],
  lost: Marks,
  way: [Int],
  end: Int,
) {
  require is_closed(world, reached, carried, lost), reached.holds(world.start)
  require is_within(kit.carried, carried),
    are_lost(world, kit, lost),
    is_safe_way(world, kit, way, end)
  decreases way.size
  claim reached.holds(end)

  if way.size == 1 { return }
  before = way[way.size - 2]
  safe_way_is_reached(world, kit, reached, carried, lost, way[..way.size - 1], before)
  prove every id in 0..world.doors.size {
    if rules.can_pass(world, kit, id, before, end) { reached.holds(end) }
  } by {
    more_meets_more(world.doors[id].need, kit.carried, carried)
  }
}

proof fn first_loss_is_reached(
  world: World,
  id: DoorId,
  reached: Marks,
  carried: [Int],
  lost: Marks,
) {
  require id < world.doors.size,
    is_closed(world, reached, carried, lost),
    reached.holds(world.start)
  claim every kit: Kit {
    if is_first_loss(world, kit, id)
        and is_within(kit.carried, carried)
        and are_lost(world, kit, lost) {
      reached.holds(world.doors[id].from)
    }
  } by {
    prove every way: Way {
      if is_safe_way(world, kit, way.rooms, world.doors[id].from) {
        reached.holds(world.doors[id].from)
      }
    } by {
      safe_way_is_reached(world, kit, reached, carried, lost, way.rooms, world.doors[id].from)
    }
  }
}
