// Works out what it would take to miss a target. That's usually enough to show that no game can, or
// to play one that does, without trying any sets of doors.
part of player

// Every game is already known to enter the `sure` rooms, and to find the `stock` of each item.
pub data Target { room: RoomId, sure: read Marks, stock: [Size] }

// Returns some rooms that a game from here has to keep out of, if it's to miss the target. Returns
// none if there can be no such game.
pub fn Player.rooms_to_shun(self, case: Case, target: Target, edit budget: Budget) -> Marks? {
  proved require @is_valid(case)
  claim if result is none {
    every game: List<Opening> { not @skirts(case, target, game) }
  }

  var shunned = Marks(case.world.rooms.size), more: List<RoomId> = [target.room]
  while not more.is_empty() {
    invariant every room in more { @must_miss(case, target, room) }

    if more.any(room => target.sure.has(room) or @position.rooms.has(room)) { return none }

    // Even with no budget left, a target is settled if the room before it is.
    if budget.is_spent() and shunned.has(target.room) { break }
    more = @shun(case, target, more, edit shunned, edit budget)
    if more.is_empty() {
      more = rooms_leading_to(case, target.stock, shunned, edit budget)
    }

    if more.is_empty() and not budget.is_spent() {
      more = @rooms_cut_off_by(case, shunned, edit budget)
    }
  }

  shunned
}

// Adds these rooms, and returns those that lead into them without a key. It only looks at their own
// doors, so a long passage doesn't take a pass through the world for each of its rooms.
fn Player.shun(
  self,
  case: Case,
  target: Target,
  rooms: [RoomId],
  edit shunned: Marks,
  edit budget: Budget,
) -> List<RoomId> {
  proved require @must_shun(case, target, shunned),
    every room in rooms { @must_miss(case, target, room) }
  claim @must_shun(case, target, shunned), every room in result { @must_miss(case, target, room) }

  var before = List<RoomId>()
  for room in rooms {
    if shunned.has(room) { continue }
    shunned.add(room)
    for id in case.atlas.entrances[room] {
      budget.count_lead()
      door = case.world.doors[id]
      outside = door.other_side(room)
      if shunned.has(outside) or door.key is not none { continue }
      if touches(door, shunned) and door.opens_from(outside) and door.need.is_met_by(target.stock) {
        proof door_leads_on(case, target.stock, id, outside, shunned)
        before.push(outside)
      }
    }
  }

  before
}

// Returns the rooms from which a player would end up going on into the shunned ones. A lock doesn't
// stop that, if there are too few others to use up its keys.
fn rooms_leading_to(
  case: Case,
  stock: [Size],
  shunned: Marks,
  edit budget: Budget,
) -> List<RoomId> {
  claim every room in result { leads_on(case, stock, room, shunned) }

  world = case.world
  budget.count_visits(stock.size + world.doors.size)
  var other_locks = List<Size>.filled(stock.size, 0)
  for id, door in world.doors {
    invariant every key, count in other_locks {
      count == range_list(0, id).count(lock => is_other_lock(world, shunned, lock, key))
    }

    if door.key is some(key) and not touches(door, shunned) { other_locks[key] += 1 }
  }

  var rooms = List<RoomId>()
  for id, door in world.doors {
    if shunned.has(door.from) == shunned.has(door.to) { continue }
    if door.key is some(key) and other_locks[key] >= stock[key] { continue }
    outside = if shunned.has(door.to) { door.from } else { door.to }
    if door.opens_from(outside) and door.need.is_met_by(stock) {
      proof door_leads_on(case, stock, id, outside, shunned)
      rooms.push(outside)
    }
  }

  rooms
}

// Returns the other rooms that are then out of reach, even if no more keys are used up.
fn Player.rooms_cut_off_by(self, case: Case, shunned: Marks, edit budget: Budget) -> List<RoomId> {
  proved require @is_valid(case)
  claim every room in result { @position.is_cut_off(case, room, shunned) }

  var ahead = copy self
  ahead.follow_leads(case, :shunning(shunned), edit budget)
  budget.count_visits(case.world.size())
  if not ahead.is_hemmed_in(case.world, @position, shunned) {
    panic("the leads have all that's still shut")
  }

  proof rest_is_cut_off(case, @position, ahead, shunned)

  var rooms = List<RoomId>()
  for room in 0..case.world.rooms.size {
    if not shunned.has(room) and not ahead.position.rooms.has(room) { rooms.push(room) }
  }

  rooms
}

// This confirms that looking ahead has gone as far as it can, since the leads aren't proved.
fn Player.is_hemmed_in(self, world: World, from: Position, shunned: Marks) -> Bool {
  claim if result { @bounds(world, from, shunned) }

  for id, chest in world.chests {
    if not @position.chests.has(id) and @can_reach(chest) { return false }
  }

  for door in world.doors {
    if @is_past(door) or touches(door, shunned) or not @is_facing(door) { continue }
    key = door.key else return false
    if from.spent[key] < @found[key] { return false }
  }

  true
}

// Plays a random game to its end, and only unlocks a shunned room when there's no other choice.
// Returns false if its budget ran out first.
pub fn Player.play_around(
  edit self,
  case: Case,
  shunned: Marks,
  edit rng: Rng,
  edit budget: Budget,
) -> Bool {
  proved require @is_valid(case)

  doors = case.world.doors
  while not budget.is_spent() {
    @settle(case, edit budget)
    choices = @choices(case, edit budget) else return true
    var locks = choices.filter(id => not touches(doors[id], shunned))
    if locks.is_empty() { locks.push(choices[0]) }
    rng.shuffle(edit locks)
    for id in locks {
      key = case.key_of(id)
      if not @is_past(doors[id]) and @position.spent[key] < @found[key] { @unlock(case, id) }
    }
  }

  false
}

inline fn touches(door: Door, rooms: Marks) -> Bool {
  claim result == borders(door, rooms)

  rooms.has(door.from) or rooms.has(door.to)
}
