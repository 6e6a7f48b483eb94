// Works out what it would take to miss a target. That's usually enough to show that no game can, or
// to play one that does, without trying any sets of doors.
part of player

// Returns some rooms that a game from here has to keep out of, if it's to miss the target. Returns
// none if there can be no such game.
pub fn Player.rooms_to_shun(self, case: Case, target: Target) -> Marks? {
  var shunned = Marks(case.world.rooms.size), more: List<RoomId> = [target.room]
  while not more.is_empty() {
    for room in more {
      if target.sure.has(room) or @position.rooms.has(room) { return none }
      shunned.add(room)
    }

    more = rooms_leading_to(case.world, target.stock, shunned)
    if more.is_empty() { more = @rooms_cut_off_by(case, shunned) }
  }

  shunned
}

// Returns the rooms from which a player would end up going on into the shunned ones. A lock doesn't
// stop that, if there are too few others to use up its keys.
fn rooms_leading_to(world: World, stock: [Size], shunned: Marks) -> List<RoomId> {
  var other_locks = List<Size>.filled(stock.size, 0)
  for door in world.doors {
    if door.key is some(key) and not touches(door, shunned) { other_locks[key] += 1 }
  }

  var rooms = List<RoomId>()
  for door in world.doors {
    if shunned.has(door.from) == shunned.has(door.to) { continue }
    if door.key is some(key) and other_locks[key] >= stock[key] { continue }
    outside = if shunned.has(door.to) { door.from } else { door.to }
    if door.opens_from(outside) and door.need.is_met_by(stock) { rooms.push(outside) }
  }

  rooms
}

// Returns the other rooms that are then out of reach, even if no more keys are used up.
fn Player.rooms_cut_off_by(self, case: Case, shunned: Marks) -> List<RoomId> {
  var ahead = copy self
  ahead.follow_leads(case, :shunning(shunned))

  var rooms = List<RoomId>()
  for room in 0..case.world.rooms.size {
    if not shunned.has(room) and not ahead.position.rooms.has(room) { rooms.push(room) }
  }

  rooms
}

// Plays a random game to its end, and only unlocks a shunned room when there's no other choice.
pub fn Player.play_around(edit self, case: Case, shunned: Marks, edit rng: Rng) {
  proved require @is_valid(case)

  doors = case.world.doors
  loop {
    @settle(case)
    choices = @choices(case) else return
    var locks = choices.filter(id => not touches(doors[id], shunned))
    if locks.is_empty() { locks.push(choices[0]) }
    rng.shuffle(edit locks)
    for id in locks {
      key = doors[id].key else panic("only a lock is a choice")
      if not @is_past(doors[id]) and @position.spent[key] < @found[key] { @unlock(case, id) }
    }
  }
}

inline fn touches(door: Door, rooms: Marks) -> Bool { rooms.has(door.from) or rooms.has(door.to) }
