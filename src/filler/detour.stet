// Works out what it would take to miss a target. That's usually enough to show that no game can, or
// to play one that does, without trying any sets of doors.
part proofs/detour

import random { Rng }
import ../budget { Budget }
import ../marks { Marks }
import ../player { Case, Player, Position, found_in, player_has_more }
import ../rules { Opening }
import ../world { Door, DoorId, ItemId, RoomId, World }

// Every game is already known to enter the `sure` rooms, and to find the `stock` of each item.
pub data Target { room: RoomId, sure: read Marks, stock: [Size] }

// Returns some rooms that a game from here has to keep out of, if it's to miss the target. Returns
// none if there can be no such game.
pub fn rooms_to_shun(player: Player, case: Case, target: Target, edit budget: Budget) -> Marks? {
  proved require player.is_valid(case)
  claim if result is none {
    every game: List<Opening> { not skirts(player, case, target, game) }
  }

  var shunned = Marks(case.world.rooms.size), more: List<RoomId> = [target.room]
  while not more.is_empty() {
    invariant every room in more { must_miss(player, case, target, room) }

    if more.any(room => target.sure.has(room) or player.position.rooms.has(room)) { return none }

    // Even with no budget left, a target is settled if the room before it is.
    if budget.is_spent() and shunned.has(target.room) { break }
    more = shun(player, case, target, more, edit shunned, edit budget)
    if more.is_empty() {
      more = rooms_leading_to(case, target.stock, shunned, edit budget)
    }

    if more.is_empty() and not budget.is_spent() {
      more = rooms_cut_off_by(player, case, shunned, edit budget)
    }
  }

  shunned
}

// Adds these rooms, and returns those that lead into them without a key. It only looks at their own
// doors, so a long passage doesn't take a pass through the world for each of its rooms.
fn shun(
  player: Player,
  case: Case,
  target: Target,
  rooms: [RoomId],
  edit shunned: Marks,
  edit budget: Budget,
) -> List<RoomId> {
  proved require must_shun(player, case, target, shunned),
    every room in rooms { must_miss(player, case, target, room) }
  claim must_shun(player, case, target, shunned),
    every room in result { must_miss(player, case, target, room) }

  var before = List<RoomId>()
  for room in rooms {
    if shunned.has(room) { continue }
    shunned.add(room)
    for id in case.atlas.entrances[room] {
      budget.count_lead()
      door = case.world.doors[id]
      outside = door.other_side(room)
      if shunned.has(outside) or door.key is not none { continue }
      if touches(door, shunned) and door.opens_from(outside) and door.need.is_met_by(target.stock) {
        proof door_leads_on(case, target.stock, id, outside, shunned)
        before.push(outside)
      }
    }
  }

  before
}

// Returns the rooms from which a player would end up going on into the shunned ones. A lock doesn't
// stop that, if there are too few others to use up its keys.
fn rooms_leading_to(
  case: Case,
  stock: [Size],
  shunned: Marks,
  edit budget: Budget,
) -> List<RoomId> {
  claim every room in result { leads_on(case, stock, room, shunned) }

  world = case.world
  budget.count_visits(stock.size + world.doors.size)
  var other_locks = List<Size>.filled(stock.size, 0)
  for id, door in world.doors {
    invariant every key, count in other_locks {
      count == range_list(0, id).count(lock => is_other_lock(world, shunned, lock, key))
    }

    if door.key is some(key) and not touches(door, shunned) { other_locks[key] += 1 }
  }

  var rooms = List<RoomId>()
  for id, door in world.doors {
    if shunned.has(door.from) == shunned.has(door.to) { continue }
    if door.key is some(key) and other_locks[key] >= stock[key] { continue }
    outside = if shunned.has(door.to) { door.from } else { door.to }
    if door.opens_from(outside) and door.need.is_met_by(stock) {
      proof door_leads_on(case, stock, id, outside, shunned)
      rooms.push(outside)
    }
  }

  rooms
}

// Returns the other rooms that are then out of reach, even if no more keys are used up.
fn rooms_cut_off_by(
  player: Player,
  case: Case,
  shunned: Marks,
  edit budget: Budget,
) -> List<RoomId> {
  proved require player.is_valid(case)
  claim every room in result { is_cut_off(player.position, case, room, shunned) }

  ahead = player.look_ahead(case, edit budget, (further, door) => {
    touches(door, shunned)
      or (door.key is some(key) and further.position.spent[key] >= further.found[key])
  })

  budget.count_visits(case.world.size())
  if not is_hemmed_in(ahead, case.world, player.position, shunned) {
    panic("the leads have all that's still shut")
  }

  proof rest_is_cut_off(case, player.position, ahead, shunned)

  var rooms = List<RoomId>()
  for room in 0..case.world.rooms.size {
    if not shunned.has(room) and not ahead.position.rooms.has(room) { rooms.push(room) }
  }

  rooms
}

// This confirms that looking ahead has gone as far as it can, since the leads aren't proved.
fn is_hemmed_in(player: Player, world: World, from: Position, shunned: Marks) -> Bool {
  claim if result { bounds(player, world, from, shunned) }

  for id, chest in world.chests {
    if not player.position.chests.has(id) and player.can_reach(chest) { return false }
  }

  for door in world.doors {
    if player.is_past(door) or touches(door, shunned) or not player.is_facing(door) { continue }
    key = door.key else return false
    if from.spent[key] < player.found[key] { return false }
  }

  true
}

// Plays a random game to its end, and only unlocks a shunned room when there's no other choice.
// Returns false if its budget ran out first.
pub fn play_around(
  edit player: Player,
  case: Case,
  shunned: Marks,
  edit rng: Rng,
  edit budget: Budget,
) -> Bool {
  proved require player.is_valid(case)

  doors = case.world.doors
  while not budget.is_spent() {
    player.settle(case, edit budget)
    choices = player.choices(case, edit budget) else return true
    var locks = choices.filter(id => not touches(doors[id], shunned))
    if locks.is_empty() { locks.push(choices[0]) }
    rng.shuffle(edit locks)
    for id in locks {
      key = case.key_of(id)
      if not player.is_past(doors[id]) and player.position.spent[key] < player.found[key] {
        player.unlock(case, id)
      }
    }
  }

  false
}

inline fn touches(door: Door, rooms: Marks) -> Bool {
  claim result == borders(door, rooms)

  rooms.has(door.from) or rooms.has(door.to)
}
