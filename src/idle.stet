// Finds the kinds of key that the referee can leave until later, since they could only open rooms
// with nothing to take. No proof relies on it, as the player confirms that the rest are enough.
import ./player { Case, Player }
import ./world { DoorId, ItemId, RoomId }

// Returns this key and the others whose locks it leads to. Returns none if between them they could
// get the player to an item or the goal.
pub fn idle_keys(case: Case, player: Player, key: ItemId) -> Set<ItemId>? {
  var keys = Set<ItemId>.of([key]), doors = locks_in_sight(case, player, key)
  var entered = copy player.position.rooms
  while doors.pop() is some(id) {
    door = case.world.doors[id]
    if not door.need.is_met_by(player.found) { continue }
    if door.key is some(other) and not player.is_facing(door) and keys.add(other) {
      doors.append(locks_in_sight(case, player, other))
    }

    room = if entered.has(door.from) { door.to } else { door.from }
    if entered.has(room) { continue }
    if has_prize(case, player, room) { return none }
    entered.add(room)
    doors.extend(case.atlas.doors[room])
  }

  keys
}

fn locks_in_sight(case: Case, player: Player, key: ItemId) -> List<DoorId> {
  player.leads.filter_map(lead => {
    if lead is :door(id) and case.world.doors[id].key == key { id } else { none }
  })
}

fn has_prize(case: Case, player: Player, room: RoomId) -> Bool {
  room == case.world.goal.room or case.atlas.chests[room].any(chest => {
    case.contents[chest] is not none and case.world.chests[chest].need.is_met_by(player.found)
  })
}
