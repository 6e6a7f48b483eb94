// A slow and obvious player, written from the spec. It uses no masks and none of the program's
// functions.
import ./world { Door, ItemId, Need, World }

pub data Progress { rooms: List<Bool>, chests: List<Bool>, found: List<Size> }

pub fn meets(need: Need, found: [Size]) -> Bool {
  match need {
    :carrying(item, copies) => found[item] >= copies
    :all_of(parts) => parts.all(part => meets(part, found))
    :any_of(parts) => parts.any(part => meets(part, found))
  }
}

pub fn Progress.is_facing(self, door: Door) -> Bool {
  (@rooms[door.from] or @rooms[door.to]) and meets(door.need, @found)
}

pub fn Progress.is_at_goal(self, world: World) -> Bool {
  @rooms[world.goal.room] and meets(world.goal.need, @found)
}

// Tries every door and chest until nothing changes. `is_unlocked` is asked about each door that
// spends a key, by its position and with the items found so far.
pub fn wander(
  world: World,
  contents: [ItemId?],
  in_hand: [Size],
  is_unlocked: fn(Int, [Size]) -> Bool,
) -> Progress {
  var progress = Progress {
    rooms: List.filled_by(world.rooms.size, room => room == world.start),
    chests: List.filled(world.chests.size, false),
    found: copy in_hand,
  }

  loop {
    before = copy progress
    for id, door in world.doors {
      if progress.is_facing(door) and (door.key is none or is_unlocked(id, progress.found)) {
        progress.rooms[door.from] = true
        progress.rooms[door.to] = true
      }
    }

    for id, chest in world.chests {
      if progress.rooms[chest.room]
          and not progress.chests[id]
          and meets(chest.need, progress.found) {
        progress.chests[id] = true
        if contents[id] is some(item) { progress.found[item] += 1 }
      }
    }

    if progress == before { return progress }
  }
}
