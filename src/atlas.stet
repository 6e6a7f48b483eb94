// What each room has in it. A one-way door is only in its first room, and is among the `entrances`
// of its second.
import ./world { ChestId, Door, DoorId, World }

pub type Atlas {
  pub readonly doors: List<List<DoorId>>,
  pub readonly entrances: List<List<DoorId>>,
  pub readonly chests: List<List<ChestId>>,
}

// Each room has just the doors that lead out of it.
pub spec fn Atlas.fits(self, world: World) -> Bool {
  @doors.size == world.rooms.size and every room, listed in @doors {
    (every id in listed { world.doors.get(id) is some(door) and is_exit(door, room) })
      and every id, door in world.doors {
        if is_exit(door, room) {
          any each in listed { each == id }
        }
      }
  }
}

spec fn is_exit(door: Door, room: Int) -> Bool {
  door.from == room or (not door.is_one_way and door.to == room)
}

pub fn Atlas.new(world: World) -> Atlas {
  claim result.fits(world)

  var atlas = Atlas {
    doors: List.filled(world.rooms.size, []),
    entrances: List.filled(world.rooms.size, []),
    chests: List.filled(world.rooms.size, []),
  }

  for id, door in world.doors {
    atlas.doors[door.from].push(id)
    atlas.entrances[door.to].push(id)
    if door.is_one_way { continue }
    atlas.doors[door.to].push(id)
    atlas.entrances[door.from].push(id)
  }

  for id, chest in world.chests { atlas.chests[chest.room].push(id) }
  atlas
}
