// What each room has in it. A one-way door is only in its first room.
import ./world { ChestId, DoorId, World }

pub type Atlas { pub readonly doors: List<List<DoorId>>, pub readonly chests: List<List<ChestId>> }

pub fn Atlas.new(world: World) -> Atlas {
  var atlas = Atlas {
    doors: List.filled(world.rooms.size, []),
    chests: List.filled(world.rooms.size, []),
  }

  for id, door in world.doors {
    atlas.doors[door.from].push(id)
    if not door.is_one_way { atlas.doors[door.to].push(id) }
  }

  for id, chest in world.chests { atlas.chests[chest.room].push(id) }
  atlas
}
