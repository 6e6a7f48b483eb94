// What each room has in it.
import ./world { ChestId, DoorId, World }

pub type Atlas { pub readonly doors: List<List<DoorId>>, pub readonly chests: List<List<ChestId>> }

pub fn Atlas.new(world: World) -> Atlas {
  var atlas = Atlas {
    doors: List.filled(world.rooms.size, []),
    chests: List.filled(world.rooms.size, []),
  }

  for id, door in world.doors {
    atlas.doors[door.from].push(id)
    atlas.doors[door.to].push(id)
  }

  for id, chest in world.chests { atlas.chests[chest.room].push(id) }
  atlas
}
