// Puts a world's filler in its spare chests, once the other items are placed. A player has to be
// able to collect every item, so a chest that any game could miss stays empty.
import ./placement { Placement, copies_in }
import ./rules { is_always_opened, is_always_winnable }
import ./sure { sure_rooms }
import ./world { ChestId, Item, ItemId, World }

// This takes a few seconds. It doesn't go by `--effort`, since more of that never changes a game.
const max_visits = 200_000_000

pub data Padded {
  world: World,  // The filler is the last of its items, and has a count like any other.
  contents: List<ItemId?>,
  unsettled: List<ChestId>,  // These are empty, though no game was found that misses them.
}

pub fn pad(placement: Placement, name: Str) -> Padded {
  (world, stock) = (placement.world, placement.world.every_item())
  var spares = List<ChestId>()
  for id, chest in world.chests {
    if placement.contents[id] is none and not chest.forbids_filler and chest.need.is_met_by(stock) {
      spares.push(id)
    }
  }

  asked = Set.of(spares.map(id => world.chests[id].room))
  rooms = sure_rooms(world, placement.contents, asked, max_visits)
  var contents = copy placement.contents, copies: Size = 0
  for id in spares {
    if not rooms.sure.has(world.chests[id].room) { continue }
    contents[id] = world.items.size
    copies += 1
  }

  Padded {
    world: World { ..world, items: world.items + [Item { name, copies }] },
    contents,
    unsettled: spares.filter(id => rooms.unsettled.has(world.chests[id].room)),
  }
}
