// Puts a world's filler in its spare chests, once the other items are placed. A player has to be
// able to collect every item, so a chest that any game could miss stays empty.
import ./placement { Placement, copies_in }
import ./rules { is_always_opened, is_always_winnable }
import ./sure { sure_rooms }
import ./world { ChestId, Item, ItemId, World }

// In this world, the filler is the last of the items, and has a count like any other.
pub data Padded { world: World, contents: List<ItemId?> }

pub fn pad(placement: Placement, name: Str) -> Padded {
  (world, stock) = (placement.world, placement.world.every_item())
  var spares = List<ChestId>()
  for id, chest in world.chests {
    if placement.contents[id] is none and not chest.forbids_filler and chest.need.is_met_by(stock) {
      spares.push(id)
    }
  }

  sure = sure_rooms(world, placement.contents, Set.of(spares.map(id => world.chests[id].room)))
  var contents = copy placement.contents, copies: Size = 0
  for id in spares {
    if not sure.has(world.chests[id].room) { continue }
    contents[id] = world.items.size
    copies += 1
  }

  Padded { world: World { ..world, items: world.items + [Item { name, copies }] }, contents }
}
