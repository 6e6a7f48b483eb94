// Puts a world's filler in its spare chests, once the other items are placed. A player has to be
// able to collect every item, so a chest that any game could miss stays empty.
import ../budget
import ../placement { Placement, copies_in, is_well_placed }
import ../rules { is_always_opened, is_met }
import ./sure { is_accepted, sure_chest_is_opened, sure_rooms }
import ../world { ChestId, Item, ItemId, World }

pub data FillerAdded {
  world: World,  // The filler is the last of its items, and has a count like any other.
  contents: List<ItemId?>,
  unsettled: List<ChestId>,  // These are empty, though no game was found that misses them.
}

// The only change to the world is that its filler has become the last item.
pub spec fn counts_filler(counted: World, world: World) -> Bool {
  identical(counted, World { ..world, items: counted.items })
    and counted.items.size == world.items.size + 1
    and (every id, item in world.items { identical(counted.items[id], item) })
    and world.filler == counted.items[world.items.size].name
}

// The only change to the chests is that some empty ones have the filler. Each of those allows it,
// and is opened however the player spends the keys.
pub spec fn only_adds_filler(contents: [ItemId?], world: World, placed: [ItemId?]) -> Bool {
  contents.size == placed.size and every id, held in contents {
    held == placed[id] or (held == world.items.size and can_take_filler(world, placed, id))
  }
}

spec fn can_take_filler(world: World, placed: [ItemId?], id: Int) -> Bool {
  is_spare(world, placed, id) and is_always_opened(world, placed, id)
}

spec fn is_spare(world: World, placed: [ItemId?], id: Int) -> Bool {
  world.chests.get(id) is some(chest)
    and not chest.forbids_filler
    and id < placed.size
    and placed[id] is none
}

pub fn add_filler(placement: Placement, name: Str) -> FillerAdded {
  proved require is_accepted(placement.world, placement.contents), placement.world.filler == name
  claim counts_filler(result.world, placement.world)
  claim only_adds_filler(result.contents, placement.world, placement.contents)
  claim is_well_placed(result.world, result.contents)

  (world, stock) = (placement.world, placement.world.every_item())
  var spares = List<ChestId>()
  for id, chest in world.chests {
    // A player with every item can open each of these, once they're in its room.
    invariant every spare in spares {
      is_spare(world, placement.contents, spare) and is_met(world.chests[spare].need, stock)
    }

    if placement.contents[id] is none and not chest.forbids_filler and chest.need.is_met_by(stock) {
      spares.push(id)
    }
  }

  asked = Set.of(spares.map(id => world.chests[id].room))
  rooms =
    sure_rooms(world, placement.contents, asked, budget.filler_detours, budget.filler_searches)
  var contents = copy placement.contents
  for id in spares {
    // Only empty chests are written to.
    invariant only_adds_filler(contents, world, placement.contents)

    // So the other items keep their counts.
    invariant every item in 0..world.items.size {
      copies_in(contents, item) == copies_in(placement.contents, item)
    }

    if not rooms.sure.has(world.chests[id].room) { continue }
    if world.chests[id].forbids.has(world.items.size) { panic("a chest only lists real items") }
    proof sure_chest_is_opened(world, placement.contents, stock, id)
    contents[id] = world.items.size
  }

  copies = contents.count(held => held == world.items.size)
  FillerAdded {
    world: World { ..world, items: world.items + [Item { name, copies }] },
    contents,
    unsettled: spares.filter(id => rooms.unsettled.has(world.chests[id].room)),
  }
}
