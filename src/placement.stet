// Which item is in which chest. The search changes that only through this type, so it can't lose an
// item, duplicate one or put one where it's forbidden.
import ./world { ChestId, ItemId, World }

pub type Placement {
  pub readonly world: read World,
  pub readonly contents: List<ItemId?>,
  pub readonly unplaced: List<Size>,  // This counts the copies of each item that are in no chest.
}
  claim @contents.size == @world.chests.size, @unplaced.size == @world.items.size
  claim every id, item in @world.items { copies_in(@contents, id) + @unplaced[id] == item.copies }
  claim every chest, held in @contents {
    if held is some(item) {
      item < @world.items.size and not is_forbidden(@world, item, chest)
    }
  }

// Every copy of every item is in a chest that allows it, and the chests have nothing else.
pub spec fn is_well_placed(world: World, contents: [ItemId?]) -> Bool {
  contents.size == world.chests.size
    and (every id, item in world.items { copies_in(contents, id) == item.copies })
    and every chest, held in contents {
      if held is some(item) {
        item < world.items.size and not is_forbidden(world, item, chest)
      }
    }
}

pub spec fn copies_in(contents: [ItemId?], item: Int) -> Int {
  contents.count(held => held is some(id) and id == item)
}

pub spec fn is_forbidden(world: World, item: Int, chest: Int) -> Bool {
  (world.chests.get(chest) is some(box) and any id in box.forbids { id == item })
    or (world.items.get(item) is some(thing)
      and thing.only_in is some(chests)
      and every id in chests { id != chest })
}

pub fn Placement.new(world: World) -> Placement {
  Placement { world, contents: List.filled(world.chests.size, none), unplaced: world.every_item() }
}

pub fn Placement.put(edit self, item: ItemId, chest: ChestId) {
  require @world.allows(item, chest), @contents[chest] is none, @unplaced[item] > 0

  @contents[chest] = item
  @unplaced[item] -= 1
}

// Empties a chest, and returns what it held.
pub fn Placement.lift(edit self, chest: ChestId) -> ItemId? {
  item = try @contents[chest]
  @contents[chest] = none
  @unplaced[item] += 1
  item
}
