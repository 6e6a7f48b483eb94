// What it means that no order of spending keys can strand the player, and that a world has no trap.
// These definitions are the ones to read, to judge the claims of the referee and of the search for
// traps. They use only the designer's world.
import ./world { ChestId, Door, DoorId, ItemId, Need, World }

// A game is a list of these. Opening a lock spends its key, even if it leads nowhere new. It leaves
// out the walks between them, since with a warp or no trap the player can return to any room.
pub type Opening = door(DoorId) | chest(ChestId)

// Any game that's played until nothing more can be opened has reached the goal and every item.
pub spec fn is_always_winnable(world: World, contents: [ItemId?]) -> Bool {
  every game: List<Opening> { not is_stranded(world, contents, game) }
}

pub spec fn is_stranded(world: World, contents: [ItemId?], game: [Opening]) -> Bool {
  is_legal(world, contents, game)
    and is_over(world, contents, game)
    and not is_won(world, contents, game)
}

// Any game that's played until nothing more can be opened has opened this chest.
pub spec fn is_always_opened(world: World, contents: [ItemId?], chest: Int) -> Bool {
  opaque

  every game: List<Opening> {
    if is_legal(world, contents, game) and is_over(world, contents, game) {
      has_opened_chest(game, chest)
    }
  }
}

// Any such game has been in this room.
pub spec fn is_always_entered(world: World, contents: [ItemId?], room: Int) -> Bool {
  opaque

  every game: List<Opening> { not misses(world, contents, game, room) }
}

pub spec fn misses(world: World, contents: [ItemId?], game: [Opening], room: Int) -> Bool {
  is_legal(world, contents, game)
    and is_over(world, contents, game)
    and not has_entered(world, game, room)
}

pub spec fn is_legal(world: World, contents: [ItemId?], game: [Opening]) -> Bool {
  every turn, opening in game {
    match opening {
      :door(id) => can_open_door(world, contents, game[..turn], id)
      :chest(id) => can_open_chest(world, contents, game[..turn], id)
    }
  }
}

pub spec fn is_over(world: World, contents: [ItemId?], game: [Opening]) -> Bool {
  (every id in 0..world.doors.size { not can_open_door(world, contents, game, id) })
    and every id in 0..world.chests.size { not can_open_chest(world, contents, game, id) }
}

pub spec fn is_won(world: World, contents: [ItemId?], game: [Opening]) -> Bool {
  has_entered(world, game, world.goal.room)
    and is_met(world.goal.need, bag(world, contents, game))
    and every chest, held in contents { held is none or has_opened_chest(game, chest) }
}

pub spec fn can_open_door(world: World, contents: [ItemId?], game: [Opening], id: Int) -> Bool {
  world.doors.get(id) is some(door)
    and not has_opened_door(game, id)
    and (has_entered(world, game, door.from)
      or (not door.is_one_way and has_entered(world, game, door.to)))
    and is_met(door.need, bag(world, contents, game))
    and if door.key is some(key) {
      spent(world, game, key) < found(contents, game, key)
    } else {
      true
    }
}

pub spec fn can_open_chest(world: World, contents: [ItemId?], game: [Opening], id: Int) -> Bool {
  world.chests.get(id) is some(chest)
    and not has_opened_chest(game, id)
    and has_entered(world, game, chest.room)
    and is_met(chest.need, bag(world, contents, game))
}

// `carried` counts the copies of each item.
pub spec fn is_met(need: Need, carried: [Int]) -> Bool {
  match need {
    :carrying(item, copies) => item < carried.size and carried[item] >= copies
    :all_of(parts) => every part in parts { is_met(part, carried) }
    :any_of(parts) => any part in parts { is_met(part, carried) }
  }
}

pub spec fn bag(world: World, contents: [ItemId?], game: [Opening]) -> [Int] {
  opaque

  claim result.size == world.items.size
  claim every item, copies in result { copies == found(contents, game, item) }

  range_list(0, world.items.size).map(item => found(contents, game, item))
}

pub spec fn found(contents: [ItemId?], game: [Opening], item: Int) -> Int {
  range_list(0, contents.size)
    .count(chest => has_opened_chest(game, chest) and holds(contents, chest, item))
}

pub spec fn spent(world: World, game: [Opening], key: Int) -> Int {
  range_list(0, world.doors.size).count(id => has_opened_door(game, id) and spends(world, id, key))
}

pub spec fn has_entered(world: World, game: [Opening], room: Int) -> Bool {
  room == world.start or any id, door in world.doors {
    has_opened_door(game, id) and (door.from == room or door.to == room)
  }
}

pub spec fn has_opened_door(game: [Opening], id: Int) -> Bool {
  any opening in game { opening is :door(opened) and opened == id }
}

pub spec fn has_opened_chest(game: [Opening], id: Int) -> Bool {
  any opening in game { opening is :chest(opened) and opened == id }
}

pub spec fn holds(contents: [ItemId?], chest: Int, item: Int) -> Bool {
  0 <= chest < contents.size and contents[chest] is some(held) and held == item
}

pub spec fn spends(world: World, door: Int, key: Int) -> Bool {
  0 <= door < world.doors.size and world.doors[door].key is some(taken) and taken == key
}

// A rule that no game could break would be easy to prove. This shows that it does rule out the
// harm: one key, and a way to waste it before the locked door to the goal.
pub proof fn a_wasted_key_strands(world: World, contents: [ItemId?]) {
  require world.items.size == 1, world.start == 0, world.goal.room == 2
  require world.chests.size == 1, world.chests[0].room == 0, world.chests[0].need is :all_of([])
  require contents.size == 1, holds(contents, 0, 0)
  require world.doors.size == 2,
    every id, door in world.doors {
      door.from == 0 and door.to == id + 1 and door.need is :all_of([]) and door.key == 0
    }

  claim not is_always_winnable(world, contents)

  game: List<Opening> = [:chest(0), :door(0)]
  prove is_legal(world, contents, game)
}

// What a player carries, and the doors that are unlocked. No game has to lead to it.
pub spec data Kit { carried: List<Int>, unlocked: List<Int> }

// Wherever any kit lets a player walk from the start, it lets them walk back.
pub spec fn has_no_trap(world: World) -> Bool {
  opaque

  every kit: Kit {
    every room: Int {
      if is_mix(world, kit.carried) and can_walk(world, kit, world.start, room) {
        can_walk(world, kit, room, world.start)
      }
    }
  }
}

pub spec fn is_mix(world: World, carried: [Int]) -> Bool {
  carried.size == world.items.size
    and every id, item in world.items { 0 <= carried[id] <= item.copies }
}

pub spec data Way { rooms: List<Int> }

pub spec fn can_walk(world: World, kit: Kit, from: Int, to: Int) -> Bool {
  any way: Way { is_way(world, kit, way.rooms, from, to) }
}

pub spec fn is_way(world: World, kit: Kit, rooms: [Int], from: Int, to: Int) -> Bool {
  rooms.size > 0
    and rooms[0] == from
    and rooms[rooms.size - 1] == to
    and every at in 1..rooms.size { can_step(world, kit, rooms[at - 1], rooms[at]) }
}

pub spec fn can_step(world: World, kit: Kit, from: Int, into: Int) -> Bool {
  any id in 0..world.doors.size { can_pass(world, kit, id, from, into) }
}

pub spec fn can_pass(world: World, kit: Kit, id: Int, from: Int, into: Int) -> Bool {
  world.doors.get(id) is some(door)
    and leads(door, from, into)
    and is_met(door.need, kit.carried)
    and (door.key is none or kit.unlocked.has(id))
}

pub spec fn leads(door: Door, from: Int, into: Int) -> Bool {
  (door.from == from and door.to == into)
    or (not door.is_one_way and door.to == from and door.from == into)
}

// This rule does rule out its harm too: a drop into a pit whose only way out needs an item.
pub proof fn a_pit_is_a_trap(world: World) {
  require world.items.size == 1, world.start == 0, world.doors.size == 2
  require every id, door in world.doors {
    door.from == id and door.to == 1 - id and door.is_one_way and door.key is none
  }

  require world.doors[0].need is :all_of([]), world.doors[1].need is :carrying(0, 1)
  claim not has_no_trap(world)

  (kit, drop) = (Kit { carried: [0], unlocked: [] }, Way { rooms: [0, 1] })
  prove is_way(world, kit, drop.rooms, 0, 1)
}
