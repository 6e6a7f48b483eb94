// Finds the rooms that every game of an accepted placement enters, however the keys are spent.
part proofs/sure

import random
import ../atlas { Atlas }
import ../budget { Budget }
import ../fences { Fences }
import ../inquiry { inquire }
import ../marks { Marks }
import ../placement { copies_in }
import ../player { Case, Player }
import ../rules { Opening }
import ../walk { Walk, Walker }
import ../world { ChestId, ItemId, RoomId, World }
import ./detour { Target, play_around, rooms_to_shun }
import ./entering { Districts, Entering }

// Some game misses each of the other rooms that were asked about.
pub data Findings { sure: Marks, unsettled: Set<RoomId> }

// It looks for a detour round each room, and then searches for the rooms that are still in doubt.
pub fn sure_rooms(
  world: World,
  contents: [ItemId?],
  asked: Set<RoomId>,
  for_detours: Budget,
  for_searches: Budget,
) -> Findings {
  proved require is_accepted(world, contents)
  claim are_sure(world, contents, result.sure)

  atlas = Atlas(world)
  fences = Fences(world, atlas)
  case = Case { world, contents, atlas, fences }
  stock = world.every_item()
  var sure = rooms_to_finish(world, contents)
  doubtful = settle_by_detours(case, stock, edit sure, for_detours).filter(room => asked.has(room))
  unsettled = settle_by_searching(case, stock, doubtful, edit sure, for_searches)
  Findings { sure, unsettled }
}

// A room is sure if there can be no detour round it, and is ruled out by a game that takes one.
// Returns the rooms that are neither.
fn settle_by_detours(case: Case, stock: [Size], edit sure: Marks, limit: Budget) -> List<RoomId> {
  proved require can_settle(case, stock), are_sure(case.world, case.contents, sure)
  claim are_sure(case.world, case.contents, sure)

  // The nearest rooms come first, so most are settled by the one before them.
  world = case.world
  walk = Walk(world, case.atlas, [world.start], Walker { carried: stock, passes_locks: true })
  var doubtful = List<RoomId>(), missed = Marks(world.rooms.size)
  var rng = random.new(0), budget = limit
  for room in walk.rooms {
    if missed.has(room) { continue }
    target = Target { room, sure, stock }
    var player = Player(case)
    shunned = rooms_to_shun(player, case, target, edit budget) else {
      proof target_is_sure(case, target)
      sure.add(room)
      continue
    }

    doubtful.push(room)
    if not play_around(edit player, case, shunned, edit rng, edit budget) { continue }
    for other in walk.rooms {
      if not player.position.rooms.has(other) { missed.add(other) }
    }
  }

  doubtful.filter(room => not missed.has(room))
}

// Tries every order of the locks for each room in turn, with an equal share of the budget that's
// left. Returns the rooms whose share ran out.
fn settle_by_searching(
  case: Case,
  stock: [Size],
  rooms: [RoomId],
  edit sure: Marks,
  limit: Budget,
) -> Set<RoomId> {
  proved require can_settle(case, stock), are_sure(case.world, case.contents, sure)
  claim are_sure(case.world, case.contents, sure)

  districts = Districts(case.world, sure)
  var budget = limit, unsettled = Set<RoomId>()
  for at, room in rooms {
    target = Target { room, sure, stock }
    var share = budget.take_share(rooms.size - at)
    match inquire(Entering { target, districts }, case, edit share) {
      :kept => {
        proof target_is_sure(case, target)
        sure.add(room)
      }
      :broken => {}
      :ran_out => unsettled.add(room)
    }

    budget.put_back(share)
  }

  unsettled
}

// Returns the rooms that have the goal or an item.
fn rooms_to_finish(world: World, contents: [ItemId?]) -> Marks {
  proved require rules.is_always_winnable(world, contents)
  claim are_sure(world, contents, result)

  proof winners_enter(world, contents)
  var rooms = Marks(world.rooms.size)
  rooms.add(world.goal.room)
  for chest, held in contents {
    if held is not none { rooms.add(world.chests[chest].room) }
  }

  rooms
}
