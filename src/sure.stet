// Finds the rooms that every game of an accepted placement enters, however the keys are spent.
import ./atlas { Atlas }
import ./fences { Fences }
import ./marks { Marks }
import ./player { Case, Player, Target }
import ./referee
import ./rules { is_always_entered }
import ./walk { Walk, Walker }
import ./world { ItemId, RoomId, World }

pub fn sure_rooms(world: World, contents: [ItemId?], asked: Set<RoomId>) -> Marks {
  claim every room: Int {
    if result.holds(room) { is_always_entered(world, contents, room) }
  }

  atlas = Atlas(world)
  fences = Fences(world, atlas)
  hoped_prices = List<Size>.filled(world.doors.size, 0)
  case = Case { world, contents, atlas, fences, hoped_prices }
  (stock, newcomer) = (world.every_item(), Player(case))

  // The nearest rooms come first, so most are settled by the one before them.
  var sure = rooms_to_finish(world, contents), doubtful = List<RoomId>()
  for room in Walk(world, atlas, [world.start], Walker {
    carried: stock,
    passes_locks: true,
  }).rooms {
    if newcomer.rooms_to_shun(case, Target { room, sure, stock }) is none {
      sure.add(room)
    } else if asked.has(room) {
      doubtful.push(room)
    }
  }

  for room in doubtful {
    if referee.upholds(Case { ..case, target: Target { room, sure, stock } }) { sure.add(room) }
  }

  sure
}

// Returns the rooms that have the goal or an item.
fn rooms_to_finish(world: World, contents: [ItemId?]) -> Marks {
  var rooms = Marks(world.rooms.size)
  rooms.add(world.goal.room)
  for chest, held in contents {
    if held is not none { rooms.add(world.chests[chest].room) }
  }

  rooms
}
