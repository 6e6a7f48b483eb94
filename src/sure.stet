// Finds the rooms that every game of an accepted placement enters, however the keys are spent.
import ./atlas { Atlas }
import ./fences { Fences }
import ./marks { Marks }
import ./player { Case }
import ./referee
import ./rules { is_always_entered }
import ./world { ItemId, RoomId, World }

pub fn sure_rooms(world: World, contents: [ItemId?], asked: Set<RoomId>) -> Marks {
  claim every room: Int {
    if result.holds(room) { is_always_entered(world, contents, room) }
  }

  atlas = Atlas(world)
  fences = Fences(world, atlas)
  hoped_prices = List<Size>.filled(world.doors.size, 0)
  var sure = Marks(world.rooms.size)
  for room in asked {
    case = Case { world, contents, atlas, fences, hoped_prices, target: room }
    if referee.upholds(case) { sure.add(room) }
  }

  sure
}
