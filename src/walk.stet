// Goes breadth first from room to room, by the designer's own doors, and remembers the way.
import ./atlas { Atlas }
import ./marks { Marks }
import ./world { Door, DoorId, RoomId, World }

// One step of a way through the world.
pub data Leg { door: DoorId, from: RoomId, into: RoomId }

pub type Walk {
  pub readonly rooms: List<RoomId> = [],  // The nearest come first.
  pub readonly reached: Marks,
  came_by: List<DoorId?>,
}

// `can_go` is asked about a door, and the room that it would lead into.
pub fn Walk.new(
  world: World,
  atlas: Atlas,
  starts: [RoomId],
  can_go: fn(Door, RoomId) -> Bool,
) -> Walk {
  var walk = Walk { reached: Marks(world.rooms.size), came_by: List.filled(world.rooms.size, none) }
  for room in starts { walk.enter(room, none) }

  var next: Size = 0
  while next < walk.rooms.size {
    room = walk.rooms[next]
    for id in atlas.doors[room] {
      into = world.doors[id].other_side(room)
      if not walk.reached.has(into) and can_go(world.doors[id], into) { walk.enter(into, id) }
    }

    next += 1
  }

  walk
}

fn Walk.enter(edit self, room: RoomId, by: DoorId?) {
  @rooms.push(room)
  @reached.add(room)
  @came_by[room] = by
}

// Returns a shortest way to this room from one of the starts, if there is one.
pub fn Walk.way_to(self, world: World, room: RoomId) -> List<Leg>? {
  if not @reached.has(room) { return none }
  var way = List<Leg>(), into = room
  while @came_by[into] is some(door) {
    from = world.doors[door].other_side(into)
    way.push(Leg { door, from, into })
    into = from
  }

  way.reverse()
  way
}
