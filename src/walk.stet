// Goes breadth first from room to room, by the designer's own doors, and remembers the way.
import ./atlas { Atlas }
import ./marks { Marks }
import ./rules { is_met, leads }
import ./world { Door, DoorId, RoomId, World }

// One step of a way through the world.
pub data Leg { door: DoorId, from: RoomId, into: RoomId }

pub data Walker { carried: [Size], passes_locks: Bool = false, keeps_out_of: read Marks? = none }

pub fn Walker.can_go(self, door: Door, into: RoomId) -> Bool {
  claim result == @may_go(door, into)

  (door.key is none or @passes_locks)
    and not (@keeps_out_of is some(rooms) and rooms.has(into))
    and door.need.is_met_by(@carried)
}

spec fn Walker.may_go(self, door: Door, into: Int) -> Bool {
  (door.key is none or @passes_locks)
    and not (@keeps_out_of is some(rooms) and rooms.holds(into))
    and is_met(door.need, @carried)
}

pub type Walk {
  pub readonly rooms: List<RoomId> = [],  // The nearest come first.
  pub readonly reached: Marks,
  came_by: List<DoorId?>,
}
  claim every room: Int {
    if @reached.holds(room) {
      any each in @rooms { each == room }
    }
  }

// It has gone through every door out of this room that the walker can.
pub spec fn Walk.has_left(self, world: World, room: Int, walker: Walker) -> Bool {
  every door in world.doors { @has_tried(door, room, walker) }
}

spec fn Walk.has_tried(self, door: Door, room: Int, walker: Walker) -> Bool {
  into = if room == door.from { door.to } else { door.from }
  not leads(door, room, into) or not walker.may_go(door, into) or @reached.holds(into)
}

pub fn Walk.new(world: World, atlas: Atlas, starts: [RoomId], walker: Walker) -> Walk {
  proved require atlas.fits(world)
  claim every room in starts { result.reached.holds(room) }
  claim every room: Int {
    if result.reached.holds(room) { result.has_left(world, room, walker) }
  }

  var walk = Walk { reached: Marks(world.rooms.size), came_by: List.filled(world.rooms.size, none) }
  for room in starts { walk.enter(room, none) }

  var next: Size = 0
  while next < walk.rooms.size {
    room = walk.rooms[next]
    for at, id in atlas.doors[room] {
      invariant every done in walk.rooms[..next] { walk.has_left(world, done, walker) }
      invariant every tried in atlas.doors[room][..at] {
        walk.has_tried(world.doors[tried], room, walker)
      }

      into = world.doors[id].other_side(room)
      if not walk.reached.has(into) and walker.can_go(world.doors[id], into) {
        walk.enter(into, id)
      }
    }

    next += 1
  }

  walk
}

fn Walk.enter(edit self, room: RoomId, by: DoorId?) {
  @rooms.push(room)
  @reached.add(room)
  @came_by[room] = by
}

// Returns a shortest way to this room from one of the starts, if there is one.
pub fn Walk.way_to(self, world: World, room: RoomId) -> List<Leg>? {
  if not @reached.has(room) { return none }
  var way = List<Leg>(), into = room
  while @came_by[into] is some(door) {
    from = world.doors[door].other_side(into)
    way.push(Leg { door, from, into })
    into = from
  }

  way.reverse()
  way
}
