// The referee's own safe prices. A lock's fence goes round all the rooms that a player could enter
// while it stays shut, and its price is the number of locks of its kind that touch those rooms.
//
// A walk through the world guesses the fences, and only the check of each guess is proved.
import ./atlas { Atlas }
import ./rules { spends }
import ./world { DoorId, ItemId, RoomId, World }

// A run of rooms, in the order that the walk came to them.
data Span { first: Size = 0, end: Size = 0 }

pub type Fences {
  ranks: List<Size?>,  // This is each room's place in the walk, if it can be reached at all.
  behind: List<Span>,  // For each door that's a lock, these rooms are outside its fence.
  pub readonly prices: List<Size>,  // This has an entry for each door too.
  pub readonly dearest: List<Size>,  // This has the highest price for each key.
}

pub fn Fences.new(world: World, atlas: Atlas) -> Fences {
  claim result.fits(world)

  (ranks, guesses) = walk(world, atlas)
  var behind = List<Span>(), prices = List<Size>(), dearest = List<Size>.filled(world.items.size, 0)
  for id, door in world.doors {
    invariant behind.size == id, prices.size == id
    invariant every lock in 0..id { is_fence(world, ranks, behind[lock], lock, prices[lock]) }

    var span = guesses[id], price: Size = 0
    if door.key is some(key) {
      price = price_for(world, ranks, span, id, key) else {
        span = Span {}  // There's another way into those rooms.
        price_for(world, ranks, span, id, key) else panic("the walk goes wherever the doors lead")
      }

      dearest[key] = max(dearest[key], price)
    }

    behind.push(span)
    prices.push(price)
  }

  Fences { ranks, behind, prices, dearest }
}

// Returns none unless this lock is the only door through the fence.
fn price_for(world: World, ranks: [Size?], behind: Span, lock: DoorId, key: ItemId) -> Size? {
  proved require spends(world, lock, key)
  claim if result is some(price) { is_fence(world, ranks, behind, lock, price) }

  if not behind.leaves_near(ranks[world.start]) { return none }
  var price: Size = 0
  for id, door in world.doors {
    invariant every earlier in 0..id {
      earlier == lock or not crosses(world, ranks, behind, earlier)
    }

    invariant price
      == range_list(0, id).count(earlier => is_rival(world, ranks, behind, earlier, key))

    (from, to) = (behind.leaves_near(ranks[door.from]), behind.leaves_near(ranks[door.to]))
    if from != to and id != lock { return none }
    if door.key == key and (from or to) { price += 1 }
  }

  price
}

inline fn Span.leaves_near(self, rank: Size?) -> Bool {
  rank is some(at) and not (@first <= at < @end)
}

type Visit { room: RoomId, by: DoorId?, doors_tried: Size = 0 }

// Goes depth first. Returns each room's rank, and the rooms that it came to by way of each door.
fn walk(world: World, atlas: Atlas) -> (List<Size?>, List<Span>) {
  var ranks = List<Size?>.filled(world.rooms.size, none), reached: Size = 1
  var spans = List.filled(world.doors.size, Span {})
  var path: List<Visit> = [Visit { room: world.start, by: none }]
  ranks[world.start] = 0
  while path.pop() is some(visit) {
    id = atlas.doors[visit.room].get(visit.doors_tried) else {
      if visit.by is some(way_in) { spans[way_in].end = reached }
      continue
    }

    path.push(Visit { ..visit, doors_tried: visit.doors_tried + 1 })
    door = world.doors[id]
    room = if door.from == visit.room { door.to } else { door.from }
    if ranks[room] is not none { continue }
    (ranks[room], spans[id].first) = (reached, reached)
    reached += 1
    path.push(Visit { room, by: id })
  }

  (ranks, spans)
}

pub spec fn Fences.fits(self, world: World) -> Bool {
  opaque

  @behind.size == world.doors.size
    and @prices.size == world.doors.size
    and every lock in 0..world.doors.size {
      is_fence(world, @ranks, @behind[lock], lock, @prices[lock])
    }
}

// Says whether the room is inside this lock's fence.
pub spec fn Fences.has(self, lock: Int, room: Int) -> Bool {
  opaque

  @behind.get(lock) is some(span) and is_near(@ranks, span, room)
}

// Says whether the door takes this key, and touches a room inside this lock's fence.
pub spec fn Fences.has_rival(self, world: World, lock: Int, id: Int, key: Int) -> Bool {
  spends(world, id, key) and (@has(lock, world.doors[id].from) or @has(lock, world.doors[id].to))
}

pub proof fn Fences.describe(self, world: World, lock: Int, key: Int) {
  require @fits(world), spends(world, lock, key)
  claim @has(lock, world.start), lock < @prices.size
  claim every id, door in world.doors { id == lock or @has(lock, door.from) == @has(lock, door.to) }
  claim @prices[lock]
    == range_list(0, world.doors.size).count(id => @has_rival(world, lock, id, key))

  prove is_fence(world, @ranks, @behind[lock], lock, @prices[lock])
  prove every id in 0..world.doors.size {
    id == lock or not crosses(world, @ranks, @behind[lock], id)
  }

  prove every id in 0..world.doors.size {
    @has_rival(world, lock, id, key) == is_rival(world, @ranks, @behind[lock], id, key)
  }
}

spec fn is_fence(world: World, ranks: [Size?], behind: Span, lock: Int, price: Int) -> Bool {
  key = world.doors.get(lock)?.key else return true
  is_near(ranks, behind, world.start)
    and (every id in 0..world.doors.size { id == lock or not crosses(world, ranks, behind, id) })
    and price
      == range_list(0, world.doors.size).count(id => is_rival(world, ranks, behind, id, key))
}

spec fn crosses(world: World, ranks: [Size?], behind: Span, id: Int) -> Bool {
  world.doors.get(id) is some(door)
    and is_near(ranks, behind, door.from) != is_near(ranks, behind, door.to)
}

spec fn is_rival(world: World, ranks: [Size?], behind: Span, id: Int, key: Int) -> Bool {
  spends(world, id, key)
    and (is_near(ranks, behind, world.doors[id].from) or is_near(ranks, behind, world.doors[id].to))
}

spec fn is_near(ranks: [Size?], behind: Span, room: Int) -> Bool {
  0 <= room < ranks.size and behind.leaves_near(ranks[room])
}
