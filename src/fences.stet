// The referee's own safe prices. A lock's fence goes round all the rooms that a player could enter
// while it stays shut, and its price is the number of locks of its kind that touch those rooms.
//
// A walk through the world guesses the fences, and only the check of each guess is proved.
import ./atlas { Atlas }
import ./rules { spends }
import ./world { Door, DoorId, ItemId, RoomId, World }

// A room's place in the order of the walk.
type Rank = u32

const unreached = u32.max_value()

// Every lock's fence is checked against every door, so this has just what that takes, in a form
// that suits vectors.
data Link { from: Rank, to: Rank, key: u32 }

const no_key = u32.max_value()

// A run of rooms, in the order that the walk came to them.
data Span { first: Rank = 0, end: Rank = 0 }

pub type Fences {
  ranks: List<Rank>,
  behind: List<Span>,  // For each door that's a lock, these rooms are outside its fence.
  pub readonly prices: List<Size>,  // This has an entry for each door too.
  pub readonly dearest: List<Size>,  // This has the highest price for each key.
}

pub fn Fences.new(world: World, atlas: Atlas) -> Fences {
  claim result.fits(world)

  (ranks, guesses) = walk(world, atlas)
  links = world.doors.map(door => link_for(door, ranks))
  var behind = List<Span>(), prices = List<Size>(), dearest = List<Size>.filled(world.items.size, 0)
  for id, door in world.doors {
    invariant behind.size == id, prices.size == id
    invariant every lock in 0..id { is_fence(world, ranks, behind[lock], lock, prices[lock]) }

    var span = guesses[id], price: Size = 0
    if door.key is some(key) {
      price = price_for(world, ranks, links, span, id) else {
        span = Span {}  // There's another way into those rooms.
        price_for(world, ranks, links, span, id) else panic("the walk goes wherever the doors lead")
      }

      dearest[key] = max(dearest[key], price)
    }

    behind.push(span)
    prices.push(price)
  }

  Fences { ranks, behind, prices, dearest }
}

fn link_for(door: Door, ranks: [Rank]) -> Link {
  claim result.stands_for(door, ranks)

  if door.key == Size(no_key) { panic("a world has fewer items than that") }
  Link {
    from: ranks[door.from],
    to: ranks[door.to],
    key: door.key.map(key => u32(key)) else no_key,
  }
}

// Returns none unless this lock is the only door through the fence.
fn price_for(world: World, ranks: [Rank], links: [Link], behind: Span, lock: DoorId) -> Size? {
  proved require links.size == world.doors.size,
    every id, link in links { link.stands_for(world.doors[id], ranks) }
  claim if result is some(price) { is_fence(world, ranks, behind, lock, price) }

  own = links[lock]
  if not behind.leaves_near(ranks[world.start]) { return none }
  if links.count(link => behind.is_crossed_by(link)) != Int(behind.is_crossed_by(own)) {
    return none
  }

  proof rivals_are_counted(world, ranks, links, behind, lock)
  links.count(link => link.key == own.key and behind.is_touched_by(link))
}

inline fn Span.is_crossed_by(self, link: Link) -> Bool {
  @leaves_near(link.from) != @leaves_near(link.to)
}

inline fn Span.is_touched_by(self, link: Link) -> Bool {
  @leaves_near(link.from) or @leaves_near(link.to)
}

inline fn Span.leaves_near(self, rank: Rank) -> Bool {
  rank != unreached and not (@first <= rank < @end)
}

type Visit { room: RoomId, by: DoorId?, doors_tried: Size = 0 }

// Goes depth first. Returns each room's rank, and the rooms that it came to by way of each door.
fn walk(world: World, atlas: Atlas) -> (List<Rank>, List<Span>) {
  var ranks = List<Rank>.filled(world.rooms.size, unreached), reached: Rank = 1
  var spans = List.filled(world.doors.size, Span {})
  var path: List<Visit> = [Visit { room: world.start, by: none }]
  ranks[world.start] = 0
  while path.pop() is some(visit) {
    id = atlas.doors[visit.room].get(visit.doors_tried) else {
      if visit.by is some(way_in) { spans[way_in].end = reached }
      continue
    }

    path.push(Visit { ..visit, doors_tried: visit.doors_tried + 1 })
    door = world.doors[id]
    room = if door.from == visit.room { door.to } else { door.from }
    if ranks[room] != unreached { continue }
    (ranks[room], spans[id].first) = (reached, reached)
    reached += 1
    path.push(Visit { room, by: id })
  }

  (ranks, spans)
}

pub spec fn Fences.fits(self, world: World) -> Bool {
  opaque

  @behind.size == world.doors.size
    and @prices.size == world.doors.size
    and every lock in 0..world.doors.size {
      is_fence(world, @ranks, @behind[lock], lock, @prices[lock])
    }
}

// Says whether the room is inside this lock's fence.
pub spec fn Fences.has(self, lock: Int, room: Int) -> Bool {
  opaque

  @behind.get(lock) is some(span) and is_near(@ranks, span, room)
}

// Says whether the door takes this key, and touches a room inside this lock's fence.
pub spec fn Fences.has_rival(self, world: World, lock: Int, id: Int, key: Int) -> Bool {
  spends(world, id, key) and (@has(lock, world.doors[id].from) or @has(lock, world.doors[id].to))
}

pub proof fn Fences.describe(self, world: World, lock: Int, key: Int) {
  require @fits(world), spends(world, lock, key)
  claim @has(lock, world.start), lock < @prices.size
  claim every id, door in world.doors { id == lock or @has(lock, door.from) == @has(lock, door.to) }
  claim @prices[lock]
    == range_list(0, world.doors.size).count(id => @has_rival(world, lock, id, key))

  prove is_fence(world, @ranks, @behind[lock], lock, @prices[lock])
}

spec fn Link.stands_for(self, door: Door, ranks: [Rank]) -> Bool {
  ranks.get(door.from) == @from
    and ranks.get(door.to) == @to
    and door.key == if @key == no_key { none } else { Size(@key) }
}

spec fn is_fence(world: World, ranks: [Rank], behind: Span, lock: Int, price: Int) -> Bool {
  key = world.doors.get(lock)?.key else return true
  is_near(ranks, behind, world.start)
    and (every id in 0..world.doors.size { id == lock or not crosses(world, ranks, behind, id) })
    and price
      == range_list(0, world.doors.size).count(id => is_rival(world, ranks, behind, id, key))
}

spec fn crosses(world: World, ranks: [Rank], behind: Span, id: Int) -> Bool {
  world.doors.get(id) is some(door)
    and is_near(ranks, behind, door.from) != is_near(ranks, behind, door.to)
}

spec fn is_rival(world: World, ranks: [Rank], behind: Span, id: Int, key: Int) -> Bool {
  spends(world, id, key)
    and (is_near(ranks, behind, world.doors[id].from) or is_near(ranks, behind, world.doors[id].to))
}

spec fn is_near(ranks: [Rank], behind: Span, room: Int) -> Bool {
  0 <= room < ranks.size and behind.leaves_near(ranks[room])
}

proof fn rivals_are_counted(
  world: World,
  ranks: [Rank],
  links: [Link],
  behind: Span,
  lock: DoorId,
) {
  require lock < links.size, links.size == world.doors.size
  require every id, link in links { link.stands_for(world.doors[id], ranks) }
  claim if world.doors[lock].key is some(key) {
    every size in 0..=links.size {
      links[..size].count(link => link.key == links[lock].key and behind.is_touched_by(link))
        == range_list(0, size).count(id => is_rival(world, ranks, behind, id, key))
    }
  }
}
