// The referee's own safe prices. A lock's fence goes round all the rooms that a player could enter
// while it stays shut, and its price is the number of locks of its kind that can be opened from
// those rooms.
//
// The world's dominator tree guesses the fences, and only the check of each guess is proved.
import graph { Graph }
import ./atlas { Atlas }
import ./rules { spends }
import ./world { Door, DoorId, ItemId, RoomId, World }

// A room's place in an order that has the rooms behind each one just before it.
type Rank = u32

const unreached = u32.max_value()

// Every lock's fence is checked against every door, so this has just what that takes, in a form
// that suits vectors. It's opened from `from` or `back`, which for a one-way door are the same.
data Link { from: Rank, to: Rank, back: Rank, key: u32 }

const no_key = u32.max_value()

// A run of rooms, by their ranks.
data Span { first: Rank = 0, end: Rank = 0 }

pub type Fences {
  ranks: List<Rank>,
  behind: List<Span>,  // For each door that's a lock, these rooms are outside its fence.
  pub readonly prices: List<Size>,  // This has an entry for each door too.
  pub readonly dearest: List<Size>,  // This has the highest price for each key.
}

pub fn Fences.new(world: World, atlas: Atlas) -> Fences {
  claim result.fits(world)

  (ranks, guesses) = guess_fences(world, atlas)
  links = world.doors.map(door => link_for(door, ranks))
  var behind = List<Span>(), prices = List<Size>(), dearest = List<Size>.filled(world.items.size, 0)
  for id, door in world.doors {
    invariant behind.size == id, prices.size == id
    invariant every lock in 0..id { is_fence(world, ranks, behind[lock], lock, prices[lock]) }

    var span = guesses[id], price: Size = 0
    if door.key is some(key) {
      price = price_for(world, ranks, links, span, id) else {
        span = Span {}  // There's another way into those rooms.
        price_for(world, ranks, links, span, id) else panic("each room that's reached has a rank")
      }

      dearest[key] = max(dearest[key], price)
    }

    behind.push(span)
    prices.push(price)
  }

  Fences { ranks, behind, prices, dearest }
}

fn link_for(door: Door, ranks: [Rank]) -> Link {
  claim result.stands_for(door, ranks)

  if door.key == Size(no_key) { panic("a world has fewer items than that") }
  Link {
    from: ranks[door.from],
    to: ranks[door.to],
    back: ranks[if door.is_one_way { door.from } else { door.to }],
    key: door.key.map(key => u32(key)) else no_key,
  }
}

// Returns none unless this lock is the only way out through the fence.
fn price_for(world: World, ranks: [Rank], links: [Link], behind: Span, lock: DoorId) -> Size? {
  proved require links.size == world.doors.size,
    every id, link in links { link.stands_for(world.doors[id], ranks) }
  claim if result is some(price) { is_fence(world, ranks, behind, lock, price) }

  own = links[lock]
  if not behind.leaves_near(ranks[world.start]) { return none }
  if links.count(link => behind.is_crossed_by(link)) != Int(behind.is_crossed_by(own)) {
    return none
  }

  links.count(link => link.key == own.key and behind.is_touched_by(link))
}

inline fn Span.is_crossed_by(self, link: Link) -> Bool {
  @is_touched_by(link) and not (@leaves_near(link.from) and @leaves_near(link.to))
}

inline fn Span.is_touched_by(self, link: Link) -> Bool {
  @leaves_near(link.from) or @leaves_near(link.back)
}

inline fn Span.leaves_near(self, rank: Rank) -> Bool {
  rank != unreached and not (@first <= rank < @end)
}

// Returns each room's rank, and for each door the rooms that every way to has to pass both its
// sides.
fn guess_fences(world: World, atlas: Atlas) -> (List<Rank>, List<Span>) {
  map = Graph.filled_by(world.rooms.size, (edit exits, room) => {
    for id in atlas.doors[room] { exits.add(world.doors[id].other_side(room)) }
  })

  dominators = map.dominators(world.start)
  var ranks = List<Rank>.filled(world.rooms.size, unreached)
  var behind = List.filled(world.rooms.size, Span {})
  for rank, room in dominators.tree.postorder([world.start]) {
    ranks[room] = Rank(rank)
    first =
      dominators.tree.successors(room).first().map(next => behind[next].first) else ranks[room]
    behind[room] = Span { first, end: ranks[room] + 1 }
  }

  spans = world.doors.map(door => {
    if dominators.immediate_dominator(door.to) == door.from { return behind[door.to] }
    if dominators.immediate_dominator(door.from) == door.to and not door.is_one_way {
      return behind[door.from]
    }

    Span {}
  })

  (ranks, spans)
}

pub spec fn Fences.fits(self, world: World) -> Bool {
  opaque

  @behind.size == world.doors.size
    and @prices.size == world.doors.size
    and every lock in 0..world.doors.size {
      is_fence(world, @ranks, @behind[lock], lock, @prices[lock])
    }
}

// Says whether the room is inside this lock's fence.
pub spec fn Fences.has(self, lock: Int, room: Int) -> Bool {
  opaque

  @behind.get(lock) is some(span) and is_near(@ranks, span, room)
}

// Says whether the door takes this key, and can be opened from inside this lock's fence.
pub spec fn Fences.has_rival(self, world: World, lock: Int, id: Int, key: Int) -> Bool {
  spends(world, id, key) and @is_at(lock, world.doors[id])
}

pub spec fn Fences.is_at(self, lock: Int, door: Door) -> Bool {
  @has(lock, door.from) or (not door.is_one_way and @has(lock, door.to))
}

pub proof fn Fences.describe(self, world: World, lock: Int, key: Int) {
  require @fits(world), spends(world, lock, key)
  claim @has(lock, world.start), lock < @prices.size
  claim every id, door in world.doors {
    if id != lock and @is_at(lock, door) { @has(lock, door.from) and @has(lock, door.to) }
  }

  claim @prices[lock]
    == range_list(0, world.doors.size).count(id => @has_rival(world, lock, id, key))

  prove is_fence(world, @ranks, @behind[lock], lock, @prices[lock])
}

spec fn Link.stands_for(self, door: Door, ranks: [Rank]) -> Bool {
  ranks.get(door.from) == @from
    and ranks.get(door.to) == @to
    and @back == (if door.is_one_way { @from } else { @to })
    and door.key == if @key == no_key { none } else { Size(@key) }
}

spec fn is_fence(world: World, ranks: [Rank], behind: Span, lock: Int, price: Int) -> Bool {
  key = world.doors.get(lock)?.key else return true
  is_near(ranks, behind, world.start)
    and (every id in 0..world.doors.size { id == lock or not crosses(world, ranks, behind, id) })
    and price
      == range_list(0, world.doors.size).count(id => is_rival(world, ranks, behind, id, key))
}

spec fn crosses(world: World, ranks: [Rank], behind: Span, id: Int) -> Bool {
  world.doors.get(id) is some(door)
    and is_beside(ranks, behind, door)
    and not (is_near(ranks, behind, door.from) and is_near(ranks, behind, door.to))
}

spec fn is_rival(world: World, ranks: [Rank], behind: Span, id: Int, key: Int) -> Bool {
  spends(world, id, key) and is_beside(ranks, behind, world.doors[id])
}

spec fn is_beside(ranks: [Rank], behind: Span, door: Door) -> Bool {
  is_near(ranks, behind, door.from) or (not door.is_one_way and is_near(ranks, behind, door.to))
}

spec fn is_near(ranks: [Rank], behind: Span, room: Int) -> Bool {
  0 <= room < ranks.size and behind.leaves_near(ranks[room])
}
