// Compiles a world into a graph whose edges are guarded by bitmasks.
//
// The inventory is a row of bits. An item has a bit for "at least one", another for "at least two"
// and so on, up to the most that anything asks for. An edge tests one word of that row, so an `and`
// is usually one edge, and an `or` is several side by side. Anything more is chained through extra
// nodes, which keeps the graph about as large as the text, however the needs are nested.
import graph { UnionFind }
import ./world { ChestId, DoorId, ItemId, Need, World }

pub type Node = u32
pub type LockId = Size

// Passing it takes every one of `bits` in that word of the inventory.
pub data Mask { bits: u64, word: u32 }
pub data Edge { mask: Mask, to: Node }

// An item's bits in the inventory. An item that nothing asks for has none.
pub data Tally { first_bit: Size, size: Size }

// A door that spends a key. A player gets to `facing` by standing at either side with all else that
// it needs. `edge` leads from there to `opened`, which leads to both rooms.
pub data Lock {
  door: DoorId,
  key: ItemId,
  kind: Size,  // This is the key's position in the logic's `keys`.
  sides: [Node; 2],
  facing: Node,
  opened: Node,
  edge: Size,
}

// The first nodes are the chests, in order, so a set of nodes begins with a set of chests. The
// areas come next. An area is all the rooms that are joined by doors which need nothing.
pub data Logic {
  chest_count: Size,
  place_count: Size,    // This counts the chests and the areas.
  area_of: List<Node>,  // This has an entry for each room.
  node_count: Size,
  start: Node,
  goal: Node,
  edges: List<Edge>,
  first_edge: List<u32>,  // A node's edges run from its entry here to the next node's.
  bit_count: Size,
  tallies: List<Tally>,
  locks: List<Lock>,
  keys: List<ItemId>,  // These are the keys that some lock takes.
}

pub const open_to_all = Mask { bits: 0, word: 0 }

// No item has the inventory's first bit.
pub const shut_to_all = Mask { bits: 1, word: 0 }

pub fn Tally.mask(self, copies: Size) -> Mask {
  require copies <= @size

  if copies == 0 { return open_to_all }
  bit = @first_bit + copies - 1
  Mask { bits: u64(1) << (bit % 64), word: u32(bit / 64) }
}

pub fn compile(world: World) -> Logic {
  tallies = lay_out_inventory(world)
  var graph = Graph { tallies, edges_from: List.filled(world.chests.size, []) }
  area_of = graph.add_areas(world)
  place_count = graph.edges_from.size
  for id, chest in world.chests {
    graph.connect(area_of[chest.room], chest.need, chest_node(id))
  }

  goal = graph.add_node()
  graph.connect(area_of[world.goal.room], world.goal.need, goal)

  var locks = List<Lock>(), kinds = Map<ItemId, Size>()
  for id, door in world.doors {
    sides = [area_of[door.from], area_of[door.to]]
    if door.key is some(key) {
      facing = graph.add_node()
      opened = graph.add_node()
      graph.add_edge(facing, shut_to_all, opened)
      for side in sides {
        graph.connect(side, door.need, facing)
        graph.add_edge(opened, open_to_all, side)
      }

      kind = kinds.get_or_insert(key, kinds.size)
      locks.push(Lock { door: id, key, kind, sides, facing, opened, edge: 0 })
    } else if sides[0] != sides[1] {
      graph.connect(sides[0], door.need, sides[1])
      graph.connect(sides[1], door.need, sides[0])
    }
  }

  var edges = List<Edge>(), first_edge: List<u32> = [0]
  for outgoing in graph.edges_from {
    edges.extend(outgoing)
    first_edge.push(u32(edges.size))
  }

  for edit lock in locks { lock.edge = first_edge[lock.facing] }

  Logic {
    chest_count: world.chests.size,
    start: area_of[world.start],
    place_count,
    area_of,
    node_count: graph.edges_from.size,
    goal,
    edges,
    first_edge,
    bit_count: 1 + tallies.sum(tally => tally.size),
    tallies,
    locks,
    keys: kinds.keys(),
  }
}

fn chest_node(chest: ChestId) -> Node { u32(chest) }

fn lay_out_inventory(world: World) -> List<Tally> {
  var tallies = List.filled(world.items.size, Tally { first_bit: 0, size: 0 })
  make_room_for(world.goal.need, edit tallies)
  for chest in world.chests { make_room_for(chest.need, edit tallies) }
  for door in world.doors {
    make_room_for(door.need, edit tallies)
    if door.key is some(key) { tallies[key].size += 1 }
  }

  var next_bit = 1
  for edit tally in tallies {
    tally.first_bit = next_bit
    next_bit += tally.size
  }

  tallies
}

fn make_room_for(need: Need, edit tallies: [Tally]) {
  match need {
    :carrying(item, copies) => tallies[item].size = max(tallies[item].size, copies)
    :all_of(parts) | :any_of(parts) => for part in parts { make_room_for(part, edit tallies) }
  }
}

type Graph { tallies: List<Tally>, edges_from: List<List<Edge>> }

fn Graph.add_node(edit self) -> Node {
  @edges_from.push([])
  u32(@edges_from.size - 1)
}

// Adds a node for each area, and returns the one that each room is in.
fn Graph.add_areas(edit self, world: World) -> List<Node> {
  var joined = UnionFind()
  for door in world.doors {
    if door.key is none and door.need is :all_of([]) { _ = joined.union(door.from, door.to) }
  }

  var nodes = Map<Size, Node>()
  List.filled_by(
    world.rooms.size,
    room => nodes.get_or_insert_by(joined.find(room), () => @add_node()),
  )
}

fn Graph.add_edge(edit self, from: Node, mask: Mask, to: Node) {
  @edges_from[from].push(Edge { mask, to })
}

// Adds a way from one node to another, for exactly those players who meet the need.
fn Graph.connect(edit self, from: Node, need: Need, to: Node) {
  match need {
    :carrying(item, copies) => @add_edge(from, @tallies[item].mask(copies), to)
    :any_of(choices) => for choice in choices { @connect(from, choice, to) }
    :all_of(parts) => @connect_in_series(from, parts, to)
  }
}

fn Graph.connect_in_series(edit self, from: Node, parts: [Need], to: Node) {
  var at = from, mask = open_to_all
  for part in parts {
    if part is :carrying(item, copies) {
      more = @tallies[item].mask(copies)
      if mask.bits != 0 and mask.word != more.word {
        next = @add_node()
        @add_edge(at, mask, next)
        (at, mask) = (next, open_to_all)
      }

      mask = Mask { bits: mask.bits | more.bits, word: more.word }
    } else {
      next = @add_node()
      @connect(at, part, next)
      at = next
    }
  }

  @add_edge(at, mask, to)
}
