// The reachability test: finds all that a player can get to, picking up items on the way.
//
// A sweep spends no keys. Instead each lock has a price, and opens for a player who has found that
// many of its keys in all. An edge that can't be passed yet waits on one of the bits that it lacks,
// and isn't looked at again until that bit is set. So a sweep takes linear time, however often the
// player has to double back.
import ./bits { Bits, Wide }
import ./logic { Edge, LockId, Logic, Node, shut_to_all }
import ./world { ItemId }

// What each chest holds.
pub type Contents = List<ItemId?>

const no_edge = u32.max_value()

// Its lists are reused, so that a sweep allocates nothing.
pub type Sweep {
  logic: read Logic,
  edges: List<Edge>,  // These are the logic's, apart from the locks' prices.
  inventory: Wide,
  pub readonly found: List<Size>,  // This counts the copies of each item.
  pub readonly reached: Wide,
  unvisited: List<Node>,
  first_waiting: List<u32>,  // Each bit of the inventory has a linked list of edges.
  next_waiting: List<u32>,
  pub readonly runs: Int = 0,
}

// At first no lock opens at any price.
pub fn Sweep.new(logic: Logic) -> Sweep {
  Sweep {
    logic,
    edges: logic.edges,
    inventory: Wide.empty(logic.bit_count),
    found: List.filled(logic.tallies.size, 0),
    reached: Wide.empty(logic.node_count),
    unvisited: [],
    first_waiting: List.filled(logic.bit_count, no_edge),
    next_waiting: List.filled(logic.edges.size, no_edge),
  }
}

// This applies from the next `restart`. With no price, the lock stays shut.
pub fn Sweep.set_price(edit self, id: LockId, keys: Size?) {
  lock = @logic.locks[id]
  @edges[lock.edge].mask = keys.map(count => @logic.tallies[lock.key].mask(count)) else shut_to_all
}

pub fn Sweep.set_prices(edit self, prices: [Size]) {
  for lock, price in prices { @set_price(lock, price) }
}

// Puts the player at the start, with that many copies of each item in hand.
pub fn Sweep.restart(edit self, in_hand: [Size]) {
  @runs += 1
  @reached.clear()
  @unvisited.clear()
  @inventory.clear()
  @first_waiting.fill(no_edge)
  @found.copy_from(in_hand)
  for item, tally in @logic.tallies {
    for level in 0..min(in_hand[item], tally.size) { @inventory.add(tally.first_bit + level) }
  }

  @reach(@logic.start)
}

// Opens a lock whatever its price, for the next `spread` to go through.
pub fn Sweep.unlock(edit self, lock: LockId) { @reach(@logic.locks[lock].opened) }

// Goes everywhere that it can.
pub fn Sweep.spread(edit self, contents: [ItemId?]) {
  while @unvisited.pop() is some(node) {
    if node < contents.size {
      if contents[node] is some(item) { @pick_up(item) }
    } else {
      for edge in @logic.first_edge[node]..@logic.first_edge[node + 1] { @try_edge(edge) }
    }
  }
}

pub fn Sweep.run(edit self, in_hand: [Size], contents: [ItemId?]) {
  @restart(in_hand)
  @spread(contents)
}

// Counts tests that were made without this sweep.
pub fn Sweep.count_runs(edit self, count: Int) { @runs += count }

// An item that nothing asks for makes no difference to where a sweep gets.
pub fn Sweep.is_affected_by(self, item: ItemId) -> Bool { @logic.tallies[item].size > 0 }

pub fn Sweep.has_reached_goal(self) -> Bool { @reached.has(@logic.goal) }

pub fn Sweep.is_facing(self, lock: LockId) -> Bool { @reached.has(@logic.locks[lock].facing) }

pub fn Sweep.has_opened(self, lock: LockId) -> Bool { @reached.has(@logic.locks[lock].opened) }

// Returns the locks that the player could open next, given a key.
pub fn Sweep.shut_locks(self) -> List<LockId> {
  var shut = List<LockId>()
  for lock in 0..@logic.locks.size {
    if @is_facing(lock) and not @has_opened(lock) { shut.push(lock) }
  }

  shut
}

inline fn Sweep.reach(edit self, node: Node) {
  if @reached.has(node) { return }
  @reached.add(node)
  @unvisited.push(node)
}

inline fn Sweep.try_edge(edit self, id: u32) {
  edge = @edges[id]
  missing = edge.mask.bits & ~@inventory.words[edge.mask.word]
  if missing == 0 { return @reach(edge.to) }
  bit = 64 * Int(edge.mask.word) + missing.trailing_zeros()
  @next_waiting[id] = replace(edit @first_waiting[bit], id)
}

inline fn Sweep.pick_up(edit self, item: ItemId) {
  level = @found[item]
  @found[item] += 1
  tally = @logic.tallies[item]
  if level >= tally.size { return }
  @inventory.add(tally.first_bit + level)
  var waiting = @first_waiting[tally.first_bit + level]
  while waiting != no_edge { @try_edge(replace(edit waiting, @next_waiting[waiting])) }
}
