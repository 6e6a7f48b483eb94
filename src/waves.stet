// Says in which wave the guide would take each item, without writing the guide. A survey needs no
// more than that, and gets it much sooner from the masks.
//
// When keys are short, it matters which lock the guide came to first. So this goes from room to
// room in the guide's own order.
import ./bits { Bits }
import ./chart { Chart, Loot, Tolls }
import ./layout { Layout }
import ./reach { Reach }
import ./world { ChestId, ItemId, RoomId, World }

const no_gate = u32.max_value()

// One direction of a door.
data Exit { to: u32, gate: u32 }

data Room { doors: List<Exit> = [], locks: List<Exit> = [] }

// The ways out of each room, in the order of the world's doors.
pub type Floorplan { rooms: List<Room>, start: RoomId }

pub fn Floorplan.new(world: World, layout: Layout) -> Floorplan {
  var gate_of = List.filled(world.doors.size, no_gate)
  for id, gate in layout.gates { gate_of[gate.door] = u32(id) }

  var rooms = List.filled(world.rooms.size, Room {})
  for id, door in world.doors {
    for (from, to) in [(door.from, door.to), (door.to, door.from)] {
      if not door.opens_from(from) { continue }
      edit exits = if door.key is none { rooms[from].doors } else { rooms[from].locks }
      exits.push(Exit { to: u32(to), gate: gate_of[id] })
    }
  }

  Floorplan { rooms, start: world.start }
}

// Its lists are reused from one game to the next.
pub type Waves<D: Bits, C: Bits> {
  chart: read Chart<D, C>,
  floorplan: read Floorplan,
  start: Reach<D, C>,
  no_tolls: Tolls<D>,
  helpers: Loot<C>,
  reach: Reach<D, C>,
  is_visited: List<Bool>,
  spent: List<Size>,    // This counts the keys of each kind.
  taken: List<ItemId>,  // This has room for the items of one wave.

  // These are the exits that the player has seen, and hasn't been able to take.
  doors: List<Exit> = [],
  locks: List<Exit> = [],
}

pub fn Waves.new<D: Bits, C: Bits>(floorplan: Floorplan, chart: Chart<D, C>) -> Waves<D, C> {
  layout = chart.layout
  var gates = chart.no_gates()
  for gate in 0..layout.gates.size { gates.add(gate) }

  // With the gates sealed, a spread only brings the helpers up to date.
  var start = Reach(chart)
  start.seal(gates)
  Waves {
    chart,
    floorplan,
    no_tolls: Tolls.shut<D>(layout),
    helpers: Loot<C>(layout),
    reach: start,
    start,
    is_visited: List.filled(floorplan.rooms.size, false),
    spent: List.filled(layout.keys.size, 0),
    taken: List.filled(layout.goal, 0),
  }
}

// Calls `note` with each item, its chest and its wave, and returns the first wave that can win. The
// chests have to hold a placement that the explorer accepted.
pub inline fn Waves.play(edit self, contents: [ItemId?], note: fn(ItemId, ChestId, Int)) -> Int {
  layout = @chart.layout
  @restart()
  var wave = 0, winning_wave = 0, left = layout.first_level[layout.roles.size]
  var emptied = @chart.no_spots()
  while left > 0 or winning_wave == 0 {
    wave += 1
    if layout.helper_count() > 0 { @reach.spread(@chart, @no_tolls, @helpers) }
    @follow_doors()

    fresh = @reach.spots().without(emptied)
    if fresh.is_empty() { panic("an accepted placement can be finished") }
    emptied.add_all(fresh)
    if fresh.has(layout.goal) { winning_wave = wave }

    // Only some items are worth handing over, and a branch for those would be hard to predict.
    var useful = 0
    fresh.each(chest => {
      if chest < contents.size and contents[chest] is some(item) {
        note(item, chest, wave)
        left -= 1
        @taken[useful] = item
        useful += Int(layout.roles[item] is not :treasure)
      }
    })

    for item in @taken[..useful] { @reach.give(@chart, @no_tolls, item) }
  }

  winning_wave
}

inline fn Waves.restart(edit self) {
  @reach.set_to(@start)
  @is_visited.fill(false)
  @spent.fill(0)
  @doors.clear()
  @locks.clear()
  @visit(@floorplan.start)
}

// As in the guide, a lock is only tried after all the other doors.
inline fn Waves.follow_doors(edit self) {
  met = @reach.gates_met()
  var next_door = 0, next_lock = 0, doors_kept = 0, locks_kept = 0
  loop {
    while next_door < @doors.size {
      exit = @doors[next_door]
      next_door += 1
      if @is_visited[exit.to] { continue }
      if exit.gate == no_gate {
        @visit(exit.to)
      } else if met.has(exit.gate) {
        @go_through(exit)
      } else {
        @doors[doors_kept] = exit
        doors_kept += 1
      }
    }

    exit = @locks.get(next_lock) else break
    next_lock += 1
    if @is_visited[exit.to] { continue }
    lock = @chart.layout.locks[exit.gate]
    if met.has(exit.gate) and @spent[lock.kind] < @reach.found(@chart, lock.key) {
      @spent[lock.kind] += 1
      @go_through(exit)
    } else {
      @locks[locks_kept] = exit
      locks_kept += 1
    }
  }

  @doors.truncate(doors_kept)
  @locks.truncate(locks_kept)
}

inline fn Waves.go_through(edit self, exit: Exit) {
  @reach.open(@chart, exit.gate)
  @visit(exit.to)
}

inline fn Waves.visit(edit self, room: Size) {
  @is_visited[room] = true
  @doors.extend(@floorplan.rooms[room].doors)
  @locks.extend(@floorplan.rooms[room].locks)
}
