// A player who's in one room at a time, and makes one move at a time. Unlike the model's, it
// doesn't take for granted that it can return to a room that it has left.
import graph
import ./model { meets }
import ./world { ItemId, World }

data State { room: Int, opened: List<Bool>, unlocked: List<Bool> }

// Plays every game. Wherever one gets to, it has to be able to get back to the start without
// opening anything, and to go on to the goal with every item.
pub fn expect_never_stuck(world: World, contents: [ItemId?]) {
  first = State {
    room: world.start,
    opened: List.filled(world.chests.size, false),
    unlocked: List.filled(world.doors.size, false),
  }

  states = graph.reachable([first], state => state.moves(world, contents))
  for state in states {
    nearby = graph.reachable([state], here => here.walks(world, contents))
    expect nearby.any(there => there.room == world.start)

    // No move can be undone but a walk, so every game comes to a state with nothing left to open.
    if nearby.all(there => there.openings(world, contents).is_empty()) {
      found = state.found(world, contents)
      expect found == world.items.map(item => item.copies) and meets(world.goal.need, found)
      expect nearby.any(there => there.room == world.goal.room)
    }
  }
}

fn State.moves(self, world: World, contents: [ItemId?]) -> List<State> {
  @walks(world, contents) + @openings(world, contents)
}

fn State.walks(self, world: World, contents: [ItemId?]) -> List<State> {
  var next = List<State>()
  if world.has_warp { next.push(State { ..self, room: world.start }) }
  for id, door in world.doors {
    if @is_facing(world, contents, id) and (door.key is none or @unlocked[id]) {
      next.push(State { ..self, room: door.from + door.to - @room })
    }
  }

  next
}

fn State.openings(self, world: World, contents: [ItemId?]) -> List<State> {
  found = @found(world, contents)
  var next = List<State>()
  for id, chest in world.chests {
    if chest.room != @room or @opened[id] or not meets(chest.need, found) { continue }
    var state = copy self
    state.opened[id] = true
    next.push(state)
  }

  for id, door in world.doors {
    key = door.key else continue
    var spent = 0
    for other, is_unlocked in @unlocked {
      spent += Int(is_unlocked and world.doors[other].key == key)
    }

    if @unlocked[id] or spent == found[key] or not @is_facing(world, contents, id) { continue }
    var state = copy self
    state.unlocked[id] = true
    next.push(state)
  }

  next
}

fn State.is_facing(self, world: World, contents: [ItemId?], id: Int) -> Bool {
  door = world.doors[id]
  (door.from == @room or (door.to == @room and not door.is_one_way))
    and meets(door.need, @found(world, contents))
}

fn State.found(self, world: World, contents: [ItemId?]) -> List<Size> {
  var found = List<Size>.filled(world.items.size, 0)
  for chest, held in contents {
    if held is some(item) and @opened[chest] { found[item] += 1 }
  }

  found
}
