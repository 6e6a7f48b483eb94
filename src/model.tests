// A slow and obvious player, written from the spec. It uses no masks and none of the program's
// functions.
import ./world { Door, Item, ItemId, Need, World }

pub data Progress { rooms: List<Bool>, chests: List<Bool>, found: List<Size> }

pub fn meets(need: Need, found: [Size]) -> Bool {
  match need {
    :carrying(item, copies) => found[item] >= copies
    :all_of(parts) => parts.all(part => meets(part, found))
    :any_of(parts) => parts.any(part => meets(part, found))
  }
}

pub fn Progress.is_facing(self, door: Door) -> Bool {
  is_beside = if door.is_one_way { @rooms[door.from] } else { @rooms[door.from] or @rooms[door.to] }
  is_beside and meets(door.need, @found)
}

pub fn Progress.is_at_goal(self, world: World) -> Bool {
  @rooms[world.goal.room] and meets(world.goal.need, @found)
}

// Tries every door and chest until nothing changes. `is_unlocked` is asked about each door that
// spends a key, by its position and with the items found so far.
pub fn wander(
  world: World,
  contents: [ItemId?],
  in_hand: [Size],
  is_unlocked: fn(Int, [Size]) -> Bool,
) -> Progress {
  var progress = Progress {
    rooms: List.filled_by(world.rooms.size, room => room == world.start),
    chests: List.filled(world.chests.size, false),
    found: copy in_hand,
  }

  loop {
    before = copy progress
    for id, door in world.doors {
      if progress.is_facing(door) and (door.key is none or is_unlocked(id, progress.found)) {
        progress.rooms[door.from] = true
        progress.rooms[door.to] = true
      }
    }

    for id, chest in world.chests {
      if progress.rooms[chest.room]
          and not progress.chests[id]
          and meets(chest.need, progress.found) {
        progress.chests[id] = true
        if contents[id] is some(item) { progress.found[item] += 1 }
      }
    }

    if progress == before { return progress }
  }
}

// Returns how far a player gets who has unlocked just these doors.
pub fn progress_with(world: World, contents: [ItemId?], unlocked: [Int]) -> Progress {
  wander(world, contents, List.filled(world.items.size, 0), (door, _) => unlocked.has(door))
}

// Returns the doors that such a player could unlock next.
pub fn next_doors(world: World, progress: Progress, unlocked: [Int]) -> List<Int> {
  List.filled_by(world.doors.size, id => id).filter(id => {
    key = world.doors[id].key else return false
    spent = unlocked.count(other => world.doors[other].key == key)
    not unlocked.has(id) and progress.is_facing(world.doors[id]) and progress.found[key] > spent
  })
}

pub fn Progress.has_finished(self, world: World) -> Bool {
  @is_at_goal(world) and @found == world.items.map(item => item.copies)
}

// Plays every game to its end, unlocking one door at a time.
pub fn always_finishes(world: World, contents: [ItemId?]) -> Bool {
  var games: List<List<Int>> = [[]], seen = Set<List<Int>>()
  while games.pop() is some(unlocked) {
    progress = progress_with(world, contents, unlocked)
    doors = next_doors(world, progress, unlocked)
    if doors.is_empty() and not progress.has_finished(world) { return false }
    for door in doors {
      next = (unlocked + [door]).sorted()
      if seen.add(next) { games.push(next) }
    }
  }

  true
}

// Returns how far each game has got when it ends.
pub fn endings(world: World, contents: [ItemId?]) -> List<Progress> {
  var games: List<List<Int>> = [[]], seen = Set<List<Int>>(), ended = List<Progress>()
  while games.pop() is some(unlocked) {
    progress = progress_with(world, contents, unlocked)
    doors = next_doors(world, progress, unlocked)
    if doors.is_empty() { ended.push(progress) }
    for door in doors {
      next = (unlocked + [door]).sorted()
      if seen.add(next) { games.push(next) }
    }
  }

  ended
}

// Puts the filler in each empty chest that allows it and that every game opens. Returns the world
// with that many as an ordinary item, and what's in its chests.
pub fn add_filler(world: World, contents: [ItemId?], name: Str) -> (World, List<ItemId?>) {
  ended = endings(world, contents)
  var filled = copy contents, filler = Item { name, copies: 0 }
  for id, chest in world.chests {
    if contents[id] is none and not chest.forbids_filler and ended.all(game => game.chests[id]) {
      filled[id] = world.items.size
      filler.copies += 1
    }
  }

  (World { ..world, items: world.items + [filler] }, filled)
}

pub fn may_hold(world: World, chest: Int, item: Int) -> Bool {
  world.chests[chest].forbids.all(forbidden => forbidden != item)
    and (world.items[item].only_in?.any(allowed => allowed == chest) else true)
}

pub fn expect_good(world: World, contents: [ItemId?]) {
  for id, item in world.items { expect contents.count(held => held == id) == item.copies }
  for chest, held in contents {
    if held is some(item) { expect may_hold(world, chest, item) }
  }

  expect always_finishes(world, contents)
}

// Tries every way to put the copies that are `left` in the vacant chests.
pub fn has_good_placement(world: World, edit contents: [ItemId?], left: [ItemId]) -> Bool {
  item = left.first() else return always_finishes(world, contents)

  // Copies are alike, so each goes after the one before it.
  first_chest = (contents.find_last_where(held => held == item) else -1) + 1
  for chest in first_chest..contents.size {
    if contents[chest] is not none or not may_hold(world, chest, item) { continue }
    contents[chest] = item
    if has_good_placement(world, edit contents, left[1..]) { return true }
    contents[chest] = none
  }

  false
}

// Says which rooms a player can walk to from this one, without opening anything.
pub fn walkable(world: World, from: Int, carried: [Size], unlocked: [Int]) -> List<Bool> {
  nothing = List<ItemId?>.filled(world.chests.size, none)
  wander(World { ..world, start: from }, nothing, carried, (door, _) => unlocked.has(door)).rooms
}

// Returns every set of doors that could be unlocked, whatever keys there are.
pub fn lock_sets(world: World) -> List<List<Int>> {
  var sets: List<List<Int>> = [[]]
  for id, door in world.doors {
    if door.key is not none { sets = sets + sets.map(unlocked => unlocked + [id]) }
  }

  sets
}

pub fn has_trap(world: World) -> Bool {
  var mixes: List<List<Size>> = [[]]
  for item in world.items {
    counts = if item.is_key { 1 } else { item.copies + 1 }
    mixes = mixes.flat_map(mix => List.filled_by(counts, copies => mix + [copies]))
  }

  for carried in mixes {
    for unlocked in lock_sets(world) {
      for room, is_reached in walkable(world, world.start, carried, unlocked) {
        if is_reached and not walkable(world, room, carried, unlocked)[world.start] { return true }
      }
    }
  }

  false
}
