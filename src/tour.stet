// One game, played in waves, that takes only the moves which the world allows. What's picked up in
// a wave can't be used until the next. It works from the designer's own words, and not the masks.
import ./world { ChestId, DoorId, ItemId, Need, RoomId, World }

pub type Move =
  | cross(door: DoorId, into: RoomId, spending: ItemId?)
  | loot(chest: ChestId, item: ItemId)
  | win

pub data Step { wave: Int, move: Move }

pub type Tour {
  pub readonly world: read World,
  pub readonly contents: [ItemId?],
  pub readonly steps: List<Step> = [],
  wave: Int = 1,
  pub readonly is_visited: List<Bool>,
  is_looted: List<Bool>,
  found: List<Size>,  // These three count the copies of each item.
  usable: List<Size>,
  spent: List<Size>,
}
  claim every at, step in @steps { is_legal(@world, @contents, @steps[..at], step) }
  claim every step in @steps { step.wave <= @wave }
  claim every room, yes in @is_visited {
    if yes { has_entered(@world, @steps, room) }
  }
  claim every chest, yes in @is_looted { yes or not has_looted(@steps, chest) }
  claim @usable.size == @found.size
  claim every item, n in @found { n == found_before(@steps, @wave + 1, item) }
  claim every item, n in @usable { n == found_before(@steps, @wave, item) }
  claim every key, n in @spent { n == times_spent(@steps, key) }

// The tour reaches the goal, and takes every copy of every item.
pub spec fn Tour.is_finished(self) -> Bool {
  @has_won() and every id, item in @world.items { times_taken(@steps, id) == item.copies }
}

pub spec fn Tour.has_won(self) -> Bool {
  any step in @steps { step.move is :win }
}

pub spec fn Tour.plays(self, world: World, contents: [ItemId?]) -> Bool {
  identical(@world, world) and @contents == contents
}

pub fn Tour.new(world: World, contents: [ItemId?]) -> Tour {
  Tour {
    world,
    contents,
    is_visited: List.filled_by(world.rooms.size, room => room == world.start),
    is_looted: List.filled(world.chests.size, false),
    found: List.filled(world.items.size, 0),
    usable: List.filled(world.items.size, 0),
    spent: List.filled(world.items.size, 0),
  }
}

// Goes through a door into a new room, and returns that room, if the player can.
pub fn Tour.try_cross(edit self, id: DoorId) -> RoomId? {
  door = @world.doors[id]
  if @is_visited[door.from] == @is_visited[door.to] or not @meets(door.need) { return none }
  if door.is_one_way and @is_visited[door.to] { return none }
  into = if @is_visited[door.from] { door.to } else { door.from }
  if door.key is some(key) {
    if @spent[key] >= @usable[key] { return none }
    @spent[key] += 1
  }

  @is_visited[into] = true
  @steps.push(Step { wave: @wave, move: :cross(id, into, door.key) })
  into
}

pub fn Tour.try_loot(edit self, id: ChestId) -> Bool {
  item = @contents[id] else return false
  chest = @world.chests[id]
  if @is_looted[id] or not @is_visited[chest.room] or not @meets(chest.need) { return false }
  @is_looted[id] = true
  @found[item] += 1
  @steps.push(Step { wave: @wave, move: :loot(id, item) })
  true
}

pub fn Tour.try_win(edit self) -> Bool {
  if not @is_visited[@world.goal.room] or not @meets(@world.goal.need) { return false }
  @steps.push(Step { wave: @wave, move: :win })
  true
}

pub fn Tour.has_every_item(self) -> Bool {
  claim if result {
    every id, item in @world.items { times_taken(@steps, id) == item.copies }
  }

  @found == @world.every_item()
}

pub fn Tour.start_next_wave(edit self) {
  @usable = @found
  @wave += 1
}

fn Tour.meets(self, need: Need) -> Bool {
  claim result == is_met(need, @steps, @wave)

  match need {
    :carrying(item, copies) => @usable[item] >= copies
    :all_of(parts) => parts.all(part => @meets(part))
    :any_of(parts) => parts.any(part => @meets(part))
  }
}

// The rule for one step of a guide, given the steps before it.
spec fn is_legal(world: World, contents: [ItemId?], before: [Step], step: Step) -> Bool {
  before.all(earlier => earlier.wave <= step.wave) and match step.move {
    :cross(id, into, spending) => world.doors.get(id) is some(door)
      and ((into == door.to and has_entered(world, before, door.from))
        or (into == door.from and not door.is_one_way and has_entered(world, before, door.to)))
      and is_met(door.need, before, step.wave)
      and spending == door.key
      and if spending is some(key) {
        times_spent(before, key) < found_before(before, step.wave, key)
      } else {
        true
      }
    :loot(id, item) => world.chests.get(id) is some(chest)
      and has_entered(world, before, chest.room)
      and is_met(chest.need, before, step.wave)
      and not has_looted(before, id)
      and id < contents.size
      and contents[id] == item
    :win =>
      has_entered(world, before, world.goal.room) and is_met(world.goal.need, before, step.wave)
  }
}

// Says whether the items from the waves before this one meet the need.
spec fn is_met(need: Need, steps: [Step], wave: Int) -> Bool {
  match need {
    :carrying(item, copies) => found_before(steps, wave, item) >= copies
    :all_of(parts) => every part in parts { is_met(part, steps, wave) }
    :any_of(parts) => any part in parts { is_met(part, steps, wave) }
  }
}

spec fn found_before(steps: [Step], wave: Int, item: Int) -> Int {
  steps.count(step => step.wave < wave and step.move is :loot(_, taken) and taken == item)
}

spec fn times_taken(steps: [Step], item: Int) -> Int {
  steps.count(step => step.move is :loot(_, taken) and taken == item)
}

spec fn times_spent(steps: [Step], key: Int) -> Int {
  steps.count(step => step.move is :cross(_, _, some(spent)) and spent == key)
}

spec fn has_entered(world: World, steps: [Step], room: Int) -> Bool {
  room == world.start or any step in steps { step.move is :cross(_, into, _) and into == room }
}

spec fn has_looted(steps: [Step], chest: Int) -> Bool {
  any step in steps { step.move is :loot(looted, _) and looted == chest }
}
