// Puts results into words.
import ./shuffle { Flaw, GaveUp }
import ./tour { Move, Tour }
import ./world { DoorId, Need, World }

// Returns the placement, room by room, and then the guide.
pub fn spoiler(seed: u64, tour: Tour) -> Text {
  world = tour.world
  var out = "Seed {seed}\n\nPlacement\n"
  width = world.chests.map(chest => chest.name.char_count()).max() else 0
  for id, chest in world.chests {
    if id == 0 or world.chests[id - 1].room != chest.room {
      out.add("  {world.rooms[chest.room]}\n")
    }

    held = if tour.contents[id] is some(item) { world.items[item].name } else { "(empty)" }
    out.add("    {chest.name.pad_end(width)}  {held}\n")
  }

  out.add("\nSpoiler guide\n")
  var in_hand = List<Size>.filled(world.items.size, 0)
  for wave in tour.steps.chunks_by(step => step.wave) {
    out.add("  Wave {wave[0].wave}\n")
    for step in wave { out.add("    {instruction(world, step.move, in_hand)}\n") }
    for step in wave {
      if step.move is :loot(_, item) { in_hand[item] += 1 }
    }
  }

  out
}

fn instruction(world: World, move: Move, in_hand: [Size]) -> Text {
  match move {
    :cross(id, into, spending) => {
      door = world.doors[id]
      from = if into == door.to { door.from } else { door.to }
      way = "from {world.rooms[from]} to {world.rooms[into]}{using(world, door.need, in_hand)}"
      key = spending else return "Go {way}"
      "Spend {world.items[key].name} to go {way}"
    }
    :loot(id, item) => {
      chest = world.chests[id]
      place = "{chest.name} in {world.rooms[chest.room]}"
      "Take {world.items[item].name} from {place}{using(world, chest.need, in_hand)}"
    }
    :win =>
      "You can now win in {world.rooms[world.goal.room]}{using(world, world.goal.need, in_hand)}"
  }
}

fn using(world: World, need: Need, in_hand: [Size]) -> Text {
  tools = tools_for(world, need, in_hand) else panic("a tour meets the need of each of its steps")
  if tools.is_empty() { "" } else { ", using {Set.of(tools).keys().join(" and ")}" }
}

// Names the items of the first way to meet a need with what's in hand, if there is one.
fn tools_for(world: World, need: Need, in_hand: [Size]) -> List<Text>? {
  match need {
    :carrying(item, copies) => {
      if in_hand[item] < copies { return none }
      name = world.items[item].name
      [if copies == 1 { name } else { "{copies} {name}" }]
    }
    :all_of(parts) => {
      var tools = List<Text>()
      for part in parts { tools.append(try tools_for(world, part, in_hand)) }
      tools
    }
    :any_of(choices) => {
      for choice in choices {
        if tools_for(world, choice, in_hand) is some(tools) { return tools }
      }

      none
    }
  }
}

pub fn flaw(world: World, found: Flaw) -> Text {
  match found {
    :too_few_chests(items, chests) => "there are more items ({items}) than chests ({chests})"
    :goal_out_of_reach => "the goal can't be reached, even with every item"
    :no_place_for(item) =>
      "too few chests allow '{world.items[item].name}' and can be reached without it"
  }
}

pub fn gave_up(world: World, seed: u64, outcome: GaveUp) -> Text {
  reason = match outcome.setback {
    :too_few_keys => "The keys ran out before the goal"
    :no_chest_left(item) => "No reachable chest was left for '{world.items[item].name}'"
    :too_many_games => "There were too many ways to spend the keys to try them all"
    :stranded(opened, blocking) => {
      game = "a player who unlocks {door_list(world, opened)}"
      "In one try, {game} has no key for {door_list(world, blocking)}"
    }
  }

  tests = outcome.sweeps.with_commas()
  "seed {seed}: found no safe placement in {tests} reachability tests. {reason}"
}

fn door_list(world: World, doors: [DoorId]) -> Text {
  doors
    .map(id => "'{world.rooms[world.doors[id].from]} to {world.rooms[world.doors[id].to]}'")
    .join(", ")
}
