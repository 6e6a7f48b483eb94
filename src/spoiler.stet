// Puts a game into words.
import ./tour { Move, Step, Tour }
import ./world { ItemId, Need, World }

// Returns the placement, room by room, and then the guide.
pub fn spoiler(seed: u64, tour: Tour) -> Text {
  claim tells(result, seed, tour)

  world = tour.world
  names = padded_chest_names(world)
  tools = tools_by_step(world, tour.steps)
  placement = placement_text(world, tour.contents, names)
  "Seed {seed}\n\nPlacement\n{placement}\nSpoiler guide\n{guide_text(world, tour.steps, tools)}"
}

fn padded_chest_names(world: World) -> List<Text> {
  claim are_names_of(result, world)

  width = world.chests.map(chest => chest.name.char_count()).max() else 0
  world.chests.map(chest => chest.name + " ".repeat(width - chest.name.char_count()))
}

fn placement_text(world: World, contents: [ItemId?], names: [Text]) -> Text {
  claim result
    == range_list(0, world.chests.size).flat_map(id => chest_lines(world, contents, names, id))

  var out = ""
  for id, chest in world.chests {
    // The text has the lines of each chest so far.
    invariant out
      == range_list(0, id).flat_map(earlier => chest_lines(world, contents, names, earlier))

    if id == 0 or world.chests[id - 1].room != chest.room {
      out.add("  {world.rooms[chest.room]}\n")
    }

    held = if contents[id] is some(item) { world.items[item].name } else { "(empty)" }
    out.add("    {names[id]}  {held}\n")
  }

  out
}

fn guide_text(world: World, steps: [Step], tools: [Text]) -> Text {
  claim result == range_list(0, steps.size).flat_map(at => step_lines(world, steps, tools, at))

  var out = ""
  for at, step in steps {
    invariant out == range_list(0, at).flat_map(earlier => step_lines(world, steps, tools, earlier))

    if at == 0 or steps[at - 1].wave != step.wave { out.add("  Wave {step.wave}\n") }
    out.add("    {instruction(world, step.move)}{tools[at]}\n")
  }

  out
}

fn instruction(world: World, move: Move) -> Text {
  claim result == words_for(world, move)

  match move {
    :cross(id, into, spending) => {
      door = world.doors[id]
      from = if into == door.to { door.from } else { door.to }
      note = if door.is_one_way { " (one way)" } else { "" }
      way = "from {world.rooms[from]} to {world.rooms[into]}{note}"
      key = spending else return "Go {way}"
      "Spend {world.items[key].name} to go {way}"
    }
    :loot(id, item) => {
      chest = world.chests[id]
      "Take {world.items[item].name} from {chest.name} in {world.rooms[chest.room]}"
    }
    :win => "You can now win in {world.rooms[world.goal.room]}"
  }
}

// Returns the end of each step's line, which names the tools from earlier waves that it takes.
fn tools_by_step(world: World, steps: [Step]) -> List<Text> {
  claim are_endings_for(result, steps)

  var endings = List<Text>(), in_hand = List<Size>.filled(world.items.size, 0), wave_start = 0
  for at, step in steps {
    if step.wave != steps[wave_start].wave {
      for earlier in steps[wave_start..at] {
        if earlier.move is :loot(_, item) { in_hand[item] += 1 }
      }

      wave_start = at
    }

    endings.push(using(world, need_of(world, step.move), in_hand))
  }

  endings
}

fn need_of(world: World, move: Move) -> read Need {
  match move {
    :cross(id, _, _) => world.doors[id].need
    :loot(id, _) => world.chests[id].need
    :win => world.goal.need
  }
}

fn using(world: World, need: Need, in_hand: [Size]) -> Text {
  claim is_ending(result)

  tools = tools_for(world, need, in_hand) else panic("a tour meets the need of each of its steps")
  if tools.is_empty() { "" } else { ", using {Set.of(tools).keys().join(" and ")}" }
}

// Names the items of the first way to meet a need with what's in hand, if there is one.
fn tools_for(world: World, need: Need, in_hand: [Size]) -> List<Text>? {
  match need {
    :carrying(item, copies) => {
      if in_hand[item] < copies { return none }
      name = world.items[item].name
      [if copies == 1 { name } else { "{copies} {name}" }]
    }
    :all_of(parts) => {
      var tools = List<Text>()
      for part in parts { tools.append(try tools_for(world, part, in_hand)) }
      tools
    }
    :any_of(choices) => {
      for choice in choices {
        if tools_for(world, choice, in_hand) is some(tools) { return tools }
      }

      none
    }
  }
}

// The text has a line for each chest, with what's in it, and a line for each step, in order and
// under its own wave. This leaves open how a chest's name is padded, and which tools a step names.
pub spec fn tells(text: [u8], seed: u64, tour: Tour) -> Bool {
  opaque

  any names: List<Text> {
    are_names_of(names, tour.world) and any tools: List<Text> {
      are_endings_for(tools, tour.steps) and text == game_text(seed, tour, names, tools)
    }
  }
}

spec fn are_names_of(names: [Text], world: World) -> Bool {
  names.size == world.chests.size and every id, name in names {
    own = world.chests[id].name
    own.bytes.is_prefix_of(name.bytes) and every at in own.size..name.size { name[at] == ' ' }
  }
}

spec fn are_endings_for(tools: [Text], steps: [Step]) -> Bool {
  tools.size == steps.size and every ending in tools { is_ending(ending) }
}

spec fn is_ending(text: Str) -> Bool { text.size == 0 or ", using ".bytes.is_prefix_of(text.bytes) }

spec fn game_text(seed: u64, tour: Tour, names: [Text], tools: [Text]) -> [u8] {
  "Seed {seed}\n\nPlacement\n".bytes
    + range_list(0, tour.world.chests.size)
      .flat_map(id => chest_lines(tour.world, tour.contents, names, id))
    + "\nSpoiler guide\n".bytes
    + range_list(0, tour.steps.size).flat_map(at => step_lines(tour.world, tour.steps, tools, at))
}

spec fn chest_lines(world: World, contents: [ItemId?], names: [Text], id: Int) -> [u8] {
  (some(chest), some(name), some(held)) =
    (world.chests.get(id), names.get(id), contents.get(id)) else return []
  is_first = world.chests.get(id - 1)?.room != chest.room
  heading: [u8] = if is_first { "  {room_name(world, chest.room)}\n".bytes } else { [] }
  item = if held is some(item) { item_name(world, item) } else { "(empty)" }
  heading + "    {name}  {item}\n".bytes
}

spec fn step_lines(world: World, steps: [Step], tools: [Text], at: Int) -> [u8] {
  (some(step), some(ending)) = (steps.get(at), tools.get(at)) else return []
  is_first = steps.get(at - 1)?.wave != step.wave
  heading: [u8] = if is_first { "  Wave {step.wave}\n".bytes } else { [] }
  heading + "    ".bytes + words_for(world, step.move) + "{ending}\n".bytes
}

spec fn words_for(world: World, move: Move) -> [u8] {
  match move {
    :cross(id, into, spending) => {
      door = world.doors.get(id) else return []
      from = if into == door.to { door.from } else { door.to }
      note = if door.is_one_way { " (one way)" } else { "" }
      way = "from {room_name(world, from)} to {room_name(world, into)}{note}".bytes
      key = spending else return "Go ".bytes + way
      "Spend {item_name(world, key)} to go ".bytes + way
    }
    :loot(id, item) => {
      chest = world.chests.get(id) else return []
      "Take {item_name(world, item)} from {chest.name} in {room_name(world, chest.room)}".bytes
    }
    :win => "You can now win in {room_name(world, world.goal.room)}".bytes
  }
}

spec fn room_name(world: World, room: Int) -> Str { world.rooms.get(room) else "" }

spec fn item_name(world: World, item: Int) -> Str { world.items.get(item)?.name else "" }
