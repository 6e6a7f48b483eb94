// Puts results into words.
import unicode
import ./plan { Flaw }
import ./shuffle { GaveUp }
import ./survey { Survey }
import ./tour { Move, Tour }
import ./world { DoorId, Need, World }

// Returns the placement, room by room, and then the guide.
pub fn spoiler(seed: u64, tour: Tour) -> Text {
  world = tour.world
  var out = "Seed {seed}\n\nPlacement\n"
  width = world.chests.map(chest => chest.name.char_count()).max() else 0
  for id, chest in world.chests {
    if id == 0 or world.chests[id - 1].room != chest.room {
      out.add("  {world.rooms[chest.room]}\n")
    }

    held = if tour.contents[id] is some(item) { world.items[item].name } else { "(empty)" }
    out.add("    {chest.name.pad_end(width)}  {held}\n")
  }

  out.add("\nSpoiler guide\n")
  var in_hand = List<Size>.filled(world.items.size, 0)
  for wave in tour.steps.chunks_by(step => step.wave) {
    out.add("  Wave {wave[0].wave}\n")
    for step in wave { out.add("    {instruction(world, step.move, in_hand)}\n") }
    for step in wave {
      if step.move is :loot(_, item) { in_hand[item] += 1 }
    }
  }

  out
}

fn instruction(world: World, move: Move, in_hand: [Size]) -> Text {
  match move {
    :cross(id, into, spending) => {
      door = world.doors[id]
      from = if into == door.to { door.from } else { door.to }
      way = "from {world.rooms[from]} to {world.rooms[into]}{using(world, door.need, in_hand)}"
      key = spending else return "Go {way}"
      "Spend {world.items[key].name} to go {way}"
    }
    :loot(id, item) => {
      chest = world.chests[id]
      place = "{chest.name} in {world.rooms[chest.room]}"
      "Take {world.items[item].name} from {place}{using(world, chest.need, in_hand)}"
    }
    :win =>
      "You can now win in {world.rooms[world.goal.room]}{using(world, world.goal.need, in_hand)}"
  }
}

fn using(world: World, need: Need, in_hand: [Size]) -> Text {
  tools = tools_for(world, need, in_hand) else panic("a tour meets the need of each of its steps")
  if tools.is_empty() { "" } else { ", using {Set.of(tools).keys().join(" and ")}" }
}

// Names the items of the first way to meet a need with what's in hand, if there is one.
fn tools_for(world: World, need: Need, in_hand: [Size]) -> List<Text>? {
  match need {
    :carrying(item, copies) => {
      if in_hand[item] < copies { return none }
      name = world.items[item].name
      [if copies == 1 { name } else { "{copies} {name}" }]
    }
    :all_of(parts) => {
      var tools = List<Text>()
      for part in parts { tools.append(try tools_for(world, part, in_hand)) }
      tools
    }
    :any_of(choices) => {
      for choice in choices {
        if tools_for(world, choice, in_hand) is some(tools) { return tools }
      }

      none
    }
  }
}

pub fn summary(world: World, survey: Survey) -> Text {
  var out = "Seeds shuffled: {survey.seeds.with_commas()}\n"
  out.add(
    "Reachability tests: {survey.sweeps.with_commas()}\n\nFirst wave with the goal in reach\n"
  )
  for wave in survey.wins_by_wave.keys().sorted() {
    share = F64(survey.wins_by_wave[wave]) / F64(survey.seeds)
    bar = "#".repeat((share * 50.0).ceil().to_int() else panic("a share is from 0 to 1"))
    out.add("{"{wave}".pad_start(5)}  {percent(share).pad_start(6)}  {bar}\n")
  }

  var rows: List<List<Text>> = [["Item", "Mean wave", "Chests seen in", "Likeliest chest"]]
  for id, item in world.items {
    places = survey.sightings.of(id)
    (chest, times) =
      places.max_by(place => (place.1, -place.0)) else panic("every game has every item")
    mean_wave = F64(survey.wave_sums[id]) / F64(survey.seeds * item.copies)
    likeliest = "{world.chests[chest].name} ({percent(F64(times) / F64(survey.seeds))})"
    rows.push([item.name, mean_wave.to_fixed(1), "{places.size}", likeliest])
  }

  "{out}\n{unicode.format_table(rows, [:left, :right, :right])}"
}

fn percent(share: F64) -> Text { "{(100.0 * share).to_fixed(1)}%" }

pub fn flaw(world: World, found: Flaw) -> Text {
  match found {
    :too_few_chests(items, chests) => "there are more items ({items}) than chests ({chests})"
    :goal_out_of_reach => "the goal can't be reached, even with every item"
    :no_place_for(item) =>
      "too few chests allow '{world.items[item].name}' and can be reached without it"
  }
}

pub fn gave_up(world: World, outcome: GaveUp) -> Text {
  reason = match outcome.setback {
    :too_few_keys => "The keys ran out before the goal"
    :no_chest_left(item) => "No reachable chest was left for '{world.items[item].name}'"
    :too_many_games => "There were too many ways to spend the keys to try them all"
    :stranded(opened, blocking) => {
      game = "a player who unlocks {door_list(world, opened)}"
      "In one try, {game} has no key for {door_list(world, blocking)}"
    }
  }

  tests = outcome.sweeps.with_commas()
  "seed {outcome.seed}: found no safe placement in {tests} reachability tests. {reason}"
}

fn door_list(world: World, doors: [DoorId]) -> Text {
  doors
    .map(id => "'{world.rooms[world.doors[id].from]} to {world.rooms[world.doors[id].to]}'")
    .join(", ")
}
