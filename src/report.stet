// Puts a survey, a warning or a refusal into words.
import unicode
import ./plan { Flaw }
import ./search { GaveUp }
import ./survey { Survey }
import ./traps { Peril }
import ./world { ChestId, DoorId, World }

const most_doors_named = 10

pub fn summary(world: World, survey: Survey) -> Text {
  var out = "Seeds shuffled: {survey.seeds.with_commas()}\n"
  out.add("Reachability tests: {survey.tests.with_commas()}\n\nFirst wave with the goal in reach\n")
  for wave in survey.wins_by_wave.keys().sorted() {
    share = F64(survey.wins_by_wave[wave]) / F64(survey.seeds)
    bar = "#".repeat((share * 50.0).ceil().to_int() else panic("a share is from 0 to 1"))
    out.add("{"{wave}".pad_start(5)}  {percent(share).pad_start(6)}  {bar}\n")
  }

  var rows: List<List<Text>> = [["Item", "Mean wave", "Chests seen in", "Likeliest chest"]]
  for id, item in world.items {
    places = survey.sightings.of(id)
    (chest, times) =
      places.max_by(place => (place.1, -place.0)) else panic("every game has every item")
    mean_wave = F64(survey.wave_sums[id]) / F64(survey.seeds * item.copies)
    likeliest = "{world.chests[chest].name} ({percent(F64(times) / F64(survey.seeds))})"
    rows.push([item.name, mean_wave.to_fixed(1), "{places.size}", likeliest])
  }

  "{out}\n{unicode.format_table(rows, [:left, :right, :right])}"
}

fn percent(share: F64) -> Text { "{(100.0 * share).to_fixed(1)}%" }

pub fn flaw(world: World, found: Flaw) -> Text {
  match found {
    :too_few_chests(items, chests) => "there are more items ({items}) than chests ({chests})"
    :goal_out_of_reach => "the goal can't be reached, even with every item"
    :no_place_for(item) =>
      "too few chests allow '{world.items[item].name}' and can be reached without it"
  }
}

pub fn peril(world: World, found: Peril) -> Text {
  cure = "add a way back, or a 'warp' line"
  match found {
    :trap(trap) => {
      player = "a player who carries {item_list(world, trap.carried)}"
      door = door_list(world, [trap.door])
      "there's a trap: {player} can go through {door}, and can't walk back to the start. To mend it, {cure}"
    }
    :unsettled(door) => {
      question = "whether {door_list(world, [door])} is a trap"
      "couldn't settle {question} within --effort. Raise that, or {cure}"
    }
  }
}

pub fn left_empty(world: World, unsettled: [ChestId]) -> Text? {
  first = world.chests[try unsettled.first()].name
  more = if unsettled.size == 1 { "" } else { " and {unsettled.size - 1} more" }
  "left '{first}'{more} empty: there were too many ways to spend the keys to try them all"
}

fn item_list(world: World, carried: [Size]) -> Text {
  var named = List<Text>()
  for id, item in world.items {
    if carried[id] == 1 { named.push(item.name) }
    if carried[id] > 1 { named.push("{carried[id]} {item.name}") }
  }

  if named.is_empty() { "nothing" } else { named.join(" and ") }
}

pub fn gave_up(world: World, outcome: GaveUp) -> Text {
  reason = match outcome.setback {
    :unfinished => "The effort ran out during the first try"
    :too_few_keys => "The keys ran out before the goal"
    :no_chest_left(item) => "No reachable chest was left for '{world.items[item].name}'"
    :too_many_games => "There were too many ways to spend the keys to try them all"
    :stranded(opened, blocking) => {
      lacking = Set.of(blocking.map(id => world.doors[id].key))
      rivals = opened.filter(id => lacking.has(world.doors[id].key))
      game = "a player who unlocks {door_list(world, rivals)}"
      "In one try, {game} has no key for {door_list(world, blocking)}"
    }
  }

  tests = outcome.tests.with_commas()
  "seed {outcome.seed}: found no safe placement in {tests} reachability tests. {reason}"
}

fn door_list(world: World, doors: [DoorId]) -> Text {
  named = doors.first_items(most_doors_named)
    .map(id => "'{world.rooms[world.doors[id].from]} to {world.rooms[world.doors[id].to]}'")
  more = doors.size - named.size
  if more == 0 { named.join(", ") } else { "{named.join(", ")} and {more} more" }
}
