// A player who has only the designer's world and the printed page. It takes the sample worlds,
// whose names are single words.
import ./model
import ./world { ItemId, World }

// Returns what the page says is in each chest.
pub fn placement_on(page: Str, world: World) -> List<ItemId?> {
  var contents = List<ItemId?>(), room = ""
  for line in section(page, "Placement") {
    match line.words().list() {
      [name] => room = name
      [name, held] => {
        chest = world.chests[contents.size]
        expect name == chest.name and room == world.rooms[chest.room]
        contents.push(if held == "(empty)" { none } else { item_called(world, held) })
      }
      else => panic("a line of the placement names a room or a chest")
    }
  }

  expect contents.size == world.chests.size
  contents
}

// Does as the guide says, with just the tools that each line names.
pub fn expect_to_finish_by(page: Str, world: World) {
  nothing = List<Size>.filled(world.items.size, 0)
  var contents = placement_on(page, world), entered = Set<Text>.of([world.rooms[world.start]])
  var usable = copy nothing, found = copy nothing, spent = copy nothing, wave = 0, wins = 0
  for line in section(page, "Spoiler guide") {
    (action, named) = line.cut_text(", using ")
    tools = tools_called(world, named else "")
    for item, copies in tools { expect copies <= usable[item] }

    is_one_way = action.ends_with(" (one way)")
    match action.trim_suffix(" (one way)").words().list() {
      ["Wave", number] => {
        (wave, usable) = (wave + 1, found)
        expect number == "{wave}"
      }
      ["Go", "from", from, "to", to] => {
        expect entered.has(from) and entered.add(to)
        expect has_door(world, from, to, is_one_way, none, tools)
      }
      ["Spend", name, "to", "go", "from", from, "to", to] => {
        key = item_called(world, name)
        spent[key] += 1
        expect spent[key] <= usable[key]
        expect entered.has(from) and entered.add(to)
        expect has_door(world, from, to, is_one_way, key, tools)
      }
      ["Take", name, "from", place, "in", room] => {
        id = world.chests.find_where(chest => chest.name == place) else panic("no such chest")
        (chest, item) = (world.chests[id], item_called(world, name))
        expect room == world.rooms[chest.room]
          and entered.has(room)
          and model.meets(chest.need, tools)
        expect contents[id].take() == item
        found[item] += 1
      }
      ["You", "can", "now", "win", "in", room] => {
        expect room == world.rooms[world.goal.room] and entered.has(room)
        expect model.meets(world.goal.need, tools)
        wins += 1
      }
      else => panic("the guide has a line that a player couldn't follow")
    }
  }

  expect wins == 1 and found == world.items.map(item => item.copies)
}

fn section(page: Str, title: Str) -> List<Str> {
  lines = page.lines()
  start = (lines.find(title) else panic("the page has both sections")) + 1
  copy lines[start..start + (lines[start..].find("") else lines.size - start)]
}

fn has_door(
  world: World,
  from: Str,
  to: Str,
  is_one_way: Bool,
  key: ItemId?,
  tools: [Size],
) -> Bool {
  world.doors.any(door => {
    sides = [world.rooms[door.from], world.rooms[door.to]]
    joins = (sides[0] == from and sides[1] == to)
      or (not is_one_way and sides[1] == from and sides[0] == to)
    joins and door.is_one_way == is_one_way and door.key == key and model.meets(door.need, tools)
  })
}

// Reads a list such as "Bow and 2 Gem".
fn tools_called(world: World, list: Str) -> List<Size> {
  var tools = List<Size>.filled(world.items.size, 0), count: Size = 1
  for word in list.words() {
    if word.to_int() is some(number) {
      count = number
    } else if word != "and" {
      item = item_called(world, word)
      (tools[item], count) = (max(tools[item], count), 1)
    }
  }

  tools
}

fn item_called(world: World, name: Str) -> ItemId {
  world.items.find_where(item => item.name == name) else panic("no such item")
}
