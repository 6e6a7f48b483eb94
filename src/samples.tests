// Worlds for tests. The random ones are connected, and have loops, nested needs and several kinds
// of key.
import random { Rng }
import ./world { Chest, Door, Goal, Item, ItemId, Need, World }

pub const island: Str = embed "../examples/island.world"

// Each number is the most that a world has.
pub data Shape { tools: Size, key_kinds: Size, rooms: Size, loops: Size, spare_chests: Size }

pub const small = Shape { tools: 3, key_kinds: 3, rooms: 7, loops: 3, spare_chests: 4 }

// Its keys have too many orders to try them all.
pub const middling = Shape { tools: 6, key_kinds: 6, rooms: 30, loops: 8, spare_chests: 12 }

// Its inventory and its chests each take several words.
pub const large = Shape { tools: 150, key_kinds: 4, rooms: 90, loops: 30, spare_chests: 20 }

pub fn random_world(edit rng: Rng, shape: Shape) -> World {
  tools = rng.between(1, shape.tools)
  key_kinds = rng.between(1, shape.key_kinds)
  rooms = rng.between(2, shape.rooms)
  var items = List.filled_by(tools, i => Item { name: "Tool{i}", copies: 1 + rng.below(4) / 3 })

  var doors = List<Door>(), locks_by_kind = List.filled(key_kinds, 0)
  for i in 1..rooms + rng.between(0, shape.loops) {
    to = if i < rooms { i } else { rng.between(1, rooms - 1) }
    var door = Door { from: rng.below(to), to, need: occasional_need(edit rng, items) }
    if rng.chance(0.6) {
      kind = rng.below(key_kinds)
      door.key = tools + kind
      locks_by_kind[kind] += 1
    }

    doors.push(door)
  }

  goal = Goal { room: rng.below(rooms), need: occasional_need(edit rng, items) }
  for kind, locks in locks_by_kind {
    copies = max(1, locks + [-1, 0, 0, 0, 1][rng.below(5)])
    items.push(Item { name: "Key{kind}", copies, is_key: true })
  }

  chest_count = items.sum(item => item.copies) + rng.between(0, shape.spare_chests)
  chests = List.filled_by(chest_count, i => Chest {
    name: "Chest{i}",
    room: rng.below(1 + rng.below(rooms)),
    need: occasional_need(edit rng, items[..tools]),
    forbids: if rng.chance(0.2) { [rng.below(items.size)] } else { [] },
  })

  for edit item in items {
    if rng.chance(0.15) {
      item.only_in = List.filled_by(chest_count, _ => rng.below(chest_count))
    }
  }

  World { items, rooms: List.filled_by(rooms, i => "Room{i}"), chests, doors, start: 0, goal }
}

// Makes some of a world's doors one-way, and adds a few that may lead anywhere. It may have traps.
pub fn with_one_way_doors(edit rng: Rng, take world: World) -> World {
  var steep = take world
  for edit door in steep.doors {
    door.is_one_way = rng.chance(0.3)
    if rng.chance(0.05) { (door.from, door.to) = (door.to, door.from) }
  }

  tools = steep.items[..steep.items.find_where(item => item.is_key) else steep.items.size]
  rooms = steep.rooms.size
  for _ in 0..rng.between(1, 2 + rooms / 10) {
    from = rng.below(rooms)
    to = (from + rng.between(1, rooms - 1)) % rooms
    key = if rng.chance(0.3) { rng.choice(steep.doors)?.key } else { none }
    steep.doors.push(Door {
      from,
      to,
      need: occasional_need(edit rng, tools),
      key,
      is_one_way: true,
    })
  }

  steep
}

// A steep world has one-way doors, and a flat one doesn't.
pub type Terrain = flat | steep

pub fn Terrain.world(self, edit rng: Rng, shape: Shape) -> World {
  world = random_world(edit rng, shape)
  if self is :steep { with_one_way_doors(edit rng, world) } else { world }
}

pub fn Terrain.game(
  self,
  edit rng: Rng,
  dungeons: Size,
  rooms_each: Size,
  is_roaming: Bool,
) -> World {
  world = random_game(edit rng, dungeons, rooms_each, is_roaming)
  if self is :steep { with_ledges(edit rng, world, dungeons, rooms_each) } else { world }
}

// A world that often has too few keys for its locks, so a game may well miss some rooms. It has
// chests at the start for most of its items.
pub fn stingy_world(edit rng: Rng, shape: Shape) -> World {
  var world = random_world(edit rng, shape)
  if rng.chance(0.5) { world = with_one_way_doors(edit rng, world) }
  for edit item in world.items {
    if item.is_key { item.copies = max(1, item.copies - rng.below(3)) }
  }

  for edit chest in world.chests {
    chest.room = if rng.chance(0.4) { 0 } else { rng.below(world.rooms.size) }
  }

  world.chests.sort_by(chest => chest.room)
  World { ..world, goal: Goal { room: 0 }, has_warp: true }
}

// Gives a world a filler, which a few of its chests forbid.
pub fn with_filler(edit rng: Rng, take world: World) -> World {
  var changed = World { ..world, filler: "Penny" }
  for edit chest in changed.chests { chest.forbids_filler = rng.chance(0.1) }
  changed
}

// A small world with many one-way doors, and no chests. Its doors share a few needs, so a way back
// is often there only because of what the way in took.
pub fn maze(edit rng: Rng) -> World {
  tools = List.filled_by(rng.between(2, 4), i => Item { name: "Tool{i}", copies: 1 + Int(i == 0) })
  needs = List.filled_by(3, _ => random_need(edit rng, tools, 2)) + [:all_of([])]
  rooms = rng.between(3, 7)
  var doors = List<Door>(), locks = 0
  for i in 1..rooms + rng.between(1, 6) {
    from = if i < rooms { rng.below(i) } else { rng.below(rooms) }
    to = if i < rooms { i } else { (from + rng.between(1, rooms - 1)) % rooms }
    var door = Door {
      from,
      to,
      need: needs[rng.below(4)],
      is_one_way: i == rooms or rng.chance(0.3),
    }

    if locks < 3 and rng.chance(0.15) { (door.key, locks) = (tools.size, locks + 1) }
    doors.push(door)
  }

  rng.shuffle(edit doors)
  World {
    items: tools + [Item { name: "Key", is_key: true }],
    rooms: List.filled_by(rooms, i => "Room{i}"),
    chests: [],
    doors,
    start: 0,
    goal: Goal { room: rng.below(rooms) },
  }
}

// Puts every copy of every item in a chest, with no regard for the rules.
pub fn random_contents(edit rng: Rng, world: World) -> List<ItemId?> {
  var contents = List<ItemId?>()
  for id, item in world.items { contents.grow_by(item.copies, id) }
  contents.grow_to(world.chests.size, none)
  rng.shuffle(edit contents)
  contents
}

// Gives each lock a price, from one key to more than there are.
pub fn random_prices(edit rng: Rng, world: World) -> List<Size> {
  world.doors.filter_map(door => rng.between(1, world.items[try door.key].copies + 1))
}

// The smallest world with a choice in it.
pub const two_doors = """
  key 2 Key
  room Hall
    chest Near
    chest Far
  room Closet
    chest Shelf
  room Throne
    chest Cushion
  door Hall to Closet spends Key
  door Hall to Throne spends Key
  start Hall
  goal Throne
  """

// Each room has one chest, which has to hold the tool for the next door.
pub fn corridor(length: Size) -> Text {
  var text = "start Room0\ngoal Room{length}\n"
  for i in 0..length {
    text.add("item Tool{i}\nroom Room{i}\nchest Chest{i}\n")
    text.add("door Room{i} to Room{i + 1} needs Tool{i}\n")
  }

  text + "room Room{length}\n"
}

// Each dungeon has two doors into its nave, and a belfry beyond that. Its three keys stay inside,
// so one is in the porch and two are in the nave, and the player always has a choice to make.
pub fn abbeys(count: Size) -> Text {
  var text = "room Road\nstart Road\ngoal Road\n"
  for i in 0..count {
    text.add("""
      key 3 Key{i} only in Porch{i}, Nave{i}, Belfry{i}
      item Relic{i}
      room Porch{i}
        chest Font{i}
      room Nave{i}
        chest Pew{i}
        chest Altar{i}
      room Belfry{i}
        chest Bell{i}
      door Road to Porch{i}
      door Porch{i} to Nave{i} spends Key{i}
      door Porch{i} to Nave{i} spends Key{i}
      door Nave{i} to Belfry{i} spends Key{i}

      """)
  }

  text
}

// A game like those that test/big-world.awk writes. Its dungeons branch and loop, and each has its
// own kind of key, which stays inside unless `is_roaming`.
pub fn random_game(edit rng: Rng, dungeons: Size, rooms_each: Size, is_roaming: Bool) -> World {
  tools = List.filled_by(3 * dungeons, i => Item { name: "Tool{i}" })
  var items = copy tools, chests = List<Chest>(), doors = List<Door>()
  for dungeon in 0..dungeons {
    road = dungeon * (rooms_each + 1)
    for _ in 0..4 {
      chests.push(Chest { name: "Chest{chests.size}", room: road })
    }

    if dungeon > 0 {
      from = rng.below(dungeon) * (rooms_each + 1)
      doors.push(Door { from, to: road, need: occasional_need(edit rng, tools) })
    }

    var key = Item { name: "Key{dungeon}", copies: 0, is_key: true }, inside = List<Size>()
    for depth in 1..=rooms_each {
      room = road + depth
      inside.push(chests.size)
      chests.push(Chest {
        name: "Chest{chests.size}",
        room,
        need: occasional_need(edit rng, tools),
      })

      for _ in 0..1 + Int(rng.chance(0.125)) {
        var door = Door { from: room - rng.between(1, min(depth, 4)), to: room }
        if rng.chance(0.6) { door.need = occasional_need(edit rng, tools) }
        if 3 * depth > rooms_each and rng.chance(0.33) {
          door.key = items.size
          key.copies += 1
        }

        doors.push(door)
      }
    }

    if not is_roaming { key.only_in = inside }
    if key.copies > 0 { items.push(key) }
    items.push(Item { name: "Map{dungeon}", only_in: inside })
  }

  goal = Goal { room: 0, need: :carrying(items.size, dungeons) }
  items.push(Item { name: "Crystal", copies: dungeons })
  items.push(Item { name: "Coin", copies: max(1, chests.size - items.sum(item => item.copies)) })
  rooms = List.filled_by(dungeons * (rooms_each + 1), i => "Room{i}")
  World { items, rooms, chests, doors, start: 0, goal }
}

// Adds a ledge down to each dungeon's first room from its last, and a few between other rooms of
// the dungeon.
fn with_ledges(edit rng: Rng, take game: World, dungeons: Size, rooms_each: Size) -> World {
  var world = take game
  for dungeon in 0..dungeons {
    road = dungeon * (rooms_each + 1)
    world.doors.push(Door { from: road + rooms_each, to: road + 1, is_one_way: true })
    for _ in 0..rng.below(3) {
      (from, to) = (road + rng.between(1, rooms_each), road + rng.between(1, rooms_each))
      if from != to { world.doors.push(Door { from, to, is_one_way: true }) }
    }
  }

  world
}

fn occasional_need(edit rng: Rng, tools: [Item]) -> Need {
  if rng.chance(0.3) { random_need(edit rng, tools, 2) } else { :all_of([]) }
}

pub fn random_need(edit rng: Rng, tools: [Item], depth: Int) -> Need {
  if depth == 0 or rng.chance(0.5) {
    tool = rng.below(tools.size)
    return :carrying(tool, rng.between(1, tools[tool].copies))
  }

  parts = List.filled_by(rng.between(2, 3), _ => random_need(edit rng, tools, depth - 1))
  if rng.chance(0.5) { :all_of(parts) } else { :any_of(parts) }
}

// Writes a world as its designer would. Its chests have to be in the order of their rooms.
pub fn text_of(world: World) -> Text {
  var text = "start {world.rooms[world.start]}\n"
  text.add("goal {world.rooms[world.goal.room]}{needs(world, world.goal.need)}\n")
  if world.has_warp { text.add("warp\n") }
  if world.filler is some(name) { text.add("filler {name}\n") }
  for door in world.doors {
    kind = if door.is_one_way { "oneway" } else { "door" }
    way = "{world.rooms[door.from]} to {world.rooms[door.to]}"
    spends = door.key.map(key => " spends {world.items[key].name}") else ""
    text.add("{kind} {way}{needs(world, door.need)}{spends}\n")
  }

  for item in world.items {
    places = listed("only in", (item.only_in else []).map(chest => world.chests[chest].name))
    text.add("{if item.is_key { "key" } else { "item" }} {item.copies} {item.name}{places}\n")
  }

  for id, room in world.rooms {
    text.add("room {room}\n")
    for chest in world.chests.filter(each => each.room == id) {
      var forbidden = chest.forbids.map(item => world.items[item].name)
      if chest.forbids_filler and world.filler is some(name) { forbidden.push(name) }
      forbids = listed("forbids", forbidden)
      text.add("chest {chest.name}{needs(world, chest.need)}{forbids}\n")
    }
  }

  text
}

fn listed(word: Str, names: [Text]) -> Text {
  if names.is_empty() { "" } else { " {word} {names.join(", ")}" }
}

fn needs(world: World, need: Need) -> Text {
  if need is :all_of([]) { "" } else { " needs {need_text(world, need)}" }
}

// This has no parentheses round an `and` that's inside an `or`, since it binds more tightly.
fn need_text(world: World, need: Need) -> Text {
  match need {
    :carrying(item, copies) => "{copies} {world.items[item].name}"
    :all_of(parts) => parts.map(part => "({need_text(world, part)})").join(" and ")
    :any_of(choices) => choices
      .map(choice => if choice is :any_of(_) {
        "({need_text(world, choice)})"
      } else {
        need_text(world, choice)
      })
      .join(" or ")
  }
}

// Each entry is a balcony's need, the tools, and how many of those have to be kept in the vault.
const balcony_needs: List<(Text, List<Text>, Size)> = [
  ("Tool@", ["Tool@"], 1),
  ("Tool@ and Rope@", ["Tool@", "Rope@"], 1),
  ("Tool@ or Rope@", ["Tool@", "Rope@"], 2),
  ("2 Tool@", ["2 Tool@"], 1),
  ("Tool@", ["2 Tool@"], 2),
]

// Dungeons of many designs, in each of which a tool that's found too early lets a key be wasted.
// It's safe with the tools that matter in their own vaults, and each key just before its lock.
pub fn wasteful_dungeons(edit rng: Rng, count: Size) -> Text {
  var text = "room Road\nstart Road\ngoal Road\n"
  for i in 0..count {
    (need, tools, kept) = rng.choice(balcony_needs) else panic("there are some")
    var lines = tools.map(tool => "item {tool}"), key_chests: List<Text> = ["Pot@"]
    lines.append(["room Hall@", "chest Pot@", "chest Box@"])
    if kept == 1 and tools != ["Tool@"] { lines.push("chest Crate@") }

    var doors = List<Text>(), porch = "Hall@"
    if rng.chance(0.3) {
      lines.append(["room Stair@", "chest Step@"])
      doors.push("door Hall@ to Stair@ spends Key@")
      key_chests.push("Step@")
      porch = "Stair@"
    }

    lines.append(["room Vault@", "chest Prize@"])
    doors.push("door {porch} to Vault@ spends Key@")
    if kept == 2 { lines.push("chest Case@") }
    if rng.chance(0.3) {
      lines.push("chest Urn@")
      key_chests.push("Urn@")
    }

    // With fewer keys than locks, a chest on the balcony has to be left empty.
    lines.append(["room Ledge@", "room Balcony@"])
    if rng.chance(0.3) { lines.push("chest Shelf@") }
    doors.append(match rng.below(3) {
      0 => ["door Hall@ to Balcony@ needs {need} spends Key@"]
      1 => ["door Hall@ to Ledge@ needs {need}", "door Ledge@ to Balcony@ spends Key@"]
      else => ["door Hall@ to Road needs {need} spends Key@"]
    })

    doors.push(match if i == 0 { 0 } else { rng.below(4) } {
      1 => "door Road to Hall@ needs Tool{i - 1}"
      2 => "door Vault{i - 1} to Hall@"
      else => "door Road to Hall@"
    })

    places = if rng.chance(0.3) { "" } else { " only in {key_chests.join(", ")}" }
    lines.push("key {key_chests.size} Key@{places}")
    rng.shuffle(edit doors)
    text.add((lines + doors).join("\n").replace("@", "{i}") + "\n")
  }

  hearts = count - if rng.chance(0.5) { 0 } else { rng.below(count) }
  text + "item {hearts} Heart\n"
}

// Each cave has two keys of its own and four empty nooks, and may have a shortcut that's locked
// too. There's one placement, and only the Gold key matters.
pub fn caves(count: Size, has_shortcuts: Bool) -> Text {
  var text = "key Gold only in Hall\nitem Hook only in Throne\nstart Hall\ngoal Throne\n"
  text.add("room Hall\nchest Urn\nroom Yard\nroom Throne\nchest Hoard\ndoor Hall to Yard\n")
  for i in 1..=count {
    text.add("key 2 Key{i} only in Cave{i}\nroom Cave{i}\nchest Box{i}\nchest Pot{i}\n")
    text.add("door Hall to Cave{i}\n")
    if has_shortcuts { text.add("door Cave{i} to Yard needs Hook spends Key{i}\n") }
    for j in 1..=4 {
      text.add("room Nook{i}x{j}\ndoor Cave{i} to Nook{i}x{j} spends Key{i}\n")
    }
  }

  text + "door Hall to Throne spends Gold\ndoor Yard to Throne spends Gold\n"
}

// Each of these gets the player from the hall to the throne, however the keys are spent.
const ways_to_the_throne: List<List<Text>> = [
  ["Hall to Throne spends Gold", "Yard to Throne spends Gold"],
  [
    "Hall to Porch spends Gold",
    "Yard to Porch spends Gold",
    "Porch to Throne spends Iron",
    "Porch to Throne spends Iron",
  ],
  [
    "Hall to Throne spends Gold",
    "Yard to Throne spends Iron",
    "Throne to Porch spends Gold",
    "Throne to Porch spends Iron",
  ],
]

// Caves of many designs, each with more empty nooks than keys. The keys and the doors are in any
// order. With tunnels, a cave's key may also get the player to the throne.
pub fn optional_caves(edit rng: Rng, count: Size, has_tunnels: Bool) -> Text {
  var text = "start Hall\ngoal Throne\nitem Hook only in Throne\nitem Lamp only in Hall\n"
  text.add("room Hall\nchest Urn\nchest Jar\nchest Mat\nroom Yard\nroom Porch\n")
  text.add("room Throne\nchest Hoard\ndoor Hall to Yard\n")
  way = rng.choice(ways_to_the_throne) else panic("there are some")
  var lines = way.map(door => "door {door}") + ["key Gold only in Hall", "key Iron only in Hall"]
  shortcut_chance = [0.0, 0.5, 1.0][rng.below(3)]
  for i in 0..count {
    text.add("room Cave{i}\n")
    lines.push("door Hall to Cave{i}{if rng.chance(0.3) { " needs Lamp" } else { "" }}")
    var locks = List<Text>()
    for key in ["Key{i}", "Peg{i}"][..1 + Int(rng.chance(0.3))] {
      copies = rng.between(1, 2)
      lines.push("key {copies} {key} only in Cave{i}")
      for j in 0..copies { text.add("chest {key}Box{j}\n") }
      locks.grow_by(copies + rng.between(1, 2), key)
    }

    rng.shuffle(edit locks)
    for j, key in locks {
      from = if j > 0 and rng.chance(0.3) { "Nook{i}x{rng.below(j)}" } else { "Cave{i}" }
      lines.push("door {from} to Nook{i}x{j} spends {key}")
      text.add("room Nook{i}x{j}\n")
      if rng.chance(0.3) { text.add("chest Shelf{i}x{j}\n") }
    }

    exit = if rng.chance(0.8) { "Yard" } else { "Throne" }
    if rng.chance(shortcut_chance) {
      lines.push("door Cave{i} to {exit} needs Hook spends Key{i}")
    }

    if has_tunnels and rng.chance(0.5) { lines.push("door Cave{i} to Throne spends Key{i}") }
  }

  rng.shuffle(edit lines)
  text + lines.join("\n")
}

// A world with no keys, built round a placement that fills every chest. Most doors ask for nearly
// all that's been found before them, and others lead to rooms that aren't worth opening early.
pub fn planted_world(edit rng: Rng, levels: Size) -> World {
  (counted, is_hub, limits) = (rng.between(1, 3), rng.chance(0.5), rng.below(3))
  var items = List.filled_by(counted, i => Item { name: "Star{i}" })
  var chests = List.filled_by(counted, i => Chest { name: "Chest{i}", room: 0 })
  var doors = List<Door>(), tool_chests = List<Size>(), unused = List<Need>()
  for _ in 0..levels {
    var parts = replace(edit unused, []), from = if is_hub { 0 } else { rng.below(doors.size + 1) }
    if rng.chance(0.8) {
      for id, star in items[..counted] { parts.push(:carrying(id, star.copies)) }
    }

    // Each door leads to a new room, and the need may be split between two in a row.
    rng.shuffle(edit parts)
    if rng.chance(0.3) and parts.pop() is some(need) {
      doors.push(Door { from, to: doors.size + 1, need })
      from = doors.size
    }

    doors.push(Door { from, to: doors.size + 1, need: :all_of(parts) })
    for _ in 0..rng.between(2, 10) {
      var chest = Chest { name: "Chest{chests.size}", room: doors.size }
      if rng.chance(0.1) { chest.need = :carrying(items.size - 1, 1) }
      if rng.chance(0.2) {
        tool_chests.push(chests.size)
        unused.push(:carrying(items.size, 1))
        items.push(Item { name: "Tool{items.size}" })
      } else {
        items[rng.below(counted)].copies += 1
      }

      chests.push(chest)
    }
  }

  for edit door in doors {
    if rng.chance(0.1) {
      door.need = :any_of([door.need, random_need(edit rng, items, 1)])
    }
  }

  goal = Goal { room: doors.size }
  for _ in 0..rng.below(levels) {
    doors.push(Door { from: 0, to: doors.size + 1, need: random_need(edit rng, items, 2) })
  }

  for i, home in tool_chests {
    if limits == 1 { items[counted + i].only_in = copy tool_chests }
    if limits == 2 and rng.chance(0.3) {
      items[counted + i].only_in = [home, rng.below(chests.size)]
    }
  }

  rooms = List.filled_by(doors.size + 1, i => "Room{i}")
  World { items, rooms, chests, doors, start: 0, goal }
}
