// The proof only says that the rooms which are found are sure. These show that all of those are
// found.
import random
import /tools/worlds/designs
import ../model
import ../parse { parse }
import ../samples
import ../setup { contents_for }

// Says of each room whether it's sure.
fn verdicts(world: World, contents: [ItemId?]) -> List<Bool> {
  rooms = List<RoomId>.filled_by(world.rooms.size, room => room)
  findings = sure_rooms(world, contents, Set.of(rooms), Budget(10_000_000), Budget(1_000_000))
  expect findings.unsettled.is_empty()
  rooms.map(room => findings.sure.has(room))
}

fn missable_rooms(text: Str) -> List<Text> {
  world = parse(text)
  var names = List<Text>()
  for room, is_sure in verdicts(world, contents_for(world, 1, effort: 500)) {
    if not is_sure { names.push(world.rooms[room]) }
  }

  names
}

const vault = """
  key Key only in Hall
  room Hall
    chest Mat
  room Vault
  door Hall to Vault spends Key
  start Hall
  goal Hall

  """

test "a locked room is sure unless its key can be spent on another door" {
  expect missable_rooms(vault).is_empty()
  expect missable_rooms(vault + "room Nook") == ["Nook"]
  expect missable_rooms(vault + "room Nook\ndoor Hall to Nook spends Key") == ["Vault", "Nook"]
  expect missable_rooms(vault + "room Nook\ndoor Hall to Nook spends Key\ndoor Hall to Nook")
    == ["Vault"]
  expect missable_rooms(vault + "room Nook\ndoor Hall to Nook spends Key\noneway Nook to Vault")
    == ["Nook"]
}

// Its keys are all in the hall, so it's finished before any is spent.
fn hall_with(side_rooms: Size, keys: Size) -> Text {
  designs.hub(side_rooms, keys, hall_chests: keys)
    .replace("Key\nstart", "Key only in Hall\nstart")
    .replace("goal Side0", "goal Hall")
}

test "a room with two locks is sure if just one of sixty stays shut" {
  keep = "room Keep\n" + "door Hall to Keep spends Key\n".repeat(2)
  expect missable_rooms(hall_with(58, keys: 59) + keep) == List.filled_by(58, i => "Side{i}")
}

// Only one of its two closets can ever be got to.
const wings = """
  key Gold Key only in Purse
  room Porch
    chest Purse
  room East
  room West
  room East Closet
  room West Closet
  door Hall to Porch
  door Hall to East spends Gold Key
  door Hall to West spends Gold Key
  door East to East Closet spends Key
  door West to West Closet spends Key

  """

test "sixty rooms are sure if another kind of key leaves too few locks to waste theirs on" {
  expect missable_rooms(hall_with(60, keys: 61) + wings)
    == ["East", "West", "East Closet", "West Closet"]
}

test "a room that there's no time to search for is unsettled, and isn't sure" {
  world = parse(hall_with(1, keys: 2) + wings)
  (hall, side_room, east) = (0, 1, 3)
  findings = sure_rooms(
    world,
    contents_for(world, 1, effort: 500),
    Set<RoomId>.of([hall, side_room, east]),
    for_detours: Budget(10_000),
    for_searches: Budget(each(0, 20, 40)),
  )
  expect findings.unsettled.keys() == [side_room]
  expect findings.sure.has(hall) and not findings.sure.has(side_room)
}

test "with no time at all, a room is still sure if it's next to one that is, and none is ruled out" {
  world = parse(vault + wings.replace("spends Key", ""))
  (vault_room, east) = (1, 3)
  findings = sure_rooms(
    world,
    contents_for(world, 1, effort: 500),
    Set<RoomId>.of([vault_room, east]),
    Budget(0),
    Budget(0),
  )
  expect findings.sure.has(vault_room) and findings.unsettled.keys() == [east]
}

test "each of hundreds of side rooms can be missed, by a player who's one key short" {
  expect missable_rooms(hall_with(400, keys: 399)) == List.filled_by(400, i => "Side{i}")
}

test "choices in separate dungeons add up, and don't multiply" {
  var text = "room Road\nstart Road\ngoal Road\n", expected = List<Text>()
  for i in 0..40 {
    var dungeon = "key 2 Key only in Hall\nroom Hall\nchest Mat\nchest Urn\nroom Vault\n{wings}"
    dungeon.add("door Road to Hall\ndoor Hall to Vault spends Key\n")
    for name in ["Key", "Hall", "Mat", "Urn", "Vault", "Porch", "Purse", "East", "West"] {
      dungeon = dungeon.replace(name, "{name}{i}")
    }

    text.add(dungeon)
    expected.append(["East{i}", "West{i}", "East{i} Closet", "West{i} Closet"])
  }

  expect missable_rooms(text) == expected
}

test "the sure rooms are just those that the plain player enters in every game" {
  set_time_limit(120s)
  shape = samples.Shape { ..samples.small, rooms: 10 }
  var rng = random.new(each(0..4)), with_choices = 0
  for _ in 0..1000 {
    world = samples.stingy_world(edit rng, shape)
    contents = contents_for(world, rng.next(), effort: 500) catch _ { continue }
    endings = model.endings(world, contents)
    expect verdicts(world, contents)
      == List.filled_by(world.rooms.size, room => endings.all(ending => ending.rooms[room]))
    with_choices += Int(endings.any(ending => ending.rooms != endings[0].rooms))
  }

  expect with_choices > 200
}
