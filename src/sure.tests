// The proof only says that the rooms which are found are sure. These show that all of those are
// found.
import random
import ./model
import ./parse { parse }
import ./samples
import ./shuffle { Shuffler }

fn contents_for(world: World, seed: u64) -> List<ItemId?> {
  shuffler = Shuffler(world)
  shuffler.shuffle(seed, 500).placement.contents
}

// Says of each room whether it's sure.
fn verdicts(world: World, contents: [ItemId?]) -> List<Bool> {
  rooms = List<RoomId>.filled_by(world.rooms.size, room => room)
  sure = sure_rooms(world, contents, Set.of(rooms))
  rooms.map(room => sure.has(room))
}

fn missable_rooms(text: Str) -> List<Text> {
  world = parse(text)
  var names = List<Text>()
  for room, is_sure in verdicts(world, contents_for(world, 1)) {
    if not is_sure { names.push(world.rooms[room]) }
  }

  names
}

const vault = """
  key Key only in Hall
  room Hall
    chest Mat
  room Vault
  door Hall to Vault spends Key
  start Hall
  goal Hall

  """

test "a locked room is sure unless its key can be spent on another door" {
  expect missable_rooms(vault).is_empty()
  expect missable_rooms(vault + "room Nook") == ["Nook"]
  expect missable_rooms(vault + "room Nook\ndoor Hall to Nook spends Key") == ["Vault", "Nook"]
  expect missable_rooms(vault + "room Nook\ndoor Hall to Nook spends Key\ndoor Hall to Nook")
    == ["Vault"]
  expect missable_rooms(vault + "room Nook\ndoor Hall to Nook spends Key\noneway Nook to Vault")
    == ["Nook"]
}

test "the sure rooms are just those that the plain player enters in every game" {
  set_time_limit(120s)
  shape = samples.Shape { ..samples.small, rooms: 10 }
  var rng = random.new(each(0..4)), with_choices = 0
  for _ in 0..1000 {
    world = samples.stingy_world(edit rng, shape)
    contents = contents_for(world, rng.next()) catch _ { continue }
    endings = model.endings(world, contents)
    expect verdicts(world, contents)
      == List.filled_by(world.rooms.size, room => endings.all(ending => ending.rooms[room]))
    with_choices += Int(endings.any(ending => ending.rooms != endings[0].rooms))
  }

  expect with_choices > 200
}
