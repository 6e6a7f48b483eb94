import random
import /tools/worlds/designs
import ./model
import ./parse { parse }
import ./plain
import ./samples { Terrain }
import ./setup { contents_for }
import ./world { Chest, Item, ItemId }

const fork = """
  room Hall
    chest Near
  room Closet
    chest Shelf
  room Throne
    chest Cushion
  door Hall to Closet spends Key
  door Hall to Throne spends Key
  start Hall
  goal Throne

  """

type Ending = refused(Flaw) | gave_up(GaveUp) | shuffled(List<ItemId?>, tests: Int)

fn plain_endings(world: World, seeds: [u64], effort: Int, least_limit: Size) -> List<Ending> {
  var search = plain.Search(world) catch flaw { return [:refused(flaw)] }
  seeds.map(seed => {
    shuffled = search.shuffle(seed, effort, least_limit) catch outcome {
      return Ending.gave_up(outcome)
    }

    Ending.shuffled(shuffled.contents, shuffled.tests)
  })
}

// One search does all the seeds, as in a survey.
fn endings<D: Bits, C: Bits>(
  world: World,
  seeds: [u64],
  effort: Int,
  least_limit: Size,
) -> List<Ending> {
  _ = Shuffler(world) catch flaw { return [:refused(flaw)] }
  plan = Plan<D, C>(world, Layout(world))
  var search = Search(plan)
  seeds.map(seed => {
    shuffled = search.shuffle(seed, effort, least_limit, plain.work_before_pioneer) catch outcome {
      return Ending.gave_up(outcome)
    }

    Ending.shuffled(shuffled.placement.contents, shuffled.tests)
  })
}

// Tries each kind of set that has room for the world.
fn expect_plain_endings(world: World, seeds: [u64], effort: Int, least_limit: Size = 20_000) {
  expected = plain_endings(world, seeds, effort, least_limit)
  expect endings<Wide, Wide>(world, seeds, effort, least_limit) == expected
  shuffler = Shuffler(world) catch _ { return }
  if shuffler is :huge(_) { return }
  expect endings<Bits512, Bits1536>(world, seeds, effort, least_limit) == expected
  if shuffler is :large(_) { return }
  expect endings<Bits128, Bits512>(world, seeds, effort, least_limit) == expected
  if shuffler is :medium(_) { return }
  expect endings<Bits64, Bits64>(world, seeds, effort, least_limit) == expected
}

// ---- Only safe games are given

test "no game in an accepted world is stranded, and each item is in a chest that allows it" {
  var rng = random.new(4), accepted = 0
  for _ in 0..2000 {
    world = samples.random_world(edit rng, samples.small)
    contents = contents_for(world, rng.next(), effort: 500) catch _ { continue }
    model.expect_good(world, contents)
    accepted += 1
  }

  expect accepted > 800
}

test "no game on the island is stranded" {
  world = parse(samples.island)
  model.expect_good(world, contents_for(world, u64(each(0..100))))
}

test "a spare key makes a fork safe, in just one way" {
  world = parse(fork + "key 3 Key")
  expect contents_for(world, u64(each(0..5))) == [0, 0, 0]
}

test "chests that a game can miss are left empty" {
  world = parse(
    fork.replace("goal Throne", "goal Hall")
      + "key Key\nitem Gem\nroom Yard\nchest Pot"
      + "\ndoor Hall to Yard"
  )
  expect contents_for(world, u64(each(0..20)))[1..3] == [none, none]
}

test "a world with nothing in it is already finished" {
  expect contents_for(parse("room A\nstart A\ngoal A"), 0).is_empty()
}

// ---- Refusals

test "a world that can't work is refused before any search" {
  expect Shuffler(parse(fork + "key 4 Key")) fails :too_few_chests(4, 3)
  expect Shuffler(parse(fork + "key Key only in Shelf")) fails :no_place_for(0)
  expect Shuffler(parse("room A\nroom B\nstart A\ngoal B")) fails :goal_out_of_reach
}

test "a world in which a key can always be wasted is refused, with the game that wastes it" {
  expect contents_for(parse(fork + "key Key"), 0) fails GaveUp { setback: :stranded([0], [1]), .. }
}

test "a tiny world is refused only if it has no good placement" {
  terrain = each(Terrain.all)
  tiny = samples.Shape { tools: 2, key_kinds: 2, rooms: 4, loops: 1, spare_chests: 1 }
  var rng = random.new(5), refused = 0
  for _ in 0..1000 {
    world = terrain.world(edit rng, tiny)
    if world.chests.size > 7 { continue }
    _ = contents_for(world, rng.next()) catch _ {
      var contents = List<ItemId?>.filled(world.chests.size, none), copies = List<ItemId>()
      for id, item in world.items { copies.grow_by(item.copies, id) }
      expect not model.has_good_placement(world, edit contents, copies)
      refused += 1
      continue
    }
  }

  expect refused > 100
}

// ---- Hard worlds get a game

test "a long corridor with one solution is solved" {
  expect contents_for(parse(samples.corridor(300)), 0) == List<ItemId?>.filled_by(300, i => i)
}

test "a world that just fills a kind of set is solved, and so is one a room longer" {
  length = each(63, 64, 127, 128, 511, 512)
  expected = List<ItemId?>.filled_by(length, i => i)
  expect contents_for(parse(samples.corridor(length)), 0, effort: 10_000) == expected
}

test "forty dungeons that each need a choice are solved together" {
  contents = contents_for(parse(samples.abbeys(40)), u64(each(0..3)), effort: 100_000)
  for i in 0..40 { expect contents[4 * i..4 * i + 3].all(held => held == 2 * i) }
}

// Each gem is found before or after the player has been in the side room, but all games end there.
test "a dungeon that has been begun is finished, so that its games don't multiply" {
  var text = "room Road\nstart Road\ngoal Road\n"
  for i in 0..30 {
    text.add("key 2 Key{i} only in Hall{i}\nitem Gem{i} only in Vault{i}\nroom Side{i}\n")
    text.add("room Hall{i}\nchest Pot{i}\nchest Urn{i}\nroom Vault{i}\nchest Safe{i}\n")
    text.add("door Road to Hall{i}\n")
    for way in ["Hall{i} to Vault{i}", "Hall{i} to Side{i}", "Side{i} to Vault{i}"] {
      text.add("door {way} spends Key{i}\n")
    }
  }

  expect contents_for(parse(text), u64(each(0..3))) succeeds
}

test "hundreds of locks of one kind don't take a repair each" {
  contents = contents_for(parse(designs.hub(300, keys: 300, hall_chests: 300)), 1, effort: 20_000)
  expect contents[..300].all(held => held == 0)
}

test "a world is accepted after all 4,096 sets of its doors are explored" {
  world = parse(designs.hub(12, keys: 13, hall_chests: 1))
  expect contents_for(world, 1, effort: 30_000).all(held => held == 0)
  expect contents_for(world, 1, effort: 2000) fails GaveUp { setback: :too_many_games, .. }
}

test "optional caves get a game from a few tests each, in any order of the lines" (seed: u64) {
  var rng = random.new(seed)
  count = rng.between(1, 24)
  world = parse(samples.optional_caves(edit rng, count, has_tunnels: false))
  expect contents_for(world, seed, effort: 1000 * count) succeeds
}

// The referee approves each game.
test "up to twelve dungeons that are each safe with their tools in their vaults are shuffled" {
  set_time_limit(120s)
  var rng = random.new(each(0..4))
  for count in 3..=12 {
    world = parse(samples.wasteful_dungeons(edit rng, count))
    expect contents_for(world, rng.next(), effort: 1_000_000) succeeds
  }
}

test "dungeons with balconies get every safe game, and none more than twice its share" {
  set_time_limit(120s)
  world = parse(designs.balconies(6, has_second_key: false, spare_chests: 1))
  shuffler = Shuffler(world)
  var times = Map<List<ItemId?>, Int>()
  for seed in 0..2000 {
    times.increment(shuffler.shuffle(u64(seed), 1_000_000).placement.contents)
  }

  // Either a box is empty, or one of the vaults is and its tool is in any of the boxes.
  expect times.size == 6 + 6 * 6 and times.all((_, count) => count < 100)
}

// Each balcony's tool can't be in the vault, but can be in a chest that needs a lamp.
fn dark_dungeons(count: Size, tool_places: Str) -> World {
  var text = designs.balconies(count, has_second_key: false)
  for i in 1..=count {
    places = tool_places.replace("@", "{i}")
    text = text.replace("item Tool{i}\n", "item Tool{i} only in {places}\nitem Lamp{i}\n")
    text = text.replace("chest Box{i}\n", "chest Box{i}\nchest Nook{i} needs Lamp{i}\n")
  }

  parse(text)
}

test "a tool that can't be in the vault is delayed by way of another that can" {
  set_time_limit(120s)
  (tool_places, seed) = (each("Nook@", "Box@, Nook@"), u64(each(1..=3)))
  world = dark_dungeons(12, tool_places)
  for chest, held in contents_for(world, seed, effort: 1_000_000) {
    (box, item) = (world.chests[chest].name, world.items[try held].name)
    if box.starts_with("Prize") { expect item == box.replace("Prize", "Lamp") }
  }

  expect_plain_endings(dark_dungeons(3, tool_places), [seed], 5000)
}

// To save time, this calls the pioneer early. test/castle.sh waits for it.
test "of 120 keyless worlds that were built round a placement, at most one is refused" {
  set_time_limit(300s)
  var refused = 0
  for seed in 0..4 {
    var rng = random.new(seed)
    for levels in 1..=30 {
      world = samples.planted_world(edit rng, levels)
      match endings<Bits128, Bits512>(world, [rng.next()], effort: 900_000, least_limit: 0) {
        [:shuffled(contents, _)] => model.expect_good(world, contents)
        else => refused += 1
      }
    }
  }

  expect refused <= 1
}

// ---- Effort

test "more effort doesn't change a seed's game" (seed: u64) {
  var rng = random.new(seed)
  world = samples.random_world(edit rng, samples.small)
  contents = contents_for(world, seed, effort: rng.between(1, 500)) catch _ { return }
  expect contents_for(world, seed, effort: Int.max_value()) == contents
}

test "more effort doesn't change a game that was mended" (seed: u64) {
  var rng = random.new(seed)
  world = parse(samples.wasteful_dungeons(edit rng, rng.between(3, 5)))
  shuffler = Shuffler(world)
  shuffled = shuffler.shuffle(seed, Int.max_value())

  // It's the efforts that are only just enough that cut its patience short.
  for effort in [shuffled.tests, shuffled.tests - rng.below(300), rng.below(shuffled.tests)] {
    hurried = shuffler.shuffle(seed, max(effort, 1)) catch _ {
      expect effort < shuffled.tests
      continue
    }

    expect hurried.placement.contents == shuffled.placement.contents
  }
}

test "more effort doesn't change a game that the pioneer placed" (seed: u64) {
  set_time_limit(120s)
  var rng = random.new(seed)
  world = samples.planted_world(edit rng, 10)
  hurried = endings<Wide, Wide>(world, [seed], rng.between(1, 2000), least_limit: 0)
  if hurried is [:shuffled(..)] {
    expect endings<Wide, Wide>(world, [seed], Int.max_value(), least_limit: 0) == hurried
  }
}

test "a seed that may be cut off gets its usual game or none" (seed: u64) {
  var rng = random.new(seed)
  world = samples.random_world(edit rng, samples.small)
  hurried = endings<Wide, Wide>(world, [seed], rng.between(1, 30), least_limit: 0)
  if hurried is [:shuffled(..)] {
    expect endings<Wide, Wide>(world, [seed], Int.max_value(), least_limit: 0) == hurried
  }
}

test "a tower of 500 floors is refused within twice the effort" {
  world = parse(designs.tower(500))
  expect contents_for(world, 1, effort: 10_000) fails GaveUp { tests: 10_000..=20_000, .. }
}

// ---- The search ends as the plain one does

test "small worlds end as they do in the plain search, after as many tests" {
  var rng = random.new(each(0..4))
  for _ in 0..250 {
    world = samples.random_world(edit rng, samples.small)
    expect_plain_endings(world, [rng.next(), rng.next()], rng.between(1, 300))
  }
}

test "large worlds end as they do in the plain search" (seed: u64) {
  var rng = random.new(seed)
  expect_plain_endings(samples.random_world(edit rng, samples.large), [seed], 300)
}

test "games with dungeons end as they do in the plain search" (seed: u64, is_roaming: Bool) {
  var rng = random.new(seed)
  world = samples.random_game(edit rng, rng.between(1, 5), rng.between(4, 16), is_roaming)
  expect_plain_endings(world, [seed], 1000)
}

test "worlds with one-way doors end as they do in the plain search" {
  var rng = random.new(each(0..2))
  for round in 0..250 {
    world = if round % 25 == 0 {
      Terrain.steep.game(edit rng, rng.between(1, 5), rng.between(4, 16), rng.chance(0.5))
    } else {
      Terrain.steep.world(edit rng, samples.small)
    }

    expect_plain_endings(world, [rng.next(), rng.next()], rng.between(1, 300))
  }
}

test "a full-sized game ends as it does in the plain search" {
  var rng = random.new(1)
  expect_plain_endings(samples.random_game(edit rng, 12, 20, each(false, true)), [1, 2], 10_000)
}

test "the island and the awkward worlds end as they do in the plain search" {
  text = each(samples.island, samples.corridor(20), samples.abbeys(5), designs.hub(9, 10, 1))
  expect_plain_endings(parse(text), List.filled_by(10, seed => u64(seed)), 2000)
}

test "optional caves end as they do in the plain search" (seed: u64, has_tunnels: Bool) {
  var rng = random.new(seed)
  world = parse(samples.optional_caves(edit rng, rng.between(1, 4), has_tunnels))
  expect_plain_endings(world, [seed], 500)
}

test "dungeons that have to be mended end as they do in the plain search" {
  set_time_limit(120s)
  var rng = random.new(each(0..4))
  for _ in 0..10 {
    world = parse(samples.wasteful_dungeons(edit rng, rng.between(2, 4)))
    expect_plain_endings(world, [rng.next(), rng.next()], rng.between(1000, 6000))
  }
}

test "worlds built round a placement end as they do in the plain search, with or without locks" {
  set_time_limit(120s)
  var rng = random.new(each(0..4))
  for _ in 0..6 {
    var world = samples.planted_world(edit rng, rng.between(6, 10))
    if rng.chance(0.5) {
      for edit door in world.doors[1..4] { door.key = world.items.size }
      world.items.push(Item { name: "Key", copies: 3, is_key: true })
      world.chests.grow_by(rng.between(3, 4), Chest { name: "Peg", room: rng.below(3) })
    }

    expect_plain_endings(world, [rng.next()], 6000)
  }
}

test "a world with many chests spends its effort between tests, as in the plain search" {
  var text = "room Cell\nchest Bunk\nroom Vault\nroom Hall\nstart Hall\ngoal Vault\n"
  for i in 0..700 { text.add("chest Box{i}\n") }

  // In the first, every try fails at once. In the second, the last Coin keeps moving the others.
  mistake = each(
    "key Key\ndoor Hall to Cell spends Key\ndoor Cell to Vault spends Key",
    "item 700 Coin\nitem Gem\ndoor Hall to Vault",
  )
  world = parse(text + mistake)
  expect_plain_endings(world, [1, 2], 2000)
  expect endings<Wide, Wide>(world, [1], 2000, 20_000) is [:gave_up(outcome)]
    and outcome.tests < 2000
}

test "a search that's cut off ends as the plain one does, and can go on to another seed" {
  set_time_limit(120s)
  var rng = random.new(each(0..2))
  for _ in 0..100 {
    world = samples.random_world(edit rng, samples.small)
    expect_plain_endings(world, [rng.next(), rng.next()], rng.between(1, 20), least_limit: 0)
  }

  expect_plain_endings(parse(designs.tower(12)), [1, 2], rng.between(1, 600), least_limit: 0)
}
