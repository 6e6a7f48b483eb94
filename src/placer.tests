import ./bits { Wide }
import ./layout { Layout }
import ./model
import ./outfit { equipped }
import ./parse { parse }
import ./samples

// Fills a world in a random order. Each of its locks opens for a player who has found one key.
fn filled(world: World, edit rng: Rng) -> List<ItemId?> {
  chart = Chart<Wide, Wide>(Layout(world))
  (with_every_item, allowed) = (equipped(chart), allowed_chests(world, chart.no_spots()))
  var placer = Placer(chart, with_every_item, allowed)
  var placement = Placement(world), order = List<ItemId>()
  _ = placer.set_prices(List.filled(chart.layout.locks.size, 1))
  for id, item in world.items { order.grow_by(item.copies, id) }
  rng.shuffle(edit order)
  var meter = Meter(1_000_000)
  placer.fill(edit placement, order, edit rng, 100_000, edit meter)
  expect placement.unplaced.all(copies => copies == 0)
  placement.contents
}

test "the masks of allowed chests follow the world's rule" (seed: u64) {
  var rng = random.new(seed)
  world = samples.random_world(edit rng, samples.large)
  for item, chests in allowed_chests(world, Wide.empty(world.chests.size)) {
    for chest in 0..world.chests.size { expect chests.has(chest) == world.allows(item, chest) }
  }
}

test "every item that's placed can be collected with empty hands" {
  var rng = random.new(2), successes = 0
  for round in 0..300 {
    world =
      samples.random_world(edit rng, if round % 10 == 0 { samples.large } else { samples.small })
    contents = filled(world, edit rng) catch DeadEnd(_) { continue }
    progress = model.wander(world, contents, List.filled(world.items.size, 0), (door, found) => {
      world.doors[door].key is some(key) and found[key] >= 1
    })

    expect progress.found == world.every_item()
    successes += 1
  }

  expect successes > 200
}

test "items are moved aside until a corridor has its only solution" {
  var rng = random.new(each(0..5))
  expect filled(parse(samples.corridor(30)), edit rng) == List<ItemId?>.filled_by(30, i => i)
}

test "items are moved aside until each is in a chest that it's allowed" {
  var text = "room Hall\nstart Hall\ngoal Hall\nitem Gem0 only in Box0\nchest Box0\n"
  for i in 1..100 {
    text.add("item Gem{i} only in Box{i - 1}, Box{i}\nchest Box{i}\n")
  }

  var rng = random.new(each(0..5))
  expect filled(parse(text), edit rng) == List<ItemId?>.filled_by(100, i => i)
}

test "three items for the same two chests are a dead end" {
  world = parse("item 3 Gem only in A, B\nroom R\nchest A\nchest B\nchest C\nstart R\ngoal R")
  var rng = random.new(0)
  expect filled(world, edit rng) fails DeadEnd { item: 0 }
}

test "each chest that an item can use is about as likely" {
  var text = "item Rod\nroom R\nstart R\ngoal R\nchest Behind needs Rod\n"
  for i in 0..4 { text.add("chest Box{i}\n") }
  world = parse(text)
  var rng = random.new(3), counts = [0; 5]
  for _ in 0..2000 { counts[try filled(world, edit rng).find(0)] += 1 }
  expect counts[0] == 0 and counts[1..].all(count => 420 < count < 580)
}
