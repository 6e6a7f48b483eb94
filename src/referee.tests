// The proof only says that what the referee approves is safe. These show that it approves all that
// is.
import random
import /tools/worlds/designs
import ./model
import ./parse { parse }
import ./samples { Terrain }
import ./shuffle { Shuffler }

fn is_approved(world: World, contents: [ItemId?]) -> Bool {
  approves(world, contents, List.filled(world.doors.count(door => door.key is not none), 1))
}

test "a key can be spent on the wrong door, or wasted on one between two open rooms" {
  world = parse(samples.two_doors)
  expect is_approved(world, [0, 0, none, none])
  expect not is_approved(world, [0, none, 0, none])

  with_way_round = parse(samples.two_doors + "\ndoor Hall to Closet")
  expect is_approved(with_way_round, [0, none, 0, none])
  expect not is_approved(with_way_round, [0, none, none, 0])
}

test "locks aren't a choice once there are keys for all that they could lose a key to" {
  world =
    parse(designs.hub(60, keys: 61, hall_chests: 60) + "room End\ndoor Side0 to End spends Key")
  expect is_approved(world, List<ItemId?>.filled_by(120, chest => if chest < 61 {
    0
  } else {
    none
  }))
}

test "choices in separate dungeons add up, and don't multiply" {
  world = parse(samples.abbeys(40))
  var contents = List<ItemId?>()
  for i in 0..40 { contents.extend([2 * i, 2 * i, 2 * i, 2 * i + 1]) }
  expect is_approved(world, contents)

  // The last belfry now holds its own key.
  contents.swap(158, 159)
  expect not is_approved(world, contents)
}

test "the referee approves just the placements in which the plain player finishes every game" {
  (terrain, seed) = each((Terrain.flat, 8), (Terrain.steep, 11))
  var rng = random.new(seed), approved = 0
  for _ in 0..3000 {
    world = terrain.world(edit rng, samples.small)
    for _ in 0..5 {
      contents = samples.random_contents(edit rng, world)
      verdict = approves(world, contents, samples.random_prices(edit rng, world))
      expect verdict == model.always_finishes(world, contents)
      approved += Int(verdict)
    }
  }

  expect 1000 < approved < 14_000
}

test "a key can be wasted on a one-way lock, but only from its first room" {
  var world = parse(samples.two_doors)
  world.doors[0].is_one_way = true
  expect not is_approved(world, [0, none, none, 0])

  (world.doors[0].from, world.doors[0].to) = (world.doors[0].to, world.doors[0].from)
  expect is_approved(world, [0, none, none, 0])
  expect not is_approved(world, [0, none, 0, none])
}

// Counts the positions in which the referee has a choice to make.
fn positions_tried(world: World, contents: [ItemId?], prices: [Size]) -> Int {
  atlas = Atlas(world)
  fences = Fences(world, atlas)
  inquiry.positions_tried(Winning(world, prices), Case { world, contents, atlas, fences })
}

// The referee has no limit of its own, so this is what keeps `--effort` meaningful.
test "the referee has no more positions to try than the search had tests" {
  var rng = random.new(9), with_choices = 0
  for round in 0..200 {
    world = if round % 2 == 0 {
      samples.random_world(edit rng, samples.middling)
    } else {
      samples.random_game(edit rng, rng.between(2, 12), rng.between(6, 20), rng.chance(0.5))
    }

    shuffler = Shuffler(world) catch _ { continue }
    shuffled = shuffler.shuffle(rng.next(), 5000) catch _ { continue }
    positions = positions_tried(world, shuffled.placement.contents, shuffled.prices)
    expect positions <= shuffled.tests
    with_choices += Int(positions > 0)
  }

  expect with_choices > 50
}

test "in optional caves, the referee has no more positions to try than the search had tests" {
  set_time_limit(120s)
  var rng = random.new(each(0..2)), accepted = 0
  for _ in 0..200 {
    world = parse(samples.optional_caves(edit rng, rng.between(2, 6), has_tunnels: rng.chance(0.5)))
    shuffler = Shuffler(world)
    shuffled = shuffler.shuffle(rng.next(), 2000) catch _ { continue }
    expect positions_tried(world, shuffled.placement.contents, shuffled.prices) <= shuffled.tests
    accepted += 1
  }

  expect accepted > 100
}

test "the referee doesn't go through caves whose shortcuts made the explorer pass them by" {
  world = parse(samples.caves(5, has_shortcuts: true))
  shuffler = Shuffler(world)
  shuffled = shuffler.shuffle(1, 100)
  expect positions_tried(world, shuffled.placement.contents, shuffled.prices) == 1
}
