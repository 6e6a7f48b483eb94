import random
import ./model
import ./parse { parse }
import ./placement { Placement }
import ./samples
import ./shuffle { Shuffler }
import ./spoiler { spoiler }
import ./tour { Step }

// Each wave is replayed with the earlier waves' items in hand, and nothing left in the chests.
fn expect_followable(world: World, tour: Tour) {
  var in_hand = List<Size>.filled(world.items.size, 0), unlocked = List<Int>(), wins = 0
  nothing = List<Size?>.filled(world.chests.size, none)
  for wave in tour.steps.chunks_by(step => step.wave) {
    for step in wave {
      if step.move is :cross(door, _, some(key)) {
        unlocked.push(door)
        expect unlocked.count(other => world.doors[other].key == key) <= in_hand[key]
      }
    }

    progress = model.wander(world, nothing, in_hand, (door, _) => unlocked.has(door))
    for step in wave {
      match step.move {
        :cross(_, into, _) => expect progress.rooms[into]
        :loot(chest, item) => {
          expect progress.chests[chest] and tour.contents[chest] == item
          in_hand[item] += 1
        }
        :win => {
          expect progress.is_at_goal(world)
          wins += 1
        }
      }
    }
  }

  expect wins == 1 and in_hand == world.items.map(item => item.copies)
}

test "a guide can be followed to the goal and every item" {
  var rng = random.new(6), accepted = 0
  for round in 0..1000 {
    shape = if round % 10 == 0 { samples.large } else { samples.small }
    world = samples.random_world(edit rng, shape)
    shuffler = Shuffler(world) catch _ { continue }
    shuffled = shuffler.shuffle(rng.next(), 1000) catch _ { continue }
    expect_followable(world, guide(Atlas(world), world, shuffled.placement.contents))
    accepted += 1
  }

  expect accepted > 400
}

test "a guide spends no key on a room that has another way in" {
  world = parse("""
    key Key
    item Rope
    room Yard
      chest Cart
      chest Well
    room Tower
    door Yard to Tower spends Key
    door Yard to Tower needs Rope
    start Yard
    goal Tower
    """)
  var placement = Placement(world)
  placement.put(0, 0)
  placement.put(1, 1)
  expect guide(Atlas(world), world, placement.contents).steps == [
    Step { wave: 1, move: :loot(0, 0) },
    Step { wave: 1, move: :loot(1, 1) },
    Step { wave: 2, move: :cross(1, 1, none) },
    Step { wave: 2, move: :win },
  ]
}

test "a guide goes round to the top of a one-way door, and marks each step through one" {
  var world = parse("""
    key Key
    room Yard
      chest Cart
    room Tower
    room Stair
    door Tower to Yard
    door Yard to Stair spends Key
    door Stair to Tower
    start Yard
    goal Tower
    """)
  for edit door in world.doors { door.is_one_way = true }
  var placement = Placement(world)
  placement.put(0, 0)
  expect spoiler(1, guide(Atlas(world), world, placement.contents)).lines().last_items(4) == [
    "  Wave 2",
    "    Spend Key to go from Yard to Stair (one way)",
    "    Go from Stair to Tower (one way)",
    "    You can now win in Tower",
  ]
}
