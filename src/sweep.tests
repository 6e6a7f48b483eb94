import random
import ./logic { compile }
import ./model
import ./parse { parse }
import ./samples

test "a sweep reaches what the plain player does" (seed: u64, is_large: Bool) {
  var rng = random.new(seed)
  world = samples.random_world(edit rng, if is_large { samples.large } else { samples.small })
  logic = compile(world)
  var sweep = Sweep(logic)

  // Reusing the sweep shows that one run leaves nothing behind for the next.
  for _ in 0..3 {
    contents = samples.random_contents(edit rng, world)
    in_hand: List<Size> = world.items.map(item => rng.between(0, item.copies))
    var prices = Map<Int, Size>()
    for id, lock in logic.locks {
      if rng.chance(0.8) {
        prices[lock.door] = rng.between(0, logic.tallies[lock.key].size)
      }

      sweep.set_price(id, prices.get(lock.door))
    }

    sweep.run(in_hand, contents)
    expected = model.wander(world, contents, in_hand, (door, found) => {
      prices.get(door) is some(price) and world.doors[door].key is some(key) and found[key] >= price
    })

    expect List.filled_by(world.chests.size, chest => sweep.reached.has(chest)) == expected.chests
    expect logic.area_of.map(area => sweep.reached.has(area)) == expected.rooms
    expect sweep.found == expected.found
    expect sweep.has_reached_goal() == expected.is_at_goal(world)
  }
}

test "a sweep goes on through a lock that's opened by hand" {
  logic = compile(parse("key K\nroom A\nroom B\nstart A\ngoal B\ndoor A to B spends K"))
  var sweep = Sweep(logic)
  sweep.run([1], [])
  expect not sweep.has_reached_goal()
  sweep.unlock(0)
  sweep.spread([])
  expect sweep.has_reached_goal()
}
