import random { Rng }
import ./bits { Bits64, Bits128, Bits512, Wide }
import ./layout { Layout }
import ./model
import ./parse { parse }
import ./samples { Terrain }
import ./world { Chest, Door, Goal, Item, World }

fn expect_like_the_model<D: Bits, C: Bits>(world: World, edit rng: Rng) {
  chart = Chart<D, C>(Layout(world))
  layout = chart.layout
  var reach = Reach(chart)

  // Reusing the Reach shows that one test leaves nothing behind for the next.
  for _ in 0..3 {
    reach.set_to(Reach(chart))
    contents = samples.random_contents(edit rng, world)
    var loot = Loot<C>(layout)
    for chest, held in contents {
      if held is some(item) and rng.chance(0.5) { loot.put(item, chest) }
    }

    // The model prices a free lock at 0, and a sealed one not at all.
    prices: List<Size> = layout.locks.map(lock => rng.between(1, layout.copies(lock.key) + 1))
    tolls = Tolls<D>(layout, prices)
    var by_door = Map<Int, Size>(), free = chart.no_gates(), sealed = chart.no_gates()
    for lock, price in prices {
      if rng.chance(0.2) { free.add(lock) }
      if rng.chance(0.2) { sealed.add(lock) }
      if sealed.has(lock) { continue }
      by_door[layout.gates[lock].door] = if free.has(lock) { 0 } else { price }
    }

    reach.pay_for(free)
    reach.seal(sealed)

    // Some of the other items are handed over, between one spread and the next.
    var in_hand = List<Size>.filled(world.items.size, 0), left = copy contents
    for chest, held in contents {
      if held is some(item) and not loot.spots.has(chest) {
        left[chest] = none
        if rng.chance(0.3) { continue }
        reach.give(chart, tolls, item)
        in_hand[item] += 1
        if rng.chance(0.3) { reach.spread(chart, tolls, loot) }
      }
    }

    reach.spread(chart, tolls, loot)
    expected = model.wander(world, left, in_hand, (door, found) => {
      by_door.get(door) is some(price)
        and world.doors[door].key is some(key)
        and found[key] >= price
    })

    expect List.filled_by(world.chests.size, chest => reach.spots().has(chest)) == expected.chests
    expect layout.area_of.map(area => reach.areas.has(area)) == expected.rooms
    expect List.filled_by(world.items.size, item => reach.found(chart, item)) == expected.found
    expect reach.spots().has(layout.goal) == expected.is_at_goal(world)
  }
}

test "a spread reaches what the plain player does, with each kind of set" (seed: u64) {
  var rng = random.new(seed)
  terrain = each(Terrain.all)
  small = terrain.world(edit rng, samples.small)
  expect_like_the_model<Bits64, Bits128>(small, edit rng)
  expect_like_the_model<Wide, Wide>(small, edit rng)

  // With its extra doors, a large steep world may not fit in the narrower set.
  large = terrain.world(edit rng, samples.large)
  if terrain is :flat { expect_like_the_model<Bits128, Bits512>(large, edit rng) }
  expect_like_the_model<Bits512, Bits512>(large, edit rng)
  expect_like_the_model<Wide, Wide>(large, edit rng)
}

// One need guards a door, a chest and the goal, and is tried with every number of copies of each
// item.
fn expect_masks_to_agree<D: Bits, C: Bits>(edit rng: Rng) {
  items = List.filled_by(4, i => Item { name: "Tool{i}", copies: 2 })
  need = samples.random_need(edit rng, items, 4)
  chart = Chart<D, C>(Layout(World {
    items,
    rooms: ["Hall", "Vault"],
    chests: [Chest { name: "Urn", room: 0, need }],
    doors: [Door { from: 0, to: 1, need }],
    start: 0,
    goal: Goal { room: 0, need },
  }))

  (tolls, helpers) = (Tolls.shut<D>(chart.layout), Loot<C>(chart.layout))
  for digits in 0..81 {
    in_hand = List<Size>.filled_by(4, item => digits / 3.pow(item) % 3)
    var reach = Reach(chart)
    for item, copies in in_hand {
      for _ in 0..copies { reach.give(chart, tolls, item) }
    }

    reach.spread(chart, tolls, helpers)
    is_met = model.meets(need, in_hand)
    expect reach.areas.has(chart.layout.area_of[1]) == is_met
    expect reach.spots().has(0) == is_met and reach.spots().has(chart.layout.goal) == is_met
  }
}

test "the masks agree with a deeply nested need, whatever is in hand" (seed: u64) {
  var rng = random.new(seed)
  expect_masks_to_agree<Bits128, Bits512>(edit rng)
  expect_masks_to_agree<Wide, Wide>(edit rng)
}

test "a player goes on through a lock that's opened by hand" {
  world = parse("""
    key K
    room A
    room B
    room C
    door A to B spends K
    door B to C spends K
    start A
    goal C
    """)
  chart = Chart<Wide, Wide>(Layout(world))
  var reach = Reach(chart)
  reach.roam(chart)
  expect reach.facing().members() == [0]
  reach.open(chart, 0)
  expect reach.facing().members() == [1] and not reach.spots().has(chart.layout.goal)
  reach.open(chart, 1)
  expect reach.spots().has(chart.layout.goal)
}
