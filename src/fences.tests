import random
import ./bits { Bits, Wide }
import ./outfit { equipped }
import ./parse { parse }
import ./samples { Terrain }
import ./setup { Charted }

// The fences are proved to be safe, so this vouches for the search's prices too. And a referee with
// higher ones could take far longer than the explorer did.
test "the fences' prices are the search's safe prices" (seed: u64) {
  var rng = random.new(seed)
  var world = samples.random_world(edit rng, each(samples.small, samples.large))
  world.start = rng.below(world.rooms.size)
  Charted { chart, safe_prices, .. } = Charted<Wide, Wide>(world)
  fences = Fences(world, Atlas(world))
  expect chart.locks.members().map(lock => fences.prices[chart.layout.gates[lock].door])
    == safe_prices
}

// A lock that can never be reached has no price that matters.
test "with one-way doors, each lock that can be reached has the search's safe price" (seed: u64) {
  var rng = random.new(seed)
  world = Terrain.steep.world(edit rng, each(samples.small, samples.large))
  Charted { chart, safe_prices, .. } = Charted<Wide, Wide>(world)
  fences = Fences(world, Atlas(world))
  var everywhere = equipped(chart)
  everywhere.pay_for(chart.locks)
  everywhere.roam(chart)
  for lock in everywhere.opened.within(chart.locks).members() {
    expect fences.prices[chart.layout.gates[lock].door] == safe_prices[lock]
  }
}

test "a lock that can never be reached adds nothing to a price" {
  world = parse(samples.two_doors + "\nroom Isle\nroom Cave\ndoor Isle to Cave spends Key")
  expect Fences(world, Atlas(world)).prices[..2] == [2, 2]
}

test "a one-way door leaves behind a lock just the rooms that it doesn't lead to" {
  var world = parse("""
    key 3 Key
    room Hall
    room Stair
    room Loft
    room Cellar
    room Vault
    room Safe
    door Hall to Stair spends Key
    door Stair to Loft spends Key
    door Stair to Cellar
    door Cellar to Vault spends Key
    door Hall to Vault
    door Vault to Safe spends Key
    door Loft to Hall
    start Hall
    goal Hall
    """)
  for id in [3, 4, 6] { world.doors[id].is_one_way = true }
  expect Fences(world, Atlas(world)).prices == [2, 4, 0, 4, 0, 4, 0]
}
