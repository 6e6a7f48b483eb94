import ./parse { parse }

const island: Str = embed "../examples/island.world"

test "a survey on all cores adds up the games that its seeds give one at a time" {
  world = parse(island)
  shuffler = Shuffler(world)
  var expected = Survey { wave_sums: List.filled(world.items.size, 0) }
  for seed in 50..=150 {
    shuffled = shuffler.shuffle(u64(seed), 10_000)
    expected.add_game(guide(Atlas(world), shuffled.placement), shuffled.sweeps)
  }

  expect survey(world, shuffler, 50, 150, 10_000) == expected
  expect expected.wins_by_wave.values().sum() == 101
  expect expected.times_in_chest.values().sum() == 101 * world.every_item().sum()
}
