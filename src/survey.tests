import ./guide { Atlas, guide }
import ./parse { parse }
import ./tour { Tour }

const island: Str = embed "../examples/island.world"

fn Survey.add_game(edit self, tour: Tour, sweeps: Int) {
  @seeds += 1
  @sweeps += sweeps
  for step in tour.steps {
    match step.move {
      :cross(_, _, _) => {}
      :loot(chest, item) => {
        @wave_sums[item] += step.wave
        @times_in_chest.increment((item, chest))
      }
      :win => @wins_by_wave.increment(step.wave)
    }
  }
}

test "a survey on all cores adds up the games that its seeds give one at a time" {
  world = parse(island)
  shuffler = Shuffler(world)
  var expected = Survey { wave_sums: List.filled(world.items.size, 0) }
  for seed in 50..=150 {
    shuffled = shuffler.shuffle(u64(seed), 10_000)
    expected.add_game(guide(Atlas(world), shuffled.placement), shuffled.sweeps)
  }

  expect survey(shuffler, 50, 150, 10_000) == expected
  expect expected.wins_by_wave.values().sum() == 101
  expect expected.times_in_chest.values().sum() == 101 * world.every_item().sum()
}
