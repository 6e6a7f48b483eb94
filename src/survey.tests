import random
import ./atlas { Atlas }
import ./guide { guide }
import ./parse { parse }
import ./samples
import ./tour { Tour }

fn Survey.add_game(edit self, tour: Tour, tests: Int) {
  @seeds += 1
  @tests += tests
  for step in tour.steps {
    match step.move {
      :cross(_, _, _) => {}
      :loot(chest, item) => {
        @wave_sums[item] += step.wave
        @sightings.add(item, chest)
      }
      :win => @wins_by_wave.increment(step.wave)
    }
  }
}

fn Survey.places(self) -> List<List<(Size, Int)>> {
  List.filled_by(@wave_sums.size, item => @sightings.of(item))
}

fn Survey.figures(self) -> (Int, Int, Map<Int, Int>, List<Int>, List<List<(Size, Int)>>) {
  (@seeds, @tests, @wins_by_wave, @wave_sums, @places())
}

test "a survey on all cores adds up the games that its seeds give one at a time" {
  world = parse(samples.island)
  shuffler = Shuffler(world)
  var expected = Survey(world)
  for seed in 50..=150 {
    shuffled = shuffler.shuffle(u64(seed), 10_000)
    expected.add_game(guide(Atlas(world), world, shuffled.placement.contents), shuffled.tests)
  }

  expect survey(shuffler, 50, 150, 10_000).figures() == expected.figures()
  expect expected.wins_by_wave.values().sum() == 101
  expect expected.places().flatten().sum(place => place.1) == 101 * world.every_item().sum()
}

// Each of these games is approved by the referee, and has a proved guide.
test "a survey of a larger game adds up its seeds' games, in each of the wider kinds of set" {
  set_time_limit(120s)
  (dungeons, width) = each((8, 1), (20, 2), (64, 3))
  var rng = random.new(1)
  world = samples.random_game(edit rng, dungeons, 20, each(false, true))
  shuffler = Shuffler(world)
  expect width == match shuffler {
    :small(_) => 0
    :medium(_) => 1
    :large(_) => 2
    :huge(_) => 3
  }

  var expected = Survey(world)
  for seed in 1..=6 {
    shuffled = shuffler.shuffle(u64(seed), 100_000)
    expected.add_game(guide(Atlas(world), world, shuffled.placement.contents), shuffled.tests)
  }

  expect survey(shuffler, 1, 6, 100_000).figures() == expected.figures()
}

test "the lowest refused seed is reported, in whatever order the batches finish" (seed: u64) {
  world = parse(samples.island)
  shuffler = Shuffler(world)
  :small(plan) = shuffler else panic("the island is small")
  floorplan = Floorplan(world, plan.chart.layout)
  var agenda = Agenda {
    last: 200,
    seeds_left: 200,
    workers: 4,
    idle: List.filled(4, Survey(world)),
  }

  var running = List<Batch>(), rng = random.new(seed), effort = rng.between(50, 100)
  loop {
    while agenda.next_batch() is some(batch) { running.push(batch) }
    if running.is_empty() { break }
    agenda.finish(run(running.remove(rng.below(running.size)), plan, floorplan, effort))
  }

  for game in 1..=200 {
    _ = shuffler.shuffle(u64(game), effort) catch refusal {
      expect agenda.refusal == refusal
      return
    }
  }

  expect agenda.refusal is none and agenda.idle.sum(part => part.seeds) == 200
}
