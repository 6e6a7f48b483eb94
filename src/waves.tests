import random { Rng }
import ./atlas { Atlas }
import ./bits { Bits64, Bits128, Bits512, Wide }
import ./guide { guide }
import ./layout { Layout }
import ./parse { parse }
import ./samples { Terrain }
import ./shuffle { Shuffler }

// Returns how many of the seeds gave a game.
fn expect_like_the_guide<D: Bits, C: Bits>(world: World, seeds: [u64]) -> Int {
  shuffler = Shuffler(world) catch _ { return 0 }
  chart = Chart<D, C>(Layout(world))
  floorplan = Floorplan(world, chart.layout)
  var waves = Waves(floorplan, chart), games = 0
  for seed in seeds {
    shuffled = shuffler.shuffle(seed, 1000) catch _ { continue }
    var taken = List<(ItemId, ChestId, Int)>(), expected = List<(ItemId, ChestId, Int)>()
    winning_wave = waves.play(
      shuffled.placement.contents,
      (item, chest, wave) => taken.push((item, chest, wave)),
    )

    for step in guide(Atlas(world), world, shuffled.placement.contents).steps {
      if step.move is :loot(chest, item) { expected.push((item, chest, step.wave)) }
      if step.move is :win { expect winning_wave == step.wave }
    }

    expect taken.sorted() == expected.sorted()
    games += 1
  }

  games
}

test "small worlds have the guide's waves" {
  var rng = random.new(7), games = 0
  for _ in 0..1000 {
    world = samples.random_world(edit rng, samples.small)
    games += expect_like_the_guide<Bits64, Bits128>(world, [rng.next(), rng.next()])
  }

  expect games > 800
}

test "worlds with one-way doors have the guide's waves" {
  var rng = random.new(8), games = 0
  for round in 0..1000 {
    world = if round % 10 == 0 {
      Terrain.steep.game(edit rng, rng.between(1, 5), rng.between(4, 16), rng.chance(0.5))
    } else {
      Terrain.steep.world(edit rng, samples.small)
    }

    games += expect_like_the_guide<Bits128, Bits512>(world, [rng.next()])
    games += expect_like_the_guide<Wide, Wide>(world, [rng.next()])
  }

  expect games > 800
}

// Most of the large random worlds are refused, so this draws until one gives a game to compare.
fn expect_a_game_like_the_guide<D: Bits, C: Bits>(edit rng: Rng, draw: fn(edit Rng) -> World) {
  var games = 0
  for _ in 0..200 {
    games = expect_like_the_guide<D, C>(draw(edit rng), [rng.next(), rng.next()])
    if games > 0 { break }
  }

  expect games > 0
}

test "larger worlds have the guide's waves" (seed: u64) {
  set_time_limit(120s)
  var rng = random.new(seed)
  expect_a_game_like_the_guide<Wide, Wide>(
    edit rng,
    (edit r) => samples.random_world(edit r, samples.large),
  )
  expect_a_game_like_the_guide<Bits128, Bits512>(
    edit rng,
    (edit r) => samples.random_world(edit r, samples.middling),
  )
}

test "games with dungeons have the guide's waves" (seed: u64, is_roaming: Bool) {
  var rng = random.new(seed)
  expect_a_game_like_the_guide<Wide, Wide>(edit rng, (edit r) => {
    samples.random_game(edit r, r.between(1, 12), r.between(4, 20), is_roaming)
  })
}

test "the island and a full-sized game have the guide's waves" {
  seeds = List.filled_by(20, seed => u64(seed))
  expect expect_like_the_guide<Bits64, Bits64>(parse(samples.island), seeds) == 20
  var rng = random.new(1)
  game = samples.random_game(edit rng, 12, 20, each(false, true))
  expect expect_like_the_guide<Bits128, Bits512>(game, seeds) > 10
}

test "a world with nothing in it is won in the first wave" {
  expect expect_like_the_guide<Wide, Wide>(parse("room A\nstart A\ngoal A"), [0]) == 1
}
