import random { Rng }
import ./bits { Bits64, Bits128, Bits512, Bits1536, Wide }
import ./layout { Layout }
import ./model
import ./parse { parse }
import ./referee
import ./samples { Terrain }
import ./setup { Charted }
import ./shuffle { Shuffler }
import ./world { ItemId, World }

// A verdict, with its standstill and how many keys were found by then for the first lock.
type Finding = winnable | stranded(Stop) | undecided(Stop)
data Stop { opened: List<LockId>, blocking: List<LockId>, found: Int }

fn explorer_of<D: Bits, C: Bits>(charted: Charted<D, C>) -> Explorer<D, C> {
  Explorer(charted.chart, charted.locks_behind, charted.safe_prices)
}

fn finding<D: Bits, C: Bits>(world: World, contents: [ItemId?], max_tests: Int) -> Finding {
  charted = Charted<D, C>(world)
  var explorer = explorer_of(charted)
  explorer.finding(contents, charted.safe_prices, max_tests)
}

fn Explorer.finding(
  edit self,
  contents: [ItemId?],
  hoped_prices: [Size],
  max_tests: Int,
) -> Finding {
  var meter = Meter(max_tests)
  @metered_finding(contents, hoped_prices, max_tests, edit meter)
}

fn Explorer.metered_finding(
  edit self,
  contents: [ItemId?],
  hoped_prices: [Size],
  max_tests: Int,
  edit meter: Meter,
) -> Finding {
  var loot = Loot<C>(@chart.layout)
  var filled = @chart.no_spots()
  for chest, held in contents {
    item = held else continue
    filled.add(chest)
    if @chart.layout.roles[item] is :opens_ways { loot.put(item, chest) }
  }

  verdict = @explore(Game { loot, filled, hoped_prices }, max_tests, edit meter)
  if verdict is :winnable { return :winnable }
  Standstill { opened, blocking } = @standstill()
  found = if hoped_prices.is_empty() { 0 } else { @keys_found(0) }
  stop = Stop { opened: opened.members(), blocking: blocking.members(), found }
  if verdict is :stranded { :stranded(stop) } else { :undecided(stop) }
}

fn verdict_on(world: World, contents: [ItemId?], max_tests: Int = 100_000) -> Finding {
  result = finding<Wide, Wide>(world, contents, max_tests)
  expect finding<Bits128, Bits512>(world, contents, max_tests) == result
  result
}

test "a key behind one of two doors is lost by opening the other" {
  world = parse(samples.two_doors)
  expect verdict_on(world, [0, 0, none, none]) == :winnable
  expect verdict_on(world, [0, none, 0, none])
    == :stranded(Stop { opened: [1], blocking: [0], found: 1 })
  expect verdict_on(world, [0, none, none, 0])
    == :stranded(Stop { opened: [0], blocking: [1], found: 1 })
}

test "one key is enough for two doors into the same room" {
  world = parse(samples.two_doors.replace("Hall to Closet", "Hall to Throne"))
  expect verdict_on(world, [0, none, none, 0]) == :winnable
}

test "a key can be wasted on a door between two rooms that are both open" {
  world = parse(samples.two_doors + "\ndoor Hall to Closet")
  expect verdict_on(world, [0, none, none, 0]) is :stranded(_)
}

test "a tool that's found too early lets a key be wasted" {
  text = samples.two_doors.replace("Closet spends", "Closet needs Hook spends") + "\nitem Hook"
  world = parse(text.replace("2 Key", "Key"))
  expect verdict_on(world, [0, none, none, 1]) == :winnable
  expect verdict_on(world, [0, 1, none, none]) is :stranded(_)
}

test "running out of tests isn't taken for an answer" {
  expect verdict_on(parse(samples.two_doors), [0, none, 0, none], max_tests: 1)
    == :undecided(Stop { opened: [], blocking: [0, 1], found: 1 })
}

test "choices in separate dungeons add up, and don't multiply" {
  var contents = List<ItemId?>()
  for i in 0..40 { contents.extend([2 * i, 2 * i, 2 * i, 2 * i + 1]) }
  expect verdict_on(parse(samples.abbeys(40)), contents, max_tests: 200) == :winnable
}

const iron_and_gold = """
  key Iron
  key 2 Gold
  item Hook
  room Hall
    chest Left
    chest Right
  room Throne
  room Closet
  room Vault
    chest Safe
    chest Shelf
  door Hall to Throne spends Iron
  door Hall to Closet needs Hook spends Iron
  door Hall to Vault spends Gold
  door Hall to Vault spends Gold
  start Hall
  goal Throne
  """

test "a key can be kept, and wasted on a door that another dungeon opens the way to" {
  expect verdict_on(parse(iron_and_gold), [0, 1, 1, 2]) is :stranded(Stop { blocking: [0], .. })
}

test "what an explorer saw ahead in one placement isn't taken for the next" {
  world = parse(iron_and_gold + "\nroom Dais\nchest Seat\ndoor Throne to Dais")
  charted = Charted<Bits64, Bits64>(world)
  var explorer = explorer_of(charted)
  expect explorer.finding([0, 1, 1, none, 2], [1, 1, 1, 1], 100) == :winnable
  expect explorer.finding([0, 1, 1, 2, none], [1, 1, 1, 1], 100) is :stranded(_)
}

test "a key that's kept can still be wasted after many choices in other dungeons" {
  world =
    parse(samples.abbeys(6).replace("start Road\ngoal Road", "door Road to Hall") + iron_and_gold)
  var contents = List<ItemId?>()
  for i in 0..6 { contents.extend([2 * i, 2 * i, 2 * i, 2 * i + 1]) }
  contents.extend([12, 13, 13, 14])
  charted = Charted<Bits64, Bits64>(world)
  var explorer = explorer_of(charted)
  expect explorer.finding(contents, List.filled(22, 1), 1000) is :stranded(_)
}

test "the explorer's verdict is that of playing every game" {
  var rng = random.new(1), winnable_by_choice = 0, stranded_by_choice = 0
  for _ in 0..3000 {
    world = samples.random_world(edit rng, samples.small)
    layout = Layout(world)
    for _ in 0..5 {
      contents = samples.random_contents(edit rng, world)
      verdict = verdict_on(world, contents)
      expect (verdict is :winnable) == model.always_finishes(world, contents)
      if verdict is :stranded(standstill) {
        unlocked = standstill.opened.map(lock => layout.gates[lock].door)
        progress = model.progress_with(world, contents, unlocked)
        expect not progress.has_finished(world)
        expect model.next_doors(world, progress, unlocked).is_empty()
      }

      if verdict_on(world, contents, max_tests: 1) is :undecided(_) {
        if verdict is :winnable { winnable_by_choice += 1 } else { stranded_by_choice += 1 }
      }
    }
  }

  // The worlds have to be ones in which the choices matter.
  expect winnable_by_choice > 100 and stranded_by_choice > 100
}

// Counts the placements whose verdict depended on the player's choices.
data Tally { winnable: Int = 0, stranded: Int = 0, undecided: Int = 0 }

// Uses one explorer as a search does: for one placement after another, with any prices, and after
// it has run out of tests partway. Each placement is a small change to the last one that was safe,
// since a random one is nearly always hopeless.
fn expect_right_verdicts<D: Bits, C: Bits>(
  world: World,
  edit rng: Rng,
  edit tally: Tally,
  is_safe: fn([ItemId?], [Size]) -> Bool,
) {
  shuffler = Shuffler(world) catch _ { return }
  shuffled = shuffler.shuffle(rng.next(), 2000) catch _ { return }
  charted = Charted<D, C>(world)
  var explorer = explorer_of(charted)
  var last_safe = copy shuffled.placement.contents
  for _ in 0..12 {
    contents = with_items_moved(world, last_safe, edit rng)
    prices = if rng.chance(0.5) {
      copy shuffled.prices
    } else {
      samples.random_prices(edit rng, world)
    }

    var meter = Meter(2000)
    verdict = explorer.metered_finding(contents, prices, 2000, edit meter)
    if verdict is :undecided(_) {
      tally.undecided += 1
      continue
    }

    expect (verdict is :winnable) == is_safe(contents, prices)
    if meter.tests > 1 {
      if verdict is :winnable { tally.winnable += 1 } else { tally.stranded += 1 }
    }

    hurried = explorer.finding(contents, prices, rng.between(1, meter.tests))
    expect hurried == verdict or hurried is :undecided(_)
    if verdict is :winnable { last_safe = contents }
  }
}

// Swaps a key, and perhaps another item, with whatever is in a chest nearby.
fn with_items_moved(world: World, contents: [ItemId?], edit rng: Rng) -> List<ItemId?> {
  var moved = copy contents
  chests = List.filled_by(contents.size, chest => chest)
  with_keys = chests.filter(chest => contents[chest] is some(item) and world.items[item].is_key)
  for from in [rng.choice(with_keys), if rng.chance(0.3) { rng.choice(chests) } else { none }] {
    if from is some(chest) {
      moved.swap(chest, (chest + rng.between(-5, 10)).floor_mod(moved.size))
    }
  }

  moved
}

test "an explorer that's reused, with any prices, gives the verdict of playing every game" {
  (terrain, rounds) = each((Terrain.flat, 600), (Terrain.steep, 800))
  var rng = random.new(each(0..2)), tally = Tally {}
  for round in 0..rounds {
    world = if round % 4 == 0 {
      terrain.game(edit rng, 2, rng.between(4, 10), rng.chance(0.5))
    } else {
      terrain.world(edit rng, samples.small)
    }

    expect_right_verdicts<Bits64, Bits128>(world, edit rng, edit tally, (contents, _) => {
      model.always_finishes(world, contents)
    })
  }

  expect tally.winnable > 200 and tally.stranded > 100 and tally.undecided == 0
}

fn expect_the_referees_verdicts(world: World, edit rng: Rng, edit tally: Tally) {
  if rng.chance(0.5) {
    expect_right_verdicts<Bits512, Bits1536>(world, edit rng, edit tally, (contents, prices) => {
      referee.approves(world, contents, prices)
    })
  } else {
    expect_right_verdicts<Wide, Wide>(world, edit rng, edit tally, (contents, prices) => {
      referee.approves(world, contents, prices)
    })
  }
}

// These have too many games to play them all, but the referee's shortcuts are proved.
test "on larger worlds the explorer gives the referee's verdict" {
  set_time_limit(120s)
  (terrain, seed, rounds) =
    each((Terrain.flat, 0, 60), (Terrain.flat, 1, 60), (Terrain.steep, 2, 80))
  var rng = random.new(seed), tally = Tally {}
  for _ in 0..rounds {
    world = terrain.world(edit rng, samples.middling)
    expect_the_referees_verdicts(world, edit rng, edit tally)
    game = terrain.game(edit rng, rng.between(2, 12), rng.between(6, 20), rng.chance(0.5))
    expect_the_referees_verdicts(game, edit rng, edit tally)
  }

  expect tally.winnable > 200 and tally.stranded > 100 and tally.undecided < 20
}

test "a game's masks show only the placement that they were made from" {
  layout =
    Layout(parse(samples.two_doors + "\nitem Gem\nitem Hook\ndoor Hall to Closet needs Hook"))
  var loot = Loot<Bits64>(layout)
  var filled = Bits64.empty(layout.spots.size)
  loot.put(0, 0)
  for chest in [0, 1] { filled.add(chest) }

  game = Game { loot, filled, hoped_prices: [] }
  expect game.shows([0, 1, none, none], layout.roles)
  wrong: List<List<ItemId?>> = [
    [2, 1, none, none],
    [1, 1, none, none],
    [0, 0, none, none],
    [0, none, none, none],
    [0, 1, 1, none],
    [0],
  ]
  for contents in wrong { expect not game.shows(contents, layout.roles) }
}
