import random
import ./bits { Bits128, Bits512, Wide }
import ./layout { Layout }
import ./model
import ./outfit { equipped }
import ./parse { parse }
import ./prices { locks_behind, safe_prices }
import ./samples
import ./world { ItemId, World }

// A verdict, with its standstill and how many keys were found by then for the first lock.
type Finding = winnable | stranded(Stop) | undecided(Stop)
data Stop { opened: List<LockId>, blocking: List<LockId>, found: Int }

fn finding<D: Bits, C: Bits>(world: World, contents: [ItemId?], max_tests: Int) -> Finding {
  chart = Chart<D, C>(Layout(world))
  behind = locks_behind(chart, equipped(chart))
  safe = safe_prices(chart, behind)
  var explorer = Explorer(chart, behind, safe)
  var loot = Loot<C>(chart.layout)
  var filled = chart.no_spots()
  for chest, held in contents {
    item = held else continue
    filled.add(chest)
    if chart.layout.roles[item] is :opens_ways { loot.put(item, chest) }
  }

  verdict = explorer.explore(Game { loot, filled, hoped_prices: safe }, max_tests)
  if verdict is :winnable { return :winnable }
  Standstill { opened, blocking } = explorer.standstill()
  found = if safe.is_empty() { 0 } else { explorer.keys_found(0) }
  stop = Stop { opened: opened.members(), blocking: blocking.members(), found }
  if verdict is :stranded { :stranded(stop) } else { :undecided(stop) }
}

fn verdict_on(world: World, contents: [ItemId?], max_sweeps: Int = 100_000) -> Finding {
  result = finding<Wide, Wide>(world, contents, max_sweeps)
  expect finding<Bits128, Bits512>(world, contents, max_sweeps) == result
  result
}

test "a key behind one of two doors is lost by opening the other" {
  world = parse(samples.two_doors)
  expect verdict_on(world, [0, 0, none, none]) == :winnable
  expect verdict_on(world, [0, none, 0, none])
    == :stranded(Stop { opened: [1], blocking: [0], found: 1 })
  expect verdict_on(world, [0, none, none, 0])
    == :stranded(Stop { opened: [0], blocking: [1], found: 1 })
}

test "one key is enough for two doors into the same room" {
  world = parse(samples.two_doors.replace("Hall to Closet", "Hall to Throne"))
  expect verdict_on(world, [0, none, none, 0]) == :winnable
}

test "a key can be wasted on a door between two rooms that are both open" {
  world = parse(samples.two_doors + "\ndoor Hall to Closet")
  expect verdict_on(world, [0, none, none, 0]) is :stranded(_)
}

test "a tool that's found too early lets a key be wasted" {
  text = samples.two_doors.replace("Closet spends", "Closet needs Hook spends") + "\nitem Hook"
  world = parse(text.replace("2 Key", "Key"))
  expect verdict_on(world, [0, none, none, 1]) == :winnable
  expect verdict_on(world, [0, 1, none, none]) is :stranded(_)
}

test "running out of sweeps isn't taken for an answer" {
  expect verdict_on(parse(samples.two_doors), [0, none, 0, none], max_sweeps: 1)
    == :undecided(Stop { opened: [], blocking: [0, 1], found: 1 })
}

test "choices in separate dungeons add up, and don't multiply" {
  var contents = List<ItemId?>()
  for i in 0..40 { contents.extend([2 * i, 2 * i, 2 * i, 2 * i + 1]) }
  expect verdict_on(parse(samples.abbeys(40)), contents, max_sweeps: 200) == :winnable
}

test "a key can be kept, and wasted on a door that another dungeon opens the way to" {
  world = parse("""
    key Iron
    key 2 Gold
    item Hook
    room Hall
      chest Left
      chest Right
    room Throne
    room Closet
    room Vault
      chest Safe
      chest Shelf
    door Hall to Throne spends Iron
    door Hall to Closet needs Hook spends Iron
    door Hall to Vault spends Gold
    door Hall to Vault spends Gold
    start Hall
    goal Throne
    """)
  expect verdict_on(world, [0, 1, 1, 2]) is :stranded(Stop { blocking: [0], .. })
}

test "the verdict is that of playing every game" {
  var rng = random.new(1), winnable_by_choice = 0, stranded_by_choice = 0
  for _ in 0..3000 {
    world = samples.random_world(edit rng, samples.small)
    layout = Layout(world)
    for _ in 0..5 {
      contents = samples.random_contents(edit rng, world)
      verdict = verdict_on(world, contents)
      expect (verdict is :winnable) == model.always_finishes(world, contents)
      if verdict is :stranded(standstill) {
        unlocked = standstill.opened.map(lock => layout.gates[lock].door)
        progress = model.progress_with(world, contents, unlocked)
        expect not progress.has_finished(world)
        expect model.next_doors(world, progress, unlocked).is_empty()
      }

      if verdict_on(world, contents, max_sweeps: 1) is :undecided(_) {
        if verdict is :winnable { winnable_by_choice += 1 } else { stranded_by_choice += 1 }
      }
    }
  }

  // The worlds have to be ones in which the choices matter.
  expect winnable_by_choice > 100 and stranded_by_choice > 100
}
