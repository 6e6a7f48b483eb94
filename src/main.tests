// These tests run the real main on a simulated machine.
import random
import server/scenarios { CommandResult, run_command }
import /tools/worlds/designs
import ./model
import ./printout
import ./samples { Terrain }
import ./stepwise
import ./world { Chest }

const crypt: Str = embed "../examples/crypt.world"
const falls: Str = embed "../examples/falls.world"
const readme: Str = embed "../README.md"
const crypt_seed_1: Str = embed "../test/crypt-seed-1.txt"

// This world has one placement. Its Rod opens the Jar, and its two Gems then open the Crypt.
const tomb = """
  item Rod only in Urn
  item 2 Gem only in Hall
  item Bow
  room Hall
    chest Urn
    chest Vase
    chest Jar needs Rod
  room Crypt
    chest Tomb
  door Crypt to Hall needs 2 Gem or Rod and Bow
  start Hall
  goal Crypt needs Bow and (Rod or Gem)

  """

// A player who has come with the Torch can't leave the pit without the Lamp.
const pit = """
  item Torch
  item Lamp only in Pit
  room Village
    chest Well
  room Cave
  room Pit
    chest Bones
  door Village to Cave needs Lamp or Torch
  oneway Cave to Pit
  oneway Pit to Cave needs Lamp
  start Village
  goal Pit

  """

const small_change = """
  item Lamp only in Well
  filler Copper Coin
  room Village
    chest Attic
    chest Well
  room Crypt
    chest Urn
  door Village to Crypt needs Lamp
  start Village
  goal Crypt

  """

fn with_tool(scene: fn()) {
  scenarios.run(
    main,
    autostart: false,
    files: [("crypt", crypt), ("island", samples.island)],
    scene,
  )
}

// Runs the tool on a file that has this world.
fn run_on_file(world: Str, options: Str) -> CommandResult {
  scenarios.write_file("a.world", world)
  run_command("a.world {options}")
}

fn refusal(exit_code: u8, message: Str) -> CommandResult {
  CommandResult { exit_code, stderr: "treasure: {message}\n" }
}

// ---- Reading a world

test "input that can't be read exits with 2" with scenarios {
  with_tool(() => {
    expect run_command("nowhere") == refusal(2, "\"nowhere\": no such file or folder")
    expect run_command("-", input: "room A") == refusal(2, "there's no 'start' line")
    expect run_command("-", input: "\nstart A") == refusal(2, "line 2: there's no room called 'A'")
    scenarios.write_file("binary", [u8(0xff)])
    expect run_command("binary") == refusal(2, "the world isn't UTF-8 text")
  })
}

test "comments, and names that are only like rules, are still read" with scenarios {
  world = """
    #A comment by itself needs no space.
    item Lamp
    item Hour of Need # It's a book. #2 in the series.
    room Old Needle Tower #
      #Nor does this one.
      chest Need For Light needs Lamp
      chest The Only Shelf
    start Old Needle Tower
    goal Old Needle Tower needs Hour of Need
    """
  expected = """
    Seed 5

    Placement
      Old Needle Tower
        Need For Light  Hour of Need
        The Only Shelf  Lamp

    Spoiler guide
      Wave 1
        Take Lamp from The Only Shelf in Old Needle Tower
      Wave 2
        Take Hour of Need from Need For Light in Old Needle Tower, using Lamp
      Wave 3
        You can now win in Old Needle Tower, using Hour of Need

    """
  with_tool(() => {
    expect run_command("- --seed 5", input: world) == CommandResult { stdout: expected }
  })
}

// The Lamp can't be in either chest, so this world has to be refused however its line is typed.
const dark_cellar = "item Lamp\nroom Inn\nstart Inn\ngoal Inn\nchest Well forbids Lamp\n"

test "a no-break space doesn't hide a chest's rule" with scenarios {
  rule = each("needs\u{a0}Lamp", "forbids\u{3000}Lamp")
  with_tool(() => {
    expect run_command("- -s 1", input: "{dark_cellar}chest Cellar {rule}")
      == refusal(1, "too few chests allow 'Lamp' and can be reached without it")
  })
}

test "an invisible character before a chest's rule is a mistake" with scenarios {
  with_tool(() => {
    expect run_command("- -s 1", input: dark_cellar + "chest Cellar \u{200b}needs Lamp")
      == refusal(2, "line 6: there's an invisible character in this line")
  })
}

test "a mistyped rule is refused, and isn't taken for part of a name" with scenarios {
  word = each("need", "Needs", "needs:", "requires")
  advice = "write 'needs' for a rule on a chest, a door or the goal, or else change the name"
  with_tool(() => {
    expect run_command(
      "- --seed 3",
      input: crypt.replace("needs Lamp forbids Heart", "{word} Lamp"),
    ) == refusal(2, "line 9: '{word}' looks like a mistyped rule: {advice}")
  })
}

test "a survey refuses a world with a mistyped rule" with scenarios {
  world = crypt.replace(" forbids Heart", "").replace("item Heart", "item Heart Only In: Crypt")
  advice = "write 'only in' for a rule on an item or a key, or else change the name"
  with_tool(() => {
    expect run_command("- --survey 10", input: world)
      == refusal(2, "line 3: 'Only In:' looks like a mistyped rule: {advice}")
  })
}

test "a number sign that's part of a word doesn't drop the rest of the line" with scenarios {
  advice = "for a comment, write a space on each side of the '#', or else leave it out"
  door = crypt.replace("Ossuary spends", "Ossuary #2 spends")
  with_tool(() => {
    expect run_command("- -s 1", input: dark_cellar + "chest Crate #1 needs Lamp")
      == refusal(2, "line 6: '#1' would hide the rest of the line: {advice}")
    expect run_command("- {each("--seed 1", "--survey 10")}", input: door)
      == refusal(2, "line 17: '#2' would hide the rest of the line: {advice}")
  })
}

test "a need that asks for a key exits with 2, and gives its line" with scenarios {
  world = """
    key Iron Key
    room Hall
      chest Mat
      chest Safe needs Iron Key
    start Hall
    goal Hall
    """
  with_tool(() => {
    expect run_on_file(world, "--seed 1")
      == refusal(2, "line 4: 'Iron Key' is a key, so only a door's 'spends' takes it")
  })
}

test "a mistake with a filler exits with 2, and gives its line" with scenarios {
  with_tool(() => {
    expect run_command("- --seed 1", input: small_change + "filler Gem\n")
      == refusal(2, "line 11: there's already a filler")
    expect run_command("- --seed 1", input: small_change.replace("filler", "filler 2"))
      == refusal(2, "line 2: a filler can't have a count")
    expect run_command("- --seed 1", input: small_change.replace("Coin", "Coin only in Crypt"))
      == refusal(2, "line 2: a filler can't have an 'only in'")
    expect run_command(
      "- --seed 1",
      input: small_change.replace("needs Lamp", "needs Lamp or Copper Coin"),
    ) == refusal(2, "line 8: a need can't ask for the filler")
  })
}

// ---- The printed game

test "a game is printed as its placement and its guide" with scenarios {
  with_tool(() => {
    expect run_command("crypt --seed 1") == CommandResult { stdout: crypt_seed_1 }
  })
}

test "README.md shows the crypt, and all that its two commands print" with scenarios {
  options = each("--seed 1", "--survey 1000")
  expect readme.contains(as_shown(crypt))
  expect readme.contains("tmp/treasure examples/crypt.world {options}\n")
  with_tool(() => {
    result = run_command("crypt {options}")
    expect result.exit_code == 0 and readme.contains(as_shown(result.stdout))
  })
}

// Returns the text as an indented block of Markdown.
fn as_shown(text: Str) -> Text {
  lines = text.lines().map(line => if line.is_empty() { "" } else { "    {line}" })
  "\n\n{lines.join("\n")}\n\n"
}

test "the seed that's chosen gives the same game again, and another seed doesn't" with scenarios {
  with_tool(() => {
    game = run_command("island").stdout
    seed = game.lines()[0].trim_prefix("Seed ").to_int() else panic("the seed comes first")
    expect run_command("island -s {seed}") == CommandResult { stdout: game }
    expect run_command("island -s {seed + 1}").stdout.lines()[1..] != game.lines()[1..]
  })
}

test "the guide names the tools that are in hand, and a spare chest is empty" with scenarios {
  world = """
    item 2 Gem only in Hall
    item Rod only in Niche
    room Hall
      chest Urn
      chest Vase
    room Crypt
      chest Niche
      chest Tomb needs Rod
    door Crypt to Hall needs Rod or 2 Gem
    start Hall
    goal Hall needs Rod and (Rod or Gem) and Gem
    """
  expected = """
    Seed 18446744073709551615

    Placement
      Hall
        Urn    Gem
        Vase   Gem
      Crypt
        Niche  Rod
        Tomb   (empty)

    Spoiler guide
      Wave 1
        Take Gem from Urn in Hall
        Take Gem from Vase in Hall
      Wave 2
        Go from Hall to Crypt, using 2 Gem
        Take Rod from Niche in Crypt
      Wave 3
        You can now win in Hall, using Rod and Gem

    """
  with_tool(() => {
    expect run_command("- -s 18446744073709551615", input: world)
      == CommandResult { stdout: expected }
  })
}

test "a world from Windows gets a guide that names one way to meet each need" with scenarios {
  expected = """
    Seed 8

    Placement
      Hall
        Urn   Rod
        Vase  Gem
        Jar   Gem
      Crypt
        Tomb  Bow

    Spoiler guide
      Wave 1
        Take Rod from Urn in Hall
        Take Gem from Vase in Hall
      Wave 2
        Take Gem from Jar in Hall, using Rod
      Wave 3
        Go from Hall to Crypt, using 2 Gem
        Take Bow from Tomb in Crypt
      Wave 4
        You can now win in Crypt, using Bow and Rod

    """
  with_tool(() => {
    expect run_command("- -s 8", input: tomb.replace("\n", "\r\n"))
      == CommandResult { stdout: expected }
  })
}

test "a guide marks each step through a one-way door" with scenarios {
  world = """
    item Boat
    item Heart
    key Sluice Key only in Well
    room Village
      chest Well
      chest Shed
    room River
    room Delta
      chest Reeds
    oneway Village to River needs Boat spends Sluice Key
    oneway River to Delta needs Boat
    oneway Delta to Village
    start Village
    goal Delta
    """
  expected = """
    Seed 2

    Placement
      Village
        Well   Sluice Key
        Shed   Boat
      Delta
        Reeds  Heart

    Spoiler guide
      Wave 1
        Take Sluice Key from Well in Village
        Take Boat from Shed in Village
      Wave 2
        Spend Sluice Key to go from Village to River (one way), using Boat
        Go from River to Delta (one way), using Boat
        Take Heart from Reeds in Delta
        You can now win in Delta

    """
  with_tool(() => {
    expect run_command("- --seed 2", input: world) == CommandResult { stdout: expected }
  })
}

test "a player who reads the printed page finds that it keeps every rule" with scenarios {
  (terrain, seed) = each((Terrain.flat, 10), (Terrain.steep, 11))
  var rng = random.new(seed), games = 0
  with_tool(
    () => for _ in 0..200 {
      var world = terrain.world(edit rng, samples.small)
      world.chests.sort_by(chest => chest.room)
      world.has_warp = terrain is :steep
      result = run_command("- --effort 500 -s {rng.next()}", input: samples.text_of(world))
      if result.exit_code == 1 and result.stdout == "" { continue }
      expect result.exit_code == 0

      contents = printout.placement_on(result.stdout, world)
      model.expect_good(world, contents)
      printout.expect_to_finish_by(result.stdout, world)
      games += 1
    }
  )

  expect games > 80
}

test "a full-sized game can be finished by its printed guide" with scenarios {
  var rng = random.new(1)
  world = samples.random_game(edit rng, 12, 20, each(false, true))
  with_tool(() => {
    printout.expect_to_finish_by(run_command("- -s 1", input: samples.text_of(world)).stdout, world)
  })
}

test "in any game that's printed, a player who really walks is never stuck" with scenarios {
  set_time_limit(120s)
  has_warp = each(false, true)
  var rng = random.new(12), games = 0
  with_tool(
    () => for _ in 0..400 {
      var maze = samples.maze(edit rng)
      maze.has_warp = has_warp
      for i in 0..maze.every_item().sum() {
        maze.chests.push(Chest {
          name: "Chest{i}",
          room: rng.below(1 + rng.below(maze.rooms.size)),
        })
      }

      maze.chests.sort_by(chest => chest.room)
      result = run_command("- --effort 500 -s {rng.next()}", input: samples.text_of(maze))
      if result.exit_code == 1 and result.stdout == "" { continue }
      expect result.exit_code == 0

      stepwise.expect_never_stuck(maze, printout.placement_on(result.stdout, maze))
      games += 1
    }
  )

  expect games > 100
}

// ---- Worlds with only one game to find

// Returns the page for the only safe placement of `designs.balconies`.
fn balconies_page(seed: Int, count: Size, has_second_key: Bool) -> Text {
  var placed = "", halls = "", finds = "", unlocked = "", prizes = ""
  width = "Prize{count}  ".size
  for i in 1..=count {
    placed.add(
      "  Hall{i}\n    {"Pot{i}".pad_end(width)}Key{i}\n    {"Box{i}".pad_end(width)}Heart\n"
    )
    placed.add("  Vault{i}\n    {"Prize{i}".pad_end(width)}Tool{i}\n")
    halls.add("    Go from Road to Hall{i}\n")
    finds.add("    Take Key{i} from Pot{i} in Hall{i}\n    Take Heart from Box{i} in Hall{i}\n")
    unlocked.add("    Spend Key{i} to go from Hall{i} to Vault{i}\n")
    prizes.add("    Take Tool{i} from Prize{i} in Vault{i}\n")
    if has_second_key {
      placed.add("    {"Urn{i}".pad_end(width)}Key{i}\n")
      prizes.add("    Take Key{i} from Urn{i} in Vault{i}\n")
    }
  }

  first_wave = "  Wave 1\n{halls}{finds}    You can now win in Road\n"
  "Seed {seed}\n\nPlacement\n{placed}\nSpoiler guide\n{first_wave}  Wave 2\n{unlocked}{prizes}"
}

test "dungeons in which an early tool wastes the key get their one safe game" with scenarios {
  (seed, count, has_second_key) = each((1, 5, false), (2, 12, false), (3, 8, true))
  with_tool(() => {
    expect run_command("- --seed {seed}", input: designs.balconies(count, has_second_key))
      == CommandResult { stdout: balconies_page(seed, count, has_second_key) }
  })
}

// Returns the page for the only placement of twelve `samples.caves`.
fn caves_page() -> Text {
  var placed = "  Hall\n    Urn    Gold\n  Throne\n    Hoard  Hook\n"
  var walks = "    Go from Hall to Yard\n", finds = "    Take Gold from Urn in Hall\n"
  var unlocked = "    Spend Gold to go from Hall to Throne\n"
  for i in 1..=12 {
    placed.add("  Cave{i}\n")
    walks.add("    Go from Hall to Cave{i}\n")
    for (chest, nook) in [("Box{i}", 1), ("Pot{i}", 2)] {
      placed.add("    {chest.pad_end(7)}Key{i}\n")
      finds.add("    Take Key{i} from {chest} in Cave{i}\n")
      unlocked.add("    Spend Key{i} to go from Cave{i} to Nook{i}x{nook}\n")
    }
  }

  ending = "    Take Hook from Hoard in Throne\n    You can now win in Throne\n"
  guide = "  Wave 1\n{walks}{finds}  Wave 2\n{unlocked}{ending}"
  "Seed 1\n\nPlacement\n{placed}\nSpoiler guide\n{guide}"
}

test "twelve optional caves get their one game, with or without shortcuts" with scenarios {
  world = samples.caves(12, has_shortcuts: each(true, false))
  with_tool(() => {
    expect run_command("- --seed 1", input: world) == CommandResult { stdout: caves_page() }
  })
}

// Returns the page for the only placement of a `designs.castle` with no Star to spare.
fn castle_page(seed: Int, levels: Size) -> Text {
  var placed = "", guide = ""
  for i in 1..=levels {
    tools = if i == 1 { "" } else { ", using {7 * (i - 1)} Star and Tool{i - 1}" }
    placed.add("  Level{i}\n")
    guide.add("  Wave {i}\n    Go from Castle to Level{i}{tools}\n")
    for j in 1..=8 {
      (chest, item) = ("Box{i}x{j}", if j == 8 { "Tool{i}" } else { "Star" })
      placed.add("    {chest.pad_end(9)}{item}\n")
      guide.add("    Take {item} from {chest} in Level{i}\n")
    }
  }

  "Seed {seed}\n\nPlacement\n{placed}\nSpoiler guide\n{guide}    You can now win in Level{levels}\n"
}

test "a castle with no keys gets its one game" with scenarios {
  set_time_limit(120s)
  (seed, levels) = each((30, 12), (1, 20))
  world = designs.castle(levels, 7, has_tools_last: true)
  with_tool(() => {
    expect run_command("- --seed {seed}", input: world)
      == CommandResult { stdout: castle_page(seed, levels) }
  })
}

// ---- One-way doors and warps

test "a ledge can't be climbed" with scenarios {
  world = """
    item Rope
    item Heart
    room Village
      chest Well
    room Cliff
      chest Nest
    oneway Cliff to Village
    door Village to Cliff needs Rope
    start Village
    goal Cliff
    """
  expected = """
    Seed 1

    Placement
      Village
        Well  Rope
      Cliff
        Nest  Heart

    Spoiler guide
      Wave 1
        Take Rope from Well in Village
      Wave 2
        Go from Village to Cliff, using Rope
        Take Heart from Nest in Cliff
        You can now win in Cliff

    """
  with_tool(() => {
    expect run_command("- --seed 1", input: world) == CommandResult { stdout: expected }
  })
}

test "a key can't be wasted on a one-way lock from its far side" with scenarios {
  world = """
    key Iron Key
    item Heart
    room Hall
      chest Pot
    room Vault
      chest Prize
    room Attic
    oneway Attic to Hall spends Iron Key
    door Hall to Vault spends Iron Key
    door Vault to Attic
    start Hall
    goal Attic
    """
  expected = """
    Seed 4

    Placement
      Hall
        Pot    Iron Key
      Vault
        Prize  Heart

    Spoiler guide
      Wave 1
        Take Iron Key from Pot in Hall
      Wave 2
        Spend Iron Key to go from Hall to Vault
        Go from Vault to Attic
        Take Heart from Prize in Vault
        You can now win in Attic

    """
  with_tool(() => {
    expect run_command("- --seed 4", input: world) == CommandResult { stdout: expected }
  })
}

test "a drop may lead to a lock that wastes a key, so its tool comes late" with scenarios {
  world = """
    key Iron Key only in Pot
    item Rope
    item Heart
    room Hall
      chest Pot
      chest Box
    room Vault
      chest Prize
    room Cellar
    room Closet
    door Hall to Vault spends Iron Key
    oneway Hall to Cellar needs Rope
    oneway Cellar to Hall
    door Cellar to Closet spends Iron Key
    start Hall
    goal Vault
    """
  expected = """
    Seed 5

    Placement
      Hall
        Pot    Iron Key
        Box    Heart
      Vault
        Prize  Rope

    Spoiler guide
      Wave 1
        Take Iron Key from Pot in Hall
        Take Heart from Box in Hall
      Wave 2
        Spend Iron Key to go from Hall to Vault
        Take Rope from Prize in Vault
        You can now win in Vault

    """
  with_tool(() => {
    expect run_command("- --seed 5", input: world) == CommandResult { stdout: expected }
  })
}

test "a player who can warp may be sent into a pit" with scenarios {
  expected = """
    Seed 3

    Placement
      Village
        Well   Torch
      Pit
        Bones  Lamp

    Spoiler guide
      Wave 1
        Take Torch from Well in Village
      Wave 2
        Go from Village to Cave, using Torch
        Go from Cave to Pit (one way)
        Take Lamp from Bones in Pit
        You can now win in Pit

    """
  with_tool(() => {
    expect run_command("- --seed 3", input: pit + "warp") == CommandResult { stdout: expected }
    expect run_command("- --seed 1", input: pit + "warp Village")
      == refusal(2, "line 13: expected the end of the line, but found 'Village'")
  })
}

// ---- Traps

fn trap_refusal(carried: Str, door: Str) -> CommandResult {
  loss = "can go through '{door}', and can't walk back to the start"
  cure = "To mend it, add a way back, or a 'warp' line"
  refusal(1, "there's a trap: a player who carries {carried} {loss}. {cure}")
}

test "without a warp a pit is a trap, whatever the seed and whatever else is wrong" with scenarios {
  options = each("--seed 3", "--seed 4", "--survey 5", "")
  with_tool(() => {
    expect run_command("- {options}", input: pit) == trap_refusal("Torch", "Cave to Pit")
    expect run_command("- {options}", input: pit + "item 9 Heart")
      == trap_refusal("Torch", "Cave to Pit")
  })
}

test "a cellar whose way out is locked is a trap" with scenarios {
  world = """
    key Iron Key
    item Heart
    room Hall
      chest Pot
    room Cellar
      chest Barrel
    oneway Hall to Cellar
    door Cellar to Hall spends Iron Key
    start Hall
    goal Hall
    """
  with_tool(() => {
    expect run_command("- --survey 5", input: world) == trap_refusal("nothing", "Hall to Cellar")
  })
}

test "a trap's message has just the items and copies that the player needs" with scenarios {
  world = """
    item Boots
    item Raft
    item 1000000000000 Gem
    key Key
    room Bank
    room Bridge
    room Isle
    room Well
    oneway Isle to Well needs Raft and 999999999999 Gem or 2 Gem and Raft
    door Bank to Isle needs Boots
    door Bank to Bridge spends Key
    door Bridge to Isle
    start Bank
    goal Bank
    """
  with_tool(() => {
    expect run_command("-", input: world) == trap_refusal("Raft and 2 Gem", "Isle to Well")
  })
}

test "a world is refused if the effort runs out before a trap is ruled out" with scenarios {
  world = pit.replace("Cave needs Lamp\n", "Cave needs Torch or Lamp\n")
  advice = "Raise that, or add a way back, or a 'warp' line"
  with_tool(() => {
    expect run_command("- --seed 3 --effort 1", input: world)
      == refusal(1, "couldn't settle whether 'Cave to Pit' is a trap within --effort. {advice}")

    game = run_command("- --seed 3 --effort 10", input: world)
    expect game.exit_code == 0 and game == run_command("- --seed 3", input: world + "warp")
  })
}

test "the example with ledges gives games, and has the trap that its comment warns of"
    with scenarios {
  with_tool(() => {
    expect run_command("- --survey 100", input: falls).exit_code == 0
    expect run_command("- --seed 1", input: falls).stdout.contains("Rapids to Lake (one way)\n")
    expect run_command("-", input: falls.replace("Sinkhole needs Rope", "Sinkhole"))
      == trap_refusal("Pick", "Rim to Sinkhole")
  })
}

// ---- Other refusals

test "a world that can't work exits with 1, and says why" with scenarios {
  with_tool(() => {
    expect run_command("-", input: crypt + "item Boots")
      == refusal(1, "there are more items (6) than chests (5)")
    expect run_command("-", input: crypt.replace("door Village", "# "))
      == refusal(1, "the goal can't be reached, even with every item")
    expect run_command("-", input: crypt.replace("item Lamp", "item Lamp only in Cellar"))
      == refusal(1, "too few chests allow 'Lamp' and can be reached without it")
  })
}

test "an item too many, one behind itself or a door the wrong way exits with 1" with scenarios {
  with_tool(() => {
    expect run_on_file(tomb + "item Boots\n", "--seed 1")
      == refusal(1, "there are more items (5) than chests (4)")
    expect run_on_file(tomb.replace("only in Urn", "only in Jar"), "--seed 1")
      == refusal(1, "too few chests allow 'Rod' and can be reached without it")
    expect run_on_file(tomb.replace("door", "oneway"), "--seed 1")
      == refusal(1, "the goal can't be reached, even with every item")
  })
}

fn expect_to_give_up(world: Str, reason: Str) {
  result = run_command("- --seed 3 --effort 100", input: world)
  expect result.exit_code == 1 and result.stdout == ""
  expect result.stderr.starts_with("treasure: seed 3: found no safe placement in 10")
  expect result.stderr.ends_with(" reachability tests. {reason}\n")
}

test "a search that gives up exits with 1, and says what went wrong" with scenarios {
  one_key = crypt.replace("key 2", "key")
  with_tool(() => {
    expect_to_give_up(one_key, "The keys ran out before the goal")
    expect_to_give_up(
      one_key.replace("Ossuary to Throne", "Crypt to Throne"),
      "In one try, a player who unlocks 'Crypt to Ossuary' has no key for 'Crypt to Throne'",
    )
    expect_to_give_up(
      "key 2 K only in B\nroom A\nroom B\nchest X\nchest Y\ndoor A to B spends K\nstart A\ngoal A",
      "No reachable chest was left for 'K'",
    )
  })
}

test "a refusal leaves out the locks that take other keys" with scenarios {
  world = """
    key Gate Key only in Mat
    key Hall Key only in Box
    room Yard
      chest Mat
    room Hall
      chest Box
    room Nook
    room End
    door Yard to Hall spends Gate Key
    door Hall to Nook spends Hall Key
    door Hall to End spends Hall Key
    start Yard
    goal End
    """
  with_tool(() => {
    result = run_command("- --seed 1 --effort 1000", input: world)
    expect result.exit_code == 1 and result.stdout == ""
    expect result.stderr.ends_with(
      "In one try, a player who unlocks 'Hall to Nook' has no key for 'Hall to End'\n"
    )
  })
}

test "a refusal names at most ten doors in a list" with scenarios {
  keys = each(11, 12)
  var world = "key {keys} Key\nstart Room0\ngoal End\nroom End\nroom Room0\n", ten = List<Text>()
  for i in 0..keys { world.add("chest Box{i}\n") }
  for i in 0..keys {
    world.add("room Room{i + 1}\ndoor Room{i} to Room{i + 1} spends Key\n")
    if i < 10 { ten.push("'Room{i} to Room{i + 1}'") }
  }

  with_tool(() => {
    result = run_command("- --seed 1 --effort 1000", input: world + "door Room0 to End spends Key")
    expect result.exit_code == 1 and result.stdout == ""
    expect result.stderr.ends_with(
      "a player who unlocks {ten.join(", ")} and {keys - 10} more has no key for 'Room0 to End'\n"
    )
  })
}

// ---- The filler

test "the filler goes in the spare chests, and the guide takes it" with scenarios {
  expected = """
    Seed 1

    Placement
      Village
        Attic  Copper Coin
        Well   Lamp
      Crypt
        Urn    Copper Coin

    Spoiler guide
      Wave 1
        Take Copper Coin from Attic in Village
        Take Lamp from Well in Village
      Wave 2
        Go from Village to Crypt, using Lamp
        Take Copper Coin from Urn in Crypt
        You can now win in Crypt

    """
  with_tool(() => {
    expect run_command("- --seed 1", input: small_change) == CommandResult { stdout: expected }
  })
}

test "a guide goes past the goal and spends a key for the filler" with scenarios {
  world = """
    item Rope only in Mat
    key Iron Key only in Shelf
    room Hall
      chest Mat
      chest Shelf needs Rope
    room Vault
      chest Safe needs Rope
    door Hall to Vault spends Iron Key
    start Hall
    goal Hall needs Rope
    filler Gem
    """
  expected = """
    Seed 7

    Placement
      Hall
        Mat    Rope
        Shelf  Iron Key
      Vault
        Safe   Gem

    Spoiler guide
      Wave 1
        Take Rope from Mat in Hall
      Wave 2
        Take Iron Key from Shelf in Hall, using Rope
        You can now win in Hall, using Rope
      Wave 3
        Spend Iron Key to go from Hall to Vault
        Take Gem from Safe in Vault, using Rope

    """
  with_tool(() => {
    expect run_command("- --seed 7", input: world) == CommandResult { stdout: expected }
  })
}

test "a world with no spare chest gets no filler" with scenarios {
  world = """
    filler Gem
    item Lamp
    room Hall
      chest Old filler Box
    start Hall
    goal Hall needs Lamp
    """
  expected = """
    Seed 3

    Placement
      Hall
        Old filler Box  Lamp

    Spoiler guide
      Wave 1
        Take Lamp from Old filler Box in Hall
      Wave 2
        You can now win in Hall, using Lamp

    """
  with_tool(() => {
    expect run_command("- --seed 3", input: world) == CommandResult { stdout: expected }
  })
}

test "a chest stays empty if it forbids the filler, or a game could miss it" with scenarios {
  world = """
    filler Gem
    key Key
    room Hall
      chest Mat
      chest Shrine forbids Key, Gem
      chest Jar forbids Key
    room East
      chest Crate
    room West
      chest Sack
    room Garden
      chest Pond
    room Moon
      chest Crater
    door Hall to East spends Key
    door Hall to West spends Key
    oneway East to Garden
    oneway West to Garden
    oneway Garden to Hall
    start Hall
    goal Hall
    """
  expected = """
    Seed 1

    Placement
      Hall
        Mat     Key
        Shrine  (empty)
        Jar     Gem
      East
        Crate   (empty)
      West
        Sack    (empty)
      Garden
        Pond    Gem
      Moon
        Crater  (empty)

    Spoiler guide
      Wave 1
        Take Key from Mat in Hall
        Take Gem from Jar in Hall
        You can now win in Hall
      Wave 2
        Spend Key to go from Hall to East
        Go from East to Garden (one way)
        Take Gem from Pond in Garden

    """
  with_tool(() => {
    expect run_command("- --seed 1", input: world) == CommandResult { stdout: expected }
  })
}

test "the filler stays out of both rooms that one key could open" with scenarios {
  world = """
    filler Gem
    key Key only in Mat
    room Hall
      chest Mat
      chest Shrine forbids Gem
      chest Jar
    room East
      chest Crate
    room West
      chest Sack
    room Moon
      chest Crater
    door Hall to East spends Key
    door Hall to West spends Key
    start Hall
    goal Hall
    """
  expected = """
    Seed 2

    Placement
      Hall
        Mat     Key
        Shrine  (empty)
        Jar     Gem
      East
        Crate   (empty)
      West
        Sack    (empty)
      Moon
        Crater  (empty)

    Spoiler guide
      Wave 1
        Take Key from Mat in Hall
        Take Gem from Jar in Hall
        You can now win in Hall

    """
  with_tool(() => {
    expect run_on_file(world, "--seed 2") == CommandResult { stdout: expected }
  })
}

test "a filler fills the chests that can take it, and changes nothing else" with scenarios {
  set_time_limit(120s)
  var rng = random.new(13), with_copies = 0
  with_tool(
    () => for _ in 0..200 {
      bare = samples.stingy_world(edit rng, samples.small)
      world = samples.with_filler(edit rng, bare)
      (without_line, with_line) = (samples.text_of(bare), samples.text_of(world))
      options = "- --effort {rng.between(1, 500)} -s {rng.below(1000)}"
      expect run_command("{options} --survey 3", input: with_line)
        == run_command("{options} --survey 3", input: without_line)

      before = run_command(options, input: without_line)
      after = run_command(options, input: with_line)
      if before.exit_code != 0 {
        expect after == before
        continue
      }

      (counted, contents) =
        model.add_filler(world, printout.placement_on(before.stdout, bare), "Penny")
      expect after.exit_code == 0 and after.stderr == ""
      expect printout.placement_on(after.stdout, counted) == contents
      printout.expect_to_finish_by(after.stdout, counted)
      model.expect_good(counted, contents)
      with_copies += Int(after.stdout.contains("Penny"))
    }
  )

  expect with_copies > 50
}

// ---- Surveys

test "a survey prints how the seeds play" with scenarios {
  world = """
    item Rod
    item 2 Gem
    room Hall
      chest Urn
      chest Vase needs Rod
      chest Jar needs Gem and Rod
    start Hall
    goal Hall needs Gem
    """
  expected = """
    Seeds shuffled: 2,000

    First wave with the goal in reach
        3  100.0%  {"#".repeat(50)}

    Item  Mean wave  Chests seen in  Likeliest chest
    Rod         1.0               1  Urn (100.0%)
    Gem         2.5               2  Vase (100.0%)

    """
  with_tool(() => {
    result = run_command("- --survey 2000", input: world)
    lines = result.stdout.lines()
    expect lines[1].starts_with("Reachability tests: ")
    expect lines[..1] + lines[2..] == expected.lines()
  })
}

test "a survey stops at the first seed that fails, and can't pass the last seed" with scenarios {
  with_tool(() => {
    result = run_command("- --survey 50 -s 9 --effort 10", input: crypt.replace("key 2", "key"))
    expect result.exit_code == 1 and result.stderr.starts_with("treasure: seed 9: found no")
    expect run_command("crypt --survey 1 -s 18446744073709551615").exit_code == 0
    expect run_command("crypt --survey 2 -s 18446744073709551615")
      == refusal(2, "the survey runs past the last seed")
    expect run_on_file(tomb, "--seed 18446744073709551615 --survey 2")
      == refusal(2, "the survey runs past the last seed")
    expect run_command("crypt --survey 0").exit_code == 2
  })
}

test "a survey leaves out the filler" with scenarios {
  expected = """
    Seeds shuffled: 10
    Reachability tests: 50

    First wave with the goal in reach
        2  100.0%  ##################################################

    Item  Mean wave  Chests seen in  Likeliest chest
    Lamp        1.0               1  Well (100.0%)

    """
  with_tool(() => {
    expect run_command("- --survey 10", input: small_change) == CommandResult { stdout: expected }
  })
}
