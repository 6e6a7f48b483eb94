import random
import unicode
import ./samples

const sample = """
  # Every part of the format.
  start Old Mill
  item Fire Rod
  item 3 Shard only in Cave 2, Sack
  key 2 Iron Key

  room Old Mill
    chest Sack forbids Fire Rod, Iron Key
  room Cave 2  # A name may have a number after its first word.
    chest Nook needs Fire Rod or Shard and(2 Shard or Fire Rod)
  door Old Mill to Cave 2 needs Shard spends Iron Key
  goal Cave 2 needs 3 Shard
  """

test "every part of the format is read" {
  inner: Need = :any_of([:carrying(1, 2), :carrying(0, 1)])
  nook_need: Need = :any_of([:carrying(0, 1), :all_of([:carrying(1, 1), inner])])
  expect parse(sample) == World {
    items: [
      Item { name: "Fire Rod" },
      Item { name: "Shard", copies: 3, only_in: [1, 0] },
      Item { name: "Iron Key", copies: 2, is_key: true },
    ],
    rooms: ["Old Mill", "Cave 2"],
    chests: [
      Chest { name: "Sack", room: 0, forbids: [0, 2] },
      Chest { name: "Nook", room: 1, need: nook_need },
    ],
    doors: [Door { from: 0, to: 1, need: :carrying(1, 1), key: 2 }],
    start: 0,
    goal: Goal { room: 1, need: :carrying(1, 3) },
  }
}

test "a file from Windows reads the same" {
  expect parse("\u{feff}" + sample.replace("\n", "\r\n")) == parse(sample)
}

table BadLine | text: Str                       | message: Str {
  statement   | "gate A to B"                   | "expected item, key, filler, room, chest, door, oneway, start, goal or warp, but found 'gate'"
  taken       | "room Rod"                      | "the name 'Rod' is already taken"
  no_name     | "room"                          | "expected a name at the end of the line"
  number_name | "room 7"                        | "expected a name, but found '7'"
  reserved    | "room Way to Go"                | "expected the end of the line, but found 'to'"
  control     | "room \u{1b}[2J"                | "there's a control character in this line"
  rightward   | "room Old\u{200e}Mill"          | "there's a control character in this line"
  leftward    | "room Old\u{200f}Mill"          | "there's a control character in this line"
  arabic_mark | "room Old\u{61c}Mill"           | "there's a control character in this line"
  old_mac     | "room C\rroom D"                | "a line has to end with LF or CR LF"
  hidden      | "item \u{200b}3 Gem"            | "there's an invisible character in this line"
  grouped     | "chest C need (Rod or Rod)"     | "'need' looks like a mistyped rule: write 'needs' for a rule on a chest, a door or the goal, or else change the name"
  zero        | "item 0 Gem"                    | "a count has to be at least 1"
  huge        | "item 99999999999999999999 Gem" | "99999999999999999999 is too large a count"
  no_room     | "door A to Rod"                 | "there's no room called 'Rod'"
  same_room   | "door A to A"                   | "a door has to join two different rooms"
  no_item     | "chest C needs Gem"             | "there's no item called 'Gem'"
  no_place    | "item Gem only in Rod"          | "there's no room or chest called 'Rod'"
  not_a_key   | "door A to B spends Rod"        | "'Rod' isn't a key"
  kept_key    | "door A to B needs Key"         | "'Key' is a key, so only a door's 'spends' takes it"
  too_many    | "chest C needs 2 Rod"           | "this needs 2 of 'Rod', but the world has 1"
  unclosed    | "chest C needs (Rod"            | "expected ')' at the end of the line"
  two_starts  | "start B"                       | "there's already a start"
  warp_room   | "warp A"                        | "expected the end of the line, but found 'A'"
  counted     | "filler 1 Gem"                  | "a filler can't have a count"
  confined    | "filler Gem only in A"          | "a filler can't have an 'only in'"
  filer       | "filer Gem"                     | "expected item, key, filler, room, chest, door, oneway, start, goal or warp, but found 'filer'"
  nameless    | "filler"                        | "expected a name at the end of the line"
  namesake    | "filler Rod"                    | "the name 'Rod' is already taken"
  two_goals   | "goal A"                        | "there's already a goal"
}

fn mistake_in(text: Str) -> Mistake? {
  _ = parse(text) catch mistake { return mistake }
  none
}

const preamble = "item Rod\nkey Key\nroom A\nroom B\nstart A\ngoal B\n"

test "a mistake is reported with its line" {
  bad = each(BadLine.all)
  expect mistake_in(preamble + bad.text) == Mistake { line: 7, message: bad.message }
}

test "a one-way door has the same mistakes as any other" {
  bad = each(BadLine.all.filter(line => line.text.starts_with("door ")))
  expect mistake_in(preamble + bad.text.replace("door ", "oneway "))
    == Mistake { line: 7, message: bad.message }
}

test "a second warp is a mistake" {
  expect mistake_in("warp # by saving\n{preamble}warp")
    == Mistake { line: 8, message: "there's already a warp" }
}

test "two rooms may have doors of both kinds, and 'oneway' and 'warp' aren't reserved" {
  world = parse("""
    item warp
    key oneway key
    room oneway
    room Old warp Zone
    oneway oneway to Old warp Zone needs warp spends oneway key
    oneway Old warp Zone to oneway
    door oneway to Old warp Zone
    start oneway
    goal oneway
    """)
  expect not world.has_warp
    and world.doors == [
      Door { from: 0, to: 1, need: :carrying(0, 1), key: 1, is_one_way: true },
      Door { from: 1, to: 0, is_one_way: true },
      Door { from: 0, to: 1 },
    ]
}

table Misuse | text: Str                            | message: Str {
  second     | "filler Bead"                        | "there's already a filler"
  repeated   | "filler Gem"                         | "there's already a filler"
  namesake   | "item Gem"                           | "the name 'Gem' is already taken"
  by_chest   | "chest C needs Gem"                  | "a need can't ask for the filler"
  by_door    | "oneway A to B needs Rod or (2 Gem)" | "a need can't ask for the filler"
  spent      | "door A to B spends Gem"             | "the filler isn't a key"
  as_place   | "item Bead only in Gem"              | "there's no room or chest called 'Gem'"
}

test "there's only one filler, and nothing can ask for it" {
  bad = each(Misuse.all)
  expect mistake_in("filler Gem\n{preamble}{bad.text}") == Mistake { line: 8, message: bad.message }
}

test "the goal can't ask for the filler, even above the filler's line" {
  expect mistake_in("room A\nstart A\ngoal A needs Gem\nfiller Gem")
    == Mistake { line: 3, message: "a need can't ask for the filler" }
}

test "a chest may forbid the filler, whose word isn't reserved" {
  world = parse(preamble + "chest filler forbids Rod, Old filler, Key\nfiller Old filler\nchest C")
  expect world.filler == "Old filler" and world.items == parse(preamble).items
  expect world.chests == [
    Chest { name: "filler", room: 1, forbids: [0, 1], forbids_filler: true },
    Chest { name: "C", room: 1 },
  ]
}

test "a world needs a start, a goal and a room for each chest" {
  expect mistake_in("") == Mistake { line: none, message: "there's no 'start' line" }
  expect mistake_in("room A\nstart A") == Mistake { line: none, message: "there's no 'goal' line" }
  expect mistake_in("chest C") == Mistake { line: 1, message: "a chest has to follow its room" }
}

test "endless parentheses don't overflow the stack" {
  expect mistake_in(preamble + "chest C needs " + "(".repeat(100_000))
    == Mistake { line: 7, message: "too many nested parentheses" }
}

test "a world that's written out is read back the same" (seed: u64) {
  var rng = random.new(seed)
  var world = samples.random_world(edit rng, each(samples.small, samples.middling))
  world.chests.sort_by(chest => chest.room)
  world.start = rng.below(world.rooms.size)
  if each(false, true) { world = samples.with_one_way_doors(edit rng, world) }
  world.has_warp = rng.chance(0.5)
  if rng.chance(0.5) { world = samples.with_filler(edit rng, world) }
  expect parse(samples.text_of(world)) == world
}

fn chars_where(is_wanted: fn(Char) -> Bool) -> List<Char> {
  List.filled_by(0x10000, code => Char.of(u32(code))).filter_map(c => c).filter(c => is_wanted(c))
}

const line_breaks = "\n\u{b}\u{c}\r\u{85}\u{2028}\u{2029}"

// Returns the world without its names, which are all that an odd character may change.
fn rules_of(take world: World) -> World {
  var rules = take world
  for edit item in rules.items { item.name = "" }
  for edit room in rules.rooms { room = "" }
  for edit chest in rules.chests { chest.name = "" }
  rules
}

fn written_world(edit rng: random.Rng) -> Text {
  var world = samples.random_world(edit rng, samples.small)
  world.chests.sort_by(chest => chest.room)
  samples.text_of(world)
}

test "any kind of space separates words" {
  spaces = chars_where(c => c.is_space() and not line_breaks.contains("{c}"))
  var rng = random.new(1)
  for _ in 0..200 {
    text = written_world(edit rng)
    var pasted = ""
    for c in text.chars {
      pasted.push_char(if c == ' ' and rng.chance(0.1) { try rng.choice(spaces) } else { c })
    }

    expect parse(pasted) == parse(text)
  }
}

test "a world with an invisible character anywhere is refused, or has the rules that it shows" {
  invisibles = chars_where(c => unicode.is_default_ignorable(c))
  var rng = random.new(2), accepted = 0
  for _ in 0..2000 {
    text = written_world(edit rng)
    at = rng.below(text.size)
    world = parse("{text[..at]}{try rng.choice(invisibles)}{text[at..]}") catch _ { continue }
    expect rules_of(world) == rules_of(parse(text))
    accepted += 1
  }

  expect accepted > 50
}

test "a world with any kind of line break is refused, or has the rules that it shows" {
  line_end = each("", " # a note") + "{each(line_breaks.char_list())}"
  var rng = random.new(3)
  for _ in 0..50 {
    text = written_world(edit rng)
    lines = text.lines()
    at = rng.between(1, lines.size - 1)
    world = parse(lines[..at].join("\n") + line_end + lines[at..].join("\n")) catch _ { continue }
    expect rules_of(world) == rules_of(parse(text))
  }
}

test "a name keeps the invisible characters that are part of its spelling" {
  name = each("Heart \u{2764}\u{fe0f}", "\u{645}\u{6cc}\u{200c}\u{62e}", "Treas\u{ad}ury")
  expect parse("room {name}\nstart {name}\ngoal {name}").rooms == [name]
}

table Typo  | rule: Str | typed: Str {
  need      | "needs"   | "need"
  needs     | "needs"   | "needs"
  requiring | "needs"   | "require"
  requires  | "needs"   | "requires"
  forbid    | "forbids" | "forbid"
  forbids   | "forbids" | "forbids"
  only_in   | "only in" | "only in"
}

// Gives these words any capitals, and perhaps a colon each and a character that can't be seen.
fn carelessly(words: Str, edit rng: random.Rng) -> Text {
  var typed = List<Text>()
  for word in words.words() {
    var letters = ""
    for c in word.chars {
      letters.add(if rng.chance(0.2) { "{c}".upper_ascii() } else { "{c}" })
      if rng.chance(0.02) { letters.add("\u{ad}") }
    }

    typed.push(if rng.chance(0.3) { letters + ":" } else { letters })
  }

  typed.join(" ")
}

test "a world with a mistyped rule is refused, or has the rules that were meant" {
  typo = each(Typo.all)
  var rng = random.new(4), refused = 0
  for _ in 0..300 {
    text = written_world(edit rng)
    var lines = text.lines().map(line => "{line}")
    with_rule = List.filled_by(lines.size, at => at).filter(at => lines[at].contains(typo.rule))
    at = rng.choice(with_rule) else continue
    lines[at] = lines[at].replace(typo.rule, carelessly(typo.typed, edit rng))
    world = parse(lines.join("\n")) catch mistake {
      expect mistake.line == at + 1
      refused += 1
      continue
    }

    expect world == parse(text)
  }

  expect refused > 50
}

test "a name with a mistyped rule inside it is a mistake, which quotes the word and gives the rule" {
  (typo, declaration) = (each(Typo.all), each("item", "item 2", "key", "filler", "room", "chest"))
  var rng = random.new(5)
  for _ in 0..50 {
    typed = carelessly(typo.typed, edit rng)

    // A reserved word ends the name, and a disguised one is a mistake of its own.
    visible = typed.replace("\u{ad}", "")
    if visible.cut(' ').0 is "needs" | "forbids" | "only" { continue }
    if visible.ends_with(" in") and not typed.ends_with(" in") { continue }

    mistake = try mistake_in(preamble + "{declaration} Old Oak {typed} Rod")
    expect mistake.line == 7
    expect mistake.message.contains("'{typed}'") and mistake.message.contains("write '{typo.rule}'")
  }
}

test "a name may begin or end with a rule's word, or have one that's only like it" {
  name = each(
    "Hour of Need",
    "Need For Light",
    "Old Needle Tower",
    "The Only Shelf",
    "Only In Dreams",
    "Members Only In",
    "The Forbidden City",
  )
  world = parse(preamble + "chest {name} needs Rod forbids Key")
  expect world.chests == [Chest { name, room: 1, need: :carrying(0, 1), forbids: [1] }]
}

test "a number sign anywhere in a line is a mistake, unless it stands alone or comes first" {
  spaces = chars_where(c => c.is_space() and not line_breaks.contains("{c}"))
  var rng = random.new(6), refused = 0, comments = 0
  for _ in 0..2000 {
    lines = written_world(edit rng).lines().map(line => "{line}")
    at = rng.below(lines.size)
    column = rng.between(0, lines[at].size)
    (before, after) = (lines[at][..column], lines[at][column..])
    space = "{try rng.choice(spaces)}"
    sign = try rng.choice(["#", " #", "# ", " # ", " ##", " #\u{200b} "])
    with_line = [before + sign + after, "{before}"].map(line => {
      (lines[..at] + [line.replace(" ", space)] + lines[at + 1..]).join("\n")
    })

    words = (before + sign + after).words().list()
    word = try words.first_where(each => each.has('#'))
    if word == "#" or words[0].starts_with("#") {
      expect reading_of(with_line[0]) == reading_of(with_line[1])
      comments += 1
    } else {
      mistake = try mistake_in(with_line[0])
      expect mistake.line == at + 1 and mistake.message.starts_with("'{word}' would hide")
      refused += 1
    }
  }

  expect refused > 500 and comments > 300
}

type Reading = world(World) | mistake(Mistake)

fn reading_of(text: Str) -> Reading {
  :world(parse(text) catch mistake { return :mistake(mistake) })
}
