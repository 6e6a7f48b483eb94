// Reads a world file, whose format README.md describes. The first pass declares the names and the
// second reads the rest, so a line may use a name that's declared further down.
import ./line { Line, Mistake }
import ./world { Chest, ChestId, Door, Goal, Item, ItemId, Need, RoomId, World }

type Named = item(ItemId) | filler | room(RoomId) | chest(ChestId)

type Reader {
  names: Map<Text, Named> = Map(),
  items: List<Item> = [],
  rooms: List<Text> = [],
  chests: List<Chest> = [],
  chests_by_room: List<List<ChestId>> = [],
  doors: List<Door> = [],
  start: RoomId? = none,
  goal: Goal? = none,
  has_warp: Bool = false,
  filler: Text? = none,
}

pub fn parse(text: Str) -> World {
  var reader = Reader {}, unfinished = List<(Named?, Line)>()
  for index, line_text in text.trim_prefix("\u{feff}").lines() {
    var line = Line(index + 1, line_text)
    if line.is_at_end() { continue }
    declared = reader.declare(edit line)
    unfinished.push((declared, line))
  }

  for edit entry in unfinished {
    reader.read_rest(entry.0, edit entry.1)
    entry.1.expect_end()
  }

  World {
    start: reader.start else fail Mistake { line: none, message: "there's no 'start' line" },
    goal: reader.goal else fail Mistake { line: none, message: "there's no 'goal' line" },
    items: reader.items,
    rooms: reader.rooms,
    chests: reader.chests,
    doors: reader.doors,
    has_warp: reader.has_warp,
    filler: reader.filler,
  }
}

// If the line declares a name, reads as far as the end of that name.
fn Reader.declare(edit self, edit line: Line) -> Named? {
  is_key = line.eat("key")
  if is_key or line.eat("item") {
    copies = line.count()
    name = @new_name(edit line, :item(@items.size))
    @items.push(Item { name, copies, is_key })
    :item(@items.size - 1)
  } else if line.eat("filler") {
    if @filler is not none { fail line.mistake("there's already a filler") }
    if line.is_at_number() { fail line.mistake("a filler can't have a count") }
    @filler = @new_name(edit line, :filler)
    :filler
  } else if line.eat("room") {
    name = @new_name(edit line, :room(@rooms.size))
    @rooms.push(name)
    @chests_by_room.push([])
    :room(@rooms.size - 1)
  } else if line.eat("chest") {
    room = Size.of(@rooms.size - 1) else fail line.mistake("a chest has to follow its room")
    name = @new_name(edit line, :chest(@chests.size))
    @chests_by_room[room].push(@chests.size)
    @chests.push(Chest { name, room })
    :chest(@chests.size - 1)
  } else {
    none
  }
}

fn Reader.new_name(edit self, edit line: Line, meaning: Named) -> Text {
  name = line.declared_name()
  if @names.has(name) { fail line.mistake("the name '{name}' is already taken") }
  @names[name] = meaning
  name
}

fn Reader.read_rest(edit self, declared: Named?, edit line: Line) {
  match declared {
    some(:item(item)) => if line.eat("only") { @items[item].only_in = @places(edit line) }
    some(:filler) => if line.eat("only") { fail line.mistake("a filler can't have an 'only in'") }
    some(:room(_)) => {}
    some(:chest(chest)) => {
      @chests[chest].need = @optional_need(edit line)
      if line.eat("forbids") { @read_forbidden(chest, edit line) }
    }
    none => @read_statement(edit line)
  }
}

fn Reader.read_statement(edit self, edit line: Line) {
  if line.eat("door") {
    @doors.push(@door(edit line))
  } else if line.eat("oneway") {
    @doors.push(Door { ..@door(edit line), is_one_way: true })
  } else if line.eat("start") {
    if @start is not none { fail line.mistake("there's already a start") }
    @start = @room(edit line)
  } else if line.eat("goal") {
    if @goal is not none { fail line.mistake("there's already a goal") }
    room = @room(edit line)
    @goal = Goal { room, need: @optional_need(edit line) }
  } else if line.eat("warp") {
    if @has_warp { fail line.mistake("there's already a warp") }
    @has_warp = true
  } else {
    fail line.expected("item, key, filler, room, chest, door, oneway, start, goal or warp")
  }
}

fn Reader.door(self, edit line: Line) -> Door {
  from = @room(edit line)
  line.expect_word("to")
  to = @room(edit line)
  if from == to { fail line.mistake("a door has to join two different rooms") }
  need = @optional_need(edit line)
  if not line.eat("spends") { return Door { from, to, need } }
  key = @item(edit line) else fail line.mistake("the filler isn't a key")
  if not @items[key].is_key { fail line.mistake("'{@items[key].name}' isn't a key") }
  Door { from, to, need, key }
}

fn Reader.optional_need(self, edit line: Line) -> Need {
  if not line.eat("needs") { return :all_of([]) }
  @alternatives(edit line) catch TooDeep(_) { fail line.mistake("too many nested parentheses") }
}

// `and` binds more tightly than `or`.
fn Reader.alternatives(self, edit line: Line) -> Need {
  max_depth 200  // This keeps every walk over a Need well within the stack.

  var choices = List<Need>()
  loop {
    var parts = List<Need>()
    loop {
      if line.eat("(") {
        parts.push(@alternatives(edit line))
        line.expect_word(")")
      } else {
        parts.push(@carrying(edit line))
      }

      if not line.eat("and") { break }
    }

    choices.push(if parts.size == 1 { parts.remove(0) } else { :all_of(parts) })
    if not line.eat("or") { break }
  }

  if choices.size == 1 { choices.remove(0) } else { :any_of(choices) }
}

fn Reader.carrying(self, edit line: Line) -> Need {
  copies = line.count()
  id = @item(edit line) else fail line.mistake("a need can't ask for the filler")
  item = @items[id]
  if item.is_key {
    fail line.mistake("'{item.name}' is a key, so only a door's 'spends' takes it")
  }

  if copies > item.copies {
    fail line.mistake("this needs {copies} of '{item.name}', but the world has {item.copies}")
  }

  :carrying(id, copies)
}

// Reads a list of rooms and chests. A room stands for all of its chests.
fn Reader.places(self, edit line: Line) -> List<ChestId> {
  line.expect_word("in")
  var chests = List<ChestId>()
  loop {
    name = line.name()
    match @names.get(name) {
      some(:room(room)) => chests.extend(@chests_by_room[room])
      some(:chest(chest)) => chests.push(chest)
      some(:item(_) | :filler) | none =>
        fail line.mistake("there's no room or chest called '{name}'")
    }

    if not line.eat(",") { return chests }
  }
}

fn Reader.read_forbidden(edit self, chest: ChestId, edit line: Line) {
  loop {
    match @item(edit line) {
      some(item) => @chests[chest].forbids.push(item)
      none => @chests[chest].forbids_filler = true
    }

    if not line.eat(",") { return }
  }
}

// Returns none for the filler.
fn Reader.item(self, edit line: Line) -> ItemId? {
  name = line.name()
  match @names.get(name) {
    some(:item(item)) => item
    some(:filler) => none
    some(:room(_) | :chest(_)) | none => fail line.mistake("there's no item called '{name}'")
  }
}

fn Reader.room(self, edit line: Line) -> RoomId {
  name = line.name()
  some(:room(room)) = @names.get(name) else fail line.mistake("there's no room called '{name}'")
  room
}
