// Boils a world down to areas, the gates between them and the spots in them, with every need in a
// form that two masks can test.
//
// A level stands for "at least one Bow" or "at least two Gems". A clause is met by any of its
// levels, and a condition takes all of its clauses, of which there are at most two. That covers
// `A and (B or C)`. A longer need is split up, by giving a part of it to a helper: a hidden spot at
// the start, with a hidden item in it. So a layout is about as large as the text, however the needs
// are nested.
part proofs/layout

import graph { UnionFind }
import ./rules { is_met }
import ./world { Door, DoorId, ItemId, Need, World }

// An area is all the rooms that are joined by doorways: doors that work both ways and need nothing.
pub type AreaId = Size
pub type GateId = Size
pub type LockId = GateId
pub type Level = Size

pub type Clause = List<Level>
pub type Condition = List<Clause>

// Any other door. A one-way gate only opens from its first side.
pub data Gate { door: DoorId, sides: [AreaId; 2], is_one_way: Bool, condition: Condition }

// `kind` is the key's position in the layout's `keys`.
pub data Lock { key: ItemId, kind: Size }

// A chest, the goal or a helper.
pub data Spot { area: AreaId, condition: Condition }

pub type Role =
  | opens_ways  // A door or a chest asks for it.
  | wins        // Only the goal does.
  | treasure    // Nothing does.

pub data Layout {
  area_of: List<AreaId>,  // This has an entry for each room.
  area_count: Size,
  start: AreaId,
  gates: List<Gate>,  // The locks come first, in the order of their doors.
  locks: List<Lock>,
  keys: List<ItemId>,  // These are the keys that some lock takes.
  spots: List<Spot>,   // The chests come first, then the goal and then the helpers.
  goal: Size,
  roles: List<Role>,  // This has an entry for each of the world's items.

  // An item's levels run from its entry here to the next. The helpers' items follow the world's.
  first_level: List<Level>,
}

pub fn Layout.new(world: World) -> Layout {
  claim every hand: Hand {
    if hand.fits(result.first_level, result.spots[result.goal + 1..]) {
      result.asks_as(world, hand)
    }
  }

  (area_of, area_count) = find_areas(world)
  start = area_of[world.start]
  var compiler = Compiler { start, first_level: [0] }
  for item in world.items { compiler.add_item(item.copies) }

  var spots = List<Spot>()
  for id, chest in world.chests {
    invariant spots.size == id
    invariant every earlier, spot in spots {
      compiler.translates(world.chests[earlier].need, spot.condition)
    }

    spots.push(Spot { area: area_of[chest.room], condition: compiler.condition(chest.need) })
  }

  goal = spots.size
  spots.push(Spot {
    area: area_of[world.goal.room],
    condition: compiler.condition(world.goal.need),
  })

  var locked = List<Gate>()
  var others = List<Gate>()
  var locks = List<Lock>()
  var kinds = Map<ItemId, Size>()
  for id, door in world.doors {
    invariant compiler.translates(world.goal.need, spots[goal].condition)
    invariant every chest in 0..goal {
      compiler.translates(world.chests[chest].need, spots[chest].condition)
    }

    invariant every gate in locked + others {
      gate.door < id and compiler.translates(world.doors[gate.door].need, gate.condition)
    }

    if is_doorway(door) { continue }
    sides = [area_of[door.from], area_of[door.to]]
    condition = compiler.condition(door.need)
    gate = Gate { door: id, sides, is_one_way: door.is_one_way, condition }
    if door.key is some(key) {
      locked.push(gate)
      locks.push(Lock { key, kind: kinds.get_or_insert(key, kinds.size) })
    } else {
      others.push(gate)
    }
  }

  Layout {
    area_of,
    area_count,
    start,
    gates: locked + others,
    locks,
    keys: kinds.keys(),
    spots: spots + compiler.helpers,
    goal,
    roles: roles_in(world),
    first_level: compiler.first_level,
  }
}

pub fn Layout.copies(self, item: ItemId) -> Size { @first_level[item + 1] - @first_level[item] }

// Returns the level for having this many copies. If there are fewer, it's one that's never reached.
pub inline fn Layout.level(self, item: ItemId, copies: Int) -> Level {
  if copies <= @copies(item) { @first_level[item] + copies - 1 } else { @level_count() }
}

pub fn Layout.level_count(self) -> Size { @first_level[@first_level.size - 1] }

pub fn Layout.helper_count(self) -> Size { @spots.size - @goal - 1 }

fn is_doorway(door: Door) -> Bool {
  not door.is_one_way and door.key is none and door.need is :all_of([])
}

// Returns the area that each room is in, and how many there are.
fn find_areas(world: World) -> (List<AreaId>, Size) {
  var joined = UnionFind()
  for door in world.doors {
    if is_doorway(door) { _ = joined.union(door.from, door.to) }
  }

  var areas = Map<Size, AreaId>()
  area_of =
    List.filled_by(world.rooms.size, room => areas.get_or_insert(joined.find(room), areas.size))
  (area_of, areas.size)
}

fn roles_in(world: World) -> List<Role> {
  var roles = List<Role>.filled(world.items.size, :treasure)
  give_role(world.goal.need, :wins, edit roles)
  for chest in world.chests { give_role(chest.need, :opens_ways, edit roles) }
  for door in world.doors {
    give_role(door.need, :opens_ways, edit roles)
    if door.key is some(key) { roles[key] = :opens_ways }
  }

  roles
}

fn give_role(need: Need, role: Role, edit roles: [Role]) {
  match need {
    :carrying(item, _) => roles[item] = role
    :all_of(parts) | :any_of(parts) => for part in parts { give_role(part, role, edit roles) }
  }
}

type Compiler { start: AreaId, first_level: List<Level>, helpers: List<Spot> = [] }
  claim @helpers.size < @first_level.size

// Returns the item's first level.
fn Compiler.add_item(edit self, copies: Size) -> ignorable Level {
  first = @first_level[@first_level.size - 1]
  @first_level.push(first + copies)
  first
}

// Returns a clause that's met just when the condition is.
fn Compiler.add_helper(edit self, take condition: Condition) -> Clause {
  claim @extends(old self)
  claim every hand: Hand {
    if @fits(hand) { hand.has_any(result) == hand.meets(old condition) }
  }

  level = @add_item(1)
  @helpers.push(Spot { area: @start, condition })
  [level]
}

fn Compiler.condition(edit self, need: Need) -> Condition {
  claim @extends(old self), @translates(need, result), result.size <= 2

  match need {
    :carrying(item, copies) => [[@level(item, copies)]]
    :all_of(parts) => @all_of(parts)
    :any_of(choices) => @any_of(choices)
  }
}

fn Compiler.level(self, item: ItemId, copies: Size) -> Level {
  require item + 1 < @first_level.size - @helpers.size
  require 1 <= copies <= @first_level[item + 1] - @first_level[item]
  claim every hand: Hand {
    if @fits(hand) {
      hand.has(result) == is_met(:carrying(item, copies), hand.carried)
    }
  }

  @first_level[item] + copies - 1
}

fn Compiler.all_of(edit self, parts: [Need]) -> Condition {
  claim @extends(old self), result.size <= 2
  claim every hand: Hand {
    if @fits(hand) { hand.meets(result) == hand.meets_all(parts) }
  }

  var clauses = List<Clause>()
  for part in parts { clauses.append(@condition(part)) }

  // Pairing them off from the front makes a shallow tree of helpers, and not a long chain.
  var first = 0
  while clauses.size - first > 2 {
    // The clauses that haven't been given to a helper still say all that the parts do.
    invariant every hand: Hand {
      if @fits(hand) { hand.meets(clauses[first..]) == hand.meets_all(parts) }
    }

    clauses.push(@add_helper(copy clauses[first..first + 2]))
    first += 2
  }

  clauses.split_off(first)
}

// `A and B or C` is `(A or C) and (B or C)`.
fn Compiler.any_of(edit self, choices: [Need]) -> Condition {
  claim @extends(old self), result.size <= 2
  claim every hand: Hand {
    if @fits(hand) { hand.meets(result) == hand.meets_any(choices) }
  }

  var pair: Condition = [[]], either = List<Level>()
  for at, choice in choices {
    invariant @extends(old self), pair.size == 2 or (pair.size == 1 and pair[0].size == 0)
    invariant every hand: Hand {
      if @fits(hand) {
        (hand.meets(pair) or hand.has_any(either)) == hand.meets_any(choices[..at])
      }
    }

    condition = @condition(choice)
    match condition {
      [] => return []
      [clause] => either.extend(clause)
      else => if pair.size == 1 { pair = condition } else { either.append(@add_helper(condition)) }
    }
  }

  pair.map(clause => clause + either)
}
