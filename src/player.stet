// A player who stands for many games at once. It's proved that no move loses sight of any of them,
// so whatever is true where each order of its locks ends is true of every game.
//
// It never wastes a key on a lock between two rooms that it has entered. A real player gains
// nothing by that, so may as well leave it to the end, which is where `choices` allows for it.
part proofs/player, proofs/safe_locks, proofs/choices

import ./atlas { Atlas }
import ./budget { Budget }
import ./fences { Fences }
import ./marks { Marks }
import ./rules { Opening }
import ./world { Chest, ChestId, Door, DoorId, ItemId, Need, RoomId, World }

// The placement that's being played.
pub data Case { world: read World, contents: [ItemId?], atlas: read Atlas, fences: read Fences }

pub fn Case.key_of(self, lock: DoorId) -> ItemId {
  @world.doors[lock].key else panic("only a lock is a choice")
}

// `spent` counts the copies of each key that went on the way to these rooms.
pub data Position { rooms: Marks, chests: Marks, spent: List<u32> }

// `leads` has what's still shut in those rooms. It saves searching, and no proof relies on it.
pub data Player { position: Position, found: List<Size>, leads: List<Opening> }

// How far a game could get before it opens a further lock that takes one of the `only` keys. With
// no such list, it's about all the locks.
data Preview { player: read Player, only: [ItemId]? }

// A player who's looking ahead opens locks without spending anything.
type Pace = playing | looking_ahead

pub fn Player.new(case: Case) -> Player {
  proved require case.fences.fits(case.world)
  claim result.is_valid(case)
  claim result.position.stands_for_all(case)

  world = case.world
  position = Position {
    rooms: Marks(world.rooms.size),
    chests: Marks(world.chests.size),
    spent: List.filled(world.items.size, 0),
  }

  var player = Player { position, found: List.filled(world.items.size, 0), leads: [] }
  player.enter(case, world.start)
  proof start_stands_for_all(case, player.position)
  player
}

// Opens all that needs no key, and each lock whose safe price has been found.
pub fn Player.settle(edit self, case: Case, edit budget: Budget) {
  proved require @is_valid(case)
  claim @is_valid(case)
  claim @position.keeps_games(case, (old self).position)

  @follow_leads(case, :playing, edit budget, (_, _) => false)
  budget.count_visits(@found.size)
  @forget_spending(case)
}

fn Player.follow_leads(
  edit self,
  case: Case,
  pace: Pace,
  edit budget: Budget,
  stops_at: fn(Player, Door) -> Bool,
) {
  proved require @is_valid(case)
  claim @is_valid(case), @position.includes((old self).position)
  claim if pace is :playing { @position.keeps_games(case, (old self).position) }

  var at: Size = 0, has_moved = false
  while at < @leads.size or has_moved {
    if at >= @leads.size {
      (at, has_moved) = (0, false)
      continue
    }

    budget.count_lead()
    is_open = match @leads[at] {
      :door(id) => @try_door(case, id, pace, stops_at)
      :chest(id) => @try_chest(case, id)
    }

    if is_open {
      _ = @leads.swap_remove(at)
      has_moved = true
    } else {
      at += 1
    }
  }
}

// Once every lock of a kind is safe, it no longer matters how many of its keys were spent. Without
// that count, more games come to the same position.
fn Player.forget_spending(edit self, case: Case) {
  proved require @is_valid(case)
  claim @is_valid(case)
  claim @position.keeps_games(case, (old self).position)

  for key, price in case.fences.dearest {
    if @found[key] >= price { @position.spent[key] = 0 }
  }

  proof less_spending_keeps_games(case, (old self).position, @position)
}

fn Player.try_door(
  edit self,
  case: Case,
  id: DoorId,
  pace: Pace,
  stops_at: fn(Player, Door) -> Bool,
) -> Bool {
  proved require @is_valid(case)
  claim @is_valid(case), @position.includes((old self).position)
  claim if pace is :playing { @position.keeps_games(case, (old self).position) }

  door = case.world.doors[id]
  if @is_past(door) { return true }
  if not @is_facing(door) or stops_at(self, door) { return false }
  key = door.key else {
    @cross(case, id)
    proof free_door_keeps_games(case, old self, @position, id)
    return true
  }

  if pace is :looking_ahead {
    @cross(case, id)
  } else {
    if @found[key] < case.fences.prices[id] { return false }
    proof safe_lock_is_opened(case, self, id, key)
    @unlock(case, id)
  }

  true
}

fn Player.try_chest(edit self, case: Case, id: ChestId) -> Bool {
  proved require @is_valid(case)
  claim @is_valid(case), @position.includes((old self).position)
  claim @position.keeps_games(case, (old self).position)

  if @position.chests.has(id) { return true }
  if not @can_reach(case.world.chests[id]) { return false }
  @position.chests.add(id)
  if case.contents[id] is some(item) { @found[item] += 1 }
  proof loot_is_counted(case, (old self).position, @position, id)
  proof chest_keeps_games(case, old self, @position, id)
  true
}

pub fn Player.unlock(edit self, case: Case, id: DoorId) {
  proved require @is_valid(case)
  claim @is_valid(case), @position.includes((old self).position)
  claim @position.keeps_games_by(case, (old self).position, id)

  door = case.world.doors[id]
  key = door.key else panic("only a lock is unlocked")
  if @is_past(door) or not @is_facing(door) { panic("only a way on is unlocked") }
  @cross(case, id)
  @position.spent[key] += 1
  proof spending_is_fenced(case, (old self).position, @position, id, key)
  proof lock_keeps_games(case, (old self).position, @position, id, key)
}

fn Player.cross(edit self, case: Case, id: DoorId) {
  proved require @is_valid(case), id < case.world.doors.size, @faces(case.world.doors[id])
  claim @is_valid(case), @position.is_through((old self).position, case.world.doors[id])
  claim @found == old @found, @position.spent == old @position.spent

  door = case.world.doors[id]
  @enter(case, door.from)
  @enter(case, door.to)
  proof crossing_is_fenced(case, (old self).position, @position, id)
}

fn Player.enter(edit self, case: Case, room: RoomId) {
  claim every other: Int {
    @position.rooms.holds(other) == (other == room or (old self).position.rooms.holds(other))
  }

  claim @found == old @found, @position.spent == old @position.spent
  claim @position.chests == old @position.chests

  if @position.rooms.has(room) { return }
  @position.rooms.add(room)
  for door in case.atlas.doors[room] { @leads.push(:door(door)) }
  for chest in case.atlas.chests[room] { @leads.push(:chest(chest)) }
}

// Returns the locks that a game could go on by, or none if it could end here.
pub fn Player.choices(self, case: Case, edit budget: Budget) -> List<DoorId>? {
  proved require @is_valid(case)
  claim if result is some(locks) { @goes_on_by(case, locks) }

  @choices_by(case, Preview { player: self, only: none }, edit budget)
}

// Returns a player who has gone on through every door that it doesn't stop at, and spent nothing.
pub fn Player.look_ahead(
  self,
  case: Case,
  edit budget: Budget,
  stops_at: fn(Player, Door) -> Bool,
) -> Player {
  proved require @is_valid(case)
  claim result.is_valid(case), result.position.includes(@position)

  var ahead = copy self
  ahead.follow_leads(case, :looking_ahead, edit budget, stops_at)
  ahead
}

// Returns how far a game could get before it opens a further lock that takes one of these keys.
pub fn Player.ahead_without(self, case: Case, keys: [ItemId], edit budget: Budget) -> Player {
  proved require @is_valid(case)
  claim result.is_valid(case), result.position.includes(@position)

  @look_ahead(case, edit budget, (ahead, door) => {
    door.key is some(key) and (keys.has(key) or ahead.found[key] == 0)
  })
}

// Returns the locks of these kinds that a game could go on by, if those are all that need trying.
// They aren't if the player who has gone `ahead` without these keys has come to more of them.
pub fn Player.choices_for(
  self,
  case: Case,
  keys: [ItemId],
  ahead: Player,
  edit budget: Budget,
) -> List<DoorId>? {
  proved require @is_valid(case), ahead.is_valid(case), ahead.position.includes(@position)
  claim if result is some(locks) { @goes_on_by(case, locks) }

  @choices_by(case, Preview { player: ahead, only: keys }, edit budget)
}

// This confirms that the preview has gone as far as it can, since the leads aren't proved.
fn Player.choices_by(self, case: Case, preview: Preview, edit budget: Budget) -> List<DoorId>? {
  proved require @is_valid(case),
    preview.player.is_valid(case),
    preview.player.position.includes(@position)
  claim if result is some(locks) { @goes_on_by(case, locks) }

  (world, ahead) = (case.world, preview.player)
  budget.count_visits(world.chests.size + world.doors.size)
  for id, chest in world.chests {
    if not ahead.position.chests.has(id) and ahead.can_reach(chest) { return none }
  }

  var locks = List<DoorId>()
  for id, door in world.doors {
    // Each door so far is a choice, or can't take a game out of the preview.
    invariant every earlier in 0..id { preview.accounts_for(world, @position, locks, earlier) }

    if @is_past(door) or not ahead.is_facing(door) { continue }
    if door.key is some(key) and preview.asks_about(key) {
      if not @is_facing(door) { return none }
      if @position.spent[key] < ahead.found[key] { locks.push(id) }
    } else if not ahead.is_past(door) and ahead.found[try door.key] > 0 {
      return none
    }
  }

  for lock in locks {
    budget.count_visits(world.doors.size)
    if @must_open(world, preview, lock) {
      proof each_game_makes_a_choice(case, self, preview, locks, lock)
      return locks
    }
  }

  none
}

// Says whether there's a key for this lock, however many are wasted in the rooms behind the player.
fn Player.must_open(self, world: World, preview: Preview, lock: DoorId) -> Bool {
  claim if result { @is_sure_of(world, preview, lock) }

  door = world.doors[lock]
  key = door.key else return false
  if not preview.asks_about(key) or @is_past(door) or not @is_facing(door) { return false }
  var wasted = 0
  for id, other in world.doors {
    invariant wasted
      == range_list(0, id).count(earlier => preview.could_waste(world, @position, earlier, key))

    if other.key == key and @is_past(other) and preview.player.is_facing(other) { wasted += 1 }
  }

  wasted < @found[key]
}

fn Preview.asks_about(self, key: ItemId) -> Bool { @only?.has(key) else true }

pub inline fn Player.is_past(self, door: Door) -> Bool {
  claim result == @position.surrounds(door)

  @position.rooms.has(door.from) and @position.rooms.has(door.to)
}

pub inline fn Player.is_facing(self, door: Door) -> Bool {
  claim result == @faces(door)

  (@position.rooms.has(door.from) or (not door.is_one_way and @position.rooms.has(door.to)))
    and door.need.is_met_by(@found)
}

pub inline fn Player.can_reach(self, chest: Chest) -> Bool {
  claim result == @reaches(chest)

  @position.rooms.has(chest.room) and chest.need.is_met_by(@found)
}
