// Finds the rooms that every game of an accepted placement enters, however the keys are spent.
part proofs/sure

import graph { UnionFind }
import random
import ../atlas { Atlas }
import ../budget { Budget }
import ../fences { Fences }
import ../inquiry { Promise, inquire }
import ../marks { Marks }
import ../placement { copies_in }
import ../player { Case, Player }
import ../rules { Opening }
import ../walk { Walk, Walker }
import ../world { ChestId, DoorId, ItemId, RoomId, World }
import ./detour { Target, play_around, rooms_to_shun }

// Some game misses each of the other rooms that were asked about.
pub data Findings { sure: Marks, unsettled: Set<RoomId> }

// It looks for a detour round each room, and then searches for the rooms that are still in doubt.
pub fn sure_rooms(
  world: World,
  contents: [ItemId?],
  asked: Set<RoomId>,
  for_detours: Budget,
  for_searches: Budget,
) -> Findings {
  proved require is_accepted(world, contents)
  claim are_sure(world, contents, result.sure)

  atlas = Atlas(world)
  fences = Fences(world, atlas)
  case = Case { world, contents, atlas, fences }
  stock = world.every_item()

  // The nearest rooms come first, so most are settled by the one before them.
  walk = Walk(world, atlas, [world.start], Walker { carried: stock, passes_locks: true })
  var sure = rooms_to_finish(world, contents), doubtful = List<RoomId>()
  var missed = Marks(world.rooms.size), rng = random.new(0), budget = for_detours
  for room in walk.rooms {
    if missed.has(room) { continue }
    target = Target { room, sure, stock }
    var player = Player(case)
    shunned = rooms_to_shun(player, case, target, edit budget) else {
      proof target_is_sure(case, target)
      sure.add(room)
      continue
    }

    if asked.has(room) { doubtful.push(room) }
    if not play_around(edit player, case, shunned, edit rng, edit budget) { continue }
    for other in walk.rooms {
      if not player.position.rooms.has(other) { missed.add(other) }
    }
  }

  // These rooms take a search, which tries their own districts' locks first.
  doubtful.retain(room => not missed.has(room))
  districts = Districts(world, sure)
  var left = for_searches, unsettled = Set<RoomId>()
  for at, room in doubtful {
    target = Target { room, sure, stock }
    var share = left.take_share(doubtful.size - at)
    match inquire(Entering { target, districts }, case, edit share) {
      :kept => {
        proof target_is_sure(case, target)
        sure.add(room)
      }
      :broken => {}
      :ran_out => { unsettled.add(room) }
    }

    left.put_back(share)
  }

  Findings { sure, unsettled }
}

// Returns the rooms that have the goal or an item.
fn rooms_to_finish(world: World, contents: [ItemId?]) -> Marks {
  proved require rules.is_always_winnable(world, contents)
  claim are_sure(world, contents, result)

  proof winners_enter(world, contents)
  var rooms = Marks(world.rooms.size)
  rooms.add(world.goal.room)
  for chest, held in contents {
    if held is not none { rooms.add(world.chests[chest].room) }
  }

  rooms
}

// A district is some rooms that aren't sure, joined by their doors or by the keys that those take.
// Choices in separate districts seldom affect each other, and would multiply if all were tried.
type Districts { of_room: List<Size>, of_key: List<Size> }

fn Districts.new(world: World, sure: Marks) -> Districts {
  var joined = UnionFind()
  for door in world.doors {
    var parts = [door.from, door.to].filter(room => not sure.has(room))
    if door.key is some(key) { parts.push(world.rooms.size + key) }
    for part in parts { _ = joined.union(parts[0], part) }
  }

  var of_room = joined.labels(world.rooms.size + world.items.size)
  of_key = of_room.split_off(world.rooms.size)
  Districts { of_room, of_key }
}

fn Districts.share_one(self, key: ItemId, room: RoomId) -> Bool { @of_key[key] == @of_room[room] }

// The promise that a game enters the target's room.
type Entering { target: Target, districts: read Districts }

Entering is Promise {
  spec fn is_kept_by(self, case: Case, game: [Opening]) -> Bool {
    not @target.is_missed_by(case.world, case.contents, game)
  }

  fn is_certain(self, case: Case, player: Player, edit budget: Budget) -> Bool {
    rooms_to_shun(player, case, @target, edit budget) is none
  }

  // It looks for one kind of key whose locks are enough, and starts with the room's own district.
  fn locks_worth_trying(
    self,
    case: Case,
    player: Player,
    take choices: List<DoorId>,
    _begun: [ItemId],
    edit budget: Budget,
  ) -> List<DoorId> {
    keys = Set.of(choices.map(lock => case.key_of(lock))).keys()
    if keys.size == 1 { return choices }
    for key in keys.sorted_by(key => not @districts.share_one(key, @target.room)) {
      ahead = player.ahead_without(case, [key], edit budget)
      if player.choices_for(case, [key], ahead, edit budget) is some(locks) { return locks }
    }

    choices
  }
}
