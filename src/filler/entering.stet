// The filler's question for an inquiry: does every game enter this room?
import graph { UnionFind }
import ../budget { Budget }
import ../inquiry { Promise }
import ../marks { Marks }
import ../player { Case, Player }
import ../rules { Opening }
import ../world { DoorId, ItemId, RoomId, World }
import ./detour { Target, rooms_to_shun }

pub data Entering { target: Target, districts: read Districts }

pub Entering is Promise {
  spec fn is_kept_by(self, case: Case, game: [Opening]) -> Bool {
    not @target.is_missed_by(case.world, case.contents, game)
  }

  fn is_certain(self, case: Case, player: Player, edit budget: Budget) -> Bool {
    rooms_to_shun(player, case, @target, edit budget) is none
  }

  // It looks for one kind of key whose locks are enough, and starts with the room's own district.
  fn locks_worth_trying(
    self,
    case: Case,
    player: Player,
    take choices: List<DoorId>,
    _begun: [ItemId],
    edit budget: Budget,
  ) -> List<DoorId> {
    keys = Set.of(choices.map(lock => case.key_of(lock))).keys()
    if keys.size == 1 { return choices }
    for key in keys.sorted_by(key => not @districts.joins(key, @target.room)) {
      ahead = player.ahead_without(case, [key], edit budget)
      if player.choices_for(case, [key], ahead, edit budget) is some(locks) { return locks }
    }

    choices
  }
}

// A district is some rooms that aren't sure, joined by their doors or by the keys that those take.
// Choices in separate districts seldom affect each other, and would multiply if all were tried.
pub type Districts { of_room: List<Size>, of_key: List<Size> }

pub fn Districts.new(world: World, sure: Marks) -> Districts {
  var joined = UnionFind()
  for door in world.doors {
    var parts = [door.from, door.to].filter(room => not sure.has(room))
    if door.key is some(key) { parts.push(world.rooms.size + key) }
    for part in parts { _ = joined.union(parts[0], part) }
  }

  var of_room = joined.labels(world.rooms.size + world.items.size)
  of_key = of_room.split_off(world.rooms.size)
  Districts { of_room, of_key }
}

// Says whether this key and this room are in the same district.
fn Districts.joins(self, key: ItemId, room: RoomId) -> Bool { @of_key[key] == @of_room[room] }
