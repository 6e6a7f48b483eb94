// A world as its designer wrote it, with every name resolved to a position in one of its lists.
import ./rules

pub type ItemId = Size
pub type RoomId = Size
pub type ChestId = Size
pub type DoorId = Size

// What a player must carry to pass a door, open a chest or win. Meeting it uses nothing up.
pub type Need = carrying(item: ItemId, copies: Size) | all_of(List<Need>) | any_of(List<Need>)

// `carried` counts the copies of each item.
pub fn Need.is_met_by(self, carried: [Size]) -> Bool {
  claim result == rules.is_met(self, carried)

  match self {
    :carrying(item, copies) => carried[item] >= copies
    :all_of(parts) => parts.all(part => part.is_met_by(carried))
    :any_of(parts) => parts.any(part => part.is_met_by(carried))
  }
}

pub data Item {
  name: Text,
  copies: Size = 1,
  is_key: Bool = false,  // A small key is used up by the door that it unlocks.
  only_in: List<ChestId>? = none,
}

pub data Chest {
  name: Text,
  room: RoomId,
  need: Need = :all_of([]),
  forbids: List<ItemId> = [],
  forbids_filler: Bool = false,
}

// If a door has a key, it takes one copy of that item, and then stays open.
pub data Door {
  from: RoomId,
  to: RoomId,
  need: Need = :all_of([]),
  key: ItemId? = none,
  is_one_way: Bool = false,  // It can't be passed or unlocked from the second room.
}

pub fn Door.opens_from(self, room: RoomId) -> Bool {
  room == @from or (room == @to and not @is_one_way)
}

pub fn Door.other_side(self, room: RoomId) -> RoomId {
  if room == @from { @to } else { @from }
}

pub data Goal { room: RoomId, need: Need = :all_of([]) }

pub data World {
  items: List<Item>,
  rooms: List<Text>,
  chests: List<Chest>,
  doors: List<Door>,
  start: RoomId,
  goal: Goal,
  has_warp: Bool = false,  // The player can return to the start at any time.

  // The treasure for spare chests isn't among the items, so the search never sees it.
  filler: Text? = none,
}

pub fn World.size(self) -> Int { @rooms.size + @doors.size + @chests.size }

// Returns how many copies there are of each item.
pub fn World.every_item(self) -> List<Size> { @items.map(item => item.copies) }

// Both the chest and the item have a say.
pub fn World.allows(self, item: ItemId, chest: ChestId) -> Bool {
  if item >= @items.size or chest >= @chests.size { return false }
  if @items[item].only_in is some(chests) and not chests.has(chest) { return false }
  not @chests[chest].forbids.has(item)
}
