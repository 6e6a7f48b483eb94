// Keeps each copy of each item in a chest of its own, while the chests that it may use change. A
// copy goes by its level, so the third Star is the one that a player finds third.
import random { Rng }
import ./bits { Bits }
import ./layout { Level }
import ./meter { Meter }
import ./world { ChestId, ItemId, World }

pub type Seating<C: Bits> {
  allowed: [Frozen<C>],
  usable: Frozen<C>,
  vacant: C,
  pub readonly items: List<ItemId>,  // These three have an entry for each copy.
  chests: List<ChestId?>,
  bounds: List<Frozen<C>>,
  holders: List<Level?>,  // This has an entry for each chest.
}

// At first no copy has a chest.
pub fn Seating.new<C: Bits>(
  world: World,
  allowed: [Frozen<C>],
  take usable: Frozen<C>,
) -> Seating<C> {
  from allowed

  var items = List<ItemId>()
  for id, item in world.items { items.grow_by(item.copies, id) }
  Seating {
    allowed,
    chests: List.filled(items.size, none),
    bounds: List.filled(items.size, usable),
    holders: List.filled(world.chests.size, none),
    vacant: usable.value,
    usable,
    items,
  }
}

pub fn Seating.contents(self) -> List<ItemId?> {
  @holders.map(holder => holder.map(level => @items[level]))
}

// Keeps these copies among these spots until they're released, and moves others to make room.
// Returns false, with them all released, if there's no way to.
pub fn Seating.confine(
  edit self,
  levels: [Level],
  spots: Frozen<C>,
  edit rng: Rng,
  edit meter: Meter,
) -> Bool {
  for level in levels { @bounds[level] = spots }
  if levels.all(level => @seat(level, edit rng, edit meter)) { return true }
  @release(levels)
  false
}

pub fn Seating.release(edit self, levels: [Level]) {
  for level in levels { @bounds[level] = @usable }
}

// A copy that would have to move, to make room for the one at an earlier place in the same list.
data Mover { level: Level, displaced_by: Size? }

// Looks breadth first for a series of moves that ends in a vacant chest.
fn Seating.seat(edit self, level: Level, edit rng: Rng, edit meter: Meter) -> Bool {
  home = @chests[level]
  if home is some(chest) {
    if @bounds[level].has(chest) { return true }
    @holders[chest] = none
    @vacant.add(chest)
  }

  var movers: List<Mover> = [Mover { level, displaced_by: none }], next: Size = 0
  var unseen = copy @usable.value
  while movers.get(next)?.level is some(mover) {
    choices = unseen.within(@bounds[mover]).within(@allowed[@items[mover]])
    free = choices.within(@vacant)
    if not free.is_empty() {
      @move_along(movers, next, free.member_at(rng.below(free.count())))
      return true
    }

    var full = choices.members()
    meter.count_visits(full.size)
    rng.shuffle(edit full)
    for chest in full {
      holder = @holders[chest] else panic("a usable chest is vacant or full")
      unseen.remove(chest)
      movers.push(Mover { level: holder, displaced_by: next })
    }

    next += 1
  }

  if home is some(chest) { @occupy(chest, level) }
  false
}

fn Seating.move_along(edit self, movers: [Mover], last: Size, vacant: ChestId) {
  var next: Size? = last, to: ChestId? = vacant
  while next is some(at) and to is some(chest) {
    Mover { level, displaced_by } = movers[at]
    @occupy(chest, level)
    (next, to) = (displaced_by, replace(edit @chests[level], chest))
  }
}

fn Seating.occupy(edit self, chest: ChestId, level: Level) {
  @holders[chest] = level
  @vacant.remove(chest)
}
