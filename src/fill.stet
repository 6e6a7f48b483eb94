// Places items, each in a chest that can be reached without it.
//
// The player is assumed to hold every item that isn't placed yet, apart from the one being placed.
// Whatever could be reached with that item in hand can still be reached once it's in such a chest,
// so when the last one is placed, everything can be reached with empty hands.
import random { Rng }
import ./bits { Bits, Wide }
import ./placement { Placement }
import ./sweep { Sweep }
import ./world { ChestId, ItemId, World }

// No chest could be found for this item.
pub data DeadEnd { item: ItemId }

// Returns the chests that may hold each item.
pub fn allowed_chests<C: Bits>(world: World, no_spots: C) -> List<C> {
  var every_chest = copy no_spots
  for chest in 0..world.chests.size { every_chest.add(chest) }
  var allowed = world.items.map(item => {
    chests = item.only_in else return every_chest
    var some_chests = copy no_spots
    for chest in chests { some_chests.add(chest) }
    some_chests
  })

  for id, chest in world.chests {
    for item in chest.forbids { allowed[item].remove(id) }
  }

  allowed
}

// `order` has an entry for each copy that's unplaced. Locks open at the sweep's prices.
pub fn fill(
  edit placement: Placement,
  order: [ItemId],
  allowed: [Wide],
  edit sweep: Sweep,
  edit rng: Rng,
  max_evictions: Int,
) {
  from constants
  claim identical(placement.world, (old placement).world)
  claim if succeeds {
    every item, left in placement.unplaced {
      left == (old placement).unplaced[item] - order.count(id => id == item)
    }
  }

  chest_count = placement.contents.size
  var vacant = Wide.empty(chest_count)
  var usable = Wide.empty(chest_count)
  var choices = Wide.empty(chest_count)
  for chest, held in placement.contents {
    if held is none { vacant.add(chest) }
  }

  var in_hand = copy placement.unplaced, evictions = Evictions(chest_count), is_swept = false
  for at, first in order {
    invariant identical(placement.world, (old placement).world)
    invariant every id, left in placement.unplaced {
      left == (old placement).unplaced[id] - order[..at].count(each => each == id)
    }

    var homeless: ItemId? = first
    while homeless is some(item) {
      invariant identical(placement.world, (old placement).world)
      invariant every id, left in placement.unplaced {
        left
          == (old placement).unplaced[id]
            - order[..at + 1].count(each => each == id)
            + Int(homeless == id)
      }

      in_hand[item] -= 1
      if sweep.is_affected_by(item) or not is_swept { sweep.run(in_hand, placement.contents) }
      is_swept = not sweep.is_affected_by(item)

      usable.set_to_shared(allowed[item], sweep.reached)
      choices.set_to_shared(usable, vacant)
      choice_count = choices.count()
      chest = if choice_count > 0 {
        choices.member_at(rng.below(choice_count))
      } else {
        if evictions.count >= max_evictions { fail DeadEnd { item } }
        evictions.choose(usable, edit rng) else fail DeadEnd { item }
      }

      homeless = placement.lift(chest)

      // allow(slow-guard): this checks the masks against the designer's lists, once for each move.
      placement.put(item, chest)
      vacant.remove(chest)
      if homeless is some(evicted) {
        in_hand[evicted] += 1
        is_swept = false
      }
    }
  }
}

// When every chest that an item could use is full, it takes one, and the item there has to move. As
// in push-relabel matching, each full chest has an estimate of how many moves it takes to free it.
// Taking the lowest and then raising it steers the moves toward a vacant chest, and not in circles.
type Evictions { moves_to_free: List<Int>, count: Int = 0, chests_disturbed: Int = 0 }

fn Evictions.new(chest_count: Size) -> Evictions {
  Evictions { moves_to_free: List.filled(chest_count, 1) }
}

// Returns none if no series of moves can free any of these chests.
fn Evictions.choose(edit self, usable: Wide, edit rng: Rng) -> ChestId? {
  hopeless = @moves_to_free.size + 2
  var best: ChestId? = none, lowest = hopeless, second_lowest = hopeless, ties = 0
  usable.each(chest => {
    moves = @moves_to_free[chest]
    second_lowest = min(second_lowest, max(lowest, moves))
    if moves < lowest { (lowest, ties) = (moves, 0) }
    if moves == lowest {
      ties += 1
      if rng.below(ties) == 0 { best = chest }
    }
  })

  // A series of n moves passes a chest with each estimate up to n, and only the chests that have
  // been disturbed have one above 1.
  if lowest > @chests_disturbed + 1 { return none }

  chest = try best
  @count += 1
  @chests_disturbed += Int(lowest == 1)
  @moves_to_free[chest] = second_lowest + 1
  chest
}
