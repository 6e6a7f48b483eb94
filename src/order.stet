// Chooses the order in which a fill places the items.
import random { Rng }
import ./bits { Bits }
import ./placement { Placement }
import ./plan { Haste, Plan }
import ./world { ItemId }

// Returns an entry for each copy that's unplaced. A careful order starts with the items that have
// the fewest places.
pub fn placing_order<D: Bits, C: Bits>(
  plan: Plan<D, C>,
  placement: Placement,
  is_careful: Bool,
  edit rng: Rng,
) -> List<ItemId> {
  claim every item, left in placement.unplaced { result.count(id => id == item) == left }

  var order = List<ItemId>()
  order.reserve(placement.contents.size)
  for item, copies in placement.unplaced {
    invariant every other, left in placement.unplaced {
      order.count(id => id == other) == if other < item { left } else { 0 }
    }

    order.grow_by(copies, item)
  }

  rng.shuffle(edit order)
  if is_careful {
    order.sort_by_int(item => plan.place_counts[item])
    return order
  }

  by_haste(order, plan.hastes)
}

// Does what `sorted_by` would, without a branch that depends on the shuffled order.
fn by_haste(items: [ItemId], hastes: [Haste]) -> List<ItemId> {
  claim every item: ItemId {
    result.count(id => id == item) == items.count(id => id == item)
  }

  // An item whose turn it isn't is written too, and then written over.
  var sorted = List<ItemId>.filled(items.size + 1, 0), end: Size = 0
  for turn in 0..3 {
    for at, next in items {
      invariant every item: ItemId {
        sorted[..end].count(id => id == item)
          == if item >= hastes.size or Int(hastes[item]) > turn {
            0
          } else if Int(hastes[item]) == turn {
            items[..at].count(id => id == item)
          } else {
            items.count(id => id == item)
          }
      }

      invariant every item in items[..at] { item < hastes.size }

      sorted[end] = next
      end += Int(Int(hastes[next]) == turn)
    }
  }

  sorted.truncate(end)
  sorted
}
