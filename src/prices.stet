// Ways to price the locks. A lock's price is how many of its keys a player has to have found, spent
// or not, before a sweep goes through it.
import ./logic { Logic }
import ./sweep { Sweep }

// A lock's safe price is one more than the number of keys that could be spent anywhere else while
// it stays shut. A player who has found that many has one left for it, whatever they've done.
pub fn safe_prices(logic: Logic, every_item: [Size]) -> List<Size> {
  var sweep = Sweep(logic), prices = List<Size>()
  sweep.set_prices(List.filled(logic.locks.size, 0))
  for id, lock in logic.locks {
    sweep.set_price(id, none)
    sweep.run(every_item, [])
    sweep.set_price(id, 0)
    spent_elsewhere =
      logic.locks.count(other => { other.key == lock.key and sweep.reached.has(other.opened) })

    prices.push(spent_elsewhere + 1)
  }

  prices
}
