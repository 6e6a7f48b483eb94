// Ways to price the locks. A lock's price is how many of its keys a player has to have found, spent
// or not, before a sweep goes through it.
import random { Rng }
import ./bits { Bits, Wide }
import ./logic { Logic }
import ./sweep { Sweep }

// A lock's safe price is one more than the number of keys that could be spent anywhere else while
// it stays shut. A player who has found that many has one left for it, whatever they've done.
pub fn safe_prices(logic: Logic, every_item: [Size]) -> List<Size> {
  var sweep = Sweep(logic), prices = List<Size>()
  sweep.set_prices(List.filled(logic.locks.size, 0))
  for id, lock in logic.locks {
    sweep.set_price(id, none)
    sweep.run(every_item, [])
    sweep.set_price(id, 0)
    spent_elsewhere =
      logic.locks.count(other => { other.key == lock.key and sweep.reached.has(other.opened) })

    prices.push(spent_elsewhere + 1)
  }

  prices
}

// Says of each kind of key whether its safe prices ask too much, even with every other item in
// hand. They do if they shut off a room for good, or leave too few chests for the keys themselves.
pub fn tight_kinds(logic: Logic, every_item: [Size], safe: [Size], allowed: [Wide]) -> List<Bool> {
  var sweep = Sweep(logic), in_hand = copy every_item, places = Wide.empty(logic.chest_count)
  sweep.set_prices(List.filled(logic.locks.size, 0))
  sweep.run(in_hand, [])
  everywhere = sweep.reached.words_below(logic.place_count)

  var is_tight = List<Bool>()
  for key in logic.keys {
    for id, lock in logic.locks {
      sweep.set_price(id, if lock.key == key { safe[id] } else { 0 })
    }

    var lacks_chests = false
    for copies in 0..every_item[key] {
      in_hand[key] = copies
      sweep.run(in_hand, [])
      places.set_to_shared(allowed[key], sweep.reached)
      lacks_chests = lacks_chests or places.count() <= copies
    }

    in_hand[key] = every_item[key]
    sweep.run(in_hand, [])
    reached = sweep.reached.words_below(logic.place_count)
    is_tight.push(lacks_chests or reached != everywhere)
  }

  is_tight
}

// Prices the locks as one random player would find them: the first Iron lock that they open costs
// one Iron key, the second two, and so on. That allows for any placement which that player could
// finish, but others may be stranded by it. A lock that they never open keeps its safe price.
pub fn prices_for_one_game(
  logic: Logic,
  every_item: [Size],
  safe: [Size],
  edit sweep: Sweep,
  edit rng: Rng,
) -> List<Size> {
  var prices = copy safe, spent = List<Size>.filled(logic.keys.size, 0)
  for lock in 0..logic.locks.size { sweep.set_price(lock, none) }
  sweep.run(every_item, [])
  loop {
    var choices = sweep.shut_locks()
    choices.retain(id => spent[logic.locks[id].kind] < every_item[logic.locks[id].key])
    chosen = rng.choice(choices) else return prices
    kind = logic.locks[chosen].kind
    spent[kind] += 1
    prices[chosen] = spent[kind]
    sweep.unlock(chosen)
    sweep.spread([])
  }
}
