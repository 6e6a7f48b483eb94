// Ways to price the locks. A lock's price is how many of its keys a player has to have found, spent
// or not, before a reachability test goes through it.
import random { Rng }
import ./bits { Bits }
import ./chart { Chart }
import ./outfit { Outfitter }
import ./reach { Reach }

// Returns for each lock the others of its kind that can't be got to while it stays shut.
pub fn locks_behind<D: Bits, C: Bits>(chart: Chart<D, C>, equipped: Reach<D, C>) -> List<D.Mask> {
  List.filled_by(chart.layout.locks.size, id => {
    var reach = copy equipped, others = copy chart.locks
    others.remove(id)
    reach.pay_for(others)
    reach.roam(chart)

    var behind = D.empty_mask()
    kin = chart.locks_of(chart.layout.locks[id].kind)
    kin.within(others).without(reach.opened).each(lock => D.add_to_mask(edit behind, lock))
    behind
  })
}

// A lock's safe price is one more than the number of keys that could be spent anywhere else while
// it stays shut. A player who has found that many has one left for it, whatever they've done.
pub fn safe_prices<D: Bits, C: Bits>(chart: Chart<D, C>, behind: [D.Mask]) -> List<Size> {
  List.filled_by(chart.layout.locks.size, id => {
    kin = chart.locks_by_kind[chart.layout.locks[id].kind]
    chart.locks.count_in(kin) - chart.locks.count_in(behind[id])
  })
}

// Says of each kind of key whether its safe prices ask too much, even with every other item in
// hand. They do if they shut off a room for good, or leave too few chests for the keys themselves.
pub fn tight_kinds<D: Bits, C: Bits>(
  chart: Chart<D, C>,
  safe: [Size],
  allowed: [Frozen<C>],
) -> List<Bool> {
  layout = chart.layout
  outfitter = Outfitter(chart, safe)
  var everywhere = outfitter.with_every_item(), is_tight = List<Bool>()
  everywhere.pay_for(chart.locks)
  everywhere.roam(chart)

  outfitter.each_lacking(layout.keys, (key, edit reach) => {
    var others = copy chart.locks, lacks_chests = false
    others.remove_mask(chart.locks_by_kind[is_tight.size])
    reach.pay_for(others)
    reach.roam(chart)
    for copies in 0..layout.copies(key) {
      lacks_chests = lacks_chests or reach.spots().within(allowed[key]).count() <= copies
      outfitter.give(edit reach, key, 1)
    }

    is_tight.push(lacks_chests or reach.areas != everywhere.areas)
  })

  is_tight
}

// Prices the locks as one random player would find them: the first Iron lock that they open costs
// one Iron key, the second two, and so on. That allows for any placement which that player could
// finish, but others may be stranded by it. A lock that they never open keeps its safe price.
pub simd fn prices_for_one_game<D: Bits, C: Bits>(
  chart: Chart<D, C>,
  equipped: Reach<D, C>,
  safe: [Size],
  edit rng: Rng,
) -> List<Size> {
  var prices = copy safe, reach = copy equipped, keyless = chart.no_gates()
  loop {
    choices = reach.facing().without(keyless)
    if choices.is_empty() { return prices }
    chosen = choices.member_at(rng.below(choices.count()))
    reach.open(chart, chosen)
    reach.roam(chart)

    lock = chart.layout.locks[chosen]
    prices[chosen] = reach.opened.count_in(chart.locks_by_kind[lock.kind])
    if prices[chosen] == chart.layout.copies(lock.key) {
      keyless.add_mask(chart.locks_by_kind[lock.kind])
    }
  }
}
