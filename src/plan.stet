// All that's worked out once for a world, and shared by every seed.
import ./bits { Bits }
import ./chart { Chart }
import ./placer { allowed_chests }
import ./layout { Layout }
import ./outfit { Outfitter, equipped }
import ./prices { locks_behind, safe_prices, tight_kinds }
import ./reach { Reach }
import ./world { ItemId, World }

// Why no seed could work.
pub type Flaw = too_few_chests(items: i128, chests: Size) | goal_out_of_reach | no_place_for(ItemId)

// When a hasty attempt places an item. A dungeon's own keys go before the tools, which could
// otherwise leave them nowhere to go, and treasure goes last.
pub type Haste = first | second | last

pub data Plan<D: Bits, C: Bits> {
  world: read World,
  chart: Chart<D, C>,
  equipped: Reach<D, C>,
  locks_behind: List<D.Mask>,
  safe_prices: List<Size>,
  is_tight: List<Bool>,  // This says which kinds of key can't be placed at their safe prices.
  allowed: List<Frozen<C>>,
  hastes: List<Haste>,
  place_counts: List<Size>,  // Each item has at most this many chests that it could be in.
}

pub fn Plan.new<D: Bits, C: Bits>(world: World, take layout: Layout) -> Plan<D, C> {
  chart = Chart<D, C>(layout)
  allowed = allowed_chests(world, chart.no_spots())
  place_counts = count_places(chart, allowed)
  with_every_item = equipped(chart)
  behind = locks_behind(chart, with_every_item)
  safe = safe_prices(chart, behind)
  is_tight = tight_kinds(chart, safe, allowed)
  hastes: List<Haste> = List.filled_by(world.items.size, id => {
    if chart.layout.roles[id] is :treasure { return :last }
    if world.items[id].only_in is none { :second } else { :first }
  })

  Plan {
    world,
    chart,
    equipped: with_every_item,
    locks_behind: behind,
    safe_prices: safe,
    is_tight,
    allowed,
    hastes,
    place_counts,
  }
}

// Counts the chests that allow each item and can be reached without it, if keys were never used up.
fn count_places<D: Bits, C: Bits>(chart: Chart<D, C>, allowed: [Frozen<C>]) -> List<Size> {
  layout = chart.layout
  outfitter = Outfitter(chart, List.filled(layout.locks.size, 1))
  if not outfitter.with_every_item().spots().has(layout.goal) { fail Flaw.goal_out_of_reach }

  var counts = List<Size>()
  outfitter.each_lacking(outfitter.items(), (item, edit reach) => {
    outfitter.give(edit reach, item, layout.copies(item) - 1)
    counts.push(reach.spots().within(allowed[item]).count())
  })

  for item, places in counts {
    if places < layout.copies(item) { fail Flaw.no_place_for(item) }
  }

  counts
}
