// Sends a player through a world whose chests are empty, with nearly every item in hand.
import ./bits { Bits }
import ./chart { Chart, Loot, Tolls }
import ./reach { Reach }
import ./world { ItemId }

pub type Outfitter<D: Bits, C: Bits> { chart: read Chart<D, C>, tolls: Tolls<D>, loot: Loot<C> }

pub fn Outfitter.new<D: Bits, C: Bits>(chart: Chart<D, C>, prices: [Size]) -> Outfitter<D, C> {
  Outfitter { chart, tolls: Tolls<D>(chart.layout, prices), loot: Loot<C>(chart.layout) }
}

// Returns how far a player gets who has every item, but opens no lock.
pub fn equipped<D: Bits, C: Bits>(chart: Chart<D, C>) -> Reach<D, C> {
  Outfitter(chart, []).with_every_item()
}

pub fn Outfitter.with_every_item(self) -> Reach<D, C> { @with_items(Reach(@chart), @items()) }

pub fn Outfitter.give(self, edit reach: Reach<D, C>, item: ItemId, copies: Size) {
  for _ in 0..copies { reach.give(@chart, @tolls, item) }
  reach.spread(@chart, @tolls, @loot)
}

// Visits each of these items in order, with how far a player gets who has every item but that one.
pub fn Outfitter.each_lacking(self, items: [ItemId], visit: fn(ItemId, edit Reach<D, C>)) {
  if items.is_empty() { return }
  listed = Set.of(items)
  @each_lacking_from(
    @with_items(Reach(@chart), @items().filter(id => not listed.has(id))),
    items,
    visit,
  )
}

// `reach` has none of these items. Each half of them shares the work of adding the other half.
fn Outfitter.each_lacking_from(
  self,
  take reach: Reach<D, C>,
  items: [ItemId],
  visit: fn(ItemId, edit Reach<D, C>),
) {
  if items is [item] {
    var lacking = take reach
    return visit(item, edit lacking)
  }

  half = items.size / 2
  @each_lacking_from(@with_items(copy reach, items[half..]), items[..half], visit)
  @each_lacking_from(@with_items(reach, items[..half]), items[half..], visit)
}

fn Outfitter.with_items(self, take reach: Reach<D, C>, items: [ItemId]) -> Reach<D, C> {
  var further = take reach
  for item in items {
    for _ in 0..@chart.layout.copies(item) { further.give(@chart, @tolls, item) }
  }

  further.spread(@chart, @tolls, @loot)
  further
}

pub fn Outfitter.items(self) -> List<ItemId> { List.filled_by(@chart.layout.roles.size, id => id) }
