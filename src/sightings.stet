// Counts how often each item was in each chest.
//
// The counts are kept in blocks, for 64 chests each, that are only made when they're needed. So a
// count is quick to find, and a huge world doesn't need one for every pairing.
import ./world { ChestId, ItemId }

const block_size = 64

pub type Sightings {
  blocks_per_item: Size,
  block_ends: List<u32>,  // This is one more than a block's position, or 0 if it hasn't been made.
  blocks: List<[u16; block_size]> = [],
  carried: Map<(ItemId, ChestId), Int> = Map(),  // This has what didn't fit in a block's count.
}

pub fn Sightings.new(item_count: Size, chest_count: Size) -> Sightings {
  blocks_per_item = chest_count.ceil_div(block_size)
  Sightings { blocks_per_item, block_ends: List.filled(item_count * blocks_per_item, 0) }
}

pub inline fn Sightings.add(edit self, item: ItemId, chest: ChestId, times: Size = 1) {
  place = item * @blocks_per_item + chest / block_size
  if @block_ends[place] == 0 { @make_block(place) }
  edit count = @blocks[@block_ends[place] - 1][chest % block_size]
  total = Int(count) + times
  if u16.of(total) is some(fitting) {
    count = fitting
  } else {
    count = 0
    @carry(item, chest, total)
  }
}

fn Sightings.make_block(edit self, place: Size) {
  @blocks.push([0; block_size])
  @block_ends[place] = u32(@blocks.size)
}

fn Sightings.carry(edit self, item: ItemId, chest: ChestId, times: Int) {
  @carried.get_or_insert((item, chest), 0) += times
}

// Returns each chest that the item was seen in, in order, and how often.
pub fn Sightings.of(self, item: ItemId) -> List<(ChestId, Int)> {
  var places = List<(ChestId, Int)>()
  for block, end in @block_ends[item * @blocks_per_item..(item + 1) * @blocks_per_item] {
    if end == 0 { continue }
    for at, count in @blocks[end - 1] {
      chest = block * block_size + at
      times = Int(count) + (@carried.get((item, chest)) else 0)
      if times > 0 { places.push((chest, times)) }
    }
  }

  places
}
