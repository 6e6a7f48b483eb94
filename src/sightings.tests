test "the sightings agree with a plain map" (additions: List<(Bool, u8, u32)>) {
  var sightings = Sightings(2, 256), plain = Map<(ItemId, ChestId), Int>()
  for (is_second, chest, times) in additions + additions {
    sightings.add(Int(is_second), chest, times)
    if times > 0 { plain.get_or_insert((Int(is_second), chest), 0) += times }
  }

  for item in 0..2 {
    places = plain.keys().filter(place => place.0 == item).sorted()
    expect sightings.of(item) == places.map(place => (place.1, plain[place]))
  }
}

test "a count goes on past what its block holds" {
  var sightings = Sightings(1, 65)
  for times in 1..=140_000 {
    sightings.add(0, 64)
    if times % 65_536 is 65_535 | 0 | 1 { expect sightings.of(0) == [(64, times)] }
  }
}
