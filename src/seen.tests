test "Seen agrees with the library's Set, however the hashes collide" (
  rounds: List<List<u8>>,
  spread: u64,
) {
  var seen = Seen<u8>()
  for keys in rounds + [List.filled_by(256, n => u8(n))] + rounds {
    var plain = Set<u8>()
    for key in keys + keys { expect seen.add(key, u64(key) *% spread) == plain.add(key) }
    seen.clear()
  }
}
