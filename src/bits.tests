fn bits_of(numbers: [u8]) -> Bits {
  var bits = Bits(256)
  for n in numbers { bits.add(n) }
  bits
}

test "it agrees with a plain list" (left: List<u8>, right: List<u8>, removed: u8, limit: u8) {
  var shared = Bits(256), members = List<Size>()
  shared.set_to_shared(bits_of(left + right), bits_of(left))
  shared.remove(removed)
  shared.each(n => members.push(n))

  expected = Set.of(left).keys().filter(n => n != removed).sorted()
  expect members == expected.map(n => Int(n))
  expect List.filled_by(shared.count(), rank => shared.member_at(rank)) == members
  expect shared.words_below(limit)
    == bits_of(expected.filter(n => n < limit)).words[..Int(limit).ceil_div(64)]
}
