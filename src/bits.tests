fn bits_of<B: Bits>(numbers: [Size], size: Size) -> B {
  var bits = B.empty(size)
  for n in numbers { bits.add(n) }
  bits
}

fn in_order(numbers: [Size]) -> List<Size> { Set.of(numbers).keys().sorted() }

fn expect_like_lists<B: Bits>(size: Size, some_numbers: [u16], other_numbers: [u16]) {
  left: List<Size> = some_numbers.map(n => Int(n) * 37 % size)
  right: List<Size> = other_numbers.map(n => Int(n) * 37 % size)
  bits = bits_of<B>(left, size)
  members = in_order(left)
  expect bits.members() == members and bits.is_empty() == left.is_empty()
  expect List.filled_by(bits.count(), rank => bits.member_at(rank)) == members
  expect bits.last() == members.last()
  expect bits.first_where(n => n % 3 == 0)
    == members.find_where(n => n % 3 == 0).map(at => members[at])
  expect right.all(n => bits.has(n) == left.has(n))
  expect bits.within(bits_of<B>(right, size)).members() == members.filter(n => right.has(n))

  var rest = copy bits
  for n in right { rest.remove(n) }
  expect rest.members() == members.filter(n => not right.has(n))
  expect rest == bits.without(bits_of<B>(right, size))
  expect rest.has_same_members(bits) == (rest.members() == members)

  var mask = B.empty_mask()
  for n in right { B.add_to_mask(edit mask, n) }
  expect bits.count_in(mask) == members.count(n => right.has(n))
  rest.add_mask(mask)
  expect rest.members() == in_order(left + right)
  rest.remove_mask(mask)
  expect rest.members() == members.filter(n => not right.has(n))

  for n in left { B.remove_from_mask(edit mask, n) }
  expect bits.count_in(mask) == 0
    and bits_of<B>(right, size).count_in(mask) == in_order(right).count(n => not left.has(n))

  rest.set_to(bits)
  rest.add_all(bits_of<B>(right, size))
  expect rest.members() == in_order(left + right)
  rest.clear()
  expect rest.is_empty()
}

test "each kind of set agrees with a plain list" (left: List<u16>, right: List<u16>) {
  expect_like_lists<Bits64>(64, left, right)
  expect_like_lists<Bits128>(128, left, right)
  expect_like_lists<Bits512>(512, left, right)
  expect_like_lists<Wide>(300, left, right)
}

test "a full set has each number at its own rank" {
  every_number = List<u16>.filled_by(512, n => u16(n))
  expect_like_lists<Bits64>(64, every_number, [0, 63])
  expect_like_lists<Bits512>(512, every_number, [0, 511])
  expect_like_lists<Wide>(512, every_number, [0, 511])
}
