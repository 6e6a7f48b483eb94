import ./parse { parse }

fn fresh_patience() -> Patience { Patience(parse("room A\nstart A\ngoal A")) }

test "patience grows up to the effort that's left, and is trimmed as that's spent" {
  var patience = fresh_patience(), meter = Meter(1000)
  patience.grow(meter)
  expect patience.amount == 512
  patience.double(meter)
  expect patience.amount == 1000

  for expected in [500, 256] {
    for _ in 0..500 { meter.count_test() }
    patience.trim(meter)
    expect patience.amount == expected
  }
}

test "patience doesn't overflow at the highest effort" {
  var patience = fresh_patience()
  for _ in 0..100 { patience.double(Meter(Int.max_value())) }
  expect patience.amount == Int.max_value()
}
