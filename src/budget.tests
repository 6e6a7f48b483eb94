test "the later shares get what the first didn't use, or pay for what it overspent" {
  (used, next_share) = each((0, 45), (30, 30), (50, 20))
  var budget = Budget(90)
  var first = budget.take_share(3)
  first.count_visits(used)
  expect first.is_spent() == (used >= 30)

  budget.put_back(first)
  expect budget.take_share(2) == Budget(next_share)
}
