test "a search's steps grow with a larger effort or board, and don't shrink with a smaller one" {
  expect for_search(each(0, default_effort), each(1, 100), 0).steps_left == 1_250_000_000
  expect for_search(2 * default_effort, 100, 0).steps_left == 2_500_000_000
  expect for_search(default_effort, 200, 0).steps_left == 5_000_000_000
}

test "a search with no effort may still open a branch for each need" {
  var budget = for_search(0, 100, 2)
  expect budget.is_spent()
  expect List.filled_by(3, _ => budget.pay_for_branch()) == [true, true, false]
}

test "reworking is limited by steps alone, and gets no more of them than the effort" {
  expect for_reworking(default_effort).steps_left == 300_000_000

  var budget = for_reworking(10)
  budget.spend(effort: 1_000, steps: 9)
  expect not budget.is_spent()
  budget.spend(effort: 0, steps: 1)
  expect budget.is_spent()
}
