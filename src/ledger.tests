test "charges add up for each analyst" {
  var ledger = Ledger(100)
  ledger.charge("bo", 0)
  ledger.charge("ann", 30)
  ledger.charge("ann", 20)

  expect ledger.by_analyst.keys() == ["bo", "ann"]
  expect ledger.spent_by("ann") == 50 and ledger.spent_by("bo") == 0
  expect ledger.spent_by("cy") == 0
  expect ledger.total == 50
}

test "the whole budget can be spent, and no more" {
  budget = each(1, 100, Int.max_value())
  var ledger = Ledger(budget)
  ledger.charge("ann", budget - 1)
  expect ledger.charge("cy", 2) fails OverBudget {}
  ledger.charge("bo", 1)
  expect ledger.charge("bo", Int.max_value()) fails OverBudget {}

  expect ledger.by_analyst == Map.of_pairs([("ann", budget - 1), ("bo", 1)])
  expect ledger.total == budget
}
