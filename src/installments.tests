import ./helpers { day }

fn amounts(owed: Amount, count: Count, minimum: Amount = 0) -> List<Money> {
  Terms { first_due: day("2026-02-01"), count, minimum }.installments(owed).map(one => one.amount)
}

test "the earliest installments carry the odd cents" {
  expect amounts(100.02, 4) == [25.01, 25.01, 25, 25]
  expect amounts(0.02, 4) == [0.01, 0.01]
}

test "a small catch-up takes fewer installments" {
  expect amounts(59.99, 12, minimum: 20) == [30, 29.99]
  expect amounts(60, 12, minimum: 20) == [20, 20, 20]
  expect amounts(5, 12, minimum: 20) == [5]
}

test "a short month doesn't move the later due dates" {
  installments = Terms { first_due: day("2026-01-31"), count: 3 }.installments(3)
  expect installments.map(one => "{one.due}") == ["2026-01-31", "2026-02-28", "2026-03-31"]
}

test "installments can't run off the calendar" {
  expect amounts(1_000_000_000, Int.max_value()) fails :beyond_calendar
}
