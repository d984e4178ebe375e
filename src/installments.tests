import ./helpers { day }

fn amounts(owed: Amount, count: Count, minimum: Amount = 0) -> List<Money> {
  Terms { first_due: day("2026-02-01"), count, minimum }.installments(owed).map(one => one.amount)
}

test "the earliest installments carry the odd cents" {
  expect amounts(100.02, 4) == [25.01, 25.01, 25, 25]
  expect amounts(0.02, 4) == [0.01, 0.01]
}

test "a small catch-up takes fewer installments" {
  expect amounts(59.99, 12, minimum: 20) == [30, 29.99]
  expect amounts(60, 12, minimum: 20) == [20, 20, 20]
  expect amounts(5, 12, minimum: 20) == [5]
}

test "a short month doesn't move the later due dates" {
  installments = Terms { first_due: day("2026-01-31"), count: 3 }.installments(3)
  expect installments.map(one => "{one.due}") == ["2026-01-31", "2026-02-28", "2026-03-31"]
}

test "installments can't run off the calendar" {
  expect amounts(1_000_000_000, Int.max_value()) fails :beyond_calendar
}

// Changes a catch-up of 300, which was due in thirds from February 1.
fn resized(owed: Amount, first_due: Str) -> List<Text> {
  thirds = Terms { first_due: day("2026-02-01"), count: 3 }.installments(300)
  terms = Terms { first_due: day(first_due), count: 2, minimum: 20 }
  terms.resize(thirds, owed).map(one => "{one.due} {one.amount}")
}

test "a smaller catch-up comes off the latest installments, whatever the minimum" {
  expect resized(300, "2026-09-01")
    == ["2026-02-01 100.00", "2026-03-01 100.00", "2026-04-01 100.00"]
  expect resized(200, "2026-09-01") == ["2026-02-01 100.00", "2026-03-01 100.00"]
  expect resized(100.01, "2026-09-01") == ["2026-02-01 100.00", "2026-03-01 0.01"]
  expect resized(0, "2026-09-01").is_empty()
}

test "only an increase is spread, and installments on one day become one" {
  expect resized(340.01, "2026-04-01")
    == ["2026-02-01 100.00", "2026-03-01 100.00", "2026-04-01 120.01", "2026-05-01 20.00"]
}

test "an increase may be due before the installments that were already there" {
  expect resized(339.99, "2026-02-15")
    == ["2026-02-01 100.00", "2026-02-15 39.99", "2026-03-01 100.00", "2026-04-01 100.00"]
}
