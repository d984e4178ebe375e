import ./helpers { day, span }

test "a budget year runs for twelve months from its first" {
  expect Period.budget_year(2024, 1).days() == 366
  expect Period.budget_year(2024, 7) == span("2024-07-01", "2025-07-01")
  expect Period.budget_year(2024, 7).last_day() == day("2025-06-30")
  expect Period.budget_year(9999, 1) fails :beyond_calendar
}

test "the look-back ends on the day before the correction takes effect" {
  expect Period.look_back(day("2026-07-01"), 36) == span("2023-07-01", "2026-07-01")
  expect Period.look_back(day("2024-02-29"), 12) == span("2023-02-28", "2024-02-29")
  expect Period.look_back(day("2026-07-01"), 0) is none
  expect Period.look_back(day("2026-07-01"), 30_000) fails :beyond_calendar
}

test "periods that only touch don't overlap" {
  year = span("2024-01-01", "2025-01-01")
  expect year.overlap(span("2025-01-01", "2026-01-01")) is none
  expect year.overlap(span("2024-12-31", "2026-01-01")) == span("2024-12-31", "2025-01-01")
}

test "a cost is prorated by the day" {
  year = span("2023-01-01", "2024-01-01")
  expect year.prorate(1000, span("2023-07-01", "2024-01-01")) == 504.11
  expect year.prorate(1000, year) == 1000
}
