import ./helpers { listed_run, payment, refund_run, release, write_off }

// Ann and Di are owed 100 and 300, which Bo and Cy owe.
fn after(entries: [Entry]) -> Ledger {
  var ledger = Ledger.new(Map.of_pairs([("Ann", -100), ("Di", -300), ("Bo", 240), ("Cy", 160)]))
  for entry in entries { ledger.record(entry) }
  ledger
}

fn Ledger.paid(self) -> List<Text> {
  @runs.flat_map(run => run.refunds.map(refund => "{run.date} {refund.owner} {refund.amount}"))
}

test "a run pays out what was collected and released before it" {
  ledger = after([
    refund_run("2026-01-15"),
    payment("2026-02-01", "Bo", 60),
    release("2026-02-15", 20),
    refund_run("2026-02-15"),
    payment("2026-02-15", "Cy", 40),
  ])
  expect ledger.paid() == ["2026-02-15 Ann 20.00", "2026-02-15 Di 60.00"]
  expect ledger.cash() == 40
}

test "a write-off funds nothing, so the refunds wait for the reserve" {
  var ledger = after([
    payment("2026-02-01", "Bo", 240),
    write_off("2026-02-01", "Cy", 160),
    refund_run("2026-02-02"),
  ])
  expect ledger.credits.total() == 160

  ledger.record(release("2026-03-01", 200))
  ledger.record(refund_run("2026-03-01"))
  expect ledger.credits.total() == 0 and ledger.cash() == 40
}

test "a payment that's recorded late funds only later runs" {
  ledger = after([
    payment("2026-02-01", "Bo", 4),
    refund_run("2026-02-15"),
    payment("2026-02-02", "Cy", 40),
    refund_run("2026-03-15"),
  ])
  expect ledger.paid()
    == ["2026-02-15 Ann 1.00", "2026-02-15 Di 3.00", "2026-03-15 Ann 10.00", "2026-03-15 Di 30.00"]
}

test "a run can't spend money that comes in later" {
  income = each(payment("2026-03-01", "Bo", 4), release("2026-03-01", 4))
  expect after([
    income,
    payment("2026-01-01", "Cy", 1),
    refund_run("2026-02-28"),
  ]) fails :backdated_run(_)
}

test "an entry has to fit its owner's catch-up" {
  expect after([payment("2026-02-01", "Ann", 1)]) fails :owes_nothing("Ann")
  expect after([write_off("2026-02-01", "bo", 1)]) fails :owes_nothing("bo")
  expect after([payment("2026-02-01", "Bo", 240.01)]) fails :overpaid("Bo", _)
  expect after([write_off("2026-02-01", "Bo", 240.01)]) fails :write_off_too_large("Bo", _)
}

test "income that's too large to add up is refused" {
  more = each(payment("2026-02-01", "Bo", 1), release("2026-02-01", 1))
  expect after([release("2026-02-01", Money.units(Int.max_value())), more]) fails :too_much_money
}

test "a list is held to the cash and the credits at its place in the journal" {
  start: List<Entry> = [
    release("2026-02-01", 150),
    listed_run("2026-02-01", [("Di", 1), ("Ann", 90)]),
  ]
  expect after(start).paid() == ["2026-02-01 Di 1.00", "2026-02-01 Ann 90.00"]
  expect after(start + [listed_run("2026-02-01", [("Ann", 10), ("Di", 49)])]).cash() == 0

  beyond_credit = listed_run("2026-02-01", [("Ann", 10.01)])
  expect after(start + [beyond_credit]) fails :refund_too_large("Ann", _)
  beyond_cash = listed_run("2026-02-01", [("Di", 59.01)])
  expect after(start + [beyond_cash, release("2026-01-01", 9)]) fails :run_beyond_cash(_)
  expect after(start + [listed_run("2026-01-31", [("Di", 1)])]) fails :backdated_run(_)
}

test "a list with one bad refund pays none of the others" {
  largest = Money.units(Int.max_value())
  bad: List<(Text, Money)> = [
    ("Ann", 1),
    ("Di", 0),
    ("Di", -1),
    ("Di", 150),
    ("Di", largest),
    ("Bo", 1),
    ("di", 1),
    ("", 1),
  ]
  before = after([release("2026-02-01", 150)])
  var ledger = copy before
  expect ledger.record(listed_run("2026-03-01", [("Ann", 1), bad[each(0..bad.size)]])) fails _
  expect ledger == before
}
