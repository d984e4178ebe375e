import ./helpers {
  bare_revision, day, flat, listed_run, one_cost_records, payment, refund_rows, refund_run, release,
  returned_payment, write_off,
}
import ./installments { Terms }
import ./records { Budget, Unit }

// Ann and Di are owed 100 and 300, which Bo and Cy owe.
fn with_balances(entries: [Entry]) -> Ledger {
  var ledger = Ledger.new(Map.of_pairs([("Ann", -100), ("Di", -300), ("Bo", 240), ("Cy", 160)]))
  for entry in entries { ledger.record(entry) }
  ledger
}

test "a run pays out what was collected and released before it" {
  ledger = with_balances([
    refund_run("2026-01-15"),
    payment("2026-02-01", "Bo", 60),
    release("2026-02-15", 20),
    refund_run("2026-02-15"),
    payment("2026-02-15", "Cy", 40),
  ])
  expect refund_rows(ledger.runs) == ["2026-02-15 Ann 20.00", "2026-02-15 Di 60.00"]
  expect ledger.cash() == 40
}

test "a write-off funds nothing, so the refunds wait for the reserve" {
  var ledger = with_balances([
    payment("2026-02-01", "Bo", 240),
    write_off("2026-02-01", "Cy", 160),
    refund_run("2026-02-02"),
  ])
  expect ledger.credits.total() == 160

  ledger.record(release("2026-03-01", 200))
  ledger.record(refund_run("2026-03-01"))
  expect ledger.credits.total() == 0 and ledger.cash() == 40
}

test "a payment that's recorded late funds only later runs" {
  ledger = with_balances([
    payment("2026-02-01", "Bo", 4),
    refund_run("2026-02-15"),
    payment("2026-02-02", "Cy", 40),
    refund_run("2026-03-15"),
  ])
  expect refund_rows(ledger.runs)
    == ["2026-02-15 Ann 1.00", "2026-02-15 Di 3.00", "2026-03-15 Ann 10.00", "2026-03-15 Di 30.00"]
}

test "a run can't spend money that comes in later" {
  income = each(payment("2026-03-01", "Bo", 4), release("2026-03-01", 4))
  expect with_balances([
    income,
    payment("2026-01-01", "Cy", 1),
    refund_run("2026-02-28"),
  ]) fails :backdated_run(_)
}

test "an entry has to fit its owner's catch-up" {
  expect with_balances([payment("2026-02-01", "Ann", 1)]) fails :owes_nothing("Ann")
  expect with_balances([write_off("2026-02-01", "bo", 1)]) fails :owes_nothing("bo")
  expect with_balances([payment("2026-02-01", "Bo", 240.01)]) fails :overpaid("Bo", _, 240)
  expect with_balances([write_off("2026-02-01", "Bo", 240.01)]) fails :write_off_too_large("Bo", _)
}

test "income that's too large to add up is refused" {
  more = each(payment("2026-02-01", "Bo", 1), release("2026-02-01", 1))
  expect with_balances([
    release("2026-02-01", Money.units(Int.max_value())),
    more,
  ]) fails :too_much_money
}

test "a list is held to the cash and the credits at its place in the journal" {
  start: List<Entry> = [
    release("2026-02-01", 150),
    listed_run("2026-02-01", [("Di", 1), ("Ann", 90)]),
  ]
  expect refund_rows(with_balances(start).runs) == ["2026-02-01 Di 1.00", "2026-02-01 Ann 90.00"]
  expect with_balances(start + [listed_run("2026-02-01", [("Ann", 10), ("Di", 49)])]).cash() == 0

  beyond_credit = listed_run("2026-02-01", [("Ann", 10.01)])
  expect with_balances(start + [beyond_credit]) fails :refund_too_large("Ann", _)
  beyond_cash = listed_run("2026-02-01", [("Di", 59.01)])
  expect with_balances(start + [beyond_cash, release("2026-01-01", 9)]) fails :run_beyond_cash(_)
  expect with_balances(start + [listed_run("2026-01-31", [("Di", 1)])]) fails :backdated_run(_)
}

test "a list with one bad refund pays none of the others" {
  largest = Money.units(Int.max_value())
  bad: List<(Text, Money)> = [
    ("Ann", 1),
    ("Di", 0),
    ("Di", -1),
    ("Di", 150),
    ("Di", largest),
    ("Bo", 1),
    ("di", 1),
    ("", 1),
  ]
  before = with_balances([release("2026-02-01", 150)])
  var ledger = copy before
  expect ledger.record(listed_run("2026-03-01", [("Ann", 1), bad[each(0..bad.size)]])) fails _
  expect ledger == before
}

// The same balances, from records. Each unit was billed 500, and a share comes to as many dollars.
fn with_records(entries: [Entry]) -> Ledger {
  units: List<Unit> = [
    flat("A", "Ann", 500, 400),
    flat("D", "Di", 500, 200),
    flat("C", "Cy", 500, 660),
    flat("B", "Bo", 500, 740),
  ]
  var ledger = Ledger.from_records(one_cost_records(units, 2000))
  for entry in entries { ledger.record(entry) }
  ledger
}

fn revising(units: List<Unit>) -> Entry {
  :revision(Revision { ..bare_revision("2026-03-01"), units })
}

// Ann is refunded 50, and Di 150.
const money_moved: List<Entry> = [
  payment("2026-02-01", "Bo", 120),
  payment("2026-02-01", "Cy", 80),
  refund_run("2026-02-02"),
]

fn Ledger.rows(self) -> List<Text> {
  @debts.map((owner, debt) => "{owner} paid {debt.paid} of {debt.owed}")
    + @credits.owed.map((owner, owed) => "{owner} got {@credits.refunded(owner)} of {owed}")
}

test "a revision bills a refund that proves too large, and returns a payment that does" {
  var ledger =
    with_records(money_moved + [revising([flat("A", "Ann", 500, 590), flat("B", "Bo", 500, 550)])])
  expect ledger.runs == with_records(money_moved).runs
  expect ledger.rows() == [
    "Ann paid 0.00 of 140.00",
    "Cy paid 80.00 of 160.00",
    "Bo paid 120.00 of 120.00",
    "Ann got 50.00 of 50.00",
    "Di got 150.00 of 300.00",
    "Bo got 0.00 of 70.00",
  ]

  // Bo's money comes back no sooner than Di's.
  ledger.record(payment("2026-03-02", "Ann", 22))
  ledger.record(refund_run("2026-03-02"))
  expect refund_rows(ledger.runs)[2..] == ["2026-03-02 Di 15.00", "2026-03-02 Bo 7.00"]
}

test "owners who no longer have a balance come last, by name" {
  sold =
    revising([flat("D", "Zed", 500, 200), flat("C", "Zed", 500, 660), flat("B", "Yu", 500, 740)])
  ledger = with_records(money_moved + [sold])
  expect ledger.debts.keys() == ["Yu", "Bo", "Cy", "Di"]
  expect ledger.credits.owed.keys() == ["Ann", "Zed", "Bo", "Cy", "Di"]

  // If no money had moved, they have no rows.
  expect with_records([sold]).rows()
    == ["Yu paid 0.00 of 240.00", "Ann got 0.00 of 100.00", "Zed got 0.00 of 140.00"]
}

test "an entry below a revision is judged by its figures, whatever the entry's date" {
  revised = money_moved + [revising([flat("A", "Ann", 500, 590), flat("B", "Bo", 500, 550)])]
  expect with_records(revised + [payment("2026-02-20", "Ann", 140)]).cash() == 140
  expect with_records(revised + [payment("2026-02-20", "Bo", 0.01)]) fails :overpaid("Bo", _, 0)
}

test "a revision that's refused changes nothing" {
  bare = bare_revision("2026-03-01")
  (revision, reason) = each(
    (bare_revision("2026-02-01"), Problem.backdated_revision),
    (bare_revision("2026-10-02"), Problem.due_before_revision(day("2026-10-01"))),
    (
      Revision { ..bare, installments: Terms { first_due: day("2025-12-31"), count: 1 } },
      Problem.due_before_as_of(day("2025-12-31"), day("2026-01-01")),
    ),
    (Revision { ..bare, look_back_months: 13 }, Problem.missing_year(2024)),
    (Revision { ..bare, units: [flat("a", "Ann", 0, 0)] }, Problem.similar_units("A", "a")),
    (Revision { ..bare, budgets: [Budget { year: 2052, costs: [] }] }, Problem.unused_year(2052)),
    (Revision { ..bare, units: [flat("E", "ANN", 0, 0)] }, Problem.similar_owners("Ann", "ANN")),
  )
  before = with_records(money_moved)
  var ledger = copy before
  expect ledger.record(:revision(revision)) fails Problem(problem)
    and problem == :refused_revision(revision.date, reason)
  expect ledger == before
}

test "a ledger that has only balances refuses a revision" {
  expect with_balances([revising([])]) fails :refused_revision(_, :no_records)
}

test "a revision is refused if its catch-ups or credits are too large to add up" {
  largest = Money.units(Int.max_value())
  records = one_cost_records([flat("A", "Ann", 1, 0), flat("B", "Bo", 0, 1)], largest)
  var ledger = Ledger.from_records(records)
  ledger.record(each(payment("2026-02-01", "Bo", 0.01), release("2026-02-01", 0.01)))
  ledger.record(refund_run("2026-02-01"))
  before = copy ledger

  units: List<Unit> = match each(0..2) {
    0 => [flat("A", "Ann", 0, 1), flat("B", "Bo", 1, 0)]
    else => [flat("A", "Cy", 1, 0)]
  }

  expect ledger.record(revising(units)) fails :refused_revision(_, :too_much_money)
  expect ledger == before
}

test "a return that's refused changes nothing" {
  (entry, reason) = each(
    (returned_payment("2026-03-01", "Bo", 0), Problem.empty_return("Bo", day("2026-03-01"))),
    (
      returned_payment("2026-03-01", "Cy", 80.01),
      Problem.return_too_large("Cy", day("2026-03-01")),
    ),
    (returned_payment("2026-03-01", "bo", 1), Problem.return_too_large("bo", day("2026-03-01"))),
    (returned_payment("2026-02-02", "Bo", 1), Problem.backdated_return("Bo", day("2026-02-02"))),
    (
      returned_payment("2026-03-01", "Bo", 100.01),
      Problem.return_beyond_cash("Bo", day("2026-03-01"), 0.01),
    ),
  )
  before = with_balances(money_moved + [release("2026-02-03", 100)])
  var ledger = copy before
  expect ledger.record(entry) fails Problem(problem) and problem == reason
  expect ledger == before
}

test "one return may cover several payments, and a run can't spend what was returned" {
  returned: List<Entry> = [
    payment("2026-02-01", "Bo", 60),
    payment("2026-02-02", "Bo", 60),
    returned_payment("2026-02-03", "Bo", 100),
  ]
  expect refund_rows(with_balances(returned + [refund_run("2026-02-03")]).runs)
    == ["2026-02-03 Ann 5.00", "2026-02-03 Di 15.00"]
  expect with_balances(
    returned + [listed_run("2026-02-03", [("Di", 20.01)])]
  ) fails :run_beyond_cash(_)
}

test "a return that leaves no catch-up or credit drops those rows, and keeps the others' order" {
  units: List<Unit> = [
    flat("A", "Cy", 500, 500),
    flat("D", "Di", 500, 200),
    flat("C", "Zed", 500, 560),
    flat("B", "Yu", 500, 740),
  ]
  var ledger =
    with_records([payment("2026-02-01", "Cy", 80), payment("2026-02-01", "Bo", 1), revising(units)])
  expect ledger.debts.keys() == ["Cy", "Zed", "Yu", "Bo"]
  expect ledger.credits.owed.keys() == ["Cy", "Di", "Bo"]

  ledger.record(returned_payment("2026-03-02", "Cy", 80))
  expect ledger.debts.keys() == ["Zed", "Yu", "Bo"]
  expect ledger.credits.owed.keys() == ["Di", "Bo"]
    and ledger.credits.waiting.keys() == ["Di", "Bo"]
}
