import ./helpers { day, payment, refund_rows, refund_run, release, returned_payment, write_off }
import ./money { Amount }

// Ann and Di are owed 100 and 300, which Bo and Cy pay on the first of February and of March.
fn schedule_on(date: Str, journal: [Entry]) -> Schedule {
  balances: Balances = Map.of_pairs([("Ann", -100), ("Di", -300), ("Bo", 240), ("Cy", 160)])
  Schedule.new(balances, Terms { first_due: day("2026-02-01"), count: 2 }, journal, day(date))
}

test "at the start, the refunds match the installments month by month" {
  schedule = schedule_on(each("2026-01-01", "2026-02-01"), [])
  expect schedule.catch_ups.map(catch_up => catch_up.installments.map(bill => bill.amount))
    == [[120, 120], [80, 80]]
  expect schedule.paid_runs.is_empty()
  expect schedule.forecast_runs.size == 2
  expect refund_rows(schedule.forecast_runs) == [
    "2026-02-01 Ann 50.00",
    "2026-02-01 Di 150.00",
    "2026-03-01 Ann 50.00",
    "2026-03-01 Di 150.00",
  ]
}

test "an overdue installment isn't counted on" {
  schedule = schedule_on("2026-02-02", [payment("2026-02-01", "Bo", 120), refund_run("2026-02-02")])
  expect schedule.catch_ups.map(catch_up => catch_up.overdue) == [0, 80]
  expect schedule.paid_runs.size == 1
  expect refund_rows(schedule.paid_runs) == ["2026-02-02 Ann 30.00", "2026-02-02 Di 90.00"]
  expect schedule.credits[0]
    == Credit { owner: "Ann", owed: 100, refunded: 30, forecast: 50, unfunded: 20 }
}

test "reserve money brings refunds forward, and later collections repay it" {
  schedule = schedule_on("2026-01-10", [release("2026-01-05", 300)])
  expect schedule.forecast_runs.size == 2
  expect refund_rows(schedule.forecast_runs) == [
    "2026-01-10 Ann 75.00",
    "2026-01-10 Di 225.00",
    "2026-02-01 Ann 25.00",
    "2026-02-01 Di 75.00",
  ]
  expect schedule.released == 300 and schedule.cash == 300 and schedule.surplus == 300
}

test "a write-off leaves refunds unfunded, but doesn't reduce them" {
  schedule = schedule_on("2026-01-10", [write_off("2026-01-05", "Cy", 160)])
  expect schedule.credits.map(credit => (credit.owed, credit.unfunded)) == [(100, 40), (300, 120)]
}

test "the journal can't hold what hasn't happened yet" {
  expect schedule_on("2026-01-10", [release("2026-01-11", 1)]) fails :future_entry(_, _)
}

test "credits that are too large to add up are refused" {
  (first, second) = each((Int.min_value(), 0), (-Int.max_value(), -1))
  balances: Balances = Map.of_pairs([("Ann", Money.units(first)), ("Di", Money.units(second))])
  terms = Terms { first_due: day("2026-02-01"), count: 2 }
  expect Schedule.new(balances, terms, [], day("2026-01-01")) fails :too_much_money
}

test "a balance can't belong to a blank name" {
  expect json.decode_strict<Balances>(`{"Bo": 1}`).size == 1
  expect json.decode_strict<Balances>(`{" ": 1}`) fails json.Error { .. }
}

type Cents = Int where 0 <= it <= 3000
type Balance = Int where -3000 <= it <= 3000
type Day = Int where 0 <= it <= 120
type Months = Int where 1 <= it <= 5
type Owner = Int where 0 <= it <= 3

type Step =
  | pays(Owner, Cents)
  | bounces(Owner, Cents)
  | forgiven(Owner, Cents)
  | releases(Cents)
  | refunds

fn nth_day(number: Day) -> Date {
  day("2026-01-01").plus_days(number) else panic("it's in 2026")
}

// Keeps the steps that the ledger accepts. Their dates are in no order.
fn journal_of(balances: Balances, steps: [(Day, Step)]) -> List<Entry> {
  var ledger = Ledger.new(balances)
  for (number, step) in steps {
    date = "{nth_day(number)}"
    ledger.record(match step {
      :pays(owner, cents) => payment(date, "{owner}", Money.units(cents))
      :bounces(owner, cents) => returned_payment(date, "{owner}", Money.units(cents))
      :forgiven(owner, cents) => write_off(date, "{owner}", Money.units(cents))
      :releases(cents) => release(date, Money.units(cents))
      :refunds => refund_run(date)
    }) catch _ {}
  }

  ledger.journal
}

fn total_of(runs: [RefundRun], owner: Str) -> Money {
  runs.sum(run => run.refunds.filter(refund => refund.owner == owner).sum(refund => refund.amount))
}

test "whatever happens, the schedule accounts for every cent" (
  cents: [Balance; 3],
  count: Months,
  steps: List<(Day, Step)>,
  today: Day,
) {
  balances: Balances = Map.of_pairs([
    ("0", Money.units(cents[0])),
    ("1", Money.units(cents[1])),
    ("2", Money.units(cents[2])),
    ("3", Money.units(-cents.sum())),
  ])
  journal = journal_of(balances, steps.filter(step => step.0 <= today))
  schedule =
    Schedule.new(balances, Terms { first_due: day("2026-02-01"), count }, journal, nth_day(today))

  expect schedule.catch_ups.size == balances.count((_, balance) => balance > 0)
  expect schedule.credits.size == balances.count((_, balance) => balance < 0)
  for catch_up in schedule.catch_ups {
    expect catch_up.paid == journal.sum(entry => match entry {
      :payment(paid) if paid.owner == catch_up.owner => Money(paid.amount)
      :returned_payment(returned) if returned.owner == catch_up.owner => -returned.amount
      else => Money(0)
    })
  }

  for credit in schedule.credits {
    expect credit.refunded == total_of(schedule.paid_runs, credit.owner)
    expect credit.forecast == total_of(schedule.forecast_runs, credit.owner)
  }

  // Refunds fall short by just what won't be collected, less what the reserve makes up.
  released = journal.sum(entry => if entry is :release(given) { given.amount } else { Money(0) })
  gap = schedule.catch_ups.sum(catch_up => catch_up.overdue + catch_up.written_off) - released
  expect schedule.released == released
  expect schedule.credits.sum(credit => credit.unfunded) == max(gap, 0)
  expect schedule.surplus == max(-gap, 0)

  // The forecast spends no installment before it's due.
  bills = schedule.catch_ups.flat_map(catch_up => catch_up.installments)
  var spent: Money = 0
  for run in schedule.forecast_runs {
    spent += run.refunds.sum(refund => refund.amount)
    due = bills.filter(bill => schedule.on <= bill.due <= run.date).sum(bill => bill.outstanding)
    expect spent <= schedule.cash + due
  }
}

test "any balances get a schedule, unless they're too large to add up" (
  balances: Balances,
  released: Amount,
  count: Months,
) {
  var income = i128(released.units), owed: i128 = 0
  for _, balance in balances {
    if balance > 0 { income += i128(balance.units) } else { owed -= i128(balance.units) }
  }

  terms = Terms { first_due: day("2026-02-01"), count }
  journal = [release("2026-01-01", released), refund_run("2026-01-01")]
  if max(income, owed) > i128(Int.max_value()) {
    expect Schedule.new(balances, terms, journal, day("2026-01-01")) fails :too_much_money
    return
  }

  schedule = Schedule.new(balances, terms, journal, day("2026-01-01"))
  expect i128(schedule.credits.sum(credit => credit.unfunded.units)) == max(owed - income, 0)
  expect i128(schedule.surplus.units) == max(income - owed, 0)
}
