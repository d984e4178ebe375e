// Payments that the bank takes back.
import ../condo { Amount, Credit, Entry, Name, Problem }
import ../src/helpers {
  day, listed_run, payment, refund_rows, refund_run, release, returned_payment, write_off,
}
import ./linden_court {
  catch_up_of, credit_of, dues_of, example, forecast_on, outstanding_of, revision, september,
  surveyed,
}

fn paid(owner: Name, amount: Amount) -> Entry { payment("2026-09-01", owner, amount) }

fn returned(owner: Name, amount: Amount) -> Entry { returned_payment("2026-09-04", owner, amount) }

const two_payments: List<Entry> = [paid("Dev Shah", 268.40), paid("Eva Lind", 100)]

// The revision leaves Dev with a balance of 7.33, so he's waiting for 561.07 of what he has paid.
const overpaid: List<Entry> = [
  paid("Dev Shah", 268.40),
  revision(units: [surveyed("1A", 70)], date: "2026-09-02"),
]

test "a payment that's returned in full leaves the schedule as it was" {
  schedule = september([paid("Dev Shah", 268.40), returned("Dev Shah", 268.40)])
  expect schedule == september([])

  dev = catch_up_of(schedule, "Dev Shah")
  expect dev.paid == 300 and dev.overdue == 268.40
  expect schedule.catch_ups.sum(one => one.paid) == 800 and schedule.cash == 0
}

test "part of a payment may be returned, and a run shares out the rest" {
  entries = [paid("Femi Cole", 494.44), returned("Femi Cole", 94.44)]
  femi = catch_up_of(september(entries), "Femi Cole")
  expect femi.paid == 900 and femi.overdue == 94.44
  expect outstanding_of(september(entries), "Femi Cole") == [0, 94.44, 497.21]
  expect refund_rows(september(entries + [refund_run("2026-09-05")]).paid_runs[1..])
    == ["2026-09-05 Ana Ruiz 192.05", "2026-09-05 Chloe Park 207.95"]
}

test "a payment may be returned in parts, or on the day that it was made" {
  returns: List<Entry> = each(
    [returned("Eva Lind", 60), returned("Eva Lind", 40)],
    [returned_payment("2026-09-01", "Eva Lind", 100)],
  )
  expect september(two_payments + returns) == september(two_payments[..1])
}

test "an owner can pay the returned money again, and no more" {
  bounced = [paid("Dev Shah", 552.60), returned("Dev Shah", 552.60)]
  schedule = september(bounced + [payment("2026-09-05", "Dev Shah", 552.60)])
  expect outstanding_of(schedule, "Dev Shah") == [0, 0, 0]
  expect forecast_on(schedule, "2026-09-05") == ["Ana Ruiz 265.32", "Chloe Park 287.28"]
  expect september(bounced + [payment("2026-09-05", "Dev Shah", 552.61)]) fails :overpaid(
    "Dev Shah",
    _,
    552.60,
  )
}

test "a payment below a return is judged by what the return left, whatever its date" {
  again = payment("2026-09-02", "Dev Shah", 552.60)
  schedule = september([paid("Dev Shah", 552.60), returned("Dev Shah", 552.60), again])
  expect catch_up_of(schedule, "Dev Shah").paid == 852.60

  above = [paid("Dev Shah", 552.60), again, returned("Dev Shah", 552.60)]
  expect september(above) fails :overpaid("Dev Shah", _, 0)
}

test "a return leaves a write-off as it is" {
  eva = catch_up_of(september([paid("Eva Lind", 100), returned("Eva Lind", 100)]), "Eva Lind")
  expect eva.written_off == 200 and eva.overdue == 283.61
}

test "a write-off that the payment had reached doesn't come back, but can be entered again" {
  bounced = [paid("Eva Lind", 725.41), returned("Eva Lind", 725.41)]
  eva = catch_up_of(september(bounced), "Eva Lind")
  expect eva.paid == 0 and eva.written_off == 0 and eva.overdue == 483.61
  expect september(bounced + [write_off("2026-09-05", "Eva Lind", 200)]) == september([])
}

test "a bad return refuses the schedule, but not the corrections" {
  evas = "the returned payment for Eva Lind on"
  too_large = "2026-09-04 is more than they've paid, less earlier returns"
  refused: List<(List<Entry>, Text)> = [
    ([returned("Eva Lind", 100.01)], "{evas} {too_large}"),
    ([returned("Eva Lind", 60), returned("Eva Lind", 40.01)], "{evas} {too_large}"),
    ([returned("Eva Lind", 0)], "{evas} 2026-09-04 has an amount of zero"),
    ([returned("Ana Ruiz", 1)], "the returned payment for Ana Ruiz on {too_large}"),
    (
      [returned_payment("2026-08-31", "Eva Lind", 100)],
      "{evas} 2026-08-31 is dated before an entry above it",
    ),
    (
      [returned("Eva Lind", 100), refund_run("2026-09-03")],
      "the refund run on 2026-09-03 is dated before an entry above it",
    ),
  ]
  (entries, refusal) = refused[each(0..refused.size)]
  case = example(two_payments + entries)
  expect case.schedule(day("2026-09-05")) fails Problem(problem) and "{problem}" == refusal
  expect case.corrections() == example().corrections()
}

// The run of August 10 spent Dev's first payment.
test "money that was already refunded can't be returned until other money covers it" {
  bounced = returned("Dev Shah", 300)
  expect september([paid("Eva Lind", 100), bounced]) fails Problem(problem)
    and "{problem}"
      == "the returned payment for Dev Shah on 2026-09-04 is more than the cash in hand, "
        + "so 200.00 has to be released or collected above it to cover the refunds paid"

  schedule = september([paid("Eva Lind", 100), release("2026-09-04", 200), bounced])
  expect catch_up_of(schedule, "Dev Shah").overdue == 568.40 and schedule.cash == 0
  expect schedule.paid_runs == september([]).paid_runs
}

test "such a return is dated no earlier than the money that covers it" {
  covered = release("2026-09-05", 300)
  expect september([covered, returned("Dev Shah", 300)]) fails :backdated_return("Dev Shah", _)

  schedule = september([covered, returned_payment("2026-09-05", "Dev Shah", 300)])
  expect catch_up_of(schedule, "Dev Shah").paid == 0
  expect schedule.paid_runs == september([]).paid_runs
}

test "a revision doesn't count a payment that was returned" {
  schedule = september([
    paid("Dev Shah", 268.40),
    returned("Dev Shah", 268.40),
    revision(units: [surveyed("1A", 70)], date: "2026-09-05"),
  ])
  dev = catch_up_of(schedule, "Dev Shah")
  expect dev.owed == 300 and dev.paid == 300 and credit_of(schedule, "Dev Shah").owed == 292.67
}

test "an owner isn't refunded a payment that bounced below a revision" {
  expect credit_of(september(overpaid), "Dev Shah").owed == 561.07
  expect september(overpaid + [returned("Dev Shah", 268.40)]) == september(overpaid[1..])
}

test "what a waiting refund doesn't cover is outstanding, on its old day" {
  schedule = september(
    overpaid + [
      listed_run("2026-09-03", [("Dev Shah", 100)]),
      release("2026-09-04", 400),
      returned("Dev Shah", 500),
    ]
  )
  dev = catch_up_of(schedule, "Dev Shah")
  expect dev.owed == 107.33 and dev.paid == 68.40 and dev.overdue == 38.93
  expect dues_of(schedule, "Dev Shah") == ["2026-08-01 107.33"]
  expect credit_of(schedule, "Dev Shah")
    == Credit { owner: "Dev Shah", owed: 100, refunded: 100, forecast: 0, unfunded: 0 }
}

test "a later revision adds to the catch-up as the return left it" {
  schedule = september(
    overpaid
      + [returned("Dev Shah", 268.40), revision(units: [surveyed("1A", 80)], date: "2026-09-05")]
  )
  expect dues_of(schedule, "Dev Shah")
    == ["2026-08-01 284.20", "2026-09-01 15.80", "2026-10-01 276.30", "2026-11-01 276.30"]
}

test "a return cuts the installments that a revision added, and the next one adds to the rest" {
  entries: List<Entry> = [
    revision(units: [surveyed("2A", 85)]),
    paid("Dev Shah", 810.64),
    revision(units: [surveyed("1A", 70)], date: "2026-09-02"),
    returned("Dev Shah", 500),
  ]
  cut = september(entries)
  dev = catch_up_of(cut, "Dev Shah")
  expect dev.owed == 610.64 and dev.paid == 610.64 and credit_of(cut, "Dev Shah").owed == 355.66
  expect dues_of(cut, "Dev Shah") == ["2026-08-01 284.20", "2026-09-01 284.20", "2026-10-01 42.24"]

  undone = september(entries + [revision(units: [surveyed("1A", 80)], date: "2026-09-05")])
  expect not undone.credits.any(one => one.owner == "Dev Shah")
  expect dues_of(undone, "Dev Shah")
    == ["2026-08-01 284.20", "2026-09-01 284.20", "2026-10-01 292.24", "2026-11-01 250.00"]
  expect outstanding_of(undone, "Dev Shah") == [0, 0, 250, 250]
}
