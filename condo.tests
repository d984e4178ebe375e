import ./src/helpers {
  bare_revision, day, flat, listed_run, payment, refund_rows, refund_run, release, returned_payment,
  write_off,
}

const example: [u8] = embed "examples/linden-court.json"

fn unfunded_refunds(source: [u8], today: Date) -> List<Text> {
  schedule = Case.from_json(source).schedule(today)
  schedule.credits.map(credit => "{credit.owner} {credit.unfunded}")
}

test "the example in README.md" {
  expect unfunded_refunds(example, Date { year: 2026, month: 8, day: 15 })
    == ["Ana Ruiz 0.00", "Chloe Park 0.00"]
  expect unfunded_refunds(example, day("2026-09-02")) == ["Ana Ruiz 454.41", "Chloe Park 492.04"]
}

fn Case.mid_august(self) -> Schedule { @schedule(day("2026-08-15")) }

fn Case.refusal(self) -> Text? {
  _ = @mid_august() catch problem { return "{problem}" }
  none
}

// A revision on the usual terms of the tests below, with any more members that it gives.
fn revision_json(gives: Str = "", date: Str = "2026-08-14", first_due: Str = "2026-10-01") -> Text {
  terms = "\{\"first_due\": \"{first_due}\", \"count\": 2, \"minimum\": 50.00}"
  more = if gives.is_empty() { "" } else { ", {gives}" }
  "\{\"type\": \"revision\", \"date\": \"{date}\", \"installments\": {terms}{more}}"
}

// The example, with more entries at the end of its journal.
fn example_then(entries: [Text]) -> Case {
  last = `"amount": 200.00}`
  Case.from_json(example.utf8_lossy().replace(last, "{last}, {entries.join(", ")}"))
}

fn example_revised(gives: Str) -> Case { example_then([revision_json(gives)]) }

const smaller_2a = `
  {"name": "2A", "old_share": 80.0, "corrected_share": 85,
   "deeds": [{"owner": "Eva Lind", "from": "2010-06-01"},
             {"owner": "Femi Cole", "from": "2025-03-15"}]}
  `

const g1 = `
  {"name": "G1", "old_share": 62.0, "corrected_share": 62.0,
   "deeds": [{"owner": "Ana Ruiz", "from": "2015-04-01"}]}
  `

fn units_json(units: [Str]) -> Text { "\"units\": [{units.join(", ")}]" }

test "the corrections use the records as last revised, and no other entry" {
  var case = example_revised(units_json([smaller_2a]))
  expect case.corrections().balances.map((owner, balance) => "{owner} {balance}") == [
    "Ana Ruiz -1354.67",
    "Chloe Park -1489.20",
    "Dev Shah 1110.64",
    "Eva Lind 562.61",
    "Femi Cole 1170.62",
  ]

  var edited = Case.from_json(example)
  edited.records.units[3].corrected_share = 85
  case.journal.push(payment("2026-08-15", "Nobody", 1))
  expect case.corrections() == edited.corrections()
}

test "a revision that leaves unsound records is refused, with its date and the reason" {
  (gives, reason) = each(
    (
      copy `"look_back_months": 48`,
      "there's no budget for 2022, which has days inside the look-back limit",
    ),
    (units_json([smaller_2a, smaller_2a]), "unit 2A is listed twice"),
    (
      units_json([g1.replace("Ana Ruiz", "ana ruiz")]),
      `the deeds name "Ana Ruiz" and "ana ruiz", which differ only in spaces or capitals`,
    ),
  )
  case = example_revised(gives)
  refusal = "the revision on 2026-08-14 is refused: {reason}"
  expect case.corrections() fails Problem(problem) and "{problem}" == refusal
  expect case.refusal() == refusal
}

test "a revision can't mend records that are refused as first written" {
  var case = example_revised(`"look_back_months": 24`)
  case.records.look_back_months = 48
  expect case.corrections() fails :missing_year(2022)
  expect case.mid_august() fails :missing_year(2022)
}

const smaller_1a = `
  {"name": "1A", "old_share": 80.0, "corrected_share": 70,
   "deeds": [{"owner": "Dev Shah", "from": "2019-02-01"}]}
  `

const g1_sold = `
  {"name": "G1", "old_share": 62.0, "corrected_share": 62.0,
   "deeds": [{"owner": "Ana Ruiz", "from": "2015-04-01"},
             {"owner": "Gus Hale", "from": "2026-01-01", "takes_over_past": true}]}
  `

const no_exemption = `"categories": {"elevator": {}}`

// The schedule for August 15, in which the run of August 10 has to stand.
fn Case.revised_schedule(self) -> Schedule {
  schedule = @mid_august()
  expect refund_rows(schedule.paid_runs[..1])
    == ["2026-08-10 Ana Ruiz 528.13", "2026-08-10 Chloe Park 571.87"]
  schedule
}

fn Case.then(self, entries: [Entry]) -> Case { Case { ..self, journal: @journal + entries } }

fn catch_up_of(schedule: Schedule, owner: Str) -> CatchUp {
  schedule.catch_ups.first_where(one => one.owner == owner) else panic("{owner} has a catch-up")
}

fn credit_of(schedule: Schedule, owner: Str) -> Credit {
  schedule.credits.first_where(one => one.owner == owner) else panic("{owner} has a credit")
}

fn dues_of(schedule: Schedule, owner: Str) -> List<Text> {
  catch_up_of(schedule, owner).installments.map(bill => "{bill.due} {bill.amount}")
}

fn forecast_on(schedule: Schedule, date: Str) -> List<Text> {
  refund_rows(schedule.forecast_runs).filter_map(row => copy try row.strip_prefix("{date} "))
}

test "an appeal adds to one owner's installments, and cuts another's short" {
  schedule = example_revised(units_json([smaller_2a])).revised_schedule()
  expect dues_of(schedule, "Dev Shah")
    == ["2026-08-01 284.20", "2026-09-01 284.20", "2026-10-01 413.22", "2026-11-01 129.02"]
  expect dues_of(schedule, "Eva Lind")
    == ["2026-08-01 241.81", "2026-09-01 241.80", "2026-10-01 79.00"]

  eva = catch_up_of(schedule, "Eva Lind")
  expect eva.written_off == 200 and eva.overdue == 41.81
  expect forecast_on(schedule, "2026-11-01") == ["Ana Ruiz 33.57", "Chloe Park 37.26"]
}

test "an owner who has paid too much is refunded like any other" {
  case = example_revised(units_json([smaller_1a]))
  expect case.corrections().balances["Dev Shah"] == 7.33

  schedule = case.revised_schedule()
  dev = catch_up_of(schedule, "Dev Shah")
  expect dev.owed == 300 and dev.paid == 300 and credit_of(schedule, "Dev Shah").owed == 292.67
  expect dues_of(schedule, "Dev Shah") == ["2026-08-01 284.20", "2026-09-01 15.80"]
  expect forecast_on(schedule, "2026-09-01")
    == ["Ana Ruiz 292.17", "Chloe Park 330.44", "Dev Shah 113.63"]
}

test "such an owner can't pay more, and can be listed for just what they're owed" {
  case = example_revised(units_json([smaller_1a]))
  expect case.then([payment("2026-08-15", "Dev Shah", 0.01)]).mid_august() fails :overpaid(
    "Dev Shah",
    _,
    0,
  )

  funded = case.then([release("2026-08-15", 300)])
  schedule = funded.then([listed_run("2026-08-15", [("Dev Shah", 292.67)])]).revised_schedule()
  expect refund_rows(schedule.paid_runs[1..]) == ["2026-08-15 Dev Shah 292.67"]
  expect funded.then([listed_run("2026-08-15", [("Dev Shah", 292.68)])])
    .mid_august() fails :refund_too_large("Dev Shah", _)
}

test "an owner who was refunded too much has a catch-up, whether or not the run is listed" {
  var case = example_revised(no_exemption)
  if each(false, true) {
    case.journal[3] = listed_run("2026-08-10", [("Ana Ruiz", 528.13), ("Chloe Park", 571.87)])
  }

  expect case.corrections().balances["Ana Ruiz"] == -207.85
  schedule = case.revised_schedule()
  expect credit_of(schedule, "Ana Ruiz")
    == Credit { owner: "Ana Ruiz", owed: 528.13, refunded: 528.13, forecast: 0, unfunded: 0 }
  expect catch_up_of(schedule, "Ana Ruiz").owed == 320.28
  expect dues_of(schedule, "Ana Ruiz") == ["2026-10-01 160.14", "2026-11-01 160.14"]
  expect credit_of(schedule, "Dev Shah").owed == 568.19
  expect refund_rows(schedule.forecast_runs).filter(row => row.contains("Dev Shah"))
    == ["2026-09-01 Dev Shah 196.84", "2026-10-01 Dev Shah 214.77", "2026-11-01 Dev Shah 156.58"]
}

test "such an owner can pay below the revision, but not above it" {
  var case = example_revised(no_exemption)
  paid = case.then([payment("2026-08-15", "Ana Ruiz", 100)])
  expect forecast_on(paid.revised_schedule(), "2026-08-15") == ["Dev Shah 100.00"]

  case.journal.insert(5, payment("2026-08-13", "Ana Ruiz", 100))
  expect case.mid_august() fails :owes_nothing("Ana Ruiz")
}

test "a forgotten deed moves a credit to the buyer, and bills the seller for what she was sent" {
  schedule = example_revised(units_json([g1_sold])).revised_schedule()
  expect catch_up_of(schedule, "Ana Ruiz").owed == 528.13
  expect dues_of(schedule, "Ana Ruiz") == ["2026-10-01 264.07", "2026-11-01 264.06"]
  expect schedule.catch_ups.map(one => one.owner)
    == ["Dev Shah", "Eva Lind", "Femi Cole", "Ana Ruiz"]
  expect schedule.credits.map(one => one.owner) == ["Gus Hale", "Chloe Park", "Ana Ruiz"]
  expect forecast_on(schedule, "2026-09-01") == ["Gus Hale 592.78", "Chloe Park 411.86"]
}

test "undoing a revision brings back neither a write-off nor the old due dates" {
  shorter = revision_json(`"look_back_months": 12`)
  once = example_then([shorter]).revised_schedule()
  expect not once.catch_ups.any(one => one.owner == "Eva Lind")
  expect not once.credits.any(one => one.owner == "Eva Lind")
  expect dues_of(once, "Dev Shah") == ["2026-08-01 284.20", "2026-09-01 149.91"]
    and once.surplus == 300

  longer = revision_json(`"look_back_months": 24`, date: "2026-08-15")
  twice = example_then([shorter, longer]).revised_schedule()
  eva = catch_up_of(twice, "Eva Lind")
  expect eva.owed == 725.41 and eva.written_off == 0 and eva.overdue == 0
  expect dues_of(twice, "Eva Lind") == ["2026-10-01 362.71", "2026-11-01 362.70"]
  expect dues_of(twice, "Dev Shah")
    == ["2026-08-01 284.20", "2026-09-01 149.91", "2026-10-01 209.25", "2026-11-01 209.24"]
}

test "a revision may empty a budget" {
  schedule = example_revised(`"budgets": [{"year": 2025, "costs": []}]`).revised_schedule()
  expect credit_of(schedule, "Ana Ruiz").owed == 636.40
  expect catch_up_of(schedule, "Femi Cole").installments
      .map(bill => (bill.amount, bill.outstanding))
    == [(497.22, 0), (16.76, 13.98)]
}

fn changes(case: Case) -> List<Text> {
  case.revised_schedule().revisions.flat_map(
    revision => revision.changes.map(one => "{revision.date} {one.owner} {one.before} {one.after}")
  )
}

test "each revision shows the balances that it changed" {
  expect changes(example_revised(units_json([smaller_2a]))) == [
    "2026-08-14 Ana Ruiz -1473.81 -1354.67",
    "2026-08-14 Chloe Park -1595.85 -1489.20",
    "2026-08-14 Dev Shah 852.60 1110.64",
    "2026-08-14 Eva Lind 725.41 562.61",
    "2026-08-14 Femi Cole 1491.65 1170.62",
  ]

  sold = revision_json(units_json([g1_sold]))
  undone = revision_json(units_json([g1]), date: "2026-08-15")
  expect changes(example_then([sold, undone])) == [
    "2026-08-14 Ana Ruiz -1473.81 0.00",
    "2026-08-14 Gus Hale 0.00 -1473.81",
    "2026-08-15 Ana Ruiz 0.00 -1473.81",
    "2026-08-15 Gus Hale -1473.81 0.00",
  ]
}

test "a revision that gives only its date and terms changes no figure" {
  revisions: List<RevisionSummary> = [RevisionSummary { date: day("2026-08-14"), changes: [] }]
  expect example_revised("").mid_august()
    == Schedule { ..Case.from_json(example).mid_august(), revisions }
}

fn paid(owner: Name, amount: Amount) -> Entry { payment("2026-09-01", owner, amount) }

fn returned(owner: Name, amount: Amount) -> Entry { returned_payment("2026-09-04", owner, amount) }

// The example's schedule for September 5, with more entries at the end of its journal.
fn september(entries: [Entry]) -> Schedule {
  Case.from_json(example).then(entries).schedule(day("2026-09-05"))
}

fn outstanding_of(schedule: Schedule, owner: Str) -> List<Money> {
  catch_up_of(schedule, owner).installments.map(bill => bill.outstanding)
}

test "a payment that's returned in full leaves the schedule as it was" {
  schedule = example_then([
    `{"type": "payment", "date": "2026-09-01", "owner": "Dev Shah", "amount": 268.40}`,
    `{"type": "returned_payment", "date": "2026-09-04", "owner": "Dev Shah", "amount": 268.40}`,
  ]).schedule(day("2026-09-05"))
  expect schedule == september([])

  dev = catch_up_of(schedule, "Dev Shah")
  expect dev.paid == 300 and dev.overdue == 268.40
  expect schedule.catch_ups.sum(one => one.paid) == 800 and schedule.cash == 0
}

test "part of a payment may be returned, and a run shares out the rest" {
  entries = [paid("Femi Cole", 494.44), returned("Femi Cole", 94.44)]
  femi = catch_up_of(september(entries), "Femi Cole")
  expect femi.paid == 900 and femi.overdue == 94.44
  expect outstanding_of(september(entries), "Femi Cole") == [0, 94.44, 497.21]
  expect refund_rows(september(entries + [refund_run("2026-09-05")]).paid_runs[1..])
    == ["2026-09-05 Ana Ruiz 192.05", "2026-09-05 Chloe Park 207.95"]
}

test "an owner can pay the returned money again, and no more" {
  bounced = [paid("Dev Shah", 552.60), returned("Dev Shah", 552.60)]
  schedule = september(bounced + [payment("2026-09-05", "Dev Shah", 552.60)])
  expect outstanding_of(schedule, "Dev Shah") == [0, 0, 0]
  expect forecast_on(schedule, "2026-09-05") == ["Ana Ruiz 265.32", "Chloe Park 287.28"]
  expect september(bounced + [payment("2026-09-05", "Dev Shah", 552.61)]) fails :overpaid(
    "Dev Shah",
    _,
    552.60,
  )
}

test "a return leaves a write-off as it is" {
  eva = catch_up_of(september([paid("Eva Lind", 100), returned("Eva Lind", 100)]), "Eva Lind")
  expect eva.written_off == 200 and eva.overdue == 283.61
}

test "a write-off that the payment had reached doesn't come back, but can be entered again" {
  bounced = [paid("Eva Lind", 725.41), returned("Eva Lind", 725.41)]
  eva = catch_up_of(september(bounced), "Eva Lind")
  expect eva.paid == 0 and eva.written_off == 0 and eva.overdue == 483.61
  expect september(bounced + [write_off("2026-09-05", "Eva Lind", 200)]) == september([])
}

// Gives 1A a corrected share.
fn survey_of_1a(date: Str, corrected_share: Share) -> Entry {
  :revision(Revision {
    ..bare_revision(date),
    units: [flat("1A", "Dev Shah", 80, corrected_share)],
  })
}

test "a revision doesn't count a payment that was returned" {
  schedule = september([
    paid("Dev Shah", 268.40),
    returned("Dev Shah", 268.40),
    survey_of_1a("2026-09-05", 70),
  ])
  dev = catch_up_of(schedule, "Dev Shah")
  expect dev.owed == 300 and dev.paid == 300 and credit_of(schedule, "Dev Shah").owed == 292.67
}

const two_payments: List<Entry> = [paid("Dev Shah", 268.40), paid("Eva Lind", 100)]

test "a payment may be returned in parts, or on the day that it was made" {
  returns: List<Entry> = each(
    [returned("Eva Lind", 60), returned("Eva Lind", 40)],
    [returned_payment("2026-09-01", "Eva Lind", 100)],
  )
  expect september(two_payments + returns) == september(two_payments[..1])
}

test "a bad return refuses the schedule, but not the corrections" {
  evas = "the returned payment for Eva Lind on"
  too_large = "2026-09-04 is more than they've paid, less earlier returns"
  refused: List<(List<Entry>, Text)> = [
    ([returned("Eva Lind", 100.01)], "{evas} {too_large}"),
    ([returned("Eva Lind", 60), returned("Eva Lind", 40.01)], "{evas} {too_large}"),
    ([returned("Eva Lind", 0)], "{evas} 2026-09-04 has an amount of zero"),
    ([returned("Ana Ruiz", 1)], "the returned payment for Ana Ruiz on {too_large}"),
    (
      [returned_payment("2026-08-31", "Eva Lind", 100)],
      "{evas} 2026-08-31 is dated before an entry above it",
    ),
    (
      [returned("Eva Lind", 100), refund_run("2026-09-03")],
      "the refund run on 2026-09-03 is dated before an entry above it",
    ),
  ]
  (entries, refusal) = refused[each(0..refused.size)]
  case = Case.from_json(example).then(two_payments + entries)
  expect case.schedule(day("2026-09-05")) fails Problem(problem) and "{problem}" == refusal
  expect case.corrections() == Case.from_json(example).corrections()
}

// The run of August 10 spent Dev's first payment.
test "money that was already refunded can't be returned until other money covers it" {
  bounced = returned("Dev Shah", 300)
  expect september([paid("Eva Lind", 100), bounced]) fails Problem(problem)
    and "{problem}"
      == "the returned payment for Dev Shah on 2026-09-04 is more than the cash in hand, "
        + "so 200.00 has to be released or collected above it to cover the refunds paid"

  schedule = september([paid("Eva Lind", 100), release("2026-09-04", 200), bounced])
  expect catch_up_of(schedule, "Dev Shah").overdue == 568.40 and schedule.cash == 0
  expect schedule.paid_runs == september([]).paid_runs
}

test "such a return is dated no earlier than the money that covers it" {
  covered = release("2026-09-05", 300)
  expect september([covered, returned("Dev Shah", 300)]) fails :backdated_return("Dev Shah", _)

  schedule = september([covered, returned_payment("2026-09-05", "Dev Shah", 300)])
  expect catch_up_of(schedule, "Dev Shah").paid == 0
  expect schedule.paid_runs == september([]).paid_runs
}

// The revision leaves Dev with a balance of 7.33, so he's waiting for 561.07 of what he has paid.
const overpaid: List<Entry> = [paid("Dev Shah", 268.40), survey_of_1a("2026-09-02", 70)]

test "an owner isn't refunded a payment that bounced below a revision" {
  expect credit_of(september(overpaid), "Dev Shah").owed == 561.07
  expect september(overpaid + [returned("Dev Shah", 268.40)]) == september(overpaid[1..])
}

test "what a waiting refund doesn't cover is outstanding, on its old day" {
  schedule = september(
    overpaid + [
      listed_run("2026-09-03", [("Dev Shah", 100)]),
      release("2026-09-04", 400),
      returned("Dev Shah", 500),
    ]
  )
  dev = catch_up_of(schedule, "Dev Shah")
  expect dev.owed == 107.33 and dev.paid == 68.40 and dev.overdue == 38.93
  expect dues_of(schedule, "Dev Shah") == ["2026-08-01 107.33"]
  expect credit_of(schedule, "Dev Shah")
    == Credit { owner: "Dev Shah", owed: 100, refunded: 100, forecast: 0, unfunded: 0 }
}

test "a later revision adds to the catch-up as the return left it" {
  schedule = september(overpaid + [returned("Dev Shah", 268.40), survey_of_1a("2026-09-05", 80)])
  expect dues_of(schedule, "Dev Shah")
    == ["2026-08-01 284.20", "2026-09-01 15.80", "2026-10-01 276.30", "2026-11-01 276.30"]
}
