import ./src/helpers { day, listed_run, payment, refund_rows, release }

const example: [u8] = embed "examples/linden-court.json"

fn unfunded_refunds(source: [u8], today: Date) -> List<Text> {
  schedule = Case.from_json(source).schedule(today)
  schedule.credits.map(credit => "{credit.owner} {credit.unfunded}")
}

test "the example in README.md" {
  expect unfunded_refunds(example, Date { year: 2026, month: 8, day: 15 })
    == ["Ana Ruiz 0.00", "Chloe Park 0.00"]
  expect unfunded_refunds(example, day("2026-09-02")) == ["Ana Ruiz 454.41", "Chloe Park 492.04"]
}

fn Case.mid_august(self) -> Schedule { @schedule(day("2026-08-15")) }

fn Case.refusal(self) -> Text? {
  _ = @mid_august() catch problem { return "{problem}" }
  none
}

// A revision on the usual terms of the tests below, with any more members that it gives.
fn revision_json(gives: Str = "", date: Str = "2026-08-14", first_due: Str = "2026-10-01") -> Text {
  terms = "\{\"first_due\": \"{first_due}\", \"count\": 2, \"minimum\": 50.00}"
  more = if gives.is_empty() { "" } else { ", {gives}" }
  "\{\"type\": \"revision\", \"date\": \"{date}\", \"installments\": {terms}{more}}"
}

// The example, with more entries at the end of its journal.
fn example_then(entries: [Text]) -> Case {
  last = `"amount": 200.00}`
  Case.from_json(example.utf8_lossy().replace(last, "{last}, {entries.join(", ")}"))
}

fn example_revised(gives: Str) -> Case { example_then([revision_json(gives)]) }

const smaller_2a = `
  {"name": "2A", "old_share": 80.0, "corrected_share": 85,
   "deeds": [{"owner": "Eva Lind", "from": "2010-06-01"},
             {"owner": "Femi Cole", "from": "2025-03-15"}]}
  `

const g1 = `
  {"name": "G1", "old_share": 62.0, "corrected_share": 62.0,
   "deeds": [{"owner": "Ana Ruiz", "from": "2015-04-01"}]}
  `

fn units_json(units: [Str]) -> Text { "\"units\": [{units.join(", ")}]" }

test "the corrections use the records as last revised, and no other entry" {
  var case = example_revised(units_json([smaller_2a]))
  expect case.corrections().balances.map((owner, balance) => "{owner} {balance}") == [
    "Ana Ruiz -1354.67",
    "Chloe Park -1489.20",
    "Dev Shah 1110.64",
    "Eva Lind 562.61",
    "Femi Cole 1170.62",
  ]

  var edited = Case.from_json(example)
  edited.records.units[3].corrected_share = 85
  case.journal.push(payment("2026-08-15", "Nobody", 1))
  expect case.corrections() == edited.corrections()
}

test "a revision that leaves unsound records is refused, with its date and the reason" {
  (gives, reason) = each(
    (
      copy `"look_back_months": 48`,
      "there's no budget for 2022, which has days inside the look-back limit",
    ),
    (units_json([smaller_2a, smaller_2a]), "unit 2A is listed twice"),
    (
      units_json([g1.replace("Ana Ruiz", "ana ruiz")]),
      `the deeds name "Ana Ruiz" and "ana ruiz", which differ only in spaces or capitals`,
    ),
  )
  case = example_revised(gives)
  refusal = "the revision on 2026-08-14 is refused: {reason}"
  expect case.corrections() fails Problem(problem) and "{problem}" == refusal
  expect case.refusal() == refusal
}

test "a revision can't mend records that are refused as first written" {
  var case = example_revised(`"look_back_months": 24`)
  case.records.look_back_months = 48
  expect case.corrections() fails :missing_year(2022)
  expect case.mid_august() fails :missing_year(2022)
}

const smaller_1a = `
  {"name": "1A", "old_share": 80.0, "corrected_share": 70,
   "deeds": [{"owner": "Dev Shah", "from": "2019-02-01"}]}
  `

const g1_sold = `
  {"name": "G1", "old_share": 62.0, "corrected_share": 62.0,
   "deeds": [{"owner": "Ana Ruiz", "from": "2015-04-01"},
             {"owner": "Gus Hale", "from": "2026-01-01", "takes_over_past": true}]}
  `

const no_exemption = `"categories": {"elevator": {}}`

// The schedule for August 15, in which the run of August 10 has to stand.
fn Case.revised_schedule(self) -> Schedule {
  schedule = @mid_august()
  expect refund_rows(schedule.paid_runs[..1])
    == ["2026-08-10 Ana Ruiz 528.13", "2026-08-10 Chloe Park 571.87"]
  schedule
}

fn Case.then(self, entries: [Entry]) -> Case { Case { ..self, journal: @journal + entries } }

fn catch_up_of(schedule: Schedule, owner: Str) -> CatchUp {
  schedule.catch_ups.first_where(one => one.owner == owner) else panic("{owner} has a catch-up")
}

fn credit_of(schedule: Schedule, owner: Str) -> Credit {
  schedule.credits.first_where(one => one.owner == owner) else panic("{owner} has a credit")
}

fn dues_of(schedule: Schedule, owner: Str) -> List<Text> {
  catch_up_of(schedule, owner).installments.map(bill => "{bill.due} {bill.amount}")
}

fn forecast_on(schedule: Schedule, date: Str) -> List<Text> {
  refund_rows(schedule.forecast_runs).filter_map(row => copy try row.strip_prefix("{date} "))
}

test "an appeal adds to one owner's installments, and cuts another's short" {
  schedule = example_revised(units_json([smaller_2a])).revised_schedule()
  expect dues_of(schedule, "Dev Shah")
    == ["2026-08-01 284.20", "2026-09-01 284.20", "2026-10-01 413.22", "2026-11-01 129.02"]
  expect dues_of(schedule, "Eva Lind")
    == ["2026-08-01 241.81", "2026-09-01 241.80", "2026-10-01 79.00"]

  eva = catch_up_of(schedule, "Eva Lind")
  expect eva.written_off == 200 and eva.overdue == 41.81
  expect forecast_on(schedule, "2026-11-01") == ["Ana Ruiz 33.57", "Chloe Park 37.26"]
}

test "an owner who has paid too much is refunded like any other" {
  case = example_revised(units_json([smaller_1a]))
  expect case.corrections().balances["Dev Shah"] == 7.33

  schedule = case.revised_schedule()
  dev = catch_up_of(schedule, "Dev Shah")
  expect dev.owed == 300 and dev.paid == 300 and credit_of(schedule, "Dev Shah").owed == 292.67
  expect dues_of(schedule, "Dev Shah") == ["2026-08-01 284.20", "2026-09-01 15.80"]
  expect forecast_on(schedule, "2026-09-01")
    == ["Ana Ruiz 292.17", "Chloe Park 330.44", "Dev Shah 113.63"]
}

test "such an owner can't pay more, and can be listed for just what they're owed" {
  case = example_revised(units_json([smaller_1a]))
  expect case.then([payment("2026-08-15", "Dev Shah", 0.01)]).mid_august() fails :overpaid(
    "Dev Shah",
    _,
    0,
  )

  funded = case.then([release("2026-08-15", 300)])
  schedule = funded.then([listed_run("2026-08-15", [("Dev Shah", 292.67)])]).revised_schedule()
  expect refund_rows(schedule.paid_runs[1..]) == ["2026-08-15 Dev Shah 292.67"]
  expect funded.then([listed_run("2026-08-15", [("Dev Shah", 292.68)])])
    .mid_august() fails :refund_too_large("Dev Shah", _)
}

test "an owner who was refunded too much has a catch-up, whether or not the run is listed" {
  var case = example_revised(no_exemption)
  if each(false, true) {
    case.journal[3] = listed_run("2026-08-10", [("Ana Ruiz", 528.13), ("Chloe Park", 571.87)])
  }

  expect case.corrections().balances["Ana Ruiz"] == -207.85
  schedule = case.revised_schedule()
  expect credit_of(schedule, "Ana Ruiz")
    == Credit { owner: "Ana Ruiz", owed: 528.13, refunded: 528.13, forecast: 0, unfunded: 0 }
  expect catch_up_of(schedule, "Ana Ruiz").owed == 320.28
  expect dues_of(schedule, "Ana Ruiz") == ["2026-10-01 160.14", "2026-11-01 160.14"]
  expect credit_of(schedule, "Dev Shah").owed == 568.19
  expect refund_rows(schedule.forecast_runs).filter(row => row.contains("Dev Shah"))
    == ["2026-09-01 Dev Shah 196.84", "2026-10-01 Dev Shah 214.77", "2026-11-01 Dev Shah 156.58"]
}

test "such an owner can pay below the revision, but not above it" {
  var case = example_revised(no_exemption)
  paid = case.then([payment("2026-08-15", "Ana Ruiz", 100)])
  expect forecast_on(paid.revised_schedule(), "2026-08-15") == ["Dev Shah 100.00"]

  case.journal.insert(5, payment("2026-08-13", "Ana Ruiz", 100))
  expect case.mid_august() fails :owes_nothing("Ana Ruiz")
}

test "a forgotten deed moves a credit to the buyer, and bills the seller for what she was sent" {
  schedule = example_revised(units_json([g1_sold])).revised_schedule()
  expect catch_up_of(schedule, "Ana Ruiz").owed == 528.13
  expect dues_of(schedule, "Ana Ruiz") == ["2026-10-01 264.07", "2026-11-01 264.06"]
  expect schedule.catch_ups.map(one => one.owner)
    == ["Dev Shah", "Eva Lind", "Femi Cole", "Ana Ruiz"]
  expect schedule.credits.map(one => one.owner) == ["Gus Hale", "Chloe Park", "Ana Ruiz"]
  expect forecast_on(schedule, "2026-09-01") == ["Gus Hale 592.78", "Chloe Park 411.86"]
}

test "undoing a revision brings back neither a write-off nor the old due dates" {
  shorter = revision_json(`"look_back_months": 12`)
  once = example_then([shorter]).revised_schedule()
  expect not once.catch_ups.any(one => one.owner == "Eva Lind")
  expect not once.credits.any(one => one.owner == "Eva Lind")
  expect dues_of(once, "Dev Shah") == ["2026-08-01 284.20", "2026-09-01 149.91"]
    and once.surplus == 300

  longer = revision_json(`"look_back_months": 24`, date: "2026-08-15")
  twice = example_then([shorter, longer]).revised_schedule()
  eva = catch_up_of(twice, "Eva Lind")
  expect eva.owed == 725.41 and eva.written_off == 0 and eva.overdue == 0
  expect dues_of(twice, "Eva Lind") == ["2026-10-01 362.71", "2026-11-01 362.70"]
  expect dues_of(twice, "Dev Shah")
    == ["2026-08-01 284.20", "2026-09-01 149.91", "2026-10-01 209.25", "2026-11-01 209.24"]
}

test "a revision may empty a budget" {
  schedule = example_revised(`"budgets": [{"year": 2025, "costs": []}]`).revised_schedule()
  expect credit_of(schedule, "Ana Ruiz").owed == 636.40
  expect catch_up_of(schedule, "Femi Cole").installments
      .map(bill => (bill.amount, bill.outstanding))
    == [(497.22, 0), (16.76, 13.98)]
}

fn changes(case: Case) -> List<Text> {
  case.revised_schedule().revisions.flat_map(
    revision => revision.changes.map(one => "{revision.date} {one.owner} {one.before} {one.after}")
  )
}

test "each revision shows the balances that it changed" {
  expect changes(example_revised(units_json([smaller_2a]))) == [
    "2026-08-14 Ana Ruiz -1473.81 -1354.67",
    "2026-08-14 Chloe Park -1595.85 -1489.20",
    "2026-08-14 Dev Shah 852.60 1110.64",
    "2026-08-14 Eva Lind 725.41 562.61",
    "2026-08-14 Femi Cole 1491.65 1170.62",
  ]

  sold = revision_json(units_json([g1_sold]))
  undone = revision_json(units_json([g1]), date: "2026-08-15")
  expect changes(example_then([sold, undone])) == [
    "2026-08-14 Ana Ruiz -1473.81 0.00",
    "2026-08-14 Gus Hale 0.00 -1473.81",
    "2026-08-15 Ana Ruiz 0.00 -1473.81",
    "2026-08-15 Gus Hale -1473.81 0.00",
  ]
}

test "a revision that gives only its date and terms changes no figure" {
  revisions: List<RevisionSummary> = [RevisionSummary { date: day("2026-08-14"), changes: [] }]
  expect example_revised("").mid_august()
    == Schedule { ..Case.from_json(example).mid_august(), revisions }
}
