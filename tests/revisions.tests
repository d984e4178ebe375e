// What a revision does to the corrections, the catch-ups and the credits.
import ../condo { Budget, Category, Credit, RevisionSummary, Rule, Schedule, Unit }
import ../src/helpers { day, listed_run, payment, refund_rows, release }
import ./linden_court {
  catch_up_of, changes, credit_of, dues_of, example, example_unit, forecast_on, g1_sold, mid_august,
  no_exemption, refusal_of_both, revised_schedule, revision, revision_refused, schedule_refusal,
  surveyed, with_entries,
}

test "the corrections use the records as last revised, and no other entry" {
  var case = example([revision(units: [surveyed("2A", 85)])])
  expect case.corrections().balances.map((owner, balance) => "{owner} {balance}") == [
    "Ana Ruiz -1354.67",
    "Chloe Park -1489.20",
    "Dev Shah 1110.64",
    "Eva Lind 562.61",
    "Femi Cole 1170.62",
  ]

  var edited = example()
  edited.records.units[3].corrected_share = 85
  case.journal.push(payment("2026-08-15", "Nobody", 1))
  expect case.corrections() == edited.corrections()
}

test "a revised category keeps no exemption that it doesn't repeat" {
  elevator = Category { corrected_rule: Rule { exempt: Set.of(["1A"]) } }
  case = example([revision(categories: [("elevator", elevator)])])
  expect case.corrections().balances["Ana Ruiz"] == 277.31
  expect catch_up_of(mid_august(case), "Ana Ruiz").owed == 805.44
}

test "a revision that leaves unsound records is refused, with its date and the reason" {
  var respelled = example_unit("G1")
  respelled.deeds[0].owner = "ana ruiz"
  (entry, reason) = each(
    (
      revision(look_back_months: 48),
      "there's no budget for 2022, which has days inside the look-back limit",
    ),
    (revision(units: [surveyed("2A", 85), surveyed("2A", 85)]), "unit 2A is listed twice"),
    (
      revision(units: [respelled]),
      `the deeds name "Ana Ruiz" and "ana ruiz", which differ only in spaces or capitals`,
    ),
  )
  expect refusal_of_both(example([entry])) == "{revision_refused}: {reason}"
}

test "a revision can't mend records that are refused as first written" {
  var case = example([revision(look_back_months: 24)])
  case.records.look_back_months = 48
  expect case.corrections() fails :missing_year(2022)
  expect mid_august(case) fails :missing_year(2022)
}

test "an appeal adds to one owner's installments, and cuts another's short" {
  schedule = revised_schedule(example([revision(units: [surveyed("2A", 85)])]))
  expect dues_of(schedule, "Dev Shah")
    == ["2026-08-01 284.20", "2026-09-01 284.20", "2026-10-01 413.22", "2026-11-01 129.02"]
  expect dues_of(schedule, "Eva Lind")
    == ["2026-08-01 241.81", "2026-09-01 241.80", "2026-10-01 79.00"]

  eva = catch_up_of(schedule, "Eva Lind")
  expect eva.written_off == 200 and eva.overdue == 41.81
  expect forecast_on(schedule, "2026-11-01") == ["Ana Ruiz 33.57", "Chloe Park 37.26"]
}

test "an owner who has paid too much is refunded like any other" {
  case = example([revision(units: [surveyed("1A", 70)])])
  expect case.corrections().balances["Dev Shah"] == 7.33

  schedule = revised_schedule(case)
  dev = catch_up_of(schedule, "Dev Shah")
  expect dev.owed == 300 and dev.paid == 300 and credit_of(schedule, "Dev Shah").owed == 292.67
  expect dues_of(schedule, "Dev Shah") == ["2026-08-01 284.20", "2026-09-01 15.80"]
  expect forecast_on(schedule, "2026-09-01")
    == ["Ana Ruiz 292.17", "Chloe Park 330.44", "Dev Shah 113.63"]
}

test "such an owner can't pay more, and can be listed for just what they're owed" {
  case = example([revision(units: [surveyed("1A", 70)])])
  one_cent_more = with_entries(case, [payment("2026-08-15", "Dev Shah", 0.01)])
  expect mid_august(one_cent_more) fails :overpaid("Dev Shah", _, 0)

  funded = with_entries(case, [release("2026-08-15", 300)])
  schedule =
    revised_schedule(with_entries(funded, [listed_run("2026-08-15", [("Dev Shah", 292.67)])]))
  expect refund_rows(schedule.paid_runs[1..]) == ["2026-08-15 Dev Shah 292.67"]

  too_much = with_entries(funded, [listed_run("2026-08-15", [("Dev Shah", 292.68)])])
  expect mid_august(too_much) fails :refund_too_large("Dev Shah", _)
}

test "a unit with shares of zero keeps its row, and its owner gets back what they paid" {
  case = example([revision(units: [Unit { ..surveyed("1A", 0), old_share: 0 }])])
  balances = case.corrections().balances
  expect balances["Dev Shah"] == 0 and balances["Femi Cole"] == 3019.15

  schedule = mid_august(case)
  dev = catch_up_of(schedule, "Dev Shah")
  expect dev.owed == 300 and dev.paid == 300 and credit_of(schedule, "Dev Shah").owed == 300
}

test "an owner whose debt is wiped out before they pay any of it has no catch-up to pay" {
  case = example([revision(look_back_months: 12), payment("2026-08-14", "Eva Lind", 41.81)])
  expect schedule_refusal(case) == "the journal names Eva Lind, who has no catch-up to pay"
  expect case.corrections() == example([revision(look_back_months: 12)]).corrections()
}

test "an owner who was refunded too much has a catch-up, whether or not the run is listed" {
  var case = example([revision(categories: no_exemption)])
  if each(false, true) {
    case.journal[3] = listed_run("2026-08-10", [("Ana Ruiz", 528.13), ("Chloe Park", 571.87)])
  }

  expect case.corrections().balances["Ana Ruiz"] == -207.85
  schedule = revised_schedule(case)
  expect credit_of(schedule, "Ana Ruiz")
    == Credit { owner: "Ana Ruiz", owed: 528.13, refunded: 528.13, forecast: 0, unfunded: 0 }
  expect catch_up_of(schedule, "Ana Ruiz").owed == 320.28
  expect dues_of(schedule, "Ana Ruiz") == ["2026-10-01 160.14", "2026-11-01 160.14"]
  expect credit_of(schedule, "Dev Shah").owed == 568.19
  expect refund_rows(schedule.forecast_runs).filter(row => row.contains("Dev Shah"))
    == ["2026-09-01 Dev Shah 196.84", "2026-10-01 Dev Shah 214.77", "2026-11-01 Dev Shah 156.58"]
}

test "such an owner can pay below the revision, but not above it" {
  var case = example([revision(categories: no_exemption)])
  paid = with_entries(case, [payment("2026-08-15", "Ana Ruiz", 100)])
  expect forecast_on(revised_schedule(paid), "2026-08-15") == ["Dev Shah 100.00"]

  case.journal.insert(5, payment("2026-08-13", "Ana Ruiz", 100))
  expect mid_august(case) fails :owes_nothing("Ana Ruiz")
}

test "a forgotten deed moves a credit to the buyer, and bills the seller for what she was sent" {
  schedule = revised_schedule(example([revision(units: [g1_sold()])]))
  expect catch_up_of(schedule, "Ana Ruiz").owed == 528.13
  expect dues_of(schedule, "Ana Ruiz") == ["2026-10-01 264.07", "2026-11-01 264.06"]
  expect schedule.catch_ups.map(one => one.owner)
    == ["Dev Shah", "Eva Lind", "Femi Cole", "Ana Ruiz"]
  expect schedule.credits.map(one => one.owner) == ["Gus Hale", "Chloe Park", "Ana Ruiz"]
  expect forecast_on(schedule, "2026-09-01") == ["Gus Hale 592.78", "Chloe Park 411.86"]
}

test "undoing a revision brings back neither a write-off nor the old due dates" {
  shorter = revision(look_back_months: 12)
  once = revised_schedule(example([shorter]))
  expect not once.catch_ups.any(one => one.owner == "Eva Lind")
  expect not once.credits.any(one => one.owner == "Eva Lind")
  expect dues_of(once, "Dev Shah") == ["2026-08-01 284.20", "2026-09-01 149.91"]
    and once.surplus == 300

  longer = revision(look_back_months: 24, date: "2026-08-15")
  twice = revised_schedule(example([shorter, longer]))
  eva = catch_up_of(twice, "Eva Lind")
  expect eva.owed == 725.41 and eva.written_off == 0 and eva.overdue == 0
  expect dues_of(twice, "Eva Lind") == ["2026-10-01 362.71", "2026-11-01 362.70"]
  expect dues_of(twice, "Dev Shah")
    == ["2026-08-01 284.20", "2026-09-01 149.91", "2026-10-01 209.25", "2026-11-01 209.24"]
}

test "a revision may empty a budget" {
  schedule = revised_schedule(example([revision(budgets: [Budget { year: 2025, costs: [] }])]))
  expect credit_of(schedule, "Ana Ruiz").owed == 636.40
  expect catch_up_of(schedule, "Femi Cole").installments
      .map(bill => (bill.amount, bill.outstanding))
    == [(497.22, 0), (16.76, 13.98)]
}

test "each revision shows the balances that it changed" {
  expect changes(example([revision(units: [surveyed("2A", 85)])])) == [
    "2026-08-14 Ana Ruiz -1473.81 -1354.67",
    "2026-08-14 Chloe Park -1595.85 -1489.20",
    "2026-08-14 Dev Shah 852.60 1110.64",
    "2026-08-14 Eva Lind 725.41 562.61",
    "2026-08-14 Femi Cole 1491.65 1170.62",
  ]

  sold = revision(units: [g1_sold()])
  undone = revision(units: [example_unit("G1")], date: "2026-08-15")
  expect changes(example([sold, undone])) == [
    "2026-08-14 Ana Ruiz -1473.81 0.00",
    "2026-08-14 Gus Hale 0.00 -1473.81",
    "2026-08-15 Ana Ruiz 0.00 -1473.81",
    "2026-08-15 Gus Hale -1473.81 0.00",
  ]
}

test "a revision that gives only its date and terms changes no figure" {
  revisions: List<RevisionSummary> = [RevisionSummary { date: day("2026-08-14"), changes: [] }]
  expect mid_august(example([revision()])) == Schedule { ..mid_august(example()), revisions }
}
