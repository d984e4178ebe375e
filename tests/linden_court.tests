// Builds cases from examples/linden-court.json, and reads their answers, for the tests that start
// from it. An entry is always added as a value. case_file.tests checks how each kind is written.
import ../condo {
  Budget, Case, CatchUp, Category, Credit, Deed, Entry, Money, Revision, Schedule, Share, Terms,
  Unit,
}
import ../src/helpers { day, refund_rows }

pub const example_json: [u8] = embed "../examples/linden-court.json"

// The example, with any more entries at the end of its journal.
pub fn example(entries: [Entry] = []) -> Case {
  with_entries(Case.from_json(example_json), entries)
}

pub fn with_entries(take case: Case, entries: [Entry]) -> Case {
  case.journal.extend(entries)
  case
}

// A revision on the usual day and terms, unless others are given.
pub fn revision(
  units: [Unit] = [],
  categories: [(Text, Category)] = [],
  budgets: [Budget] = [],
  look_back_months: Size? = none,
  date: Str = "2026-08-14",
  first_due: Str = "2026-10-01",
) -> Entry {
  :revision(Revision {
    date: day(date),
    installments: Terms { first_due: day(first_due), count: 2, minimum: 50 },
    units,
    categories: Map.of_pairs(copy categories),
    budgets,
    look_back_months,
  })
}

pub fn example_unit(name: Str) -> Unit {
  example().records.units.first_where(unit => unit.name == name) else panic("{name} is a unit")
}

// One of the example's units, with another corrected share.
pub fn surveyed(name: Str, corrected_share: Share) -> Unit {
  Unit { ..example_unit(name), corrected_share }
}

// Gus bought G1, and took over Ana's past, but the records missed it.
pub fn g1_sold() -> Unit {
  var unit = example_unit("G1")
  unit.deeds.push(Deed { owner: "Gus Hale", from: day("2026-01-01"), takes_over_past: true })
  unit
}

// The ground floor was rightly billed for the elevator after all.
pub const no_exemption: List<(Text, Category)> = [("elevator", Category {})]

pub fn mid_august(case: Case) -> Schedule { case.schedule(day("2026-08-15")) }

// The schedule for August 15, in which the run of August 10 has to stand.
pub fn revised_schedule(case: Case) -> Schedule {
  schedule = mid_august(case)
  expect refund_rows(schedule.paid_runs[..1])
    == ["2026-08-10 Ana Ruiz 528.13", "2026-08-10 Chloe Park 571.87"]
  schedule
}

// The example's schedule for September 5, with more entries at the end of its journal.
pub fn september(entries: [Entry]) -> Schedule { example(entries).schedule(day("2026-09-05")) }

// The words in which the schedule for August 15 is refused, if it is.
pub fn schedule_refusal(case: Case) -> Text? {
  _ = mid_august(case) catch problem { return "{problem}" }
  none
}

// The refusal that the corrections and the schedule both give.
pub fn refusal_of_both(case: Case) -> Text? {
  _ = case.corrections() catch problem {
    expect schedule_refusal(case) == "{problem}"
    return "{problem}"
  }

  none
}

pub const revision_refused = "the revision on 2026-08-14 is refused"

pub fn catch_up_of(schedule: Schedule, owner: Str) -> CatchUp {
  schedule.catch_ups.first_where(one => one.owner == owner) else panic("{owner} has a catch-up")
}

pub fn credit_of(schedule: Schedule, owner: Str) -> Credit {
  schedule.credits.first_where(one => one.owner == owner) else panic("{owner} has a credit")
}

pub fn dues_of(schedule: Schedule, owner: Str) -> List<Text> {
  catch_up_of(schedule, owner).installments.map(bill => "{bill.due} {bill.amount}")
}

pub fn outstanding_of(schedule: Schedule, owner: Str) -> List<Money> {
  catch_up_of(schedule, owner).installments.map(bill => bill.outstanding)
}

pub fn forecast_on(schedule: Schedule, date: Str) -> List<Text> {
  refund_rows(schedule.forecast_runs).filter_map(row => copy try row.strip_prefix("{date} "))
}

// A line for each balance that a revision changed.
pub fn changes(case: Case) -> List<Text> {
  revised_schedule(case).revisions.flat_map(
    summary => summary.changes.map(one => "{summary.date} {one.owner} {one.before} {one.after}")
  )
}
