// The dates of entries and of first installments.
import ../condo { Case, Entry, Schedule }
import ../src/helpers { day, refund_run, release }
import ./linden_court {
  catch_up_of, example, mid_august, no_exemption, revised_schedule, revision, schedule_refusal,
}

fn example_first_due(first_due: Str) -> Case {
  var case = example()
  case.installments.first_due = day(first_due)
  case
}

// The example, with this as the only entry in its journal.
fn example_with_only(entry: Entry) -> Case { Case { ..example(), journal: [entry] } }

test "a first_due before as_of refuses the schedule, but not the corrections" {
  first_due = each("2025-08-01", "2026-06-30")
  case = example_first_due(first_due)
  expect schedule_refusal(case) == "first_due, {first_due}, is before as_of, 2026-07-01"
  expect case.corrections() == example().corrections()
}

test "first_due is held to as_of even if nobody has an installment" {
  var case = Case { ..example(), journal: [] }
  case.records.look_back_months = 0
  expect mid_august(case) == Schedule {
    on: day("2026-08-15"),
    catch_ups: [],
    credits: [],
    paid_runs: [],
    forecast_runs: [],
    released: 0,
    cash: 0,
    surplus: 0,
  }

  case.installments.first_due = day("2026-06-30")
  expect schedule_refusal(case) == "first_due, 2026-06-30, is before as_of, 2026-07-01"
}

test "the first installment may be due on as_of" {
  expect mid_august(example_first_due("2026-07-01")).catch_ups
      .map(one => "{one.owner} {one.overdue}")
    == ["Dev Shah 268.40", "Eva Lind 283.61", "Femi Cole 494.44"]
}

test "a revision's first_due is held to as_of too, whatever the revision's date" {
  date = each("2026-06-01", "2026-08-14")
  case = example_with_only(revision(date: date, first_due: "2026-06-30"))
  expect schedule_refusal(case)
    == "the revision on {date} is refused: first_due, 2026-06-30, is before as_of, 2026-07-01"
  expect case.corrections() == example().corrections()
}

test "an entry may be dated before as_of" {
  entry = revision(date: "2026-06-01", first_due: "2026-07-01")
  expect schedule_refusal(example_with_only(entry)) is none

  var early = example()
  early.journal[0] = release("2026-06-20", 300)
  expect mid_august(early) == mid_august(example())
}

test "a revision's dates can refuse the schedule, but not the corrections" {
  (entry, refusal) = each(
    (
      revision(date: "2026-08-11"),
      "the revision on 2026-08-11 is refused: it's dated before an entry above it",
    ),
    (
      revision(first_due: "2026-08-13"),
      "the revision on 2026-08-14 is refused: it's dated after its own first_due, 2026-08-13",
    ),
    (
      revision(date: "2026-08-16"),
      "the schedule is for 2026-08-15, but the journal has an entry for 2026-08-16",
    ),
  )
  case = example([entry])
  expect schedule_refusal(case) == refusal
  expect case.corrections() == example().corrections()
}

test "a revision may be dated the day of the entry above it, or of its first installment" {
  entry = each(
    revision(categories: no_exemption, date: "2026-08-12"),
    revision(categories: no_exemption, first_due: "2026-08-14"),
  )
  expect catch_up_of(revised_schedule(example([entry])), "Ana Ruiz").owed == 320.28
}

test "a run can't be dated before a revision above it" {
  expect mid_august(example([revision(), refund_run("2026-08-13")])) fails :backdated_run(_)
}

test "a revision's installments can't run off the calendar, even if a later one drops them" {
  case = example([
    revision(categories: no_exemption, first_due: "9999-12-01"),
    revision(look_back_months: 0, date: "2026-08-15"),
  ])
  expect mid_august(case) fails :refused_revision(date, :beyond_calendar)
    and date == day("2026-08-14")
}
