// The dates of entries and of first installments.
import ../condo { Case, Schedule }
import ../src/helpers { day }
import ./linden_court { example, mid_august, schedule_refusal }

test "first_due is held to as_of even if nobody has an installment" {
  var case = Case { ..example(), journal: [] }
  case.records.look_back_months = 0
  expect mid_august(case) == Schedule {
    on: day("2026-08-15"),
    catch_ups: [],
    credits: [],
    paid_runs: [],
    forecast_runs: [],
    released: 0,
    cash: 0,
    surplus: 0,
  }

  case.installments.first_due = day("2026-06-30")
  expect schedule_refusal(case) == "first_due, 2026-06-30, is before as_of, 2026-07-01"
}
