// Refund runs that list the checks that were sent.
import ../condo { Case, Money }
import ../src/helpers { listed_run, refund_rows, release }
import ./linden_court { example, mid_august, schedule_refusal }

// The example, with a list of refunds in its run of August 10.
fn example_listing(checks: [(Text, Money)]) -> Case {
  var case = example()
  case.journal[3] = listed_run("2026-08-10", checks)
  case
}

test "correcting the records doesn't rewrite the checks that a run lists" {
  var case = example_listing([("Ana Ruiz", 528.13), ("Chloe Park", 571.87)])
  case.records.units[1].corrected_share = 58
  schedule = mid_august(case)
  expect schedule.credits.map(credit => "{credit.owner} {credit.owed} {credit.refunded}")
    == ["Ana Ruiz 1520.03 528.13", "Chloe Park 1421.95 571.87"]
  expect refund_rows(schedule.forecast_runs[..1])
    == ["2026-09-01 Ana Ruiz 499.32", "2026-09-01 Chloe Park 427.93"]
}

test "a listed run may be out of proportion, and leave cash for the forecast" {
  schedule = mid_august(example_listing([("Ana Ruiz", 1000.00)]))
  expect refund_rows(schedule.paid_runs) == ["2026-08-10 Ana Ruiz 1000.00"] and schedule.cash == 100
  expect refund_rows(schedule.forecast_runs[..1])
    == ["2026-08-15 Ana Ruiz 22.89", "2026-08-15 Chloe Park 77.11"]
}

test "a list that can't have been paid is refused, with the date, the reason and the owner" {
  run = "the refund run on 2026-08-10"
  expect schedule_refusal(example_listing([("Ana Ruiz", 528.14), ("Chloe Park", 571.87)]))
    == "{run} adds up to more than the cash in hand"
  expect schedule_refusal(example_listing([("Dev Shah", 1.00)]))
    == "{run} gives Dev Shah more than they're still owed"
  expect schedule_refusal(example_listing([("Ana Ruiz", 1.00), ("Ana Ruiz", 1.00)]))
    == "{run} names Ana Ruiz twice"
  expect schedule_refusal(example_listing([("Ana Ruiz", each(0.00, -1.00))]))
    == "{run} gives Ana Ruiz an amount that isn't above zero"
  expect schedule_refusal(example_listing([])) == "{run} has an empty list of refunds"
}

test "a list may give an owner all that they're owed, and no more" {
  var in_full = example_listing([("Ana Ruiz", 1473.81)])
  in_full.journal[0] = release("2026-07-20", 3000)
  expect refund_rows(mid_august(in_full).paid_runs) == ["2026-08-10 Ana Ruiz 1473.81"]

  var too_much = example_listing([("Ana Ruiz", 1473.82)])
  too_much.journal[0] = release("2026-07-20", 3000)
  expect mid_august(too_much) fails :refund_too_large("Ana Ruiz", _)
}
