// What a revision does to the corrections, the catch-ups and the credits.
import ../condo { Category, Rule, Unit }
import ../src/helpers { payment }
import ./linden_court {
  catch_up_of, credit_of, example, mid_august, revision, schedule_refusal, surveyed,
}

test "an owner whose debt is wiped out before they pay any of it has no catch-up to pay" {
  case = example([revision(look_back_months: 12), payment("2026-08-14", "Eva Lind", 41.81)])
  expect schedule_refusal(case) == "the journal names Eva Lind, who has no catch-up to pay"
  expect case.corrections() == example([revision(look_back_months: 12)]).corrections()
}

test "a unit with shares of zero keeps its row, and its owner gets back what they paid" {
  case = example([revision(units: [Unit { ..surveyed("1A", 0), old_share: 0 }])])
  balances = case.corrections().balances
  expect balances["Dev Shah"] == 0 and balances["Femi Cole"] == 3019.15

  schedule = mid_august(case)
  dev = catch_up_of(schedule, "Dev Shah")
  expect dev.owed == 300 and dev.paid == 300 and credit_of(schedule, "Dev Shah").owed == 300
}

test "a revised category keeps no exemption that it doesn't repeat" {
  elevator = Category { corrected_rule: Rule { exempt: Set.of(["1A"]) } }
  case = example([revision(categories: [("elevator", elevator)])])
  expect case.corrections().balances["Ana Ruiz"] == 277.31
  expect catch_up_of(mid_august(case), "Ana Ruiz").owed == 805.44
}
