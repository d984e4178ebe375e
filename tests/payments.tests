// Payments, releases and write-offs.
import ../condo { Amount, Case, Entry, Money, Name }
import ../src/helpers { day, payment, release, write_off }
import ./linden_court { example, mid_august, revision, schedule_refusal, surveyed, with_entries }

test "a payment that's too large is refused, with the most that could be paid there" {
  refused: List<(Case, Name, Amount, Amount)> = [
    (example(), "Dev Shah", 600, 552.60),
    (example(), "Eva Lind", 725.42, 725.41),  // including what was written off
    (example([revision(units: [surveyed("1A", 70)])]), "Dev Shah", 268.40, 0),
  ]
  (case, owner, amount, most) = refused[each(0..refused.size)]
  expect schedule_refusal(with_entries(case, [payment("2026-08-14", owner, amount)]))
    == "the payment by {owner} on 2026-08-14 is more than is left to pay, which is {most}"
  expect schedule_refusal(with_entries(case, [payment("2026-08-14", owner, most)])) is none
}

test "a forecast that's too large to add up is refused" {
  journal: List<Entry> = [release("2026-07-20", Money.units(Int.max_value()))]
  case = Case { ..example(), journal }
  expect case.schedule(day("2026-07-20")) fails :too_much_money
}

test "a write-off doesn't change the corrections" {
  case = example()
  expect case.corrections() == Case { ..case, journal: [] }.corrections()
}

test "a missed installment isn't overdue once it's written off" {
  var case = example()
  case.journal[4] = write_off("2026-08-12", "Eva Lind", 241.81)
  eva = mid_august(case).catch_ups[1]
  expect eva.overdue == 0
  expect eva.installments.map(bill => bill.outstanding) == [0, 241.80, 241.80]
}

test "writing off part of a missed installment takes nothing out of the forecast" {
  schedule = mid_august(example())
  expect schedule.catch_ups[1].overdue == 41.81
  expect schedule.credits.map(credit => credit.unfunded) == [0, 0] and schedule.surplus == 58.19
}
