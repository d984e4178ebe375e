// Works out the refunds to come, if each installment that isn't overdue is paid on its due date.
import time { Date }
import ./balances { total_cents }
import ./debt { Bill }
import ./journal { Posting, Run }
import ./ledger { Ledger }
import ./problem { Problem }
import ./refund_runs { RefundRun, is_listed, refunded_by }
import ./schedule { CatchUp }

// A date with the payments that are expected on it.
type PayDay = MapEntry<Date, List<Posting>>

// What's outstanding on the installments that are due from `on` up to a day number.
pub spec fn due_by(day: Int, catch_ups: [CatchUp], on: Date) -> Int {
  catch_ups.sum(catch_up => billed_by(day, catch_up.installments, on))
}

spec fn billed_by(day: Int, bills: [Bill], on: Date) -> Int {
  bills.sum(bill => if on <= bill.due and bill.due.day_number() <= day {
    bill.outstanding.units
  } else {
    0
  })
}

spec fn posted_cents(payments: [Posting]) -> Int { payments.sum(payment => payment.amount.units) }

spec fn expected_by(day: Int, pay_days: [PayDay]) -> Int {
  pay_days.sum(one => if one.key.day_number() <= day { posted_cents(one.value) } else { 0 })
}

// Returns the ledger as it will be. The forecast runs on a copy of the real one, so it's held to
// the same rules as real refunds.
pub fn forecast(ledger: Ledger, catch_ups: [CatchUp], on: Date) -> Ledger fails Problem {
  claim if succeeds { result.is_settled_as(ledger) }
  claim if succeeds {
    result.runs.size >= ledger.runs.size and result.runs[..ledger.runs.size] == ledger.runs
  }

  claim if succeeds {
    every run: RefundRun {
      if is_listed(run, result.journal) { is_listed(run, ledger.journal) }
    }
  }

  claim if succeeds {
    result.received.units == ledger.received.units + due_by(Int.max_value(), catch_ups, on)
  }

  claim if succeeds {
    every day: Int {
      refunded_by(day, result.runs) - refunded_by(day, ledger.runs)
        == if day < on.day_number() {
          0
        } else {
          min(ledger.received.units + due_by(day, catch_ups, on), total_cents(ledger.credits.owed))
            - ledger.refunded.units
        }
    }
  }

  pay_days = expected_payments(catch_ups, on).entry_list().sorted_by(one => one.key.day_number())
  prove every day: Int { expected_by(day, pay_days) == due_by(day, catch_ups, on) }
  prove pay_days.size > 0 and pay_days[0].key.day_number() == on.day_number()

  var future = ledger
  for at, pay_day in pay_days {
    invariant future.received.units
      == ledger.received.units + expected_by(Int.max_value(), pay_days[..at])
    invariant future.refunded.units
      == if at == 0 {
        ledger.refunded.units
      } else {
        min(future.received.units, total_cents(ledger.credits.owed))
      }

    invariant every day: Int {
      refunded_by(day, future.runs) - refunded_by(day, ledger.runs)
        == if at == 0 or day < on.day_number() {
          0
        } else {
          min(
            ledger.received.units + expected_by(day, pay_days[..at]),
            total_cents(ledger.credits.owed),
          ) - ledger.refunded.units
        }
    }

    prove every day: Int {
      if day >= pay_day.key.day_number() {
        expected_by(day, pay_days[..at]) == expected_by(Int.max_value(), pay_days[..at])
      }
    }

    collect_and_refund(edit future, pay_day.key, pay_day.value)
  }

  future
}

// Overdue money isn't counted on. The day `on` is always listed, to pay out the cash in hand.
fn expected_payments(catch_ups: [CatchUp], on: Date) -> Map<Date, List<Posting>> {
  claim result.has(on) and every date, _ in result { on.day_number() <= date.day_number() }
  claim every day: Int {
    expected_by(day, result.entry_list()) == due_by(day, catch_ups, on)
  }

  var payments = Map<Date, List<Posting>>.of_pairs([(on, [])])
  for done, catch_up in catch_ups {
    invariant every day: Int {
      expected_by(day, payments.entry_list()) == due_by(day, catch_ups[..done], on)
    }

    for at, bill in catch_up.installments {
      invariant every day: Int {
        expected_by(day, payments.entry_list())
          == due_by(day, catch_ups[..done], on) + billed_by(day, catch_up.installments[..at], on)
      }

      if bill.due < on or bill.outstanding == 0 { continue }
      proof time.epoch_day_is_monotonic(bill.due, on)
      payment = Posting { date: bill.due, owner: catch_up.owner, amount: bill.outstanding }
      payments.get_or_insert(bill.due, []).push(payment)
    }
  }

  payments
}

fn collect_and_refund(edit ledger: Ledger, date: Date, payments: [Posting]) fails Problem {
  claim ledger.is_settled_as(old ledger)
  claim every run: RefundRun {
    if is_listed(run, ledger.journal) { is_listed(run, old ledger.journal) }
  }

  claim ledger.runs.size >= old ledger.runs.size
    and ledger.runs[..old ledger.runs.size] == old ledger.runs
  claim if succeeds {
    ledger.received.units == old ledger.received.units + posted_cents(payments)
      and ledger.refunded.units == min(ledger.received.units, total_cents(ledger.credits.owed))
  }

  claim if succeeds {
    every day: Int {
      refunded_by(day, ledger.runs) - refunded_by(day, old ledger.runs)
        == if date.day_number() <= day {
          ledger.refunded.units - old ledger.refunded.units
        } else {
          0
        }
    }
  }

  for payment in payments { ledger.record(:payment(payment)) }
  ledger.record(:refund_run(Run { date }))
}
