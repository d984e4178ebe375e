// The catch-up installments and the matching refunds, as they stand on a given day.
import json { Json }
import time { Date }
import ./balances { BalanceChange, Balances, balance_of, changes_between, total_credit }
import ./debt { Bill, clears_earliest_first }
import ./forecast { due_by, forecast }
import ./installments { Terms }
import ./journal { Entry, collected_cents, paid_by, released_cents, written_off_for }
import ./ledger {
  Ledger, RefundRun, follows_runs, is_paced, is_shared_fairly, ledger_after, refunded_by,
  refunded_in_all, shows_listed_runs, stays_within_credits, takes_nothing_back, total_refunded,
}
import ./money { Money }
import ./ownership { Name }
import ./plan { Plan, Stage, plan_installments }
import ./problem { Problem }

pub data CatchUp {
  owner: Name,
  owed: Money,
  paid: Money,
  written_off: Money,
  overdue: Money,
  installments: List<Bill>,
}

// `owed` is the sum of the other three amounts.
pub data Credit { owner: Name, owed: Money, refunded: Money, forecast: Money, unfunded: Money }

// What one revision did to the balances.
pub data RevisionSummary { date: Date, changes: List<BalanceChange> }

pub data Schedule {
  on: Date,
  catch_ups: List<CatchUp>,
  credits: List<Credit>,
  paid_runs: List<RefundRun>,  // those in the journal
  // those to come, if the installments that aren't overdue are paid
  forecast_runs: List<RefundRun>,
  released: Money,
  cash: Money,     // collected or released, and not yet refunded
  surplus: Money,  // the cash that will be left for the reserve after the forecast
  revisions: List<RevisionSummary> = [],
}

pub Schedule is Json

// Without the records, this refuses a journal that has a revision.
pub fn Schedule.new(balances: Balances, terms: Terms, journal: [Entry], on: Date) -> Schedule
    fails Problem {
  draw_up(Ledger.new(balances), terms, journal, on)
}

// Takes a ledger that has no entries yet through the journal.
pub fn draw_up(opening: Ledger, terms: Terms, journal: [Entry], on: Date) -> Schedule
    fails Problem {
  spec balances = opening.balances

  claim if succeeds { is_paced(result.paid_runs, journal) }
  claim if succeeds { follows_runs(result.paid_runs, journal, balances) }
  claim if succeeds { shows_listed_runs(result.paid_runs, journal) }
  claim if succeeds {
    stays_within_credits(result.paid_runs + result.forecast_runs, balances)
  }

  claim if succeeds {
    is_shared_fairly(result.paid_runs + result.forecast_runs, journal, balances)
  }

  claim if succeeds {
    every entry in journal { entry.date() <= on }
  }

  claim if succeeds {
    result.on == on and are_catch_ups(result.catch_ups, balances, terms, journal, on)
  }

  claim if succeeds {
    ledger_after(balances, journal) is some(after) and result.paid_runs == after.runs
  }

  claim if succeeds { result.accounts_for_credits(balances) }
  claim if succeeds { result.accounts_for_cash(journal) }
  claim if succeeds { result.matches_installments(balances) }

  var ledger = copy opening, stages = List<Stage>()
  for at, entry in journal {
    invariant ledger.journal == journal[..at] and identical(ledger.balances, balances)
    invariant ledger_after(balances, journal[..at]) is some(after) and identical(after, ledger)

    if entry.date() > on { fail :future_entry(entry.date(), on) }
    ledger.record(entry)
    if entry is :revision(revision) {
      stages.push(Stage { revision, balances: ledger.balances, debts: ledger.debts })
    }
  }

  catch_ups = list_catch_ups(ledger, plan_installments(opening.debts, terms, stages), on)
  future = forecast(ledger, catch_ups, on)
  prove ledger.runs + future.runs[ledger.runs.size..] == future.runs
  Schedule {
    on,
    catch_ups,
    credits: list_credits(ledger, future),
    paid_runs: ledger.runs,
    forecast_runs: future.runs[ledger.runs.size..],
    released: ledger.received - catch_ups.sum(catch_up => catch_up.paid),
    cash: ledger.cash(),
    surplus: future.cash(),
    revisions: list_revisions(opening.balances, stages),
  }
}

// Each owner with a positive balance has one catch-up, and nobody else has any.
pub spec fn are_catch_ups(
  catch_ups: [CatchUp],
  balances: Balances,
  terms: Terms,
  journal: [Entry],
  on: Date,
) -> Bool {
  (every owner: Text {
    catch_ups.count(catch_up => catch_up.owner == owner)
      == if balance_of(owner, balances) > 0 { 1 } else { 0 }
  })
    and every catch_up in catch_ups {
      bills_the_balance(catch_up, balances)
        and follows_journal(catch_up, journal)
        and follows_terms(catch_up, terms, on)
    }
}

// The installments add up to the owner's balance, and ask for nothing that's paid or written off.
spec fn bills_the_balance(catch_up: CatchUp, balances: Balances) -> Bool {
  balance = balance_of(catch_up.owner, balances)
  catch_up.owed.units == balance
    and catch_up.installments.sum(bill => bill.amount.units) == balance
    and catch_up.installments.sum(bill => bill.outstanding.units)
      == balance - catch_up.paid.units - catch_up.written_off.units
    and clears_earliest_first(catch_up.installments)
}

// What was written off and then paid after all counts as paid.
spec fn follows_journal(catch_up: CatchUp, journal: [Entry]) -> Bool {
  paid = paid_by(catch_up.owner, journal)
  catch_up.paid.units == paid
    and paid <= catch_up.owed.units
    and catch_up.written_off.units
      == min(written_off_for(catch_up.owner, journal), catch_up.owed.units - paid)
}

spec fn overdue_cents(bills: [Bill], on: Date) -> Int {
  bills.sum(bill => if bill.due < on { bill.outstanding.units } else { 0 })
}

spec fn follows_terms(catch_up: CatchUp, terms: Terms, on: Date) -> Bool {
  bills = catch_up.installments
  catch_up.overdue.units == overdue_cents(bills, on) and every at, bill in bills {
    terms.allows(at, bills.size, bill.due, bill.amount) and 0 <= bill.outstanding <= bill.amount
  }
}

// Each owner with a negative balance has one credit, and nobody else has any. Its figures are those
// of the refund runs.
pub spec fn Schedule.accounts_for_credits(self, balances: Balances) -> Bool {
  takes_nothing_back(@paid_runs)
    and takes_nothing_back(@forecast_runs)
    and are_credits(@credits, balances, @paid_runs, @forecast_runs)
}

spec fn are_credits(
  credits: [Credit],
  balances: Balances,
  paid: [RefundRun],
  to_come: [RefundRun],
) -> Bool {
  (every owner: Text {
    credits.count(credit => credit.owner == owner)
      == if balance_of(owner, balances) < 0 { 1 } else { 0 }
  })
    and every credit in credits {
      credit.owed.units == -balance_of(credit.owner, balances)
        and credit.refunded.units == refunded_in_all(credit.owner, paid)
        and credit.forecast.units == refunded_in_all(credit.owner, to_come)
        and credit.unfunded.units
          == credit.owed.units - credit.refunded.units - credit.forecast.units
        and credit.unfunded >= 0
    }
}

pub spec fn Schedule.accounts_for_cash(self, journal: [Entry]) -> Bool {
  @released.units == released_cents(journal)
    and @cash.units
      == collected_cents(journal) + released_cents(journal) - total_refunded(@paid_runs)
    and @cash >= 0
}

// By each day to come, the forecast has refunded just the cash in hand and the installments that
// have come due, until nobody is owed any more. What's left of that money is the surplus.
pub spec fn Schedule.matches_installments(self, balances: Balances) -> Bool {
  waiting = total_credit(balances) - total_refunded(@paid_runs)
  @surplus.units
      == @cash.units + due_by(Int.max_value(), @catch_ups, @on) - total_refunded(@forecast_runs)
    and every day: Int {
      refunded_by(day, @forecast_runs)
        == if day < @on.day_number() {
          0
        } else {
          min(@cash.units + due_by(day, @catch_ups, @on), waiting)
        }
    }
}

fn list_catch_ups(ledger: Ledger, plan: Plan, on: Date) -> List<CatchUp> {
  claim result.sum(catch_up => catch_up.paid.units) == collected_cents(ledger.journal)

  var catch_ups = List<CatchUp>()
  for owner, debt in ledger.debts {
    // Taking the parts of the claim one at a time keeps the prover's search short.
    invariant every one in catch_ups { bills_the_balance(one, ledger.balances) }
    invariant every one in catch_ups { follows_journal(one, ledger.journal) }

    installments = debt.bills(plan[owner])
    overdue = installments.filter(bill => bill.due < on).sum(bill => bill.outstanding)
    prove overdue.units == overdue_cents(installments, on)
    catch_ups.push(CatchUp {
      owner,
      owed: debt.owed,
      paid: debt.paid,
      written_off: debt.written_off,
      overdue,
      installments,
    })
  }

  prove every owner: Text {
    catch_ups.count(catch_up => catch_up.owner == owner)
      == if ledger.debts.has(owner) { 1 } else { 0 }
  }

  catch_ups
}

fn list_credits(ledger: Ledger, future: Ledger) -> List<Credit> {
  proved require identical(future.balances, ledger.balances)
  proved require ledger.runs.is_prefix_of(future.runs)
  claim are_credits(result, ledger.balances, ledger.runs, future.runs[ledger.runs.size..])

  credits = ledger.credits.waiting.map((owner, waiting) => {
    owed = ledger.credits.owed[owner]
    unfunded = future.credits.waiting[owner]
    Credit { owner, owed, refunded: owed - waiting, forecast: waiting - unfunded, unfunded }
  })

  prove every owner: Text {
    credits.count(credit => credit.owner == owner)
      == if ledger.credits.waiting.has(owner) { 1 } else { 0 }
  }

  credits
}

fn list_revisions(first: Balances, stages: [Stage]) -> List<RevisionSummary> {
  List.filled_by(stages.size, at => {
    before = if at == 0 { first } else { stages[at - 1].balances }
    RevisionSummary {
      date: stages[at].revision.date,
      changes: changes_between(before, stages[at].balances),
    }
  })
}
