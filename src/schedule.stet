// The catch-up installments and the matching refunds, as they stand on a given day.
import json { Json }
import time { Date }
import ./accounts { catch_up_cents, credit_cents, stays_within_balances }
import ./balances { BalanceChange, Balances, balance_of, changes_between, total_cents }
import ./debt { Bill, Debt, clears_earliest_first, debt_of }
import ./forecast { due_by, forecast }
import ./history { ledger_after, runs_above_resettling }
import ./installments { Terms }
import ./journal {
  Entry, collected_cents, has_return, has_revision, paid_by, released_cents, written_off_for,
}
import ./ledger { Ledger }
import ./money { Money }
import ./ownership { Name }
import ./plan {
  Plan, Stage, is_on_terms, is_plan_for, is_planned_from, latest_debts, plan_installments,
  terms_start_from,
}
import ./problem { Problem }
import ./refund_runs {
  RefundRun, follows_runs, is_paced, is_shared_fairly, refunded_by, refunded_in_all,
  shows_listed_runs, takes_nothing_back, total_refunded,
}
import ./revision { version_after }

pub data CatchUp {
  owner: Name,
  owed: Money,
  paid: Money,
  written_off: Money,
  overdue: Money,
  installments: List<Bill>,
}

// `owed` is the sum of the other three amounts.
pub data Credit { owner: Name, owed: Money, refunded: Money, forecast: Money, unfunded: Money }

// What one revision did to the balances.
pub data RevisionSummary { date: Date, changes: List<BalanceChange> }

pub data Schedule {
  on: Date,
  catch_ups: List<CatchUp>,
  credits: List<Credit>,
  paid_runs: List<RefundRun>,  // those in the journal
  // those to come, if the installments that aren't overdue are paid
  forecast_runs: List<RefundRun>,
  released: Money,
  cash: Money,     // collected or released, and not yet refunded
  surplus: Money,  // the cash that will be left for the reserve after the forecast
  revisions: List<RevisionSummary> = [],
}

pub Schedule is Json

// Without the records, this refuses a journal that has a revision.
pub fn Schedule.new(balances: Balances, terms: Terms, journal: [Entry], on: Date) -> Schedule
    fails Problem {
  // So all that `draw_up` claims holds here too, of these balances.
  claim if succeeds {
    not has_revision(journal)
      and identical(result, draw_up(Ledger.new(balances), terms, journal, on))
  }

  draw_up(Ledger.new(balances), terms, journal, on)
}

// Takes a ledger that has no entries yet through the journal.
pub fn draw_up(opening: Ledger, terms: Terms, journal: [Entry], on: Date) -> Schedule
    fails Problem {
  proved require opening.is_opening()
  spec after = ledger_after(opening, journal) else opening

  claim if succeeds {
    ledger_after(opening, journal) is not none and result.paid_runs == after.runs
  }

  claim if succeeds and opening.version is some(first) {
    after.version is not none and identical(after.version, version_after(first, journal))
  }

  claim if succeeds and opening.version is none { not has_revision(journal) }
  claim if succeeds and not has_revision(journal) { identical(after.balances, opening.balances) }
  claim if succeeds { is_paced(result.paid_runs, journal) }
  claim if succeeds {
    follows_runs(result.paid_runs, journal, result.credited_cents())
  }

  claim if succeeds { shows_listed_runs(result.paid_runs, journal) }
  claim if succeeds {
    stays_within_balances(result.paid_runs, journal, after.balances)
  }

  claim if succeeds {
    is_shared_fairly(
      result.paid_runs + result.forecast_runs,
      runs_above_resettling(opening, journal),
      journal,
      after.credits.owed,
    )
  }

  claim if succeeds {
    every entry in journal { entry.date() <= on }
  }

  claim if succeeds {
    result.on == on
      and are_catch_ups(result.catch_ups, after.balances, journal, result.paid_runs, on)
  }

  claim if succeeds and opening.version is some(first) {
    are_due_from(result.catch_ups, first.records.as_of)
  }

  claim if succeeds { result.shows_what_was_paid(journal) }
  claim if succeeds and not has_revision(journal) { follow_terms(result.catch_ups, terms) }
  claim if succeeds { result.accounts_for_credits(after.balances, journal) }
  claim if succeeds {
    result.nets_to(after.balances) and result.shows_rows_of(after)
  }

  claim if succeeds { result.accounts_for_cash(journal) }
  claim if succeeds { result.matches_installments() }

  if opening.version is some(first) { terms.check_start(first.records.as_of) }
  (ledger, stages) = replay(opening, journal, on)
  prove identical(after, ledger)
  catch_ups = list_catch_ups(ledger, plan_installments(opening.debts, terms, stages), on)
  future = forecast(ledger, catch_ups, on)
  prove ledger.runs + future.runs[ledger.runs.size..] == future.runs
  Schedule {
    on,
    catch_ups,
    credits: list_credits(ledger, future),
    paid_runs: ledger.runs,
    forecast_runs: future.runs[ledger.runs.size..],
    released: ledger.received - catch_ups.sum(catch_up => catch_up.paid),
    cash: ledger.cash(),
    surplus: future.cash(),
    revisions: list_revisions(opening.balances, stages),
  }
}

fn replay(opening: Ledger, journal: [Entry], on: Date) -> (Ledger, List<Stage>) fails Problem {
  proved require opening.is_opening()
  claim if succeeds { is_replay(result.0, result.1, opening, journal) }
  claim if succeeds {
    every entry in journal { entry.date() <= on }
  }

  claim if succeeds and opening.version is some(first) {
    terms_start_from(result.1, first.records.as_of)
  }

  var ledger = copy opening, stages = List<Stage>()
  for at, entry in journal {
    invariant is_replay(ledger, stages, opening, journal[..at])
    invariant if opening.version is some(first) { terms_start_from(stages, first.records.as_of) }

    if entry.date() > on { fail :future_entry(entry.date(), on) }
    ledger.record(entry)
    if entry is :revision(revision) {
      stages.push(Stage { revision, balances: ledger.balances, debts: ledger.debts })
    }

    if entry is :returned_payment(returned) and edit stages.last() is some(stage) {
      stage.debts[returned.owner] = ledger.debts.get(returned.owner) else Debt.new(0)
    }
  }

  (ledger, stages)
}

// The ledger is the one that the journal leads to, and has the catch-ups of the last stage.
spec fn is_replay(ledger: Ledger, stages: [Stage], opening: Ledger, journal: [Entry]) -> Bool {
  identical(ledger.journal, journal)
    and ledger_after(opening, journal) is some(after)
    and identical(after, ledger)
    and ledger.runs_above_resettling == runs_above_resettling(opening, journal)
    and stages.is_empty() == (not has_revision(journal))
    and (if stages.is_empty() { ledger.is_settled_as(opening) })
    and match opening.version {
      some(first) =>
        ledger.version is not none and identical(ledger.version, version_after(first, journal))
      none => stages.is_empty()
    }
    and every owner: Text {
      debt_of(owner, ledger.debts).owed == debt_of(owner, latest_debts(opening.debts, stages)).owed
    }
}

// Each owner who has paid or still owes has one catch-up, and nobody else has any.
pub spec fn are_catch_ups(
  catch_ups: [CatchUp],
  balances: Balances,
  journal: [Entry],
  paid_runs: [RefundRun],
  on: Date,
) -> Bool {
  (every owner: Text {
    catch_ups.count(catch_up => catch_up.owner == owner)
      == if catch_up_cents(owner, balances, journal, paid_runs) > 0 { 1 } else { 0 }
  })
    and every catch_up in catch_ups {
      catch_up.owed.units == catch_up_cents(catch_up.owner, balances, journal, paid_runs)
        and bills_what_is_owed(catch_up)
        and follows_journal(catch_up, journal)
        and follows_calendar(catch_up, on)
    }
}

// The installments add up to the catch-up, and ask for nothing that's paid or written off.
spec fn bills_what_is_owed(catch_up: CatchUp) -> Bool {
  catch_up.installments.sum(bill => bill.amount.units) == catch_up.owed.units
    and catch_up.installments.sum(bill => bill.outstanding.units)
      == catch_up.owed.units - catch_up.paid.units - catch_up.written_off.units
    and clears_earliest_first(catch_up.installments)
    and every bill in catch_up.installments {
      bill.amount > 0 and 0 <= bill.outstanding <= bill.amount
    }
}

// What was written off and then paid after all counts as paid. Only a revision, or the return of a
// payment that reached it, has any lapse.
spec fn follows_journal(catch_up: CatchUp, journal: [Entry]) -> Bool {
  paid = paid_by(catch_up.owner, journal)
  most = min(written_off_for(catch_up.owner, journal), catch_up.owed.units - paid)
  may_lapse = has_revision(journal) or has_return(catch_up.owner, journal)
  catch_up.paid.units == paid
    and 0 <= catch_up.written_off.units <= most
    and (may_lapse or catch_up.written_off.units == most)
}

spec fn overdue_cents(bills: [Bill], on: Date) -> Int {
  bills.sum(bill => if bill.due < on { bill.outstanding.units } else { 0 })
}

// The installments are due on different days, earliest first.
spec fn follows_calendar(catch_up: CatchUp, on: Date) -> Bool {
  bills = catch_up.installments
  catch_up.overdue.units == overdue_cents(bills, on) and every at, bill in bills {
    every earlier in 0..at { bills[earlier].due.day_number() < bill.due.day_number() }
  }
}

pub spec fn are_due_from(catch_ups: [CatchUp], earliest: Date) -> Bool {
  every catch_up in catch_ups {
    every bill in catch_up.installments { earliest <= bill.due }
  }
}

pub spec fn follow_terms(catch_ups: [CatchUp], terms: Terms) -> Bool {
  every catch_up in catch_ups {
    every at, bill in catch_up.installments {
      terms.allows(at, catch_up.installments.size, bill.due, bill.amount)
    }
  }
}

// Each owner who has been refunded or is still owed has one credit, and nobody else has any. Its
// figures are those of the refund runs.
pub spec fn Schedule.accounts_for_credits(self, balances: Balances, journal: [Entry]) -> Bool {
  takes_nothing_back(@paid_runs)
    and takes_nothing_back(@forecast_runs)
    and are_credits(@credits, balances, journal, @paid_runs, @forecast_runs)
}

spec fn are_credits(
  credits: [Credit],
  balances: Balances,
  journal: [Entry],
  paid: [RefundRun],
  to_come: [RefundRun],
) -> Bool {
  (every owner: Text {
    credits.count(credit => credit.owner == owner)
      == if credit_cents(owner, balances, journal, paid) > 0 { 1 } else { 0 }
  })
    and (every owner: Text {
      refunded_in_all(owner, paid) + refunded_in_all(owner, to_come)
        <= credit_cents(owner, balances, journal, paid)
    })
    and every credit in credits {
      credit.owed.units == credit_cents(credit.owner, balances, journal, paid)
        and credit.refunded.units == refunded_in_all(credit.owner, paid)
        and credit.forecast.units == refunded_in_all(credit.owner, to_come)
        and credit.unfunded.units
          == credit.owed.units - credit.refunded.units - credit.forecast.units
        and credit.unfunded >= 0
    }
}

pub spec fn Schedule.credited_cents(self) -> Int { @credits.sum(credit => credit.owed.units) }

pub spec fn billed_to(owner: Text, catch_ups: [CatchUp]) -> Int {
  catch_ups.sum(catch_up => if catch_up.owner == owner { catch_up.owed.units } else { 0 })
}

pub spec fn credited_to(owner: Text, credits: [Credit]) -> Int {
  credits.sum(credit => if credit.owner == owner { credit.owed.units } else { 0 })
}

// Each owner is shown as having paid their payments less those returned, which is never negative.
// Anyone without a catch-up has paid nothing.
pub spec fn Schedule.shows_what_was_paid(self, journal: [Entry]) -> Bool {
  every owner: Text {
    paid_by(owner, journal) >= 0 and shown_as_paid(owner, @catch_ups) == paid_by(owner, journal)
  }
}

spec fn shown_as_paid(owner: Text, catch_ups: [CatchUp]) -> Int {
  catch_ups.sum(catch_up => if catch_up.owner == owner { catch_up.paid.units } else { 0 })
}

pub spec fn Schedule.shows_rows_of(self, ledger: Ledger) -> Bool {
  every owner: Text {
    billed_to(owner, @catch_ups) == debt_of(owner, ledger.debts).owed.units
      and credited_to(owner, @credits) == balance_of(owner, ledger.credits.owed)
  }
}

// An owner's catch-up less their credit is their balance, and they're never both asked to pay and
// waiting for a refund.
pub spec fn Schedule.nets_to(self, balances: Balances) -> Bool {
  (every owner: Text {
    billed_to(owner, @catch_ups) - credited_to(owner, @credits) == balance_of(owner, balances)
  })
    and every catch_up in @catch_ups {
      every credit in @credits {
        catch_up.owner != credit.owner
          or catch_up.paid == catch_up.owed
          or credit.refunded == credit.owed
      }
    }
}

pub spec fn Schedule.accounts_for_cash(self, journal: [Entry]) -> Bool {
  @released.units == released_cents(journal)
    and @cash.units
      == collected_cents(journal) + released_cents(journal) - total_refunded(@paid_runs)
    and @cash >= 0
}

// By each day to come, the forecast has refunded just the cash in hand and the installments that
// have come due, until nobody is owed any more. What's left of that money is the surplus.
pub spec fn Schedule.matches_installments(self) -> Bool {
  waiting = @credited_cents() - total_refunded(@paid_runs)
  @surplus.units
      == @cash.units + due_by(Int.max_value(), @catch_ups, @on) - total_refunded(@forecast_runs)
    and every day: Int {
      refunded_by(day, @forecast_runs)
        == if day < @on.day_number() {
          0
        } else {
          min(@cash.units + due_by(day, @catch_ups, @on), waiting)
        }
    }
}

fn list_catch_ups(ledger: Ledger, plan: Plan, on: Date) -> List<CatchUp> {
  proved require is_plan_for(plan, ledger.debts)
  claim result.sum(catch_up => catch_up.paid.units) == collected_cents(ledger.journal)
  claim are_catch_ups(result, ledger.balances, ledger.journal, ledger.runs, on)
  claim every terms: Terms {
    if is_on_terms(plan, terms) { follow_terms(result, terms) }
  }

  claim every earliest: Date {
    if is_planned_from(plan, earliest) { are_due_from(result, earliest) }
  }

  claim every owner: Text {
    billed_to(owner, result) == debt_of(owner, ledger.debts).owed.units
  }

  claim every owner: Text {
    shown_as_paid(owner, result) == debt_of(owner, ledger.debts).paid.units
  }

  var catch_ups = List<CatchUp>()
  for owner, debt in ledger.debts {
    // Taking the parts of the claim one at a time keeps the prover's search short.
    invariant every one in catch_ups {
      one.owed == debt_of(one.owner, ledger.debts).owed and bills_what_is_owed(one)
    }

    invariant every one in catch_ups { follows_journal(one, ledger.journal) }
    invariant every one in catch_ups { follows_calendar(one, on) }

    installments = debt.bills(plan[owner])
    overdue = installments.filter(bill => bill.due < on).sum(bill => bill.outstanding)
    prove overdue.units == overdue_cents(installments, on)
    catch_ups.push(CatchUp {
      owner,
      owed: debt.owed,
      paid: debt.paid,
      written_off: debt.written_off,
      overdue,
      installments,
    })
  }

  prove every owner: Text {
    catch_ups.count(catch_up => catch_up.owner == owner)
      == if ledger.debts.has(owner) { 1 } else { 0 }
  }

  catch_ups
}

fn list_credits(ledger: Ledger, future: Ledger) -> List<Credit> {
  proved require future.is_settled_as(ledger)
  proved require ledger.runs.is_prefix_of(future.runs)
  claim are_credits(
    result,
    ledger.balances,
    ledger.journal,
    ledger.runs,
    future.runs[ledger.runs.size..],
  )
  claim every owner: Text {
    credited_to(owner, result) == balance_of(owner, ledger.credits.owed)
  }

  claim result.sum(credit => credit.owed.units) == total_cents(ledger.credits.owed)

  credits = ledger.credits.owed.map((owner, owed) => {
    waiting = ledger.credits.waiting[owner]
    unfunded = future.credits.waiting[owner]
    Credit { owner, owed, refunded: owed - waiting, forecast: waiting - unfunded, unfunded }
  })

  prove every owner: Text {
    credits.count(credit => credit.owner == owner)
      == if ledger.credits.owed.has(owner) { 1 } else { 0 }
  }

  credits
}

fn list_revisions(first: Balances, stages: [Stage]) -> List<RevisionSummary> {
  List.filled_by(stages.size, at => {
    before = if at == 0 { first } else { stages[at - 1].balances }
    RevisionSummary {
      date: stages[at].revision.date,
      changes: changes_between(before, stages[at].balances),
    }
  })
}
