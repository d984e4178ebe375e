// The catch-up installments and the matching refunds, as they stand on a given day.
part schedule_spec

import json { Json }
import time { Date }
import ./accounts { catch_up_cents, credit_cents, follows_write_offs, stays_within_balances }
import ./balances { BalanceChange, Balances, balance_of, changes_between, total_cents }
import ./debt { Bill, clears_earliest_first, debt_of }
import ./forecast { due_by, forecast }
import ./history { ledger_after, runs_above_resettling }
import ./installments { Terms }
import ./journal { Entry, collected_cents, has_revision, paid_by, released_cents }
import ./ledger { Ledger }
import ./money { Money }
import ./names { Name }
import ./plan {
  Plan, Resettlement, Stage, is_on_terms, is_plan_for, is_planned_from, leads_to, plan_installments,
  terms_start_from,
}
import ./problem { Problem }
import ./refund_runs {
  RefundRun, follows_runs, is_paced, is_shared_fairly, refunded_by, refunded_in_all,
  shows_listed_runs, takes_nothing_back, total_refunded,
}
import ./revision { version_after }

pub data CatchUp {
  owner: Name,
  owed: Money,
  paid: Money,
  written_off: Money,
  overdue: Money,
  installments: List<Bill>,
}

// `owed` is the sum of the other three amounts.
pub data Credit { owner: Name, owed: Money, refunded: Money, forecast: Money, unfunded: Money }

// What one revision did to the balances.
pub data RevisionSummary { date: Date, changes: List<BalanceChange> }

pub data Schedule {
  on: Date,
  catch_ups: List<CatchUp>,
  credits: List<Credit>,
  paid_runs: List<RefundRun>,  // those in the journal
  // those to come, if the installments that aren't overdue are paid
  forecast_runs: List<RefundRun>,
  released: Money,
  cash: Money,     // collected or released, and not yet refunded
  surplus: Money,  // the cash that will be left for the reserve after the forecast
  revisions: List<RevisionSummary> = [],
}

pub Schedule is Json

// Without the records, this refuses a journal that has a revision.
pub fn Schedule.new(balances: Balances, terms: Terms, journal: [Entry], on: Date) -> Schedule
    fails Problem {
  // So all that `draw_up` claims holds here too, of these balances.
  claim if succeeds {
    not has_revision(journal)
      and identical(result, draw_up(Ledger.new(balances), terms, journal, on))
  }

  draw_up(Ledger.new(balances), terms, journal, on)
}

// Takes a ledger that has no entries yet through the journal.
pub fn draw_up(opening: Ledger, terms: Terms, journal: [Entry], on: Date) -> Schedule
    fails Problem {
  proved require opening.is_opening()
  spec after = ledger_after(opening, journal) else opening

  claim if succeeds {
    ledger_after(opening, journal) is not none and result.paid_runs == after.runs
  }

  claim if succeeds and opening.version is some(first) {
    after.version is not none and identical(after.version, version_after(first, journal))
  }

  claim if succeeds and opening.version is none { not has_revision(journal) }
  claim if succeeds and not has_revision(journal) { identical(after.balances, opening.balances) }
  claim if succeeds { is_paced(result.paid_runs, journal) }
  claim if succeeds {
    follows_runs(result.paid_runs, journal, result.credited_cents())
  }

  claim if succeeds { shows_listed_runs(result.paid_runs, journal) }
  claim if succeeds {
    stays_within_balances(result.paid_runs, journal, after.balances)
  }

  claim if succeeds {
    is_shared_fairly(
      result.paid_runs + result.forecast_runs,
      runs_above_resettling(opening, journal),
      journal,
      after.credits.owed,
    )
  }

  claim if succeeds {
    every entry in journal { entry.date() <= on }
  }

  claim if succeeds {
    result.on == on
      and are_catch_ups(result.catch_ups, after.balances, journal, result.paid_runs, on)
  }

  claim if succeeds and opening.version is some(first) {
    are_due_from(result.catch_ups, first.records.as_of)
  }

  claim if succeeds { result.shows_what_was_paid(journal) }
  claim if succeeds and not has_revision(journal) { follow_terms(result.catch_ups, terms) }
  claim if succeeds { result.accounts_for_credits(after.balances, journal) }
  claim if succeeds {
    result.nets_to(after.balances) and result.shows_rows_of(after)
  }

  claim if succeeds { result.accounts_for_cash(journal) }
  claim if succeeds { result.matches_installments() }

  if opening.version is some(first) { terms.check_start(first.records.as_of) }
  (ledger, resettlements) = replay(opening, journal, on)
  prove identical(after, ledger)
  catch_ups = list_catch_ups(ledger, plan_installments(opening.debts, terms, resettlements), on)
  future = forecast(ledger, catch_ups, on)
  prove ledger.runs + future.runs[ledger.runs.size..] == future.runs
  Schedule {
    on,
    catch_ups,
    credits: list_credits(ledger, future),
    paid_runs: ledger.runs,
    forecast_runs: future.runs[ledger.runs.size..],
    released: ledger.received - catch_ups.sum(catch_up => catch_up.paid),
    cash: ledger.cash(),
    surplus: future.cash(),
    revisions: list_revisions(opening.balances, resettlements),
  }
}

// Returns the ledger that the journal leads to, and what each entry that resettled it left.
fn replay(opening: Ledger, journal: [Entry], on: Date) -> (Ledger, List<Resettlement>)
    fails Problem {
  proved require opening.is_opening()
  claim if succeeds { is_replay(result.0, result.1, opening, journal) }
  claim if succeeds { leads_to(opening.debts, result.1, result.0.debts) }
  claim if succeeds {
    every entry in journal { entry.date() <= on }
  }

  claim if succeeds and opening.version is some(first) {
    terms_start_from(result.1, first.records.as_of)
  }

  var ledger = copy opening, resettlements = List<Resettlement>()
  for at, entry in journal {
    invariant is_replay(ledger, resettlements, opening, journal[..at])
    invariant leads_to(opening.debts, resettlements, ledger.debts)
    invariant if opening.version is some(first) {
      terms_start_from(resettlements, first.records.as_of)
    }

    if entry.date() > on { fail :future_entry(entry.date(), on) }
    match entry {
      :revision(revision) => {
        ledger.record(entry)
        stage = Stage { revision, balances: ledger.balances, debts: ledger.debts }
        resettlements.push(:revised(Frozen.of(stage)))
      }
      :returned_payment(returned) => {
        set_off = ledger.credits.set_off_for(returned.owner, returned.amount)
        ledger.record(entry)

        // Only a revision can leave an owner who has paid waiting for a refund.
        prove set_off == 0 or has_revision(journal[..at])
        if set_off > 0 { resettlements.push(:set_off(returned.owner, set_off)) }
      }
      else => ledger.record(entry)
    }
  }

  (ledger, resettlements)
}

fn list_catch_ups(ledger: Ledger, plan: Plan, on: Date) -> List<CatchUp> {
  proved require is_plan_for(plan, ledger.debts)
  claim result.sum(catch_up => catch_up.paid.units) == collected_cents(ledger.journal)
  claim are_catch_ups(result, ledger.balances, ledger.journal, ledger.runs, on)
  claim every terms: Terms {
    if is_on_terms(plan, terms) { follow_terms(result, terms) }
  }

  claim every earliest: Date {
    if is_planned_from(plan, earliest) { are_due_from(result, earliest) }
  }

  claim every owner: Text {
    billed_to(owner, result) == debt_of(owner, ledger.debts).owed.units
  }

  claim every owner: Text {
    shown_as_paid(owner, result) == debt_of(owner, ledger.debts).paid.units
  }

  var catch_ups = List<CatchUp>()
  for owner, debt in ledger.debts {
    // Taking the parts of the claim one at a time keeps the prover's search short.
    invariant every one in catch_ups {
      one.owed == debt_of(one.owner, ledger.debts).owed and bills_what_is_owed(one)
    }

    invariant every one in catch_ups { follows_journal(one, ledger.journal) }
    invariant every one in catch_ups { follows_calendar(one, on) }

    installments = debt.bills(plan[owner])
    overdue = installments.filter(bill => bill.due < on).sum(bill => bill.outstanding)
    prove overdue.units == overdue_cents(installments, on)
    catch_ups.push(CatchUp {
      owner,
      owed: debt.owed,
      paid: debt.paid,
      written_off: debt.written_off,
      overdue,
      installments,
    })
  }

  prove every owner: Text {
    catch_ups.count(catch_up => catch_up.owner == owner)
      == if ledger.debts.has(owner) { 1 } else { 0 }
  }

  catch_ups
}

fn list_credits(ledger: Ledger, future: Ledger) -> List<Credit> {
  proved require future.is_settled_as(ledger)
  proved require ledger.runs.is_prefix_of(future.runs)
  claim are_credits(
    result,
    ledger.balances,
    ledger.journal,
    ledger.runs,
    future.runs[ledger.runs.size..],
  )
  claim every owner: Text {
    credited_to(owner, result) == balance_of(owner, ledger.credits.owed)
  }

  claim result.sum(credit => credit.owed.units) == total_cents(ledger.credits.owed)

  credits = ledger.credits.owed.map((owner, owed) => {
    waiting = ledger.credits.waiting[owner]
    unfunded = future.credits.waiting[owner]
    Credit { owner, owed, refunded: owed - waiting, forecast: waiting - unfunded, unfunded }
  })

  prove every owner: Text {
    credits.count(credit => credit.owner == owner)
      == if ledger.credits.owed.has(owner) { 1 } else { 0 }
  }

  credits
}

fn list_revisions(first: Balances, resettlements: [Resettlement]) -> List<RevisionSummary> {
  var summaries = List<RevisionSummary>(), before: read Balances = first
  for resettlement in resettlements {
    :revised(stage) = resettlement else continue
    changes = changes_between(before, stage.balances)
    summaries.push(RevisionSummary { date: stage.revision.date, changes })
    before = stage.balances
  }

  summaries
}
