// The library's front door: from what the board supplies to corrections and a schedule.

pub module

import json { Json }
import time { Date }
import ./src/accounts { stays_within_balances }
import ./src/balances { is_net_of, total_cents }
import ./src/credits
import ./src/debt
import ./src/history {
  ledger_after, return_leaves_neighbors, runs_above_resettling, runs_only_grow,
}
import ./src/installments
import ./src/journal { has_revision }
import ./src/ledger
import ./src/money
import ./src/names
import ./src/ownership
import ./src/period
import ./src/problem
import ./src/reassessment {
  follows_owners, follows_shares, is_complete, net_cents, spares_the_exempt,
}
import ./src/records
import ./src/refund_runs { follows_runs, is_paced, is_shared_fairly, shows_listed_runs }
import ./src/revision { assess_first, assess_latest, revisions_add_only_reopened }
import ./src/schedule { are_catch_ups, are_due_from, billed_to, credited_to, draw_up, follow_terms }
import ./src/shares

pub type Money = money.Money
pub type Amount = money.Amount
pub type Name = names.Name
pub type Problem = problem.Problem

// What the board supplies.
pub type Records = records.Records
pub type Unit = records.Unit
pub type Share = shares.Share
pub type Deed = ownership.Deed
pub type Category = records.Category
pub type Rule = shares.Rule
pub type Budget = records.Budget
pub type Cost = records.Cost
pub type Terms = installments.Terms
pub type Count = installments.Count
pub type Entry = journal.Entry
pub type Posting = journal.Posting
pub type Release = journal.Release
pub type Run = journal.Run
pub type Revision = revision.Revision

// The parts of the corrections.
pub type Assessment = reassessment.Assessment
pub type Pool = records.Pool
pub type Period = period.Period
pub type UnitCorrection = reassessment.UnitCorrection
pub type Portion = ownership.Portion
pub type Balances = balances.Balances

// The schedule and its parts.
pub type Schedule = schedule.Schedule
pub type CatchUp = schedule.CatchUp
pub type Bill = debt.Bill
pub type Credit = schedule.Credit
pub type RefundRun = refund_runs.RefundRun
pub type Refund = credits.Refund
pub type RevisionSummary = schedule.RevisionSummary
pub type BalanceChange = balances.BalanceChange

// For taking a journal one entry at a time.
pub type Ledger = ledger.Ledger
pub type Debt = debt.Debt
pub type Credits = credits.Credits

pub data Case { records: Records, installments: Terms, journal: List<Entry> = [] }

pub Case is Json

pub data Corrections { assessments: List<Assessment>, balances: Balances }

pub Corrections is Json

// Refuses unknown fields, since a misspelled `exempt` would otherwise bill an exempt unit.
pub fn Case.from_json(source: [u8]) -> Case fails json.Error { json.decode_strict<Case>(source) }

// These are for the records as last revised. The journal's other entries play no part, so they're
// the corrections before any write-off.
pub fn Case.corrections(self) -> Corrections fails Problem {
  spec revised = assess_latest(@records, @journal).version.records

  claim if succeeds and not has_revision(@journal) { identical(revised, @records) }
  claim if succeeds {
    every year: Int, category: Text { category_cents(result.assessments, year, category) == 0 }
  }

  claim if succeeds {
    every one in result.assessments { net_cents(one.units) == 0 }
  }

  claim if succeeds {
    every one in result.assessments { spares_the_exempt(revised, one) }
  }

  // No unit bears costs twice, under two spellings of its name.
  claim if succeeds { revised.has_distinct_units() }

  // No reopened day goes uncorrected for want of a budget.
  claim if succeeds { revised.has_every_budget() }

  // No revision adds a year or a category that would play no part.
  claim if succeeds {
    assess_first(@records) returns first and revisions_add_only_reopened(first.version, @journal)
  }

  // Every cost is assessed for its days inside the look-back limit, and for no others.
  claim if succeeds {
    revised.is_pooled_in(result.assessments.map(one => one.pool))
  }

  claim if succeeds {
    every one in result.assessments { revised.limits(one.pool) }
  }

  // All of it is divided by the units' shares, and each difference by the unit's deeds.
  claim if succeeds {
    every one in result.assessments {
      is_complete(revised, one.pool, one.units)
        and follows_shares(revised, one.pool, one.units)
        and follows_owners(revised, one.pool, one.units)
    }
  }

  // The balances are those of the assessments, so the catch-ups match the refunds.
  claim if succeeds { is_net_of(result.balances, result.assessments) }
  claim if succeeds { total_cents(result.balances) == 0 }

  latest = assess_latest(@records, @journal)
  Corrections { assessments: take latest.assessments, balances: latest.version.balances }
}

spec fn category_cents(assessments: [Assessment], year: Int, category: Text) -> Int {
  assessments.sum(one => if one.pool.year == year and one.pool.category == category {
    net_cents(one.units)
  } else {
    0
  })
}

pub fn Case.schedule(self, on: Date) -> Schedule fails Problem {
  spec opening = Ledger.from_records(@records)
  spec after = ledger_after(opening, @journal) else opening
  spec owed = after.balances

  // The balances that it goes by are those of the corrections.
  claim if succeeds { (@corrections() never fails _) }
  claim if succeeds and @corrections() returns corrections { identical(owed, corrections.balances) }

  // Everyone who owes is billed for it, and everyone who is owed is listed.
  claim if succeeds {
    result.on == on and are_catch_ups(result.catch_ups, owed, @journal, result.paid_runs, on)
  }

  // Nobody is asked for money before the day on which the correction takes effect.
  claim if succeeds { are_due_from(result.catch_ups, @records.as_of) }

  claim if succeeds { result.shows_what_was_paid(@journal) }
  claim if succeeds and not has_revision(@journal) { follow_terms(result.catch_ups, @installments) }
  claim if succeeds {
    result.accounts_for_credits(owed, @journal) and result.accounts_for_cash(@journal)
  }

  // However often the records are revised, each owner ends up with just their latest balance.
  claim if succeeds { result.nets_to(owed) and result.shows_rows_of(after) }
  claim if succeeds { stays_within_balances(result.paid_runs, @journal, owed) }

  // The paid refunds are the journal's, and never run ahead of its income.
  claim if succeeds { is_paced(result.paid_runs, @journal) }
  claim if succeeds {
    follows_runs(result.paid_runs, @journal, result.credited_cents())
  }

  claim if succeeds {
    ledger_after(opening, @journal) is not none and result.paid_runs == after.runs
  }

  // Whatever the records are, a check that the journal lists is shown as it was sent.
  claim if succeeds { shows_listed_runs(result.paid_runs, @journal) }

  // The forecast counts on no money before it comes in.
  claim if succeeds {
    every entry in @journal { entry.date() <= on }
  }

  claim if succeeds { result.matches_installments() }

  // Paid or forecast, each owner has their part of an unlisted run. A run above the last revision,
  // or above a return that cut a credit, had it in the schedule of the journal up to that run, and
  // stands since.
  claim if succeeds {
    is_shared_fairly(
      result.paid_runs + result.forecast_runs,
      runs_above_resettling(opening, @journal),
      @journal,
      after.credits.owed,
    )
  }

  draw_up(Ledger.from_records(@records), @installments, @journal, on)
}

// A refund that has been paid stays as it was when more is added to the journal, whatever the day
// of the schedule, and even if that includes a revision or the installment terms have changed.
pub proof fn paid_refunds_stand(case: Case, on: Date, later: Case, later_on: Date) {
  require identical(case.records, later.records), case.journal.is_prefix_of(later.journal)
  claim if case.schedule(on) returns first and later.schedule(later_on) returns second {
    first.paid_runs.is_prefix_of(second.paid_runs)
  }

  if Ledger.from_records(case.records) returns opening {
    runs_only_grow(opening, case.journal, later.journal)
  }
}

// Adding a returned payment to the journal changes nobody's balance, and no neighbor's catch-up or
// credit, whatever the day of the schedule.
pub proof fn returns_spare_neighbors(
  case: Case,
  on: Date,
  later: Case,
  later_on: Date,
  returned: Posting,
) {
  require identical(case.records, later.records)
  require identical(later.journal, case.journal + [Entry.returned_payment(returned)])
  claim if case.schedule(on) returns _
      and later.schedule(later_on) returns _
      and case.corrections() returns before
      and later.corrections() returns after {
    identical(before.balances, after.balances)
  }

  claim if case.schedule(on) returns first and later.schedule(later_on) returns second {
    every owner: Text {
      if owner != returned.owner {
        billed_to(owner, second.catch_ups) == billed_to(owner, first.catch_ups)
          and credited_to(owner, second.credits) == credited_to(owner, first.credits)
      }
    }
  }

  if Ledger.from_records(case.records) returns opening {
    return_leaves_neighbors(opening, case.journal, later.journal, returned)
  }
}
