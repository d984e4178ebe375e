// A run of refunds, and the rules that the ledger's runs and the schedule's both follow.
import json { Json }
import time { Date }
import ./balances { Balances, balance_of, total_cents }
import ./credits { Refund, refunded_cents, refunded_to }
import ./journal { Entry, collected_cents, received_by, released_cents }
import ./money { is_in_proportion }

pub data RefundRun { date: Date, refunds: List<Refund> }

pub RefundRun is Json

pub spec fn refunded_by(day: Int, runs: [RefundRun]) -> Int {
  runs.sum(run => if run.date.day_number() <= day { refunded_cents(run.refunds) } else { 0 })
}

// There's no day by which more has been refunded than was collected or released.
pub spec fn is_paced(runs: [RefundRun], journal: [Entry]) -> Bool {
  every day: Int { refunded_by(day, runs) <= received_by(day, journal) }
}

pub spec fn refunded_in_all(owner: Text, runs: [RefundRun]) -> Int {
  runs.sum(run => refunded_to(owner, run.refunds))
}

pub spec fn total_refunded(runs: [RefundRun]) -> Int {
  runs.sum(run => refunded_cents(run.refunds))
}

// A negative refund could otherwise hide one that's too large in a total.
pub spec fn takes_nothing_back(runs: [RefundRun]) -> Bool {
  every run in runs {
    every refund in run.refunds { refund.amount > 0 }
  }
}

// Refunds are paid only on the days of the journal's runs. If it ends with one that has no list,
// they've used all of the money that has come in, or else all that's owed has been refunded.
pub spec fn follows_runs(runs: [RefundRun], journal: [Entry], credited: Int) -> Bool {
  (every run in runs {
    any entry in journal { entry is :refund_run(ordered) and ordered.date == run.date }
  })
    and if journal.last() is some(:refund_run(last)) and last.refunds is none {
      total_refunded(runs) == min(collected_cents(journal) + released_cents(journal), credited)
    }
}

// Each list in the journal is shown as a run, with its own date, owners, amounts and order.
pub spec fn shows_listed_runs(runs: [RefundRun], journal: [Entry]) -> Bool {
  every entry in journal {
    if entry is :refund_run(ordered) and ordered.refunds is some(listed) {
      any run in runs { run.date == ordered.date and run.refunds == listed }
    }
  }
}

pub spec fn is_listed(run: RefundRun, journal: [Entry]) -> Bool {
  any entry in journal {
    entry is :refund_run(ordered) and ordered.date == run.date and ordered.refunds == run.refunds
  }
}

// Unless the journal lists it, each run from `first` on is shared out in proportion to what the
// runs before it left each owner waiting for, out of these credits.
pub spec fn is_shared_fairly(
  runs: [RefundRun],
  first: Int,
  journal: [Entry],
  credits: Balances,
) -> Bool {
  every at, run in runs {
    at < first or is_listed(run, journal) or is_fair_after(runs[..at], run.refunds, credits)
  }
}

pub spec fn is_fair_after(earlier: [RefundRun], refunds: [Refund], credits: Balances) -> Bool {
  whole = total_cents(credits) - total_refunded(earlier)
  every owner: Text {
    is_in_proportion(
      refunded_to(owner, refunds),
      refunded_cents(refunds),
      balance_of(owner, credits) - refunded_in_all(owner, earlier),
      whole,
    )
  }
}
