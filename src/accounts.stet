// Says, for claims, what the balances, the journal and the refund runs come to for one owner.
import ./balances { Balances, balance_of }
import ./journal { Entry, has_return, has_revision, paid_by, written_off_for }
import ./refund_runs { RefundRun, refunded_in_all }

// What an owner still owes or, if it's negative, is still owed.
pub spec fn still_owes(
  owner: Text,
  balances: Balances,
  journal: [Entry],
  runs: [RefundRun],
) -> Int {
  balance_of(owner, balances) - paid_by(owner, journal) + refunded_in_all(owner, runs)
}

pub spec fn catch_up_cents(
  owner: Text,
  balances: Balances,
  journal: [Entry],
  runs: [RefundRun],
) -> Int {
  paid_by(owner, journal) + max(still_owes(owner, balances, journal, runs), 0)
}

pub spec fn credit_cents(
  owner: Text,
  balances: Balances,
  journal: [Entry],
  runs: [RefundRun],
) -> Int {
  refunded_in_all(owner, runs) + max(-still_owes(owner, balances, journal, runs), 0)
}

// Only a revision can leave anyone having paid, or having been refunded, more than their balance.
pub spec fn stays_within_balances(runs: [RefundRun], journal: [Entry], balances: Balances) -> Bool {
  has_revision(journal) or every owner: Text {
    paid_by(owner, journal) <= max(balance_of(owner, balances), 0)
      and refunded_in_all(owner, runs) <= max(-balance_of(owner, balances), 0)
  }
}

// What was written off and then paid after all counts as paid. Only a revision, or the return of a
// payment that reached it, has any lapse.
pub spec fn follows_write_offs(
  owner: Text,
  written_off: Int,
  unpaid: Int,
  journal: [Entry],
) -> Bool {
  most = min(written_off_for(owner, journal), unpaid)
  may_lapse = has_revision(journal) or has_return(owner, journal)
  0 <= written_off <= most and (may_lapse or written_off == most)
}
