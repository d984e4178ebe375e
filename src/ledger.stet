// Follows the journal, and pays refunds only out of the money that it shows has come in.
part ledger_spec

import ./accounts {
  catch_up_cents, credit_cents, follows_write_offs, stays_within_balances, still_owes,
}
import ./balances { Balances, balance_of, total_cents, total_credit }
import ./credits { Credits, is_payable }
import ./debt { Debt, Debts, debt_of, total_paid }
import ./journal {
  Entry, Posting, Release, Run, collected_cents, last_day_of, paid_by, received_by, released_cents,
  written_off_for,
}
import ./money { Amount, Money, is_in_proportion }
import ./problem { Problem }
import ./records { Records }
import ./refund_runs {
  RefundRun, follows_runs, is_fair_after, is_paced, is_shared_fairly, refunded_by, refunded_in_all,
  shows_listed_runs, takes_nothing_back, total_refunded,
}
import ./revision { Revision, Version, assess_first, assess_next, next_version }
import ./settlement { settle, settle_return }

pub type Ledger {
  pub readonly balances: Balances,  // as last revised
  pub readonly journal: List<Entry> = [],
  pub readonly runs: List<RefundRun> = [],
  pub readonly debts: Debts,
  pub readonly credits: Credits,
  pub readonly received: Money = 0,  // payments and releases, less returned payments
  pub readonly refunded: Money = 0,
  latest_day: Int = Int.min_value(),  // the day number of the latest entry, if there is one

  // How many runs were paid above the last revision, or the last return that cut a credit. They
  // were shared out by credits that have since changed, so the claim on fair shares starts after
  // them.
  internal readonly runs_above_resettling: Size = 0,

  // The records as last revised, or none if the ledger was opened with just balances.
  internal readonly version: Version? = none,
}
  claim is_paced(@runs, @journal)
  claim stays_within_balances(@runs, @journal, @balances)
  claim if @version is some(version) { identical(version.balances, @balances) }

  // Just the owners with a catch-up have a debt, and it's for that catch-up.
  claim every owner: Text {
    debt_of(owner, @debts).owed.units == catch_up_cents(owner, @balances, @journal, @runs)
  }

  claim every _, debt in @debts { debt.owed > 0 }

  // Each payment, return and write-off has reached its own owner's debt, and no other.
  claim every owner: Text {
    debt_of(owner, @debts).paid.units == paid_by(owner, @journal)
  }
  claim every owner: Text {
    debt = debt_of(owner, @debts)
    follows_write_offs(owner, debt.written_off.units, debt.owed.units - debt.paid.units, @journal)
  }
  claim total_paid(@debts) == collected_cents(@journal)

  // What an owner has been refunded and what they're waiting for add up to their credit.
  claim every owner: Text {
    balance_of(owner, @credits.owed) == credit_cents(owner, @balances, @journal, @runs)
  }

  claim every owner: Text {
    @credits.refunded_so_far(owner) == refunded_in_all(owner, @runs)
  }
  claim @credits.is_sound()
  claim @refunded.units == @credits.total_refunded()
  claim takes_nothing_back(@runs)
  claim is_shared_fairly(@runs, @runs_above_resettling, @journal, @credits.owed)
  claim follows_runs(@runs, @journal, total_cents(@credits.owed))
  claim shows_listed_runs(@runs, @journal)

  // The totals are the journal's and the runs', and they're complete by the latest entry's day.
  claim @received.units == collected_cents(@journal) + released_cents(@journal)
  claim @refunded.units == total_refunded(@runs)
  claim 0 <= @refunded <= @received
  claim @latest_day == last_day_of(@journal)
  claim every day: Int {
    if day >= @latest_day {
      received_by(day, @journal) == @received.units and refunded_by(day, @runs) == @refunded.units
    }
  }

// Without the records, this ledger refuses a revision.
pub fn Ledger.new(balances: Balances) -> Ledger fails Problem {
  claim succeeds == (total_credit(balances) <= Int.max_value())
  claim if succeeds {
    identical(result.balances, balances) and result.is_opening() and result.version is none
  }

  var debts = Debts()
  for owner, balance in balances {
    if balance > 0 { debts[owner] = Debt.new(balance) }
  }

  Ledger { balances, debts, credits: Credits.new(balances) }
}

// Opens a ledger that can take revisions too. The records are those from before any of them.
pub fn Ledger.from_records(records: Records) -> Ledger fails Problem {
  claim if succeeds {
    result.is_opening()
      and result.version is some(version)
      and assess_first(records) returns first
      and identical(version, first.version)
  }

  version = assess_first(records).version
  var ledger = Ledger.new(version.balances)
  ledger.version = version
  ledger
}

pub fn Ledger.cash(self) -> Money { @received - @refunded }

// Adds an entry to the journal, or refuses it and changes nothing.
pub fn Ledger.record(edit self, entry: Entry) fails Problem {
  spec before = old self

  claim if succeeds { before.accepts(entry) }
  claim if entry is not :revision(_) and before.accepts(entry) { succeeds }
  claim if succeeds {
    identical(@journal, before.journal + [entry])
  } else {
    identical(self, before)
  }

  claim if entry is :payment(payment) and fails Problem.overpaid(_, _, most) {
    before.accepts_just_up_to(most, payment)
  }

  // What the entry does to the balances, the catch-ups and the credits.
  claim @keeps_settlement(before, entry)
  claim if succeeds and before.is_resettled_by(entry) { @runs_above_resettling == @runs.size }
  claim if succeeds and entry is :revision(revision) { @has_next_version(before, revision) }
  claim if entry is :returned_payment(returned) { @confines_return(before, returned.owner) }
  claim if succeeds { @keeps_write_offs(before, entry) }

  // What it does to the refunds.
  claim @keeps_paid_runs(before, entry)
  claim if succeeds and entry is :refund_run(run) { @has_paid_out(before, run) }
  claim if entry is :refund_run(run) and run.refunds is none { @has_shared_in_proportion(before) }

  match entry {
    :payment(payment) => @record_payment(payment)
    :write_off(write_off) => @record_write_off(write_off)
    :release(release) => @record_release(release)
    :refund_run(run) => @record_run(run)
    :revision(revision) => @record_revision(revision)
    :returned_payment(returned) => @record_return(returned)
  }
}

// The ledger's claims tie its figures to its journal, and have to hold whenever a method returns.
// So each method below ends by appending its own entry.
fn append(edit journal: List<Entry>, edit latest_day: Int, take entry: Entry) {
  latest_day = max(latest_day, entry.date().day_number())
  journal.push(entry)
}

fn Ledger.record_payment(edit self, payment: Posting) fails Problem {
  received = @received.checked_add(payment.amount) else fail :too_much_money
  edit debt = @debts.get(payment.owner) else fail :owes_nothing(payment.owner)
  if not debt.pay(payment.amount) {
    fail :overpaid(payment.owner, payment.date, debt.owed - debt.paid)
  }

  @received = received
  append(edit @journal, edit @latest_day, :payment(payment))
}

fn Ledger.record_write_off(edit self, write_off: Posting) fails Problem {
  edit debt = @debts.get(write_off.owner) else fail :owes_nothing(write_off.owner)
  if not debt.write_off(write_off.amount) {
    fail :write_off_too_large(write_off.owner, write_off.date)
  }

  append(edit @journal, edit @latest_day, :write_off(write_off))
}

fn Ledger.record_release(edit self, release: Release) fails Problem {
  @received = @received.checked_add(release.amount) else fail :too_much_money
  append(edit @journal, edit @latest_day, :release(release))
}

fn Ledger.record_run(edit self, run: Run) fails Problem {
  // A backdated run would spend money before the day that it came in.
  if run.date.day_number() < @latest_day { fail :backdated_run(run.date) }

  cash = @cash()
  refunds = if run.refunds is some(listed) {
    @credits.pay_listed(listed, cash, run.date)
    listed
  } else {
    @credits.refund(cash)
  }

  prove if run.refunds is none and not refunds.is_empty() {
    is_fair_after(@runs, refunds, @credits.owed)
  }

  @refunded += refunds.sum(refund => refund.amount)
  if not refunds.is_empty() { @runs.push(RefundRun { date: run.date, refunds }) }
  append(edit @journal, edit @latest_day, :refund_run(run))

  // A refund moves money within an owner's credit. Saying so keeps the prover's search short.
  prove every owner: Text {
    paid_by(owner, @journal) == paid_by(owner, old @journal)
      and refunded_in_all(owner, @runs)
        == refunded_in_all(owner, old @runs)
          + balance_of(owner, old @credits.waiting)
          - balance_of(owner, @credits.waiting)
  }
}

fn Ledger.record_revision(edit self, revision: Revision) fails Problem {
  earlier = @version else fail revision.refusal(:no_records)
  if revision.date.day_number() < @latest_day { fail revision.refusal(:backdated_revision) }
  revision.check_terms(earlier.records.as_of)

  version = assess_next(earlier, revision).version
  settled = settle(version.balances, @debts, @credits) catch reason {
    fail revision.refusal(reason)
  }

  @balances = version.balances
  @debts = settled.debts
  @credits = settled.credits
  @version = version
  @runs_above_resettling = @runs.size
  append(edit @journal, edit @latest_day, :revision(revision))
}

fn Ledger.record_return(edit self, returned: Posting) fails Problem {
  Posting { date, owner, amount } = returned
  if amount == 0 { fail :empty_return(owner, date) }
  if amount > (@debts.get(owner)?.paid else 0) { fail :return_too_large(owner, date) }
  if date.day_number() < @latest_day { fail :backdated_return(owner, date) }

  // The refunds that this money paid for can't be undone, and would be ahead of collections.
  if amount > @cash() { fail :return_beyond_cash(owner, date, amount - @cash()) }

  set_off = settle_return(edit @debts, edit @credits, owner, amount)
  if set_off > 0 { @runs_above_resettling = @runs.size }
  @received -= amount
  append(edit @journal, edit @latest_day, :returned_payment(returned))
}
