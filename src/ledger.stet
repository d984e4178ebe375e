// Follows the journal, and pays refunds only out of the money that it shows has come in.
import json { Json }
import time { Date }
import ./balances { Balances, balance_of, total_cents, total_credit }
import ./credits { Credits, Refund, is_payable, refunded_cents, refunded_to }
import ./debt { Debt, Debts }
import ./journal {
  Entry, Run, cents_in_by, collected_cents, paid_by, released_cents, written_off_for,
}
import ./money { Money, is_in_proportion }
import ./problem { Problem }
import ./records { Records }
import ./revision { Revision, Version, assess_first, assess_next }
import ./settlement { settle }

pub data RefundRun { date: Date, refunds: List<Refund> }

pub RefundRun is Json

pub spec fn refunded_by(day: Int, runs: [RefundRun]) -> Int {
  runs.sum(run => if run.date.day_number() <= day { refunded_cents(run.refunds) } else { 0 })
}

spec fn received_by(day: Int, journal: [Entry]) -> Int {
  journal.sum(entry => cents_in_by(day, entry))
}

// There's no day by which more has been refunded than was collected or released.
pub spec fn is_paced(runs: [RefundRun], journal: [Entry]) -> Bool {
  every day: Int { refunded_by(day, runs) <= received_by(day, journal) }
}

pub spec fn refunded_in_all(owner: Text, runs: [RefundRun]) -> Int {
  runs.sum(run => refunded_to(owner, run.refunds))
}

pub spec fn total_refunded(runs: [RefundRun]) -> Int {
  runs.sum(run => refunded_cents(run.refunds))
}

// A negative refund could otherwise hide one that's too large in a total.
pub spec fn takes_nothing_back(runs: [RefundRun]) -> Bool {
  every run in runs {
    every refund in run.refunds { refund.amount > 0 }
  }
}

// Refunds are paid only on the days of the journal's runs. If it ends with one that has no list,
// they've used all of the money that has come in, or else all that's owed has been refunded.
pub spec fn follows_runs(runs: [RefundRun], journal: [Entry], balances: Balances) -> Bool {
  (every run in runs {
    any entry in journal { entry is :refund_run(ordered) and ordered.date == run.date }
  })
    and if journal.last() is some(:refund_run(last)) and last.refunds is none {
      total_refunded(runs)
        == min(collected_cents(journal) + released_cents(journal), total_credit(balances))
    }
}

// Each list in the journal is shown as a run, with its own date, owners, amounts and order.
pub spec fn shows_listed_runs(runs: [RefundRun], journal: [Entry]) -> Bool {
  every entry in journal {
    if entry is :refund_run(ordered) and ordered.refunds is some(listed) {
      any run in runs { run.date == ordered.date and run.refunds == listed }
    }
  }
}

pub spec fn is_listed(run: RefundRun, journal: [Entry]) -> Bool {
  any entry in journal {
    entry is :refund_run(ordered) and ordered.date == run.date and ordered.refunds == run.refunds
  }
}

// Unless the journal lists it, each run is shared out in proportion to what the runs before it left
// each owner waiting for.
pub spec fn is_shared_fairly(runs: [RefundRun], journal: [Entry], balances: Balances) -> Bool {
  every at, run in runs {
    is_listed(run, journal) or is_fair_after(runs[..at], run.refunds, balances)
  }
}

spec fn is_fair_after(earlier: [RefundRun], refunds: [Refund], balances: Balances) -> Bool {
  whole = total_credit(balances) - total_refunded(earlier)
  every owner: Text {
    is_in_proportion(
      refunded_to(owner, refunds),
      refunded_cents(refunds),
      max(-balance_of(owner, balances), 0) - refunded_in_all(owner, earlier),
      whole,
    )
  }
}

pub spec fn stays_within_credits(runs: [RefundRun], balances: Balances) -> Bool {
  every owner: Text {
    refunded_in_all(owner, runs) <= max(-balance_of(owner, balances), 0)
  }
}

spec fn last_day_of(journal: [Entry]) -> Int {
  entry = journal.last() else return Int.min_value()
  max(last_day_of(journal[..journal.size - 1]), entry.date().day_number())
}

// Whether an entry may be added to a journal that has paid these runs.
spec fn is_acceptable(
  entry: Entry,
  journal: [Entry],
  runs: [RefundRun],
  balances: Balances,
) -> Bool {
  room = Int.max_value() - collected_cents(journal) - released_cents(journal)
  match entry {
    :payment(payment) => {
      balance = balance_of(payment.owner, balances)
      balance > 0 and payment.amount.units <= min(balance - paid_by(payment.owner, journal), room)
    }
    :write_off(write_off) => {
      balance = balance_of(write_off.owner, balances)
      left = balance - paid_by(write_off.owner, journal) - written_off_for(write_off.owner, journal)
      balance > 0 and write_off.amount.units <= max(left, 0)
    }
    :release(release) => release.amount.units <= room
    :refund_run(run) => run.date.day_number() >= last_day_of(journal)
      and if run.refunds is some(listed) {
        cash = collected_cents(journal) + released_cents(journal) - total_refunded(runs)
        is_payable(listed, cash) and every refund in listed {
          refunded_in_all(refund.owner, runs) + refund.amount.units
            <= max(-balance_of(refund.owner, balances), 0)
        }
      }
    :revision(_) => false
  }
}

pub type Ledger {
  pub readonly balances: Balances,  // as last revised
  pub readonly journal: List<Entry> = [],
  pub readonly runs: List<RefundRun> = [],
  pub readonly debts: Debts,
  pub readonly credits: Credits,
  pub readonly received: Money = 0,  // payments and releases
  pub readonly refunded: Money = 0,
  latest_day: Int = Int.min_value(),  // the day number of the latest entry, if there is one
  version: Version? = none,           // of the records, unless it was opened with just balances
}
  claim is_paced(@runs, @journal)

  // Just the owners with a positive balance have a debt, and it's for that balance.
  claim every owner: Text {
    (@debts.get(owner)?.owed else 0).units == max(balance_of(owner, @balances), 0)
  }

  claim every owner: Text { @debts.has(owner) == (balance_of(owner, @balances) > 0) }

  // Each payment and write-off has reached its own owner's debt, and no other.
  claim every owner: Text {
    (@debts.get(owner)?.paid else 0).units == paid_by(owner, @journal)
  }
  claim every owner, debt in @debts {
    debt.written_off.units
      == min(written_off_for(owner, @journal), debt.owed.units - debt.paid.units)
  }
  claim @debts.values().sum(debt => debt.paid.units) == collected_cents(@journal)

  // What an owner has been refunded and what they're waiting for add up to their credit.
  claim every owner: Text {
    refunded_in_all(owner, @runs) + balance_of(owner, @credits.waiting)
      == max(-balance_of(owner, @balances), 0)
  }

  claim every owner: Text {
    @credits.waiting.has(owner) == (balance_of(owner, @balances) < 0)
  }
  claim @refunded.units + total_cents(@credits.waiting) == total_credit(@balances)
  claim takes_nothing_back(@runs)
  claim is_shared_fairly(@runs, @journal, @balances)
  claim follows_runs(@runs, @journal, @balances)
  claim shows_listed_runs(@runs, @journal)

  // The totals are the journal's and the runs', and they're complete by the latest entry's day.
  claim @received.units == collected_cents(@journal) + released_cents(@journal)
  claim @refunded.units == total_refunded(@runs)
  claim 0 <= @refunded <= @received
  claim @latest_day == last_day_of(@journal)
  claim every day: Int {
    if day >= @latest_day {
      received_by(day, @journal) == @received.units and refunded_by(day, @runs) == @refunded.units
    }
  }

// Without the records, this ledger refuses a revision.
pub fn Ledger.new(balances: Balances) -> Ledger fails Problem {
  claim succeeds == (total_credit(balances) <= Int.max_value())
  claim if succeeds {
    identical(result.balances, balances) and result.journal.is_empty()
  }

  var debts = Debts()
  for owner, balance in balances {
    if balance > 0 { debts[owner] = Debt.new(balance) }
  }

  Ledger { balances, debts, credits: Credits.new(balances) }
}

// Opens a ledger that can take revisions too. The records are those from before any of them.
pub fn Ledger.from_records(records: Records) -> Ledger fails Problem {
  version = assess_first(records).version
  var ledger = Ledger.new(version.balances)
  ledger.version = version
  ledger
}

pub fn Ledger.cash(self) -> Money { @received - @refunded }

// Adds an entry to the journal, or refuses it and changes nothing.
pub fn Ledger.record(edit self, entry: Entry) fails Problem {
  claim succeeds == is_acceptable(entry, old @journal, old @runs, @balances)
  claim if succeeds { @journal == old @journal + [entry] } else { identical(self, old self) }
  claim identical(@balances, old @balances)

  // Refunds that have been paid stay as they were.
  claim @runs.size >= old @runs.size and @runs[..old @runs.size] == old @runs

  // Only a run pays new ones, and it pays them on its own day.
  claim if entry is not :refund_run(_) { @runs == old @runs }
  claim every day: Int {
    refunded_by(day, @runs) - refunded_by(day, old @runs)
      == if entry.date().day_number() <= day { @refunded.units - old @refunded.units } else { 0 }
  }

  // A run with a list pays that, and nothing else.
  claim if succeeds and entry is :refund_run(run) and run.refunds is some(listed) {
    @runs == old @runs + [RefundRun { date: run.date, refunds: listed }]
  }

  // After any other run, either the cash is gone or everyone has been refunded in full.
  spec is_worked_out = entry is :refund_run(Run { refunds: none, .. })
  claim if succeeds and is_worked_out {
    @refunded == @received or total_cents(@credits.waiting) == 0
  }

  // It's shared out in proportion to what each owner was still owed.
  claim if is_worked_out and total_cents(old @credits.waiting) > 0 {
    every owner: Text {
      is_in_proportion(
        refunded_in_all(owner, @runs) - refunded_in_all(owner, old @runs),
        @refunded.units - old @refunded.units,
        balance_of(owner, old @credits.waiting),
        total_cents(old @credits.waiting),
      )
    }
  }

  match entry {
    :payment(payment) => {
      received = @received.checked_add(payment.amount) else fail :too_much_money
      edit debt = @debts.get(payment.owner) else fail :owes_nothing(payment.owner)
      if not debt.pay(payment.amount) { fail :overpaid(payment.owner, payment.date) }
      @received = received
    }
    :write_off(write_off) => {
      edit debt = @debts.get(write_off.owner) else fail :owes_nothing(write_off.owner)
      if not debt.write_off(write_off.amount) {
        fail :write_off_too_large(write_off.owner, write_off.date)
      }
    }
    :release(release) => @received = @received.checked_add(release.amount) else fail :too_much_money
    :refund_run(run) => {
      // A backdated run would spend money before the day that it came in.
      if run.date.day_number() < @latest_day { fail :backdated_run(run.date) }
      cash = @received - @refunded
      refunds = if run.refunds is some(listed) {
        @credits.pay_listed(listed, cash, run.date)
        listed
      } else {
        @credits.refund(cash)
      }

      prove if run.refunds is none and not refunds.is_empty() {
        is_fair_after(@runs, refunds, @balances)
      }

      @refunded += refunds.sum(refund => refund.amount)
      if not refunds.is_empty() { @runs.push(RefundRun { date: run.date, refunds }) }
    }
    :revision(revision) => {
      version = @next_version(revision)
      settled = settle(version.balances, @debts, @credits) catch reason {
        fail revision.refusal(reason)
      }

      @balances = version.balances
      @debts = settled.debts
      @credits = settled.credits
      @version = version
    }
  }

  @latest_day = max(@latest_day, entry.date().day_number())
  @journal.push(entry)
}

fn Ledger.next_version(self, revision: Revision) -> Version fails Problem {
  version = @version else fail revision.refusal(:no_records)
  if revision.date.day_number() < @latest_day { fail revision.refusal(:backdated_revision) }

  // Otherwise an increase would be overdue before anyone was told of it.
  first_due = revision.installments.first_due
  if first_due < revision.date { fail revision.refusal(:due_before_revision(first_due)) }
  assess_next(version, revision).version
}

// The ledger that a journal leads to, or none if an entry is refused.
pub spec fn ledger_after(balances: Balances, journal: [Entry]) -> Ledger? {
  entry = journal.last() else return opened(balances)
  recorded(try ledger_after(balances, journal[..journal.size - 1]), entry)
}

// These two give `new` and `record` a form that a spec function can call.
fn opened(balances: Balances) -> Ledger? {
  Ledger.new(balances) catch _ { return none }
}

fn recorded(ledger: Ledger, entry: Entry) -> Ledger? {
  var next = copy ledger
  next.record(entry) catch _ { return none }
  next
}

// However many entries are added, the earlier runs stay as they were.
pub proof fn runs_only_grow(balances: Balances, journal: [Entry], longer: [Entry]) {
  require journal.is_prefix_of(longer)
  claim if ledger_after(balances, longer) returns some(later) {
    ledger_after(balances, journal) is some(earlier) and earlier.runs.is_prefix_of(later.runs)
  }

  if journal.size < longer.size { runs_only_grow(balances, journal, longer[..longer.size - 1]) }
}
