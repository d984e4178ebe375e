// What has happened since the reassessment, in the order in which the treasurer recorded it.
import json { Json }
import time { Date }
import ./credits { Refund }
import ./money { Amount }
import ./names { Name }
import ./revision { Revision }

pub type Entry =
  | payment(Posting)           // an owner's money has come in
  | write_off(Posting)         // the board stops asking for part of a catch-up
  | release(Release)           // the board makes reserve money available for refunds
  | refund_run(Run)            // refunds are paid out of the cash in hand
  | revision(Revision)         // the records are revised, and each owner is settled afresh
  | returned_payment(Posting)  // the bank takes back money that an owner had paid

pub data Posting { date: Date, owner: Name, amount: Amount }
pub data Release { date: Date, amount: Amount }

// A run that lists its refunds pays just those. Otherwise they're worked out from the balances.
pub data Run { date: Date, refunds: List<Refund>? = none }

pub Entry is Json { tag = :member("type") }

pub fn Entry.date(self) -> Date {
  match self {
    :payment(posting) | :write_off(posting) | :returned_payment(posting) => posting.date
    :release(release) => release.date
    :refund_run(run) => run.date
    :revision(revision) => revision.date
  }
}

pub spec fn has_revision(journal: [Entry]) -> Bool { journal.any(entry => entry is :revision(_)) }

pub spec fn has_return(owner: Text, journal: [Entry]) -> Bool {
  journal.any(entry => entry is :returned_payment(returned) and returned.owner == owner)
}

pub spec fn last_day_of(journal: [Entry]) -> Int {
  entry = journal.last() else return Int.min_value()
  max(last_day_of(journal[..journal.size - 1]), entry.date().day_number())
}

// The cents that an entry brings in on or before a day number. A write-off brings in nothing.
spec fn cents_in_by(day: Int, entry: Entry) -> Int {
  match entry {
    :payment(payment) => if payment.date.day_number() <= day { payment.amount.units } else { 0 }
    :release(release) => if release.date.day_number() <= day { release.amount.units } else { 0 }
    :returned_payment(returned) => if returned.date.day_number() <= day {
      -returned.amount.units
    } else {
      0
    }
    :write_off(_) | :refund_run(_) | :revision(_) => 0
  }
}

pub spec fn received_by(day: Int, journal: [Entry]) -> Int {
  journal.sum(entry => cents_in_by(day, entry))
}

// An owner's payments, less those that were returned.
pub spec fn paid_by(owner: Text, journal: [Entry]) -> Int {
  journal.sum(entry => match entry {
    :payment(payment) if payment.owner == owner => payment.amount.units
    :returned_payment(returned) if returned.owner == owner => -returned.amount.units
    else => 0
  })
}

// What the board has written off for an owner, including any of it that they've since paid.
pub spec fn written_off_for(owner: Text, journal: [Entry]) -> Int {
  journal.sum(entry => if entry is :write_off(write_off) and write_off.owner == owner {
    write_off.amount.units
  } else {
    0
  })
}

pub spec fn collected_cents(journal: [Entry]) -> Int {
  journal.sum(entry => match entry {
    :payment(payment) => payment.amount.units
    :returned_payment(returned) => -returned.amount.units
    else => 0
  })
}

pub spec fn released_cents(journal: [Entry]) -> Int {
  journal.sum(entry => if entry is :release(release) { release.amount.units } else { 0 })
}
