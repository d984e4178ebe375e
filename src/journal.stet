// What has happened since the reassessment, in the order in which the treasurer recorded it.
import json { Json }
import time { Date }
import ./money { Amount }
import ./ownership { Name }

pub type Entry =
  | payment(Posting)    // an owner's money has cleared
  | write_off(Posting)  // the board stops asking for part of a catch-up
  | release(Release)    // the board makes reserve money available for refunds
  | refund_run(Run)     // the cash in hand is paid out

pub data Posting { date: Date, owner: Name, amount: Amount }
pub data Release { date: Date, amount: Amount }
pub data Run { date: Date }

pub Entry is Json { tag = :member("type") }

pub fn Entry.date(self) -> Date {
  match self {
    :payment(posting) | :write_off(posting) => posting.date
    :release(release) => release.date
    :refund_run(run) => run.date
  }
}

// The cents that an entry brings in on or before a day number. A write-off brings in nothing.
pub spec fn cents_in_by(day: Int, entry: Entry) -> Int {
  match entry {
    :payment(payment) => if payment.date.day_number() <= day { payment.amount.units } else { 0 }
    :release(release) => if release.date.day_number() <= day { release.amount.units } else { 0 }
    :write_off(_) | :refund_run(_) => 0
  }
}
