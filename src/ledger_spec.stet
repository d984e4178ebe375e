// The terms in which the claims about a ledger are stated.
part of ledger

pub spec fn Ledger.is_opening(self) -> Bool { @journal.is_empty() and @runs_above_resettling == 0 }

pub spec fn Ledger.is_settled_as(self, other: Ledger) -> Bool {
  identical(@balances, other.balances)
    and identical(@version, other.version)
    and identical(@credits.owed, other.credits.owed)
    and @runs_above_resettling == other.runs_above_resettling
    and every owner: Text {
      debt_of(owner, @debts).owed == debt_of(owner, other.debts).owed
    }
}

// Whether an entry may change what any owner's catch-up or credit comes to.
pub spec fn Ledger.is_resettled_by(self, entry: Entry) -> Bool {
  match entry {
    :revision(_) => true
    :returned_payment(returned) => balance_of(returned.owner, @credits.waiting) > 0
    else => false
  }
}

// Whether an entry may be added to the journal. For a revision, this covers only its dates.
spec fn Ledger.accepts(self, entry: Entry) -> Bool {
  room = Int.max_value() - collected_cents(@journal) - released_cents(@journal)
  match entry {
    :payment(payment) => {
      left = max(still_owes(payment.owner, @balances, @journal, @runs), 0)
      catch_up_cents(payment.owner, @balances, @journal, @runs) > 0
        and payment.amount.units <= min(left, room)
    }
    :write_off(write_off) => {
      left = max(still_owes(write_off.owner, @balances, @journal, @runs), 0)
        - debt_of(write_off.owner, @debts).written_off.units
      catch_up_cents(write_off.owner, @balances, @journal, @runs) > 0
        and write_off.amount.units <= left
    }
    :release(release) => release.amount.units <= room
    :refund_run(run) => run.date.day_number() >= last_day_of(@journal)
      and if run.refunds is some(listed) {
        cash = collected_cents(@journal) + released_cents(@journal) - total_refunded(@runs)
        is_payable(listed, cash) and every refund in listed {
          refund.amount.units <= -still_owes(refund.owner, @balances, @journal, @runs)
        }
      }
    :revision(revision) => revision.date.day_number() >= last_day_of(@journal)
      and revision.date <= revision.installments.first_due
      and @version is some(version)
      and version.records.as_of <= revision.installments.first_due
    :returned_payment(returned) => {
      cash = collected_cents(@journal) + released_cents(@journal) - total_refunded(@runs)
      0 < returned.amount.units <= min(paid_by(returned.owner, @journal), cash)
        and returned.date.day_number() >= last_day_of(@journal)
    }
  }
}

// Whether a payment like this one would be accepted for any amount up to `most`, and for no more.
spec fn Ledger.accepts_just_up_to(self, most: Money, payment: Posting) -> Bool {
  every amount: Amount {
    @accepts(:payment(Posting { ..payment, amount })) == (amount <= most)
  }
}

// Only a revision changes the balances. Nothing else changes the catch-ups or the credits, but a
// return by an owner who is waiting for a refund.
spec fn Ledger.keeps_settlement(self, before: Ledger, entry: Entry) -> Bool {
  (if entry is not :revision(_) {
    identical(@balances, before.balances) and identical(@version, before.version)
  }) and if not before.is_resettled_by(entry) { @is_settled_as(before) }
}

spec fn Ledger.has_next_version(self, before: Ledger, revision: Revision) -> Bool {
  before.version is some(earlier)
    and @version is not none
    and identical(@version, next_version(earlier, revision))
}

// A return adds to no catch-up, changes no write-off, and leaves the payer's neighbors alone.
spec fn Ledger.confines_return(self, before: Ledger, payer: Text) -> Bool {
  every owner: Text {
    debt_of(owner, @debts).owed <= debt_of(owner, before.debts).owed
      and debt_of(owner, @debts).written_off == debt_of(owner, before.debts).written_off
      and if owner != payer {
        debt_of(owner, @debts) == debt_of(owner, before.debts)
          and balance_of(owner, @credits.owed) == balance_of(owner, before.credits.owed)
          and balance_of(owner, @credits.waiting) == balance_of(owner, before.credits.waiting)
      }
  }
}

// A write-off stands up to what's unpaid, and only another write-off adds to it.
spec fn Ledger.keeps_write_offs(self, before: Ledger, entry: Entry) -> Bool {
  every owner: Text {
    debt_of(owner, @debts).written_off.units == min(
      debt_of(owner, before.debts).written_off.units + written_off_for(owner, [entry]),
      max(still_owes(owner, @balances, @journal, @runs), 0),
    )
  }
}

// Refunds that have been paid stay as they were. Only a run pays new ones, and it pays them on its
// own day.
spec fn Ledger.keeps_paid_runs(self, before: Ledger, entry: Entry) -> Bool {
  newly_refunded = @refunded.units - before.refunded.units
  @runs.size >= before.runs.size
    and @runs[..before.runs.size] == before.runs
    and (if entry is not :refund_run(_) { @runs == before.runs })
    and every day: Int {
      refunded_by(day, @runs) - refunded_by(day, before.runs)
        == if entry.date().day_number() <= day { newly_refunded } else { 0 }
    }
}

// A run with a list pays that, and nothing else. After any other run, either the cash is gone or
// everyone has been refunded in full.
spec fn Ledger.has_paid_out(self, before: Ledger, run: Run) -> Bool {
  match run.refunds {
    some(listed) => @runs == before.runs + [RefundRun { date: run.date, refunds: listed }]
    none => @refunded == @received or total_cents(@credits.waiting) == 0
  }
}

// The new refunds are in proportion to what each owner was still owed.
spec fn Ledger.has_shared_in_proportion(self, before: Ledger) -> Bool {
  if total_cents(before.credits.waiting) > 0 {
    every owner: Text {
      is_in_proportion(
        refunded_in_all(owner, @runs) - refunded_in_all(owner, before.runs),
        @refunded.units - before.refunded.units,
        balance_of(owner, before.credits.waiting),
        total_cents(before.credits.waiting),
      )
    }
  }
}
