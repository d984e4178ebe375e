// The terms in which the claims about a schedule are stated.
part of schedule

// Each owner who has paid or still owes has one catch-up, and nobody else has any.
pub spec fn are_catch_ups(
  catch_ups: [CatchUp],
  balances: Balances,
  journal: [Entry],
  paid_runs: [RefundRun],
  on: Date,
) -> Bool {
  (every owner: Text {
    catch_ups.count(catch_up => catch_up.owner == owner)
      == if catch_up_cents(owner, balances, journal, paid_runs) > 0 { 1 } else { 0 }
  })
    and every catch_up in catch_ups {
      catch_up.owed.units == catch_up_cents(catch_up.owner, balances, journal, paid_runs)
        and bills_what_is_owed(catch_up)
        and follows_journal(catch_up, journal)
        and follows_calendar(catch_up, on)
    }
}

// The installments add up to the catch-up, and ask for nothing that's paid or written off.
spec fn bills_what_is_owed(catch_up: CatchUp) -> Bool {
  catch_up.installments.sum(bill => bill.amount.units) == catch_up.owed.units
    and catch_up.installments.sum(bill => bill.outstanding.units)
      == catch_up.owed.units - catch_up.paid.units - catch_up.written_off.units
    and clears_earliest_first(catch_up.installments)
    and every bill in catch_up.installments {
      bill.amount > 0 and 0 <= bill.outstanding <= bill.amount
    }
}

spec fn follows_journal(catch_up: CatchUp, journal: [Entry]) -> Bool {
  unpaid = catch_up.owed.units - catch_up.paid.units
  catch_up.paid.units == paid_by(catch_up.owner, journal)
    and follows_write_offs(catch_up.owner, catch_up.written_off.units, unpaid, journal)
}

spec fn overdue_cents(bills: [Bill], on: Date) -> Int {
  bills.sum(bill => if bill.due < on { bill.outstanding.units } else { 0 })
}

// The installments are due on different days, earliest first.
spec fn follows_calendar(catch_up: CatchUp, on: Date) -> Bool {
  bills = catch_up.installments
  catch_up.overdue.units == overdue_cents(bills, on) and every at, bill in bills {
    every earlier in 0..at { bills[earlier].due.day_number() < bill.due.day_number() }
  }
}

pub spec fn are_due_from(catch_ups: [CatchUp], earliest: Date) -> Bool {
  every catch_up in catch_ups {
    every bill in catch_up.installments { earliest <= bill.due }
  }
}

pub spec fn follow_terms(catch_ups: [CatchUp], terms: Terms) -> Bool {
  every catch_up in catch_ups {
    every at, bill in catch_up.installments {
      terms.allows(at, catch_up.installments.size, bill.due, bill.amount)
    }
  }
}

// Each owner who has been refunded or is still owed has one credit, and nobody else has any. Its
// figures are those of the refund runs.
pub spec fn Schedule.accounts_for_credits(self, balances: Balances, journal: [Entry]) -> Bool {
  takes_nothing_back(@paid_runs)
    and takes_nothing_back(@forecast_runs)
    and are_credits(@credits, balances, journal, @paid_runs, @forecast_runs)
}

spec fn are_credits(
  credits: [Credit],
  balances: Balances,
  journal: [Entry],
  paid: [RefundRun],
  to_come: [RefundRun],
) -> Bool {
  (every owner: Text {
    credits.count(credit => credit.owner == owner)
      == if credit_cents(owner, balances, journal, paid) > 0 { 1 } else { 0 }
  })
    and (every owner: Text {
      refunded_in_all(owner, paid) + refunded_in_all(owner, to_come)
        <= credit_cents(owner, balances, journal, paid)
    })
    and every credit in credits {
      credit.owed.units == credit_cents(credit.owner, balances, journal, paid)
        and credit.refunded.units == refunded_in_all(credit.owner, paid)
        and credit.forecast.units == refunded_in_all(credit.owner, to_come)
        and credit.unfunded.units
          == credit.owed.units - credit.refunded.units - credit.forecast.units
        and credit.unfunded >= 0
    }
}

pub spec fn Schedule.credited_cents(self) -> Int { @credits.sum(credit => credit.owed.units) }

pub spec fn billed_to(owner: Text, catch_ups: [CatchUp]) -> Int {
  catch_ups.sum(catch_up => if catch_up.owner == owner { catch_up.owed.units } else { 0 })
}

pub spec fn credited_to(owner: Text, credits: [Credit]) -> Int {
  credits.sum(credit => if credit.owner == owner { credit.owed.units } else { 0 })
}

// Each owner is shown as having paid their payments less those returned, which is never negative.
// Anyone without a catch-up has paid nothing.
pub spec fn Schedule.shows_what_was_paid(self, journal: [Entry]) -> Bool {
  every owner: Text {
    paid_by(owner, journal) >= 0 and shown_as_paid(owner, @catch_ups) == paid_by(owner, journal)
  }
}

spec fn shown_as_paid(owner: Text, catch_ups: [CatchUp]) -> Int {
  catch_ups.sum(catch_up => if catch_up.owner == owner { catch_up.paid.units } else { 0 })
}

pub spec fn Schedule.shows_rows_of(self, ledger: Ledger) -> Bool {
  every owner: Text {
    billed_to(owner, @catch_ups) == debt_of(owner, ledger.debts).owed.units
      and credited_to(owner, @credits) == balance_of(owner, ledger.credits.owed)
  }
}

// An owner's catch-up less their credit is their balance, and they're never both asked to pay and
// waiting for a refund.
pub spec fn Schedule.nets_to(self, balances: Balances) -> Bool {
  (every owner: Text {
    billed_to(owner, @catch_ups) - credited_to(owner, @credits) == balance_of(owner, balances)
  })
    and every catch_up in @catch_ups {
      every credit in @credits {
        catch_up.owner != credit.owner
          or catch_up.paid == catch_up.owed
          or credit.refunded == credit.owed
      }
    }
}

pub spec fn Schedule.accounts_for_cash(self, journal: [Entry]) -> Bool {
  @released.units == released_cents(journal)
    and @cash.units
      == collected_cents(journal) + released_cents(journal) - total_refunded(@paid_runs)
    and @cash >= 0
}

// By each day to come, the forecast has refunded just the cash in hand and the installments that
// have come due, until nobody is owed any more. What's left of that money is the surplus.
pub spec fn Schedule.matches_installments(self) -> Bool {
  waiting = @credited_cents() - total_refunded(@paid_runs)
  @surplus.units
      == @cash.units + due_by(Int.max_value(), @catch_ups, @on) - total_refunded(@forecast_runs)
    and every day: Int {
      refunded_by(day, @forecast_runs)
        == if day < @on.day_number() {
          0
        } else {
          min(@cash.units + due_by(day, @catch_ups, @on), waiting)
        }
    }
}

// The ledger is the one that the journal leads to, and only a revision begins the resettlements.
spec fn is_replay(
  ledger: Ledger,
  resettlements: [Resettlement],
  opening: Ledger,
  journal: [Entry],
) -> Bool {
  identical(ledger.journal, journal)
    and ledger_after(opening, journal) is some(after)
    and identical(after, ledger)
    and ledger.runs_above_resettling == runs_above_resettling(opening, journal)
    and resettlements.is_empty() == (not has_revision(journal))
    and (if resettlements.is_empty() { ledger.is_settled_as(opening) })
    and match opening.version {
      some(first) =>
        ledger.version is not none and identical(ledger.version, version_after(first, journal))
      none => resettlements.is_empty()
    }
}
