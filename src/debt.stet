// One owner's catch-up, and what has become of it.
import json { Json }
import time { Date }
import ./installments { Installment, planned_cents }
import ./money { Amount, Money }
import ./names { Name }
import ./problem { Problem }

pub type Debt {
  pub readonly owed: Amount,
  pub readonly paid: Amount,
  pub readonly written_off: Amount,
}
  claim @paid.units + @written_off.units <= @owed.units

pub type Debts = Map<Name, Debt>

pub spec fn debt_of(owner: Text, debts: Debts) -> Debt {
  debts.get(owner) else Debt { owed: 0, paid: 0, written_off: 0 }
}

pub spec fn total_paid(debts: Debts) -> Int { debts.values().sum(debt => debt.paid.units) }

// An installment, with the part of it that hasn't been paid or written off.
pub data Bill { due: Date, amount: Money, outstanding: Money }

pub Bill is Json

// Nothing is taken off an installment while an earlier one is still asked for.
pub spec fn clears_earliest_first(bills: [Bill]) -> Bool {
  every at, bill in bills {
    bill.outstanding == bill.amount or every earlier in 0..at { bills[earlier].outstanding == 0 }
  }
}

internal fn Debt.new(owed: Amount) -> Debt { Debt { owed, paid: 0, written_off: 0 } }

pub fn Debt.outstanding(self) -> Amount { @owed - @paid - @written_off }

// Returns false for an overpayment, which isn't the association's to pass on as refunds. An owner
// may still pay what was written off.
internal fn Debt.pay(edit self, amount: Amount) -> Bool {
  claim result == (old @paid.units + amount.units <= @owed.units)
  claim @owed == old @owed
  claim if result { @paid.units == old @paid.units + amount.units } else { self == old self }
  claim @written_off.units == min(old @written_off.units, @owed.units - @paid.units)

  if amount > @owed - @paid { return false }
  @paid += amount
  @written_off = min(@written_off, @owed - @paid)
  true
}

// The part that's set off against a refund isn't asked for again. A write-off that the payment had
// reached doesn't come back.
internal fn Debt.return_payment(edit self, amount: Amount, set_off: Amount) {
  require set_off <= amount <= @paid

  @paid -= amount
  @owed -= set_off
}

// Returns false if the amount is more than is outstanding.
internal fn Debt.write_off(edit self, amount: Amount) -> Bool {
  claim result == (@paid.units + old @written_off.units + amount.units <= @owed.units)
  claim @owed == old @owed and @paid == old @paid
  claim @written_off.units == old @written_off.units + if result { amount.units } else { 0 }

  if amount > @outstanding() { return false }
  @written_off += amount
  true
}

// What was paid stays paid, and a write-off stands up to what's still unpaid.
pub spec fn Debt.settles(self, earlier: Debt, unpaid: Int) -> Bool {
  @paid == earlier.paid
    and @owed.units == @paid.units + unpaid
    and @written_off.units == min(earlier.written_off.units, unpaid)
}

// The debt once a revision leaves this much unpaid. Any more of the write-off than that lapses.
internal fn Debt.settled(self, unpaid: Amount) -> Debt fails Problem {
  claim if succeeds { result.settles(self, unpaid.units) }

  owed = @paid.checked_add(unpaid) else fail :too_much_money
  Debt { owed, paid: @paid, written_off: min(@written_off, unpaid) }
}

// Payments and write-offs both clear the earliest installments that are left.
internal fn Debt.bills(self, installments: [Installment]) -> List<Bill> {
  proved require planned_cents(installments) == @owed.units
  proved require every installment in installments { installment.amount > 0 }
  claim result.sum(bill => bill.amount.units) == @owed.units
  claim result.sum(bill => bill.outstanding.units) == @owed.units - @paid.units - @written_off.units
  claim clears_earliest_first(result)

  claim result.size == installments.size and every at, bill in result {
    bill.due == installments[at].due
      and bill.amount == installments[at].amount
      and 0 <= bill.outstanding <= bill.amount
  }

  cleared = @paid + @written_off
  var bills = List<Bill>(), start: Money = 0
  for installment in installments {
    invariant bills.sum(bill => bill.outstanding.units) == max(start.units - cleared.units, 0)

    end = start + installment.amount
    outstanding = max(end - max(start, cleared), 0)
    bills.push(Bill { due: installment.due, amount: installment.amount, outstanding })
    start = end
  }

  bills
}
