// Settles each owner afresh after a revision, leaving what they've paid and been refunded as it is,
// and one owner after a returned payment.
import ./balances { Balances, balance_of }
import ./credits { Credits }
import ./debt { Debt, Debts, debt_of, total_paid }
import ./money { Amount }
import ./names { Name }
import ./problem { Problem }

pub data Settlement { debts: Debts, credits: Credits }

// An owner's balance, less all their payments, plus all their refunds.
spec fn unsettled_cents(owner: Text, balances: Balances, debts: Debts, credits: Credits) -> Int {
  balance_of(owner, balances) - debt_of(owner, debts).paid.units + credits.refunded_so_far(owner)
}

pub fn settle(balances: Balances, debts: Debts, credits: Credits) -> Settlement fails Problem {
  proved require credits.is_sound()
  claim if succeeds {
    every owner: Text {
      debt_of(owner, result.debts)
        .settles(debt_of(owner, debts), max(unsettled_cents(owner, balances, debts, credits), 0))
    }
  }

  claim if succeeds {
    every owner: Text {
      balance_of(owner, result.credits.waiting)
          == max(-unsettled_cents(owner, balances, debts, credits), 0)
        and result.credits.refunded_so_far(owner) == credits.refunded_so_far(owner)
    }
  }

  // A row of zero is left out, and nobody's money is lost with one.
  claim if succeeds {
    result.credits.is_sound() and every _, debt in result.debts { debt.owed > 0 }
  }

  claim if succeeds {
    total_paid(result.debts) == total_paid(debts)
      and result.credits.total_refunded() == credits.total_refunded()
  }

  unsettled = unsettled_amounts(balances, debts, credits)
  Settlement { debts: settle_debts(debts, unsettled), credits: credits.settled(unsettled) }
}

// What each owner still owes or, if it's negative, is still owed. They're in the order of the
// balances, with anyone who no longer has one last, by name.
fn unsettled_amounts(balances: Balances, debts: Debts, credits: Credits) -> Balances fails Problem {
  proved require credits.is_sound()
  claim if succeeds {
    every owner: Text {
      balance_of(owner, result) == unsettled_cents(owner, balances, debts, credits)
        and if debts.has(owner) or credits.owed.has(owner) { result.has(owner) }
    }
  }

  dropped = (debts.keys() + credits.owed.keys()).filter(owner => not balances.has(owner))

  var unsettled = Balances()
  for owner in balances.keys() + dropped.sorted() {
    balance = balances.get(owner) else 0
    paid = debts.get(owner)?.paid else 0
    unsettled[owner] = balance.checked_add(credits.refunded(owner) - paid) else fail :too_much_money
  }

  unsettled
}

fn settle_debts(debts: Debts, unsettled: Balances) -> Debts fails Problem {
  proved require every owner, _ in debts { unsettled.has(owner) }
  claim if succeeds {
    every owner: Text {
      debt_of(owner, result).settles(debt_of(owner, debts), max(balance_of(owner, unsettled), 0))
    }
  }

  claim if succeeds { total_paid(result) == total_paid(debts) }
  claim if succeeds {
    every _, debt in result { debt.owed > 0 }
  }

  // Emptying `left` is how the proof knows that no payment is lost or counted twice.
  var settled = Debts(), left = copy debts
  for owner, amount in unsettled {
    invariant every one: Text {
      if unsettled.has(one) and not _rest.has(one) {
        not left.has(one)
      } else {
        left.get(one) == debts.get(one) and not settled.has(one)
      }
    }

    invariant total_paid(settled) + total_paid(left) == total_paid(debts)

    debt = (left.swap_remove(owner) else Debt.new(0)).settled(max(amount, 0))
    if debt.owed > 0 { settled[owner] = debt }
  }

  settled
}

// After a revision, an owner may be waiting to get back the very money that has bounced. Returns
// how much of the amount was set off against that refund, and so came off their catch-up too.
pub fn settle_return(
  edit debts: Debts,
  edit credits: Credits,
  payer: Name,
  amount: Amount,
) -> Amount {
  proved require credits.is_sound() and every _, debt in debts { debt.owed > 0 }
  proved require 0 < amount <= debt_of(payer, debts).paid
  claim result.units == min(amount.units, balance_of(payer, old credits.waiting))
  claim if result == 0 { identical(credits, old credits) }
  claim every owner: Text {
    before = debt_of(owner, old debts)
    after = debt_of(owner, debts)
    after.written_off == before.written_off
      and after.paid.units == before.paid.units - (if owner == payer { amount.units } else { 0 })
      and after.owed.units == before.owed.units - (if owner == payer { result.units } else { 0 })
  }

  claim every owner: Text {
    balance_of(owner, credits.waiting)
        == balance_of(owner, old credits.waiting) - (if owner == payer { result.units } else { 0 })
      and credits.refunded_so_far(owner) == (old credits).refunded_so_far(owner)
  }

  claim credits.is_sound() and every _, debt in debts { debt.owed > 0 }
  claim total_paid(debts) == total_paid(old debts) - amount.units
  claim credits.total_refunded() == (old credits).total_refunded()

  set_off = credits.set_off(payer, amount)
  debts[payer].return_payment(amount, set_off)
  if debts[payer].owed == 0 { debts.retain((owner, _) => owner != payer) }
  set_off
}
