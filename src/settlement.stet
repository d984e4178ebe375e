// Settles each owner afresh after a revision, leaving what they've paid and been refunded as it is.
import ./balances { Balances }
import ./credits { Credits }
import ./debt { Debt, Debts }
import ./problem { Problem }

pub data Settlement { debts: Debts, credits: Credits }

pub fn settle(balances: Balances, debts: Debts, credits: Credits) -> Settlement fails Problem {
  unsettled = unsettled_amounts(balances, debts, credits)
  Settlement { debts: settle_debts(debts, unsettled), credits: credits.settled(unsettled) }
}

// What each owner still owes or, if it's negative, is still owed. They're in the order of the
// balances, with anyone who no longer has one last, by name.
fn unsettled_amounts(balances: Balances, debts: Debts, credits: Credits) -> Balances fails Problem {
  dropped = (debts.keys() + credits.owed.keys()).filter(owner => not balances.has(owner))

  var unsettled = Balances()
  for owner in balances.keys() + dropped.sorted() {
    balance = balances.get(owner) else 0
    paid = debts.get(owner)?.paid else 0
    unsettled[owner] = balance.checked_add(credits.refunded(owner) - paid) else fail :too_much_money
  }

  unsettled
}

fn settle_debts(debts: Debts, unsettled: Balances) -> Debts fails Problem {
  var settled = Debts()
  for owner, amount in unsettled {
    debt = (debts.get(owner) else Debt.new(0)).settled(max(amount, 0))
    if debt.owed > 0 { settled[owner] = debt }
  }

  settled
}
