// Shares out the cash in hand among the owners who are waiting for a refund.
import json { Json }
import time { Date }
import ./balances { Balances, balance_of, total_cents, total_credit }
import ./money { Amount, Money, apportion, is_in_proportion }
import ./names { Name }
import ./problem { Problem }

pub data Refund { owner: Text, amount: Money }

pub Refund is Json

pub spec fn refunded_cents(refunds: [Refund]) -> Int { refunds.sum(refund => refund.amount.units) }

pub spec fn refunded_to(owner: Text, refunds: [Refund]) -> Int {
  refunds.sum(refund => if refund.owner == owner { refund.amount.units } else { 0 })
}

// There's a refund, each is for some money and to a different owner, and the cash covers them all.
pub spec fn is_payable(refunds: [Refund], cash_cents: Int) -> Bool {
  refunds.size > 0 and refunded_cents(refunds) <= cash_cents and every at, refund in refunds {
    refund.amount > 0 and every earlier in 0..at { refunds[earlier].owner != refund.owner }
  }
}

pub type Credits {
  pub readonly owed: Map<Name, Money>,     // each owner's credit, refunded or not
  pub readonly waiting: Map<Name, Money>,  // what they're still owed
}
  claim every _, amount in @waiting { amount >= 0 }

// Each row is for some money, of which no more than all is still to be refunded.
pub spec fn Credits.is_sound(self) -> Bool {
  every owner: Text {
    @owed.has(owner) == (balance_of(owner, @owed) > 0)
      and @waiting.has(owner) == @owed.has(owner)
      and balance_of(owner, @waiting) <= balance_of(owner, @owed)
  }
}

pub spec fn Credits.refunded_so_far(self, owner: Text) -> Int {
  balance_of(owner, @owed) - balance_of(owner, @waiting)
}

pub spec fn Credits.total_refunded(self) -> Int { total_cents(@owed) - total_cents(@waiting) }

// The total has to fit, since each refund run is shared out by it.
internal fn Credits.new(balances: Balances) -> Credits fails Problem {
  claim succeeds == (total_credit(balances) <= Int.max_value())
  claim if succeeds {
    every owner: Text {
      balance_of(owner, result.waiting) == max(-balance_of(owner, balances), 0)
    }
  }

  claim if succeeds {
    every owner: Text {
      result.waiting.has(owner) == (balance_of(owner, balances) < 0)
    }
  }

  claim if succeeds { total_cents(result.waiting) == total_credit(balances) }
  claim if succeeds { identical(result.owed, result.waiting) }

  var waiting = Map<Name, Money>(), total: Money = 0
  for owner, balance in balances {
    if balance >= 0 { continue }
    total = total.checked_sub(balance) else fail :too_much_money
    waiting[owner] = -balance
  }

  Credits { owed: waiting, waiting }
}

// The credits once a revision leaves each owner owing these amounts, or owed the negative ones.
internal fn Credits.settled(self, unsettled: Balances) -> Credits fails Problem {
  proved require @is_sound() and every owner, _ in @owed { unsettled.has(owner) }
  claim if succeeds {
    result.is_sound() and result.total_refunded() == @total_refunded()
  }

  claim if succeeds {
    every owner: Text {
      balance_of(owner, result.waiting) == max(-balance_of(owner, unsettled), 0)
        and result.refunded_so_far(owner) == @refunded_so_far(owner)
    }
  }

  var owed = Map<Name, Money>(), waiting = Map<Name, Money>(), total: Money = 0

  // Emptying these is how the proof knows that no refund is lost or counted twice.
  var owed_left = copy @owed, waiting_left = copy @waiting
  for owner, amount in unsettled {
    invariant every one: Text {
      if unsettled.has(one) and not _rest.has(one) {
        not owed_left.has(one)
          and not waiting_left.has(one)
          and balance_of(one, waiting) == max(-balance_of(one, unsettled), 0)
          and balance_of(one, owed) - balance_of(one, waiting) == @refunded_so_far(one)
      } else {
        owed_left.get(one) == @owed.get(one)
          and waiting_left.get(one) == @waiting.get(one)
          and not owed.has(one)
          and not waiting.has(one)
      }
    }

    invariant total_cents(owed)
        - total_cents(waiting)
        + total_cents(owed_left)
        - total_cents(waiting_left)
      == @total_refunded()

    refunded = (owed_left.swap_remove(owner) else 0) - (waiting_left.swap_remove(owner) else 0)
    credit = refunded.checked_sub(min(amount, 0)) else fail :too_much_money
    if credit == 0 { continue }
    total = total.checked_add(credit) else fail :too_much_money
    owed[owner] = credit
    waiting[owner] = -min(amount, 0)
  }

  prove owed_left.is_empty() and waiting_left.is_empty()
  Credits { owed, waiting }
}

// How much of this amount would be set off against the refund that an owner is waiting for.
internal fn Credits.set_off_for(self, owner: Str, amount: Amount) -> Amount {
  min(amount, @waiting.get(owner) else 0)
}

// Cancels up to this much of the refund that an owner is waiting for, and returns how much it did.
internal fn Credits.set_off(edit self, owner: Name, most: Amount) -> Amount {
  proved require @is_sound()
  claim result.units == min(most.units, balance_of(owner, old @waiting))
  claim if result == 0 { identical(self, old self) }
  claim @is_sound() and @total_refunded() == (old self).total_refunded()
  claim every one: Text {
    balance_of(one, @waiting)
        == balance_of(one, old @waiting) - (if one == owner { result.units } else { 0 })
      and @refunded_so_far(one) == (old self).refunded_so_far(one)
  }

  amount = @set_off_for(owner, most)
  if amount == 0 { return 0 }

  @waiting[owner] -= amount
  @owed[owner] -= amount
  if @owed[owner] == 0 {
    @waiting.retain((name, _) => name != owner)
    @owed.retain((name, _) => name != owner)
  }

  amount
}

pub fn Credits.refunded(self, owner: Str) -> Money {
  (@owed.get(owner) else 0) - (@waiting.get(owner) else 0)
}

pub fn Credits.total(self) -> Money { @waiting.values().sum(amount => amount) }

spec fn Credits.covers(self, refunds: [Refund]) -> Bool {
  every refund in refunds { refund.amount.units <= balance_of(refund.owner, @waiting) }
}

fn Credits.check_listed(self, refunds: [Refund], cash: Money, on: Date) fails Problem {
  claim succeeds == (is_payable(refunds, cash.units) and @covers(refunds))

  if refunds.is_empty() { fail :empty_run(on) }

  var named = Set<Text>()
  for at, refund in refunds {
    invariant every owner: Text {
      named.has(owner) == any done in 0..at { refunds[done].owner == owner }
    }

    if named.has(refund.owner) { fail :repeated_refund(refund.owner, on) }
    if refund.amount <= 0 { fail :refund_not_positive(refund.owner, on) }

    // Anyone who isn't waiting is owed nothing.
    owed = @waiting.get(refund.owner) else 0
    if refund.amount > owed { fail :refund_too_large(refund.owner, on) }
    named.add(refund.owner)
  }

  // This comes last, since the checks above keep the sum from overflowing.
  if refunds.sum(refund => refund.amount) > cash { fail :run_beyond_cash(on) }
}

// Pays just the refunds that a run lists, or refuses them all.
internal fn Credits.pay_listed(edit self, refunds: [Refund], cash: Money, on: Date) fails Problem {
  claim succeeds == (is_payable(refunds, cash.units) and (old self).covers(refunds))
  claim if fails { identical(self, old self) }
  claim if succeeds {
    total_cents(@waiting) == total_cents(old @waiting) - refunded_cents(refunds)
  }

  claim if succeeds {
    every owner: Text {
      balance_of(owner, @waiting) == balance_of(owner, old @waiting) - refunded_to(owner, refunds)
    }
  }

  claim every owner: Text { @waiting.has(owner) == (old @waiting).has(owner) }

  @check_listed(refunds, cash, on)
  for at, refund in refunds {
    invariant every owner: Text {
      balance_of(owner, @waiting)
        == balance_of(owner, old @waiting) - refunded_to(owner, refunds[..at])
    }

    invariant every later in at..refunds.size {
      refunds[later].amount.units <= balance_of(refunds[later].owner, @waiting)
    }

    invariant every _, amount in @waiting { amount >= 0 }
    invariant total_cents(@waiting) == total_cents(old @waiting) - refunded_cents(refunds[..at])
    invariant every owner: Text { @waiting.has(owner) == (old @waiting).has(owner) }

    @waiting[refund.owner] -= refund.amount
  }
}

// Pays everyone in proportion to what they're still owed.
internal fn Credits.refund(edit self, cash: Money) -> List<Refund> {
  require cash >= 0

  // No cash is held back while someone is waiting for it.
  claim refunded_cents(result) == min(cash.units, total_cents(old @waiting))
  claim total_cents(@waiting) == total_cents(old @waiting) - refunded_cents(result)
  claim every owner: Text {
    balance_of(owner, @waiting) == balance_of(owner, old @waiting) - refunded_to(owner, result)
  }

  claim every refund in result { refund.amount > 0 }
  claim every owner: Text { @waiting.has(owner) == (old @waiting).has(owner) }

  // Nobody is refunded ahead of a neighbor, by as much as a cent.
  claim if total_cents(old @waiting) > 0 {
    every owner: Text {
      is_in_proportion(
        refunded_to(owner, result),
        refunded_cents(result),
        balance_of(owner, old @waiting),
        total_cents(old @waiting),
      )
    }
  }

  payable = min(cash, @total())
  if payable == 0 { return [] }

  credits = @waiting.entry_list()
  weights = credits.map(credit => credit.value.units)
  amounts = apportion(payable, weights, credits.map(credit => credit.key[..]))
    else panic("someone is waiting")

  prove every at in 0..credits.size { 0 <= amounts[at] <= credits[at].value }

  spec whole = total_cents(@waiting)
  prove every at, credit in credits {
    is_in_proportion(amounts[at].units, payable.units, credit.value.units, whole)
  }

  var refunds = List<Refund>()
  for at, credit in credits {
    invariant every done in 0..at {
      refunded_to(credits[done].key, refunds) == amounts[done].units
    }

    invariant every later in at..credits.size {
      @waiting.get(credits[later].key) == credits[later].value
    }

    invariant every _, amount in @waiting { amount >= 0 }
    invariant refunded_cents(refunds) == amounts[..at].sum(amount => amount.units)
    invariant total_cents(@waiting) == total_cents(old @waiting) - refunded_cents(refunds)
    invariant every owner: Text {
      balance_of(owner, @waiting) == balance_of(owner, old @waiting) - refunded_to(owner, refunds)
    }

    invariant every refund in refunds { refund.amount > 0 }
    invariant every owner: Text { @waiting.has(owner) == (old @waiting).has(owner) }

    if amounts[at] == 0 { continue }
    @waiting[credit.key] -= amounts[at]
    refunds.push(Refund { owner: credit.key, amount: amounts[at] })
  }

  prove refunded_cents(refunds) == payable.units
  prove every credit in credits {
    is_in_proportion(refunded_to(credit.key, refunds), payable.units, credit.value.units, whole)
  }

  prove every owner: Text {
    is_in_proportion(
      refunded_to(owner, refunds),
      payable.units,
      balance_of(owner, old @waiting),
      whole,
    )
  } by {
    cases (old @waiting).has(owner)
  }

  refunds
}
