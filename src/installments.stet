// Spreads a catch-up over monthly installments.
import json { Json }
import time { Date }
import ./money { Amount, Money }
import ./problem { Problem }

pub type Count = Int where it >= 1

// A small catch-up is paid in fewer than `count` installments, so that none is below `minimum`.
pub data Terms { first_due: Date, count: Count, minimum: Amount = 0 }

pub Terms is Json

pub data Installment { due: Date, amount: Money }

// Whether this may be installment `at` of `size`. They're due month by month, and only a lone one
// is below the minimum.
pub spec fn Terms.allows(self, at: Int, size: Int, due: Date, amount: Money) -> Bool {
  0 <= at < size <= @count
    and @first_due.plus_months(at) == due
    and (size == 1 or amount >= @minimum)
}

// The installments are equal, except that the earliest ones carry the odd cents.
internal fn Terms.installments(self, owed: Amount) -> List<Installment> fails Problem {
  require owed > 0
  claim if succeeds {
    result.sum(installment => installment.amount.units) == owed.units
  }

  claim if succeeds {
    result.size <= @count and every installment in result { installment.amount > 0 }
  }

  claim if succeeds {
    every at, installment in result {
      @allows(at, result.size, installment.due, installment.amount)
    }
  }

  count = (owed.units / max(@minimum.units, 1)).clamp(1, @count)
  base = owed.units / count
  odd_cents = owed.units % count

  var installments = List<Installment>()
  for at in 0..count {
    invariant installments.sum(installment => installment.amount.units)
      == base * at + min(at, odd_cents)

    due = @first_due.plus_months(at) else fail :beyond_calendar
    installments.push(Installment {
      due,
      amount: Money.units(if at < odd_cents { base + 1 } else { base }),
    })
  }

  installments
}

// Makes a catch-up's installments add up to a new amount. A decrease comes off the latest ones, and
// only an increase is spread on these terms.
internal fn Terms.resize(self, installments: [Installment], owed: Amount) -> List<Installment>
    fails Problem {
  increase = owed - installments.sum(installment => installment.amount)
  if increase <= 0 { return cut_to(installments, owed) }
  merge_by_day(installments + @installments(increase))
}

fn cut_to(installments: [Installment], owed: Amount) -> List<Installment> {
  var kept = List<Installment>(), left = owed
  for installment in installments {
    if left == 0 { break }
    amount = min(installment.amount, left)
    kept.push(Installment { due: installment.due, amount })
    left -= amount
  }

  kept
}

fn merge_by_day(installments: [Installment]) -> List<Installment> {
  var amounts = Map<Date, Money>()
  for installment in installments {
    amounts.get_or_insert(installment.due, 0) += installment.amount
  }

  amounts.map((due, amount) => Installment { due, amount }).sorted_by(one => one.due.day_number())
}
