// Spreads a catch-up over monthly installments.
import json { Json }
import time { Date }
import ./money { Amount, Money }
import ./problem { Problem }

pub type Count = Int where it >= 1

// A small catch-up is paid in fewer than `count` installments, so that none is below `minimum`.
pub data Terms { first_due: Date, count: Count, minimum: Amount = 0 }

pub Terms is Json

pub data Installment { due: Date, amount: Money }

// Whether this may be installment `at` of `size`. They're due month by month, and only a lone one
// is below the minimum.
pub spec fn Terms.allows(self, at: Int, size: Int, due: Date, amount: Money) -> Bool {
  0 <= at < size <= @count
    and @first_due.plus_months(at) == due
    and (size == 1 or amount >= @minimum)
}

// A date before the correction takes effect would put everyone in arrears from the start.
internal fn Terms.check_start(self, as_of: Date) fails Problem {
  if @first_due < as_of { fail :due_before_as_of(@first_due, as_of) }
}

// The installments are equal, except that the earliest ones carry the odd cents.
internal fn Terms.installments(self, owed: Amount) -> List<Installment> fails Problem {
  require owed > 0
  claim if succeeds { planned_cents(result) == owed.units }
  claim if succeeds {
    every at, installment in result {
      @allows(at, result.size, installment.due, installment.amount)
    }
  }

  claim if succeeds { is_orderly(result) }
  claim if succeeds {
    every installment in result { @first_due <= installment.due }
  }

  count = (owed.units / max(@minimum.units, 1)).clamp(1, @count)
  base = owed.units / count
  odd_cents = owed.units % count

  var installments = List<Installment>()
  for at in 0..count {
    invariant planned_cents(installments) == base * at + min(at, odd_cents)

    due = @first_due.plus_months(at) else fail :beyond_calendar
    installments.push(Installment {
      due,
      amount: Money.units(if at < odd_cents { base + 1 } else { base }),
    })
  }

  installments
}

pub spec fn planned_cents(installments: [Installment]) -> Int {
  installments.sum(installment => installment.amount.units)
}

spec fn cents_due_by(day: Int, installments: [Installment]) -> Int {
  installments.sum(one => if one.due.day_number() <= day { one.amount.units } else { 0 })
}

// Each installment is for some money, and is due on a later day than those before it.
pub spec fn is_orderly(installments: [Installment]) -> Bool {
  every at, one in installments {
    one.amount > 0 and every earlier in 0..at {
      installments[earlier].due.day_number() < one.due.day_number()
    }
  }
}

spec fn has_due_date(installments: [Installment], due: Date) -> Bool {
  any one in installments { one.due == due }
}

// Makes a catch-up's installments add up to a new amount. A decrease comes off the latest ones, and
// only an increase is spread on these terms.
internal fn Terms.resize(self, installments: [Installment], owed: Amount) -> List<Installment>
    fails Problem {
  proved require is_orderly(installments)
  claim if succeeds { is_orderly(result) and planned_cents(result) == owed.units }
  claim if succeeds and owed.units <= planned_cents(installments) {
    every day: Int {
      cents_due_by(day, result) == min(cents_due_by(day, installments), owed.units)
    }
  }

  claim if succeeds and owed.units > planned_cents(installments) {
    @installments(Money.units(owed.units - planned_cents(installments))) returns added
      and every day: Int {
        cents_due_by(day, result) == cents_due_by(day, installments) + cents_due_by(day, added)
      }
  }

  // Arrears get no fresh start, and nobody is newly asked for money on a day before the terms
  // begin.
  claim if succeeds {
    every day: Int {
      if day < @first_due.day_number() {
        cents_due_by(day, result) == min(cents_due_by(day, installments), owed.units)
      }
    }
  }

  claim if succeeds {
    every one in result { @first_due <= one.due or has_due_date(installments, one.due) }
  }

  increase = owed - installments.sum(installment => installment.amount)
  if increase > 0 { return merge_by_day(installments + @installments(increase)) }

  var kept = copy installments
  shorten(edit kept, -increase)
  kept
}

// Takes an amount off the latest installments, and drops any that it uses up.
pub fn shorten(edit installments: List<Installment>, cut: Amount) {
  proved require is_orderly(installments)
  spec before = old installments

  claim is_orderly(installments)
  claim planned_cents(installments) == max(planned_cents(before) - cut.units, 0)
  claim every one in installments { has_due_date(before, one.due) }
  claim every day: Int {
    cents_due_by(day, installments) == min(cents_due_by(day, before), planned_cents(installments))
  }

  var left = cut
  while left > 0 {
    invariant is_orderly(installments)
    invariant planned_cents(installments) - left.units == planned_cents(before) - cut.units
    invariant every one in installments { has_due_date(before, one.due) }
    invariant every day: Int {
      cents_due_by(day, installments) == min(cents_due_by(day, before), planned_cents(installments))
    }

    last = installments.pop() else break
    taken = min(last.amount, left)
    if taken < last.amount {
      installments.push(Installment { ..last, amount: last.amount - taken })
    }

    left -= taken
  }
}

fn merge_by_day(installments: [Installment]) -> List<Installment> {
  proved require every installment in installments { installment.amount > 0 }
  claim is_orderly(result) and planned_cents(result) == planned_cents(installments)
  claim every one in result { has_due_date(installments, one.due) }
  claim every day: Int { cents_due_by(day, result) == cents_due_by(day, installments) }

  var amounts = Map<Date, Money>()
  for installment in installments {
    amounts.get_or_insert(installment.due, 0) += installment.amount
  }

  amounts.map((due, amount) => Installment { due, amount }).sorted_by(one => one.due.day_number())
}
