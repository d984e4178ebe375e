// Runs of days: budget years, the look-back limit and the part of a cost that falls inside it.
import time { Date }
import ./money { Amount, is_nearest_cent }
import ./problem { Problem }

// The days from `from` up to, but not including, `until`. There's always at least one.
pub data Period { from: Date, until: Date } where from.day_number() < until.day_number()

pub fn Period.of(from: Date, until: Date) -> Period? {
  if from.day_number() < until.day_number() { Period { from, until } } else { none }
}

// A budget year is named for the calendar year in which it starts.
internal fn Period.budget_year(year: time.Year, first_month: time.Month) -> Period fails Problem {
  claim if succeeds {
    Date.of(year, first_month, 1) == result.from
      and Date.of(year + 1, first_month, 1) == result.until
  }

  from = Date.of(year, first_month, 1) else panic("every month has a first day")
  Period { from, until: from.plus_months(12) else fail :beyond_calendar }
}

// The days that may be reopened, or none if the limit is 0 months.
internal fn Period.look_back(as_of: Date, months: Size) -> Period? fails Problem {
  Period.of(as_of.plus_months(-months) else fail :beyond_calendar, as_of)
}

pub fn Period.days(self) -> Int {
  claim result == @until.day_number() - @from.day_number()

  time.days_between(@from, @until)
}

pub fn Period.last_day(self) -> Date {
  claim result.day_number() == @until.day_number() - 1

  @until.plus_days(-1) else panic("a period has a day")
}

// How many of this period's days are on or after `from`, and before `until`.
pub spec fn Period.days_within(self, from: Date, until: Date) -> Int {
  max(min(@until.day_number(), until.day_number()) - max(@from.day_number(), from.day_number()), 0)
}

pub fn Period.overlap(self, other: Period) -> Period? {
  claim (result is none) == (other.days_within(@from, @until) == 0)
  claim if result is some(both) {
    both.from.day_number() == max(@from.day_number(), other.from.day_number())
      and both.until.day_number() == min(@until.day_number(), other.until.day_number())
  }

  Period.of(max(@from, other.from), min(@until, other.until))
}

// Returns the part of this period's cost that falls in `part`, to the nearest cent.
internal fn Period.prorate(self, cost: Amount, part: Period) -> Amount {
  require part.days() <= @days()
  claim is_nearest_cent(result.units, cost.units, part.days(), @days())

  cost.mul_div(part.days(), @days(), :half_even) else panic("a part is no more than the whole")
}
