// Decides which owners a unit's difference belongs to.
import json { Json }
import time { Date }
import ./money { Money, is_in_proportion }
import ./names { Name }
import ./period { Period }
import ./problem { Problem }

// An owner holds a unit from the deed's date until the next deed's, so no day has two owners.
pub data Deed {
  owner: Name,
  from: Date,
  // The buyer takes on whatever the seller answered for on this unit, both debts and credits.
  takes_over_past: Bool = false,
}

pub Deed is Json

// One owner's part of a unit's difference, and the number of days that it's for.
pub data Portion { owner: Text, is_present_owner: Bool, days: Int, amount: Money }

// The days of one deed, and who answers for them now.
type Tenure { period: Period, answerable: Text }

// A unit's history up to the day on which the correction takes effect.
pub type Title {
  unit: Text,
  tenures: List<Tenure>,
  pub readonly present_owner: Text,
  pub readonly history: ProofOnly<List<Deed>>,
  pub readonly as_of: ProofOnly<Date>,
}
  claim @history.last()?.owner == @present_owner

  // The tenures say what the deeds do, and count no day twice.
  claim every owner: Text, period: Period {
    days_of(owner, @tenures, period) == days_answered(owner, @history, 0, @as_of, period)
  }

  claim every period: Period { days_covered(@tenures, period) <= period.days() }

spec fn days_of(owner: Text, tenures: [Tenure], period: Period) -> Int {
  tenures.sum(tenure => if tenure.answerable == owner {
    period.days_within(tenure.period.from, tenure.period.until)
  } else {
    0
  })
}

spec fn days_covered(tenures: [Tenure], period: Period) -> Int {
  tenures.sum(tenure => period.days_within(tenure.period.from, tenure.period.until))
}

// The days of the period on which deed `at` was the one in force.
spec fn days_held(history: [Deed], at: Int, as_of: Date, period: Period) -> Int {
  deed = history.get(at) else return 0
  period.days_within(deed.from, history.get(at + 1)?.from else as_of)
}

// Who ends up with what `owner` answers for while deed `at` is in force. It changes hands only when
// its holder sells to a buyer who takes over the past.
spec fn heir_of(owner: Text, history: [Deed], at: Int) -> Text {
  decreases history.size - at
  claim result == owner or any deed in history { deed.owner == result and deed.takes_over_past }

  if at < 0 or at + 1 >= history.size { return owner }
  is_passed_on = history[at].owner == owner and history[at + 1].takes_over_past
  heir_of(if is_passed_on { history[at + 1].owner } else { owner }, history, at + 1)
}

// The days of the period that `owner` answers for, under the deeds from `at` on.
spec fn days_answered(owner: Text, history: [Deed], at: Int, as_of: Date, period: Period) -> Int {
  decreases history.size - at

  deed = history.get(at) else return 0
  days_answered(owner, history, at + 1, as_of, period)
    + if heir_of(deed.owner, history, at) == owner {
      days_held(history, at, as_of, period)
    } else {
      0
    }
}

// Every day of the period is assigned. Each owner has one portion, which is for just the days that
// they answer for, and is in proportion to those days.
pub spec fn follows_deeds(
  portions: [Portion],
  cents: Int,
  history: [Deed],
  as_of: Date,
  period: Period,
) -> Bool {
  portions.sum(portion => portion.days) == period.days()
    and (every j in 0..portions.size {
      every i in 0..j { portions[i].owner != portions[j].owner }
    })
    and every portion in portions {
      portion.days > 0
        and portion.days == days_answered(portion.owner, history, 0, as_of, period)
        and is_in_proportion(portion.amount.units, cents, portion.days, period.days())
        and portion.is_present_owner == (history.last()?.owner == portion.owner)
    }
}

// Nobody hears of a difference unless they held the unit during the period, or signed a deed that
// took over the past.
pub proof fn spares_strangers(
  owner: Text,
  history: [Deed],
  from: Size,
  as_of: Date,
  period: Period,
) {
  require every at, deed in history {
    if deed.owner == owner {
      days_held(history, at, as_of, period) == 0 and not deed.takes_over_past
    }
  }

  claim days_answered(owner, history, from, as_of, period) == 0
}

// The deeds that count, earliest first.
pub fn history_of(deeds: [Deed], as_of: Date) -> List<Deed> {
  claim is_permutation(result, deeds.filter(deed => deed.from <= as_of))
  claim every j in 0..result.size {
    every i in 0..j { result[i].from <= result[j].from }
  }

  deeds.filter(deed => deed.from <= as_of).sorted_by(deed => deed.from)
}

// The deeds may be in any order. Those after `as_of` are ignored, so that a sale doesn't move an
// account that's already being paid.
pub fn Title.new(unit: Str, deeds: [Deed], as_of: Date) -> Title fails Problem {
  claim if succeeds {
    result.history == history_of(deeds, as_of) and result.as_of == as_of
  }

  history = history_of(deeds, as_of)
  latest = history.last() else fail :no_owner(unit, as_of)

  proof time.epoch_day_is_monotonic(as_of, latest.from)
  var tenures = List<Tenure>()
  if Period.of(latest.from, as_of) is some(period) {
    tenures.push(Tenure { period, answerable: latest.owner })
  }

  // Going back through the sales, this has who ends up with each seller's debts and credits. It
  // goes by name, since a seller may have held the unit more than once.
  var heirs = Map<Text, Text>()
  for at in reverse 1..history.size {
    invariant every owner: Text {
      (heirs.get(owner) else owner) == heir_of(owner, history, at - 1)
    }

    invariant every owner: Text, period: Period {
      days_of(owner, tenures, period) == days_answered(owner, history, at - 1, as_of, period)
    }

    invariant history[at - 1].from.day_number() <= as_of.day_number()
    invariant every period: Period {
      days_covered(tenures, period) == period.days_within(history[at - 1].from, as_of)
    }

    seller = history[at - 1]
    buyer = history[at]
    period = Period.of(seller.from, buyer.from) else fail :two_deeds(unit, buyer.from)
    if buyer.takes_over_past {
      heirs[seller.owner] = heirs.get(buyer.owner) else buyer.owner
    }

    tenures.push(Tenure { period, answerable: heirs.get(seller.owner) else seller.owner })
  }

  Title {
    unit,
    tenures: tenures.reversed(),
    present_owner: latest.owner,
    history: proof_only(history),
    as_of: proof_only(as_of),
  }
}

// Counts the days of the period that each owner answers for, earliest owner first.
fn Title.days_by_owner(self, period: Period) -> Map<Text, Int> {
  claim every owner: Text {
    (result.get(owner) else 0) == days_of(owner, @tenures, period)
  }

  claim every _, days in result { days > 0 }
  claim result.values().sum() == days_covered(@tenures, period)

  var days = Map<Text, Int>()
  for at, tenure in @tenures {
    invariant days.values().sum() == days_covered(@tenures[..at], period)
    invariant every owner: Text {
      (days.get(owner) else 0) == days_of(owner, @tenures[..at], period)
    }

    invariant every _, count in days { count > 0 }

    held = tenure.period.overlap(period) else continue
    days.get_or_insert(tenure.answerable, 0) += held.days()
  }

  days
}

// Splits the difference for a period among the owners who answer for its days.
pub fn Title.assign(self, difference: Money, period: Period) -> List<Portion> fails Problem {
  // No cent is lost between a seller and a buyer.
  claim if succeeds {
    result.sum(portion => portion.amount.units) == difference.units
  }

  // Rounding never bills an owner of a unit that overpaid.
  claim if succeeds and difference <= 0 {
    every portion in result { portion.amount <= 0 }
  }

  claim if succeeds {
    follows_deeds(result, difference.units, @history, @as_of, period)
  }

  stakes = @days_by_owner(period).entry_list()
  days = stakes.map(stake => stake.value)
  if days.sum() < period.days() { fail :no_owner(@unit, period.from) }

  amounts = difference.split_by_weights(days) else panic("a period has a day")
  var portions = List<Portion>()
  for at, stake in stakes {
    portions.push(Portion {
      owner: stake.key,
      is_present_owner: stake.key == @present_owner,
      days: stake.value,
      amount: amounts[at],
    })
  }

  portions
}
