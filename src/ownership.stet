// Decides which owners a unit's difference belongs to.
import json { Json }
import time { Date }
import ./money { Money }
import ./period { Period }
import ./problem { Problem }

// The name of an owner, a unit or a category. Names are compared exactly.
pub type Name = Text where not it.is_blank(), "can't be blank"

// An owner holds a unit from the deed's date until the next deed's, so no day has two owners.
pub data Deed {
  owner: Name,
  from: Date,
  // The buyer takes on whatever the seller answered for on this unit, both debts and credits.
  takes_over_past: Bool = false,
}

pub Deed is Json

// One owner's part of a unit's difference, and the number of days that it's for.
pub data Portion { owner: Text, is_present_owner: Bool, days: Int, amount: Money }

// The days of one deed, and who answers for them now.
type Tenure { period: Period, answerable: Text }

// A unit's history up to the day on which the correction takes effect.
pub type Title { unit: Text, tenures: List<Tenure>, pub readonly present_owner: Text }

// The deeds may be in any order. Those after `as_of` are ignored, so that a sale doesn't move an
// account that's already being paid.
pub fn Title.new(unit: Str, deeds: [Deed], as_of: Date) -> Title fails Problem {
  history = deeds.filter(deed => deed.from <= as_of).sorted_by(deed => deed.from)
  latest = history.last() else fail :no_owner(unit, as_of)

  var tenures = List<Tenure>()
  if Period.of(latest.from, as_of) is some(period) {
    tenures.push(Tenure { period, answerable: latest.owner })
  }

  // Going back through the sales, this has who ends up with each seller's debts and credits. It
  // goes by name, since a seller may have held the unit more than once.
  var heirs = Map<Text, Text>()
  for at in reverse 1..history.size {
    seller = history[at - 1]
    buyer = history[at]
    period = Period.of(seller.from, buyer.from) else fail :two_deeds(unit, buyer.from)
    if buyer.takes_over_past {
      heirs[seller.owner] = heirs.get(buyer.owner) else buyer.owner
    }

    tenures.push(Tenure { period, answerable: heirs.get(seller.owner) else seller.owner })
  }

  Title { unit, tenures: tenures.reversed(), present_owner: latest.owner }
}

// Counts the days of the period that each owner answers for, earliest owner first.
fn Title.days_by_owner(self, period: Period) -> Map<Text, Int> {
  var days = Map<Text, Int>()
  for tenure in @tenures {
    held = tenure.period.overlap(period) else continue
    days.get_or_insert(tenure.answerable, 0) += held.days()
  }

  days
}

// Splits the difference for a period among the owners who answer for its days.
pub fn Title.assign(self, difference: Money, period: Period) -> List<Portion> fails Problem {
  // No cent is lost between a seller and a buyer.
  claim if succeeds {
    result.sum(portion => portion.amount.units) == difference.units
  }

  // Rounding never bills an owner of a unit that overpaid.
  claim if succeeds and difference <= 0 {
    every portion in result { portion.amount <= 0 }
  }

  stakes = @days_by_owner(period).entry_list()
  days = stakes.map(stake => stake.value)
  if days.sum() < period.days() { fail :no_owner(@unit, period.from) }

  amounts = difference.split_by_weights(days) else panic("a period has a day")
  var portions = List<Portion>()
  for at, stake in stakes {
    portions.push(Portion {
      owner: stake.key,
      is_present_owner: stake.key == @present_owner,
      days: stake.value,
      amount: amounts[at],
    })
  }

  portions
}
