// Nets each owner's corrections, over all of their units, categories and years.
import ./money { Money }
import ./names { Name }
import ./reassessment { Assessment, UnitCorrection, net_cents }

// An owner with a positive balance has to catch up, and one with a negative balance is refunded.
pub type Balances = Map<Name, Money>

pub data BalanceChange { owner: Name, before: Money, after: Money }

spec fn cents_of(owner: Text, units: [UnitCorrection]) -> Int {
  units.sum(unit => unit.portions.sum(part => if part.owner == owner {
    part.amount.units
  } else {
    0
  }))
}

pub spec fn balance_of(owner: Text, balances: Balances) -> Int {
  (balances.get(owner) else 0).units
}

pub spec fn total_cents(balances: Balances) -> Int {
  balances.values().sum(balance => balance.units)
}

// What the association owes, over all of the owners who are to be refunded.
pub spec fn total_credit(balances: Balances) -> Int {
  balances.values().sum(balance => max(-balance.units, 0))
}

// An owner's balance is the sum of their own portions, and of nobody else's.
pub spec fn is_net_of(balances: Balances, assessments: [Assessment]) -> Bool {
  every owner: Text {
    balance_of(owner, balances) == assessments.sum(assessment => cents_of(owner, assessment.units))
  }
}

pub fn net(assessments: [Assessment]) -> Balances {
  claim is_net_of(result, assessments)
  claim total_cents(result) == assessments.sum(assessment => net_cents(assessment.units))

  var balances = Balances()
  for assessment in assessments { add_units(edit balances, assessment.units) }
  balances
}

fn add_units(edit balances: Balances, units: [UnitCorrection]) {
  claim every owner: Text {
    balance_of(owner, balances) == balance_of(owner, old balances) + cents_of(owner, units)
  }

  claim total_cents(balances) == total_cents(old balances) + net_cents(units)

  for unit in units {
    for part in unit.portions { balances.get_or_insert(part.owner, 0) += part.amount }
  }
}

// Lists the balances that differ, by name. An owner who has none counts as having zero.
pub fn changes_between(before: Balances, after: Balances) -> List<BalanceChange> {
  owners = before.keys() + after.keys().filter(owner => not before.has(owner))
  owners.sorted()
    .map(owner => BalanceChange {
      owner,
      before: before.get(owner) else 0,
      after: after.get(owner) else 0,
    })
    .filter(change => change.before != change.after)
}
