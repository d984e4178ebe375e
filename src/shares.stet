// Divides a category's cost among the units.
import json { Json }
import ./money { Amount, Money, apportion, is_in_proportion }
import ./problem { Problem }

// Only the ratios of shares matter, so they can be areas, percentages or thousandths.
pub type Share = Decimal(6) where it >= 0, "can't be negative"

// Who pays for a category. Without `shares` of its own, it goes by the units' general shares.
pub data Rule { exempt: Set<Text> = Set(), shares: Map<Text, Share>? = none }

pub Rule is Json

// A unit's general share, either the old one or the corrected one.
pub data UnitShare { unit: Text, share: Share }

// Refuses a rule that names an unknown unit, since a misspelled exemption would go on being billed.
internal fn Rule.check_units(self, category: Str, units: Set<Text>) fails Problem {
  for unit in @exempt {
    if not units.has(unit) { fail :unknown_unit(category, unit) }
  }

  own_shares = @shares else return
  for unit, _ in own_shares {
    if not units.has(unit) { fail :unknown_unit(category, unit) }
  }
}

// The share that a unit pays by: none if it's exempt, or else the rule's own, if it has any.
pub spec fn Rule.share_of(self, unit: Str, general: Share) -> Int {
  match @shares {
    _ if @exempt.has(unit) => 0
    some(own_shares) => (own_shares.get(unit) else 0).units
    none => general.units
  }
}

fn Rule.weight(self, category: Str, general: UnitShare) -> Int fails Problem {
  claim if succeeds { result == @share_of(general.unit, general.share) }

  if @exempt.has(general.unit) { return 0 }
  own_shares = @shares else return general.share.units

  // The general share can't fill a gap, because it may be on another scale.
  share = own_shares.get(general.unit) else fail :missing_share(category, general.unit)
  share.units
}

// Returns each unit's charge. Odd cents go to the largest remainders, and on a tie to the unit
// whose name sorts first.
internal fn Rule.divide(self, category: Str, cost: Amount, units: [UnitShare]) -> List<Money>
    fails Problem {
  // Every cent is charged, and no unit is paid for having a share.
  claim if succeeds {
    result.size == units.size and result.sum(charge => charge.units) == cost.units
  }

  claim if succeeds {
    every charge in result { charge >= 0 }
  }

  // An exempt unit doesn't get even an odd cent.
  claim if succeeds {
    every at in 0..units.size {
      if @exempt.has(units[at].unit) { result[at] == 0 }
    }
  }

  // Each charge is less than a cent away from the unit's exact share.
  spec whole = units.sum(one => @share_of(one.unit, one.share))
  claim if succeeds {
    every at, one in units {
      is_in_proportion(result[at].units, cost.units, @share_of(one.unit, one.share), whole)
    }
  }

  weights = units.map(general => @weight(category, general))
  apportion(cost, weights, units.map(general => general.unit[..])) else fail :nobody_pays(category)
}
