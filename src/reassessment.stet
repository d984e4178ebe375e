// Divides each reopened cost twice, as it was billed and as it should have been, and assigns the
// differences to owners.
import json { Json }
import ./money { Money, is_in_proportion }
import ./ownership { Portion, Title, follows_deeds, history_of }
import ./problem { Problem }
import ./records { Pool, Records, Unit }
import ./shares { UnitShare }

// The portions add up to `corrected - billed`.
pub data UnitCorrection { unit: Text, billed: Money, corrected: Money, portions: List<Portion> }

pub data Assessment { pool: Pool, units: List<UnitCorrection> }

pub Assessment is Json

// The cents that an assessment moves, over all of its owners.
pub spec fn net_cents(units: [UnitCorrection]) -> Int {
  units.sum(unit => unit.portions.sum(portion => portion.amount.units))
}

// Whether the records exempt a unit from a category, after the correction.
spec fn is_exempt(records: Records, category: Str, unit: Str) -> Bool {
  match records.categories.get(category) {
    some(found) => match found.corrected_rule {
      some(rule) => rule.exempt.has(unit)
      none => found.old_rule.exempt.has(unit)
    }
    none => false
  }
}

// An exempt unit is left with no cost: its owners get back all that it was billed, and pay nothing.
pub spec fn spares_the_exempt(records: Records, assessment: Assessment) -> Bool {
  every unit in assessment.units {
    if is_exempt(records, assessment.pool.category, unit.unit) {
      unit.corrected == 0
        and unit.portions.sum(portion => portion.amount.units) == -unit.billed.units
        and every portion in unit.portions { portion.amount <= 0 }
    }
  }
}

// Every unit is assessed, the corrected charges cover the cost, and owners get the whole
// difference.
pub spec fn is_complete(records: Records, pool: Pool, units: [UnitCorrection]) -> Bool {
  units.size == records.units.size
    and units.sum(unit => unit.corrected.units) == pool.reopened.units
    and every unit in units {
      unit.portions.sum(portion => portion.amount.units) == unit.corrected.units - unit.billed.units
    }
}

// A unit was billed by its old share, under the old rule of the category that the cost was filed
// in.
spec fn billed_share(records: Records, pool: Pool, unit: Unit) -> Int {
  category = records.categories.get(pool.billed_as) else return 0
  category.old_rule.share_of(unit.name, unit.old_share)
}

// It should have been billed by its corrected share, under the true category's latest rule.
spec fn corrected_share(records: Records, pool: Pool, unit: Unit) -> Int {
  category = records.categories.get(pool.category) else return 0
  match category.corrected_rule {
    some(rule) => rule.share_of(unit.name, unit.corrected_share)
    none => category.old_rule.share_of(unit.name, unit.corrected_share)
  }
}

// The units are those of the records, in order. Each one's charges are less than a cent away from
// its exact shares of the cost.
pub spec fn follows_shares(records: Records, pool: Pool, units: [UnitCorrection]) -> Bool {
  cents = pool.reopened.units
  billed_whole = records.units.sum(unit => billed_share(records, pool, unit))
  corrected_whole = records.units.sum(unit => corrected_share(records, pool, unit))
  units.size == records.units.size and every at, unit in records.units {
    units[at].unit == unit.name
      and is_in_proportion(
        units[at].billed.units,
        cents,
        billed_share(records, pool, unit),
        billed_whole,
      )
      and is_in_proportion(
        units[at].corrected.units,
        cents,
        corrected_share(records, pool, unit),
        corrected_whole,
      )
  }
}

// Each unit's difference goes to the owners that its own deeds name for the reopened days.
pub spec fn follows_owners(records: Records, pool: Pool, units: [UnitCorrection]) -> Bool {
  units.size == records.units.size and every at, unit in records.units {
    follows_deeds(
      units[at].portions,
      units[at].corrected.units - units[at].billed.units,
      history_of(unit.deeds, records.as_of),
      records.as_of,
      pool.period,
    )
  }
}

// Returns an assessment of every unit for each reopened cost, oldest year first.
pub fn reassess(records: Records) -> List<Assessment> fails Problem {
  proved require records.check() returns _
  claim if succeeds {
    every assessment in result { net_cents(assessment.units) == 0 }
  }

  claim if succeeds {
    every assessment in result { spares_the_exempt(records, assessment) }
  }

  claim if succeeds { result.map(assessment => assessment.pool) == records.pools() }
  claim if succeeds { records.has_distinct_units() and records.has_every_budget() }
  claim if succeeds {
    records.is_pooled_in(result.map(assessment => assessment.pool))
  }

  claim if succeeds {
    every assessment in result { records.limits(assessment.pool) }
  }

  claim if succeeds {
    every assessment in result { is_complete(records, assessment.pool, assessment.units) }
  }

  claim if succeeds {
    every assessment in result {
      follows_shares(records, assessment.pool, assessment.units)
        and follows_owners(records, assessment.pool, assessment.units)
    }
  }

  titles = records.units.map(unit => Title.new(unit.name, unit.deeds, records.as_of))

  pools = records.pools()
  var assessments = List<Assessment>()
  for pool in pools { assessments.push(assess(records, titles, pool)) }

  assessments
}

fn assess(records: Records, titles: [Title], pool: Pool) -> Assessment fails Problem {
  require titles.size == records.units.size
  proved require every at, unit in records.units {
    titles[at].history == history_of(unit.deeds, records.as_of)
      and titles[at].as_of == records.as_of
  }

  claim if succeeds {
    result.pool == pool and is_complete(records, pool, result.units)
  }

  claim if succeeds { follows_shares(records, pool, result.units) }
  claim if succeeds { follows_owners(records, pool, result.units) }
  claim if succeeds {
    net_cents(result.units) == 0 and spares_the_exempt(records, result)
  }

  category = records.category(pool.category)
  old_rule = records.category(pool.billed_as).old_rule
  corrected_rule = category.corrected_rule else category.old_rule

  old_shares = records.units.map(unit => UnitShare { unit: unit.name, share: unit.old_share })
  corrected_shares =
    records.units.map(unit => UnitShare { unit: unit.name, share: unit.corrected_share })
  billed = old_rule.divide(pool.billed_as, pool.reopened, old_shares)
  corrected = corrected_rule.divide(pool.category, pool.reopened, corrected_shares)

  spec billed_whole = records.units.sum(unit => billed_share(records, pool, unit))
  spec corrected_whole = records.units.sum(unit => corrected_share(records, pool, unit))
  prove old_shares.sum(one => old_rule.share_of(one.unit, one.share)) == billed_whole
  prove corrected_shares.sum(one => corrected_rule.share_of(one.unit, one.share)) == corrected_whole
  prove every at, unit in records.units {
    is_in_proportion(
      billed[at].units,
      pool.reopened.units,
      billed_share(records, pool, unit),
      billed_whole,
    )
  }

  prove every at, unit in records.units {
    is_in_proportion(
      corrected[at].units,
      pool.reopened.units,
      corrected_share(records, pool, unit),
      corrected_whole,
    )
  }

  var units = List<UnitCorrection>()
  for at, unit in records.units {
    invariant units.size == at and every done in 0..at {
      units[done].unit == records.units[done].name
        and units[done].billed == billed[done]
        and units[done].corrected == corrected[done]
    }

    invariant net_cents(units)
      == corrected[..at].sum(charge => charge.units) - billed[..at].sum(charge => charge.units)

    portions = titles[at].assign(corrected[at] - billed[at], pool.period)
    units.push(UnitCorrection {
      unit: unit.name,
      billed: billed[at],
      corrected: corrected[at],
      portions,
    })
  }

  Assessment { pool, units }
}
