// Divides each reopened cost twice, as it was billed and as it should have been, and assigns the
// differences to owners.
import json { Json }
import ./money { Money }
import ./ownership { Portion, Title }
import ./problem { Problem }
import ./records { Pool, Records }
import ./shares { UnitShare }

// The portions add up to `corrected - billed`.
pub data UnitCorrection { unit: Text, billed: Money, corrected: Money, portions: List<Portion> }

pub data Assessment { pool: Pool, units: List<UnitCorrection> }

pub Assessment is Json

// The cents that an assessment moves, over all of its owners.
pub spec fn net_cents(units: [UnitCorrection]) -> Int {
  units.sum(unit => unit.portions.sum(portion => portion.amount.units))
}

// Whether the records exempt a unit from a category, after the correction.
spec fn is_exempt(records: Records, category: Str, unit: Str) -> Bool {
  match records.categories.get(category) {
    some(found) => match found.corrected_rule {
      some(rule) => rule.exempt.has(unit)
      none => found.old_rule.exempt.has(unit)
    }
    none => false
  }
}

// An exempt unit is left with no cost: its owners get back all that it was billed, and pay nothing.
spec fn spares_the_exempt(records: Records, assessment: Assessment) -> Bool {
  every unit in assessment.units {
    if is_exempt(records, assessment.pool.category, unit.unit) {
      unit.corrected == 0
        and unit.portions.sum(portion => portion.amount.units) == -unit.billed.units
        and every portion in unit.portions { portion.amount <= 0 }
    }
  }
}

// Every unit is assessed, the corrected charges cover the cost, and owners get the whole
// difference.
spec fn is_complete(records: Records, pool: Pool, units: [UnitCorrection]) -> Bool {
  units.size == records.units.size
    and units.sum(unit => unit.corrected.units) == pool.reopened.units
    and every unit in units {
      unit.portions.sum(portion => portion.amount.units) == unit.corrected.units - unit.billed.units
    }
}

// Returns an assessment of every unit for each reopened cost, oldest year first.
pub fn reassess(records: Records) -> List<Assessment> fails Problem {
  claim if succeeds {
    every assessment in result { net_cents(assessment.units) == 0 }
  }

  claim if succeeds {
    every assessment in result { spares_the_exempt(records, assessment) }
  }

  claim if succeeds { result.map(assessment => assessment.pool) == records.pools() }
  claim if succeeds {
    every assessment in result { is_complete(records, assessment.pool, assessment.units) }
  }

  records.check()
  titles = records.units.map(unit => Title.new(unit.name, unit.deeds, records.as_of))

  pools = records.pools()
  var assessments = List<Assessment>()
  for at, pool in pools {
    invariant assessments.map(assessment => assessment.pool) == pools[..at]

    assessments.push(assess(records, titles, pool))
  }

  assessments
}

fn assess(records: Records, titles: [Title], pool: Pool) -> Assessment fails Problem {
  require titles.size == records.units.size
  claim if succeeds {
    net_cents(result.units) == 0 and spares_the_exempt(records, result)
  }

  category = records.category(pool.category)
  old_rule = records.category(pool.billed_as).old_rule
  corrected_rule = category.corrected_rule else category.old_rule

  old_shares = records.units.map(unit => UnitShare { unit: unit.name, share: unit.old_share })
  corrected_shares =
    records.units.map(unit => UnitShare { unit: unit.name, share: unit.corrected_share })
  billed = old_rule.divide(pool.billed_as, pool.reopened, old_shares)
  corrected = corrected_rule.divide(pool.category, pool.reopened, corrected_shares)

  var units = List<UnitCorrection>()
  for at, unit in records.units {
    invariant net_cents(units)
      == corrected[..at].sum(charge => charge.units) - billed[..at].sum(charge => charge.units)

    portions = titles[at].assign(corrected[at] - billed[at], pool.period)
    units.push(UnitCorrection {
      unit: unit.name,
      billed: billed[at],
      corrected: corrected[at],
      portions,
    })
  }

  Assessment { pool, units }
}
