// Revises the records once money has moved, and reassesses each version of them.
import json { Json }
import time { Date }
import ./balances { Balances, net }
import ./installments { Terms }
import ./journal { Entry }
import ./problem { Problem }
import ./reassessment { Assessment, reassess }
import ./records { Budget, Category, Records, Spellings, Unit }

// Each unit, category or budget replaces the whole one with that name or year, or is added at the
// end. The rest of the records carries over.
pub data Revision {
  date: Date,
  installments: Terms,  // for any increase in a catch-up
  units: List<Unit> = [],
  categories: Map<Text, Category> = Map(),
  budgets: List<Budget> = [],
  look_back_months: Size? = none,
}

pub Revision is Json

internal fn Revision.refusal(self, take reason: Problem) -> Problem {
  :refused_revision(@date, reason)
}

// The records as first written or as a revision left them.
pub data Version {
  records: Records,
  balances: Balances,
  spellings: Spellings,  // of the owners in this version and in all earlier ones
}

// The assessments are large, so they're no part of the version that a ledger keeps.
pub data Assessed { version: Version, assessments: List<Assessment> }

pub fn assess_first(records: Records) -> Assessed fails Problem { assess(records, Spellings()) }

pub fn assess_next(version: Version, revision: Revision) -> Assessed fails Problem {
  assess(revision.apply_to(version.records), version.spellings) catch reason {
    fail revision.refusal(reason)
  }
}

// Assesses the records as a journal last revised them. Its other entries play no part.
pub fn assess_latest(records: Records, journal: [Entry]) -> Assessed fails Problem {
  var latest = assess_first(records)
  for entry in journal {
    if entry is :revision(revision) { latest = assess_next(latest.version, revision) }
  }

  latest
}

// A name is held to its earlier spelling, or its owner's payments would be left with a stranger.
fn assess(take records: Records, take spellings: Spellings) -> Assessed fails Problem {
  assessments = reassess(records)
  records.check_owners(edit spellings)
  Assessed { version: Version { records, balances: net(assessments), spellings }, assessments }
}

fn Revision.apply_to(self, records: Records) -> Records fails Problem {
  var units = Map.of(records.units, unit => (unit.name, unit)), names = Set<Text>()
  for unit in @units {
    if names.has(unit.name) { fail :repeated_unit(unit.name) }
    names.add(unit.name)
    units[unit.name] = unit
  }

  var budgets = Map.of(records.budgets, budget => (budget.year, budget)), years = Set<Int>()
  for budget in @budgets {
    if years.has(budget.year) { fail :repeated_year(budget.year) }
    years.add(budget.year)
    budgets[budget.year] = budget
  }

  var categories = records.categories
  for name, category in @categories { categories[name] = category }

  Records {
    ..records,
    look_back_months: @look_back_months else records.look_back_months,
    units: units.values(),
    categories,
    budgets: budgets.values(),
  }
}
