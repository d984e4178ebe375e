// Revises the records once money has moved, and reassesses each version of them.
import json { Json }
import time { Date }
import ./balances { Balances, net }
import ./installments { Terms }
import ./journal { Entry }
import ./problem { Problem }
import ./reassessment { Assessment, reassess }
import ./records { Budget, Category, Records, Spellings, Unit }

// Each unit, category or budget replaces the whole one with that name or year, or is added at the
// end. The rest of the records carries over.
pub data Revision {
  date: Date,
  installments: Terms,  // for any increase in a catch-up
  units: List<Unit> = [],
  categories: Map<Text, Category> = Map(),
  budgets: List<Budget> = [],
  look_back_months: Size? = none,
}

pub Revision is Json

internal fn Revision.refusal(self, take reason: Problem) -> Problem {
  :refused_revision(@date, reason)
}

// The records as first written or as a revision left them, and what follows from them.
pub data Version {
  records: Records,
  assessments: List<Assessment>,
  balances: Balances,
  spellings: Spellings,  // of the owners in this version and in all earlier ones
}

pub fn Version.first(records: Records) -> Version fails Problem { assess(records, Spellings()) }

pub fn Version.revised(self, revision: Revision) -> Version fails Problem {
  assess(revision.apply_to(@records), @spellings) catch reason { fail revision.refusal(reason) }
}

// The records as a journal last revised them. Its other entries play no part.
pub fn Version.latest(records: Records, journal: [Entry]) -> Version fails Problem {
  var version = Version.first(records)
  for entry in journal {
    if entry is :revision(revision) { version = version.revised(revision) }
  }

  version
}

// A name is held to its earlier spelling, or its owner's payments would be left with a stranger.
fn assess(take records: Records, take spellings: Spellings) -> Version fails Problem {
  assessments = reassess(records)
  records.check_owners(edit spellings)
  balances = net(assessments)
  Version { records, assessments, balances, spellings }
}

fn Revision.apply_to(self, records: Records) -> Records fails Problem {
  var units = Map.of(records.units, unit => (unit.name, unit)), names = Set<Text>()
  for unit in @units {
    if names.has(unit.name) { fail :repeated_unit(unit.name) }
    names.add(unit.name)
    units[unit.name] = unit
  }

  var budgets = Map.of(records.budgets, budget => (budget.year, budget)), years = Set<Int>()
  for budget in @budgets {
    if years.has(budget.year) { fail :repeated_year(budget.year) }
    years.add(budget.year)
    budgets[budget.year] = budget
  }

  var categories = records.categories
  for name, category in @categories { categories[name] = category }

  Records {
    ..records,
    look_back_months: @look_back_months else records.look_back_months,
    units: units.values(),
    categories,
    budgets: budgets.values(),
  }
}
