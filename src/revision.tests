import ./helpers { bare_revision, day, flat, sample_records }
import ./records { Cost }

const bare = bare_revision("2026-03-01")

fn after(revisions: [Revision]) -> Version {
  var version = assess_first(sample_records()).version
  for revision in revisions { version = assess_next(version, revision).version }
  version
}

fn reason_for(revisions: [Revision]) -> Problem? {
  _ = after(revisions) catch :refused_revision(date, reason) {
    expect date == day("2026-03-01")
    return reason
  }

  none
}

test "a revision that gives nothing changes nothing" { expect after([bare]) == after([]) }

test "a unit replaces the whole one with its name, or is added at the end" {
  added = flat("3", "Ed", 0, 10)
  replaced = flat("G", "Flo", 50, 60)
  before = sample_records()
  expect after([Revision { ..bare, units: [added, replaced] }]).records
    == Records { ..before, units: [replaced, before.units[1], before.units[2], added] }
}

test "so does a category or a budget" {
  categories = Map<Text, Category>.of_pairs([("roof", Category {}), ("elevator", Category {})])
  added = Budget { year: 2022, costs: [Cost { category: "roof", amount: 1 }] }
  replaced = Budget { year: 2024, costs: [] }
  records = after([Revision { ..bare, categories, budgets: [added, replaced] }]).records

  before = sample_records()
  expect records.categories.keys() == ["general", "elevator", "roof"]
  expect records.categories["elevator"].corrected_rule is none
  expect records.budgets == [before.budgets[0], replaced, before.budgets[2], added]
}

test "revisions build on one another" {
  version = after([
    Revision { ..bare, look_back_months: 12, units: [flat("2", "Bo", 50, 75)] },
    Revision { ..bare, units: [flat("1", "Di", 100, 75)] },
  ])
  expect version.records.look_back_months == 12
  expect version.balances == Map.of_pairs([("Ann", -100), ("Di", -125), ("Bo", 225)])
}

test "a revision can't list a unit or a year twice" {
  unit = flat(each("G", "new"), "Ann", 1, 1)
  expect reason_for([Revision { ..bare, units: [unit, unit] }]) == :repeated_unit(unit.name)

  budget = Budget { year: each(2025, 2030), costs: [] }
  expect reason_for([Revision { ..bare, budgets: [budget, budget] }]) == :repeated_year(budget.year)
}

test "each version has to be sound, even if a later one would mend it" {
  expect reason_for([
    Revision { ..bare, look_back_months: 48 },
    Revision { ..bare_revision("2026-04-01"), look_back_months: 24 },
  ]) == :missing_year(2022)
  expect reason_for([Revision { ..bare, units: [Unit { ..flat("G", "Ann", 1, 1), deeds: [] }] }])
    == :no_owner("G", day("2026-01-01"))
}

test "a name keeps its spelling, even after a version that leaves it out" {
  sold_to = ["Ed", "Flo", each("ann", "ED")].map(owner => Revision {
    ..bare,
    units: [flat("G", owner, 50, 50)],
  })

  expect reason_for(sold_to[..2]) is none
  expect reason_for(sold_to) is some(:similar_owners("Ann", "ann") | :similar_owners("Ed", "ED"))
}
