import ./helpers { bare_revision, day, flat, sample_records }
import ./records { Cost }

const bare = bare_revision("2026-03-01")

fn after(revisions: [Revision]) -> Version {
  var version = assess_first(sample_records()).version
  for revision in revisions { version = assess_next(version, revision).version }
  version
}

fn reason_for(revisions: [Revision]) -> Problem? {
  _ = after(revisions) catch :refused_revision(date, reason) {
    expect date == day("2026-03-01")
    return reason
  }

  none
}

test "a revision that gives nothing changes nothing" { expect after([bare]) == after([]) }

test "a unit replaces the whole one with its name, or is added at the end" {
  added = flat("3", "Ed", 0, 10)
  replaced = flat("G", "Flo", 50, 60)
  before = sample_records()
  expect after([Revision { ..bare, units: [added, replaced] }]).records
    == Records { ..before, units: [replaced, before.units[1], before.units[2], added] }
}

test "so does a category or a budget" {
  categories = Map<Text, Category>.of_pairs([("roof", Category {}), ("elevator", Category {})])
  added = Budget { year: 2022, costs: [Cost { category: "roof", amount: 1 }] }
  replaced = Budget { year: 2024, costs: [] }
  records = after([Revision { ..bare, categories, budgets: [added, replaced] }]).records

  before = sample_records()
  expect records.categories.keys() == ["general", "elevator", "roof"]
  expect records.categories["elevator"].corrected_rule is none
  expect records.budgets == [before.budgets[0], replaced, before.budgets[2], added]
}

test "revisions build on one another" {
  version = after([
    Revision { ..bare, look_back_months: 12, units: [flat("2", "Bo", 50, 75)] },
    Revision { ..bare, units: [flat("1", "Di", 100, 75)] },
  ])
  expect version.records.look_back_months == 12
  expect version.balances == Map.of_pairs([("Ann", -100), ("Di", -125), ("Bo", 225)])
}

test "a revision can't list a unit or a year twice" {
  unit = flat(each("G", "new"), "Ann", 1, 1)
  expect reason_for([Revision { ..bare, units: [unit, unit] }]) == :repeated_unit(unit.name)

  budget = Budget { year: each(2025, 2030), costs: [] }
  expect reason_for([Revision { ..bare, budgets: [budget, budget] }]) == :repeated_year(budget.year)
}

test "each version has to be sound, even if a later one would mend it" {
  expect reason_for([
    Revision { ..bare, look_back_months: 48 },
    Revision { ..bare_revision("2026-04-01"), look_back_months: 24 },
  ]) == :missing_year(2022)
  expect reason_for([Revision { ..bare, units: [Unit { ..flat("G", "Ann", 1, 1), deeds: [] }] }])
    == :no_owner("G", day("2026-01-01"))
}

test "a name keeps its spelling, even after a version that leaves it out" {
  sold_to = ["Ed", "Flo", each("ann", "ED")].map(owner => Revision {
    ..bare,
    units: [flat("G", owner, 50, 50)],
  })

  expect reason_for(sold_to[..2]) is none
  expect reason_for(sold_to) is some(:similar_owners("Ann", "ann") | :similar_owners("Ed", "ED"))
}

// Each row is one unit's name, typed in ways that differ only in spaces and the capitals A to Z.
const unit_names: [[Str; 3]; 6] = [
  ["1A", "1a", " 1 A "],
  ["1B", "1b", "1B "],
  ["1-A", "1-a", "1 - A"],
  ["1\tA", "1\ta", "1\t A"],
  ["Étage", "ÉTAGE", "É tage"],
  ["étage", "éTAGE", " étage"],
]

type Door = Int where 0 <= it < 6
type Spelling = Int where 0 <= it < 3

test "a version is refused just when it spells a unit in two ways, and both are quoted" (
  versions: [[(Door, Spelling)?; 3]; 3],
) {
  var records = sample_records(), journal = List<Entry>()
  var typed = Set<(Door, Spelling)>(), reasons = List<Text>()
  for at, slots in versions {
    listed = Set.of(slots.filter_map(slot => slot))
    units = listed.map(((door, spelling)) => flat(unit_names[door][spelling], "Ed", 1, 1))
    if at == 0 {
      records.units += units
    } else {
      journal.push(:revision(Revision { ..bare, units }))
    }

    typed.add_all(listed)
    for (door, spelling) in typed {
      for other in 0..3 {
        if other == spelling or not typed.has((door, other)) { continue }
        names = "\"{unit_names[door][spelling]}\" and \"{unit_names[door][other]}\""
        reasons.push("units {names} differ only in spaces or capitals")
      }
    }

    if not reasons.is_empty() {
      start = if at == 0 { "" } else { "the revision on 2026-03-01 is refused: " }
      expect assess_latest(records, journal) fails Problem(problem)
        and reasons.any(reason => "{problem}" == start + reason)
      return
    }

    expect assess_latest(records, journal).version.records.units.size == 3 + typed.size
  }
}
