import ./helpers { bare_revision, day, flat, sample_records }
import ./names { Name }
import ./records { Cost }

const bare = bare_revision("2026-03-01")

fn revised_sample(revisions: [Revision]) -> Version {
  var version = assess_first(sample_records()).version
  for revision in revisions { version = assess_next(version, revision).version }
  version
}

fn reason_for(revisions: [Revision]) -> Problem? {
  _ = revised_sample(revisions) catch :refused_revision(date, reason) {
    expect date == day("2026-03-01")
    return reason
  }

  none
}

test "a revision that gives nothing changes nothing" {
  expect revised_sample([bare]) == revised_sample([])
}

test "a unit replaces the whole one with its name, or is added at the end" {
  added = flat("3", "Ed", 0, 10)
  replaced = flat("G", "Flo", 50, 60)
  before = sample_records()
  expect revised_sample([Revision { ..bare, units: [added, replaced] }]).records
    == Records { ..before, units: [replaced, before.units[1], before.units[2], added] }
}

test "so does a category or a budget" {
  categories = Map<Text, Category>.of_pairs([("roof", Category {}), ("elevator", Category {})])
  added = Budget { year: 2022, costs: [Cost { category: "roof", amount: 1 }] }
  replaced = Budget { year: 2024, costs: [] }
  revision = Revision { ..bare, categories, budgets: [added, replaced], look_back_months: 48 }
  records = revised_sample([revision]).records

  before = sample_records()
  expect records.categories.keys() == ["general", "elevator", "roof"]
  expect records.categories["elevator"].corrected_rule is none
  expect records.budgets == [before.budgets[0], replaced, before.budgets[2], added]
}

test "revisions build on one another" {
  version = revised_sample([
    Revision { ..bare, look_back_months: 12, units: [flat("2", "Bo", 50, 75)] },
    Revision { ..bare, units: [flat("1", "Di", 100, 75)] },
  ])
  expect version.records.look_back_months == 12
  expect version.balances == Map.of_pairs([("Ann", -100), ("Di", -125), ("Bo", 225)])
}

test "a revision can't list a unit or a year twice" {
  unit = flat(each("G", "new"), "Ann", 1, 1)
  expect reason_for([Revision { ..bare, units: [unit, unit] }]) == :repeated_unit(unit.name)

  budget = Budget { year: each(2025, 2030), costs: [] }
  expect reason_for([Revision { ..bare, budgets: [budget, budget] }]) == :repeated_year(budget.year)
}

test "each version has to be sound, even if a later one would mend it" {
  expect reason_for([
    Revision { ..bare, look_back_months: 48 },
    Revision { ..bare_revision("2026-04-01"), look_back_months: 24 },
  ]) == :missing_year(2022)
  expect reason_for([Revision { ..bare, units: [Unit { ..flat("G", "Ann", 1, 1), deeds: [] }] }])
    == :no_owner("G", day("2026-01-01"))
}

test "a name keeps its spelling, even after a version that leaves it out" {
  sold_to = ["Ed", "Flo", each("ann", "ED")].map(owner => Revision {
    ..bare,
    units: [flat("G", owner, 50, 50)],
  })

  expect reason_for(sold_to[..2]) is none
  expect reason_for(sold_to) is some(:similar_owners("Ann", "ann") | :similar_owners("Ed", "ED"))
}

// Each row is one unit's name, typed in ways that differ only in spaces and the capitals A to Z.
const unit_names: [[Str; 3]; 6] = [
  ["1A", "1a", " 1 A "],
  ["1B", "1b", "1B "],
  ["1-A", "1-a", "1 - A"],
  ["1\tA", "1\ta", "1\t A"],
  ["Étage", "ÉTAGE", "É tage"],
  ["étage", "éTAGE", " étage"],
]

type Door = Int where 0 <= it < 6
type Spelling = Int where 0 <= it < 3

test "a version is refused just when it spells a unit in two ways, and both are quoted" (
  versions: [[(Door, Spelling)?; 3]; 3],
) {
  var records = sample_records(), journal = List<Entry>()
  var typed = Set<(Door, Spelling)>(), reasons = List<Text>()
  for at, slots in versions {
    listed = Set.of(slots.filter_map(slot => slot))
    units = listed.map(((door, spelling)) => flat(unit_names[door][spelling], "Ed", 1, 1))
    if at == 0 {
      records.units += units
    } else {
      journal.push(:revision(Revision { ..bare, units }))
    }

    typed.add_all(listed)
    for (door, spelling) in typed {
      for other in 0..3 {
        if other == spelling or not typed.has((door, other)) { continue }
        names = "\"{unit_names[door][spelling]}\" and \"{unit_names[door][other]}\""
        reasons.push("units {names} differ only in spaces or capitals")
      }
    }

    if not reasons.is_empty() {
      start = if at == 0 { "" } else { "the revision on 2026-03-01 is refused: " }
      expect assess_latest(records, journal) fails Problem(problem)
        and reasons.any(reason => "{problem}" == start + reason)
      return
    }

    expect assess_latest(records, journal).version.records.units.size == 3 + typed.size
  }
}

type Year = Int where 2020 <= it <= 2027
type Months = Int where 0 <= it <= 36
type Kind = general | pool | roof | lift

// A revision with at most one budget, of at most one cost, and at most one category.
data Amendment { year: Year?, cost: (Kind, Kind?)?, category: Kind?, months: Months? }

fn Amendment.revision(self) -> Revision {
  var revision = Revision { ..bare, look_back_months: @months }, costs = List<Cost>()
  if @cost is some((kind, billed_as)) {
    costs.push(Cost {
      category: kind.name,
      amount: 0,
      billed_as: billed_as.map(one => Name(one.name)),
    })
  }

  if @year is some(year) { revision.budgets.push(Budget { year, costs }) }
  if @category is some(kind) { revision.categories[kind.name] = Category {} }
  revision
}

// Walks through the look-back a day at a time.
fn reopened_years(records: Records) -> Set<Int> {
  limit = records.as_of.plus_months(-records.look_back_months) else panic("a nearby date")
  Set.of(
    limit.through(records.as_of)
      .filter(date => date < records.as_of)
      .map(date => if date.month >= records.year_starts_in_month {
        Int(date.year)
      } else {
        date.year - 1
      })
  )
}

test "a revision is refused just when it adds what isn't reopened, or the same edit would be" (
  first_month: time.Month,
  amendments: [Amendment; 6],
) {
  var records = Records { ..sample_records(), year_starts_in_month: first_month }
  records.categories["pool"] = Category {}
  var version = assess_first(records).version
  for amendment in amendments {
    revision = amendment.revision()
    var edited = copy version.records, unused = List<Text>()
    edited.look_back_months = amendment.months else edited.look_back_months
    reopened = reopened_years(edited)
    for budget in revision.budgets {
      if edited.budgets.find_where(one => one.year == budget.year) is some(at) {
        edited.budgets[at] = budget
      } else {
        edited.budgets.push(budget)
        if not reopened.has(budget.year) { unused.push("adds a budget for {budget.year},") }
      }
    }

    costs = edited.budgets.filter(one => reopened.has(one.year)).flat_map(one => one.costs)
    for name, category in revision.categories {
      is_named = costs.any(cost => cost.category == name or cost.billed_as == name)
      if not edited.categories.has(name) and not is_named {
        unused.push("adds category \"{name}\"")
      }

      edited.categories[name] = category
    }

    if not unused.is_empty() {
      expect assess_next(version, revision) fails :refused_revision(_, reason)
        and unused.any(part => "{reason}".contains(part))
      continue
    }

    expected = assess_first(edited) catch problem {
      expect assess_next(version, revision) fails :refused_revision(_, reason) and reason == problem
      continue
    }

    version = assess_next(version, revision).version
    expect version == expected.version
  }
}
