import ./helpers { day, sample_records }
import ./money { Money }

fn reopened(records: Records) -> List<Text> {
  records.pools().map(pool => "{pool.year} {pool.category} {pool.reopened}")
}

test "a year beyond the look-back limit stays closed" {
  expect reopened(sample_records())
    == ["2024 general 2000.00", "2025 general 1000.00", "2025 elevator 400.00"]
  expect reopened(Records { ..sample_records(), look_back_months: 0 }).is_empty()
}

test "a year that's cut at either end is reopened in part" {
  expect reopened(Records { ..sample_records(), as_of: day("2025-03-15") }) == [
    "2023 general 2920.00",
    "2024 general 2000.00",
    "2025 general 200.00",
    "2025 elevator 80.00",
  ]
}

test "a budget year may start in another month" {
  expect reopened(Records { ..sample_records(), year_starts_in_month: 2, look_back_months: 12 })
    == ["2024 general 169.40", "2025 general 915.07", "2025 elevator 366.03"]
}

test "costs are merged if they were billed alike" {
  costs: List<Cost> = [
    Cost { category: "elevator", amount: 1 },
    Cost { category: "elevator", amount: 20, billed_as: "general" },
    Cost { category: "elevator", amount: 300, billed_as: "elevator" },
  ]
  budgets: List<Budget> = [Budget { year: 2024, costs: [] }, Budget { year: 2025, costs }]
  expect reopened(Records { ..sample_records(), budgets })
    == ["2025 elevator 301.00", "2025 elevator 20.00"]
}

test "nothing can be listed twice" {
  records = sample_records()
  expect records.check() succeeds
  expect Records { ..records, units: records.units + records.units }.check() fails :repeated_unit(
    "G"
  )
  expect Records {
    ..records,
    budgets: records.budgets + records.budgets,
  }.check() fails :repeated_year(2025)
}

test "both of a category's rules are checked" {
  typo = Rule { exempt: Set.of(["g"]) }
  var records = sample_records()
  records.categories["pool"] = each(Category { old_rule: typo }, Category { corrected_rule: typo })
  expect records.check() fails :unknown_unit("pool", "g")
}

test "budgets that are too large to add up are refused" {
  var records = sample_records()
  records.budgets[0].costs[0].amount = Money.units(Int.max_value())
  expect records.check() fails :too_much_money
}

type Days = Int where 0 <= it <= 30
type Months = Int where 0 <= it <= 40

test "records are refused just when a reopened day has no budget, and the first is named" (
  is_listed: [Bool; 7],  // for 2020 to 2026
  first_month: time.Month,
  as_of_month: time.Month,
  days_later: Days,
  months: Months,
) {
  as_of = Date { year: 2025, month: as_of_month, day: 1 }.plus_days(days_later)
    else panic("a nearby date")
  var records = Records {
    ..sample_records(),
    as_of,
    look_back_months: months,
    year_starts_in_month: first_month,
    budgets: [],
  }

  for year in reverse 2020..2027 {
    if is_listed[year - 2020] { records.budgets.push(Budget { year, costs: [] }) }
  }

  limit = as_of.plus_months(-months) else panic("a nearby date")
  for date in limit.through(as_of) {
    year = if date.month >= first_month { Int(date.year) } else { date.year - 1 }
    if date < as_of and not is_listed[year - 2020] {
      expect records.pools() fails :missing_year(named) and named == year
      return
    }
  }

  expect records.pools().is_empty()
}

// Each row is one person's name, typed in ways that differ only in spaces and the capitals A to Z.
const spellings: [[Str; 4]; 5] = [
  ["Zoe Diaz", "Zoe Diaz ", "zoe diaz", "ZoeDiaz"],
  ["Zoé Diaz", " Zoé Diaz", "ZOé DIAZ", "Z o é  Diaz"],
  ["ZoÉ Diaz", "ZoÉ  Diaz", "zoÉdiAz", "ZOÉ DIAZ"],
  ["Zoe-Diaz", "Zoe - Diaz", "zoe-Diaz", "  Zoe-Diaz  "],
  ["Zoe Dias", "ZoeDias", "zoe dias", "ZOE DIAS"],
]

type Person = Int where 0 <= it < 5
type Spelling = Int where 0 <= it < 4
type Floor = Int where 0 <= it < 3

data Signature { floor: Floor, person: Person, spelling: Spelling, from: Date }

fn Signature.name(self) -> Text { spellings[@person][@spelling] }

test "records are refused just when any two deeds spell one person's name in different ways" (
  signatures: List<Signature>,
) {
  var records = sample_records(), clashes = List<(Text, Text)>()
  for one in signatures {
    records.units[one.floor].deeds.push(Deed { owner: one.name(), from: one.from })
    for other in signatures {
      if one.person == other.person and one.spelling != other.spelling {
        clashes.push((one.name(), other.name()))
      }
    }
  }

  if clashes.is_empty() {
    expect records.check() succeeds
  } else {
    expect records.check() fails :similar_owners(first, second) and clashes.has((first, second))
  }
}

test "a deed after as_of has its name checked too" {
  var records = sample_records()
  records.units[1].deeds.push(Deed { owner: "ann", from: day("2030-01-01") })
  expect records.check() fails :similar_owners("Ann", "ann")
}

test "a tab or a no-break space is compared exactly" {
  var records = sample_records()
  records.units[1].deeds[0].owner = each("Ann\t", "Ann\u{a0}")
  expect records.check() succeeds
}
