// Budget years and categories: which are reopened, which are needed, and which may be added.
import ../condo { Budget, Category, Cost, Rule }
import ./linden_court { example, mid_august, revision }

test "a category with shares of its own doesn't follow the survey" {
  var case = example()
  case.records.categories["general"].old_rule = Rule {
    shares: Map.of_pairs([("G1", 62), ("G2", 58), ("1A", 80), ("2A", 80)]),
  }

  expect case.corrections().balances["Femi Cole"] == 990.84
}

test "a cost of zero names its category, and a later revision may leave both unused" {
  longer = revision(
    categories: [("roof", Category {})],
    budgets: [Budget { year: 2022, costs: [Cost { category: "roof", amount: 0 }] }],
    look_back_months: 43,
  )
  once = example([longer])
  twice = example([longer, revision(look_back_months: 24, date: "2026-08-15")])
  expect mid_august(once) succeeds and once.corrections().balances["Ana Ruiz"] == -1851.92
  expect mid_august(twice) succeeds and twice.corrections().balances["Ana Ruiz"] == -1473.81
}
