// Budget years and categories: which are reopened, which are needed, and which may be added.
import ../condo { Budget, Category, Cost, Entry, Money, Rule }
import ../src/helpers { day }
import ./linden_court {
  changes, example, mid_august, no_exemption, refusal_of_both, revised_schedule, revision,
  revision_refused, schedule_refusal,
}

fn balance_of_ana(entry: Entry) -> Money {
  case = example([entry])
  _ = revised_schedule(case)
  case.corrections().balances["Ana Ruiz"]
}

fn empty_budget(year: Int) -> Budget { Budget { year, costs: [] } }

const roof: List<(Text, Category)> = [("roof", Category {})]

test "a mistyped year is refused" {
  var case = example()
  case.records.budgets[2].year = 2052
  expect schedule_refusal(case)
    == "there's no budget for 2025, which has days inside the look-back limit"
  expect case.corrections() fails :missing_year(2025)
}

test "a year may be listed with no costs" {
  var case = example()
  case.records.budgets[2].costs = []
  expect case.corrections().balances["Ana Ruiz"] == -636.40
  expect mid_august(case).credits[0].owed == 636.40
}

test "a budget year is needed from its first reopened day" {
  var case = example()
  case.records.year_starts_in_month = 7
  case.records.budgets.retain(budget => budget.year is 2024 | 2025)
  expect case.corrections().balances["Ana Ruiz"] == -1449.36

  case.records.as_of = day("2026-07-02")
  expect case.corrections() fails :missing_year(2026)
}

test "a category with shares of its own doesn't follow the survey" {
  var case = example()
  case.records.categories["general"].old_rule = Rule {
    shares: Map.of_pairs([("G1", 62), ("G2", 58), ("1A", 80), ("2A", 80)]),
  }

  expect case.corrections().balances["Femi Cole"] == 990.84
}

test "a slip in a revised budget's year isn't ignored" {
  year = each(2052, 2027, 2022, 9999)
  expect refusal_of_both(example([revision(budgets: [empty_budget(year)])]))
    == "{revision_refused}: it adds a budget for {year}, which has no day inside the look-back limit"
}

test "a revision may replace any budget that's listed, reopened or not" {
  expect balance_of_ana(revision(budgets: [empty_budget(2025)])) == -636.40
  expect changes(example([revision(budgets: [empty_budget(2023)])])).is_empty()
}

test "an added year is judged by the revision's own look-back" {
  budgets = [empty_budget(2022)]
  expect balance_of_ana(revision(budgets: budgets, look_back_months: 43)) == -1851.92
  expect refusal_of_both(example([revision(budgets: budgets, look_back_months: 42)]))
    == "{revision_refused}: it adds a budget for 2022, which has no day inside the look-back limit"
}

test "a slip in a revised category's name isn't ignored" {
  name = each("Elevator", "elevater")
  expect balance_of_ana(revision(categories: no_exemption)) == -207.85
  expect refusal_of_both(example([revision(categories: [(name, Category {})])]))
    == "{revision_refused}: it adds category \"{name}\", which no cost of a reopened year names"
}

test "a revision may add a category that a cost of a reopened year names" {
  cost = each(
    Cost { category: "roof", amount: 1000 },
    Cost { category: "general", amount: 1000, billed_as: "roof" },
  )
  reopened = revision(categories: roof, budgets: [Budget { year: 2026, costs: [cost] }])
  expect balance_of_ana(reopened) == -1148.39

  closed = revision(categories: roof, budgets: [Budget { year: 2023, costs: [cost] }])
  expect refusal_of_both(example([closed]))
    == "{revision_refused}: it adds category \"roof\", which no cost of a reopened year names"
}

test "a cost of zero names its category, and a later revision may leave both unused" {
  longer = revision(
    categories: roof,
    budgets: [Budget { year: 2022, costs: [Cost { category: "roof", amount: 0 }] }],
    look_back_months: 43,
  )
  once = example([longer])
  twice = example([longer, revision(look_back_months: 24, date: "2026-08-15")])
  expect mid_august(once) succeeds and once.corrections().balances["Ana Ruiz"] == -1851.92
  expect mid_august(twice) succeeds and twice.corrections().balances["Ana Ruiz"] == -1473.81
}

test "the first records may hold an unused year or category, and a revision may replace it" {
  var case = example([revision(categories: roof, budgets: [empty_budget(2052)])])
  case.records.categories["roof"] = Category {}
  case.records.budgets.push(empty_budget(2052))
  expect changes(case).is_empty()
}
