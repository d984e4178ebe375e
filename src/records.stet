// What the board supplies about the past, and the costs in it that may be reopened.
import json { Json }
import time { Date }
import ./money { Amount }
import ./ownership { Deed, Name }
import ./period { Period }
import ./problem { Problem }
import ./shares { Rule, Share }

pub data Records {
  as_of: Date,  // the first day that's billed correctly
  look_back_months: Size,
  year_starts_in_month: time.Month = 1,
  units: List<Unit>,
  categories: Map<Text, Category>,
  budgets: List<Budget>,
}

pub data Unit { name: Name, old_share: Share, corrected_share: Share, deeds: List<Deed> }

// Without a corrected rule, the old one was right, exemptions included.
pub data Category { old_rule: Rule = Rule {}, corrected_rule: Rule? = none }

pub data Budget { year: time.Year, costs: List<Cost> }

// `billed_as` names the category that a cost was filed under by mistake.
pub data Cost { category: Name, amount: Amount, billed_as: Name? = none }

pub Records is Json

// A year's costs in one category that were billed in the same way.
pub data Pool {
  year: Int,
  category: Text,
  billed_as: Text,
  budgeted: Amount,
  period: Period,    // the days of the year that are inside the look-back limit
  reopened: Amount,  // the part of the budget that's for those days
}

pub fn Records.category(self, name: Str) -> read Category fails Problem {
  @categories.get(name) else fail :unknown_category(name)
}

// Refuses records that would charge something twice or that name what doesn't exist.
pub fn Records.check(self) fails Problem {
  var units = Set<Text>()
  for unit in @units {
    if units.has(unit.name) { fail :repeated_unit(unit.name) }
    units.add(unit.name)
  }

  for name, category in @categories {
    category.old_rule.check_units(name, units)
    if category.corrected_rule is some(rule) { rule.check_units(name, units) }
  }

  // No charge or balance can exceed the total of the budgets, so this check covers later sums too.
  var years = Set<Int>(), total: Amount = 0
  for budget in @budgets {
    if years.has(budget.year) { fail :repeated_year(budget.year) }
    years.add(budget.year)
    for cost in budget.costs {
      total = total.checked_add(cost.amount) else fail :too_much_money
    }
  }
}

// Returns the costs that have days inside the look-back limit, oldest year first.
pub fn Records.pools(self) -> List<Pool> fails Problem {
  look_back = Period.look_back(@as_of, @look_back_months) else return []

  var pools = List<Pool>()
  for budget in @budgets.sorted_by(budget => budget.year) {
    year = Period.budget_year(budget.year, @year_starts_in_month)
    period = year.overlap(look_back) else continue
    for (category, billed_as), budgeted in budget.merged_costs() {
      reopened = year.prorate(budgeted, period)
      pools.push(Pool { year: budget.year, category, billed_as, budgeted, period, reopened })
    }
  }

  pools
}

// Like costs are added up before they're divided, so that a unit gets at most one odd cent of them.
fn Budget.merged_costs(self) -> Map<(Text, Text), Amount> {
  var totals = Map<(Text, Text), Amount>()
  for cost in @costs {
    totals.get_or_insert((cost.category, cost.billed_as else cost.category), 0) += cost.amount
  }

  totals
}
