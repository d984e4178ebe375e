// What the board supplies about the past, and the costs in it that may be reopened.
part records_spec

import json { Json }
import time { Date }
import ./money { Amount, is_nearest_cent }
import ./names { Name, Spellings, add_spelling }
import ./ownership { Deed }
import ./period { Period }
import ./problem { Problem }
import ./shares { Rule, Share }

pub data Records {
  as_of: Date,  // the first day that's billed correctly
  look_back_months: Size,
  year_starts_in_month: time.Month = 1,
  units: List<Unit>,
  categories: Map<Text, Category>,
  budgets: List<Budget>,
}

pub data Unit { name: Name, old_share: Share, corrected_share: Share, deeds: List<Deed> }

// Without a corrected rule, the old one was right, exemptions included.
pub data Category { old_rule: Rule = Rule {}, corrected_rule: Rule? = none }

pub data Budget { year: time.Year, costs: List<Cost> }

// `billed_as` names the category that a cost was filed under by mistake.
pub data Cost { category: Name, amount: Amount, billed_as: Name? = none }

pub Records is Json

// A year's costs in one category that were billed in the same way.
pub data Pool {
  year: Int,
  category: Text,
  billed_as: Text,
  budgeted: Amount,
  period: Period,    // the days of the year that are inside the look-back limit
  reopened: Amount,  // the part of the budget that's for those days
}

internal fn Records.category(self, name: Str) -> read Category fails Problem {
  @categories.get(name) else fail :unknown_category(name)
}

// Refuses records that would charge something twice or that name what doesn't exist. Returns the
// owners' names, which have to agree with those of the other versions too.
internal fn Records.check(self) -> Spellings fails Problem {
  claim if succeeds { @has_distinct_units() }

  units = @check_units()
  owners = @check_owners()
  @check_rules(units)
  @check_budgets()
  owners
}

// Returns the units' names.
fn Records.check_units(self) -> Set<Text> fails Problem {
  claim if succeeds { @has_distinct_units() }

  var units = Set<Text>(), spellings = Spellings()
  for at, unit in @units {
    invariant every done in @units[..at] { spellings.has(done.name.replace(" ", "").lower_ascii()) }
    invariant @units[..at].all_distinct(done => done.name.replace(" ", "").lower_ascii())
    invariant every _, name in spellings { units.has(name) }

    add_unit(edit units, unit.name)
    if add_spelling(edit spellings, unit.name) is some(first) {
      fail :similar_units(first, unit.name)
    }
  }

  units
}

// Returns the owners' names.
fn Records.check_owners(self) -> Spellings fails Problem {
  var owners = Spellings()
  for unit in @units {
    for deed in unit.deeds { add_owner(edit owners, deed.owner) }
  }

  owners
}

fn Records.check_rules(self, units: Set<Text>) fails Problem {
  for name, category in @categories {
    category.old_rule.check_units(name, units)
    if category.corrected_rule is some(rule) { rule.check_units(name, units) }
  }
}

// No charge or balance can exceed the total of the budgets, so this check covers later sums too.
fn Records.check_budgets(self) fails Problem {
  var years = Set<Int>(), total: Amount = 0
  for budget in @budgets {
    add_year(edit years, budget.year)
    for cost in budget.costs {
      total = total.checked_add(cost.amount) else fail :too_much_money
    }
  }
}

// These three add to what has been seen so far, or refuse. A revision is checked with them too.
pub fn add_unit(edit units: Set<Text>, name: Str) fails Problem {
  if not units.add(name) { fail :repeated_unit(name) }
}

pub fn add_year(edit years: Set<Int>, year: Int) fails Problem {
  if not years.add(year) { fail :repeated_year(year) }
}

// Two spellings of one name would keep a person's debts and credits from being netted.
pub fn add_owner(edit owners: Spellings, name: Str) fails Problem {
  if add_spelling(edit owners, name) is some(first) { fail :similar_owners(first, name) }
}

// The days inside the look-back limit, and the budget years that they fall in.
data Reopened { days: Period, first_year: Int, last_year: Int }

fn Reopened.has_year(self, year: Int) -> Bool { @first_year <= year <= @last_year }

// Returns none if the limit is 0 months.
fn Records.reopened(self) -> Reopened? fails Problem {
  claim if succeeds and result is some(reopened) {
    reopened.days.from == @as_of.plus_months(-@look_back_months) and reopened.days.until == @as_of
  }

  claim if succeeds {
    every year in 0..10_000 {
      (result is some(reopened) and reopened.has_year(year))
        == (@open_from(year) < @open_until(year))
    }
  }

  days = try Period.look_back(@as_of, @look_back_months)
  Reopened {
    days,
    first_year: @budget_year_of(days.from),
    last_year: @budget_year_of(days.last_day()),
  }
}

fn Records.budget_year_of(self, day: Date) -> Int {
  claim every year in 0..10_000 { (@year_start(year) <= day.day_number()) == (year <= result) }

  if day.month < @year_starts_in_month { day.year - 1 } else { day.year }
}

// Refuses the earliest reopened year that has no budget, since it would go uncorrected.
fn Records.check_budgeted(self, reopened: Reopened) fails Problem {
  claim if succeeds {
    every year: Int {
      if reopened.has_year(year) {
        any budget in @budgets { budget.year == year }
      }
    }
  }

  for year in reopened.first_year..=reopened.last_year {
    if not @budgets.any(budget => budget.year == year) { fail :missing_year(year) }
  }
}

fn Records.reopens_year(self, year: time.Year) -> Bool fails Problem {
  claim if succeeds { result == (@open_from(year) < @open_until(year)) }

  @reopened() is some(reopened) and reopened.has_year(year)
}

fn Records.reopens_category(self, name: Str) -> Bool fails Problem {
  @budgets.any(
    budget => @reopens_year(budget.year)
      and budget.costs.any(cost => cost.category == name or cost.billed_as == name)
  )
}

// Refuses a new year or category that would play no part. It's likely to be a slip for one that's
// listed, which would then go unrevised.
internal fn Records.check_additions(self, earlier: Records) fails Problem {
  claim if succeeds { @adds_only_reopened(earlier) }

  for budget in @budgets {
    is_new = not earlier.budgets.any(listed => listed.year == budget.year)
    if is_new and not @reopens_year(budget.year) { fail :unused_year(budget.year) }
  }

  for name, _ in @categories {
    is_new = not earlier.categories.has(name)
    if is_new and not @reopens_category(name) { fail :unused_category(name) }
  }
}

// Returns the costs that have days inside the look-back limit, oldest year first.
internal fn Records.pools(self) -> List<Pool> fails Problem {
  claim if succeeds {
    every pool in result { @limits(pool) }
  }

  claim if succeeds { @is_pooled_in(result) }
  claim if succeeds { @has_every_budget() }

  reopened = @reopened() else return []
  @check_budgeted(reopened)

  var pools = List<Pool>()
  budgets = @budgets.sorted_by(budget => budget.year)
  for at, budget in budgets {
    invariant every year: Int, category: Text, billed_as: Text {
      if @open_from(year) < @open_until(year) {
        pooled_cents(pools, year, category, billed_as)
          == budgeted_cents(budgets[..at], year, category, billed_as)
      }
    }

    // This refuses a year that runs off the calendar, whether or not it's reopened.
    whole_year = Period.budget_year(budget.year, @year_starts_in_month)
    if not reopened.has_year(budget.year) { continue }

    // So the panic below can't happen.
    prove reopened.days.days_within(whole_year.from, whole_year.until) > 0
    period = whole_year.overlap(reopened.days) else panic("a reopened year has a reopened day")
    pools.append(budget.pools(whole_year, period))
  }

  pools
}

fn Budget.pools(self, whole_year: Period, period: Period) -> List<Pool> {
  require period.days() <= whole_year.days()
  claim every pool in result {
    pool.year == @year
      and pool.period == period
      and is_nearest_cent(
        pool.reopened.units,
        pool.budgeted.units,
        period.days(),
        whole_year.days(),
      )
  }

  claim every year: Int, category: Text, billed_as: Text {
    pooled_cents(result, year, category, billed_as)
      == if year == @year { cost_cents(@costs, category, billed_as) } else { 0 }
  }

  var pools = List<Pool>()
  for (category, billed_as), budgeted in @merged_costs() {
    reopened = whole_year.prorate(budgeted, period)
    pools.push(Pool { year: @year, category, billed_as, budgeted, period, reopened })
  }

  pools
}

// Like costs are added up before they're divided, so that a unit gets at most one odd cent of them.
fn Budget.merged_costs(self) -> Map<(Text, Text), Amount> {
  claim every category: Text, billed_as: Text {
    (result.get((category, billed_as)) else 0).units == cost_cents(@costs, category, billed_as)
  }

  var totals = Map<(Text, Text), Amount>()
  for cost in @costs {
    totals.get_or_insert((cost.category, cost.billed_as else cost.category), 0) += cost.amount
  }

  totals
}
