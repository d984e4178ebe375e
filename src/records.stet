// What the board supplies about the past, and the costs in it that may be reopened.
import json { Json }
import time { Date }
import ./money { Amount, is_nearest_cent }
import ./ownership { Deed, Name }
import ./period { Period }
import ./problem { Problem }
import ./shares { Rule, Share }

pub data Records {
  as_of: Date,  // the first day that's billed correctly
  look_back_months: Size,
  year_starts_in_month: time.Month = 1,
  units: List<Unit>,
  categories: Map<Text, Category>,
  budgets: List<Budget>,
}

pub data Unit { name: Name, old_share: Share, corrected_share: Share, deeds: List<Deed> }

// Without a corrected rule, the old one was right, exemptions included.
pub data Category { old_rule: Rule = Rule {}, corrected_rule: Rule? = none }

pub data Budget { year: time.Year, costs: List<Cost> }

// `billed_as` names the category that a cost was filed under by mistake.
pub data Cost { category: Name, amount: Amount, billed_as: Name? = none }

pub Records is Json

// A year's costs in one category that were billed in the same way.
pub data Pool {
  year: Int,
  category: Text,
  billed_as: Text,
  budgeted: Amount,
  period: Period,    // the days of the year that are inside the look-back limit
  reopened: Amount,  // the part of the budget that's for those days
}

internal fn Records.category(self, name: Str) -> read Category fails Problem {
  @categories.get(name) else fail :unknown_category(name)
}

// No two units have names that are the same without their spaces and the capitals A to Z.
pub spec fn Records.has_distinct_units(self) -> Bool {
  @units.all_distinct(unit => unit.name.replace(" ", "").lower_ascii())
}

// Refuses records that would charge something twice or that name what doesn't exist.
internal fn Records.check(self) fails Problem {
  claim if succeeds { @has_distinct_units() }

  var units = Set<Text>(), unit_spellings = Spellings()
  for at, unit in @units {
    invariant every done in @units[..at] {
      unit_spellings.has(done.name.replace(" ", "").lower_ascii())
    }

    invariant @units[..at].all_distinct(done => done.name.replace(" ", "").lower_ascii())

    if units.has(unit.name) { fail :repeated_unit(unit.name) }
    key = spelling_key(unit.name)
    if unit_spellings.get(key) is some(first) { fail :similar_units(first, unit.name) }
    units.add(unit.name)
    unit_spellings[key] = unit.name
  }

  var spellings = Spellings()
  @check_owners(edit spellings)

  for name, category in @categories {
    category.old_rule.check_units(name, units)
    if category.corrected_rule is some(rule) { rule.check_units(name, units) }
  }

  // No charge or balance can exceed the total of the budgets, so this check covers later sums too.
  var years = Set<Int>(), total: Amount = 0
  for budget in @budgets {
    if years.has(budget.year) { fail :repeated_year(budget.year) }
    years.add(budget.year)
    for cost in budget.costs {
      total = total.checked_add(cost.amount) else fail :too_much_money
    }
  }
}

// Each owner's or unit's name, by what's left of it without spaces or capitals.
pub type Spellings = Map<Text, Text>

fn spelling_key(name: Str) -> Text { name.replace(" ", "").lower_ascii() }

// Adds the owners' names. Refuses two spellings of one name, which would keep a person's debts and
// credits from being netted.
internal fn Records.check_owners(self, edit spellings: Spellings) fails Problem {
  for unit in @units {
    for deed in unit.deeds {
      first = spellings.get_or_insert(spelling_key(deed.owner), deed.owner)
      if first != deed.owner { fail :similar_owners(first, deed.owner) }
    }
  }
}

// The day number on which a budget year starts. One that's outside the calendar never does.
spec fn Records.year_start(self, year: Int) -> Int {
  if not 0 <= year <= 9999 { return Int.max_value() }
  Date { year, month: @year_starts_in_month, day: 1 }.day_number()
}

// The day numbers of a budget year that may be reopened run from this one up to `open_until`.
spec fn Records.open_from(self, year: Int) -> Int {
  limit = @as_of.plus_months(-@look_back_months) else return @year_start(year)
  max(@year_start(year), limit.day_number())
}

spec fn Records.open_until(self, year: Int) -> Int {
  min(@year_start(year + 1), @as_of.day_number())
}

// A pool is for just the days of its year that are inside the look-back limit, and reopens their
// part of the budget.
pub spec fn Records.limits(self, pool: Pool) -> Bool {
  pool.period.from.day_number() == @open_from(pool.year)
    and pool.period.until.day_number() == @open_until(pool.year)
    and is_nearest_cent(
      pool.reopened.units,
      pool.budgeted.units,
      pool.period.days(),
      @year_start(pool.year + 1) - @year_start(pool.year),
    )
}

spec fn cost_cents(costs: [Cost], category: Text, billed_as: Text) -> Int {
  costs.sum(
    cost => if cost.category == category and (cost.billed_as else cost.category) == billed_as {
      cost.amount.units
    } else {
      0
    }
  )
}

spec fn budgeted_cents(budgets: [Budget], year: Int, category: Text, billed_as: Text) -> Int {
  budgets.sum(budget => if budget.year == year {
    cost_cents(budget.costs, category, billed_as)
  } else {
    0
  })
}

spec fn pooled_cents(pools: [Pool], year: Int, category: Text, billed_as: Text) -> Int {
  pools.sum(
    pool => if pool.year == year and pool.category == category and pool.billed_as == billed_as {
      pool.budgeted.units
    } else {
      0
    }
  )
}

// If a year has a day inside the limit, each of its costs is pooled once, under the right names.
pub spec fn Records.is_pooled_in(self, pools: [Pool]) -> Bool {
  every year: Int, category: Text, billed_as: Text {
    if @open_from(year) < @open_until(year) {
      pooled_cents(pools, year, category, billed_as)
        == budgeted_cents(@budgets, year, category, billed_as)
    }
  }
}

// Each year that has a day inside the limit has a budget.
pub spec fn Records.has_every_budget(self) -> Bool {
  every year: Int {
    if @open_from(year) < @open_until(year) {
      any budget in @budgets { budget.year == year }
    }
  }
}

// Each year that the earlier records lack has a day inside the limit, and each category that they
// lack is named by a cost of such a year.
pub spec fn Records.adds_only_reopened(self, earlier: Records) -> Bool {
  (every budget in @budgets {
    @open_from(budget.year) < @open_until(budget.year)
      or any listed in earlier.budgets { listed.year == budget.year }
  })
    and every name, _ in @categories {
      earlier.categories.has(name) or any budget in @budgets {
        @open_from(budget.year) < @open_until(budget.year)
          and any cost in budget.costs { cost.category == name or cost.billed_as == name }
      }
    }
}

fn Records.budget_year_of(self, day: Date) -> Int {
  claim every year in 0..10_000 { (@year_start(year) <= day.day_number()) == (year <= result) }

  if day.month < @year_starts_in_month { day.year - 1 } else { day.year }
}

// Refuses the earliest year of the period that has no budget, since it would go uncorrected.
fn Records.check_budgeted(self, period: Period) fails Problem {
  claim if succeeds {
    every year in 0..10_000 {
      if @year_start(year) < period.until.day_number()
          and period.from.day_number() < @year_start(year + 1) {
        any budget in @budgets { budget.year == year }
      }
    }
  }

  for year in @budget_year_of(period.from)..=@budget_year_of(period.last_day()) {
    if not @budgets.any(budget => budget.year == year) { fail :missing_year(year) }
  }
}

fn Records.reopens_year(self, year: time.Year) -> Bool fails Problem {
  claim if succeeds { result == (@open_from(year) < @open_until(year)) }

  look_back = Period.look_back(@as_of, @look_back_months) else return false
  @budget_year_of(look_back.from) <= year <= @budget_year_of(look_back.last_day())
}

fn Records.reopens_category(self, name: Str) -> Bool fails Problem {
  @budgets.any(
    budget => @reopens_year(budget.year)
      and budget.costs.any(cost => cost.category == name or cost.billed_as == name)
  )
}

// Refuses a new year or category that would play no part. It's likely to be a slip for one that's
// listed, which would then go unrevised.
internal fn Records.check_additions(self, earlier: Records) fails Problem {
  claim if succeeds { @adds_only_reopened(earlier) }

  for budget in @budgets {
    is_new = not earlier.budgets.any(listed => listed.year == budget.year)
    if is_new and not @reopens_year(budget.year) { fail :unused_year(budget.year) }
  }

  for name, _ in @categories {
    is_new = not earlier.categories.has(name)
    if is_new and not @reopens_category(name) { fail :unused_category(name) }
  }
}

// Returns the costs that have days inside the look-back limit, oldest year first.
internal fn Records.pools(self) -> List<Pool> fails Problem {
  claim if succeeds {
    every pool in result { @limits(pool) }
  }

  claim if succeeds { @is_pooled_in(result) }
  claim if succeeds { @has_every_budget() }

  look_back = Period.look_back(@as_of, @look_back_months) else return []
  @check_budgeted(look_back)

  var pools = List<Pool>()
  budgets = @budgets.sorted_by(budget => budget.year)
  for at, budget in budgets {
    invariant every year: Int, category: Text, billed_as: Text {
      if @open_from(year) < @open_until(year) {
        pooled_cents(pools, year, category, billed_as)
          == budgeted_cents(budgets[..at], year, category, billed_as)
      }
    }

    whole_year = Period.budget_year(budget.year, @year_starts_in_month)
    period = whole_year.overlap(look_back) else continue
    pools.append(budget.pools(whole_year, period))
  }

  pools
}

fn Budget.pools(self, whole_year: Period, period: Period) -> List<Pool> {
  require period.days() <= whole_year.days()
  claim every pool in result {
    pool.year == @year
      and pool.period == period
      and is_nearest_cent(
        pool.reopened.units,
        pool.budgeted.units,
        period.days(),
        whole_year.days(),
      )
  }

  claim every year: Int, category: Text, billed_as: Text {
    pooled_cents(result, year, category, billed_as)
      == if year == @year { cost_cents(@costs, category, billed_as) } else { 0 }
  }

  var pools = List<Pool>()
  for (category, billed_as), budgeted in @merged_costs() {
    reopened = whole_year.prorate(budgeted, period)
    pools.push(Pool { year: @year, category, billed_as, budgeted, period, reopened })
  }

  pools
}

// Like costs are added up before they're divided, so that a unit gets at most one odd cent of them.
fn Budget.merged_costs(self) -> Map<(Text, Text), Amount> {
  claim every category: Text, billed_as: Text {
    (result.get((category, billed_as)) else 0).units == cost_cents(@costs, category, billed_as)
  }

  var totals = Map<(Text, Text), Amount>()
  for cost in @costs {
    totals.get_or_insert((cost.category, cost.billed_as else cost.category), 0) += cost.amount
  }

  totals
}
