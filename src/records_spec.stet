// The terms in which the claims about the records are stated.
part of records

// No two units have names that are the same without their spaces and the capitals A to Z.
pub spec fn Records.has_distinct_units(self) -> Bool {
  @units.all_distinct(unit => unit.name.replace(" ", "").lower_ascii())
}

// The day number on which a budget year starts. One that's outside the calendar never does.
spec fn Records.year_start(self, year: Int) -> Int {
  if not 0 <= year <= 9999 { return Int.max_value() }
  Date { year, month: @year_starts_in_month, day: 1 }.day_number()
}

// The day numbers of a budget year that may be reopened run from this one up to `open_until`.
spec fn Records.open_from(self, year: Int) -> Int {
  limit = @as_of.plus_months(-@look_back_months) else return @year_start(year)
  max(@year_start(year), limit.day_number())
}

spec fn Records.open_until(self, year: Int) -> Int {
  min(@year_start(year + 1), @as_of.day_number())
}

// A pool is for just the days of its year that are inside the look-back limit, and reopens their
// part of the budget.
pub spec fn Records.limits(self, pool: Pool) -> Bool {
  pool.period.from.day_number() == @open_from(pool.year)
    and pool.period.until.day_number() == @open_until(pool.year)
    and is_nearest_cent(
      pool.reopened.units,
      pool.budgeted.units,
      pool.period.days(),
      @year_start(pool.year + 1) - @year_start(pool.year),
    )
}

spec fn cost_cents(costs: [Cost], category: Text, billed_as: Text) -> Int {
  costs.sum(
    cost => if cost.category == category and (cost.billed_as else cost.category) == billed_as {
      cost.amount.units
    } else {
      0
    }
  )
}

spec fn budgeted_cents(budgets: [Budget], year: Int, category: Text, billed_as: Text) -> Int {
  budgets.sum(budget => if budget.year == year {
    cost_cents(budget.costs, category, billed_as)
  } else {
    0
  })
}

spec fn pooled_cents(pools: [Pool], year: Int, category: Text, billed_as: Text) -> Int {
  pools.sum(
    pool => if pool.year == year and pool.category == category and pool.billed_as == billed_as {
      pool.budgeted.units
    } else {
      0
    }
  )
}

// If a year has a day inside the limit, each of its costs is pooled once, under the right names.
pub spec fn Records.is_pooled_in(self, pools: [Pool]) -> Bool {
  every year: Int, category: Text, billed_as: Text {
    if @open_from(year) < @open_until(year) {
      pooled_cents(pools, year, category, billed_as)
        == budgeted_cents(@budgets, year, category, billed_as)
    }
  }
}

// Each year that has a day inside the limit has a budget.
pub spec fn Records.has_every_budget(self) -> Bool {
  every year: Int {
    if @open_from(year) < @open_until(year) {
      any budget in @budgets { budget.year == year }
    }
  }
}

// Each year that the earlier records lack has a day inside the limit, and each category that they
// lack is named by a cost of such a year.
pub spec fn Records.adds_only_reopened(self, earlier: Records) -> Bool {
  (every budget in @budgets {
    @open_from(budget.year) < @open_until(budget.year)
      or any listed in earlier.budgets { listed.year == budget.year }
  })
    and every name, _ in @categories {
      earlier.categories.has(name) or any budget in @budgets {
        @open_from(budget.year) < @open_until(budget.year)
          and any cost in budget.costs { cost.category == name or cost.billed_as == name }
      }
    }
}
