import ./helpers { sample_records }
import ./records { Budget, Category, Cost }
import ./revision { assess_first }
import ./shares { Rule }

fn corrections(records: Records) -> List<Text> {
  assess_first(records).assessments.map(assessment => {
    portions =
      assessment.units.flat_map(unit => unit.portions.map(part => "{part.owner} {part.amount}"))
    "{assessment.pool.year} {assessment.pool.category}: {portions.join(", ")}"
  })
}

fn with_one_cost(cost: Cost) -> Records {
  budgets: List<Budget> = [Budget { year: 2024, costs: [cost] }, Budget { year: 2025, costs: [] }]
  Records { ..sample_records(), budgets }
}

test "a mismeasured unit and a missed exemption are corrected" {
  expect corrections(sample_records()) == [
    "2024 general: Ann -100.00, Di -200.00, Bo 300.00",
    "2025 general: Ann -50.00, Di -100.00, Bo 30.00, Cy 120.00",
    "2025 elevator: Ann -100.00, Di 0.00, Bo 20.00, Cy 80.00",
  ]
}

test "a cost that was filed under the wrong category is moved" {
  var records = with_one_cost(Cost { category: "elevator", amount: 400, billed_as: "general" })
  records.categories["elevator"] = Category { old_rule: Rule { exempt: Set.of(["G"]) } }
  expect corrections(records) == ["2024 elevator: Ann -100.00, Di 0.00, Bo 100.00"]
}

test "an exemption that was wrongly granted is withdrawn" {
  var records = with_one_cost(Cost { category: "elevator", amount: 300 })
  records.categories["elevator"] = Category {
    old_rule: Rule { exempt: Set.of(["G"]) },
    corrected_rule: Rule {},
  }

  expect corrections(records) == ["2024 elevator: Ann 60.00, Di -80.00, Bo 20.00"]
}

test "nothing is corrected if the shares were right, on whatever scale" (cents: u32) {
  var records = with_one_cost(Cost { category: "general", amount: Money.units(cents) })
  for edit unit in records.units { unit.corrected_share = unit.old_share * 7 }
  expect corrections(records) == ["2024 general: Ann 0.00, Di 0.00, Bo 0.00"]
}

test "the largest budget that can be added up doesn't overflow" {
  var records = with_one_cost(Cost { category: "elevator", amount: Money.units(Int.max_value()) })
  for edit unit in records.units { unit.corrected_share = 9_000_000_000_000 }
  expect assess_first(records).assessments[0].units.map(unit => unit.corrected.units)
    == [0, 1 << 62, (1 << 62) - 1]
}

test "a cost in an unknown category is refused" {
  cost = each(
    Cost { category: "lift", amount: 1 },
    Cost { category: "general", amount: 1, billed_as: "lift" },
  )
  expect assess_first(with_one_cost(cost)) fails :unknown_category("lift")
}
