// Each of these cases has two faults, and only the one that's checked first is named.
import ../condo { Budget, Cost, Money }
import ../src/helpers { flat, payment, returned_payment }
import ./linden_court { example, example_unit, mid_august, no_exemption, revision }

test "a return is held to what was paid, then to its date, and then to the cash" {
  unpaid = example([returned_payment("2026-08-11", "Eva Lind", 1)])
  expect mid_august(unpaid) fails :return_too_large("Eva Lind", _)

  spent = example([returned_payment("2026-08-11", "Dev Shah", 300)])
  expect mid_august(spent) fails :backdated_return("Dev Shah", _)
}

test "the schedule looks at a revision's date before its records" {
  case = example([revision(units: [example_unit("1A"), example_unit("1A")], date: "2026-08-11")])
  expect case.corrections() fails :refused_revision(_, :repeated_unit("1A"))
  expect mid_august(case) fails :refused_revision(_, :backdated_revision)
}

test "two spellings in one version come before a missing budget" {
  var case = example()
  case.records.look_back_months = 48
  case.records.units[2].deeds[0].owner = "ana ruiz"
  expect case.corrections() fails :similar_owners("Ana Ruiz", "ana ruiz")
  expect mid_august(case) fails :similar_owners("Ana Ruiz", "ana ruiz")
}

test "a missing budget comes before a spelling that differs from an earlier version's" {
  var respelled = example_unit("1A")
  respelled.deeds[0].owner = "dev shah"
  case = example([revision(units: [respelled], look_back_months: 48)])
  expect case.corrections() fails :refused_revision(_, :missing_year(2022))
  expect mid_august(case) fails :refused_revision(_, :missing_year(2022))
}

test "of a repeated unit and a look-alike, the one that's listed first is named" {
  var case = example()
  case.records.units += [flat("g1", "Gus Hale", 1, 1), flat("G2", "Gus Hale", 1, 1)]
  expect case.corrections() fails :similar_units("G1", "g1")

  case.records.units.swap(4, 5)
  expect case.corrections() fails :repeated_unit("G2")
}

test "so it is with a repeated year and a budget that's too large to add up" {
  largest = Cost { category: "general", amount: Money.units(Int.max_value()) }
  var case = example()
  case.records.budgets += [
    Budget { year: 2030, costs: [largest] },
    Budget { year: 2023, costs: [] },
  ]
  expect case.corrections() fails :too_much_money

  case.records.budgets.swap(4, 5)
  expect case.corrections() fails :repeated_year(2023)
}

test "every entry is judged before any installment is planned" {
  case = example([
    revision(categories: no_exemption, first_due: "9999-12-01"),
    payment("2026-08-14", "Nobody", 1),
  ])
  expect mid_august(case) fails :owes_nothing("Nobody")
}
