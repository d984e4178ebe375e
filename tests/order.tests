// The order of the rows, and that no amount depends on the order of the units.
import ../condo { Amount, Case, Deed, Money, Revision, Share, Terms, Unit }
import ../src/helpers {
  bare_revision, day, flat, one_cost_records, payment, refund_rows, refund_run, release,
}
import ./linden_court { example, mid_august, with_entries }

// There are few shares and cents to draw from, so that remainders are often equal.
type Rooms = Int where 1 <= it <= 3
type Cents = Int where 0 <= it <= 200
type Owner = ann | bo | cy | di | ed

data Listing { owner: Owner, old_rooms: Rooms, rooms: Rooms, place: u8 }

// Reopens one cost of 2025, and pays out one release.
fn small_case(units: List<Unit>, cost: Amount, released: Amount) -> Case {
  Case {
    records: one_cost_records(units, cost),
    installments: Terms { first_due: day("2026-09-01"), count: 3 },
    journal: [release("2026-01-02", released), refund_run("2026-01-03")],
  }
}

// What each owner is told, without the order of the rows.
fn statements(case: Case) -> List<Text> {
  schedule = mid_august(case)
  lines = schedule.catch_ups.map(one => "{one}")
    + schedule.credits.map(one => "{one}")
    + refund_rows(schedule.paid_runs + schedule.forecast_runs)
  lines.sorted()
}

test "owners go by the first reopened year with a cost that they answer for, and then by unit" {
  var case = example()
  case.records.units[0].deeds.push(Deed { owner: "Gus Hale", from: day("2026-01-01") })
  expect case.corrections().balances.keys()
    == ["Ana Ruiz", "Chloe Park", "Dev Shah", "Eva Lind", "Femi Cole", "Gus Hale"]

  schedule = mid_august(case)
  owed: List<Text> = ["Ana Ruiz", "Chloe Park", "Gus Hale"]
  expect schedule.credits.map(one => one.owner) == owed
  expect schedule.paid_runs[0].refunds.map(refund => refund.owner) == owed

  // With no costs in 2024, all but Gus first appear in 2025, and 2A's seller is before its buyer.
  case.records.budgets[1].costs = []
  case.records.units.reverse()
  expect case.corrections().balances.keys()
    == ["Eva Lind", "Femi Cole", "Dev Shah", "Chloe Park", "Ana Ruiz", "Gus Hale"]
}

test "reversing the units changes the order of the rows, but not what anyone owes" {
  var case = example()
  case.records.units.reverse()
  case.journal.push(payment("2026-08-14", "Femi Cole", 991.65))
  expect mid_august(case).catch_ups.map(one => "{one.owner} {one.owed}")
    == ["Eva Lind 725.41", "Dev Shah 852.60", "Femi Cole 1491.65"]
}

test "a run's odd cent goes to the owner whose name sorts first" {
  units: List<Unit> = [flat("A", "Zoe", 1, 0), flat("B", "Bob", 1, 0), flat("C", "Cy", 1, 1)]
  expect refund_rows(mid_august(small_case(units, 300, 0.01)).paid_runs) == ["2026-01-03 Bob 0.01"]
  expect refund_rows(mid_august(small_case(units, 300, 0.03)).paid_runs)
    == ["2026-01-03 Zoe 0.01", "2026-01-03 Bob 0.02"]
}

test "nothing that an owner pays or is refunded depends on the order of the units" (
  listings: [Listing; 5],
  cost: Cents,
  released: Cents,
) {
  var units = List<(u8, Unit)>()
  for at, one in listings {
    units.push((one.place, flat("{at}", one.owner.name, Share(one.old_rooms), Share(one.rooms))))
  }

  case = small_case(units.map(pair => pair.1), Money.units(cost), Money.units(released))
  var reordered = copy case
  reordered.records.units = units.reversed().sorted_by(pair => pair.0).map(pair => pair.1)
  expect statements(reordered) == statements(case)
}

test "nor does it depend on the order of a revision's units" (
  versions: [[Listing; 4]; 2],
  cost: Cents,
  released: Cents,
) {
  var cases = List<Case>()
  for is_shuffled in [false, true] {
    // The revision replaces two of the units, and adds two.
    units = List.filled_by(2, number => {
      var placed = List.filled_by(4, at => (2 * number + at, versions[number][at]))
      if is_shuffled { placed = placed.reversed().sorted_by(pair => pair.1.place) }
      placed.map(
        ((at, one)) => flat("{at}", one.owner.name, Share(one.old_rooms), Share(one.rooms))
      )
    })

    revision = Revision { ..bare_revision("2026-02-01"), units: units[1] }
    case = small_case(units[0], Money.units(cost), Money.units(released))
    cases.push(with_entries(case, [
      :revision(revision),
      release("2026-02-02", 0.07),
      refund_run("2026-02-02"),
    ]))
  }

  expect statements(cases[0]) == statements(cases[1])
}
