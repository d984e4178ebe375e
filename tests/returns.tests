// Payments that the bank takes back.
import ../condo { Amount, Entry, Name }
import ../src/helpers { payment, returned_payment }
import ./linden_court {
  catch_up_of, credit_of, dues_of, outstanding_of, revision, september, surveyed,
}

fn paid(owner: Name, amount: Amount) -> Entry { payment("2026-09-01", owner, amount) }

fn returned(owner: Name, amount: Amount) -> Entry { returned_payment("2026-09-04", owner, amount) }

test "a payment below a return is judged by what the return left, whatever its date" {
  again = payment("2026-09-02", "Dev Shah", 552.60)
  schedule = september([paid("Dev Shah", 552.60), returned("Dev Shah", 552.60), again])
  expect catch_up_of(schedule, "Dev Shah").paid == 852.60

  above = [paid("Dev Shah", 552.60), again, returned("Dev Shah", 552.60)]
  expect september(above) fails :overpaid("Dev Shah", _, 0)
}

test "a return cuts the installments that a revision added, and the next one adds to the rest" {
  entries: List<Entry> = [
    revision(units: [surveyed("2A", 85)]),
    paid("Dev Shah", 810.64),
    revision(units: [surveyed("1A", 70)], date: "2026-09-02"),
    returned("Dev Shah", 500),
  ]
  cut = september(entries)
  dev = catch_up_of(cut, "Dev Shah")
  expect dev.owed == 610.64 and dev.paid == 610.64 and credit_of(cut, "Dev Shah").owed == 355.66
  expect dues_of(cut, "Dev Shah") == ["2026-08-01 284.20", "2026-09-01 284.20", "2026-10-01 42.24"]

  undone = september(entries + [revision(units: [surveyed("1A", 80)], date: "2026-09-05")])
  expect not undone.credits.any(one => one.owner == "Dev Shah")
  expect dues_of(undone, "Dev Shah")
    == ["2026-08-01 284.20", "2026-09-01 284.20", "2026-10-01 292.24", "2026-11-01 250.00"]
  expect outstanding_of(undone, "Dev Shah") == [0, 0, 250, 250]
}
