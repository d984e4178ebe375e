// Owners' and units' names, and the look-alikes that are refused as slips.
import ../condo { Case, Name, Unit }
import ../src/helpers { flat }
import ./linden_court {
  catch_up_of, example, mid_august, refusal_of_both, revised_schedule, revision, revision_refused,
  schedule_refusal, surveyed,
}

fn example_with_owner_of_1a(owner: Name) -> Case {
  var case = Case { ..example(), journal: [] }
  case.records.units[2].deeds[0].owner = owner
  case
}

test "a stray space or capital doesn't make one person two" {
  name = each("Ana Ruiz ", "ana ruiz", "AnaRuiz")
  expect schedule_refusal(example_with_owner_of_1a(name))
    == "the deeds name \"Ana Ruiz\" and \"{name}\", which differ only in spaces or capitals"
}

test "an owner whose name is the same on both deeds gets just the difference" {
  schedule = mid_august(example_with_owner_of_1a("Ana Ruiz"))
  expect schedule.credits[0].owner == "Ana Ruiz" and schedule.credits[0].owed == 621.21
  expect not schedule.catch_ups.any(one => one.owner == "Ana Ruiz")
}

test "a slip in a revised unit's name doesn't add a unit" {
  name = each("1a", "1A ", "1 A")
  expect refusal_of_both(example([revision(units: [Unit { ..surveyed("1A", 70), name }])]))
    == "{revision_refused}: units \"1A\" and \"{name}\" differ only in spaces or capitals"
}

test "nor can the first records spell a unit in two ways" {
  var case = example()
  case.records.units.push(flat("g1", "Gus Hale", 0, 40))
  expect refusal_of_both(case) == `units "G1" and "g1" differ only in spaces or capitals`
}

test "any other new name adds a unit" {
  case = example([revision(units: [flat("3A", "Gus Hale", 0, 40)])])
  balances = case.corrections().balances
  expect balances["Gus Hale"] == 4167.85 and balances["Dev Shah"] == -514.35
  expect catch_up_of(revised_schedule(case), "Gus Hale").owed == 4167.85
}
