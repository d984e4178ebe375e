import ./helpers { sample_records }
import ./revision { assess_first }

test "each owner's corrections are added up" {
  expect net(assess_first(sample_records()).assessments)
    == Map.of_pairs([("Ann", -250), ("Di", -300), ("Bo", 350), ("Cy", 200)])
}

test "a debt on one unit is set against a credit on another" {
  var records = sample_records()
  records.units[0].deeds[0].owner = "Bo"
  expect net(assess_first(records).assessments)
    == Map.of_pairs([("Di", -300), ("Bo", 100), ("Cy", 200)])
}

test "changes are listed by name, and a missing balance is zero" {
  before: Balances = Map.of_pairs([("Di", 1), ("ann", 2), ("Cy", 3), ("Ed", 0)])
  after: Balances = Map.of_pairs([("Cy", 3), ("Di", -1), ("Bo", 4), ("Flo", 0)])
  expect changes_between(before, after).map(one => "{one.owner} {one.before} {one.after}")
    == ["Bo 0.00 4.00", "Di 1.00 -1.00", "ann 2.00 0.00"]
}
