import ./helpers { sample_records }
import ./reassessment { reassess }

test "each owner's corrections are added up" {
  expect net(reassess(sample_records()))
    == Map.of_pairs([("Ann", -250), ("Di", -300), ("Bo", 350), ("Cy", 200)])
}

test "a debt on one unit is set against a credit on another" {
  var records = sample_records()
  records.units[0].deeds[0].owner = "Bo"
  expect net(reassess(records)) == Map.of_pairs([("Di", -300), ("Bo", 100), ("Cy", 200)])
}
