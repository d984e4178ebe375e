fn Credits.paid(edit self, cash: Money) -> List<Text> {
  @refund(cash).map(refund => "{refund.owner} {refund.amount}")
}

test "short cash is shared in proportion, until everyone has been paid" {
  var credits = Credits.new(Map.of_pairs([("Ann", -100), ("Bo", 400), ("Cy", 0), ("Di", -300)]))
  expect credits.paid(0).is_empty()
  expect credits.paid(100) == ["Ann 25.00", "Di 75.00"]
  expect credits.paid(0.01) == ["Di 0.01"]
  expect credits.paid(1000) == ["Ann 75.00", "Di 224.99"]
  expect credits.paid(1000).is_empty()
}
