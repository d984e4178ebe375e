const example: [u8] = embed "../examples/linden-court.json"

fn unfunded_refunds(source: [u8], today: Date) -> List<Text> {
  schedule = Case.from_json(source).schedule(today)
  schedule.credits.map(credit => "{credit.owner} {credit.unfunded}")
}

test "the example in README.md" {
  expect unfunded_refunds(example, Date { year: 2026, month: 8, day: 15 })
    == ["Ana Ruiz 68.09", "Chloe Park 73.72"]
}

test "a write-off doesn't change the corrections" {
  case = Case.from_json(example)
  expect case.corrections() == Case { ..case, journal: [] }.corrections()
}
