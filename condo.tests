// The other tests of whole cases are in tests/, by subject.
import ./src/helpers { day }
import ./tests/linden_court { example_json }

fn unfunded_refunds(source: [u8], today: Date) -> List<Text> {
  schedule = Case.from_json(source).schedule(today)
  schedule.credits.map(credit => "{credit.owner} {credit.unfunded}")
}

test "the example in README.md" {
  expect unfunded_refunds(example_json, Date { year: 2026, month: 8, day: 15 })
    == ["Ana Ruiz 0.00", "Chloe Park 0.00"]
  expect unfunded_refunds(example_json, day("2026-09-02"))
    == ["Ana Ruiz 454.41", "Chloe Park 492.04"]
}
