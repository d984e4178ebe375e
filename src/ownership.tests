import ./helpers { day, span }

fn sale(owner: Name, from: Str) -> Deed { Deed { owner, from: day(from) } }

fn takeover(owner: Name, from: Str) -> Deed { Deed { ..sale(owner, from), takes_over_past: true } }

// Assigns a difference for 2023, as of the middle of 2026.
fn assigned(difference: Money, deeds: [Deed]) -> Text {
  title = Title.new("1A", deeds, day("2026-07-01"))
  title.assign(difference, span("2023-01-01", "2024-01-01"))
    .map(portion => {
      standing = if portion.is_present_owner { "present" } else { "former" }
      "{standing} {portion.owner} {portion.amount}"
    })
    .join(", ")
}

test "the day of a sale is the buyer's" {
  deeds = [sale("Bo", "2023-01-11"), sale("Ann", "2010-05-01")]
  expect assigned(365, deeds) == "former Ann 10.00, present Bo 355.00"
  expect assigned(-365, deeds) == "former Ann -10.00, present Bo -355.00"
}

test "a later buyer doesn't answer for an earlier year" {
  expect assigned(365, [sale("Ann", "2010-05-01"), sale("Bo", "2024-01-01")]) == "former Ann 365.00"
}

test "a deed takes over just what the seller answered for" {
  ann = sale("Ann", "2010-05-01")
  expect assigned(365, [ann, takeover("Bo", "2023-01-11"), takeover("Cy", "2025-01-01")])
    == "present Cy 365.00"
  expect assigned(365, [ann, takeover("Bo", "2023-01-11"), sale("Cy", "2025-01-01")])
    == "former Bo 365.00"
  expect assigned(365, [ann, sale("Bo", "2023-01-11"), takeover("Cy", "2025-01-01")])
    == "former Ann 10.00, present Cy 355.00"
}

test "an owner who buys a unit back has one portion" {
  deeds = [sale("Ann", "2010-05-01"), sale("Bo", "2023-01-11"), sale("Ann", "2023-01-21")]
  expect assigned(365, deeds) == "present Ann 355.00, former Bo 10.00"
}

test "a deed takes over the seller's earlier time in the unit too" {
  ann = sale("Ann", "2010-05-01")
  cy = takeover("Cy", "2025-01-01")
  expect assigned(365, [ann, sale("Bo", "2023-01-11"), sale("Ann", "2023-01-21"), cy])
    == "present Cy 355.00, former Bo 10.00"
  expect assigned(365, [ann, sale("Ann", "2023-01-11"), cy]) == "present Cy 365.00"

  // Ann had already passed her first days on to Bo.
  expect assigned(365, [ann, takeover("Bo", "2023-01-11"), sale("Ann", "2023-01-21"), cy])
    == "former Bo 20.00, present Cy 345.00"
}

test "a sale counts on the day that the correction takes effect, but not after it" {
  ann = sale("Ann", "2010-05-01")
  expect assigned(1, [ann, takeover("Bo", "2026-07-01")]) == "present Bo 1.00"
  expect assigned(1, [ann, takeover("Bo", "2026-07-02")]) == "present Ann 1.00"
}

test "a day with no owner, or with two deeds, is refused" {
  expect assigned(1, []) fails :no_owner("1A", _)
  expect assigned(1, [sale("Ann", "2023-01-02")]) fails :no_owner("1A", _)
  expect assigned(1, [sale("Ann", "2020-01-01"), sale("Bo", "2020-01-01")]) fails :two_deeds(
    "1A",
    _,
  )
}
