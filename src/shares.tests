fn building() -> List<UnitShare> {
  [
    UnitShare { unit: "G", share: 50 },
    UnitShare { unit: "1", share: 75.5 },
    UnitShare { unit: "2", share: 74.5 },
  ]
}

test "a cost is divided by the general shares" {
  expect Rule {}.divide("roof", 1000, building()) == [250, 377.5, 372.5]
}

test "the other units bear an exempt unit's part, odd cents included" {
  elevator = Rule { exempt: Set.of(["G"]) }
  expect elevator.divide("elevator", 1000, building()) == [0, 503.33, 496.67]
  expect elevator.divide("elevator", 0.01, building()) == [0, 0.01, 0]
}

test "a category's own shares replace the general ones, and an exemption overrides both" {
  by_floor = Rule { shares: Map.of_pairs([("G", 1), ("1", 1), ("2", 1)]) }
  expect by_floor.divide("stairs", 1, building()) == [0.33, 0.34, 0.33]
  expect Rule { ..by_floor, exempt: Set.of(["G"]) }.divide("stairs", 1, building()) == [0, 0.5, 0.5]
}

test "a category's own shares have to cover each unit that isn't exempt" {
  partial = Rule { shares: Map.of_pairs([("1", 1), ("2", 3)]) }
  expect partial.divide("stairs", 1, building()) fails :missing_share("stairs", "G")
  expect Rule { ..partial, exempt: Set.of(["G"]) }.divide("stairs", 1, building())
    == [0, 0.25, 0.75]
}

test "a cost that nobody would bear is refused" {
  expect Rule { exempt: Set.of(["G", "1", "2"]) }.divide("pool", 1, building()) fails :nobody_pays(
    "pool"
  )
  expect Rule {}.divide("pool", 1, []) fails :nobody_pays("pool")
}

test "a rule can't name a unit that doesn't exist" {
  units = Set<Text>.of(["G"])
  Rule { exempt: Set.of(["G"]) }.check_units("pool", units)
  expect Rule { exempt: Set.of(["g"]) }.check_units("pool", units) fails :unknown_unit("pool", "g")
  expect Rule { shares: Map.of_pairs([("9", 1)]) }.check_units("pool", units) fails :unknown_unit(
    "pool",
    "9",
  )
}

test "a tied cent goes by code point, and not by number, alphabet or UTF-16" {
  (first, second) =
    each(("10", "9"), ("Z", "a"), ("z", "é"), ("1", "1A"), ("\u{ff21}", "\u{20bb7}"))
  units = [UnitShare { unit: second, share: 1 }, UnitShare { unit: first, share: 1 }]
  expect Rule {}.divide("roof", 0.01, units) == [0, 0.01]
}
