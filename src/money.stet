// Money is counted in whole cents, in one currency.

// A difference, which is positive if an owner owes it and negative if it's owed to them.
pub type Money = Decimal(2)

// A sum that's billed, paid or released.
pub type Amount = Money where it >= 0, "can't be negative"

// Whether `part` is less than a cent away from `weight / whole` of `total`.
pub spec fn is_in_proportion(part: Int, total: Int, weight: Int, whole: Int) -> Bool {
  -whole < part * whole - total * weight < whole
}

// The same, to within half a cent.
pub spec fn is_nearest_cent(part: Int, total: Int, weight: Int, whole: Int) -> Bool {
  -whole <= 2 * (part * whole - total * weight) <= whole
}
