// Money is counted in whole cents, in one currency.

// A difference, which is positive if an owner owes it and negative if it's owed to them.
pub type Money = Decimal(2)

// A sum that's billed, paid or released.
pub type Amount = Money where it >= 0, "can't be negative"

// Whether `part` is less than a cent away from `weight / whole` of `total`.
pub spec fn is_in_proportion(part: Int, total: Int, weight: Int, whole: Int) -> Bool {
  -whole < part * whole - total * weight < whole
}

// The same, to within half a cent.
pub spec fn is_nearest_cent(part: Int, total: Int, weight: Int, whole: Int) -> Bool {
  -whole <= 2 * (part * whole - total * weight) <= whole
}

// Returns a part of the amount for each weight, or none if a weight is negative or none is
// positive. Odd cents go to the largest remainders, and on a tie to the name that sorts first by
// code point, so nobody's part depends on where they're listed.
pub fn apportion(amount: Money, weights: [Int], names: [Str]) -> List<Money>? {
  require names.size == weights.size
  spec whole = weights.sum()
  claim (result is not none) == (weights.all(weight => weight >= 0) and whole > 0)
  claim if result is some(parts) {
    parts.size == weights.size and parts.sum(part => part.units) == amount.units
  }

  claim if result is some(parts) {
    every at, weight in weights {
      is_in_proportion(parts[at].units, amount.units, weight, whole)
    }
  }

  order = List.filled_by(names.size, at => Int(at)).sorted_by(at => names[at])
  sorted_parts = try amount.split_by_weights(order.map(at => weights[at]))

  var parts = List.filled(names.size, Money(0))
  for rank, at in order {
    invariant parts.sum(part => part.units) == sorted_parts[..rank].sum(part => part.units)
    invariant every done in 0..rank { parts[order[done]] == sorted_parts[done] }
    invariant every later in rank..order.size { parts[order[later]] == 0 }

    parts[at] = sorted_parts[rank]
  }

  parts
}
