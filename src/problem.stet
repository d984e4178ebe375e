// The reasons for which the library refuses what the board supplies.
import time { Date }
import ./money { Money }

pub type Problem =
  | unknown_unit(category: Text, unit: Text)
  | missing_share(category: Text, unit: Text)
  | nobody_pays(category: Text)
  | beyond_calendar
  | no_owner(unit: Text, on: Date)
  | two_deeds(unit: Text, on: Date)
  | similar_owners(first: Text, second: Text)
  | unknown_category(name: Text)
  | repeated_unit(name: Text)
  | similar_units(first: Text, second: Text)
  | repeated_year(year: Int)
  | missing_year(year: Int)
  | too_much_money
  | owes_nothing(owner: Text)
  | overpaid(owner: Text, on: Date, most: Money)
  | write_off_too_large(owner: Text, on: Date)
  | backdated_run(on: Date)
  | empty_run(on: Date)
  | repeated_refund(owner: Text, on: Date)
  | refund_not_positive(owner: Text, on: Date)
  | refund_too_large(owner: Text, on: Date)
  | run_beyond_cash(on: Date)
  | due_before_as_of(first_due: Date, as_of: Date)
  | future_entry(dated: Date, on: Date)
  | refused_revision(on: Date, reason: Problem)
  | no_records
  | backdated_revision
  | due_before_revision(first_due: Date)
  | unused_year(year: Int)
  | unused_category(name: Text)
  | empty_return(owner: Text, on: Date)
  | return_too_large(owner: Text, on: Date)
  | backdated_return(owner: Text, on: Date)
  | return_beyond_cash(owner: Text, on: Date, shortfall: Money)

Problem is Shown {
  fn text(self) -> Text {
    match self {
      :unknown_unit(category, unit) => "category {category} names {unit}, which isn't a unit"
      :missing_share(category, unit) =>
        "category {category} has shares of its own, but none for unit {unit}"
      :nobody_pays(category) => "no unit has a share in category {category}"
      :beyond_calendar =>
        "a budget year, the look-back or an installment is outside the years 0 to 9999"
      :no_owner(unit, on) => "unit {unit} has no owner on {on}"
      :two_deeds(unit, on) => "unit {unit} has two deeds from {on}"
      :similar_owners(first, second) =>
        "the deeds name \"{first}\" and \"{second}\", which differ only in spaces or capitals"
      :unknown_category(name) => "a budget names {name}, which isn't a category"
      :repeated_unit(name) => "unit {name} is listed twice"
      :similar_units(first, second) =>
        "units \"{first}\" and \"{second}\" differ only in spaces or capitals"
      :repeated_year(year) => "there are two budgets for {year}"
      :missing_year(year) =>
        "there's no budget for {year}, which has days inside the look-back limit"
      :too_much_money => "the amounts are too large to add up"
      :owes_nothing(owner) => "the journal names {owner}, who has no catch-up to pay"
      :overpaid(owner, on, most) =>
        "the payment by {owner} on {on} is more than is left to pay, which is {most}"
      :write_off_too_large(owner, on) =>
        "the write-off for {owner} on {on} is more than is outstanding"
      :backdated_run(on) => "the refund run on {on} is dated before an entry above it"
      :empty_run(on) => "the refund run on {on} has an empty list of refunds"
      :repeated_refund(owner, on) => "the refund run on {on} names {owner} twice"
      :refund_not_positive(owner, on) =>
        "the refund run on {on} gives {owner} an amount that isn't above zero"
      :refund_too_large(owner, on) =>
        "the refund run on {on} gives {owner} more than they're still owed"
      :run_beyond_cash(on) => "the refund run on {on} adds up to more than the cash in hand"
      :due_before_as_of(first_due, as_of) => "first_due, {first_due}, is before as_of, {as_of}"
      :future_entry(dated, on) =>
        "the schedule is for {on}, but the journal has an entry for {dated}"
      :refused_revision(on, reason) => "the revision on {on} is refused: {reason}"
      :no_records => "there are only balances, and no records to revise"
      :backdated_revision => "it's dated before an entry above it"
      :due_before_revision(first_due) => "it's dated after its own first_due, {first_due}"
      :unused_year(year) =>
        "it adds a budget for {year}, which has no day inside the look-back limit"
      :unused_category(name) =>
        "it adds category \"{name}\", which no cost of a reopened year names"
      :empty_return(owner, on) => "the returned payment for {owner} on {on} has an amount of zero"
      :return_too_large(owner, on) =>
        "the returned payment for {owner} on {on} is more than they've paid, less earlier returns"
      :backdated_return(owner, on) =>
        "the returned payment for {owner} on {on} is dated before an entry above it"
      :return_beyond_cash(owner, on, shortfall) =>
        "the returned payment for {owner} on {on} is more than the cash in hand, "
          + "so {shortfall} has to be released or collected above it to cover the refunds paid"
    }
  }
}
