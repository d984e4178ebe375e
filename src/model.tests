// Compares the reassessment with a slow model that walks through each year a day at a time.
import time { Date }
import ./helpers { shared_out }
import ./money { Money }
import ./ownership { Deed }
import ./records { Budget, Category, Cost, Records, Unit }
import ./revision { assess_first }
import ./shares { Rule, Share }

type Person = ann | bo | cy
type Kind = general | elevator
type Area = Int where 1 <= it <= 200
type Wait = Int where 1 <= it <= 400
type Months = Int where 0 <= it <= 40

data Sale { days_later: Wait, buyer: Person, takes_over_past: Bool }

data Flat {
  initial: Char,  // of its name
  old_area: Area,
  area: Area,
  was_exempt: Bool,  // from the elevator
  is_exempt: Bool,
  first_owner: Person,
  sales: List<Sale>,
}

data Spending { cents: u32, kind: Kind, billed_as: Kind }

data World {
  flats: [Flat; 3],         // The last is never exempt, so that someone pays for the elevator.
  spending: [Spending; 3],  // for 2023, 2024 and 2025
  first_month: time.Month,
  days_into_2025: Wait,
  look_back_months: Months,
}

fn date(year: Int, month: Int) -> Date { Date.of(year, month, 1) else panic("a valid month") }

fn add_days(start: Date, days: Int) -> Date { start.plus_days(days) else panic("a nearby date") }

fn Flat.deeds(self) -> List<Deed> {
  var from = date(2023, 1)
  var deeds: List<Deed> = [Deed { owner: @first_owner.name, from }]
  for sale in @sales {
    from = add_days(from, sale.days_later)
    deeds.push(Deed { owner: sale.buyer.name, from, takes_over_past: sale.takes_over_past })
  }

  deeds
}

fn World.as_of(self) -> Date { add_days(date(2025, 1), @days_into_2025) }

fn World.names(self) -> List<Text> { List.filled_by(3, at => "{@flats[at].initial} unit {at}") }

fn World.records(self) -> Records {
  var units = List<Unit>(), old_rule = Rule {}, corrected_rule = Rule {}
  for at, flat in @flats {
    name = @names()[at]
    deeds = flat.deeds().reversed()
    units.push(Unit {
      name,
      old_share: Share(flat.old_area),
      corrected_share: Share(flat.area),
      deeds,
    })

    if flat.was_exempt and at < 2 { old_rule.exempt.add(name) }
    if flat.is_exempt and at < 2 { corrected_rule.exempt.add(name) }
  }

  // The look-back can reach these years too.
  var budgets = [2020, 2021, 2022, 2026].map(year => Budget { year, costs: [] })
  for at, spent in @spending {
    amount = Money.units(spent.cents)
    cost = Cost { category: spent.kind.name, amount, billed_as: spent.billed_as.name }
    budgets.push(Budget { year: 2023 + at, costs: [cost] })
  }

  Records {
    as_of: @as_of(),
    look_back_months: @look_back_months,
    year_starts_in_month: @first_month,
    units,
    categories: Map.of_pairs([
      ("general", Category {}),
      ("elevator", Category { old_rule, corrected_rule }),
    ]),
    budgets,
  }
}

// Starts with the owner on that day, and passes the day on whenever its holder sells to a buyer who
// takes over the past.
fn answerable(deeds: [Deed], day: Date) -> Text {
  held = deeds.count(deed => deed.from <= day) - 1
  var owner = copy deeds[held].owner
  for at in held + 1..deeds.size {
    if deeds[at].takes_over_past and deeds[at - 1].owner == owner { owner = deeds[at].owner }
  }

  owner
}

fn World.expected(self) -> List<Text> {
  as_of = @as_of()
  names = @names()
  limit = as_of.plus_months(-@look_back_months) else panic("a nearby date")
  var lines = List<Text>()
  for index, spent in @spending {
    year = date(2023 + index, @first_month).through(add_days(date(2024 + index, @first_month), -1))
    open_days = year.filter(day => limit <= day and day < as_of)
    if open_days.is_empty() { continue }

    cents = Int(spent.cents).mul_div(open_days.size, year.size, :half_even) else panic("it fits")
    var old_areas = List<Int>(), areas = List<Int>()
    for at, flat in @flats {
      old_areas.push(
        if spent.billed_as is :elevator and flat.was_exempt and at < 2 { 0 } else { flat.old_area }
      )
      areas.push(if spent.kind is :elevator and flat.is_exempt and at < 2 { 0 } else { flat.area })
    }

    for at, flat in @flats {
      deeds = flat.deeds().filter(deed => deed.from <= as_of)
      var days = Map<Text, Int>()
      for day in open_days { days.increment(answerable(deeds, day)) }

      difference = shared_out(cents, areas, names)[at] - shared_out(cents, old_areas, names)[at]
      parts = shared_out(difference, days.values())
      for place, owner in days.keys() {
        is_present = owner == deeds[deeds.size - 1].owner
        lines.push(
          "{2023 + index} {spent.kind.name} {names[at]} {owner} {is_present} {days[owner]} {parts[place]}"
        )
      }
    }
  }

  lines
}

test "each owner's portions match the model's" (world: World) {
  var lines = List<Text>()
  for assessment in assess_first(world.records()).assessments {
    for unit in assessment.units {
      place = "{assessment.pool.year} {assessment.pool.category} {unit.unit}"
      for part in unit.portions {
        lines.push("{place} {part.owner} {part.is_present_owner} {part.days} {part.amount.units}")
      }
    }
  }

  expect lines == world.expected()
}
