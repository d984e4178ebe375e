// Compares the schedule with a slow model that keeps track of each cent of every catch-up.
import time { Date }
import ./balances { Balances }
import ./helpers {
  day, flat, listed_run, one_cost_records, payment, refund_rows, refund_run, release,
  returned_payment, shared_out, write_off,
}
import ./installments { Terms }
import ./journal { Entry }
import ./ledger { Ledger }
import ./money { Money }
import ./names { Name }
import ./problem { Problem }
import ./records { Unit }
import ./revision { Revision }
import ./schedule { Schedule, draw_up }
import ./shares { Share }

type Cents = Int where 0 <= it <= 40
type Owed = Int where 1 <= it <= 100
type Days = Int where 0 <= it <= 31
type Months = Int where 1 <= it <= 5

// One of the owners who have a catch-up, or of those who have a credit, counting round.
type Pick = Int where 0 <= it <= 5

type Step =
  | pays(Pick, Cents)
  | bounces(Pick, Cents)
  | forgiven(Pick, Cents)
  | releases(Cents)
  | refunds
  | sends(List<(Pick, Cents)>)
  | waits(Days)

// The debts needn't match the credits, so that money is as often short as it is left over.
data World {
  debts: [Owed; 2],
  credits: [Owed; 3],
  initials: [Char; 3],  // of the creditors' names
  count: Months,
  minimum: Cents,
}

type State = open | paid | written_off
data Cent { due: Date, state: State = :open }

data Account { owner: Name, debt: List<Cent> = [], refunded: Int = 0, waiting: Int = 0 }

data Model {
  today: Date = day("2026-01-30"),
  balances: Map<Text, Int> = Map(),
  accounts: List<Account> = [],
  cash: Int = 0,
  refunds: List<Text> = [],
  changes: List<(Date, List<Text>)> = [],
}

// The 31st has the due dates fall at the ends of short months too.
const month_ends: List<Date> =
  ["2026-01-31", "2026-02-28", "2026-03-31", "2026-04-30", "2026-05-31"].map(day)

fn first_terms(count: Months, minimum: Cents) -> Terms {
  Terms { first_due: month_ends[0], count, minimum: Money.units(minimum) }
}

fn World.balances(self) -> Map<Text, Int> {
  var balances = Map<Text, Int>()
  for at, credit in @credits { balances["{@initials[at]} creditor {at}"] = -credit }
  for at, debt in @debts { balances["debtor {at}"] = debt }
  balances
}

// Deals the cents out like cards, over as many of the dates as the minimum allows.
fn dealt(owed: Int, dates: [Date], minimum: Int) -> List<Cent> {
  var months: Int = dates.size
  while months > 1 and months * max(minimum, 1) > owed { months -= 1 }
  List.filled_by(owed, at => Cent { due: dates[at % months] })
}

fn Account.cents_that_are(self, state: State) -> Int { @debt.count(cent => cent.state == state) }

// Opens the account or settles it afresh. Any more cents that it needs are due on these dates.
fn Account.settle(edit self, balance: Int, dates: [Date], minimum: Int) {
  paid = @cents_that_are(:paid)
  written_off = @cents_that_are(:written_off)
  still_owes = balance - paid + @refunded
  @waiting = max(-still_owes, 0)

  catch_up = paid + max(still_owes, 0)
  while @debt.size > catch_up { _ = @debt.pop() }
  @debt += dealt(catch_up - @debt.size, dates, minimum)
  @debt.sort_by(cent => cent.due)
  for at in 0..@debt.size {
    @debt[at].state = if at < paid {
      :paid
    } else if at < paid + written_off {
      :written_off
    } else {
      :open
    }
  }
}

fn Model.settle(edit self, balances: Map<Text, Int>, dates: [Date], minimum: Int) {
  for owner, _ in balances {
    if not @accounts.any(account => account.owner == owner) { @accounts.push(Account { owner }) }
  }

  @accounts.sort_by(account => (balances.position(account.owner) else 99, account.owner[..]))
  for edit account in @accounts {
    account.settle(balances.get(account.owner) else 0, dates, minimum)
  }

  @balances = balances
}

fn Model.pick(self, pick: Pick, has_row: fn(Account) -> Bool) -> Int? {
  places = List.filled_by(@accounts.size, at => Int(at)).filter(at => has_row(@accounts[at]))
  if places.is_empty() { none } else { places[pick % places.size] }
}

fn has_catch_up(account: Account) -> Bool { not account.debt.is_empty() }

fn has_credit(account: Account) -> Bool { account.refunded + account.waiting > 0 }

// Returns the step's journal entry, or none if it has none or asks for more cents than there are.
fn Model.apply(edit self, step: Step) -> Entry? {
  date = "{@today}"
  match step {
    :pays(debtor, cents) => {
      at = try @pick(debtor, has_catch_up)
      edit debt = @accounts[at].debt
      if debt.count(cent => cent.state != :paid) < cents { return none }
      for _ in 0..cents {
        next = debt.find_where(cent => cent.state == :open)
          else debt.find_where(cent => cent.state == :written_off)
        debt[try next].state = :paid
      }

      @cash += cents
      payment(date, @accounts[at].owner, Money.units(cents))
    }
    :bounces(payer, wanted) => {
      at = try @pick(payer, account => account.cents_that_are(:paid) > 0)
      edit account = @accounts[at]
      cents = min(wanted, min(account.cents_that_are(:paid), @cash))
      if cents == 0 { return none }
      for _ in 0..cents {
        account.debt[try account.debt.find_last_where(cent => cent.state == :paid)].state = :open
      }

      // Nothing is spread again, so there are no dates to give.
      account.settle(@balances.get(account.owner) else 0, [], 0)
      @cash -= cents
      returned_payment(date, account.owner, Money.units(cents))
    }
    :forgiven(debtor, cents) => {
      at = try @pick(debtor, has_catch_up)
      edit debt = @accounts[at].debt
      if debt.count(cent => cent.state == :open) < cents { return none }
      for _ in 0..cents {
        debt[try debt.find_where(cent => cent.state == :open)].state = :written_off
      }

      write_off(date, @accounts[at].owner, Money.units(cents))
    }
    :releases(cents) => {
      @cash += cents
      release(date, Money.units(cents))
    }
    :refunds => {
      @refund()
      refund_run(date)
    }
    :sends(wanted) => {
      checks = @send(wanted)
      if checks.is_empty() { none } else { listed_run(date, checks) }
    }
    :waits(days) => {
      @today = @today.plus_days(days) else panic("a nearby date")
      none
    }
  }
}

fn Model.pay_back(edit self, at: Int, cents: Int) {
  @accounts[at].waiting -= cents
  @accounts[at].refunded += cents
  @cash -= cents
}

// Writes each creditor one check, for as many of the cents as they're owed and there's cash for.
fn Model.send(edit self, wanted: [(Pick, Cents)]) -> List<(Text, Money)> {
  var checks = Map<Text, Int>()
  for (creditor, cents) in wanted {
    at = @pick(creditor, has_credit) else break
    for _ in 0..cents {
      if @cash == 0 or @accounts[at].waiting == 0 { break }
      checks.increment(@accounts[at].owner)
      @pay_back(at, 1)
    }
  }

  for owner, cents in checks { @refunds.push("{@today} {owner} {Money.units(cents)}") }
  checks.map((owner, cents) => (owner, Money.units(cents)))
}

fn Model.refund(edit self) {
  waiting = @accounts.map(account => account.waiting)
  if @cash == 0 or waiting.sum() == 0 { return }
  names = @accounts.map(account => account.owner)
  for at, cents in shared_out(min(@cash, waiting.sum()), waiting, names) {
    if cents > 0 { @refunds.push("{@today} {names[at]} {Money.units(cents)}") }
    @pay_back(at, cents)
  }
}

// Lives through each day to come, on which whatever is due is paid and then refunded.
fn Model.future(self) -> Model {
  dues = @accounts
    .flat_map(account => account.debt)
    .filter(cent => cent.state == :open)
    .map(cent => cent.due)
  var future = Model { ..self, refunds: [] }
  for date in @today.through(max(@today, dues.max() else @today)) {
    future.today = date
    future.cash += dues.count(due => due == date)
    future.refund()
  }

  future
}

fn bills(debt: [Cent]) -> List<(Date, Int, Int)> {
  debt
    .group_by(cent => cent.due)
    .map((due, cents) => (due, Int(cents.size), Int(cents.count(cent => cent.state == :open))))
}

fn Model.expect_to_match(self, schedule: Schedule) {
  debtors = @accounts.filter(has_catch_up)
  expect schedule.catch_ups.map(one => (one.owner, one.owed.units, one.paid.units))
    == debtors.map(one => (one.owner, Int(one.debt.size), one.cents_that_are(:paid)))
  for at, account in debtors {
    catch_up = schedule.catch_ups[at]
    expect catch_up.installments.map(bill => (bill.due, bill.amount.units, bill.outstanding.units))
      == bills(account.debt)
    expect catch_up.written_off.units == account.cents_that_are(:written_off)
    expect catch_up.overdue.units
      == account.debt.count(cent => cent.state == :open and cent.due < @today)
  }

  future = @future()
  expect refund_rows(schedule.paid_runs) == @refunds
  expect refund_rows(schedule.forecast_runs) == future.refunds
  expect schedule.credits.map(one => (one.owner, one.owed.units, one.refunded.units))
    == @accounts.filter(has_credit)
      .map(one => (one.owner, one.refunded + one.waiting, one.refunded))
  expect schedule.credits.map(credit => credit.unfunded.units)
    == future.accounts.filter(has_credit).map(account => account.waiting)
  expect schedule.cash.units == @cash and schedule.surplus.units == future.cash
  expect @changes == schedule.revisions.map(
    revision => (
      revision.date,
      revision.changes.map(one => "{one.owner} {one.before.units} {one.after.units}"),
    )
  )
}

// Each owner can pay all of their cents that aren't paid, and is told how many if they pay more.
fn Model.expect_payment_limits(self, take ledger: Ledger, journal: [Entry], excess: Owed) {
  for entry in journal { ledger.record(entry) }
  for account in @accounts.filter(has_catch_up) {
    most = Money.units(account.debt.count(cent => cent.state != :paid))
    too_large = payment("{@today}", account.owner, most + Money.units(excess))
    expect ledger.record(too_large) fails Problem(problem) and "{problem}".ends_with(" {most}")
    ledger.record(payment("{@today}", account.owner, most))
  }
}

test "each installment and refund matches the model's" (world: World, steps: List<Step>) {
  var model = Model {}
  model.settle(world.balances(), month_ends[..world.count], world.minimum)
  journal = steps.filter_map(step => model.apply(step))

  var balances = Balances()
  for owner, cents in world.balances() { balances[owner] = Money.units(cents) }
  terms = first_terms(world.count, world.minimum)
  model.expect_to_match(Schedule.new(balances, terms, journal, model.today))
}

type Person = flo | ed | di | cy | bo | ann
type Place = Int where 0 <= it <= 3

// Each of four flats was billed a dollar, and should have been billed a cent for each share.
data Flat { owner: Person, share: Int = 100 }

type Finding = survey(from: Place, to: Place, shares: Owed) | deed(Place, Person)

data Appeal {
  findings: List<Finding>,
  is_due_at_month_end: Bool,  // so that new installments fall on the days of the old ones
  notice: Days,
  count: Months,
  minimum: Cents,
}

fn revised(take flats: List<Flat>, findings: [Finding]) -> List<Flat> {
  for finding in findings {
    match finding {
      :survey(from, to, shares) => {
        moved = min(shares, flats[from].share)
        flats[from].share -= moved
        flats[to].share += moved
      }
      :deed(place, owner) => flats[place].owner = owner
    }
  }

  flats
}

fn units_of(flats: [Flat]) -> List<Unit> {
  List.filled_by(4, at => flat("{at}", flats[at].owner.name, 100, Share(flats[at].share)))
}

fn balances_of(flats: [Flat]) -> Map<Text, Int> {
  var balances = Map<Text, Int>()
  for one in flats { balances.get_or_insert(one.owner.name, 0) += one.share - 100 }
  balances
}

// Returns the journal's entry, which gives just the flats that changed.
fn Model.revise(edit self, appeal: Appeal, edit flats: List<Flat>) -> Entry {
  earlier_units = units_of(flats)
  flats = revised(flats, appeal.findings)
  balances = balances_of(flats)
  changes = Person.all.map(person => person.name).sorted().filter_map(owner => {
    (before, after) = (@balances.get(owner) else 0, balances.get(owner) else 0)
    if before == after { none } else { "{owner} {before} {after}" }
  })

  @changes.push((@today, changes))

  month_end = month_ends.first_where(date => appeal.is_due_at_month_end and date >= @today)
  first_due = month_end else @today.plus_days(appeal.notice) else panic("a nearby date")
  dates = List.filled_by(appeal.count, at => first_due.plus_months(at) else panic("a nearby date"))
  @settle(balances, dates, appeal.minimum)
  :revision(Revision {
    date: @today,
    installments: Terms { first_due, count: appeal.count, minimum: Money.units(appeal.minimum) },
    units: units_of(flats).filter(unit => not earlier_units.has(unit)),
  })
}

test "so does each one before and after any revisions" (
  first_findings: [Finding; 4],
  count: Months,
  minimum: Cents,
  rounds: [([Step; 6], Appeal); 4],
  last_steps: List<Step>,
  excess: Owed,
) {
  var flats = revised(List.filled_by(4, at => Flat { owner: Person.all[at] }), first_findings)
  opening = Ledger.from_records(one_cost_records(units_of(flats), 4))
  terms = first_terms(count, minimum)

  var model = Model {}, journal = List<Entry>()
  model.settle(balances_of(flats), month_ends[..count], minimum)
  for (steps, appeal) in rounds {
    journal += steps.filter_map(step => model.apply(step))
    journal.push(model.revise(appeal, edit flats))
    model.expect_to_match(draw_up(opening, terms, journal, model.today))
    model.expect_payment_limits(opening, journal, excess)
  }

  journal += last_steps.filter_map(step => model.apply(step))
  model.expect_to_match(draw_up(opening, terms, journal, model.today))
  model.expect_payment_limits(opening, journal, excess)
}
