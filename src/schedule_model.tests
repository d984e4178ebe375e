// Compares the schedule with a slow model that keeps track of each cent of every catch-up.
import time { Date }
import ./balances { Balances }
import ./helpers { day, listed_run, payment, refund_run, release, shared_out, write_off }
import ./installments { Terms }
import ./journal { Entry }
import ./ledger { RefundRun }
import ./money { Money }
import ./schedule { Schedule }

type Cents = Int where 0 <= it <= 40
type Owed = Int where 1 <= it <= 100
type Days = Int where 0 <= it <= 31
type Months = Int where 1 <= it <= 5
type Debtor = bo | cy
type Creditor = Int where 0 <= it <= 2

type Step =
  | pays(Debtor, Cents)
  | forgiven(Debtor, Cents)
  | releases(Cents)
  | refunds
  | sends(List<(Creditor, Cents)>)
  | waits(Days)

// The debts needn't match the credits, so that money is as often short as it is left over.
data World {
  debts: [Owed; 2],
  credits: [Owed; 3],
  initials: [Char; 3],  // of the creditors' names
  count: Months,
  minimum: Cents,
}

type State = open | paid | written_off
data Cent { due: Date, state: State = :open }

data Model {
  today: Date,
  debts: List<List<Cent>>,
  creditors: List<Text>,
  waiting: List<Int>,
  cash: Int = 0,
  refunds: List<Text> = [],
}

// The 31st has the due dates fall at the ends of short months too.
fn World.terms(self) -> Terms {
  Terms { first_due: day("2026-01-31"), count: @count, minimum: Money.units(@minimum) }
}

fn World.creditors(self) -> List<Text> { List.filled_by(3, at => "{@initials[at]} creditor {at}") }

fn World.balances(self) -> Balances {
  var balances = Balances()
  for at, credit in @credits { balances[@creditors()[at]] = Money.units(-credit) }
  for debtor in Debtor.all { balances[debtor.name] = Money.units(@debts[Int(debtor)]) }
  balances
}

// Deals the cents out like cards, over as many months as the minimum allows.
fn World.dealt(self, owed: Int) -> List<Cent> {
  month_ends = ["2026-01-31", "2026-02-28", "2026-03-31", "2026-04-30", "2026-05-31"]
  var months: Int = @count
  while months > 1 and months * max(@minimum, 1) > owed { months -= 1 }
  List.filled_by(owed, at => Cent { due: day(month_ends[at % months]) }).sorted_by(cent => cent.due)
}

// Returns the step's journal entry, or none if it has none or asks for more cents than there are.
fn Model.apply(edit self, step: Step) -> Entry? {
  date = "{@today}"
  match step {
    :pays(debtor, cents) => {
      edit debt = @debts[Int(debtor)]
      if debt.count(cent => cent.state != :paid) < cents { return none }
      for _ in 0..cents {
        next = debt.find_where(cent => cent.state == :open)
          else debt.find_where(cent => cent.state == :written_off)
        debt[try next].state = :paid
      }

      @cash += cents
      payment(date, debtor.name, Money.units(cents))
    }
    :forgiven(debtor, cents) => {
      edit debt = @debts[Int(debtor)]
      if debt.count(cent => cent.state == :open) < cents { return none }
      for _ in 0..cents {
        debt[try debt.find_where(cent => cent.state == :open)].state = :written_off
      }

      write_off(date, debtor.name, Money.units(cents))
    }
    :releases(cents) => {
      @cash += cents
      release(date, Money.units(cents))
    }
    :refunds => {
      @refund()
      refund_run(date)
    }
    :sends(wanted) => {
      checks = @send(wanted)
      if checks.is_empty() { none } else { listed_run(date, checks) }
    }
    :waits(days) => {
      @today = @today.plus_days(days) else panic("a nearby date")
      none
    }
  }
}

// Writes each creditor one check, for as many of the cents as they're owed and there's cash for.
fn Model.send(edit self, wanted: [(Creditor, Cents)]) -> List<(Text, Money)> {
  var checks = Map<Text, Int>()
  for (at, cents) in wanted {
    for _ in 0..cents {
      if @cash == 0 or @waiting[at] == 0 { break }
      checks.increment(@creditors[at])
      @waiting[at] -= 1
      @cash -= 1
    }
  }

  for owner, cents in checks { @refunds.push("{@today} {owner} {cents}") }
  checks.map((owner, cents) => (owner, Money.units(cents)))
}

fn Model.refund(edit self) {
  if @waiting.sum() == 0 { return }
  for at, cents in shared_out(min(@cash, @waiting.sum()), @waiting, @creditors) {
    if cents > 0 { @refunds.push("{@today} {@creditors[at]} {cents}") }
    @waiting[at] -= cents
    @cash -= cents
  }
}

// Lives through each day to come, on which whatever is due is paid and then refunded.
fn Model.future(self) -> Model {
  var future = Model { ..self, refunds: [] }
  for date in @today.through(max(@today, day("2026-05-31"))) {
    future.today = date
    future.cash += @debts.sum(debt => debt.count(cent => cent.due == date and cent.state == :open))
    future.refund()
  }

  future
}

fn bills(debt: [Cent]) -> List<(Date, Int, Int)> {
  debt
    .group_by(cent => cent.due)
    .map((due, cents) => (due, Int(cents.size), Int(cents.count(cent => cent.state == :open))))
}

fn listed(runs: [RefundRun]) -> List<Text> {
  runs.flat_map(run => run.refunds.map(refund => "{run.date} {refund.owner} {refund.amount.units}"))
}

test "each installment and refund matches the model's" (world: World, steps: List<Step>) {
  var journal = List<Entry>()
  var model = Model {
    today: day("2026-01-30"),
    debts: world.debts.map(owed => world.dealt(owed)),
    creditors: world.creditors(),
    waiting: world.credits.map(owed => Int(owed)),
  }

  for step in steps {
    if model.apply(step) is some(entry) { journal.push(entry) }
  }

  schedule = Schedule.new(world.balances(), world.terms(), journal, model.today)
  for at, debt in model.debts {
    catch_up = schedule.catch_ups[at]
    expect catch_up.installments.map(bill => (bill.due, bill.amount.units, bill.outstanding.units))
      == bills(debt)
    expect catch_up.written_off.units == debt.count(cent => cent.state == :written_off)
    expect catch_up.overdue.units
      == debt.count(cent => cent.state == :open and cent.due < model.today)
  }

  future = model.future()
  expect listed(schedule.paid_runs) == model.refunds
  expect listed(schedule.forecast_runs) == future.refunds
  expect schedule.credits.map(credit => credit.unfunded.units) == future.waiting
  expect schedule.cash.units == model.cash and schedule.surplus.units == future.cash
}
