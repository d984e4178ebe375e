#!/bin/sh
# Adds the library to a new project, as its users do, and calls it from there.
set -eu

library="$(cd "$(dirname "$0")/.." && pwd)"
scratch="$(mktemp -d)"
trap 'rm -rf "$scratch"' EXIT

stet new "$scratch/caller" tool empty > /dev/null
cd "$scratch/caller"
stet add "$library" board/condo
cp "$library/examples/linden-court.json" src/case.json

cat > src/main.stet <<'STET'
import time { Date }
import board/condo { Case, Ledger, Posting, Refund, Revision, Run, Terms }

const source: [u8] = embed "case.json"

fn main() {
  today = Date { year: 2026, month: 8, day: 15 }
  case = Case.from_json(source)
  for credit in case.schedule(today).credits {
    Console.print("{credit.owner} {credit.forecast} {credit.unfunded}")
  }

  var ledger = Ledger.new(case.corrections().balances)
  for entry in case.journal { ledger.record(entry) }

  payment = Posting { date: today, owner: "Dev Shah", amount: 500 }
  ledger.record(:payment(payment))
  ledger.record(:payment(payment)) catch refusal { Console.print("{refusal}") }
  Console.print("cash {ledger.cash()}, Dev Shah owes {ledger.debts["Dev Shah"].outstanding()}")

  refunds: List<Refund> = [Refund { owner: "Chloe Park", amount: 120 }]
  ledger.record(:refund_run(Run { date: today, refunds }))
  Console.print("cash {ledger.cash()}, Chloe Park is owed {ledger.credits.waiting["Chloe Park"]}")

  installments = Terms { first_due: today, count: 2 }
  revision = Revision { date: today, installments, look_back_months: 0 }
  ledger.record(:revision(revision)) catch refusal { Console.print("{refusal}") }

  var revisable = Ledger.from_records(case.records)
  for entry in ledger.journal { revisable.record(entry) }
  revisable.record(:revision(revision))
  Console.print("Chloe Park owes {revisable.debts["Chloe Park"].outstanding()}")

  schedule = Case { ..case, journal: revisable.journal }.schedule(today)
  change = schedule.revisions[0].changes[0]
  Console.print("{change.owner} {change.before} {change.after}")

  ledger.record(:returned_payment(payment)) catch refusal { Console.print("{refusal}") }
  ledger.record(:returned_payment(Posting { ..payment, amount: 380 }))
  Console.print("cash {ledger.cash()}, Dev Shah owes {ledger.debts["Dev Shah"].outstanding()}")
}
STET

stet build --dev -o caller
./caller > out
diff - out <<'TEXT'
Ana Ruiz 945.68 0.00
Chloe Park 1023.98 0.00
the payment by Dev Shah on 2026-08-15 is more than is left to pay, which is 52.60
cash 500.00, Dev Shah owes 52.60
cash 380.00, Chloe Park is owed 903.98
the revision on 2026-08-15 is refused: there are only balances, and no records to revise
Chloe Park owes 691.87
Ana Ruiz -1473.81 0.00
the returned payment for Dev Shah on 2026-08-15 is more than the cash in hand, so 120.00 has to be released or collected above it to cover the refunds paid
cash 0.00, Dev Shah owes 432.60
TEXT
