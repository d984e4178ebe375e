# Condominium Shares Corrected

A condominium may find that it has billed its owners wrongly for years, because units were mismeasured
or an exempt unit paid for the elevator. This library divides each past cost again, and gives each
difference to a present or a former owner. Those who paid too little catch up in monthly installments,
and those who paid too much are refunded as that money comes in. A small command drives it.

## Running it
In [the example](examples/linden-court.json), a survey has changed the areas of two units, and the
ground floor shouldn't have paid for the elevator. Build the command, and ask for the corrections:

    stet build src/condo/main.stet -o tmp/condo
    tmp/condo corrections examples/linden-court.json

[The answer](examples/corrections.txt) has a table for each cost, and ends with each owner's balance.
Eva sold 2A to Femi during 2025, so they share its difference by the days that each owned it.

    2025 elevator: 2500.00 of 2500.00, for 2025-01-01 to 2025-12-31
    Unit  Owner              Unit billed  Corrected  Days  Difference
    G1    Ana Ruiz                553.57       0.00   365     -553.57
    G2    Chloe Park              517.86       0.00   365     -517.86
    1A    Dev Shah                714.29    1167.88   365      453.59
    2A    Eva Lind (former)       714.28    1332.12    73      123.57
    2A    Femi Cole                                   292      494.27

    Balances, before any write-off
    Owner       Catch-up   Refund
    Ana Ruiz        0.00  1473.81
    Chloe Park      0.00  1595.85
    Dev Shah      852.60     0.00
    Eva Lind      725.41     0.00
    Femi Cole    1491.65     0.00

The schedule shows where everyone stands on a given day:

    tmp/condo schedule examples/linden-court.json --on 2026-08-15

These are three of [its tables](examples/schedule.txt). Two payments and 300.00 of reserve money paid
for the refunds of August 10. The installments to come will pay for the rest, so nothing is unfunded.

    Catch-ups
    Owner         Owed    Paid  Written off  Overdue
    Dev Shah    852.60  300.00         0.00     0.00
    Eva Lind    725.41    0.00       200.00    41.81
    Femi Cole  1491.65  500.00         0.00     0.00

    Refunds
    Owner          Owed  Refunded  Forecast  Unfunded
    Ana Ruiz    1473.81    528.13    945.68      0.00
    Chloe Park  1595.85    571.87   1023.98      0.00

    Refunds paid
    Date        Owner       Amount
    2026-08-10  Ana Ruiz    528.13
    2026-08-10  Chloe Park  571.87

Add `--json` for JSON. The exit code is 1 if the case is refused, 2 for a wrong command line or a file
that can't be read, and 3 if output was lost.

## Writing your own case
Start from a copy of the example. Amounts have up to two decimal places. Shares have up to six, and can
be areas or percentages, since only their ratios count.

| Field | What it holds |
|-|-|
| `records.as_of` | This is the first day that's billed correctly. |
| `records.look_back_months` | Charges are reopened this far back from that day. |
| `records.year_starts_in_month` | This is optional. With 7, the budget for 2024 runs from July 2024 to June 2025. |
| `records.units` | Each has a `name`, an `old_share`, a `corrected_share` and `deeds`. A deed has an `owner` and a `from` date. With `takes_over_past`, the buyer takes on the seller's debts and credits for that unit. |
| `records.categories` | Each goes by name, and may have an `old_rule` and a `corrected_rule`. A rule may list `exempt` units, and may give `shares` by unit in place of the general ones. Without a corrected rule, the old one stands. With one, nothing of the old one is kept, so repeat any exemptions and shares that still apply. |
| `records.budgets` | Each has a `year` and `costs`. A cost has a `category`, an `amount`, and `billed_as` if it was filed under another category. List every year that has a reopened day, if only with no costs. |
| `installments` | The terms give a `first_due` date no earlier than `as_of`, a `count` of monthly installments, and an optional `minimum` for each. |
| `journal` | This lists what has happened since. Without it, the schedule is the plan. |

## What the treasurer does each month
Add each new entry at the end of the journal.

1. Record each payment. A `write_off` by the board is written in the same way, and so is a `release`
   of reserve money, which has no `owner`.

       {"type": "payment", "date": "2026-09-01", "owner": "Dev Shah", "amount": 268.40}

2. Add a refund run, which shares out the cash in hand in proportion to what owners are still owed.

       {"type": "refund_run", "date": "2026-09-05"}

3. Print the schedule for that day, and write the checks that "Refunds paid" shows for the run.
4. Once they go out, copy them into that entry. A run with no list is worked out afresh every time, so
   an edit above it would change it. With a list, it pays exactly that, even out of proportion.

       {"type": "refund_run", "date": "2026-09-05", "refunds": [
         {"owner": "Ana Ruiz", "amount": 128.87}, {"owner": "Chloe Park", "amount": 139.53}]}

### If an owner pays too much
A payment of more than is left is refused, since it may be a slip, and the refusal gives the most that
they could pay. If they really sent more, record that much, and send the rest back outside the journal.
If it's 0.00, or they have no catch-up at all, send it all back.

### If a payment bounces
Leave the payment in the journal, and add its return, which may cover part of a payment or several:

    {"type": "returned_payment", "date": "2026-09-08", "owner": "Dev Shah", "amount": 268.40}

The owner has then paid that much less, and can pay it again. There's no fee, and the installments keep
their days. A write-off that the payment had reached doesn't come back, but the board can enter it again.

A return of more than the cash in hand is refused, since that money has gone out in refunds, as Dev's
has after the run of September 5. The refusal gives the shortfall.

- If the owner has already made the check good, let the first payment stand for both. Record neither the return nor the new check.
- Otherwise cover the shortfall with a `release` or other payments. Add the return below them, and date it no earlier than that money, even if the bank took it sooner.
- Never move the return above a run that has been paid. That may be accepted, but a run with no list would no longer match its checks.

### If the records prove wrong
Once money has moved, don't edit the records. An edit has the whole journal judged again, and the
schedule is refused if anyone turns out to have paid or been refunded too much. Add a revision instead:

    {"type": "revision", "date": "2026-09-10",
     "installments": {"first_due": "2026-10-01", "count": 2, "minimum": 50.00},
     "units": [{"name": "1A", "old_share": 80.0, "corrected_share": 70,
                "deeds": [{"owner": "Dev Shah", "from": "2019-02-01"}]}]}

It may give `units`, `categories`, `budgets` and `look_back_months`. Each unit, category or budget
replaces the whole one with that name or year, or is added at the end, so repeat the deeds, rules and
costs that still apply. The rest carries over, and the corrections use the records as last revised.

Earlier entries and paid refunds stand. Each owner now owes their revised balance, less what they've
paid, plus what they've been refunded, or is owed it if it's negative. A smaller catch-up comes off the
latest installments, and only an increase is spread on the revision's terms. The schedule's "Revisions"
table shows each balance that changed, positive if the owner owes it.

## Limits
- **A slip in a name can make one owner or unit two.** Two owners' names, or two units', are refused if they differ only in spaces or in the capitals A to Z, even if one is in an earlier version of the records. Otherwise names are compared exactly. An accent, an É for an é, a hyphen, a tab or a no-break space makes another owner, and a revision with "1-A" for "1A" adds a unit and changes every balance. Look through the corrections for an owner or a unit that shouldn't be there.
- **An entry that's typed twice counts twice, if it fits.** A payment or a return that's repeated by mistake changes what its owner is shown as having paid.
- **An entry that's dated last year by mistake can be accepted.** Its date isn't held to `as_of`, since a board may release money early.
- **A revision can replace the wrong year or category.** Adding one that nothing uses, such as 2052 or "Elevator", is refused, but any that's already listed can be replaced.
- **`as_of` can't be revised,** so bills since then stay uncorrected.
- **A sale after `as_of` is ignored,** even with `takes_over_past`. The seller is still billed or refunded, and is shown as the present owner.

[NOTES.md](NOTES.md) has the finer rules, such as who gets an odd cent and what else is refused.

## Calling it from Stet
Run `stet add DIR board/condo` in your project, where DIR is this folder. condo.stet has all that the
library offers. It reads no files and no clock.

```stet
import time { Date }
import board/condo { Case }

fn unfunded_refunds(source: [u8], today: Date) -> List<Text> {
  schedule = Case.from_json(source).schedule(today)
  schedule.credits.map(credit => "{credit.owner} {credit.unfunded}")
}
```

`Case.corrections()` gives the differences, and a `Ledger` takes a journal one entry at a time. Open
it with `Ledger.from_records(case.records)`, since one that's made from just balances refuses a
`Revision`, as `Schedule.new` does.

## What's proved
These hold of what `Case.corrections` and `Case.schedule` return, for every case that they accept, with
the records as last revised. "Within a cent" means less than a cent away from the exact fraction.

**The corrections**
- Corrections across all owners sum to zero cents in every category and year, before any write-off. Each owner's balance is the sum of their own corrections.
- Every year with a day inside the look-back limit has a budget. Each of its costs is reopened once, in proportion to those days, to the nearest cent.
- Each unit's old and corrected charges are within a cent of its shares, and each set adds up to the reopened cost.
- An exempt unit's corrected charge is zero. Its owners are credited all that it was billed, and none of them is charged.
- A unit's whole difference goes to those who owned it on the reopened days, or who had taken those days over, each within a cent of their part.
- No two units have names that differ only in spaces or capitals, and each year or category that a revision adds is used by the records as it leaves them.

**The catch-ups and refunds**
- An owner's catch-up less their credit is exactly their balance, and nobody is both asked to pay and waiting for a refund.
- Installments add up to their catch-up, and none is due before `as_of`. With no revision, they're due month by month, there are no more than `count`, and only a lone one is below the `minimum`.
- An owner is shown as having paid their payments less those returned, which is never below zero. What's neither paid nor written off is outstanding on their latest installments, and is overdue if its day has passed.
- No more is shown as written off than the owner's write-offs, or than what's unpaid. With no revision and no return of theirs, it's exactly the smaller of the two.
- There's no day by which the refunds paid exceed the payments and releases, less the returns, that the journal shows up to that day.
- Refunds are paid only on the days of the journal's runs, and each list is shown just as it was written. A run with no list pays out all the cash that anyone is waiting for, in proportion, to within a cent.
- Paid refunds don't change when entries are added to the end of the journal, revisions included.
- By each day to come, the forecast has refunded just the cash in hand and the installments due by then, until nobody is owed more. It doesn't count on overdue ones.
- No owner's refunds, paid and forecast together, exceed their credit. The credits, the cash in hand and the surplus agree with the runs and the journal.
- Adding a returned payment changes nobody's balance, and no neighbor's catch-up or credit, though their refunds may come later or be left unfunded.

**Single steps**
- `Ledger.record` changes nothing when it refuses an entry. Revisions aside, it refuses just a payment or a write-off that doesn't fit its owner's catch-up, a backdated run, a faulty list or return, and income that's too large to add up. The figure for an overpayment is just the most that it would accept.
- It refuses a revision that's backdated or dated after its `first_due`, or whose `first_due` is before `as_of`.
- In the ledger, a write-off stands up to what's unpaid, and only another write-off adds to it. A return changes no write-off, and adds to no catch-up.
- The step that resizes a catch-up takes a decrease off the latest installments, and spreads just an increase on the terms that it's given.

The claims are in condo.stet and src/, and rely on the standard library's claims about dates, sorting
and splitting an amount. They don't rule out a panic, since overflow and indexes are checked at run time.

## What's only tested
- Tests check which records, revisions and terms are accepted, and so that a sound case gets an answer at all. That includes owners' look-alike names, the words of each refusal, and which of two faults is named.
- They check how a revision is applied to the records, that it resizes installments on its own terms, and which installments a return cuts. They also check the balances that "Revisions" shows, and the exact write-off that's shown after a revision or a return.
- They check who gets an odd cent, that no amount depends on the order of the units, that like costs are added up before they're divided, and that a catch-up has as many equal installments as the terms allow.
- They check how the case file is read, what's printed and in what order, the exit codes, that another project can call the library, and that `Schedule.new` schedules or refuses any balances.
- A building of 1,000 units, with 20 categories over 10 years, gives the right totals. Timed by hand, it takes under a second, and each revision adds about a tenth of a second.

Besides examples, the tests compare the corrections with a model that walks through each day, and the
schedule with one that follows each cent, on generated buildings, journals and revisions.
