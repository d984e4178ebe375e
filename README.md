# Condominium Shares Corrected

A library that reassesses past condominium charges after unit areas or cost categories prove wrong.
It divides each past cost again, assigns each difference to a present or a former owner, and draws up
catch-up installments and refunds that are paced by what the association collects. A small command
drives it.

## Running it

    stet build src/condo/main.stet -o tmp/condo
    tmp/condo corrections examples/linden-court.json
    tmp/condo schedule examples/linden-court.json --on 2026-08-15

These print [examples/corrections.txt](examples/corrections.txt) and
[examples/schedule.txt](examples/schedule.txt). Add `--json` for JSON. The exit code is 1 if the case
is refused, 2 for a wrong command line or a file that can't be read, and 3 if output was lost.

To use the library in a Stet project, run `stet add DIR board/condo` there, where DIR is this folder.
condo.stet has all that it offers. It reads no files and no clock.

```stet
import time { Date }
import board/condo { Case }

fn unfunded_refunds(source: [u8], today: Date) -> List<Text> {
  schedule = Case.from_json(source).schedule(today)
  schedule.credits.map(credit => "{credit.owner} {credit.unfunded}")
}
```

`Case.corrections()` gives the differences, and a `Ledger` takes a journal one entry at a time. Open
it with `Ledger.from_records(case.records)`, since one that's made from just balances refuses a
`Revision`, as `Schedule.new` does.

## The case file
[examples/linden-court.json](examples/linden-court.json) is one to start from. Amounts have up to two
decimal places. Shares have up to six, and can be areas or percentages, since only their ratios count.

| Field | What it holds |
|-|-|
| `records.as_of` | The first day that's billed correctly. |
| `records.look_back_months` | How far before that day charges may be reopened. |
| `records.year_starts_in_month` | Optional. With 7, the budget for 2024 runs from July 2024 to June 2025. |
| `records.units` | Each has a `name`, an `old_share`, a `corrected_share` and `deeds`. A deed has an `owner` and a `from` date. With `takes_over_past`, the buyer takes on the seller's debts and credits for that unit. A deed dated after `as_of` is ignored, except that its owner's name is checked, as below. |
| `records.categories` | By name, each with an optional `old_rule` and `corrected_rule`. A rule may list `exempt` units, and may give `shares` by unit in place of the general ones. Without a `corrected_rule`, the old one stands. With one, nothing of the old one is kept, so repeat any exemptions and shares that still apply. |
| `records.budgets` | Each has a `year` and `costs`. A cost has a `category` and an `amount`, and `billed_as` if it was filed under another category. Every year with a reopened day has to be listed, if only with no costs, or the case is refused, naming the earliest that's missing. Other years may be left out. |
| `installments` | The `first_due` date, the `count` of monthly installments, and an optional `minimum` for each. |
| `journal` | Optional. What has happened since, each with a `type` and a `date`: a `payment`, a `returned_payment` or a `write_off` has an `owner` and an `amount`, a `release` of reserve money has an `amount`, and a `refund_run` pays the `refunds` that it lists, or without a list shares out the cash in hand. Returned payments and a `revision` are described below. Add new entries at the end. |

One name is one owner. Records are refused if two deeds have owners whose names differ only in spaces
or in the capitals A to Z. Other names are compared exactly, so an accent, an É for an é, a hyphen, a
tab or a no-break space still makes one person two. Look through the balances for anyone listed twice.

Units' names are checked in the same way, as first written and as revised. Records that have "1A" can't
also have "1a" or "1 A", but any other name is another unit.

The schedule is refused, and the corrections are still given, if the case's `first_due` or a revision's
is before `as_of`. An entry's own date isn't held to `as_of`, since a board may release money early, so
an entry that's dated last year by mistake can still be accepted.

With an empty journal, the schedule is the plan. As the journal grows, it shows the refunds that have
been paid, those that the coming installments will fund, and those that nothing funds yet.

**A payment of more than is left to pay is refused,** since it may be a slip. The refusal gives the most
that the owner could pay at that place in the journal, counting what was written off. If they really sent
more, as when a revision lowers their debt while the check is in the mail, record that much, and send the
rest back outside the journal. If it's 0.00, or they have no catch-up at all, send it all back.

**List each run once its checks go out.** A run with no list is worked out afresh every time, so
editing the records or an earlier entry changes it, and it no longer matches the checks. Copy its
rows from "Refunds paid" into the journal:

    {"type": "refund_run", "date": "2026-08-10", "refunds": [
      {"owner": "Ana Ruiz", "amount": 528.13}, {"owner": "Chloe Park", "amount": 571.87}]}

It then pays exactly that, in that order, even if it's out of proportion or leaves cash in hand. A
list is refused if it's empty, names an owner twice, has an amount that isn't above zero, gives anyone
more than they're still owed, or adds up to more than the cash in hand at that place in the journal.

## Returned payments
When a check bounces or a debit is reversed, leave the payment in the journal, and add at the end:

    {"type": "returned_payment", "date": "2026-09-04", "owner": "Dev Shah", "amount": 268.40}

It may return part of a payment, or several at once. From there on the owner has paid that much less,
so their Paid, the total Collected and the cash in hand each fall by it, and they can pay it again.

- **Nothing is spread again, and there's no fee.** What's still paid or written off settles the earliest installments. The rest is outstanding, and overdue if its day has passed.
- **The amount written off doesn't change.** A write-off that the payment had reached doesn't come back, but the board can enter it again.
- **The owner's own waiting refund goes first.** If a revision found that they had paid too much, the return comes off what they're still owed, and as much comes off their latest installments. Only the rest is outstanding.

The schedule is refused, and the corrections are still given, if the amount is zero or more than that
owner's payments above it less those already returned, or if it's dated before an entry above it.

**It's also refused if it's more than the cash in hand,** since the money has then gone out in refunds,
which would be ahead of collections. The refusal gives the shortfall. Then:

- **If the owner has already made the check good,** the first payment can stand for both, with no further entry. Record neither the return nor the new check.
- **Otherwise cover the shortfall first,** with a `release` or other payments. Add the return below them, and date it no earlier than that money, even if the bank took it sooner.
- **Never move the return above a run that has been paid.** That may be accepted, but a run with no list would be worked out again, and would no longer match its checks.

## Revising the records
**Once money has moved, revise the records, and don't edit them.** An edit has the whole journal judged
again, so the schedule is refused if anyone turns out to have paid or been refunded too much. For an
appeal, a second survey or a forgotten deed, add a `revision` at the end of the journal:

    {"type": "revision", "date": "2026-08-14",
     "installments": {"first_due": "2026-10-01", "count": 2, "minimum": 50.00},
     "units": [{"name": "1A", "old_share": 80.0, "corrected_share": 70,
                "deeds": [{"owner": "Dev Shah", "from": "2019-02-01"}]}]}

Besides its `date` and `installments`, it may give `units`, `categories`, `budgets` and
`look_back_months`, written as in the records. Each unit, category or budget replaces the whole one
with that name or year, or is added at the end, so repeat the deeds, rules and costs that still apply.
The rest carries over, and revisions build on one another. **`as_of` can't be revised, so bills since
then stay uncorrected.**

- **The past stands.** Entries above a revision are judged and shown as they were, and refunds stay as paid.
- **Each owner is settled afresh.** They still owe their revised balance, less the payments that weren't returned, plus their refunds, or are still owed it if it's negative. Their catch-up is what they've paid plus what they still owe, and their credit is what they've been refunded plus what they're still owed, so an owner may have both.
- **Installments move as little as they can.** A smaller catch-up comes off the latest ones. Only an increase is spread on the revision's terms, and installments on one day become one.
- **A write-off stands, up to what's still unpaid.** The rest lapses for good.

**A new name adds a unit, even if it's a slip.** "1a" for "1A" is refused, but "1-A" or "A1" is taken as
a new unit, and changes every balance. Look through the corrections for one that shouldn't be there.

**A year or a category that a revision adds has to be used,** so that "2052" for "2025" or "Elevator" for
"elevator" isn't ignored. In the records as that revision leaves them, the year needs a reopened day, and
the category a cost of a reopened year that names it, as its `category` or `billed_as`. Any that's already
listed can be replaced, used or not, and the first records may hold unused ones.

The corrections use the records as last revised. The schedule's "Revisions" table shows each balance
that changed, positive if the owner owes it. In JSON, `revisions` has a `date` and `changes` for each
entry, and a change has `owner`, `before` and `after`.

Both are refused if a revision lists a unit or a year twice, adds an unused year or category, leaves
records that would be refused, or has an owner whose name differs only in spaces or capitals from one in
an earlier version. The schedule is also refused if a revision is dated before an entry above it, or
after its own `first_due`.

## What's proved
These hold of what `Case.corrections` and `Case.schedule` return, for every case that they accept. The
claims are in condo.stet and src/. "Within a cent" means less than a cent away from the exact fraction.
The records and the balances are those as last revised. Applying a revision to the records is only tested.

**The corrections**
- Corrections across all owners sum to zero cents in every category and year, before any write-off. So do the owners' balances, each of which is the sum of that owner's own corrections.
- If a budget year has a day inside the look-back limit, it has a budget, and each of its costs is assessed once. It's reopened for just those days, and in proportion to them, to the nearest cent.
- No two units have names that differ only in spaces or in the capitals A to Z.
- Each unit in the records is assessed for each of those costs. What it's taken to have been billed is within a cent of its old share, and its corrected charge is within a cent of its corrected share. So a unit whose share didn't change can still get a cent's difference. Each set of charges adds up to the reopened cost.
- An exempt unit's corrected charge is zero. Its owners are credited all that it was billed for the reopened days, and none of them is charged.
- A unit's whole difference goes to those who owned it on the reopened days, or whose deeds had taken those days over by `as_of`. Each one's portion is within a cent of their part of the days.

**The catch-ups**
- Each owner who has paid or still owes has one catch-up, for the sum of the two, and nobody else has any. Its installments add up to that, and are due on different days, earliest first.
- No installment is due before `as_of`, whatever the revisions.
- With no revision, a catch-up is the owner's balance. Its installments are due month by month, there are no more than `count` of them, and only a lone one is below the `minimum`.
- What a catch-up shows as paid is that owner's payments in the journal less those returned, and is never below zero or more than the catch-up.
- What it shows as written off is their write-offs, less any of that money which they've since paid. After a revision, or a returned payment of theirs, it's proved to be no more than their write-offs or than what's unpaid, and the exact figure is only tested.
- What's outstanding on the installments adds up to what's neither paid nor written off, and nothing is taken off one while an earlier one is outstanding. The overdue amount is the part of it that was due before the schedule's day.

**The refunds**
- There's no day by which the refunds paid exceed the payments and releases, less the returned payments, that the journal shows up to that day.
- Refunds are paid only on the days of the journal's runs. After a run with no list, either no cash is left or everyone has been refunded in full.
- Each list in the journal is shown as a paid run, with its date, owners, amounts and order, whatever the records are.
- Refunds that have been paid don't change when entries are added to the end of the journal, revisions included, if the case's own `records` stay the same, and in the same order.
- By each day to come, the forecast has refunded just the cash in hand and what's outstanding on the installments due by then, until nobody is owed more. It doesn't count on overdue ones.
- No owner's refunds, paid and forecast together, exceed their credit, which with no revision is just what their balance says that they're owed.
- A run with no list, paid or forecast, is shared in proportion to what owners were still owed at the time, to within a cent.
- Each owner who has been refunded or is still owed has one credit, for the sum of the two, and nobody else has any. Its refunded, forecast and unfunded amounts agree with the runs. So do the cash in hand and the surplus, and the money released is the journal's.

**Revisions**
- Each year that a revision adds to the records has a reopened day, and each category that it adds is named by a cost of a reopened year, in the records as that revision leaves them.
- However often the records are revised, an owner's catch-up less their credit is exactly their balance in the corrections, and nobody is both asked to pay and waiting for a refund.

**Returned payments**
- Adding one at the end of the journal changes nobody's balance, nor the amount of any neighbor's catch-up or credit. There's less money to share out, though, so their refunds may come later or be left unfunded.

**Taking one entry at a time, with `Ledger.record`**
- An entry that's refused changes nothing.
- Revisions aside, just these are refused: a payment or a write-off for an owner with no catch-up or for more than is left, a backdated run, a list of refunds or a returned payment with one of the faults above, and income that's too large to add up.
- When a payment is refused as more than is left, the figure in the `Problem` is just the most that would be accepted in its place.
- A revision is refused if it's backdated or dated after its `first_due`, or if that's before `as_of`.
- In the ledger, a write-off stands up to what's unpaid, and only another write-off adds to it. A returned payment changes no write-off, and adds to no catch-up.

**Installments after a revision or a return**
- The step that resizes one catch-up takes a decrease off the latest installments, and spreads just the increase on the terms that it's given. So it puts off no arrears that are still owed.
- The use of that step is only tested: that each revision goes by its own terms, and that a return moves nobody's installments, except to cut the latest ones of an owner who was waiting for a refund.

The proofs start from a `Case` and end at the values returned. They rely on the standard library's
claims about dates, sorting and splitting an amount. They don't say that a call can't panic: overflow
and indexes are checked at run time.

## What's only tested
- Who gets an odd cent, that no amount depends on the order of the units, and that like costs are added up before they're divided.
- That a catch-up has as many installments as the terms allow, and that they're equal.
- Which records, revisions and terms are accepted or refused, and so that a sound case gets an answer at all. That includes owners' names that differ only in spaces or capitals, budgets that are too large to add up, and what each refusal says.
- That another project can add the library and call it, and that any balances given straight to `Schedule.new` are scheduled or refused.
- The balances that "Revisions" shows.
- Reading the case file, the text and JSON that are printed, the order of their rows, and the exit codes.
- Size: 1,000 units with 20 categories over 10 years give the right totals. Timed by hand, they take under a second. Each revision reassesses them all, which adds about a tenth of a second.

Besides examples, the tests compare the corrections with a model that walks through each day, and the
schedule with one that follows each cent, on generated buildings, journals and revisions.

[NOTES.md](NOTES.md) has the decisions that SPEC.md left open.
