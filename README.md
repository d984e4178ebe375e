# Condominium Shares Corrected

A library that reassesses past condominium charges after unit areas or cost categories prove wrong.
It divides each past cost again, assigns each difference to a present or a former owner, and draws up
catch-up installments and refunds that are paced by what the association collects. A small command
drives it.

## Running it

    stet build
    tmp/main corrections examples/linden-court.json
    tmp/main schedule examples/linden-court.json --on 2026-08-15

These print [examples/corrections.txt](examples/corrections.txt) and
[examples/schedule.txt](examples/schedule.txt). Add `--json` for JSON. The exit code is 1 if the case
is refused, 2 for a wrong command line or a file that can't be read, and 3 if output was lost.

From Stet, start with src/condo.stet. The library reads no files and no clock.

```stet
import time { Date }
import ./condo { Case }

fn unfunded_refunds(source: [u8], today: Date) -> List<Text> {
  schedule = Case.from_json(source).schedule(today)
  schedule.credits.map(credit => "{credit.owner} {credit.unfunded}")
}
```

`Case.corrections()` gives the differences, and `Ledger` in src/ledger.stet takes a journal one entry
at a time.

## The case file
[examples/linden-court.json](examples/linden-court.json) is one to start from. Amounts have up to two
decimal places. Shares have up to six, and can be areas or percentages, since only their ratios count.

| Field | What it holds |
|-|-|
| `records.as_of` | The first day that's billed correctly. |
| `records.look_back_months` | How far before that day charges may be reopened. |
| `records.year_starts_in_month` | Optional. With 7, the budget for 2024 runs from July 2024 to June 2025. |
| `records.units` | Each has a `name`, an `old_share`, a `corrected_share` and `deeds`. A deed has an `owner` and a `from` date. With `takes_over_past`, the buyer takes on the seller's debts and credits for that unit. |
| `records.categories` | By name, each with an optional `old_rule` and `corrected_rule`. A rule may list `exempt` units, and may give `shares` by unit in place of the general ones. Without a `corrected_rule`, the old one stands. |
| `records.budgets` | Each has a `year` and `costs`. A cost has a `category` and an `amount`, and `billed_as` if it was filed under another category. |
| `installments` | The `first_due` date, the `count` of monthly installments, and an optional `minimum` for each. |
| `journal` | Optional. What has happened since, each with a `type` and a `date`: a `payment` or a `write_off` has an `owner` and an `amount`, a `release` of reserve money has an `amount`, and a `refund_run` pays out the cash in hand. Add new entries at the end. |

With an empty journal, the schedule is the plan. As the journal grows, it shows the refunds that have
been paid, those that the coming installments will fund, and those that nothing funds yet.

## What's proved
For every case that the library accepts:

- Corrections across all owners sum to zero cents in every category and year, before any write-off. So do the owners' balances, each of which is the sum of that owner's own corrections.
- Each reopened cost is assessed. The units' corrected charges add up to it, and each unit's whole difference is assigned to owners.
- An exempt unit's corrected charge is zero. Its owners are credited all that it was billed for the reopened days, and none of them is charged.
- There's no day by which the refunds paid exceed the payments and releases that the journal shows up to that day.
- No owner's refunds, paid and forecast together, exceed what they're owed. After a refund run, either no cash is left or everyone has been refunded in full.
- Each catch-up's installments add up to that owner's balance, and what's outstanding on them adds up to what is neither paid nor written off.
- Recording a journal entry doesn't change an earlier refund.

## What's only tested
- Which costs and days are inside the look-back limit, the size of each unit's charge, and which owner answers for it. These are compared with a day-by-day model on generated buildings.
- That refunds are shared in proportion, that a payment is credited to its owner, the due dates, the payments that the forecast expects, and the overdue and unfunded amounts.
- Which cases are accepted or refused, and the text and JSON that are printed.
- Size: 1,000 units with 20 categories over 10 years take under a second.

Overflow and indexes are checked at run time. Amounts too large to add up are refused as they come in.

[NOTES.md](NOTES.md) has the decisions that SPEC.md left open.
