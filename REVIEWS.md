# Reviews

## 2027-01-07, at be624ca
**No bug found.**

### What was tried
- About 9,700 random cases through the built command, against a separate model written from README.md
  and NOTES.md. They had ties, leap days, shifted budget years, resales, misfiled costs and every kind
  of entry, with 8,900 returned payments, 2,000 of them by an owner who was waiting for a refund. Every
  amount and due date agreed, and so did which entries were refused.
- Odd files: repeated and unknown fields, odd numbers and dates, the largest amounts and shares, control
  characters in names, other encodings, a file cut short, one case inside another, a pipe and a full
  disk. Each was read rightly or refused, with no panic.
- Size, with 20 categories over 10 years: 5,000 units with 120 installments and 90,000 payments take
  under 2 s, with or without a revision and 2,500 returns. 1,000 units with 100 revisions take 12 s.

### For the owner to decide
These follow README.md and NOTES.md, but could hurt a user. Each starts from
examples/linden-court.json, and the dates are in 2026.

1. **A check that bounces after a refund run can't be recorded as it happened.** A return of Dev's 300.00
   on September 4 refuses the schedule, because the cash is gone. The ticket doesn't list that refusal,
   and it's the first open question in NOTES.md. The ways around it have gaps too:
   - Paying again doesn't help an owner who had paid in full. Dev pays 552.60 on September 1, a run
     follows on September 2, and on September 4 the check bounces and he replaces it. With the return
     first, it's "more than the cash in hand". With the new payment first, that's "more than is left to
     pay". So it takes a release or a neighbor's money, though the association is short of nothing.
   - If the board releases the shortfall on September 20, a return below that and dated September 4 is
     refused as backdated. One of the two has to be given a false date.
   - Putting the return of 300.00 above the August 10 run, dated August 9, is accepted. That run has no
     list, so Ana's paid refund changes from 528.13 to 384.10, with no warning.
2. **A slip in a name makes one owner two.** A revision that repeats 1A's deed as "Dev Shaw" bills him
   852.60 afresh, and forecasts refunds of the 300.00 that "Dev Shah" paid. "José" written with a
   combining accent on one deed and without on another gets two rows that look alike, and isn't netted.
3. **An entry that's typed twice counts twice, if it fits.** Dev pays 268.40 and Femi 494.44, and Dev's
   return of 268.40 is entered twice. He's shown as having paid 31.60, and not 300.00.
4. **A revised rule drops the exemptions that it doesn't repeat.** A revision that exempts just 1A from
   the elevator bills G1 and G2 for it again, so Ana goes from being owed money to owing 805.44.
5. **A sale after `as_of` is ignored, even if the deed takes over the past.** With such a deed for 2A on
   July 2, Femi is still billed 1,491.65, and the buyer nothing.

## 2027-01-07, at 47bd3bd
**No bug found.** This looked where the review above didn't.

### What was tried
- The library, called from another project, on 1,500 random cases with 60,000 entries. `Ledger.record`
  carried on past 47,000 refusals, and then agreed with `Case.schedule`, the command and, with no
  revision, `Schedule.new`. Each case and schedule was saved as JSON and read back the same.
- The same cases, with one thing changed. No figure moved when an empty revision was put anywhere in
  the journal, the shares were scaled, or the deeds and budgets were shuffled. Revising gave the same
  corrections as editing. Paying each installment on its day gave just the forecast refunds. The
  schedule's tables matched its JSON, row for row.
- Repeated keys in categories, shares and exemptions, wrong fields inside an entry, nulls, amounts in
  quotes, wide and right-to-left characters in names, a link, a folder and wrong command lines.
- Size in other directions: 300 categories, 500 deeds for a unit, a million costs, 360 installments,
  1,000 daily runs, 300 revisions, about 10,000 returns set off against refunds, and 400,000 calls of
  `Ledger.record`. Each took under 3 s.

### A line of NOTES.md that's wrong
"Rows follow the order of the units" doesn't hold of owners after a sale. In examples/linden-court.json,
give G1, the first unit, a deed to Gus Hale from 2026-01-01. He's last in the balances, and after Chloe
of G2 in the refunds. Owners go by the first reopened year in which they appear, and only then by unit.
No amount is affected. It isn't counted as a bug, since the owner's ticket in 01ec95b says that the order
of rows "stays as today", and this was the order then.

### For the owner to decide
These follow README.md and NOTES.md, but could hurt a user. Each starts from
examples/linden-court.json, and the dates are in 2026.

1. **A slip in a revision's unit name adds a unit.** README.md's own revision, with "1a" for "1A", gives
   the building a fifth unit, and changes every balance. Dev's is 385.19 and not 7.33, and Femi's is
   1,156.58 and not 1,811.50. Owners' names are checked for capitals and spaces, but units' aren't.
2. **A slip in a revision's year or category is accepted, and does nothing.** A 2025 budget with no costs
   takes Ana's refund to 636.40. Typed as 2052, it leaves her at 1,473.81, with no warning, though that
   slip is refused in the records. "Elevator" for "elevator" is passed over in the same way.
3. **Money that arrives but isn't owed can't be recorded.** A revision of 1A to 70 is dated August 30,
   and Dev's 268.40 for September 1 is already in the mail. Recording it refuses the whole schedule, and
   leaving it out means that the journal doesn't match the bank, and doesn't show it as due back to him.
4. **A category with its own shares misses the survey.** Write out the old areas as `shares` in general's
   `old_rule`, with no `corrected_rule`. The units' corrected shares then play no part in that category,
   so Femi owes 990.84 and not 1,491.65.
5. **Undoing a mistaken revision doesn't restore the schedule.** On September 2, set `look_back_months`
   to 0 and then back to 24. The balances return, but on September 5 nothing is overdue, where 1,046.45
   was, and Eva's write-off of 200.00 is gone. Deleting the mistaken entry avoids this.
6. **A wrong year in a date can pass.** With a `first_due` of 2025-08-01, before `as_of`, all that's unpaid
   is overdue at once. A payment dated 2016 is accepted. A revision dated 2062 refuses the schedule, but
   the corrections go by it.
