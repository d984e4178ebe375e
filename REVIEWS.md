# Reviews

## 2027-01-07, at be624ca
**No bug found.**

### What was tried
- About 9,700 random cases through the built command, against a separate model written from README.md
  and NOTES.md. They had ties, leap days, shifted budget years, resales, misfiled costs and every kind
  of entry, with 8,900 returned payments, 2,000 of them by an owner who was waiting for a refund. Every
  amount and due date agreed, and so did which entries were refused.
- Odd files: repeated and unknown fields, odd numbers and dates, the largest amounts and shares, control
  characters in names, other encodings, a file cut short, one case inside another, a pipe and a full
  disk. Each was read rightly or refused, with no panic.
- Size, with 20 categories over 10 years: 5,000 units with 120 installments and 90,000 payments take
  under 2 s, with or without a revision and 2,500 returns. 1,000 units with 100 revisions take 12 s.

### For the owner to decide
These follow README.md and NOTES.md, but could hurt a user. Each starts from
examples/linden-court.json, and the dates are in 2026.

1. **A check that bounces after a refund run can't be recorded as it happened.** A return of Dev's 300.00
   on September 4 refuses the schedule, because the cash is gone. The ticket doesn't list that refusal,
   and it's the first open question in NOTES.md. The ways around it have gaps too:
   - Paying again doesn't help an owner who had paid in full. Dev pays 552.60 on September 1, a run
     follows on September 2, and on September 4 the check bounces and he replaces it. With the return
     first, it's "more than the cash in hand". With the new payment first, that's "more than is left to
     pay". So it takes a release or a neighbor's money, though the association is short of nothing.
   - If the board releases the shortfall on September 20, a return below that and dated September 4 is
     refused as backdated. One of the two has to be given a false date.
   - Putting the return of 300.00 above the August 10 run, dated August 9, is accepted. That run has no
     list, so Ana's paid refund changes from 528.13 to 384.10, with no warning.
2. **A slip in a name makes one owner two.** A revision that repeats 1A's deed as "Dev Shaw" bills him
   852.60 afresh, and forecasts refunds of the 300.00 that "Dev Shah" paid. "José" written with a
   combining accent on one deed and without on another gets two rows that look alike, and isn't netted.
3. **An entry that's typed twice counts twice, if it fits.** Dev pays 268.40 and Femi 494.44, and Dev's
   return of 268.40 is entered twice. He's shown as having paid 31.60, and not 300.00.
4. **A revised rule drops the exemptions that it doesn't repeat.** A revision that exempts just 1A from
   the elevator bills G1 and G2 for it again, so Ana goes from being owed money to owing 805.44.
5. **A sale after `as_of` is ignored, even if the deed takes over the past.** With such a deed for 2A on
   July 2, Femi is still billed 1,491.65, and the buyer nothing.
