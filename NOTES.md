# Notes

## Open questions
None.

## Rules that must always hold
1. Corrections across all owners sum to zero cents in every category and year, before any write-off.
2. An exempt unit bears none of that category's cost.
3. Refunds never run ahead of collections plus the reserve money that the board has released.
4. I answer only for the days that I owned my unit, or that my deed took over, and for none beyond the look-back limit.
5. My installments add up to exactly my catch-up, and I'm never made to pay more than I owe at the time.
6. I'm never refunded more than I'm owed at the time, and I get all of it once the money is there.
7. A refund that has been paid doesn't change when more is added to the journal, even a revision.
8. A refund that the journal lists is shown just as listed, whatever the records become, or the case is refused.
9. Every reopened day of an accepted case has a budget.
10. No amount that I owe or am refunded depends on the order in which the units are listed.
11. However often the records are revised, my catch-up less my credit is exactly my latest balance, and I'm never both asked to pay and waiting for a refund.
12. What I'm shown as having paid is exactly my payments less those returned, and is never below zero.
13. My returned payment changes nobody's balance, and no neighbor's catch-up or credit.
14. No two units of an accepted case have names that differ only in spaces or capitals.
15. Any year or category that a revision adds is one that it leaves reopened, or the case is refused.
16. No installment in a case's schedule is due before `as_of`.

## Other rules

### Costs and owners
- What a unit was billed is worked out from the budget and the old shares, so it may differ by odd cents from the real invoices. Arrears on those invoices and interest play no part.
- A year's costs are spread evenly over its days, for all units alike, and catch-ups and refunds have the same look-back limit. Costs with the same year, category and `billed_as` are added up before they're divided, and a misfiled one is corrected under its true category.
- One old and one corrected set of shares and exemptions cover the whole look-back. A category whose rule changed during it can be listed under two names.
- The old and corrected charges are each rounded, so a unit whose share didn't change can be billed or refunded odd cents.
- Odd cents go to the largest remainders. A tie goes to the unit, or in a refund run the owner, whose name sorts first by code point. Between one unit's owners, it goes to the one who answers for the earliest day.
- The day of a sale is the buyer's. A deed that takes over the past takes all that the seller then answered for on that unit, including any earlier time that they owned it.
- One name is one owner, whose debts and credits are netted over all units, categories and years. Joint owners share a name.

### Installments and refunds
- Present and former owners get the same terms. The earliest installments carry the odd cents, and a catch-up below the minimum is due all at once. A cut may leave the last one below the minimum, and an owner's installments that fall on one day become one.
- Payments settle the earliest installments, and a write-off cancels the earliest of the rest, overdue or not. What was written off can still be paid, once nothing else is outstanding.
- The association bears a write-off, so no refund is reduced and no neighbor pays more, but that much of the refunds waits until the board releases reserve money. Any of it that's more than a revision leaves unpaid lapses for good, and is never refunded.
- An owner's catch-up is what they've paid plus what they still owe, and their credit is what they've been refunded plus what they're still owed, so after a revision they may have both. Money that's due back has no priority over other refunds.
- If its owner is waiting for a refund, a return comes off that refund first, and as much comes off their latest installments. Only the rest is outstanding (rules 6 and 11).
- The forecast starts from the cash and the credits that the journal leaves. It has a run on the schedule's day and one on each due date to come. Cash that's left once everyone is refunded is shown as left for the reserve.
- Each entry is judged by the figures that those above it leave, even if it's dated before them.

### The order of rows
- The corrections go by year, oldest first. Within a cost, rows follow the units in the records as last revised, and a unit's owners go by the earliest day that each answers for.
- The balances list owners as they first appear in those rows, so a buyer who first appears in a later year comes after everyone from the earlier ones. Catch-ups and credits follow the balances, with anyone who no longer has one last, by name.
- A run with no list follows the credits as they were at its place in the journal. In JSON, `revisions` has a `date` and `changes` for every revision, and the changes go by name, each with its `owner`, `before` and `after`.

### What refuses both the corrections and the schedule
- The file is refused for an unknown field or a negative cost.
- The records are refused for a unit or a year that's listed twice, two deeds for a unit on one date, a rule's unknown unit, or budgets that are too large to add up. So they are for a budget for 9999, even outside the look-back, since the calendar ends with that year.
- They're refused for a reopened day with no owner or no budget, naming the earliest missing year. A reopened cost is refused if its category is unknown, if no unit would bear it, or if the category's own shares miss a unit that isn't exempt.
- Look-alike names are refused on any deed, even one from before the look-back or after `as_of`.
- Each version of the records has to be acceptable by itself, even if a later revision would mend it, so the board edits records that are refused as first written.
- A revision can't list a unit or a year twice, or remove anything. It can give a unit shares of zero, or a budget no costs.
- A year that a revision adds needs a reopened day. A category needs a cost of a reopened year, even of zero, that names it as its `category` or `billed_as`. The first records may hold unused ones, and a later revision may leave one unused.

### What refuses only the schedule
- No entry can be dated after the schedule's day. A run, a return or a revision can't be dated before an entry above it, nor a revision after its own `first_due`.
- A `first_due` before `as_of`, the case's or a revision's, is refused even if nobody has an installment on those terms. `Schedule.new` is given no `as_of`, so it takes any `first_due`.
- A payment or a write-off is refused for an owner with no catch-up, and a write-off for more than is outstanding. A return is refused if it's zero, or more than its owner's payments above it less those already returned.
- A run's list is refused if it's empty, names an owner twice, has an amount that isn't above zero, gives anyone more than they're still owed, or adds up to more than the cash in hand.
- Installments can't run past the calendar, and income, catch-ups and credits can't be too large to add up. A payment that's refused for that, or for having no catch-up, gets no figure.
