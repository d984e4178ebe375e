# Notes

## Open questions
None.

## Rules that must always hold
1. Corrections across all owners sum to zero cents in every category and year, before any write-off.
2. An exempt unit bears none of that category's cost.
3. Refunds never run ahead of collections plus the reserve money that the board has released.
4. I answer only for the days that I owned my unit, or that my deed took over, and for none beyond the look-back limit.
5. My installments add up to exactly my catch-up, and I'm never made to pay more than I owe at the time.
6. I'm never refunded more than I'm owed at the time, and I get all of it once the money is there.
7. A refund that has been paid doesn't change when more is added to the journal, even a revision.
8. A refund that the journal lists is shown just as listed, whatever the records become, or the case is refused.
9. Every reopened day of an accepted case has a budget.
10. No amount that I owe or am refunded depends on the order in which the units are listed.
11. However often the records are revised, my catch-up less my credit is exactly my latest balance, and I'm never both asked to pay and waiting for a refund.
12. What I'm shown as having paid is exactly my payments less those returned, and is never below zero.
13. My returned payment changes nobody's balance, and no neighbor's catch-up or credit.
14. No two units of an accepted case have names that differ only in spaces or capitals.
15. Any year or category that a revision adds is one that it leaves reopened, or the case is refused.
16. No installment in a case's schedule is due before `as_of`.

## Other rules
- What a unit was billed is worked out from the budget and the old shares, so it may differ by odd cents from the real invoices. Arrears on those invoices and interest play no part.
- A year's costs are spread evenly over its days, so a year that the look-back limit cuts in two is reopened in proportion, for all units alike. Catch-ups and refunds have the same limit. Days from `as_of` on aren't corrected.
- One old and one corrected set of shares and exemptions cover the whole look-back. A category whose rule changed during it can be listed under two names.
- A corrected rule replaces the old one, and keeps none of its exemptions or shares.
- Costs with the same year, category and `billed_as` are added up before they're divided. A misfiled cost is corrected under its true category. No cost can be negative.
- Odd cents go to the largest remainders. On a tie they go to the unit whose name sorts first by code point, and in a refund run to the owner whose name does. Between one unit's owners, they go to the one who answers for the earliest day.
- The corrections go by year, oldest first. Within a cost, rows follow the order of the units in the records as last revised, and a unit's owners go by the earliest day that each answers for.
- The balances list owners as they first appear in those rows: by the first reopened year with a cost in which they answer for a day, and only then by unit. So a buyer who first appears in a later year comes after everyone from the earlier ones, even if theirs is the first unit.
- Catch-ups and credits follow the order of the balances, with anyone who no longer has one last, by name. A run with no list follows the credits as they were at its place in the journal. A revision's changes go by name.
- The old and corrected charges are each rounded, so a unit whose share didn't change can be billed or refunded odd cents.
- A difference belongs to whoever owned the unit on the days that were billed. Where the law or a deed passes it to the buyer, the board marks that deed.
- A sale after `as_of` is ignored, even with `takes_over_past`. The seller is still billed or refunded, and is shown as the present owner.
- The day of a sale is the buyer's. A reopened day with no owner is refused, and so are two deeds for a unit on one date.
- A deed that takes over the past takes all that the seller then answered for on that unit, including any earlier time that they owned it.
- One name is one owner, whose debts and credits are netted over all units, categories and years. Joint owners share a name.
- Every deed is checked for a name that differs from another's only in spaces or the capitals A to Z, even one from before the look-back or after `as_of`, or one that a revision has replaced. Only the ordinary space counts as a space.
- A category's own shares have to cover every unit that isn't exempt. A reopened cost that no unit would bear is refused.
- A unit or a budget year that's listed twice is refused, and so is an unknown field, a rule's unknown unit or a reopened cost's unknown category. So is a budget for 9999, even outside the look-back, since the calendar ends with that year.
- Present and former owners get the same installment terms. The earliest installments carry the odd cents, and a catch-up below the minimum is due all at once.
- A `first_due` before `as_of` refuses the schedule even if nobody has an installment on those terms. `Schedule.new` is given no `as_of`, so it takes any `first_due`.
- Payments settle the earliest installments that are outstanding, and a write-off cancels the earliest that payments haven't settled, overdue or not.
- A payment of more than is left is refused, but what was written off can still be paid. A payment reaches that money only once nothing else is outstanding.
- The refusal of a payment gives no figure if the owner has no catch-up at all, or if the amount is too large to add up. It says that instead.
- A return of more than the cash in hand is refused, naming the shortfall, since refunds would be ahead of collections (rule 3), and those that were paid can't be undone (rule 7). It's accepted once a release or other payments above it cover that.
- If its owner is waiting for a refund, a return comes off that refund first, and their catch-up shrinks by as much. Only the rest is outstanding (rules 6 and 11).
- A returned payment needn't match any one payment. It carries no fee, and nothing is spread again, so the installments that it reopens keep their days.
- A returned payment doesn't change the amount written off, so a write-off that the payment had reached doesn't come back.
- A payment that's recorded below a returned one is judged by the figures after the return, even if it's dated before it.
- The association bears a write-off. No refund is reduced, and no neighbor pays more. That much of the refunds waits until the board releases reserve money.
- An installment is overdue from the day after it's due, and the forecast then stops counting on it.
- A run with no list refunds nobody first: it pays everyone in proportion to what they're still owed.
- A run with a list pays exactly that. Later runs and the forecast start from the cash and the credits that are left. Someone who isn't owed a refund, or isn't an owner, can't be listed.
- The forecast has a refund run on the schedule's day, for the cash in hand, and one on each due date to come.
- A refund run spends only what's above it in the journal, and can't be dated before any of those entries. No entry can be dated after the schedule's day.
- Cash that's left once everyone is refunded is shown as left for the reserve.
- Entries above a revision are judged and shown as they were. Those below it are judged by the revised figures, even a payment or a write-off that's dated before it.
- A revision settles each owner afresh: they still owe their revised balance, less the payments that weren't returned, plus their refunds. Money that's due back is a refund like any other, with no priority.
- A smaller catch-up comes off the latest installments, even if that leaves one below the minimum. Only an increase is spread on the revision's terms, and an owner's installments that fall on one day become one.
- After a revision, a write-off stands up to what's still unpaid. The rest lapses: it's never refunded, and no later revision brings it back.
- A revision can't remove a unit, a category or a budget. It can give a unit shares of zero, or a budget no costs.
- A cost of zero names its category like any other. A later revision may leave a year or a category unused that an earlier one added.
- Each version of the records has to be acceptable by itself, even if a later revision would mend it. So records that are refused as first written refuse both the corrections and the schedule, and the board edits them.
- A revision whose installments would run past the calendar, or whose catch-ups or credits are too large to add up, refuses the schedule but not the corrections.
