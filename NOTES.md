# Notes

## Open questions
SPEC.md leaves these open. Each has the answer that the program gives today.

- **Does a difference follow the person or the unit?** The person: it belongs to whoever owned the unit on the days that were billed. Where the law or a deed passes it to the buyer, the board marks that deed.
- **What about a year that the look-back limit cuts in two?** Its costs are reopened in proportion to the days inside the limit, for all units alike. The limit is the same for catch-ups and refunds, or they couldn't sum to zero.
- **Who bears a write-off?** The association. No refund is reduced, and no neighbor pays more. That much of the refunds waits until the board releases reserve money.
- **Who is refunded first when money is short?** Nobody. Each refund run pays everyone in proportion to what they're still owed.
- **What if a payment bounces after it has funded a refund?** There's no way to take one back, so record a payment only once it has cleared.

## Rules that must always hold
1. Corrections across all owners sum to zero cents in every category and year, before any write-off.
2. An exempt unit bears none of that category's cost.
3. Refunds never run ahead of collections plus the reserve money that the board has released.
4. I answer only for the days that I owned my unit, or that my deed took over, and for none beyond the look-back limit.
5. My installments add up to exactly what I owe, and I'm never made to pay more.
6. I'm never refunded more than I'm owed, and I get all of it once the money is there.
7. A refund that has been paid doesn't change when more is added to the journal.
