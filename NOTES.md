# Notes

## Open questions about the spec
None.

## Rules that must always hold
A well's guarantee is its share of its request, rounded up to a whole cubic meter, or its protected minimum if that's more. With `--cap`, a request over the cap counts as the cap. A limit is broken only by sinking that's over it by more than a trillionth of it.

1. Every well appears once, with an allowance in whole cubic meters. That's never more than the well requested or than the cap, and never less than its guarantee. A cap raises no request and lowers no protected minimum.
2. Under a plan, no cell's sinking breaks its district's limit.
3. There's a plan exactly when the guarantees break no limit. A refusal names every district whose limit the protected minimums alone break, or if there's none, every one whose limit the guarantees break.
4. No well is cut without a reason: one more cubic meter would break the limit of each district named beside it, and of no other, and at least one is named.
5. No plan that meets the guarantees supplies more than the stated bound. Where the supply is less than that, the report gives the gap.
6. The share that `--share max` finds has a plan, and unless it's 100, a tenth of a percent more has none.
7. The water levels balance: in every cell, what flows in is what flows out or is pumped.
8. The same scenario always gets the same plan, even where several supply as much.

## Other rules
- Sinking counts from the steady state with no pumping. So the coastal levels don't change the sinking or the allowances, and sinking that has already happened counts toward a limit.
- A limit of 0 means no sinking, down to a femtometer, so it can stop wells far from that district.
- Of two identical wells, the order in the file decides which is cut.
- A percent is read by its value, as a limit is, so 45.50 is 45.5. It's always shown with one decimal place.
- If every well stands in a district with its own share, and there's a plan, `--share max` finds 100.
- If the plan without shares has a gap, a plan with shares may supply more than it, by up to that gap.
- A cap is written without a point, as a request is, so 300.0 is bad input.
- A cap that's too low is refused as bad input even if the minimums also break a limit. If several wells have the largest minimum, the message names the first.
- Sinking is shown rounded up to 0.001 mm, after a trillionth of it is taken off, so it looks over a limit exactly when it breaks it.
- With no plan, nothing is printed on standard output, even with `--json`.
- The map's bands have a round size. Over 50 columns, the map has no spaces.
- Amounts go up to 1,000,000,000 m3/day, and limits up to 1,000,000 mm. Levels are within 1e15 m of zero. Other physical values are from 1e-15 to 1e15, and a transmissivity or specific storage may be 0.
- Two names or codes are the same if they differ only in invisible characters, in the kind or length of their spaces, or in how an accent was typed. Capitals count.
- These are refused as bad input: an unknown field, a repeated name or code, a district that isn't on the map, a well that isn't on land, ground with no path to the sea or the water table, and a well whose first cubic meter per day would sink the ground by over a kilometer.
