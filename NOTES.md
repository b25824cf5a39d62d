# Notes

## Open questions about the spec
- **Cubic meters in what period?** Steady levels need a rate, so requests, minimums and allowances are cubic meters per day.
- **Is a district's limit on its worst spot or on its average?** It's taken as the worst spot, which is the safer reading: it holds in every cell of the district.
- **Sinking since when?** Since the steady state with no pumping. So the coastal levels set the water levels, but they don't change the sinking or the allowances. Sinking that has already happened counts toward a limit.
- **Should cuts be shared fairly?** The spec asks only for the largest total, so one well may be cut to its minimum while its neighbor keeps everything, even where sharing would supply as much. Of two identical wells, the order in the file decides which.
- **Should a plan stop an aquifer from running dry?** The spec limits only sinking, and the scenario has no depths. So under stiff clay a plan may draw a level down by thousands of meters, with no warning but the level itself.
- **Does a limit of 0 mean no sinking at all?** It's taken that way, down to a femtometer. So it can stop wells far from that district: in the Jakarta example, a limit of 0 for North allows no pumping anywhere.

## Rules that must always hold
1. No well is allowed more than it requested, or less than its protected minimum.
2. Under a plan, no spot in any district sinks past that district's limit.
3. If the protected minimums alone break a limit, every such district is named and there's no plan. Otherwise there is a plan.
4. Every well appears once, with an allowance in whole cubic meters.
5. No well is cut without a reason: one more cubic meter would break the limit of each district named beside it, and of no other, and at least one is named.
6. The plan supplies as much as any plan could. Where that isn't established, the report says how much more might be possible.
7. The water levels balance: in every cell, what flows in is what flows out or is pumped.

## Other rules
- Sinking may reach a limit exactly.
- Sinking is shown rounded up to 0.001 mm, so it looks over a limit only if it is.
- A well's effect on a cell is rounded down to a femtometer, which leaves out less than 0.001 mm for each billion cubic meters per day.
- The same scenario always gets the same plan, even where several supply as much.
- With no plan, nothing is printed on standard output, even with `--json`.
- The map has one digit for each land cell, in bands of a round size. Over 50 columns, it has no spaces.
- Amounts go up to 1,000,000,000 m3/day, and limits up to 1,000,000 mm. Levels are within 1e15 m of zero. Other physical values are from 1e-15 to 1e15, and a transmissivity or specific storage may be 0.
- Two names or codes are the same if they differ only in invisible characters, in the kind or length of their spaces, or in how an accent was typed. Capitals count.
- These are refused as bad input: an unknown field, a repeated name or code, a district that isn't on the map, a well that isn't on land, ground with no path to the sea or the water table, and a well whose first cubic meter per day would sink the ground by over a kilometer.
