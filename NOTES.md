# Notes

## Open questions about the spec
- **Cubic meters in what period?** Steady levels need a rate, so requests, minimums and allowances are cubic meters per day.
- **Is a district's limit on its worst spot or on its average?** It's taken as the worst spot, which is the safer reading: it holds in every cell of the district.
- **Sinking since when?** Since the steady state with no pumping. So the coastal levels set the water levels, but they don't change the sinking or the allowances. Sinking that has already happened counts toward a limit.
- **Should cuts be shared fairly?** The spec asks only for the largest total, so one well may be cut to its minimum while its neighbor keeps everything, even where sharing would supply as much.

## Rules that must always hold
1. No well is allowed more than it requested, or less than its protected minimum.
2. Under a plan, no spot in any district sinks past that district's limit.
3. If the protected minimums alone break a limit, every such district is named and there's no plan. Otherwise there is a plan.
4. Every well appears once, with an allowance in whole cubic meters.
5. No well is cut without a reason: one more cubic meter would break the limit of each district named beside it, and of no other, and at least one is named.
6. The plan supplies as much as any plan could. Where that isn't established, the report says how much more might be possible.
7. The water levels balance: in every cell, what flows in is what flows out or is pumped.
