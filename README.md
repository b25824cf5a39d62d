# Groundwater pumping limits

A command that solves steady water levels in stacked aquifers, turns each well's pressure loss into
long-term clay compression, and finds the allowances that supply the most water within each
district's sinking limit. It prints the allowances, the districts that constrain each well, and a
settlement map.

## Running it

    stet build
    tmp/main examples/strip.json                                # small enough to check by hand
    tmp/main examples/jakarta.json                              # Jakarta's shape, with invented numbers
    tmp/main examples/jakarta.json --limit N=100 --limit W=150  # compare other limits, in mm
    tmp/main examples/jakarta.json --share max --share N=30     # share the cuts
    tmp/main examples/jakarta.json --cap 3000                   # one ceiling for every well, in m3/day
    tmp/main examples/jakarta.json --json                       # with every cell's levels and settlement

The first example's report begins:

    Supply: 650 of the 1,200 m3/day requested. No plan supplies more.

    Allowances, in m3/day
    Well  Minimum  Requested  Allowance  Level (m)  Constrained by
    Port       50        300        300      -3.68  -
    Mill      100        400        150      -5.20  Coast
    Farm      200        500        200      -7.64  Coast

A district constrains a well if the well has less than it requested, and one more cubic meter per day
would break that district's limit. Under "Constrained by", a name is put in double quotes if it has
a comma or a double quote, or looks like `-`, and each double quote inside it is doubled.

The command first finds the best amounts with fractions allowed, and then searches for the best whole
amounts, for a fixed amount of work. If the first part takes too much work, it rounds an estimate
instead, so long as that's within 1% of the best. If it stops short in either way, the first line says
how much more might be possible. Work is counted in steps, so the plan doesn't depend on the
machine's speed.

The exit code is 0 for a plan, 1 if the protected minimums or the guaranteed shares break a limit
(the districts are named on standard error), 2 for bad input, and 3 if the output couldn't be
written. It's 141 if the output was a pipe that closed, and 102 if memory ran out.

## Sharing the cuts

The largest supply usually leaves some wells everything and others their minimums. `--share`
guarantees every well a percent of its request, from 0 to 100, to one decimal place. It can be
repeated, in any order, but the general share and each district can be given only once.

| Setting | Meaning |
|---|---|
| `--share 45` | The general share, which is otherwise 0. |
| `--share N=12.5` | The share of the wells that stand in district N, in place of the general one, even if it's lower. |
| `--share max` | The largest general share that has a plan. Districts' own shares stay as given. |

A well's guarantee is its share of its request, rounded up to a whole cubic meter, or its protected
minimum if that's more. The supply and its bound are then over the plans that meet every guarantee.
The report adds each well's guarantee, each district's share, request and supply, and the supply
without shares, in all and by district. With `--json`, those are:

| In | Fields |
|---|---|
| The report | `general_share_percent`, `supply_without_shares_m3_per_day` |
| Each well | `guaranteed_m3_per_day` |
| Each district | `share_percent`, `requested_m3_per_day`, `supply_m3_per_day`, `supply_without_shares_m3_per_day` |

If the minimums fit but the guarantees break a limit, the refusal gives the sinking under the
guarantees (for `max`, at a general share of 0). It ends with the share that every well could have,
which is what `max` finds when no district has its own.

## Capping every well

`--cap AMOUNT` counts any larger request as that amount, a whole number of m3/day from 0 to
1,000,000,000. It can be given once, with any of the other options. The capped request is then the
well's request everywhere, including in shares and the figures without them. So a well that gets all
of its capped request isn't cut. The report's opening lines end with one more:

    Cap: 3,000 m3/day, which takes 19,000 m3/day off the requests.

With `--json`, those figures are `cap_m3_per_day` and `removed_by_cap_m3_per_day`.

A cap never lowers a protected minimum. One that's below any well's minimum is bad input, and the
message gives the largest minimum, which is the lowest cap that the scenario can have.

## The scenario

It's a JSON file like [examples/strip.json](examples/strip.json), or `-` for standard input.

| Field | Meaning |
|---|---|
| `cell_size_m` | The side of the square cells. |
| `map` | A line of words for each row: a district's code, `~` for sea, or `.` for outside the model. |
| `districts` | Each has a `code`, a `name` and a `limit_mm`, to three decimal places. |
| `aquifers` | From the top down. Each has a `name`, `transmissivity_m2_per_day`, `coast_level_m` and `clay_above`, which only the top one may leave out. |
| `clay_above` | Has `thickness_m`, `conductivity_m_per_day` (vertical) and `specific_storage_per_m` (long-term). |
| `water_table_m` | The level above the top aquifer's clay. Give it only if there is such a clay. |
| `wells` | Each has a `name`, a `row` and a `column` (from 1, at the top left), its `aquifer`'s name, and a whole `requested_m3_per_day` and `minimum_m3_per_day`. |

Each level and each property of a layer is one number for the whole map, or a list of rows with a
number for each cell. Cells where it isn't used may be `null`. Of the sea, only the cells that
share a side with land are used, for their coast level and their transmissivity. Other sea and
outside cells cost little more than reading and printing them.

## The model

Water flows sideways through the aquifers, and vertically through the clay. The levels in sea cells
and the water table are held, and no water crosses the map's other edges. Each clay shrinks by its
specific storage, times its thickness, times the mean drawdown of its two sides. The model is linear
and steady: it leaves out time, aquifers that run dry, and clay's memory of earlier loads.

Sinking may reach a limit exactly. The arithmetic can't tell that from a hair over, so sinking that's
over a limit by no more than a trillionth of the limit counts as reaching it. That's 0.000001 mm at
the largest limit. Each well's effect on a cell is counted in whole femtometers, which leaves out
less than 0.001 mm for each billion m3/day that's pumped.

**Allowances depend on the cell size, so compare policies at one cell size.** A limit holds for each
cell as a whole, and the ground near a well sinks more than its cell does. With each cell of the
Jakarta example split into 9 × 9, and each well in the middle, the supply falls from 33,919 to
26,117 m3/day. On that finer map the example's own plan breaks all five limits, and sinks South by
410 mm against its limit of 250.

The time depends mostly on how many cells end at their limit, and in uniform ground thousands do.
These times are for four cores. With shares the search runs twice, which can take twice as long.

| Cells | Wells | Ground | Time |
|---|---|---|---|
| 120 × 120 | 4,500 | Varied, with 3 aquifers | About 10 s, in 0.7 GB |
| 120 × 120 | 4,760, in every third cell | Uniform | 30 s, or up to 3 minutes under tight clay |
| 120 × 120 | 14,280, in every cell | Varied | About 30 s |
| 120 × 120 | 14,280, in every cell | Uniform, or nearly | Up to 3 minutes, in 3.5 GB |
| 200 × 200 | 5,000 | Varied | About a minute, in 2.3 GB |

## What's proved, and what's tested

The proofs start from a scenario, shares and a cap that have been read, and end at the report or the
refusal, before it's printed. The main claims are on `run`, in [src/study.stet](src/study.stet) and
[src/capping.stet](src/capping.stet). They don't show that the command finishes, or that it can't
crash. Without shares, a well's guarantee is its protected minimum. The bound is the supply, plus
whatever more the report's first line says might be possible.

It's proved that:
- A report lists every well once, in order, with its own minimum and request, and a whole allowance
  from the one to the other.
- With shares, the report has each well's guarantee, and no allowance is less. The general share is
  the one that was given, if it wasn't `max`.
- The supply is the sum of the allowances, and the bound is at least the supply.
- With a cap, no allowance is more than the cap or less than its well's protected minimum, and no
  request is raised. The report has the cap, and the total that it takes off the requests.
- A cap is refused exactly when it's below some well's minimum. Otherwise the rest of the report, or
  the refusal, is that of the scenario with its larger requests cut to the cap. So the other proofs
  here hold with a cap too, for the capped requests.

The other proofs rely on the command's table of how far each land cell sinks for each cubic meter
per day from each well. That table is only tested, and so is refusing a scenario as bad input when
the table can't be made. If the table is made and is right, it's proved that:
- No land cell on the map sinks past the limit of the district that it's in, by more than a
  trillionth of that limit. Below, a limit is broken only by more than that.
- There's a plan exactly when the guarantees break no limit. If they do break one, so would any
  other allowances that meet them.
- A refusal blames the minimums exactly when they alone break a limit, and otherwise the guarantees.
  It names exactly the districts whose limits those break.
- The share that `max` finds is the largest that has a plan, to a tenth of a percent. So is the
  share that a refusal says every well could have, if no district had its own.
- Each well has the names of exactly the districts that constrain it, and every well that's cut has
  at least one.
- No plan in whole cubic meters that keeps to the guarantees, the requests and the limits supplies
  more than the bound. So if the bound equals the supply, the plan is the best possible.

These are only tested:
- The water levels, by the balance of water in every cell, and against De Glee's formula for a leaky
  aquifer. Which ground has no path to water is compared with a flood fill.
- The table of sinking, by hand and by solving the levels again with all the wells pumping.
- That sinking which exactly reaches a limit is allowed, and breaks a limit 0.001 mm lower, for limits
  of every size and up to a billion m3/day in all.
- That the bound is close to the supply. The proofs would allow a poor plan with a high bound. The
  search is compared with every plan for up to 5 wells, and with a best total that's known by
  construction for up to 60. With 4,500 wells in varied ground, the bound has to be within 0.05% of
  the supply. Where most wells get a cubic meter or none, it can be over 25% above the supply.
  Settling for an estimate is tested to lose at most 1%, besides a cubic meter for each well.
- The figures for sinking and water levels in a report or a refusal, and each district's worst cell.
- The figures in "Supply by district", and the supply without shares, which are compared with a run
  that has no shares. That supply may be short of the best, and only that run shows its bound.
- Which well is named when a cap is too low.
- Reading the scenario, `--limit`, `--share` and `--cap`, the map, the printed report and its JSON,
  and the exit codes.
- That a scenario gets the same plan on one core as on several, and that a deep search takes little
  memory.
- That 16 kinds of ground, at Jakarta's size, each take under four times as long as a typical
  one, and under three times as long with shares as without. That's in
  [slow/speed.py](slow/speed.py), which is run by hand.
- That wells in every cell or every third cell of uniform ground take under three minutes, with a gap
  within 2% of the supply. That's in [slow/many_wells.py](slow/many_wells.py), also run by hand.
- That unused sea or outside cells change nothing that's solved, and cost little time.

The drawn scenarios have 1 to 3 aquifers and 1 to 4 districts, with and without a water table, and
with cells of no transmissivity or no storage. Nothing has been compared with field data.

That the table has a number for every well and land cell is checked on every run, as are indexes and
overflow wherever they aren't proved safe. A failed check stops the command with exit code 101.
