# Groundwater pumping limits

How much water can a city's wells pump, if no district may sink by more than its limit? This command
answers that for researchers who are studying Jakarta's sinking ground, and who want to compare
limits on pumping.

You give it a map of the districts, the aquifers (the water-bearing layers) with the clay between
them, the coastal water levels, and each well's request and protected minimum. It works out how far
the ground would eventually sink, and gives each well an allowance, so that the total supply is as
large as it can find within the limits. If the protected minimums alone break a limit, it names the
district and gives no plan.

## A first run

Build the command, and run it on a strip of coast that has two districts and three wells:

    stet build
    tmp/main examples/strip.json

It prints this report:

    Supply: 650 of the 1,200 m3/day requested. No plan supplies more.

    Allowances, in m3/day
    Well  Minimum  Requested  Allowance  Level (m)  Constrained by
    Port       50        300        300      -3.68  -
    Mill      100        400        150      -5.20  Coast
    Farm      200        500        200      -7.64  Coast

    Eventual sinking, in mm
    District    Limit    Worst  Where
    Coast     100.000  100.000  row 1, column 3
    Hills     160.000  140.000  row 1, column 5

    Settlement map
       1       5
    1  ~ 3 5 6 7
    Each digit's band starts at (mm)  0: 0  1: 20  2: 40  3: 60  4: 80  5: 100  6: 120  7: 140  8: 160  9: 180
    ~ is sea, and . is outside the model.

Port gets all that it requested, but Mill and Farm are cut, because Coast has reached its limit of
100 mm. A district constrains a well if the well has less than it requested, and one more cubic meter
per day would break that district's limit. The level is the water level in the well's cell. The map
has a digit for each land cell, so the 7 at its right end means from 140 mm up to 160.

The first line says that no plan supplies more. On a larger problem it may say instead how much more
might be possible.

## Before you rely on a result

**Allowances depend on the cell size, so compare policies at one cell size.** A limit holds for each
cell as a whole, and the ground near a well sinks more than its cell does. With each cell of the
Jakarta example split into 9 × 9, and each well in the middle, the supply falls from 33,919 to
26,117 m3/day. On that finer map the example's own plan breaks all five limits, and sinks South by
410 mm against its limit of 250.

The command gives no warning of these three likely mistakes, so check your scenario for them:
- A sea with no transmissivity seals off the coast. A grid that covers only the land may well have 0
  there, and with that the Jakarta example supplies only 13,719 m3/day.
- In a scenario with no clay, nothing can sink, so every request is granted even under a limit of 0.
- A no-data marker such as -9999, in a coast level or a water table that's used, is taken as a real
  level. The reported levels are then wrong, though the allowances don't change.

The model hasn't been compared with field data. The Jakarta example has the city's shape, but its
numbers are invented.

## Comparing policies

These commands run the Jakarta example as it's written, and then under three other policies:

    tmp/main examples/jakarta.json
    tmp/main examples/jakarta.json --limit N=100 --limit W=150
    tmp/main examples/jakarta.json --share max --share N=30
    tmp/main examples/jakarta.json --cap 3000

The options can be used together. `--limit CODE=MM` replaces the limit of the district that has that
code, and can be given once for each district.

### Sharing the cuts

The largest supply usually leaves some wells everything and others their minimums. `--share`
guarantees every well a percent of its request, from 0 to 100, to one decimal place. It can be
repeated, in any order, but the general share and each district can be given only once.

| Setting | Meaning |
|---|---|
| `--share 45` | The general share, which is otherwise 0. |
| `--share N=12.5` | The share of the wells that stand in district N, in place of the general one, even if it's lower. |
| `--share max` | The largest general share that has a plan. Districts' own shares stay as given. |

A well's guarantee is its share of its request, rounded up to a whole cubic meter, or its protected
minimum if that's more. The supply and its bound are then over the plans that meet every guarantee.
The report adds each well's guarantee, each district's share, request and supply, and the supply
without shares, in all and by district. With `--json`, those are:

| In | Fields |
|---|---|
| The report | `general_share_percent`, `supply_without_shares_m3_per_day` |
| Each well | `guaranteed_m3_per_day` |
| Each district | `share_percent`, `requested_m3_per_day`, `supply_m3_per_day`, `supply_without_shares_m3_per_day` |

If the minimums fit but the guarantees break a limit, the refusal gives the sinking under the
guarantees (for `max`, at a general share of 0). It ends with the share that every well could have,
which is what `max` finds when no district has its own.

### Capping every well

`--cap AMOUNT` counts any larger request as that amount, a whole number of m3/day from 0 to
1,000,000,000. It can be given once, with any of the other options. The capped request is then the
well's request everywhere, including in shares and the figures without them. So a well that gets all
of its capped request isn't cut. The report's opening lines end with one more:

    Cap: 3,000 m3/day, which takes 19,000 m3/day off the requests.

With `--json`, those figures are `cap_m3_per_day` and `removed_by_cap_m3_per_day`.

A cap never lowers a protected minimum. One that's below any well's minimum is bad input, and the
message gives the largest minimum, which is the lowest cap that the scenario can have.

## Writing a scenario

A scenario is a JSON file like [examples/strip.json](examples/strip.json). To read it from standard
input, give `-` in place of the file's name.

| Field | Meaning |
|---|---|
| `cell_size_m` | This is the length of a square cell's side. |
| `map` | Each row is a line with a word for each cell: a district's code, `~` for sea, or `.` for outside the model. |
| `districts` | Each has a `code`, a `name` and a `limit_mm`, to three decimal places. |
| `aquifers` | They're listed from the top down. Each has a `name`, `transmissivity_m2_per_day`, `coast_level_m` and `clay_above`, which only the top one may leave out. |
| `clay_above` | It has `thickness_m`, `conductivity_m_per_day` (vertical) and `specific_storage_per_m` (long-term). |
| `water_table_m` | This is the level above the top aquifer's clay. Give it only if there is such a clay. |
| `wells` | Each has a `name`, a `row` and a `column` (from 1, at the top left), its `aquifer`'s name, and a whole `requested_m3_per_day` and `minimum_m3_per_day`. |

Each level and each property of a layer is one number for the whole map, or a list of rows with a
number for each cell. Cells where it isn't used may be `null`. Of the sea, only the cells that
share a side with land are used, for their coast level and their transmissivity. Other sea and
outside cells cost little more than reading and printing them.

## Output and exit codes

With `--json`, the command prints the report as JSON, and adds every cell's settlement and water
levels.

In the printed report, a name under "Constrained by" is put in double quotes if it has a comma or a
double quote, or looks like `-`, and each double quote inside it is doubled.

The exit code is 0 for a plan, 1 if the protected minimums or the guaranteed shares break a limit
(the districts are named on standard error), 2 for bad input, and 3 if the output couldn't be
written. It's 141 if the output was a pipe that closed, and 102 if memory ran out.

## What's proved, and what's tested

A proved statement holds for every input, and a tested one has been checked on examples. In short,
it's proved that a plan keeps to the requests, the guarantees and the limits, given how far each well
sinks the ground. The physics that says how far is only tested.

The proofs start from a scenario, shares and a cap that have been read, and end at the report or the
refusal, before it's printed. They don't show that the command finishes, or that it can't crash.
Without shares, a well's guarantee is its protected minimum. The bound is the supply, plus whatever
more the report's first line says might be possible.

It's proved that:
- A report lists every well once, in order, with its own minimum and request, and a whole allowance
  from the one to the other.
- With shares, the report has each well's guarantee, and no allowance is less. The general share is
  the one that was given, if it wasn't `max`.
- The supply is the sum of the allowances, and the bound is at least the supply.
- With a cap, no allowance is more than the cap or less than its well's protected minimum, and no
  request is raised. The report has the cap, and the total that it takes off the requests.
- A cap is refused exactly when it's below some well's minimum. Otherwise the rest of the report, or
  the refusal, is that of the scenario with its larger requests cut to the cap. So the other proofs
  here hold with a cap too, for the capped requests.

The other proofs rely on the command's table of how far each land cell sinks for each cubic meter
per day from each well. That table is only tested, and so is refusing a scenario as bad input when
the table can't be made. If the table is made and is right, it's proved that:
- No land cell on the map sinks past the limit of the district that it's in, by more than a
  trillionth of that limit. Below, a limit is broken only by more than that.
- There's a plan exactly when the guarantees break no limit. If they do break one, so would any
  other allowances that meet them.
- A refusal blames the minimums exactly when they alone break a limit, and otherwise the guarantees.
  It names exactly the districts whose limits those break.
- The share that `max` finds is the largest that has a plan, to a tenth of a percent. So is the
  share that a refusal says every well could have, if no district had its own.
- Each well has the names of exactly the districts that constrain it, and every well that's cut has
  at least one.
- No plan in whole cubic meters that keeps to the guarantees, the requests and the limits supplies
  more than the bound. So if the bound equals the supply, the plan is the best possible.

The rest is only tested:
- The water levels are tested by the balance of water in every cell, and against De Glee's formula
  for a leaky aquifer. Which ground has no path to water is compared with a flood fill.
- The table of sinking is checked by hand, and by solving the levels again with all the wells pumping.
- Sinking that exactly reaches a limit is allowed, and breaks a limit 0.001 mm lower. That's tested
  for limits of every size, and for up to a billion m3/day in all.
- The proofs would allow a poor plan with a high bound, so tests check that the bound is close to the
  supply. The search is compared with every plan for up to 5 wells, and with a best total that's known
  by construction for up to 60. With 4,500 wells in varied ground, the bound has to be within 0.05% of
  the supply. Where most wells get a cubic meter or none, it can be over 25% above the supply.
  Settling for an estimate is tested to lose at most 1%, besides a cubic meter for each well.
- The figures for sinking and water levels in a report or a refusal, and each district's worst cell,
  are compared with solving the levels directly.
- The figures in "Supply by district", and the supply without shares, are compared with a run that
  has no shares. That supply may be short of the best, and only that run shows its bound.
- Tests cover reading the scenario, `--limit`, `--share` and `--cap`, and which well is named when a
  cap is too low. They also cover the map, the printed report, its JSON and the exit codes.
- One scenario is tested to get the same plan on one core as on several. That test doesn't reach the
  estimate.
- A deep search is tested to take little memory.
- Unused sea or outside cells are tested to change nothing that's solved, and to cost little time.
- [slow/speed.py](slow/speed.py) checks that 16 kinds of ground, at Jakarta's size, each take under
  four times as long as a typical one, and under three times as long with shares as without.
- [slow/many_wells.py](slow/many_wells.py) checks that wells in every cell or every third cell of
  uniform ground take under three minutes, with a gap within 2% of the supply. Both scripts are run
  by hand.

The tests' random scenarios have 1 to 3 aquifers and 1 to 4 districts, with and without a water
table, and with cells of no transmissivity or no storage.

That the table has a number for every well and land cell is checked on every run, as are indexes and
overflow wherever they aren't proved safe. A failed check stops the command with exit code 101.

## How it works

### The model

Water flows sideways through the aquifers, and vertically through the clay. The levels in sea cells
and the water table are held, and no water crosses the map's other edges. Each clay shrinks by its
specific storage, times its thickness, times the mean drawdown of its two sides. The model is linear
and steady: it leaves out time, aquifers that run dry, and clay's memory of earlier loads.

A limit holds at its district's worst cell, and sinking may reach it exactly. The arithmetic can't
tell that from a hair over, so sinking that's over a limit by no more than a trillionth of the limit
counts as reaching it. That's 0.000001 mm at the largest limit. Each well's effect on a cell is
counted in whole femtometers, which leaves out less than 0.001 mm for each billion m3/day that's
pumped.

### The search

The command first finds the best amounts with fractions allowed, and then searches for the best whole
amounts, for a fixed amount of work. If the first part takes too much work, it rounds an estimate
instead, so long as that's within 1% of the best. If the estimate never gets within 1%, the search
goes on without a limit.

If the search stops short, or uses an estimate, the report's first line gives the gap, which is how
much more might be possible. Where wells get only a few cubic meters each, rounding can take the gap
past 2%, with or without an estimate. Work is counted in steps, so the plan doesn't depend on the
machine's speed.

### How long it takes

The time depends mostly on how many cells end at their limit, and in uniform ground thousands do.
These times are for four cores, and they're rough: the run with a well in every third cell has taken
both 30 s and 41 s. With shares the search runs twice, which can take twice as long.

| Cells | Wells | Ground | Time |
|---|---|---|---|
| 120 × 120 | 4,500 | Varied, with 3 aquifers | About 10 s, in 0.7 GB |
| 120 × 120 | 4,760, in every third cell | Uniform | About 40 s, or up to 3 minutes under tight clay |
| 120 × 120 | 14,280, in every cell | Varied | About 30 s |
| 120 × 120 | 14,280, in every cell | Uniform, or nearly | Up to 3 minutes, in 3.5 GB |
| 200 × 200 | 5,000 | Varied | About a minute, in 2.3 GB |

## Working on the code

To check a change, run `stet prove --thorough` and then `stet test --thorough --scripts`.
[NOTES.md](NOTES.md) has the rules that must always hold, and the smaller ones that this page leaves
out.

Start with `run` in [src/study.stet](src/study.stet). The main claims are there and in
[src/capping.stet](src/capping.stet), and [src/promises.stet](src/promises.stet) defines their terms.
Those definitions and the tests' slow models are kept apart from the code that they check, however
alike they look, so that one slip can't change both.

Most modules have their tests beside them, and the tests of the whole command are in src/main.tests
and src/command. Each file in test/reports has a command's arguments on its first line, and then the
exact output. The scripts in test and slow run the built program on large scenarios.
