#!/usr/bin/env python3
"""A search that runs out of work says what it couldn't rule out, and ends the same way on one core."""
import json
import os

import harness

# Uniform ground has too many nearly equal plans to try them all. There are enough cells, wells and
# limits that matter for the work to be divided among cores.
SIDE = 34
wells = [
    harness.well(f"{row} {column}", row, column, "sand", requested=1000)
    for row in range(1, SIDE + 1, 3) for column in range(1, SIDE + 1, 3)
]
source = harness.scenario(harness.plain_map(SIDE, SIDE), [harness.aquifer("sand", conductivity=1e-3)], wells,
                          cell_size=500, limits={"A": 30})

printed = harness.run(source, "--json").stdout
report = json.loads(printed)
supply = report["supply_m3_per_day"]
gap = report["supply_bound_m3_per_day"] - supply
assert supply == sum(well["allowance_m3_per_day"] for well in report["wells"])

# Rounding loses less than a cubic meter for each well.
assert 0 < gap < len(wells), gap
assert harness.run(source).stdout.splitlines()[0] == (
    f"Supply: {supply:,} of the 144,000 m3/day requested. The best possible plan supplies at most {gap} more.")

if hasattr(os, "sched_setaffinity"):
    os.sched_setaffinity(0, {min(os.sched_getaffinity(0))})
assert harness.run(source, "--json").stdout == printed
