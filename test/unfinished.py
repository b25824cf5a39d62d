#!/usr/bin/env python3
"""A search that runs out of work says what it couldn't rule out, and ends the same way on one core."""
import json
import os
import subprocess

# Uniform ground has too many nearly equal plans to try them all. There are enough cells, wells and
# limits that matter for the work to be divided among cores.
SIDE = 34
clay = {"thickness_m": 30, "conductivity_m_per_day": 1e-3, "specific_storage_per_m": 1e-3}
scenario = {
    "cell_size_m": 500,
    "map": [" ".join("A" * SIDE)] * SIDE,
    "districts": [{"code": "A", "name": "A", "limit_mm": 30}],
    "water_table_m": 0,
    "aquifers": [{"name": "sand", "transmissivity_m2_per_day": 200, "coast_level_m": 0, "clay_above": clay}],
    "wells": [
        {"name": f"{row} {column}", "row": row, "column": column, "aquifer": "sand",
         "requested_m3_per_day": 1000, "minimum_m3_per_day": 0}
        for row in range(1, SIDE + 1, 3) for column in range(1, SIDE + 1, 3)
    ],
}


def run(*options):
    return subprocess.run([os.environ["PROGRAM"], *options, "-"], input=json.dumps(scenario), text=True,
                          stdout=subprocess.PIPE, check=True).stdout


printed = run("--json")
report = json.loads(printed)
supply = report["supply_m3_per_day"]
gap = report["supply_bound_m3_per_day"] - supply
assert supply == sum(well["allowance_m3_per_day"] for well in report["wells"])

# Rounding loses less than a cubic meter for each well.
assert 0 < gap < len(scenario["wells"]), gap
assert run().splitlines()[0] == (f"Supply: {supply:,} of the 144,000 m3/day requested. "
                                 f"The best possible plan supplies at most {gap} more.")

if hasattr(os, "sched_setaffinity"):
    os.sched_setaffinity(0, {min(os.sched_getaffinity(0))})
assert run("--json") == printed
