#!/usr/bin/env python3
"""A closed, uniform basin with two wells in every cell is full of ties, which once stalled the search."""
import json
import os
import re
import subprocess

SIDE = 40
clay = {"thickness_m": 30, "conductivity_m_per_day": 1e-5, "specific_storage_per_m": 1e-3}
scenario = {
    "cell_size_m": 500,
    "map": [" ".join("A" * SIDE)] * SIDE,
    "districts": [{"code": "A", "name": "A", "limit_mm": 300}],
    "water_table_m": 0,
    "aquifers": [
        {"name": name, "transmissivity_m2_per_day": 200, "coast_level_m": 0, "clay_above": clay}
        for name in ("upper", "lower")
    ],
    "wells": [
        {"name": f"{aquifer} {row} {column}", "row": row, "column": column, "aquifer": aquifer,
         "requested_m3_per_day": 10000, "minimum_m3_per_day": 0}
        for row in range(1, SIDE + 1) for column in range(1, SIDE + 1) for aquifer in ("upper", "lower")
    ],
}

run = subprocess.run([os.environ["PROGRAM"], "-"], input=json.dumps(scenario), text=True,
                     stdout=subprocess.PIPE, check=True, timeout=100)
supply = int(re.match(r"Supply: (\d+) ", run.stdout)[1])

# By hand: pumping the upper aquifer evenly sinks the ground 45 mm for each meter of drawdown, so the
# limit allows 6.67 m. That draws 888.9 m3/day through the top clay. Whole amounts can't be quite even.
assert 880 <= supply <= 888, supply
