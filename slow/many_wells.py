#!/usr/bin/env python3
"""Wells all over uniform ground get a plan in three minutes, with a gap within 2% of its supply.

The time is for four cores, so run this while they're idle:

    stet build && PROGRAM=tmp/main slow/many_wells.py
"""
import json
import os
import random
import subprocess
import sys
import time

SIDE = 120
MAX_SECONDS = 180


def scenario(conductivity=2e-4, requested=100, spacing=1, layers=1, shuffled=False):
    clay = {"thickness_m": 30, "conductivity_m_per_day": conductivity, "specific_storage_per_m": 1e-3}
    rng = random.Random(1)
    wells = [
        {"name": f"{row} {column}", "row": row, "column": column, "aquifer": str(rng.randrange(layers)),
         "requested_m3_per_day": requested, "minimum_m3_per_day": 0}
        for row in range(2, SIDE + 1) for column in range(1, SIDE + 1) if (row + column) % spacing == 0
    ]
    if shuffled:
        rng.shuffle(wells)

    return json.dumps({
        "cell_size_m": 250,
        "map": ["~ " * SIDE] + ["A " * SIDE] * (SIDE - 1),
        "districts": [{"code": "A", "name": "A", "limit_mm": 300}],
        "water_table_m": 0,
        "aquifers": [{"name": str(layer), "transmissivity_m2_per_day": 200, "coast_level_m": 0, "clay_above": clay}
                     for layer in range(layers)],
        "wells": wells,
    })


def passes(case, max_gap):
    source, start = scenario(**case), time.monotonic()
    try:
        run = subprocess.run([os.environ["PROGRAM"], "--json", "-"], input=source, text=True,
                             stdout=subprocess.PIPE, check=True, timeout=MAX_SECONDS)
    except subprocess.TimeoutExpired:
        print(f"too slow {case}", flush=True)
        return False

    report = json.loads(run.stdout)
    gap = report["supply_bound_m3_per_day"] / report["supply_m3_per_day"] - 1
    print(f"{time.monotonic() - start:5.1f} s, gap {gap:.2%}  {case}", flush=True)
    return gap <= max_gap


# Most cells end at their limit, whether the wells act together across the map or almost alone.
may_stop_short = [dict(), dict(conductivity=1e-6), dict(conductivity=2e-3, shuffled=True),
                  dict(conductivity=2e-2, requested=2000)]

# There's time to finish these, so they have to keep a far smaller gap.
must_finish = [dict(conductivity=1e-6, requested=2000, spacing=3), dict(layers=3)]

results = [passes(case, 0.02) for case in may_stop_short] + [passes(case, 0.001) for case in must_finish]
sys.exit(0 if all(results) else 1)
