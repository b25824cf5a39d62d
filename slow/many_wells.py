#!/usr/bin/env python3
"""Wells all over uniform ground get a plan in three minutes, with a gap within 2% of its supply.

The time is for four cores, so run this while they're idle:

    stet build && PROGRAM=tmp/main slow/many_wells.py
"""
import random
import subprocess
import sys
import time
from pathlib import Path

sys.path.insert(0, str(Path(__file__).resolve().parent.parent / "test"))
import harness

SIDE = 120
MAX_SECONDS = 180


def scenario(conductivity=2e-4, requested=100, spacing=1, layers=1, shuffled=False):
    rng = random.Random(1)
    wells = [
        harness.well(f"{row} {column}", row, column, rng.randrange(layers), requested)
        for row in range(2, SIDE + 1) for column in range(1, SIDE + 1) if (row + column) % spacing == 0
    ]
    if shuffled:
        rng.shuffle(wells)

    aquifers = [harness.aquifer(layer, conductivity) for layer in range(layers)]
    return harness.scenario(harness.plain_map(SIDE, SIDE - 1, sea_rows=1), aquifers, wells)


def passes(case, max_gap):
    source, start = scenario(**case), time.monotonic()
    try:
        report = harness.report_for(source, timeout=MAX_SECONDS)
    except subprocess.TimeoutExpired:
        print(f"too slow {case}", flush=True)
        return False

    gap = report["supply_bound_m3_per_day"] / report["supply_m3_per_day"] - 1
    print(f"{time.monotonic() - start:5.1f} s, gap {gap:.2%}  {case}", flush=True)
    return gap <= max_gap


# Most cells end at their limit, whether the wells act together across the map or almost alone.
may_stop_short = [dict(), dict(conductivity=1e-6), dict(conductivity=2e-3, shuffled=True),
                  dict(conductivity=2e-2, requested=2000)]

# There's time to finish these, so they have to keep a far smaller gap.
must_finish = [dict(conductivity=1e-6, requested=2000, spacing=3), dict(layers=3)]

results = [passes(case, 0.02) for case in may_stop_short] + [passes(case, 0.001) for case in must_finish]
sys.exit(0 if all(results) else 1)
