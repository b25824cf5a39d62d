#!/usr/bin/env python3
"""A scenario of Jakarta's size takes about as long whatever its ground is like, and shares don't triple that.

Times are compared with a typical scenario's on the same machine, so run this while it's idle:

    stet build && PROGRAM=tmp/main slow/speed.py
"""
import json
import math
import os
import random
import subprocess
import sys
import time

SIDE, WELLS = 120, 4500
MAX_TIMES_TYPICAL = 4
MAX_TIMES_WITHOUT_SHARES = 3


def scenario(layers=3, spread=0.3, most_requested=200, cell_size=250, transmissivity=200, conductivity=2e-4):
    rng = random.Random(1)

    def grid(typical):
        return [[typical * math.exp(rng.gauss(0, spread)) for _ in range(SIDE)] for _ in range(SIDE)]

    return json.dumps({
        "cell_size_m": cell_size,
        "map": [" ".join("~" * SIDE)] + [" ".join("A" * SIDE)] * (SIDE - 1),
        "districts": [{"code": "A", "name": "A", "limit_mm": 300}],
        "water_table_m": 0,
        "aquifers": [
            {"name": str(layer), "transmissivity_m2_per_day": grid(transmissivity), "coast_level_m": 0,
             "clay_above": {"thickness_m": grid(30), "conductivity_m_per_day": conductivity,
                            "specific_storage_per_m": 1e-3}}
            for layer in range(layers)
        ],
        "wells": [
            {"name": f"well {number}", "row": rng.randint(2, SIDE), "column": rng.randint(1, SIDE),
             "aquifer": str(rng.randrange(layers)), "requested_m3_per_day": rng.randint(2, most_requested),
             "minimum_m3_per_day": 0}
            for number in range(WELLS)
        ],
    })


def timed_run(source, *options, timeout=None):
    start = time.monotonic()
    run = subprocess.run([os.environ["PROGRAM"], "--json", *options, "-"], input=source, text=True,
                         stdout=subprocess.PIPE, check=True, timeout=timeout)
    seconds = time.monotonic() - start

    # Giving up early would be quick too. Rounding loses less than a cubic meter for each well that's cut.
    report = json.loads(run.stdout)
    cut = sum(bool(well["constrained_by"]) for well in report["wells"])
    assert report["supply_bound_m3_per_day"] - report["supply_m3_per_day"] <= cut
    return seconds, report


def times_with_shares(source, seconds_without):
    """The largest share takes work to find, and half of it leaves more to search."""
    timeout = MAX_TIMES_WITHOUT_SHARES * seconds_without
    seconds_at_max, report = timed_run(source, "--share", "max", timeout=timeout)
    seconds_at_half, _ = timed_run(source, "--share", f"{report['general_share_percent'] / 2:.1f}", timeout=timeout)
    return max(seconds_at_max, seconds_at_half) / seconds_without


# From a few cells to thousands end at their limit, with wells that act together or alone.
cases = [
    dict(layers=layers, spread=spread, most_requested=most_requested, conductivity=conductivity)
    for layers in (1, 3)
    for spread in (0, 0.02, 0.3)
    for most_requested, conductivity in ((2000, 2e-4), (100_000, 2e-2))
]

# A well's effect fades by hundreds of orders of magnitude across the map.
cases += [dict(cell_size=1000, transmissivity=10, conductivity=conductivity) for conductivity in (0.1, 0.5)]

# Few wells are cut, or none, so the run without shares is as quick as any.
cases += [dict(layers=1, spread=0, most_requested=most_requested) for most_requested in (10, 50)]

typical, _ = timed_run(scenario())
print(f"{typical:5.1f} s  typical", flush=True)
too_slow = 0
for case in cases:
    try:
        source = scenario(**case)
        seconds, _ = timed_run(source, timeout=MAX_TIMES_TYPICAL * typical)
        print(f"{seconds:5.1f} s, times {times_with_shares(source, seconds):.1f} with shares  {case}", flush=True)
    except subprocess.TimeoutExpired:
        print(f"too slow {case}", flush=True)
        too_slow += 1

sys.exit(1 if too_slow else 0)
