#!/usr/bin/env python3
"""A scenario of Jakarta's size takes about as long whatever its ground is like, and shares don't triple that.

Times are compared with a typical scenario's on the same machine, so run this while it's idle:

    stet build && PROGRAM=tmp/main slow/speed.py
"""
import random
import subprocess
import sys
import time
from pathlib import Path

sys.path.insert(0, str(Path(__file__).resolve().parent.parent / "test"))
import harness

SIDE, WELLS = 120, 4500
MAX_TIMES_TYPICAL = 4
MAX_TIMES_WITHOUT_SHARES = 3


def scenario(layers=3, spread=0.3, most_requested=200, cell_size=250, transmissivity=200, conductivity=2e-4):
    rng = random.Random(1)
    aquifers = [
        harness.aquifer(layer, conductivity, transmissivity=harness.varied_grid(rng, SIDE, transmissivity, spread),
                        thickness=harness.varied_grid(rng, SIDE, 30, spread))
        for layer in range(layers)
    ]
    wells = [
        harness.well(number, row=rng.randint(2, SIDE), column=rng.randint(1, SIDE), aquifer=rng.randrange(layers),
                     requested=rng.randint(2, most_requested))
        for number in range(WELLS)
    ]
    return harness.scenario(harness.plain_map(SIDE, SIDE - 1, sea_rows=1), aquifers, wells, cell_size)


def timed_run(source, *options, timeout=None):
    start = time.monotonic()
    report = harness.report_for(source, *options, timeout=timeout)
    seconds = time.monotonic() - start

    # Giving up early would be quick too. Rounding loses less than a cubic meter for each well that's cut.
    cut = sum(bool(well["constrained_by"]) for well in report["wells"])
    assert report["supply_bound_m3_per_day"] - report["supply_m3_per_day"] <= cut
    return seconds, report


def times_with_shares(source, seconds_without):
    """The largest share takes work to find, and half of it leaves more to search."""
    timeout = MAX_TIMES_WITHOUT_SHARES * seconds_without
    seconds_at_max, report = timed_run(source, "--share", "max", timeout=timeout)
    seconds_at_half, _ = timed_run(source, "--share", f"{report['general_share_percent'] / 2:.1f}", timeout=timeout)
    return max(seconds_at_max, seconds_at_half) / seconds_without


# From a few cells to thousands end at their limit, with wells that act together or alone.
cases = [
    dict(layers=layers, spread=spread, most_requested=most_requested, conductivity=conductivity)
    for layers in (1, 3)
    for spread in (0, 0.02, 0.3)
    for most_requested, conductivity in ((2000, 2e-4), (100_000, 2e-2))
]

# A well's effect fades by hundreds of orders of magnitude across the map.
cases += [dict(cell_size=1000, transmissivity=10, conductivity=conductivity) for conductivity in (0.1, 0.5)]

# Few wells are cut, or none, so the run without shares is as quick as any.
cases += [dict(layers=1, spread=0, most_requested=most_requested) for most_requested in (10, 50)]

typical, _ = timed_run(scenario())
print(f"{typical:5.1f} s  typical", flush=True)
too_slow = 0
for case in cases:
    try:
        source = scenario(**case)
        seconds, _ = timed_run(source, timeout=MAX_TIMES_TYPICAL * typical)
        print(f"{seconds:5.1f} s, times {times_with_shares(source, seconds):.1f} with shares  {case}", flush=True)
    except subprocess.TimeoutExpired:
        print(f"too slow {case}", flush=True)
        too_slow += 1

sys.exit(1 if too_slow else 0)
