#!/usr/bin/env python3
"""Runs a scenario of Jakarta's size, with shares, a cap and neither, and checks it against the physics, cell by cell."""
import math
import random

import harness

SIDE, LAYERS, WELLS, CELL_SIZE = 120, 3, 4500, 250
CONDUCTIVITY = 2e-4
rng = random.Random(1)


def district_at(row, column):
    return row * 6 // SIDE * 7 + column * 7 // SIDE


transmissivity = [harness.varied_grid(rng, SIDE, 200, spread=0.3) for _ in range(LAYERS)]
thickness = [harness.varied_grid(rng, SIDE, 30, spread=0.3) for _ in range(LAYERS)]
limits = [rng.randint(300, 400) for _ in range(42)]
wells = [
    harness.well(number, row=rng.randint(2, SIDE), column=rng.randint(1, SIDE), aquifer=rng.randrange(LAYERS),
                 requested=rng.randint(2, 200), minimum=rng.randint(0, 2))
    for number in range(WELLS)
]

# The first row is sea. Every held level is 0, so a drawdown is just the negative of a level.
source = harness.scenario(
    [[str(district_at(row, column)) if row else "~" for column in range(SIDE)] for row in range(SIDE)],
    [harness.aquifer(layer, CONDUCTIVITY, transmissivity[layer], thickness[layer]) for layer in range(LAYERS)],
    wells,
    cell_size=CELL_SIZE,
    limits={str(district): limit for district, limit in enumerate(limits)},
)


def level(report, layer, row, column):
    return 0 if layer < 0 or row == 0 else report["aquifers"][layer]["water_level_m"][row][column]


def inflow(report, layer, row, column):
    here, total = level(report, layer, row, column), 0
    for r, c in ((row - 1, column), (row + 1, column), (row, column - 1), (row, column + 1)):
        if r < SIDE and 0 <= c < SIDE:
            resistance = 0.5 / transmissivity[layer][row][column] + 0.5 / transmissivity[layer][r][c]
            total += (level(report, layer, r, c) - here) / resistance
    for other, clay in ((layer - 1, layer), (layer + 1, layer + 1)):
        if clay < LAYERS:
            gradient = (level(report, other, row, column) - here) / thickness[clay][row][column]
            total += CONDUCTIVITY * gradient * CELL_SIZE**2
    return total


def checked_report(*options, cap=None):
    report = harness.report_for(source, *options, *([] if cap is None else ["--cap", str(cap)]))

    assert [well["name"] for well in report["wells"]] == [well["name"] for well in wells]
    pumped = {}
    for well, result in zip(wells, report["wells"]):
        allowance = result["allowance_m3_per_day"]
        requested = well["requested_m3_per_day"] if cap is None else min(well["requested_m3_per_day"], cap)
        assert type(allowance) is int
        assert well["minimum_m3_per_day"] <= allowance <= requested == result["requested_m3_per_day"]
        assert bool(result["constrained_by"]) == (allowance < requested)
        place = (int(well["aquifer"]), well["row"] - 1, well["column"] - 1)
        pumped[place] = pumped.get(place, 0) + allowance

    supply = report["supply_m3_per_day"]
    assert supply == sum(pumped.values())
    assert supply <= report["supply_bound_m3_per_day"] <= supply * 1.0005

    for row in range(1, SIDE):
        for column in range(SIDE):
            sinking_mm = 0
            for layer in range(LAYERS):
                assert abs(inflow(report, layer, row, column) - pumped.get((layer, row, column), 0)) < 1e-8
                drawdown = -(level(report, layer - 1, row, column) + level(report, layer, row, column)) / 2
                sinking_mm += 1000 * harness.STORAGE * thickness[layer][row][column] * drawdown
            assert sinking_mm <= limits[district_at(row, column)] + 1e-6
            assert -1e-6 <= report["settlement_mm"][row][column] - sinking_mm <= 0.001 + 1e-6
    return report


plain = checked_report()
shared = checked_report("--share", "max", "--share", "0=0.5")
assert shared["supply_without_shares_m3_per_day"] == plain["supply_m3_per_day"]

general_tenths = round(10 * shared["general_share_percent"])
assert general_tenths > 5
supplies_without = [0] * len(limits)
for well, result, without in zip(wells, shared["wells"], plain["wells"]):
    district = district_at(well["row"] - 1, well["column"] - 1)
    tenths = 5 if district == 0 else general_tenths
    guarantee = max(well["minimum_m3_per_day"], math.ceil(well["requested_m3_per_day"] * tenths / 1000))
    assert result["guaranteed_m3_per_day"] == guarantee <= result["allowance_m3_per_day"]
    supplies_without[district] += without["allowance_m3_per_day"]
assert [district["supply_without_shares_m3_per_day"] for district in shared["districts"]] == supplies_without

refusal = harness.run(source, "--json", "--share", str((general_tenths + 1) / 10), "--share", "0=0.5", exit_code=1)
assert "the guaranteed shares break" in refusal.stderr

capped = checked_report(cap=150)
assert capped["removed_by_cap_m3_per_day"] == sum(max(well["requested_m3_per_day"] - 150, 0) for well in wells)
assert capped["supply_m3_per_day"] <= plain["supply_bound_m3_per_day"]
assert any(well["constrained_by"] for well in capped["wells"])
