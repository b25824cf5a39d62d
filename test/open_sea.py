#!/usr/bin/env python3
"""Open sea costs little more than reading and printing it."""
import os

import harness

COLUMNS, LAND_ROWS = 720, 20


def run(sea_rows):
    """Returns the wells' results and the processor time, which other scripts disturb less than the clock's."""
    wells = [
        harness.well(number, row=sea_rows + 1 + number % LAND_ROWS, column=1 + number * 4 // 25, aquifer="c",
                     requested=20)
        for number in range(4500)
    ]
    aquifers = [harness.aquifer(name) for name in "abc"]
    source = harness.scenario(harness.plain_map(COLUMNS, LAND_ROWS, sea_rows), aquifers, wells)
    start = os.times().children_user
    return harness.report_for(source)["wells"], os.times().children_user - start


wells_by_shore, seconds_by_shore = run(sea_rows=1)
wells, seconds = run(sea_rows=700)
assert seconds < 3 * seconds_by_shore, (seconds, seconds_by_shore)
assert wells == wells_by_shore
