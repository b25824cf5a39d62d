#!/usr/bin/env python3
"""Open sea costs little more than reading and printing it."""
import json
import os
import subprocess

COLUMNS, LAND_ROWS = 720, 20
clay = {"thickness_m": 30, "conductivity_m_per_day": 2e-4, "specific_storage_per_m": 1e-3}


def run(sea_rows):
    """Returns the wells' results and the processor time, which other scripts disturb less than the clock's."""
    scenario = {
        "cell_size_m": 250,
        "map": ["~ " * COLUMNS] * sea_rows + ["A " * COLUMNS] * LAND_ROWS,
        "districts": [{"code": "A", "name": "A", "limit_mm": 300}],
        "water_table_m": 0,
        "aquifers": [{"name": name, "transmissivity_m2_per_day": 200, "coast_level_m": 0, "clay_above": clay}
                     for name in "abc"],
        "wells": [
            {"name": str(number), "row": sea_rows + 1 + number % LAND_ROWS, "column": 1 + number * 4 // 25,
             "aquifer": "c", "requested_m3_per_day": 20, "minimum_m3_per_day": 0}
            for number in range(4500)
        ],
    }
    start = os.times().children_user
    finished = subprocess.run([os.environ["PROGRAM"], "--json", "-"], input=json.dumps(scenario), text=True,
                              stdout=subprocess.PIPE, check=True)
    return json.loads(finished.stdout)["wells"], os.times().children_user - start


wells_by_shore, seconds_by_shore = run(sea_rows=1)
wells, seconds = run(sea_rows=700)
assert seconds < 3 * seconds_by_shore, (seconds, seconds_by_shore)
assert wells == wells_by_shore
