"""Builds scenarios and runs the built program, for the scripts here and in slow/."""
import json
import math
import os
import subprocess

STORAGE = 1e-3


def aquifer(name, conductivity=2e-4, transmissivity=200, thickness=30):
    """An aquifer and the clay above it. Each property is a number or a grid."""
    return {
        "name": str(name), "transmissivity_m2_per_day": transmissivity, "coast_level_m": 0,
        "clay_above": {"thickness_m": thickness, "conductivity_m_per_day": conductivity,
                       "specific_storage_per_m": STORAGE},
    }


def well(name, row, column, aquifer, requested, minimum=0):
    return {"name": str(name), "row": row, "column": column, "aquifer": str(aquifer),
            "requested_m3_per_day": requested, "minimum_m3_per_day": minimum}


def varied_grid(rng, side, typical, spread):
    return [[typical * math.exp(rng.gauss(0, spread)) for _ in range(side)] for _ in range(side)]


def plain_map(columns, land_rows, sea_rows=0):
    """Rows of sea, and then rows of district A."""
    return [["~"] * columns] * sea_rows + [["A"] * columns] * land_rows


def scenario(cells, aquifers, wells, cell_size=250, limits={"A": 300}):
    """Returns a scenario's JSON. Every held level is 0, and each district is named by its code."""
    return json.dumps({
        "cell_size_m": cell_size,
        "map": [" ".join(row) for row in cells],
        "districts": [{"code": code, "name": code, "limit_mm": limit} for code, limit in limits.items()],
        "water_table_m": 0,
        "aquifers": aquifers,
        "wells": wells,
    })


def run(source, *options, exit_code=0, timeout=None):
    """Runs $PROGRAM on a scenario's JSON, checks its exit code, and returns the finished process."""
    finished = subprocess.run([os.environ["PROGRAM"], *options, "-"], input=source, text=True,
                              capture_output=True, timeout=timeout)
    assert finished.returncode == exit_code, (finished.returncode, finished.stderr)
    return finished


def report_for(source, *options, timeout=None):
    return json.loads(run(source, "--json", *options, timeout=timeout).stdout)
