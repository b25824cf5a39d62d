#!/usr/bin/env python3
"""A closed, uniform basin with two wells in every cell is full of ties, which once stalled the search."""
import re

import harness

SIDE = 40
LAYERS = ("upper", "lower")
wells = [
    harness.well(f"{layer} {row} {column}", row, column, layer, requested=10000)
    for row in range(1, SIDE + 1) for column in range(1, SIDE + 1) for layer in LAYERS
]
aquifers = [harness.aquifer(layer, conductivity=1e-5) for layer in LAYERS]
source = harness.scenario(harness.plain_map(SIDE, SIDE), aquifers, wells, cell_size=500)

supply = int(re.match(r"Supply: (\d+) ", harness.run(source, timeout=100).stdout)[1])

# By hand: pumping the upper aquifer evenly sinks the ground 45 mm for each meter of drawdown, so the
# limit allows 6.67 m. That draws 888.9 m3/day through the top clay. Whole amounts can't be quite even.
assert 880 <= supply <= 888, supply
