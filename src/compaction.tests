import ./samples { leaky_plain, random_scenario, well_at }

// Each clay passes 5 square meters a day, so a cubic meter a day loses 0.2 m across it.
test "a column of two clays matches a calculation by hand" {
  var basin = leaky_plain(1, 100.0)
  basin.aquifers.push(basin.aquifers[0])
  rates = sinking_rates(basin, Flow.new(basin), [well_at(0, 0), well_at(0, 1)])

  // Each clay shrinks 20 mm for each meter. The mean drawdowns are 0.1 and 0.2 m for the shallow
  // well, and 0.1 and 0.3 m for the deep one.
  expect (rates[0][0] - 6_000_000_000_000).abs() <= 1
  expect (rates[1][0] - 8_000_000_000_000).abs() <= 1
}

test "ground that would sink by kilometers is refused" {
  basin = leaky_plain(1, 0.001)
  expect sinking_rates(basin, Flow.new(basin), [well_at(0, 0)]) fails Implausible { well: "well" }
}

test "the wells' separate effects add up to the compression when they all pump" (seed: u32) {
  sample = random_scenario(seed, 40)
  (basin, wells) = (sample.basin, sample.wells)
  flow = Flow.new(basin)
  rates = sinking_rates(basin, flow, wells)
  amounts = wells.map(well => Int(well.demand.requested))
  (before, after) = (flow.water_levels([], []), flow.water_levels(wells, amounts))
  for site, cell in basin.area.land_cells() {
    var expected = 0.0, above = 0.0, total = 0
    for layer, aquifer in basin.aquifers {
      below = before[flow.node(cell, layer)] - after[flow.node(cell, layer)]
      if aquifer.clay_above is some(clay) {
        expected += (above + below) / 2.0 * clay.thickness[cell] * clay.specific_storage[cell]
      }

      above = below
    }

    for well, amount in amounts { total += amount * rates[well][site] }
    expect (F64(total) / 1e15).is_near(expected, 1e-11)
  }
}
