import math { tau }
import random { Rng }
import ./input
import ./samples { are_neighbors, dry_cells, leaky_plain, random_basin, random_scenario, well_at }
import ./scenario { Aquifer, Ground }

fn strip(map: Str, transmissivity: Str) -> Basin {
  text = `
    {"cell_size_m": 100, "map": ["MAP"], "wells": [],
     "districts": [{"code": "A", "name": "A", "limit_mm": 0}],
     "aquifers": [{"name": "sand", "transmissivity_m2_per_day": VALUES, "coast_level_m": 1}]}
    `
  input.read_scenario(text.replace("MAP", map).replace("VALUES", transmissivity)).basin
}

test "the level falls in a straight line from the coast to a well, and is flat behind it" {
  flow = Flow.new(strip("~ A A A", "50"))
  for (amount, expected) in [(0, [1.0, 1.0, 1.0]), (100, [-1.0, -3.0, -3.0])] {
    levels = flow.water_levels([well_at(2, 0)], [amount])
    for node, level in expected { expect levels[node].is_near(level, 1e-14) }
  }
}

test "ground that no water can reach is refused" {
  expect Flow.new(each(strip("~ A . A", "50"), strip("~ A A A", "[[5, 5, 5, 0]]"))) fails NoSupply {
    aquifer: "sand",
    position: Position { row: 1, column: 4 },
  }
}

test "a basin is refused exactly when flooding it leaves a cell dry" (seed: u32) {
  var rng = random.new(seed)
  basin = random_basin(edit rng, 1)
  dry = dry_cells(basin).map(cell => basin.area.position(cell))
  _ = Flow.new(basin) catch refusal {
    expect dry.has(refusal.position)
    return
  }

  expect dry.is_empty()
}

// De Glee's solution is Q / (2 pi T) * K0(distance / leakage length). K0's values are from tables.
test "the drawdown around a well in a leaky aquifer matches the textbook's" {
  flow = Flow.new(leaky_plain(41, 250.0))
  center = 20 * 41 + 20
  drawdowns = flow.unit_drawdowns([well_at(center, 0)])
  for (cells_away, k0) in [(4, 0.42102), (8, 0.11389)] {
    expected = k0 / (tau * 500.0)
    expect drawdowns[flow.node(center + cells_away, 0)][0].is_near(expected, 0.02 * expected)
  }
}

// The drawdown falls about a hundredfold in each cell. Processors are many times slower on numbers
// that are nearer to zero than 2.2e-308.
test "a drawdown that fades out reaches zero without passing through slow numbers" {
  var basin = leaky_plain(14, 10_000.0)
  basin.area = Area { ..basin.area, rows: 1, columns: 196 }
  drawdowns = Flow.new(basin).unit_drawdowns([well_at(0, 0)]).map(lanes => lanes[0])
  expect drawdowns[0] > 0.0 and drawdowns[195] == 0.0
  expect drawdowns.count(drawdown => 0.0 < drawdown < 2.3e-308) == 0
}

// Works out what flows into a cell from Darcy's law, without the network.
fn net_inflow(basin: Basin, cell: Size, layer: Size, level_at: fn(Size, Size) -> F64) -> F64 {
  (area, aquifer, width) = (basin.area, basin.aquifers[layer], basin.cell_size)
  here = level_at(cell, layer)
  var inflow = 0.0
  for other, ground in area.cells {
    if ground is :outside or not are_neighbors(area, cell, other) { continue }
    there = if ground is :sea { aquifer.coast_level[other] } else { level_at(other, layer) }
    resistance = 0.5 / aquifer.transmissivity[cell] + 0.5 / aquifer.transmissivity[other]
    inflow += (there - here) / resistance
  }

  for below in layer..min(layer + 2, basin.aquifers.size) {
    clay = basin.aquifers[below].clay_above else continue
    there = if below > layer {
      level_at(cell, below)
    } else if layer > 0 {
      level_at(cell, layer - 1)
    } else {
      (basin.water_table else panic("the top clay has one above it"))[cell]
    }

    inflow += clay.conductivity[cell] * (there - here) / clay.thickness[cell] * width * width
  }

  inflow
}

test "in every cell, the water that flows in is what's pumped out" (seed: u32) {
  sample = random_scenario(seed, 8)
  (basin, wells) = (sample.basin, sample.wells)
  flow = Flow.new(basin)
  levels = flow.water_levels(wells, wells.map(well => 100 * well.demand.requested))
  for cell in basin.area.land_cells() {
    for layer in 0..basin.aquifers.size {
      here = wells.filter(well => well.cell == cell and well.aquifer == layer)
      pumped = here.sum(well => 100 * well.demand.requested)
      inflow = net_inflow(basin, cell, layer, (at, depth) => levels[flow.node(at, depth)])
      expect inflow.is_near(F64(pumped), 1e-7)
    }
  }
}

// Adds up to 20 cells of this ground on each side. A ring of outside cells keeps them unused.
fn with_margins(edit rng: Rng, basin: Basin, ground: Ground) -> Basin {
  ringed = padded(basin, :outside, [1; 4])
  padded(ringed, ground, [rng.below(21), rng.below(21), rng.below(21), rng.below(21)])
}

fn padded(basin: Basin, ground: Ground, margins: [Int; 4]) -> Basin {
  (area, unused) = (basin.area, F64.nan())
  [top, bottom, left, right] = margins
  Basin {
    area: Area {
      rows: top + area.rows + bottom,
      columns: left + area.columns + right,
      cells: pad(area.cells, area, margins, ground),
    },
    cell_size: basin.cell_size,
    water_table: basin.water_table.map(levels => pad(levels, area, margins, unused)),
    aquifers: basin.aquifers.map(aquifer => Aquifer {
      name: aquifer.name,
      transmissivity: pad(aquifer.transmissivity, area, margins, unused),
      coast_level: pad(aquifer.coast_level, area, margins, unused),
      clay_above: aquifer.clay_above.map(clay => Clay {
        thickness: pad(clay.thickness, area, margins, unused),
        conductivity: pad(clay.conductivity, area, margins, unused),
        specific_storage: pad(clay.specific_storage, area, margins, unused),
      }),
    }),
  }
}

fn pad<T: Copy>(values: [T], area: Area, margins: [Int; 4], filler: T) -> List<T> {
  [top, bottom, left, right] = margins
  columns = left + area.columns + right
  var wider = List.filled((top + area.rows + bottom) * columns, filler)
  for cell, value in values {
    wider[(top + cell / area.columns) * columns + left + cell % area.columns] = value
  }

  wider
}

test "unused cells on any side don't change the network that's solved" (seed: u32) {
  var rng = random.new(seed)
  basin = random_scenario(seed, 0).basin
  wider = with_margins(edit rng, basin, each(Ground.sea, Ground.outside))
  expect Flow.new(wider).network == Flow.new(basin).network
}

// The time grows with how far apart the numbers of neighbors are.
test "a strip of land is numbered across its width, even with an islet far away" (seed: u32) {
  var rng = random.new(seed), land = leaky_plain(4, 100.0)
  rows = each(2, 8)
  land.area = Area { ..land.area, rows, columns: 16 / rows }
  var basin = with_margins(edit rng, land, :sea)
  basin.area.cells[0] = :land(0)

  (area, numbering) = (basin.area, Numbering.new(basin))
  for cell in area.land_cells() {
    for neighbor in area.neighbors(cell).filter(at => area.cells[at] is :land(_)) {
      expect numbering.node(neighbor, 0) - numbering.node(cell, 0) <= 2
    }
  }
}
