// Scenarios, problems and slow models that several modules' tests use.
import random { Rng }
import ./allowances { Plan, Problem, Site }
import ./bounds { Span }
import ./compaction { Femtometers }
import ./scenario {
  Aquifer, Area, Basin, Clay, Demand, District, Grid, Ground, Limit, Scenario, Well,
}
import ./shares { General, OwnShares, Percent, Sharing, Tenths }

pub fn well_at(cell: Size, aquifer: Size) -> Well {
  Well { name: "well", cell, aquifer, demand: Demand { minimum: 0, requested: 0 } }
}

// A single aquifer under 10 m of clay, with no coast. Its leakage length is 1,000 m.
pub fn leaky_plain(side: Size, cell_size: F64) -> Basin {
  size = side * side
  clay = Clay {
    thickness: List.filled(size, 10.0),
    conductivity: List.filled(size, 0.005),
    specific_storage: List.filled(size, 0.002),
  }

  aquifer = Aquifer {
    name: "sand",
    transmissivity: List.filled(size, 500.0),
    coast_level: List.filled(size, F64.nan()),
    clay_above: clay,
  }

  area = Area { rows: side, columns: side, cells: List.filled(size, Ground.land(0)) }
  Basin { area, cell_size, water_table: List.filled(size, 0.0), aquifers: [aquifer] }
}

fn random_grid(edit rng: Rng, size: Size, typical: F64) -> Grid {
  List.filled_by(size, _ => typical * rng.normal().exp())
}

// For one layer in three, some cells are zero.
fn patchy_grid(edit rng: Rng, size: Size, typical: F64) -> Grid {
  chance_of_zero = [0.0, 0.0, 0.4][rng.below(3)]
  random_grid(edit rng, size, typical)
    .map(value => if rng.chance(chance_of_zero) { 0.0 } else { value })
}

// A ragged map that has a cell of each district.
fn random_area(edit rng: Rng, district_count: Size) -> Area {
  (rows, columns) = (rng.between(1, 5), rng.between(2, 6))
  if rows * columns < district_count { return random_area(edit rng, district_count) }

  var cells = List.filled_by(rows * columns, cell => {
    if cell < district_count { return Ground.land(cell) }
    match rng.below(6) {
      0 => Ground.outside
      1 => Ground.sea
      else => Ground.land(rng.below(district_count))
    }
  })

  rng.shuffle(edit cells)
  Area { rows, columns, cells }
}

// Up to three aquifers, with or without a water table. Water may not reach all of them.
pub fn random_basin(edit rng: Rng, district_count: Size) -> Basin {
  area = random_area(edit rng, district_count)
  size = area.cells.size
  water_table: Grid? = if rng.chance(0.4) { random_grid(edit rng, size, 3.0) } else { none }
  aquifers = List.filled_by(rng.between(1, 3), layer => {
    clay = Clay {
      thickness: random_grid(edit rng, size, 20.0),
      conductivity: random_grid(edit rng, size, 0.001),
      specific_storage: patchy_grid(edit rng, size, 0.001),
    }

    Aquifer {
      name: "aquifer {layer}",
      transmissivity: patchy_grid(edit rng, size, 100.0),
      coast_level: random_grid(edit rng, size, 0.5),
      clay_above: if layer > 0 or water_table is not none { clay } else { none },
    }
  })

  Basin { area, cell_size: 500.0, water_table, aquifers }
}

pub fn are_neighbors(area: Area, cell: Size, other: Size) -> Bool {
  (a, b) = (area.position(cell), area.position(other))
  (a.row - b.row).abs() + (a.column - b.column).abs() == 1
}

// Returns the land cells that no water reaches, by flooding inland from the sea. Every clay leaks,
// so water that reaches one of a cell's aquifers reaches them all.
pub fn dry_cells(basin: Basin) -> List<Size> {
  if basin.water_table is not none { return [] }

  var dry = basin.area.land_cells(), wet = List<Size>()
  for cell, ground in basin.area.cells {
    if ground is :sea { wet.push(cell) }
  }

  while wet.pop() is some(source) {
    reached = dry.filter(
      cell => are_neighbors(basin.area, source, cell)
        and basin.aquifers.any(
          aquifer => aquifer.transmissivity[source] > 0.0 and aquifer.transmissivity[cell] > 0.0
        )
    )
    dry.retain(cell => not reached.has(cell))
    wet.extend(reached)
  }

  dry
}

// A scenario that the command accepts, with up to four districts and up to `max_wells` wells.
pub fn random_scenario(seed: u32, max_wells: Size) -> Scenario {
  var rng = random.new(seed)
  district_count = rng.between(1, 4)
  var basin = random_basin(edit rng, district_count)
  while not dry_cells(basin).is_empty() { basin = random_basin(edit rng, district_count) }

  land = basin.area.land_cells()
  wells = List.filled_by(rng.between(0, max_wells), index => {
    minimum = rng.below(3)
    Well {
      name: "well {index}",
      cell: land[rng.below(land.size)],
      aquifer: rng.below(basin.aquifers.size),
      demand: Demand { minimum, requested: minimum + rng.below(7) },
    }
  })

  districts = ["A", "B", "C", "D"][..district_count].map(code => {
    micrometers = if rng.chance(0.05) { 0 } else { rng.below(4000) }
    District {
      code,
      name: "District {code}",
      limit: Limit.of(scenario.Millimeters.units(micrometers)) else panic("it's under 4 mm"),
    }
  })

  Scenario { basin, districts, wells }
}

fn random_percent(edit rng: Rng) -> Percent {
  Percent(Tenths.units(if rng.chance(0.2) { 1000 * rng.below(2) } else { rng.between(0, 1000) }))
}

// About one district in three has its own share, and one general share in three is `max`.
pub fn random_sharing(seed: u32, sample: Scenario) -> Sharing {
  var rng = random.new(~seed), own: OwnShares = Map()
  for district in 0..sample.districts.size {
    if rng.chance(0.3) { own[district] = random_percent(edit rng) }
  }

  general = if rng.chance(0.3) { General.max } else { General.percent(random_percent(edit rng)) }
  Sharing { general, own }
}

// A problem whose minimums fit. Rates are coarse for some seeds, so that ties are common.
pub fn random_problem(seed: u32, max_wells: Size, max_sites: Size, max_extra: Size) -> Problem {
  var rng = random.new(seed)
  site_count = rng.between(1, max_sites)
  max_rate = [3, 20, 1_000_000_000][rng.below(3)]
  demands = List.filled_by(rng.between(0, max_wells), _ => {
    minimum = rng.below(4)
    Demand { minimum, requested: minimum + rng.between(0, max_extra) }
  })

  rates = demands.map(_ => List.filled_by(site_count, _ => Femtometers(rng.between(0, max_rate))))
  sites = List.filled_by(site_count, site => {
    var least = 0, most = 0
    for well, demand in demands {
      least += demand.minimum * rates[well][site]
      most += demand.requested * rates[well][site]
    }

    Site { district: rng.below(2), limit: rng.between(least, most) }
  })

  Problem { district_count: 2, sites, demands, rates }
}

pub fn start_of(problem: Problem) -> Plan {
  Plan.at_minimums(problem) else panic("the minimums fit")
}

pub fn spans_to_ceilings(start: Plan) -> List<Span> {
  List.filled_by(start.amounts.size, well => Span {
    low: start.amounts[well],
    high: start.ceiling(well),
  })
}

// Tries every plan, and returns the largest total of those within the limits.
pub fn best_total_by_trial(problem: Problem, chosen: [Int] = []) -> Int? {
  for at, site in problem.sites {
    var sinking = 0
    for well, amount in chosen { sinking += amount * problem.rates[well][at] }
    if sinking > site.limit { return none }
  }

  demand = problem.demands.get(chosen.size) else return chosen.sum()
  var totals = List<Int>()
  for amount in demand.minimum..=demand.requested {
    if best_total_by_trial(problem, chosen + [amount]) is some(total) { totals.push(total) }
  }

  totals.max()
}
