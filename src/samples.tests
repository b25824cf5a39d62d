// Scenarios that several modules' tests use.
import random { Rng }
import ./allowances { Problem, Site }
import ./compaction { Femtometers }
import ./scenario {
  Aquifer, Area, Basin, Clay, Demand, District, Grid, Ground, Limit, Scenario, Well,
}

pub fn well_at(cell: Size, aquifer: Size) -> Well {
  Well { name: "well", cell, aquifer, demand: Demand { minimum: 0, requested: 0 } }
}

// A single aquifer under 10 m of clay, with no coast. Its leakage length is 1,000 m.
pub fn leaky_plain(side: Size, cell_size: F64) -> Basin {
  size = side * side
  clay = Clay {
    thickness: List.filled(size, 10.0),
    conductivity: List.filled(size, 0.005),
    specific_storage: List.filled(size, 0.002),
  }

  aquifer = Aquifer {
    name: "sand",
    transmissivity: List.filled(size, 500.0),
    coast_level: List.filled(size, F64.nan()),
    clay_above: clay,
  }

  area = Area { rows: side, columns: side, cells: List.filled(size, Ground.land(0)) }
  Basin { area, cell_size, water_table: List.filled(size, 0.0), aquifers: [aquifer] }
}

fn random_grid(edit rng: Rng, size: Size, typical: F64) -> Grid {
  List.filled_by(size, _ => typical * rng.normal().exp())
}

// Up to three aquifers under a ragged map, with two districts and up to `max_wells` wells.
pub fn random_scenario(seed: u32, max_wells: Size) -> Scenario {
  var rng = random.new(seed)
  (rows, columns) = (rng.between(1, 5), rng.between(2, 6))
  size = rows * columns
  grounds: List<Ground> = [:outside, :sea, :land(0), :land(0), :land(1), :land(1)]
  var area = Area { rows, columns, cells: List.filled_by(size, _ => grounds[rng.below(6)]) }
  area.cells[0] = :land(0)
  area.cells[size - 1] = :land(1)

  aquifers = List.filled_by(rng.between(1, 3), layer => Aquifer {
    name: "aquifer {layer}",
    transmissivity: random_grid(edit rng, size, 100.0),
    coast_level: random_grid(edit rng, size, 0.5),
    clay_above: Clay {
      thickness: random_grid(edit rng, size, 20.0),
      conductivity: random_grid(edit rng, size, 0.001),
      specific_storage: random_grid(edit rng, size, 0.001),
    },
  })

  land = area.land_cells()
  wells = List.filled_by(rng.between(0, max_wells), index => {
    minimum = rng.below(3)
    Well {
      name: "well {index}",
      cell: land[rng.below(land.size)],
      aquifer: rng.below(aquifers.size),
      demand: Demand { minimum, requested: minimum + rng.below(7) },
    }
  })

  districts = ["A", "B"].map(code => District {
    code,
    name: "District {code}",
    limit: Limit.of(scenario.Millimeters.units(rng.below(4000))) else panic("it's under 4 mm"),
  })

  water_table = random_grid(edit rng, size, 3.0)
  Scenario { basin: Basin { area, cell_size: 500.0, water_table, aquifers }, districts, wells }
}

// A problem whose minimums fit. Rates are coarse for some seeds, so that ties are common.
pub fn random_problem(seed: u32, max_wells: Size, max_sites: Size, max_extra: Size) -> Problem {
  var rng = random.new(seed)
  site_count = rng.between(1, max_sites)
  max_rate = [3, 20, 1_000_000_000][rng.below(3)]
  demands = List.filled_by(rng.between(0, max_wells), _ => {
    minimum = rng.below(4)
    Demand { minimum, requested: minimum + rng.between(0, max_extra) }
  })

  rates = demands.map(_ => List.filled_by(site_count, _ => Femtometers(rng.between(0, max_rate))))
  sites = List.filled_by(site_count, site => {
    var least = 0, most = 0
    for well, demand in demands {
      least += demand.minimum * rates[well][site]
      most += demand.requested * rates[well][site]
    }

    Site { district: rng.below(2), limit: rng.between(least, most) }
  })

  Problem { district_count: 2, sites, demands, rates }
}

// Tries every plan, and returns the largest total of those within the limits.
pub fn best_total_by_trial(problem: Problem, chosen: [Int] = []) -> Int? {
  for at, site in problem.sites {
    var sinking = 0
    for well, amount in chosen { sinking += amount * problem.rates[well][at] }
    if sinking > site.limit { return none }
  }

  demand = problem.demands.get(chosen.size) else return chosen.sum()
  var totals = List<Int>()
  for amount in demand.minimum..=demand.requested {
    if best_total_by_trial(problem, chosen + [amount]) is some(total) { totals.push(total) }
  }

  totals.max()
}
