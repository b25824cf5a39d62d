// Fills in the figures of a report or a refusal.
import ./allowances { Plan, Problem }
import ./compaction { to_micrometers }
import ./flow { Flow }
import ./outcome {
  AquiferResult, DistrictResult, DistrictSupply, LandMap, Report, ShareFigures, WellResult,
}
import ./promises { are_broken_by, constraining_districts, explains_each_cut, lists_each_well }
import ./scenario { Amount, Millimeters, Scenario }
import ./search { Found }
import ./shares { Shares }

// Returns the districts whose limits these amounts break.
pub fn broken_limits(
  scenario: Scenario,
  problem: Problem,
  amounts: [Amount],
) -> List<DistrictResult> {
  proved require problem.district_count == scenario.districts.size
  claim if not problem.is_within_limits(amounts) {
    are_broken_by(result, scenario, problem, amounts)
  }

  districts = district_results(scenario, problem, problem.sinking_at_sites(amounts))
  flagged(problem.broken_by(amounts)).map(at => districts[at])
}

// The report has no figures for shares or a cap.
pub fn report_on(scenario: Scenario, flow: Flow, found: Found) -> Report {
  proved require found.plan.problem.demands == scenario.wells.map(well => well.demand)
  proved require found.plan.problem.district_count == scenario.districts.size, found.plan.is_full()
  claim lists_each_well(result.wells, scenario) and result.share_figures is none
  claim result.allowances() == found.plan.amounts
  claim explains_each_cut(result, scenario, found.plan.problem)
  claim result.supply_m3_per_day == result.allowances().sum()
  claim result.supply_bound_m3_per_day == found.upper_bound

  (plan, problem) = (found.plan, found.plan.problem)
  sinking = problem.sinking_at_sites(plan.amounts)
  levels = flow.water_levels(scenario.wells, plan.amounts.map(amount => Int(amount)))
  wells = well_results(scenario, plan, flow, levels)
  Report {
    supply_m3_per_day: plan.total(),
    supply_bound_m3_per_day: found.upper_bound,
    wells,
    districts: district_results(scenario, problem, sinking),
    settlement_mm: land_map(
      scenario,
      (site, _) => Millimeters.units(Int(to_micrometers(sinking[site]))),
    ),
    aquifers: List.filled_by(scenario.basin.aquifers.size, layer => AquiferResult {
      name: scenario.basin.aquifers[layer].name,
      water_level_m: land_map(scenario, (_, cell) => levels[flow.node(cell, layer)]),
    }),
  }
}

// Compares the plan under these shares with the plan without them.
pub fn share_figures(
  scenario: Scenario,
  shares: Shares,
  plan: Plan,
  without_shares: Plan,
) -> ShareFigures {
  claim result.general_share_percent == shares.general
  claim result.guarantees_m3_per_day == shares.least_amounts(scenario)

  requested = district_totals(scenario, scenario.wells.map(well => well.demand.requested))
  supply = district_totals(scenario, plan.amounts)
  supply_without_shares = district_totals(scenario, without_shares.amounts)
  ShareFigures {
    general_share_percent: shares.general,
    supply_without_shares_m3_per_day: without_shares.total(),
    guarantees_m3_per_day: shares.guarantees(scenario),
    districts: List.filled_by(scenario.districts.size, at => DistrictSupply {
      share_percent: shares.of_district(at),
      requested_m3_per_day: requested[at],
      supply_m3_per_day: supply[at],
      supply_without_shares_m3_per_day: supply_without_shares[at],
    }),
  }
}

// For each district, adds up the amounts of the wells that stand in it.
fn district_totals(scenario: Scenario, amounts: [Amount]) -> List<Int> {
  var totals = List.filled(scenario.districts.size, 0)
  for at, well in scenario.wells {
    totals[scenario.basin.area.district_at(well.cell)] += amounts[at]
  }

  totals
}

// Returns the positions of the flags that are set.
fn flagged(flags: [Bool]) -> List<Size> {
  claim result == range_list(0, flags.size).filter(at => flags[at])
  claim result.is_empty() == not flags.has(true)

  var found = List<Size>()
  for at, is_set in flags {
    if is_set { found.push(at) }
  }

  found
}

// Returns the names of the districts that constrain this well.
fn constraint_names(scenario: Scenario, plan: Plan, well: Size) -> List<Text> {
  proved require plan.problem.district_count == scenario.districts.size, plan.is_full()
  require well < plan.amounts.size
  claim result == constraining_districts(scenario, plan.problem, plan.amounts, well)
  claim result.is_empty() == (plan.amounts[well] == plan.problem.demands[well].requested)

  flagged(plan.constraints(well)).map(district => scenario.districts[district].name)
}

fn well_results(scenario: Scenario, plan: Plan, flow: Flow, levels: [F64]) -> List<WellResult> {
  proved require plan.problem.district_count == scenario.districts.size, plan.is_full()
  require plan.amounts.size == scenario.wells.size
  claim result.size == scenario.wells.size
  claim every at, well in result {
    well.name == scenario.wells[at].name
      and well.minimum_m3_per_day == scenario.wells[at].demand.minimum
      and well.requested_m3_per_day == scenario.wells[at].demand.requested
      and well.allowance_m3_per_day == plan.amounts[at]
  }

  claim every at, well in result {
    well.constrained_by == constraining_districts(scenario, plan.problem, plan.amounts, at)
      and well.constrained_by.is_empty() == (plan.amounts[at] == plan.problem.demands[at].requested)
  }

  List.filled_by(scenario.wells.size, at => {
    well = scenario.wells[at]
    WellResult {
      name: well.name,
      minimum_m3_per_day: well.demand.minimum,
      requested_m3_per_day: well.demand.requested,
      allowance_m3_per_day: plan.amounts[at],
      water_level_m: levels[flow.node(well.cell, well.aquifer)],
      constrained_by: constraint_names(scenario, plan, at),
    }
  })
}

fn district_results(scenario: Scenario, problem: Problem, sinking: [i128]) -> List<DistrictResult> {
  claim result.size == scenario.districts.size
  claim every at, district in result { district.name == scenario.districts[at].name }

  var worst: List<Size?> = List.filled(scenario.districts.size, none)
  for at, site in problem.sites {
    if worst[site.district] is some(other) and sinking[other] >= sinking[at] { continue }
    worst[site.district] = at
  }

  area = scenario.basin.area
  land = area.land_cells()
  List.filled_by(worst.size, district => {
    site = worst[district] else panic("every district is on the map")
    DistrictResult {
      name: scenario.districts[district].name,
      limit_mm: scenario.districts[district].limit,
      worst_sinking_mm: F64(to_micrometers(sinking[site])) / 1000.0,
      worst_at: area.position(land[site]),
    }
  })
}

// `value` is given each land cell's number as a site, and as a cell.
fn land_map<T: Plain>(scenario: Scenario, value: fn(Size, Size) -> T) -> LandMap<T> {
  area = scenario.basin.area
  var rows: LandMap<T> = List.filled(area.rows, List.filled(area.columns, none))
  for site, cell in area.land_cells() {
    rows[cell / area.columns][cell % area.columns] = value(site, cell)
  }

  rows
}
