// Works a scenario through, from the water levels to a report.
import json { Json }
import ./allowances { Plan, Problem, Site }
import ./compaction
import ./flow { Flow }
import ./scenario { Amount, Limit, Position, Scenario }
import ./search { Found }
import ./shares {
  Percent, Shares, Sharing, largest_share, no_plan_is_missed, shares_asked,
  zero_shares_are_minimums,
}

// Here and in a district's result, the optional fields are there only in a study with shares.
pub data WellResult {
  name: Text,
  minimum_m3_per_day: Amount,
  guaranteed_m3_per_day: Amount? = none,
  requested_m3_per_day: Amount,
  allowance_m3_per_day: Amount,
  water_level_m: F64,
  constrained_by: List<Text>,
}

pub data DistrictResult {
  name: Text,
  limit_mm: Limit,
  worst_sinking_mm: F64,
  worst_at: Position,
  share_percent: Percent? = none,
  requested_m3_per_day: Int? = none,
  supply_m3_per_day: Int? = none,
  supply_without_shares_m3_per_day: Int? = none,
}

// The map's rows, with none in the cells that aren't land.
pub type LandMap = List<List<F64?>>

pub data AquiferResult { name: Text, water_level_m: LandMap }

// No plan that meets the guarantees supplies more than `supply_bound_m3_per_day`. The optional
// fields are there only in a study with shares, or with a cap.
pub data Report {
  supply_m3_per_day: Int,
  supply_bound_m3_per_day: Int,
  general_share_percent: Percent? = none,
  supply_without_shares_m3_per_day: Int? = none,
  cap_m3_per_day: Amount? = none,
  removed_by_cap_m3_per_day: Int? = none,
  wells: List<WellResult>,
  districts: List<DistrictResult>,
  settlement_mm: LandMap,
  aquifers: List<AquiferResult>,
}

Report is Json

pub fn Report.has_shares(self) -> Bool { @general_share_percent is not none }

// If it's the shares that break a limit, `largest` is the most that every well could have.
pub type Cause = minimums | shares(largest: Percent)

// The limits of these districts are broken.
pub data NoPlan { cause: Cause, districts: List<DistrictResult> }

pub fn run(scenario: Scenario, sharing: Sharing? = none) -> Report {
  claim if succeeds { lists_each_well(result.wells, scenario) }
  claim if succeeds {
    problem = problem_of(scenario, Flow.new(scenario.basin))
    problem.is_within_limits(result.allowances()) and explains_each_cut(result, scenario, problem)
  }

  claim if succeeds {
    problem = problem_of(scenario, Flow.new(scenario.basin))
    keeps_the_shares(result, scenario, sharing, problem)
      and bounds_the_supply(result, scenario, result.shares(sharing), problem)
  }

  claim if fails NoPlan(refusal) {
    explains_the_refusal(refusal, scenario, sharing, problem_of(scenario, Flow.new(scenario.basin)))
  }

  claim if Flow.new(scenario.basin) returns flow and problem_of(scenario, flow) returns problem {
    if shares_asked(sharing, 0).have_plan(scenario, problem) { succeeds } else { fails NoPlan(_) }
  }

  // The harm to rule out, in the map's own terms: no land sinks past its district's limit, by more
  // than a trillionth of it. The limit is worked out here, so that it checks the code's own.
  claim if succeeds {
    (femtometers_per_micrometer, trillion) = (1_000_000_000, 1_000_000_000_000)
    rates = compaction.sinking_rates(scenario.basin, Flow.new(scenario.basin), scenario.wells)
    every site, cell in scenario.basin.area.land_cells() {
      sinking = range_list(0, scenario.wells.size)
        .sum(well => rates[well][site] * result.wells[well].allowance_m3_per_day)
      if scenario.basin.area.cells[cell] is :land(district) {
        limit = scenario.districts[district].limit.units * femtometers_per_micrometer
        sinking <= limit + limit / trillion
      } else {
        false
      }
    }
  }

  flow = Flow.new(scenario.basin)
  decide(scenario, sharing, flow, problem_of(scenario, flow))
}

spec fn Report.allowances(self) -> List<Amount> { @wells.map(well => well.allowance_m3_per_day) }

spec fn Report.shares(self, sharing: Sharing?) -> Shares {
  shares_asked(sharing, @general_share_percent else 0)
}

// Every well appears once, in order, with an allowance from its minimum to its request.
spec fn lists_each_well(results: [WellResult], scenario: Scenario) -> Bool {
  results.size == scenario.wells.size and every at, well in scenario.wells {
    results[at].name == well.name
      and results[at].minimum_m3_per_day == well.demand.minimum
      and results[at].requested_m3_per_day == well.demand.requested
      and well.demand.minimum <= results[at].allowance_m3_per_day <= well.demand.requested
  }
}

// The allowances meet the shares that were asked for, and `max` is the largest that has a plan.
spec fn keeps_the_shares(
  report: Report,
  scenario: Scenario,
  sharing: Sharing?,
  problem: Problem,
) -> Bool {
  shares = report.shares(sharing)
  asked = sharing else return not report.has_shares()
  shares.are_met(scenario, report.allowances())
    and shows_the_shares(report, scenario, shares)
    and if asked.general is :max { shares.are_largest(scenario, problem) }
}

spec fn shows_the_shares(report: Report, scenario: Scenario, shares: Shares) -> Bool {
  report.general_share_percent == shares.general
    and report.wells.size == scenario.wells.size
    and every at, well in report.wells {
      well.guaranteed_m3_per_day == shares.least_amounts(scenario)[at]
    }
}

// The supply is the sum of the allowances, and no allowances that obey the rules exceed the bound.
spec fn bounds_the_supply(
  report: Report,
  scenario: Scenario,
  shares: Shares,
  problem: Problem,
) -> Bool {
  report.supply_m3_per_day == report.allowances().sum()
    and report.supply_m3_per_day <= report.supply_bound_m3_per_day
    and every rival: List<Amount> {
      if shares.are_met(scenario, rival) and problem.is_within_limits(rival) {
        rival.sum() <= report.supply_bound_m3_per_day
      }
    }
}

// The names of the districts that pass the test, in the scenario's order.
spec fn district_names(scenario: Scenario, test: fn(Int) -> Bool) -> List<Text> {
  range_list(0, scenario.districts.size).filter(test).map(at => scenario.districts[at].name)
}

spec fn constraining_districts(
  scenario: Scenario,
  problem: Problem,
  amounts: [Amount],
  well: Int,
) -> List<Text> {
  opaque

  require 0 <= well < amounts.size, amounts.size == problem.demands.size

  district_names(scenario, district => problem.constrains(amounts, well, district))
}

// Each well has the names of exactly the districts that constrain it, and has some if it's cut.
spec fn explains_each_cut(report: Report, scenario: Scenario, problem: Problem) -> Bool {
  report.wells.size == problem.demands.size and every at, well in report.wells {
    is_cut = well.allowance_m3_per_day < problem.demands[at].requested
    well.constrained_by == constraining_districts(scenario, problem, report.allowances(), at)
      and well.constrained_by.is_empty() == not is_cut
  }
}

// The minimums are blamed if they alone break a limit. Otherwise the guarantees are, and the
// refusal has the largest share that every well could have.
spec fn explains_the_refusal(
  refusal: NoPlan,
  scenario: Scenario,
  sharing: Sharing?,
  problem: Problem,
) -> Bool {
  match refusal.cause {
    :minimums => are_broken_by(refusal.districts, scenario, problem, problem.minimums())
    :shares(general) => problem.is_within_limits(problem.minimums())
      and are_broken_by(
        refusal.districts,
        scenario,
        problem,
        shares_asked(sharing, 0).least_amounts(scenario),
      )
      and Shares { general }.have_plan(scenario, problem)
      and Shares { general }.are_largest(scenario, problem)
  }
}

// These are exactly the districts whose limits the amounts break, and there's at least one.
spec fn are_broken_by(
  districts: [DistrictResult],
  scenario: Scenario,
  problem: Problem,
  amounts: [Amount],
) -> Bool {
  districts.size > 0
    and districts.map(district => district.name)
      == district_names(scenario, district => problem.breaks(amounts, district))
}

// There's a site for each land cell, under that cell's district and its limit.
fn problem_of(scenario: Scenario, flow: Flow) -> Problem {
  claim if succeeds { result.district_count == scenario.districts.size }
  claim if succeeds { result.demands == scenario.wells.map(well => well.demand) }
  claim if succeeds {
    result.rates == compaction.sinking_rates(scenario.basin, flow, scenario.wells)
  }

  claim if succeeds {
    land = scenario.basin.area.land_cells()
    result.sites.size == land.size and every at, cell in land {
      scenario.basin.area.cells[cell] == :land(result.sites[at].district)
    }
  }

  claim if succeeds {
    every site in result.sites {
      site.limit == compaction.most_sinking(scenario.districts[site.district].limit)
    }
  }

  area = scenario.basin.area
  sites = area.land_cells().map(cell => {
    district = area.district_at(cell)
    Site { district, limit: compaction.most_sinking(scenario.districts[district].limit) }
  })

  Problem {
    district_count: scenario.districts.size,
    sites,
    demands: scenario.wells.map(well => well.demand),
    rates: compaction.sinking_rates(scenario.basin, flow, scenario.wells),
  }
}

fn decide(scenario: Scenario, sharing: Sharing?, flow: Flow, problem: Problem) -> Report {
  proved require problem.demands == scenario.wells.map(well => well.demand)
  proved require problem.district_count == scenario.districts.size
  claim succeeds == shares_asked(sharing, 0).have_plan(scenario, problem)
  claim if succeeds { lists_each_well(result.wells, scenario) }
  claim if succeeds { problem.is_within_limits(result.allowances()) }
  claim if succeeds { explains_each_cut(result, scenario, problem) }
  claim if succeeds { keeps_the_shares(result, scenario, sharing, problem) }
  claim if succeeds {
    bounds_the_supply(result, scenario, result.shares(sharing), problem)
  }

  claim if fails refusal { explains_the_refusal(refusal, scenario, sharing, problem) }

  proof zero_shares_are_minimums(scenario, problem)
  prove if shares_asked(sharing, 0).have_plan(scenario, problem) {
    problem.is_within_limits(problem.minimums())
  } by {
    no_plan_is_missed(
      Shares {},
      scenario,
      problem,
      shares_asked(sharing, 0).least_amounts(scenario),
    )
  }

  at_minimums = Plan.at_minimums(problem) else fail NoPlan {
    cause: :minimums,
    districts: broken_limits(scenario, problem, problem.minimums()),
  }

  asked = sharing else return best_report(scenario, flow, at_minimums)
  shares = asked.shares(scenario, problem)
  at_guarantees = shares.least_plan(scenario, problem) else fail NoPlan {
    cause: :shares(largest_share(scenario, problem, Map())),
    districts: broken_limits(scenario, problem, shares.guarantees(scenario)),
  }

  var report = best_report(scenario, flow, at_guarantees)
  report.add_shares(scenario, shares, search.best_plan(at_minimums).plan)
  report
}

// Returns the districts whose limits these amounts break.
fn broken_limits(scenario: Scenario, problem: Problem, amounts: [Amount]) -> List<DistrictResult> {
  proved require problem.district_count == scenario.districts.size
  claim if not problem.is_within_limits(amounts) {
    are_broken_by(result, scenario, problem, amounts)
  }

  districts = district_results(scenario, problem, problem.sinking_at_sites(amounts))
  flagged(problem.broken_by(amounts)).map(at => districts[at])
}

// Reports on the best plan that gives no well less than `start` does.
fn best_report(scenario: Scenario, flow: Flow, start: Plan) -> Report {
  proved require start.problem.demands == scenario.wells.map(well => well.demand)
  proved require start.problem.district_count == scenario.districts.size
  claim lists_each_well(result.wells, scenario) and not result.has_shares()
  claim start.can_grow_to(result.allowances())
  claim explains_each_cut(result, scenario, start.problem)
  claim result.supply_m3_per_day == result.allowances().sum()
  claim every rival: List<Amount> {
    if start.can_grow_to(rival) { rival.sum() <= result.supply_bound_m3_per_day }
  }

  problem = start.problem
  Found { plan, upper_bound } = search.best_plan(start)
  sinking = problem.sinking_at_sites(plan.amounts)
  levels = flow.water_levels(scenario.wells, plan.amounts.map(amount => Int(amount)))
  wells = well_results(scenario, plan, flow, levels)
  Report {
    supply_m3_per_day: plan.total(),
    supply_bound_m3_per_day: upper_bound,
    wells,
    districts: district_results(scenario, problem, sinking),
    settlement_mm: land_map(scenario, (site, _) => to_millimeters(sinking[site])),
    aquifers: List.filled_by(scenario.basin.aquifers.size, layer => AquiferResult {
      name: scenario.basin.aquifers[layer].name,
      water_level_m: land_map(scenario, (_, cell) => levels[flow.node(cell, layer)]),
    }),
  }
}

// Adds what the shares guarantee, and what they cost next to the plan without them.
fn Report.add_shares(edit self, scenario: Scenario, shares: Shares, without_shares: Plan) {
  require @wells.size == scenario.wells.size
  claim shows_the_shares(self, scenario, shares)
  claim @allowances() == (old self).allowances()
  claim every at, well in @wells {
    identical(well, WellResult {
      ..(old @wells)[at],
      guaranteed_m3_per_day: well.guaranteed_m3_per_day,
    })
  }

  @general_share_percent = shares.general
  @supply_without_shares_m3_per_day = without_shares.total()
  for well, guarantee in shares.guarantees(scenario) {
    @wells[well].guaranteed_m3_per_day = guarantee
  }

  requested = district_totals(scenario, @wells.map(well => well.requested_m3_per_day))
  supply = district_totals(scenario, @wells.map(well => well.allowance_m3_per_day))
  supply_without_shares = district_totals(scenario, without_shares.amounts)
  for at, edit district in @districts {
    district.share_percent = shares.of_district(at)
    district.requested_m3_per_day = requested[at]
    district.supply_m3_per_day = supply[at]
    district.supply_without_shares_m3_per_day = supply_without_shares[at]
  }
}

// For each district, adds up the amounts of the wells that stand in it.
fn district_totals(scenario: Scenario, amounts: [Amount]) -> List<Int> {
  var totals = List.filled(scenario.districts.size, 0)
  for at, well in scenario.wells {
    totals[scenario.basin.area.district_at(well.cell)] += amounts[at]
  }

  totals
}

// Returns the positions of the flags that are set.
fn flagged(flags: [Bool]) -> List<Size> {
  claim result == range_list(0, flags.size).filter(at => flags[at])
  claim result.is_empty() == not flags.has(true)

  var found = List<Size>()
  for at, is_set in flags {
    if is_set { found.push(at) }
  }

  found
}

// Returns the names of the districts that constrain this well.
fn constraint_names(scenario: Scenario, plan: Plan, well: Size) -> List<Text> {
  proved require plan.problem.district_count == scenario.districts.size, plan.is_full()
  require well < plan.amounts.size
  claim result == constraining_districts(scenario, plan.problem, plan.amounts, well)
  claim result.is_empty() == (plan.amounts[well] == plan.problem.demands[well].requested)

  flagged(plan.constraints(well)).map(district => scenario.districts[district].name)
}

fn well_results(scenario: Scenario, plan: Plan, flow: Flow, levels: [F64]) -> List<WellResult> {
  proved require plan.problem.district_count == scenario.districts.size, plan.is_full()
  require plan.amounts.size == scenario.wells.size
  claim result.size == scenario.wells.size
  claim every at, well in result {
    well.name == scenario.wells[at].name
      and well.minimum_m3_per_day == scenario.wells[at].demand.minimum
      and well.requested_m3_per_day == scenario.wells[at].demand.requested
      and well.allowance_m3_per_day == plan.amounts[at]
  }

  claim every at, well in result {
    well.constrained_by == constraining_districts(scenario, plan.problem, plan.amounts, at)
      and well.constrained_by.is_empty() == (plan.amounts[at] == plan.problem.demands[at].requested)
  }

  List.filled_by(scenario.wells.size, at => {
    well = scenario.wells[at]
    WellResult {
      name: well.name,
      minimum_m3_per_day: well.demand.minimum,
      requested_m3_per_day: well.demand.requested,
      allowance_m3_per_day: plan.amounts[at],
      water_level_m: levels[flow.node(well.cell, well.aquifer)],
      constrained_by: constraint_names(scenario, plan, at),
    }
  })
}

fn to_millimeters(femtometers: i128) -> F64 { F64(compaction.to_micrometers(femtometers)) / 1000.0 }

fn district_results(scenario: Scenario, problem: Problem, sinking: [i128]) -> List<DistrictResult> {
  claim result.size == scenario.districts.size
  claim every at, district in result { district.name == scenario.districts[at].name }

  var worst: List<Size?> = List.filled(scenario.districts.size, none)
  for at, site in problem.sites {
    if worst[site.district] is some(other) and sinking[other] >= sinking[at] { continue }
    worst[site.district] = at
  }

  area = scenario.basin.area
  land = area.land_cells()
  List.filled_by(worst.size, district => {
    site = worst[district] else panic("every district is on the map")
    DistrictResult {
      name: scenario.districts[district].name,
      limit_mm: scenario.districts[district].limit,
      worst_sinking_mm: to_millimeters(sinking[site]),
      worst_at: area.position(land[site]),
    }
  })
}

// `value` is given each land cell's number as a site, and as a cell.
fn land_map(scenario: Scenario, value: fn(Size, Size) -> F64) -> LandMap {
  area = scenario.basin.area
  var rows: LandMap = List.filled(area.rows, List.filled(area.columns, none))
  for site, cell in area.land_cells() {
    rows[cell / area.columns][cell % area.columns] = value(site, cell)
  }

  rows
}
