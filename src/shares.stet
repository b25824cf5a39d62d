// Shares the cuts, by guaranteeing each well a percent of its request.
import ./allowances { Plan, Problem }
import ./scenario { Amount, Demand, Scenario }

pub type Tenths = Decimal(1)
pub type Percent = Tenths where 0 <= it <= 100

// The districts that have a share of their own, by their place in the scenario.
pub type OwnShares = Map<Size, Percent>

pub data Shares { general: Percent = 0, own: OwnShares = Map() }

// What the researchers ask for. With `max`, the general share is the largest that has a plan.
pub type General = percent(Percent) | max
pub data Sharing { general: General, own: OwnShares = Map() }

pub fn Shares.of_district(self, district: Size) -> Percent { @own.get(district) else @general }

// Rounds up, so that no well gets less than its share.
fn guarantee(demand: Demand, share: Percent) -> Amount {
  max(demand.minimum, (demand.requested * share.units).ceil_div(1000))
}

pub fn Shares.guarantees(self, scenario: Scenario) -> List<Amount> {
  area = scenario.basin.area
  scenario.wells.map(well => guarantee(well.demand, @of_district(area.district_at(well.cell))))
}

// Returns the plan that gives each well just its guarantee, or none if that breaks a limit.
pub fn Shares.least_plan(self, scenario: Scenario, problem: Problem) -> Plan? {
  proved require problem.demands == scenario.wells.map(well => well.demand)

  Plan.at(problem, @guarantees(scenario))
}

pub fn Sharing.shares(self, scenario: Scenario, problem: Problem) -> Shares {
  proved require problem.demands == scenario.wells.map(well => well.demand)

  general = match @general {
    :percent(percent) => percent
    :max => largest_share(scenario, problem, @own)
  }

  Shares { general, own: @own }
}

// Returns the largest general share that has a plan, or 0 if none has. A larger share never sinks
// the ground less, so it can be found by halving.
pub fn largest_share(scenario: Scenario, problem: Problem, own: OwnShares) -> Percent {
  proved require problem.demands == scenario.wells.map(well => well.demand)

  var low: Percent = 0, high: Percent = 100
  while low < high {
    middle = Percent(Tenths.units((low.units + high.units + 1) / 2))
    shares = Shares { general: middle, own: copy own }
    if shares.least_plan(scenario, problem) is none { high = middle - 0.1 } else { low = middle }
  }

  low
}
