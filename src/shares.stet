// Shares the cuts, by guaranteeing each well a percent of its request.
import ./allowances { Plan, Problem, less_is_within_limits }
import ./scenario { Amount, Demand, Scenario, Well }

pub type Tenths = Decimal(1)
pub type Percent = Tenths where 0 <= it <= 100

// The districts that have a share of their own, by their place in the scenario.
pub type OwnShares = Map<Size, Percent>

pub data Shares { general: Percent = 0, own: OwnShares = Map() }

// What the researchers ask for. With `max`, the general share is the largest that has a plan.
pub type General = percent(Percent) | max
pub data Sharing { general: General, own: OwnShares = Map() }

pub fn Shares.of_district(self, district: Size) -> Percent { @own.get(district) else @general }

// A well has the share of the district that it stands in, if that has its own.
spec fn Shares.of_well(self, scenario: Scenario, well: Well) -> Percent {
  some(:land(district)) = scenario.basin.area.cells.get(well.cell) else return @general
  @own.get(district) else @general
}

// Each well has at least its minimum and its exact share of its request, and at most its request.
pub spec fn Shares.are_met(self, scenario: Scenario, amounts: [Amount]) -> Bool {
  amounts.size == scenario.wells.size and every at, well in scenario.wells {
    well.demand.minimum <= amounts[at] <= well.demand.requested
      and 1000 * amounts[at] >= well.demand.requested * @of_well(scenario, well).units
  }
}

spec fn least_amount(demand: Demand, share: Percent) -> Amount {
  claim demand.minimum <= result <= demand.requested
  claim 1000 * result >= demand.requested * share.units
  claim result == demand.minimum or 1000 * (result - 1) < demand.requested * share.units

  max(demand.minimum, (demand.requested * share.units + 999) / 1000)
}

// The least amounts that meet the shares.
pub spec fn Shares.least_amounts(self, scenario: Scenario) -> List<Amount> {
  claim @are_met(scenario, result)

  scenario.wells.map(well => least_amount(well.demand, @of_well(scenario, well)))
}

pub spec fn Shares.have_plan(self, scenario: Scenario, problem: Problem) -> Bool {
  problem.is_within_limits(@least_amounts(scenario))
}

// A refusal harms nobody: if the guarantees break a limit, so would any amounts that meet them.
// With shares of 0, that's said of the protected minimums.
pub proof fn no_plan_is_missed(
  shares: Shares,
  scenario: Scenario,
  problem: Problem,
  amounts: [Amount],
) {
  require shares.are_met(scenario, amounts), problem.is_within_limits(amounts)
  claim shares.have_plan(scenario, problem)

  less_is_within_limits(problem, shares.least_amounts(scenario), amounts)
}

pub proof fn zero_shares_are_minimums(scenario: Scenario, problem: Problem) {
  require problem.demands == scenario.wells.map(well => well.demand)
  claim Shares {}.least_amounts(scenario) == problem.minimums()
}

// Rounds up, so that no well gets less than its share.
fn guarantee(demand: Demand, share: Percent) -> Amount {
  claim result == least_amount(demand, share)

  max(demand.minimum, (demand.requested * share.units).ceil_div(1000))
}

pub fn Shares.guarantees(self, scenario: Scenario) -> List<Amount> {
  claim result == @least_amounts(scenario)

  area = scenario.basin.area
  scenario.wells.map(well => guarantee(well.demand, @of_district(area.district_at(well.cell))))
}

// Returns the plan that gives each well just its guarantee, or none if that breaks a limit.
pub fn Shares.least_plan(self, scenario: Scenario, problem: Problem) -> Plan? {
  proved require problem.demands == scenario.wells.map(well => well.demand)
  claim (result is not none) == @have_plan(scenario, problem)
  claim if result is some(plan) {
    plan.problem == problem and plan.amounts == @least_amounts(scenario)
  }

  Plan.at(problem, @guarantees(scenario))
}

// The shares that were asked for, if `max` comes to `at_max`. With no sharing, they're all 0.
pub spec fn shares_asked(sharing: Sharing?, at_max: Percent) -> Shares {
  asked = sharing else return Shares {}
  Shares {
    general: if asked.general is :percent(percent) { percent } else { at_max },
    own: asked.own,
  }
}

pub fn Sharing.shares(self, scenario: Scenario, problem: Problem) -> Shares {
  proved require problem.demands == scenario.wells.map(well => well.demand)
  claim identical(result, shares_asked(self, result.general))
  claim result.have_plan(scenario, problem) == shares_asked(self, 0).have_plan(scenario, problem)
  claim if not result.have_plan(scenario, problem) { identical(result, shares_asked(self, 0)) }
  claim if @general is :max { result.are_largest(scenario, problem) }

  general = match @general {
    :percent(percent) => percent
    :max => largest_share(scenario, problem, @own)
  }

  proof less_has_a_plan(scenario, problem, @own, 0, general)
  Shares { general, own: @own }
}

// No larger general share has a plan.
pub spec fn Shares.are_largest(self, scenario: Scenario, problem: Problem) -> Bool {
  every general: Percent {
    if general > @general {
      not Shares { general, own: @own }.have_plan(scenario, problem)
    }
  }
}

proof fn less_has_a_plan(
  scenario: Scenario,
  problem: Problem,
  own: OwnShares,
  less: Percent,
  more: Percent,
) {
  require less <= more
  claim if Shares { general: more, own }.have_plan(scenario, problem) {
    Shares { general: less, own }.have_plan(scenario, problem)
  }

  amounts = Shares { general: more, own }.least_amounts(scenario)
  if problem.is_within_limits(amounts) {
    no_plan_is_missed(Shares { general: less, own }, scenario, problem, amounts)
  }
}

// Returns the largest general share that has a plan, or 0 if none has. A larger share never sinks
// the ground less, so it can be found by halving.
pub fn largest_share(scenario: Scenario, problem: Problem, own: OwnShares) -> Percent {
  proved require problem.demands == scenario.wells.map(well => well.demand)
  claim result == 0 or Shares { general: result, own }.have_plan(scenario, problem)
  claim Shares { general: result, own }.are_largest(scenario, problem)

  var low: Percent = 0, high: Percent = 100
  while low < high {
    // The low end has a plan, unless it's still 0.
    invariant low == 0 or Shares { general: low, own }.have_plan(scenario, problem)

    // Nothing above the high end has one.
    invariant Shares { general: high, own }.are_largest(scenario, problem)

    middle = Percent(Tenths.units((low.units + high.units + 1) / 2))
    shares = Shares { general: middle, own: copy own }
    prove every general: Percent {
      if general >= middle and Shares { general, own }.have_plan(scenario, problem) {
        shares.have_plan(scenario, problem)
      }
    } by {
      less_has_a_plan(scenario, problem, own, middle, general)
    }

    if shares.least_plan(scenario, problem) is none { high = middle - 0.1 } else { low = middle }
  }

  low
}
