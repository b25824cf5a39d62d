// Defines the terms of the claims on study.run. They check the code, so the code doesn't use them.
import ./allowances { Problem }
import ./outcome { DistrictResult, NoPlan, Report, WellResult }
import ./scenario { Amount, Scenario }
import ./shares { Shares, Sharing, shares_asked }

// Every well appears once, in order, with an allowance from its minimum to its request.
pub spec fn lists_each_well(results: [WellResult], scenario: Scenario) -> Bool {
  results.size == scenario.wells.size and every at, well in scenario.wells {
    results[at].name == well.name
      and results[at].minimum_m3_per_day == well.demand.minimum
      and results[at].requested_m3_per_day == well.demand.requested
      and well.demand.minimum <= results[at].allowance_m3_per_day <= well.demand.requested
  }
}

// The allowances meet the shares that were asked for, and `max` is the largest that has a plan.
pub spec fn keeps_the_shares(
  report: Report,
  scenario: Scenario,
  sharing: Sharing?,
  problem: Problem,
) -> Bool {
  shares = report.shares(sharing)
  asked = sharing else return report.share_figures is none
  shares.are_met(scenario, report.allowances())
    and shows_the_shares(report, scenario, shares)
    and if asked.general is :max { shares.are_largest(scenario, problem) }
}

spec fn shows_the_shares(report: Report, scenario: Scenario, shares: Shares) -> Bool {
  figures = report.share_figures else return false
  figures.general_share_percent == shares.general
    and figures.guarantees_m3_per_day == shares.least_amounts(scenario)
}

// The supply is the sum of the allowances, and no allowances that obey the rules exceed the bound.
pub spec fn bounds_the_supply(
  report: Report,
  scenario: Scenario,
  shares: Shares,
  problem: Problem,
) -> Bool {
  report.supply_m3_per_day == report.allowances().sum()
    and report.supply_m3_per_day <= report.supply_bound_m3_per_day
    and every rival: List<Amount> {
      if shares.are_met(scenario, rival) and problem.is_within_limits(rival) {
        rival.sum() <= report.supply_bound_m3_per_day
      }
    }
}

// The names of the districts that pass the test, in the scenario's order.
spec fn district_names(scenario: Scenario, test: fn(Int) -> Bool) -> List<Text> {
  range_list(0, scenario.districts.size).filter(test).map(at => scenario.districts[at].name)
}

pub spec fn constraining_districts(
  scenario: Scenario,
  problem: Problem,
  amounts: [Amount],
  well: Int,
) -> List<Text> {
  opaque

  require 0 <= well < amounts.size, amounts.size == problem.demands.size

  district_names(scenario, district => problem.constrains(amounts, well, district))
}

// Each well has the names of exactly the districts that constrain it, and has some if it's cut.
pub spec fn explains_each_cut(report: Report, scenario: Scenario, problem: Problem) -> Bool {
  report.wells.size == problem.demands.size and every at, well in report.wells {
    is_cut = well.allowance_m3_per_day < problem.demands[at].requested
    well.constrained_by == constraining_districts(scenario, problem, report.allowances(), at)
      and well.constrained_by.is_empty() == not is_cut
  }
}

// The minimums are blamed if they alone break a limit. Otherwise the guarantees are, and the
// refusal has the largest share that every well could have.
pub spec fn explains_the_refusal(
  refusal: NoPlan,
  scenario: Scenario,
  sharing: Sharing?,
  problem: Problem,
) -> Bool {
  match refusal.cause {
    :minimums => are_broken_by(refusal.districts, scenario, problem, problem.minimums())
    :shares(general) => problem.is_within_limits(problem.minimums())
      and are_broken_by(
        refusal.districts,
        scenario,
        problem,
        shares_asked(sharing, 0).least_amounts(scenario),
      )
      and Shares { general }.have_plan(scenario, problem)
      and Shares { general }.are_largest(scenario, problem)
  }
}

// These are exactly the districts whose limits the amounts break, and there's at least one.
pub spec fn are_broken_by(
  districts: [DistrictResult],
  scenario: Scenario,
  problem: Problem,
  amounts: [Amount],
) -> Bool {
  districts.size > 0
    and districts.map(district => district.name)
      == district_names(scenario, district => problem.breaks(amounts, district))
}
