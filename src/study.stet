// Works a scenario through, from the water levels to a report.
import ./allowances { Plan, Problem, Site }
import ./compaction
import ./flow { Flow }
import ./outcome { NoPlan, Report }
import ./promises {
  bounds_the_supply, explains_each_cut, explains_the_refusal, keeps_the_shares, lists_each_well,
}
import ./reporting { broken_limits, report_on, share_figures }
import ./scenario { Scenario }
import ./search { best_plan }
import ./shares {
  Shares, Sharing, largest_share, no_plan_is_missed, shares_asked, zero_shares_are_minimums,
}

pub fn run(scenario: Scenario, sharing: Sharing? = none) -> Report {
  claim if succeeds { lists_each_well(result.wells, scenario) }
  claim if succeeds {
    problem = problem_of(scenario, Flow.new(scenario.basin))
    problem.is_within_limits(result.allowances()) and explains_each_cut(result, scenario, problem)
  }

  claim if succeeds {
    problem = problem_of(scenario, Flow.new(scenario.basin))
    keeps_the_shares(result, scenario, sharing, problem)
      and bounds_the_supply(result, scenario, result.shares(sharing), problem)
  }

  claim if fails NoPlan(refusal) {
    explains_the_refusal(refusal, scenario, sharing, problem_of(scenario, Flow.new(scenario.basin)))
  }

  claim if Flow.new(scenario.basin) returns flow and problem_of(scenario, flow) returns problem {
    if shares_asked(sharing, 0).have_plan(scenario, problem) { succeeds } else { fails NoPlan(_) }
  }

  // The harm to rule out, in the map's own terms: no land sinks past its district's limit, by more
  // than a trillionth of it. The limit is worked out here, so that it checks the code's own.
  claim if succeeds {
    (femtometers_per_micrometer, trillion) = (1_000_000_000, 1_000_000_000_000)
    rates = compaction.sinking_rates(scenario.basin, Flow.new(scenario.basin), scenario.wells)
    every site, cell in scenario.basin.area.land_cells() {
      sinking = range_list(0, scenario.wells.size)
        .sum(well => rates[well][site] * result.wells[well].allowance_m3_per_day)
      if scenario.basin.area.cells[cell] is :land(district) {
        limit = scenario.districts[district].limit.units * femtometers_per_micrometer
        sinking <= limit + limit / trillion
      } else {
        false
      }
    }
  }

  flow = Flow.new(scenario.basin)
  decide(scenario, sharing, flow, problem_of(scenario, flow))
}

// Refuses if the minimums break a limit, or else if the guarantees do. Otherwise it reports on the
// best plan that it finds.
fn decide(scenario: Scenario, sharing: Sharing?, flow: Flow, problem: Problem) -> Report {
  proved require problem.demands == scenario.wells.map(well => well.demand)
  proved require problem.district_count == scenario.districts.size
  claim succeeds == shares_asked(sharing, 0).have_plan(scenario, problem)
  claim if succeeds { lists_each_well(result.wells, scenario) }
  claim if succeeds { problem.is_within_limits(result.allowances()) }
  claim if succeeds { explains_each_cut(result, scenario, problem) }
  claim if succeeds { keeps_the_shares(result, scenario, sharing, problem) }
  claim if succeeds {
    bounds_the_supply(result, scenario, result.shares(sharing), problem)
  }

  claim if fails refusal { explains_the_refusal(refusal, scenario, sharing, problem) }

  proof zero_shares_are_minimums(scenario, problem)
  prove if shares_asked(sharing, 0).have_plan(scenario, problem) {
    problem.is_within_limits(problem.minimums())
  } by {
    no_plan_is_missed(
      Shares {},
      scenario,
      problem,
      shares_asked(sharing, 0).least_amounts(scenario),
    )
  }

  at_minimums = Plan.at_minimums(problem) else fail NoPlan {
    cause: :minimums,
    districts: broken_limits(scenario, problem, problem.minimums()),
  }

  asked = sharing else return report_on(scenario, flow, best_plan(at_minimums))
  shares = asked.shares(scenario, problem)
  at_guarantees = shares.least_plan(scenario, problem) else fail NoPlan {
    cause: :shares(largest_share(scenario, problem, Map())),
    districts: broken_limits(scenario, problem, shares.guarantees(scenario)),
  }

  found = best_plan(at_guarantees)
  figures = share_figures(scenario, shares, found.plan, best_plan(at_minimums).plan)
  Report { ..report_on(scenario, flow, found), share_figures: figures }
}

// There's a site for each land cell, under that cell's district and its limit.
fn problem_of(scenario: Scenario, flow: Flow) -> Problem {
  claim if succeeds { result.district_count == scenario.districts.size }
  claim if succeeds { result.demands == scenario.wells.map(well => well.demand) }
  claim if succeeds {
    result.rates == compaction.sinking_rates(scenario.basin, flow, scenario.wells)
  }

  claim if succeeds {
    land = scenario.basin.area.land_cells()
    result.sites.size == land.size and every at, cell in land {
      scenario.basin.area.cells[cell] == :land(result.sites[at].district)
    }
  }

  claim if succeeds {
    every site in result.sites {
      site.limit == compaction.most_sinking(scenario.districts[site.district].limit)
    }
  }

  area = scenario.basin.area
  sites = area.land_cells().map(cell => {
    district = area.district_at(cell)
    Site { district, limit: compaction.most_sinking(scenario.districts[district].limit) }
  })

  Problem {
    district_count: scenario.districts.size,
    sites,
    demands: scenario.wells.map(well => well.demand),
    rates: compaction.sinking_rates(scenario.basin, flow, scenario.wells),
  }
}
