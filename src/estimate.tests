import ./allowances { Problem, Site }
import ./samples { random_problem, spans_to_ceilings, start_of }
import ./scenario { Demand }

fn Estimate.bound(self) -> Int {
  bounds.supply_bound(@start, spans_to_ceilings(@start), @prices())
}

test "two wells share two limits, and one that can't pump is left out" {
  problem = Problem {
    district_count: 1,
    sites: [20, 20, 0].map(limit => Site { district: 0, limit }),
    demands: [1, 0, 2].map(minimum => Demand { minimum, requested: 10 }),
    rates: [[2, 1, 0], [1, 1, 1], [1, 2, 0]],
  }

  start = start_of(problem)
  var estimate = Estimate.new(start)
  for steps in warm_up_rounds { estimate.improve(steps) }
  for well, best in [20.0 / 3.0, 0.0, 20.0 / 3.0] {
    expect estimate.amounts()[well].is_near(best, 0.001)
  }

  expect estimate.bound() == 13
}

test "the amounts fit after any number of steps" (seed: u32, steps: u8) {
  problem = random_problem(seed, 20, 20, each(5, scenario.max_amount / 1000))
  start = start_of(problem)
  var estimate = Estimate.new(start)
  estimate.improve(steps / 8)
  amounts = estimate.amounts()
  for well, demand in problem.demands {
    expect F64(demand.minimum) <= amounts[well] <= F64(demand.requested)
  }

  for at, site in problem.sites {
    expect math.dot(amounts, problem.rates.map(rates => F64(rates[at]))) <= F64(site.limit)
  }
}

// The wells stand in a ring, and their rates add up to 1,000. So the best plan gives each 100.
test "with every site at its limit, the amounts and the bound come close to the best total" {
  count = 50
  problem = Problem {
    district_count: 1,
    sites: List.filled(count, Site { district: 0, limit: 100_000 }),
    demands: List.filled_by(count, well => Demand { minimum: well, requested: 100 + 37 * well }),
    rates: List.filled_by(count, well => List.filled_by(count, site => {
      [100, 200, 400, 200, 100].get((site - well).floor_mod(count)) else 0
    })),
  }

  start = start_of(problem)
  var estimate = Estimate.new(start)
  for steps in warm_up_rounds { estimate.improve(steps) }
  expect estimate.amounts().sum() > 4995.0 and estimate.bound() < 5005
}

test "equal fractions are rounded up in scattered wells, and whole amounts are left alone" {
  amounts = dithered(List.filled(100, 8.25) + [3.0])
  first_raised = List.filled_by(100, well => well).sorted_by(well => -amounts[well])[..25].sorted()
  for at in 1..25 { expect 2 <= first_raised[at] - first_raised[at - 1] <= 8 }
  expect amounts[..100].all(amount => 8.0 < amount < 9.0) and amounts[100] == 3.0
}
