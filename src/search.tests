import random
import tasks
import ./compaction { Femtometers }
import ./allowances { Problem, Site }
import ./samples { best_total_by_trial, random_problem, start_of }
import ./scenario { Demand }

const only_rounding = WorkLimits { stop_branching_at: 1 }
const estimate_at_once = WorkLimits { stop_branching_at: 1, try_estimate_at: 0 }

test "it finds the best total, and knows that it has" (seed: u32) {
  problem = random_problem(seed, 5, 4, 5)
  start = start_of(problem)
  found = best_plan(start)
  expect found.plan.total() == best_total_by_trial(problem)
  expect found.upper_bound == found.plan.total()
}

test "from a higher start, it finds the best total that takes nothing back" (seed: u32) {
  problem = random_problem(seed, 5, 4, 5)
  var rng = random.new(seed), start = start_of(problem), raised = copy problem
  for well, demand in problem.demands {
    start.raise(well, demand.minimum + rng.below(3))
    raised.demands[well] = Demand { ..demand, minimum: start.amounts[well] }
  }

  found = best_plan(start)
  for well, amount in start.amounts { expect found.plan.amounts[well] >= amount }
  expect found.plan.total() == best_total_by_trial(raised)
  expect found.upper_bound == found.plan.total()
}

test "a search that's cut short doesn't understate what's possible" (seed: u32) {
  problem = random_problem(seed, 5, 4, 5)
  best = best_total_by_trial(problem) else panic("the minimums fit")
  found = best_plan(start_of(problem), WorkLimits { stop_branching_at: each(0, 1, 30_000, 60_000) })
  expect found.plan.total() <= best <= found.upper_bound
}

test "rounding alone loses less than a cubic meter for each site" (seed: u32) {
  problem = random_problem(seed, 30, 8, scenario.max_amount / 1000)
  found = best_plan(start_of(problem), only_rounding)
  expect found.upper_bound - found.plan.total() < problem.sites.size
}

// A bound that's far too high would meet the claims, so this knows the best total at a size where
// plans can't all be tried. Every well's rates add up to the same number, and one plan leaves no
// headroom at any site. So a larger total would need more headroom than there is.
test "the bound is the best total, when that's known by construction" (seed: u32) {
  var rng = random.new(seed)
  (site_count, max_rate) = (rng.between(1, 12), [3, 1000, 1_000_000_000][rng.below(3)])
  best = List.filled_by(rng.between(5, 60), _ => Amount(rng.below(100_000)))
  rates = best.map(_ => {
    others = List.filled_by(site_count - 1, _ => Femtometers(rng.between(0, max_rate)))
    others + [Femtometers(site_count * max_rate - others.sum())]
  })

  sites = List.filled_by(site_count, site => {
    var limit = 0
    for well, amount in best { limit += amount * rates[well][site] }
    Site { district: 0, limit }
  })

  demands = best.map(amount => Demand {
    minimum: rng.between(0, amount),
    requested: amount + rng.below(100_000),
  })

  problem = Problem { district_count: 1, sites, demands, rates }
  found = best_plan(start_of(problem), WorkLimits { stop_branching_at: each(1, 500_000) })
  total = best.sum(amount => Int(amount))
  expect found.upper_bound == total
  expect total - site_count < found.plan.total() <= total
}

test "a search that settles for an estimate doesn't understate what's possible" (seed: u32) {
  problem = random_problem(seed, 5, 4, 5)
  best = best_total_by_trial(problem) else panic("the minimums fit")
  found = best_plan(start_of(problem), estimate_at_once)
  expect found.plan.total() <= best <= found.upper_bound
}

test "settling for an estimate loses at most 1%, besides the rounding" (seed: u32) {
  problem = random_problem(seed, 12, 8, scenario.max_amount / 1000)
  found = best_plan(start_of(problem), estimate_at_once)
  expect found.upper_bound - found.plan.total() <= found.upper_bound / 100 + problem.demands.size
}

test "it finds a cubic meter that rounding loses" {
  problem = Problem {
    district_count: 1,
    sites: [Site { district: 0, limit: 52 }, Site { district: 0, limit: 76 }],
    demands: [(2, 5), (3, 7), (0, 3), (1, 4)].map(((minimum, requested)) => Demand {
      minimum,
      requested,
    }),
    rates: [[13, 0], [2, 15], [1, 14], [2, 5]],
  }

  only_rounded = best_plan(start_of(problem), only_rounding)
  expect only_rounded.plan.total() == 9 and only_rounded.upper_bound == 10
  expect best_plan(start_of(problem)).plan.amounts == [3, 3, 1, 3]
}

// Each site has half a cubic meter to spare, which its two wells pass back and forth as the search
// goes deeper. A branch that kept a record of each step once made such scenarios take gigabytes.
test "a deep search takes little memory" {
  problem = Problem {
    district_count: 1,
    sites: List.filled(4, Site { district: 0, limit: 2_000_001 }),
    demands: List.filled(8, Demand { minimum: 0, requested: 2_000_000 }),
    rates: List.filled_by(8, well => List.filled_by(4, site => if site == well / 2 {
      2
    } else {
      0
    })),
  }

  limits = WorkLimits { stop_branching_at: 200_000_000 }
  (supply, upper_bound) = tasks.isolated(limits: tasks.Limits { memory: 1 << 24 }, () => {
    found = best_plan(start_of(problem), limits)
    (found.plan.total(), found.upper_bound)
  })

  expect supply == 4_000_000 and upper_bound == 4_000_002
}
