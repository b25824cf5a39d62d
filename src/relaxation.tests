import math
import random
import ./allowances { Problem, Site }
import ./compaction { Femtometers }
import ./samples { best_total_by_trial, random_problem, spans_to_ceilings, start_of }
import ./scenario { Demand }

fn whole_spans(problem: Problem) -> List<Span> {
  problem.demands.map(demand => Span { low: demand.minimum, high: demand.requested })
}

fn Relaxation.bound_within(edit self, spans: [Span]) -> Int {
  @solve(spans)
  bounds.supply_bound(@start, spans, @prices())
}

test "two wells share two limits, and then follow a narrower span" {
  problem = Problem {
    district_count: 1,
    sites: [Site { district: 0, limit: 20 }, Site { district: 0, limit: 20 }],
    demands: [Demand { minimum: 1, requested: 10 }, Demand { minimum: 2, requested: 10 }],
    rates: [[2, 1], [1, 2]],
  }

  start = start_of(problem)
  var relaxation = Relaxation.new(start)
  expect relaxation.bound_within(whole_spans(problem)) == 13
  expect relaxation.amounts().all(amount => amount.is_near(20.0 / 3.0, 1e-12))

  expect relaxation.bound_within([Span { low: 1, high: 4 }, Span { low: 2, high: 10 }]) == 12
  expect relaxation.amounts()[1].is_near(8.0, 1e-12)
}

test "no plan exceeds the bound" (seed: u32) {
  problem = random_problem(seed, 4, 4, 5)
  start = start_of(problem)
  var relaxation = Relaxation.new(start)
  best = best_total_by_trial(problem) else panic("the minimums fit")
  expect relaxation.bound_within(whole_spans(problem)) >= best
}

// Amounts that fit and reach the bound are the best there are.
fn Relaxation.expect_best_within(edit self, spans: [Span]) {
  bound = @bound_within(spans)
  amounts = @amounts()
  expect F64(bound) - 1e-5 <= amounts.sum() < F64(bound + 1)
  for well, span in spans {
    expect F64(span.low) - 1e-6 <= amounts[well] <= F64(span.high) + 1e-6
  }

  for at, site in @start.problem.sites {
    sinking = math.dot(amounts, @start.problem.rates.map(rates => F64(rates[at])))
    expect sinking <= F64(site.limit) * (1.0 + 1e-9) + 1e-6
  }
}

test "the amounts fit, and reach the bound" (seed: u32) {
  problem = random_problem(seed, 40, 60, 5000)
  start = start_of(problem)
  var relaxation = Relaxation.new(start)
  relaxation.expect_best_within(spans_to_ceilings(start))
}

// The wells stand in a line, and each sinks its own site most. So most sites end at their limits.
test "they do so with more rows than the tableau works on at once" (seed: u32) {
  var rng = random.new(seed)
  count = rng.between(80, 100)
  problem = Problem {
    district_count: 1,
    sites: List.filled_by(count, _ => Site { district: 0, limit: rng.between(800_000, 1_000_000) }),
    demands: List.filled_by(count, _ => Demand { minimum: 0, requested: rng.between(100, 1000) }),
    rates: List.filled_by(count, well => List.filled_by(count, site => {
      Femtometers(rng.between(900, 1100) / (1 + (well - site).abs()).pow(2))
    })),
  }

  start = start_of(problem)
  var relaxation = Relaxation.new(start), spans = spans_to_ceilings(start)

  // Stopping part of the way changes nothing.
  relaxation.solve(spans, work_limit: each(0, rng.below(2_000_000)))
  relaxation.expect_best_within(spans)
  expect relaxation.tableau.rows.size > 32

  for well in 0..count by 3 { spans[well].high /= 4 }
  relaxation.expect_best_within(spans)
}
