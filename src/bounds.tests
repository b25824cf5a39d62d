import ./allowances { Site }
import ./samples { start_of }
import ./scenario { Demand }

// Two wells that may each have up to 10, and sink one site at these rates.
fn one_site(limit: Femtometers, first: Femtometers, second: Femtometers) -> Problem {
  Problem {
    district_count: 1,
    sites: [Site { district: 0, limit }],
    demands: List.filled(2, Demand { minimum: 1, requested: 10 }),
    rates: [[first], [second]],
  }
}

fn bound_at(problem: Problem, price: F64) -> Int {
  start = start_of(problem)
  supply_bound(start, List.filled(2, Span { low: 1, high: 10 }), [Price.near(0, price)])
}

// The best plan is 10 and 3. The last cubic meter uses 4 units of headroom.
test "the right price gives the best total, from femtometers to kilometers" {
  unit = each(1, 1_000_000_000, 1_000_000_000_000_000_000 / 32)
  expect bound_at(one_site(32 * unit, 2 * unit, 4 * unit), 0.25 / F64(unit)) == 13
}

test "a wrong price loosens the bound, but never past the spans' high ends" {
  problem = one_site(32, 2, 4)
  expect bound_at(problem, 0.5) == 15
  expect bound_at(problem, each(0.0, -1.0, 1e9, F64.infinity(), F64.nan())) == 20
}

test "a worth that's too large to count falls back on the spans' high ends" {
  farthest = 1000 * compaction.femtometers_per_meter
  expect bound_at(one_site(farthest, 1, 1), 1.0) == 20
  expect bound_at(one_site(farthest, farthest, 0), 1.0) == 20
}
