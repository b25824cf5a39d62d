import ./samples { start_of }

// Two districts with a site each. The first well mostly sinks the first, and the second the second.
fn two_wells(first_limit: Femtometers, second_limit: Femtometers) -> Problem {
  Problem {
    district_count: 2,
    sites: [Site { district: 0, limit: first_limit }, Site { district: 1, limit: second_limit }],
    demands: [Demand { minimum: 2, requested: 10 }, Demand { minimum: 1, requested: 10 }],
    rates: [[5, 1], [0, 3]],
  }
}

test "minimums may reach a limit, but not pass it" {
  expect Plan.at_minimums(two_wells(10, 5)) is not none
  expect Plan.at_minimums(two_wells(9, 5)) is none
  expect Plan.at_minimums(two_wells(10, 4)) is none
}

test "a plan may start above the minimums, if that's within the limits" {
  problem = two_wells(20, 13)
  plan = Plan.at(problem, [3, 3]) else panic("these amounts fit")
  expect plan.amounts == [3, 3] and plan.headroom == [5, 1]
  expect Plan.at(problem, [4, 3]) is not none
  expect Plan.at(problem, [5, 1]) is none
  expect Plan.at(problem, [2, 4]) is none
}

test "a well is raised only as far as its request and the limits allow" {
  problem = two_wells(34, 100)
  var plan = start_of(problem)
  plan.raise(0, 0)
  plan.raise(1, 4)
  expect plan.amounts == [2, 4]

  plan.raise(0, 99)
  plan.raise(1, 99)
  expect plan.amounts == [6, 10] and plan.headroom == [4, 64]
}

test "filling gives out what's left" {
  problem = two_wells(34, 20)
  var plan = start_of(problem)
  plan.fill()
  expect plan.amounts == [6, 4] and plan.total() == 10
}

test "the largest amounts, rates and limits don't overflow" {
  (most, farthest) = (scenario.max_amount, 1000 * compaction.femtometers_per_meter)
  var problem = two_wells(farthest, farthest)
  problem.rates[0][0] = farthest
  problem.demands[0] = Demand { minimum: most, requested: most }
  expect Plan.at_minimums(problem) is none

  problem.demands[0].minimum = 0
  var plan = start_of(problem)
  plan.fill()
  expect plan.amounts == [1, 10]
}

test "every district that the amounts break is named, and no other" {
  expect two_wells(10, 5).broken_by([2, 1]) == [false, false]
  expect two_wells(10, 4).broken_by([2, 1]) == [false, true]
  expect two_wells(0, 0).broken_by([2, 1]) == [true, true]
  expect two_wells(10, 6).broken_by([3, 1]) == [true, false]
}

fn constraints_when_full(problem: Problem) -> List<List<Bool>> {
  var plan = start_of(problem)
  plan.fill()
  [plan.constraints(0), plan.constraints(1)]
}

test "a well is constrained by the districts that one more cubic meter would break" {
  expect constraints_when_full(two_wells(34, 20)) == [[true, false], [false, true]]
  expect constraints_when_full(two_wells(34, 18)) == [[true, true], [false, true]]
}

test "a well that has its request isn't constrained, even at a limit" {
  expect constraints_when_full(two_wells(50, 40)) == [[false, false], [false, false]]
}

test "every site's sinking is added up, however the sites are divided among cores" {
  count = each(1, 1024, 1025, 3000)
  problem = Problem {
    district_count: 1,
    sites: List.filled(count, Site { district: 0, limit: 0 }),
    demands: List.filled(2, Demand { minimum: 0, requested: 10 }),
    rates: [List.filled_by(count, site => Femtometers(site)), List.filled(count, 7)],
  }

  expect problem.sinking_at_sites([2, 3]) == List.filled_by(count, site => i128(2 * site + 21))
}
