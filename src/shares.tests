import ./compaction { Femtometers }
import ./allowances { Site }
import ./samples { leaky_plain }
import ./scenario { Well }

test "a guarantee is the share rounded up, or the minimum if that's more" {
  expect guarantee(Demand { minimum: 50, requested: 300 }, 47.5) == 143
  expect guarantee(Demand { minimum: 150, requested: 400 }, 47.5) == 190
  expect guarantee(Demand { minimum: 150, requested: 400 }, 33.3) == 150
  expect guarantee(Demand { minimum: 0, requested: 1 }, 0.1) == 1
  expect guarantee(Demand { minimum: 0, requested: 1 }, 0) == 0
  expect guarantee(Demand { minimum: 0, requested: 0 }, 100) == 0
  expect guarantee(Demand { minimum: 0, requested: scenario.max_amount }, 99.9) == 999_000_000
}

// Two wells that each request 1,000. The first stands in district 1, and the second in district 0.
fn two_districts() -> Scenario {
  var basin = leaky_plain(2, 100.0)
  basin.area.cells[0] = :land(1)
  wells = [0, 3].map(cell => Well {
    name: "well",
    cell,
    aquifer: 0,
    demand: Demand { minimum: 0, requested: 1000 },
  })

  Scenario { basin, districts: [], wells }
}

test "a district's own share replaces the general one, even if it's lower" {
  sample = two_districts()
  expect Shares {}.guarantees(sample) == [0, 0]
  expect Shares { general: 40 }.guarantees(sample) == [400, 400]
  expect Shares { general: 40, own: Map.of_pairs([(1, 12.5)]) }.guarantees(sample) == [125, 400]
  expect Shares { general: 40, own: Map.of_pairs([(0, 60)]) }.guarantees(sample) == [400, 600]
}

// The two wells may pump this much between them.
fn largest_within(limit: Femtometers, own: OwnShares) -> Percent {
  sample = two_districts()
  problem = Problem {
    district_count: 2,
    sites: [Site { district: 0, limit }],
    demands: sample.wells.map(well => well.demand),
    rates: [[1], [1]],
  }

  largest_share(sample, problem, own)
}

test "the largest share is found, whichever tenth it is" {
  for tenths in 0..=1000 {
    expect largest_within(2 * tenths, Map()).units == tenths
    expect largest_within(2 * tenths + 1, Map()).units == tenths
  }
}

test "the largest share leaves the districts' own as they are" {
  expect largest_within(1000, Map.of_pairs([(0, 90)])) == 10
  expect largest_within(1000, Map.of_pairs([(0, 10)])) == 90
  expect largest_within(200, Map.of_pairs([(0, 10), (1, 10)])) == 100
  expect largest_within(899, Map.of_pairs([(0, 90)])) == 0
}
