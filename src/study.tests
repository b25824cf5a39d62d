import ./samples { random_scenario }

// The slow way to find the sinking: solve the levels under these amounts, and squeeze each clay.
fn sinking_mm(scenario: Scenario, amounts: [Int], cell: Size) -> F64 {
  flow = Flow.new(scenario.basin)
  (before, after) = (flow.water_levels([], []), flow.water_levels(scenario.wells, amounts))
  var total = 0.0, above = 0.0
  for layer, aquifer in scenario.basin.aquifers {
    below = before[flow.node(cell, layer)] - after[flow.node(cell, layer)]
    if aquifer.clay_above is some(clay) {
      total += 1000.0 * (above + below) / 2.0 * clay.thickness[cell] * clay.specific_storage[cell]
    }

    above = below
  }

  total
}

fn broken_districts(scenario: Scenario, amounts: [Int]) -> List<Text> {
  var names = List<Text>()
  for index, district in scenario.districts {
    for cell, ground in scenario.basin.area.cells {
      limit = F64(district.limit.units) / 1000.0
      if ground == :land(index) and sinking_mm(scenario, amounts, cell) > limit + 1e-10 {
        names.push_unique(district.name)
      }
    }
  }

  names
}

// The result has its district's limit, and the place and depth of its worst sinking, rounded up.
fn shows_worst_cell(shown: DistrictResult, scenario: Scenario, amounts: [Int]) -> Bool {
  index = scenario.districts.find_where(district => district.name == shown.name) else return false
  area = scenario.basin.area
  cells = area.land_cells().filter(cell => area.cells[cell] == :land(index))
  worst = cells.find_where(cell => area.position(cell) == shown.worst_at) else return false
  excesses = cells.map(cell => shown.worst_sinking_mm - sinking_mm(scenario, amounts, cell))
  shown.limit_mm == scenario.districts[index].limit
    and excesses.all(excess => excess >= -1e-9)
    and excesses[worst] <= 0.001 + 1e-9
}

test "the outcome agrees with solving the levels directly" (seed: u32) {
  sample = random_scenario(seed, 6)
  minimums = sample.wells.map(well => Int(well.demand.minimum))
  broken = broken_districts(sample, minimums)
  report = run(sample) catch NoPlan(refusal) {
    expect not broken.is_empty() and refusal.districts.map(district => district.name) == broken
    for district in refusal.districts {
      expect shows_worst_cell(district, sample, minimums)
      expect district.worst_sinking_mm > F64(district.limit_mm.units) / 1000.0
    }

    return
  }

  amounts = report.wells.map(well => Int(well.allowance_m3_per_day))
  expect broken.is_empty() and broken_districts(sample, amounts).is_empty()
  expect report.supply_m3_per_day == amounts.sum()
  for at, well in sample.wells {
    var raised = copy amounts
    raised[at] = min(amounts[at] + 1, well.demand.requested)
    expect report.wells[at].constrained_by == broken_districts(sample, raised)
    expect report.wells[at].constrained_by.is_empty() == (amounts[at] == well.demand.requested)
  }

  area = sample.basin.area
  var worst = sample.districts.map(_ => 0.0)
  for cell, ground in area.cells {
    mapped = report.settlement_mm[cell / area.columns][cell % area.columns]
    expect (mapped is not none) == (ground is :land(_))
    if ground is :land(district) and mapped is some(millimeters) {
      expect -1e-9 <= millimeters - sinking_mm(sample, amounts, cell) <= 0.001 + 1e-9
      worst[district] = max(worst[district], millimeters)
    }
  }

  expect report.districts.map(each => each.name) == sample.districts.map(each => each.name)
  for index, district in report.districts {
    expect shows_worst_cell(district, sample, amounts)
    expect district.worst_sinking_mm <= F64(district.limit_mm.units) / 1000.0
    expect district.worst_sinking_mm == worst[index]
    expect report.settlement_mm[district.worst_at.row - 1][district.worst_at.column - 1]
      == worst[index]
  }
}

test "the report has the levels under its own allowances" (seed: u32) {
  sample = random_scenario(seed, 6)
  report = run(sample) catch NoPlan(_) { return }
  (area, flow) = (sample.basin.area, Flow.new(sample.basin))
  levels = flow.water_levels(sample.wells, report.wells.map(well => Int(well.allowance_m3_per_day)))
  for at, well in sample.wells {
    expect report.wells[at].water_level_m == levels[flow.node(well.cell, well.aquifer)]
  }

  expect report.aquifers.map(each => each.name) == sample.basin.aquifers.map(each => each.name)
  for layer, aquifer in report.aquifers {
    for cell, ground in area.cells {
      expected: F64? = if ground is :land(_) { levels[flow.node(cell, layer)] } else { none }
      expect aquifer.water_level_m[cell / area.columns][cell % area.columns] == expected
    }
  }
}

// A change to the samples could otherwise leave the generated tests with only easy cases.
test "the samples have every kind of ground and of outcome" {
  var kinds = Set<Text>()
  for seed in 0..200 {
    sample = random_scenario(u32(seed), 6)
    report = run(sample) catch NoPlan(refusal) {
      if 1 < refusal.districts.size < sample.districts.size { kinds.add("some districts broken") }
      continue
    }

    if report.wells.all(well => well.constrained_by.is_empty()) { continue }
    kinds.add("{sample.districts.size} districts")
    kinds.add(if sample.basin.water_table is none { "no water table" } else { "a water table" })
    if report.wells.any(well => well.constrained_by.size > 1) { kinds.add("two constraints") }
    for aquifer in sample.basin.aquifers {
      if aquifer.transmissivity.has(0.0) { kinds.add("no transmissivity") }
      if aquifer.clay_above is some(clay) and clay.specific_storage.has(0.0) {
        kinds.add("no storage")
      }
    }
  }

  expect kinds.keys().sorted() == [
    "1 districts",
    "2 districts",
    "3 districts",
    "4 districts",
    "a water table",
    "no storage",
    "no transmissivity",
    "no water table",
    "some districts broken",
    "two constraints",
  ]
}
