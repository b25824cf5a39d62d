import random { Rng }
import ./outcome { DistrictResult }
import ./samples { best_total_by_trial, leaky_plain, random_scenario, random_sharing, well_at }
import ./scenario { Demand, District, Limit, Millimeters, Well }
import ./shares { OwnShares }

// The slow way to find the sinking: solve the levels under these amounts, and squeeze each clay.
fn sinking_mm(scenario: Scenario, amounts: [Int], cell: Size) -> F64 {
  flow = Flow.new(scenario.basin)
  (before, after) = (flow.water_levels([], []), flow.water_levels(scenario.wells, amounts))
  var total = 0.0, above = 0.0
  for layer, aquifer in scenario.basin.aquifers {
    below = before[flow.node(cell, layer)] - after[flow.node(cell, layer)]
    if aquifer.clay_above is some(clay) {
      total += 1000.0 * (above + below) / 2.0 * clay.thickness[cell] * clay.specific_storage[cell]
    }

    above = below
  }

  total
}

fn as_float(millimeters: Millimeters) -> F64 { F64(millimeters.units) / 1000.0 }

fn broken_districts(scenario: Scenario, amounts: [Int]) -> List<Text> {
  var names = List<Text>()
  for index, district in scenario.districts {
    for cell, ground in scenario.basin.area.cells {
      limit = as_float(district.limit)
      if ground == :land(index) and sinking_mm(scenario, amounts, cell) > limit + 1e-10 {
        names.push_unique(district.name)
      }
    }
  }

  names
}

// The result has its district's limit, and the place and depth of its worst sinking, rounded up.
fn shows_worst_cell(shown: DistrictResult, scenario: Scenario, amounts: [Int]) -> Bool {
  index = scenario.districts.find_where(district => district.name == shown.name) else return false
  area = scenario.basin.area
  cells = area.land_cells().filter(cell => area.cells[cell] == :land(index))
  worst = cells.find_where(cell => area.position(cell) == shown.worst_at) else return false
  excesses = cells.map(cell => shown.worst_sinking_mm - sinking_mm(scenario, amounts, cell))
  shown.limit_mm == scenario.districts[index].limit
    and excesses.all(excess => excess >= -1e-9)
    and excesses[worst] <= 0.001 + 1e-9
}

test "the outcome agrees with solving the levels directly" (seed: u32) {
  sample = random_scenario(seed, 6)
  minimums = sample.wells.map(well => Int(well.demand.minimum))
  broken = broken_districts(sample, minimums)
  report = run(sample) catch NoPlan(refusal) {
    expect not broken.is_empty() and refusal.districts.map(district => district.name) == broken
    for district in refusal.districts {
      expect shows_worst_cell(district, sample, minimums)
      expect district.worst_sinking_mm > as_float(district.limit_mm)
    }

    return
  }

  amounts = report.wells.map(well => Int(well.allowance_m3_per_day))
  expect broken.is_empty() and broken_districts(sample, amounts).is_empty()
  expect report.supply_m3_per_day == amounts.sum()
  for at, well in sample.wells {
    var raised = copy amounts
    raised[at] = min(amounts[at] + 1, well.demand.requested)
    expect report.wells[at].constrained_by == broken_districts(sample, raised)
    expect report.wells[at].constrained_by.is_empty() == (amounts[at] == well.demand.requested)
  }

  area = sample.basin.area
  var worst = sample.districts.map(_ => 0.0)
  for cell, ground in area.cells {
    mapped = report.settlement_mm[cell / area.columns][cell % area.columns].map(as_float)
    expect (mapped is not none) == (ground is :land(_))
    if ground is :land(district) and mapped is some(millimeters) {
      expect -1e-9 <= millimeters - sinking_mm(sample, amounts, cell) <= 0.001 + 1e-9
      worst[district] = max(worst[district], millimeters)
    }
  }

  expect report.districts.map(each => each.name) == sample.districts.map(each => each.name)
  for index, district in report.districts {
    expect shows_worst_cell(district, sample, amounts)
    expect district.worst_sinking_mm <= as_float(district.limit_mm)
    expect district.worst_sinking_mm == worst[index]
    expect report.settlement_mm[district.worst_at.row - 1][district.worst_at.column - 1].map(
      as_float
    ) == worst[index]
  }
}

test "the report has the levels under its own allowances" (seed: u32) {
  sample = random_scenario(seed, 6)
  report = run(sample) catch NoPlan(_) { return }
  (area, flow) = (sample.basin.area, Flow.new(sample.basin))
  levels = flow.water_levels(sample.wells, report.wells.map(well => Int(well.allowance_m3_per_day)))
  for at, well in sample.wells {
    expect report.wells[at].water_level_m == levels[flow.node(well.cell, well.aquifer)]
  }

  expect report.aquifers.map(each => each.name) == sample.basin.aquifers.map(each => each.name)
  for layer, aquifer in report.aquifers {
    for cell, ground in area.cells {
      expected: F64? = if ground is :land(_) { levels[flow.node(cell, layer)] } else { none }
      expect aquifer.water_level_m[cell / area.columns][cell % area.columns] == expected
    }
  }
}

// A change to the samples could otherwise leave the generated tests with only easy cases.
test "the samples have every kind of ground and of outcome" {
  var kinds = Set<Text>()
  for seed in 0..200 {
    sample = random_scenario(u32(seed), 6)
    report = run(sample) catch NoPlan(refusal) {
      if 1 < refusal.districts.size < sample.districts.size { kinds.add("some districts broken") }
      continue
    }

    if report.wells.all(well => well.constrained_by.is_empty()) { continue }
    kinds.add("{sample.districts.size} districts")
    kinds.add(if sample.basin.water_table is none { "no water table" } else { "a water table" })
    if report.wells.any(well => well.constrained_by.size > 1) { kinds.add("two constraints") }
    for aquifer in sample.basin.aquifers {
      if aquifer.transmissivity.has(0.0) { kinds.add("no transmissivity") }
      if aquifer.clay_above is some(clay) and clay.specific_storage.has(0.0) {
        kinds.add("no storage")
      }
    }
  }

  expect kinds.keys().sorted() == [
    "1 districts",
    "2 districts",
    "3 districts",
    "4 districts",
    "a water table",
    "no storage",
    "no transmissivity",
    "no water table",
    "some districts broken",
    "two constraints",
  ]
}

// The slow way to find the guarantees: count up from each minimum until the share is reached.
fn slow_guarantees(scenario: Scenario, general_tenths: Int, own: OwnShares) -> List<Int> {
  scenario.wells.map(well => {
    var tenths = general_tenths, amount = Int(well.demand.minimum)
    for district, percent in own {
      if scenario.basin.area.cells[well.cell] == :land(district) { tenths = percent.units }
    }

    while amount * 1000 < well.demand.requested * tenths { amount += 1 }
    amount
  })
}

// Tries every general share, from the top down. Returns 0 if none has a plan.
fn slow_largest_tenths(scenario: Scenario, own: OwnShares) -> Int {
  var last_tried: List<Int>? = none
  for tenths in reverse 0..1001 {
    guarantees = slow_guarantees(scenario, tenths, own)
    if last_tried == guarantees { continue }
    if broken_districts(scenario, guarantees).is_empty() { return tenths }
    last_tried = guarantees
  }

  0
}

fn slow_general_tenths(scenario: Scenario, sharing: Sharing) -> Int {
  match sharing.general {
    :percent(percent) => percent.units
    :max => slow_largest_tenths(scenario, sharing.own)
  }
}

test "with shares, the outcome agrees with trying every share and every plan" (seed: u32) {
  sample = random_scenario(seed, 5)
  sharing = random_sharing(seed, sample)
  _ = run(sample) catch NoPlan(refusal) {
    expect refusal.cause == :minimums
    expect run(sample, sharing) fails NoPlan(again) and again == refusal
    return
  }

  tenths = slow_general_tenths(sample, sharing)
  guarantees = slow_guarantees(sample, tenths, sharing.own)
  broken = broken_districts(sample, guarantees)
  report = run(sample, sharing) catch NoPlan(refusal) {
    expect refusal.cause is :shares(largest) and largest.units == slow_largest_tenths(sample, Map())
    expect not broken.is_empty() and refusal.districts.map(district => district.name) == broken
    for district in refusal.districts { expect shows_worst_cell(district, sample, guarantees) }
    return
  }

  amounts = report.wells.map(well => Int(well.allowance_m3_per_day))
  expect broken.is_empty() and broken_districts(sample, amounts).is_empty()
  figures = report.share_figures else panic("the study has shares")
  expect figures.general_share_percent.units == tenths

  var protected = copy sample
  for at, well in report.wells {
    expect well.minimum_m3_per_day == sample.wells[at].demand.minimum
    expect figures.guarantees_m3_per_day[at] == guarantees[at]
    expect guarantees[at] <= amounts[at] <= sample.wells[at].demand.requested

    var raised = copy amounts
    raised[at] = min(amounts[at] + 1, well.requested_m3_per_day)
    expect well.constrained_by == broken_districts(sample, raised)
    protected.wells[at].demand.minimum = guarantees[at]
  }

  best = best_total_by_trial(problem_of(protected, Flow.new(sample.basin)))
  expect amounts.sum() == best and report.supply_m3_per_day == best
  expect report.supply_bound_m3_per_day == best
}

test "each district's figures add up its wells, with the shares and without" (seed: u32) {
  sample = random_scenario(seed, 6)
  sharing = random_sharing(seed, sample)
  report = run(sample, sharing) catch NoPlan(_) { return }
  without = run(sample)
  figures = report.share_figures else panic("the study has shares")
  expect figures.supply_without_shares_m3_per_day == without.supply_m3_per_day
  for index, district in figures.districts {
    var requested = 0, supply = 0, supply_without = 0
    for at, well in sample.wells {
      if sample.basin.area.cells[well.cell] != :land(index) { continue }
      requested += well.demand.requested
      supply += report.wells[at].allowance_m3_per_day
      supply_without += without.wells[at].allowance_m3_per_day
    }

    expect district.share_percent == (sharing.own.get(index) else figures.general_share_percent)
    expect district.requested_m3_per_day == requested and district.supply_m3_per_day == supply
    expect district.supply_without_shares_m3_per_day == supply_without
  }
}

test "the samples have every kind of outcome with shares" {
  var kinds = Set<Text>()
  for seed in 0..400 {
    sample = random_scenario(u32(seed), 5)
    sharing = random_sharing(u32(seed), sample)
    general = if sharing.general is :max { "max" } else { "a percent" }
    report = run(sample, sharing) catch NoPlan(refusal) {
      if refusal.cause is :shares(_) { kinds.add("{general} is refused") }
      continue
    }

    if report.share_figures?.supply_without_shares_m3_per_day != report.supply_m3_per_day {
      kinds.add("{general} costs supply")
    }
  }

  expect kinds.keys().sorted()
    == ["a percent costs supply", "a percent is refused", "max costs supply", "max is refused"]
}

// From 1 to `most`, with every order of magnitude as likely, and `most` itself often.
fn any_magnitude(edit rng: Rng, most: Int) -> Int {
  if rng.chance(0.25) { most } else { rng.between(1, min(most, Int(10).pow(rng.below(10)))) }
}

fn limit_of(micrometers: Int) -> Limit { Limit(Millimeters.units(micrometers)) }

// Every cell has the same minimum in its lowest aquifer, so no water flows sideways, and the
// sinking can be worked out by hand. The clay's storage is chosen to make that exactly the limit.
fn exact_tie(seed: u32) -> Scenario {
  var rng = random.new(seed)
  var basin = leaky_plain(rng.between(1, 3), F64(rng.between(1, 1000)))
  (cells, layers) = (basin.area.cells.size, rng.between(1, 3))
  amount = any_magnitude(edit rng, scenario.max_amount / cells)
  micrometers = any_magnitude(edit rng, 1000 * scenario.max_limit_mm)

  loss_per_clay = F64(amount) * 10.0 / (0.005 * basin.cell_size * basin.cell_size)
  storage = F64(micrometers) / 1e6 / (10.0 * loss_per_clay * F64(layers * layers) / 2.0)
  if edit basin.aquifers[0].clay_above is some(clay) { clay.specific_storage.fill(storage) }
  basin.aquifers = List.filled(layers, basin.aquifers[0])

  demand = Demand { minimum: amount, requested: amount }
  Scenario {
    basin,
    districts: [District { code: "A", name: "A", limit: limit_of(micrometers) }],
    wells: List.filled_by(cells, cell => Well { ..well_at(cell, layers - 1), demand }),
  }
}

test "at any scale, sinking may reach a limit, and not a micrometer more" (seed: u32) {
  var tie = exact_tie(seed)
  (micrometers, amount) = (tie.districts[0].limit.units, tie.wells[0].demand.requested)
  millimeters = F64(micrometers) / 1000.0
  expect run(tie).settlement_mm.all(row => row.all(cell => cell?.units == micrometers))

  var lower = copy tie
  lower.districts[0].limit = limit_of(micrometers - 1)
  expect run(lower) fails NoPlan(refusal) and refusal.districts[0].worst_sinking_mm == millimeters

  for edit well in tie.wells { well.demand.minimum = 0 }
  expect run(tie).wells.all(well => well.allowance_m3_per_day == amount)
  expect run(tie, Sharing { general: :max }).share_figures?.general_share_percent == 100
}
