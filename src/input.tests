import random { Rng }
import ./compaction
import ./flow { Flow }
import ./outcome { NoPlan }
import ./samples { random_scenario, well_at }
import ./study

const valid = `
  {
    "cell_size_m": 100,
    "map": ["~ N N", ". S S"],
    "districts": [
      {"code": "N", "name": "North", "limit_mm": 12.5},
      {"code": "S", "name": "South", "limit_mm": 40}
    ],
    "water_table_m": 2,
    "aquifers": [{
      "name": "sand",
      "transmissivity_m2_per_day": [[10, 20, 30], [null, 50, 60]],
      "coast_level_m": -0.5,
      "clay_above": {"thickness_m": [[-9999, 7, 7], [0, 8, 8]], "conductivity_m_per_day": 1e-4, "specific_storage_per_m": 0.001}
    }],
    "wells": [
      {"name": "A", "row": 2, "column": 3, "aquifer": "sand", "requested_m3_per_day": 90, "minimum_m3_per_day": 5},
      {"name": "B", "row": 1, "column": 2, "aquifer": "sand", "requested_m3_per_day": 0, "minimum_m3_per_day": 0}
    ]
  }
  `

test "a scenario is read" {
  read = read_scenario(valid)
  expect read.basin.area
    == Area { rows: 2, columns: 3, cells: [:sea, :land(0), :land(0), :outside, :land(1), :land(1)] }
  expect read.districts[0] == District { code: "N", name: "North", limit: 12.5 }
  expect read.wells[0]
    == Well { name: "A", cell: 5, aquifer: 0, demand: Demand { minimum: 5, requested: 90 } }
  expect "{read.basin.aquifers[0].transmissivity}" == "[10, 20, 30, NaN, 50, 60]"
  expect read.basin.aquifers[0].coast_level[0] == -0.5
}

test "the open sea needs no values" {
  scenario = `
    {"cell_size_m": 100, "map": ["~ ~ A"], "wells": [],
     "districts": [{"code": "A", "name": "A", "limit_mm": 0}],
     "aquifers": [{"name": "sand", "transmissivity_m2_per_day": [[GAP, 5, 5]], "coast_level_m": [[GAP, 2, GAP]]}]}
    `
  report = study.run(read_scenario(scenario.replace("GAP", each("null", "-9999"))))
  expect report.aquifers[0].water_level_m == [[none, none, 2.0]]
}

test "land with nothing beside it needs no transmissivity" {
  source = valid.replace(`"~ N N", ". S S"`, `". N N", "S . N"`).replace("[0, 8, 8]", "[8, 8, 8]")
  expect "{read_scenario(source).basin.aquifers[0].transmissivity}" == "[NaN, 20, 30, NaN, NaN, 60]"
}

// NaN is written as null.
fn grid_json(grid: Grid, area: Area) -> Text {
  values: List<F64?> = grid.map(value => if value.is_nan() { none } else { some(value) })
  json.encode(values.chunks(area.columns).map(row => copy row))
}

fn aquifer_json(aquifer: Aquifer, area: Area) -> Text {
  object = json.object()
    .put("name", aquifer.name)
    .raw("transmissivity_m2_per_day", grid_json(aquifer.transmissivity, area))
    .raw("coast_level_m", grid_json(aquifer.coast_level, area))
  clay = aquifer.clay_above else return object.finish()
  clay_object = json.object()
    .raw("thickness_m", grid_json(clay.thickness, area))
    .raw("conductivity_m_per_day", grid_json(clay.conductivity, area))
    .raw("specific_storage_per_m", grid_json(clay.specific_storage, area))
  object.object("clay_above", clay_object).finish()
}

// Writes a scenario as README.md describes it.
fn scenario_json(sample: Scenario) -> Text {
  (basin, area) = (sample.basin, sample.basin.area)
  words: List<Text> = area.cells.map(ground => match ground {
    :outside => "."
    :sea => "~"
    :land(district) => "{sample.districts[district].code}"
  })

  districts = sample.districts.map(
    district => json.object()
      .put("code", district.code)
      .put("name", district.name)
      .put("limit_mm", district.limit)
      .finish()
  )
  wells = sample.wells.map(
    well => json.object()
      .put("name", well.name)
      .put("row", area.position(well.cell).row)
      .put("column", area.position(well.cell).column)
      .put("aquifer", basin.aquifers[well.aquifer].name)
      .put("requested_m3_per_day", well.demand.requested)
      .put("minimum_m3_per_day", well.demand.minimum)
      .finish()
  )
  json.object()
    .put("cell_size_m", basin.cell_size)
    .put("map", words.chunks(area.columns).map(row => row.join(" ")))
    .raw("water_table_m", basin.water_table.map(levels => grid_json(levels, area)) else "null")
    .raw_list("districts", districts)
    .raw_list("aquifers", basin.aquifers.map(aquifer => aquifer_json(aquifer, area)))
    .raw_list("wells", wells)
    .finish()
}

// The reader puts NaN in cells that it calls unused, so equal reports also show that they are.
test "a scenario that's written out and read back has the same outcome" (seed: u32) {
  sample = random_scenario(seed, 6)
  read = read_scenario(scenario_json(sample))
  expect read.basin.area == sample.basin.area
  expect read.districts == sample.districts and read.wells == sample.wells

  report = study.run(sample) catch NoPlan(refusal) {
    expect study.run(read) fails NoPlan(again) and again == refusal
    return
  }

  expect study.run(read) == report
}

// Returns the basin once for each of its grids, with no value in this cell of that grid.
fn with_each_gap(basin: Basin, cell: Size) -> List<Basin> {
  var basins = List<Basin>()
  if basin.water_table is some(levels) {
    basins.push(Basin { ..basin, water_table: with_gap(levels, cell) })
  }

  for layer, aquifer in basin.aquifers {
    var changes: List<Aquifer> = [
      Aquifer { ..aquifer, transmissivity: with_gap(aquifer.transmissivity, cell) },
      Aquifer { ..aquifer, coast_level: with_gap(aquifer.coast_level, cell) },
    ]

    if aquifer.clay_above is some(clay) {
      for changed in [
        Clay { ..clay, thickness: with_gap(clay.thickness, cell) },
        Clay { ..clay, conductivity: with_gap(clay.conductivity, cell) },
        Clay { ..clay, specific_storage: with_gap(clay.specific_storage, cell) },
      ] {
        changes.push(Aquifer { ..aquifer, clay_above: changed })
      }
    }

    for changed in changes {
      var gapped = copy basin
      gapped.aquifers[layer] = changed
      basins.push(gapped)
    }
  }

  basins
}

fn with_gap(take grid: Grid, cell: Size) -> Grid {
  grid[cell] = F64.nan()
  grid
}

// A NaN spreads to the levels or the sinking if the model uses it, so the model itself says which
// values are needed.
fn uses_a_gap(basin: Basin) -> Bool {
  flow = Flow.new(basin)
  _ = compaction.sinking_rates(basin, flow, [well_at(basin.area.land_cells()[0], 0)]) catch _ {
    return true
  }

  flow.water_levels([], []).any(level => level.is_nan())
}

test "a cell may be null exactly when the model doesn't use it" (seed: u32, place: u8) {
  var sample = random_scenario(seed, 0)

  // Beside ground with no transmissivity, a NaN in its neighbor's wouldn't spread.
  for edit aquifer in sample.basin.aquifers {
    for edit value in aquifer.transmissivity { value += 1.0 }
  }

  cells = sample.basin.area.cells
  for cell, ground in cells {
    // Whether a sea cell is used depends on what's around it, so they're all tried.
    if ground is not :sea and cell != Int(place) % cells.size { continue }
    for basin in with_each_gap(sample.basin, cell) {
      source = scenario_json(Scenario { ..sample, basin })
      if uses_a_gap(basin) {
        expect read_scenario(source) fails json.Error { .. }
      } else {
        _ = read_scenario(source)
      }
    }
  }
}

fn verdict(source: Str) -> Text {
  _ = read_scenario(source) catch e { return "{e.path}: {e.reason}" }
  "accepted"
}

// Returns the message for the valid scenario with one part replaced.
fn message(part: Str, replacement: Str) -> Text { verdict(valid.replace(part, replacement)) }

test "mistakes in the map and the districts are located" {
  expect message(". S S", ". S") == "map[1]: has 2 cells, but the first row has 3"
  expect message(". S S", ". S X") == "map[1]: column 3 isn't ~, . or a district's code"
  expect message(". S S", ". N N") == "map: has no cell of districts[1]"
  expect message(`"~ N N", ". S S"`, "") == "map: has no cell of districts[0]"
  expect message(`"code": "S"`, `"code": "N"`) == "districts[1].code: is used twice"
  expect message("South", "North") == "districts[1].name: is used twice"
  expect message(`"code": "S"`, `"code": "~"`)
    == "districts[1].code: must be one word, other than ~ and ."
  expect message("12.5", "-1") == "districts[0].limit_mm: must be 0 to 1000000"
  expect message("12.5", "12.0005").starts_with("districts[0].limit_mm: ")
}

test "mistakes in the layers are located" {
  path = "aquifers[0].transmissivity_m2_per_day"
  expect message(", [null, 50, 60]", "") == "{path}: must have 2 rows, like the map"
  expect message("50, 60", "50") == "{path}[1]: must have 3 columns, like the map"
  expect message("50, 60", each("50, -1", "50, 1e-20", "50, 1e16"))
    == "{path}[1][2]: must be 0, or from 1e-15 to 1e15"
  expect message("50, 60", "50, null").starts_with("{path}[1][2]: ")
  expect message("8, 8", "8, 0")
    == "aquifers[0].clay_above.thickness_m[1][2]: must be from 1e-15 to 1e15"
  expect message(`"water_table_m": 2,`, "")
    == "water_table_m: is needed, since the top aquifer has clay above it"
  expect message("}],", `}, {"name": "deep", "transmissivity_m2_per_day": 1, "coast_level_m": 0}],`)
    == "aquifers[1].clay_above: is needed, since there's water above it"
  expect message(
    `"clay_above": {`,
    `"clay_above": null}, {"name": "deep", "transmissivity_m2_per_day": 1, "coast_level_m": 0, "clay_above": {`,
  ) == "aquifers[0].clay_above: is needed, since there's water above it"
  expect message("}],", `}, {"name": "sand", "transmissivity_m2_per_day": 1, "coast_level_m": 0}],`)
    == "aquifers[1].name: is used twice"
  expect message("-0.5", each("-1.1e15", "1.1e15"))
    == "aquifers[0].coast_level_m: must be from -1e15 to 1e15"
  expect message("clay_above", "clay_abov").contains("clay_abov")
}

test "mistakes in the wells are located" {
  expect message(`"name": "B"`, `"name": "A"`) == "wells[1].name: is used twice"
  expect message(`"B"`, each(`""`, `"B\nC"`, `"A "`, `"\u200b"`, `"\u00ad"`))
    == "wells[1].name: must be printable text, with no space at either end"
  expect message(`"column": 2`, `"column": 1`) == "wells[1]: isn't in any district"
  expect message(`"column": 3`, `"column": 1`) == "wells[0]: isn't in any district"
  expect message(`"row": 2`, each(`"row": 0`, `"row": 3`)).starts_with("wells[0].row: ")
  expect message(`"name": "sand"`, `"name": "gravel"`)
    == "wells[0].aquifer: isn't the name of an aquifer"
  expect message(": 90", ": 4") == "wells[0]: has a minimum that's more than its request"
  expect message(": 90", each(": 90.5", ": -1", ": 1000000001"))
    .starts_with("wells[0].requested_m3_per_day: ")
}

test "a name that only looks the same is still a repeat" {
  expect message(`"B"`, `"A\u00a0"`)
    == "wells[1].name: must be printable text, with no space at either end"
  expect message(`"B"`, `"A\u200b"`) == "wells[1].name: is used twice"
}

// Each row has JSON spellings of one thing that a reader sees.
const spellings: List<List<Text>> = [
  ["a"],
  ["A"],
  ["e"],
  [`\u00e9`, `e\u0301`],
  [`\u00c5`, `A\u030a`, `\u212b`],
  ["x y", `x\u00a0y`, `x\u202fy`, "x  y"],
]

const invisibles: List<Text> = ["", "", `\u200b`, `\u00ad`, `\u2060`, `\ufeff`]

fn spell(edit rng: Rng, letters: [Size]) -> Text {
  var name = ""
  for letter in letters {
    name.add(spellings[letter][rng.below(spellings[letter].size)])
    name.add(invisibles[rng.below(invisibles.size)])
  }

  name
}

test "two names are a repeat exactly when they read the same" (seed: u32) {
  (list, field) =
    each(("districts", "code"), ("districts", "name"), ("aquifers", "name"), ("wells", "name"))

  // A code is one word, so it can't have the last row's space.
  choices = if field == "code" { spellings.size - 1 } else { spellings.size }
  var rng = random.new(seed)
  first = List.filled_by(rng.between(1, 3), _ => Size(rng.below(choices)))
  var second = copy first
  if rng.chance(0.5) { second[rng.below(second.size)] = rng.below(choices) }

  source = `
    {"cell_size_m": 1, "map": ["~ districts.code.1 districts.code.2"],
     "districts": [
       {"code": "districts.code.1", "name": "districts.name.1", "limit_mm": 1},
       {"code": "districts.code.2", "name": "districts.name.2", "limit_mm": 1}],
     "aquifers": [
       {"name": "aquifers.name.1", "transmissivity_m2_per_day": 1, "coast_level_m": 0},
       {"name": "aquifers.name.2", "transmissivity_m2_per_day": 1, "coast_level_m": 0,
        "clay_above": {"thickness_m": 1, "conductivity_m_per_day": 1, "specific_storage_per_m": 1}}],
     "wells": [
       {"name": "wells.name.1", "row": 1, "column": 2, "aquifer": "aquifers.name.1", "requested_m3_per_day": 1, "minimum_m3_per_day": 0},
       {"name": "wells.name.2", "row": 1, "column": 2, "aquifer": "aquifers.name.1", "requested_m3_per_day": 1, "minimum_m3_per_day": 0}]}
    `
  named = source
    .replace("{list}.{field}.1", spell(edit rng, first))
    .replace("{list}.{field}.2", spell(edit rng, second))
  expected = if first == second { "{list}[1].{field}: is used twice" } else { "accepted" }
  expect verdict(named) == expected
}

test "an unknown field is refused in every object" {
  field = each(`"map"`, `"code"`, `"coast_level_m"`, `"thickness_m"`, `"row"`)
  expect message(field, `"extra": 1, ` + field).contains("extra: isn't allowed here")
}

test "values at the ends of their ranges are accepted" {
  expect message(": 90", each(": 5", ": 1000000000")) == "accepted"
  expect message("12.5", each("0", "1000000")) == "accepted"
  expect message("50, 60", each("50, 0", "50, 1e-15", "50, 1e15")) == "accepted"
  expect message("-0.5", each("-1e15", "1e15")) == "accepted"
  expect message("12.5", "1000000.001") == "districts[0].limit_mm: must be 0 to 1000000"
}
