import random
import ./outcome { WellResult }
import ./samples { random_scenario, random_sharing }
import ./scenario { Position }
import ./shares { Sharing }
import ./study

fn mill(take constrained_by: List<Text>) -> WellResult {
  WellResult {
    name: "Mill",
    minimum_m3_per_day: 0,
    requested_m3_per_day: 9000,
    allowance_m3_per_day: 5000,
    water_level_m: 0.0,
    constrained_by,
  }
}

test "the summary says how much more might be possible, if anything is" {
  sample = random_scenario(0, 0)
  var report = study.run(sample)
  report.wells = [mill(["District A"])]
  report.supply_m3_per_day = 5000
  for (bound, verdict) in [
    (5000, "No plan supplies more."),
    (5001, "The best possible plan supplies at most 1 more."),
    (6200, "The best possible plan supplies at most 1,200 more."),
  ] {
    report.supply_bound_m3_per_day = bound
    expect report_text(sample.basin.area, report).lines()[0]
      == "Supply: 5,000 of the 9,000 m3/day requested. {verdict}"
  }
}

test "with shares, the summary is about plans that meet them, and gives the supply without" {
  sample = random_scenario(0, 0)
  var report = study.run(sample, Sharing { general: :percent(10) })
  if edit report.share_figures is some(figures) { figures.supply_without_shares_m3_per_day = 7000 }
  for (bound, verdict) in [
    (0, "No plan with these shares supplies more."),
    (1200, "The best possible plan with these shares supplies at most 1,200 more."),
  ] {
    report.supply_bound_m3_per_day = bound
    expect report_text(sample.basin.area, report).lines()[..3]
      == ["Supply: 0 of the 0 m3/day requested. {verdict}", "Without shares: 7,000 m3/day.", ""]
  }
}

// Returns the rows under the table's headings, with one space between words.
fn rows_after(title: Str, text: Str) -> List<Text> {
  (_, some(rest)) = text.cut_text(title + "\n") else panic("the table is printed")
  rest.cut_text("\n\n").0.lines()[1..].map(line => line.words().list().join(" "))
}

fn district_row(district: DistrictResult) -> Text {
  Position { row, column } = district.worst_at
  worst = district.worst_sinking_mm.to_fixed(3)
  "{district.name} {district.limit_mm} {worst} row {row}, column {column}"
}

test "every well and district is printed once, with all that was found" (seed: u32) {
  sample = random_scenario(seed, 6)
  report = study.run(sample) catch NoPlan(refusal) {
    expect rows_after("in mm", refusal_text(refusal)) == refusal.districts.map(district_row)
    return
  }

  text = report_text(sample.basin.area, report)
  expect rows_after("Eventual sinking, in mm", text) == report.districts.map(district_row)
  expect rows_after("Allowances, in m3/day", text) == report.wells.map(well => {
    amounts = "{well.minimum_m3_per_day} {well.requested_m3_per_day} {well.allowance_m3_per_day}"
    districts = if well.constrained_by.is_empty() { "-" } else { well.constrained_by.join(", ") }
    "{well.name} {amounts} {well.water_level_m.to_fixed(2)} {districts}"
  })
}

test "with shares, every well and district is printed with their figures too" (seed: u32) {
  sample = random_scenario(seed, 6)
  report = study.run(sample, random_sharing(seed, sample)) catch NoPlan(refusal) {
    var rows = refusal.districts.map(district_row)
    if refusal.cause is :shares(largest) {
      rows.push("Every well could have {largest.units / 10}.{largest.units % 10}% of its request.")
    }

    expect rows_after("in mm", refusal_text(refusal)) == rows
    return
  }

  text = report_text(sample.basin.area, report)
  expect rows_after("Eventual sinking, in mm", text) == report.districts.map(district_row)
  figures = report.share_figures else panic("the study has shares")
  expect rows_after("Supply by district, in m3/day", text)
    == List.filled_by(sample.districts.size, at => {
      district = figures.districts[at]
      tenths = district.share_percent.units
      supplies = "{district.supply_m3_per_day} {district.supply_without_shares_m3_per_day}"
      "{report.districts[at].name} {tenths / 10}.{tenths % 10} {district.requested_m3_per_day} {supplies}"
    })

  expect rows_after("Allowances, in m3/day", text) == List.filled_by(sample.wells.size, at => {
    well = report.wells[at]
    floors = "{well.minimum_m3_per_day} {figures.guarantees_m3_per_day[at]}"
    amounts = "{well.requested_m3_per_day} {well.allowance_m3_per_day}"
    districts = if well.constrained_by.is_empty() { "-" } else { well.constrained_by.join(", ") }
    "{well.name} {floors} {amounts} {well.water_level_m.to_fixed(2)} {districts}"
  })
}

const invisible = "\u{200D}"

// Reads the column as a person would. A bare dash is no district, a comma outside quotes ends a
// name, and two quotes inside a quoted name stand for one.
fn read_names(column: Str) -> List<Text> {
  if column.replace(invisible, "").trim() == "-" { return [] }

  var names: List<Text> = [""]
  parts = column.split('"').list()
  for at, part in parts {
    if at % 2 == 1 {
      names[names.size - 1].add(if at > 1 and parts[at - 1] == "" { "\"{part}" } else { "{part}" })
      continue
    }

    for count, piece in part.split(',').list() {
      if count == 0 { names[names.size - 1].add(piece) } else { names.push(piece.trim_start()) }
    }
  }

  names
}

test "whatever the districts are called, a reader can tell which constrain a well" (seed: u32) {
  var rng = random.new(seed)
  pieces = ["-", "-", ",", ", ", " ", "\"", "Kota", invisible]
  names = List
    .filled_by(rng.below(4), _ => {
      name = List.filled_by(rng.between(1, 3), _ => pieces[rng.below(pieces.size)]).join("")
      "{name.trim()}"
    })
    .filter(name => not name.replace(invisible, "").is_blank())

  sample = random_scenario(0, 0)
  var report = study.run(sample)
  report.wells = [mill(names)]
  row = report_text(sample.basin.area, report).lines()[4]
  expect row.cut_text("0.00  ").1 is some(column) and read_names(column) == names
}
