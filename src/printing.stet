// The report as people read it.
import unicode
import ./outcome { DistrictResult, DistrictSupply, NoPlan, Report }
import ./scenario { Area, as_seen }
import ./settlement_map

pub fn report_text(area: Area, report: Report) -> Text {
  var sections = List<Text>()
  sections.push(summary(report))
  if report.share_figures is some(figures) {
    sections.push(supply_by_district(report.districts, figures.districts))
  }

  sections.push(allowances(report))
  sections.push("Eventual sinking, in mm\n" + districts(report.districts))
  sections.push(settlement_map.draw(area, report.settlement_mm))
  sections.join("\n")
}

pub fn refusal_text(refusal: NoPlan) -> Text {
  broken = "break these sinking limits, in mm\n{districts(refusal.districts).trim_end()}"
  match refusal.cause {
    :minimums => "No plan: the protected minimums alone {broken}"
    :shares(largest) =>
      "No plan: the guaranteed shares {broken}\nEvery well could have {largest}% of its request."
  }
}

fn summary(report: Report) -> Text {
  supply = report.supply_m3_per_day
  requested = report.wells.sum(well => Int(well.requested_m3_per_day))
  gap = report.supply_bound_m3_per_day - supply
  plan = if report.share_figures is none { "plan" } else { "plan with these shares" }
  verdict = if gap == 0 {
    "No {plan} supplies more."
  } else {
    "The best possible {plan} supplies at most {gap.with_commas()} more."
  }

  var text =
    "Supply: {supply.with_commas()} of the {requested.with_commas()} m3/day requested. {verdict}\n"
  if report.share_figures is some(figures) {
    text.add("Without shares: {figures.supply_without_shares_m3_per_day.with_commas()} m3/day.\n")
  }

  if report.cap_figures is some(figures) {
    text.add("Cap: {figures.cap_m3_per_day.with_commas()} m3/day, ")
    text.add("which takes {figures.removed_m3_per_day.with_commas()} m3/day off the requests.\n")
  }

  text
}

type Column { heading: Text, alignment: unicode.Align, cells: List<Text> }

fn words(heading: Str, take cells: List<Text>) -> Column {
  Column { heading, alignment: :left, cells }
}

fn numbers(heading: Str, take cells: List<Text>) -> Column {
  Column { heading, alignment: :right, cells }
}

fn table_of(take columns: List<Column>) -> Text {
  alignments = columns.map(column => column.alignment)
  var rows: List<List<Text>> = [columns.map(column => column.heading)]
  for row in 0..columns[0].cells.size {
    rows.push(List.filled_by(columns.size, at => replace(edit columns[at].cells[row], "")))
  }

  unicode.format_table(rows, alignments)
}

fn supply_by_district(results: [DistrictResult], supplies: [DistrictSupply]) -> Text {
  "Supply by district, in m3/day\n" + table_of([
    words("District", results.map(district => district.name)),
    numbers("Share (%)", supplies.map(district => "{district.share_percent}")),
    numbers("Requested", supplies.map(district => "{district.requested_m3_per_day}")),
    numbers("Supply", supplies.map(district => "{district.supply_m3_per_day}")),
    numbers(
      "Without shares",
      supplies.map(district => "{district.supply_without_shares_m3_per_day}"),
    ),
  ])
}

fn allowances(report: Report) -> Text {
  wells = report.wells
  var columns = List<Column>()
  columns.push(words("Well", wells.map(well => well.name)))
  columns.push(numbers("Minimum", wells.map(well => "{well.minimum_m3_per_day}")))
  if report.share_figures is some(figures) {
    columns.push(numbers("Guaranteed", figures.guarantees_m3_per_day.map(amount => "{amount}")))
  }

  columns.push(numbers("Requested", wells.map(well => "{well.requested_m3_per_day}")))
  columns.push(numbers("Allowance", wells.map(well => "{well.allowance_m3_per_day}")))
  columns.push(numbers("Level (m)", wells.map(well => well.water_level_m.to_fixed(2))))
  columns.push(words("Constrained by", wells.map(well => list_names(well.constrained_by))))
  "Allowances, in m3/day\n" + table_of(columns)
}

const no_names = "-"

fn list_names(names: [Text]) -> Text {
  if names.is_empty() { no_names } else { names.map(name => quote_if_unclear(name)).join(", ") }
}

// Without quotes, such a name could be read as several names, as a quoted one, or as none.
fn quote_if_unclear(name: Str) -> Text {
  is_unclear = name.has(',') or name.has('"') or as_seen(name) == no_names
  if is_unclear { `"` + name.replace(`"`, `""`) + `"` } else { name }
}

fn districts(results: [DistrictResult]) -> Text {
  table_of([
    words("District", results.map(district => district.name)),
    numbers("Limit", results.map(district => "{district.limit_mm}")),
    numbers("Worst", results.map(district => district.worst_sinking_mm.to_fixed(3))),
    words("Where", results.map(district => "{district.worst_at}")),
  ])
}
