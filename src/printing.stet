// The report as people read it.
import unicode
import ./scenario { Area }
import ./settlement_map
import ./study { DistrictResult, NoPlan, Report, WellResult }

pub fn report_text(area: Area, report: Report) -> Text {
  sections = [
    summary(report),
    allowances(report.wells),
    "Eventual sinking, in mm\n" + districts(report.districts),
    settlement_map.draw(area, report.settlement_mm),
  ]

  sections.join("\n")
}

pub fn refusal_text(refusal: NoPlan) -> Text {
  heading = "No plan: the protected minimums alone break these sinking limits, in mm"
  "{heading}\n{districts(refusal.districts).trim_end()}"
}

fn summary(report: Report) -> Text {
  supply = report.supply_m3_per_day
  requested = report.wells.sum(well => Int(well.requested_m3_per_day))
  gap = report.supply_bound_m3_per_day - supply
  verdict = if gap == 0 {
    "No plan supplies more."
  } else {
    "The best possible plan supplies at most {gap.with_commas()} more."
  }

  "Supply: {supply.with_commas()} of the {requested.with_commas()} m3/day requested. {verdict}\n"
}

fn allowances(wells: [WellResult]) -> Text {
  var rows: List<List<Text>> = [
    ["Well", "Minimum", "Requested", "Allowance", "Level (m)", "Constrained by"],
  ]
  for well in wells {
    rows.push([
      well.name,
      "{well.minimum_m3_per_day}",
      "{well.requested_m3_per_day}",
      "{well.allowance_m3_per_day}",
      well.water_level_m.to_fixed(2),
      if well.constrained_by.is_empty() { "-" } else { well.constrained_by.join(", ") },
    ])
  }

  "Allowances, in m3/day\n" + unicode.format_table(rows, [:left, :right, :right, :right, :right])
}

fn districts(results: [DistrictResult]) -> Text {
  var rows: List<List<Text>> = [["District", "Limit", "Worst", "Where"]]
  for district in results {
    rows.push([
      district.name,
      "{district.limit_mm}",
      district.worst_sinking_mm.to_fixed(3),
      "{district.worst_at}",
    ])
  }

  unicode.format_table(rows, [:left, :right, :right])
}
