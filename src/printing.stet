// The report as people read it.
import unicode
import ./outcome { DistrictResult, NoPlan, Report }
import ./scenario { Area, as_seen }
import ./settlement_map

pub fn report_text(area: Area, report: Report) -> Text {
  var sections = List<Text>()
  sections.push(summary(report))
  if report.has_shares() { sections.push(supply_by_district(report.districts)) }
  sections.push(allowances(report))
  sections.push("Eventual sinking, in mm\n" + districts(report.districts))
  sections.push(settlement_map.draw(area, report.settlement_mm))
  sections.join("\n")
}

pub fn refusal_text(refusal: NoPlan) -> Text {
  broken = "break these sinking limits, in mm\n{districts(refusal.districts).trim_end()}"
  match refusal.cause {
    :minimums => "No plan: the protected minimums alone {broken}"
    :shares(largest) =>
      "No plan: the guaranteed shares {broken}\nEvery well could have {largest}% of its request."
  }
}

fn summary(report: Report) -> Text {
  supply = report.supply_m3_per_day
  requested = report.wells.sum(well => Int(well.requested_m3_per_day))
  gap = report.supply_bound_m3_per_day - supply
  plan = if report.has_shares() { "plan with these shares" } else { "plan" }
  verdict = if gap == 0 {
    "No {plan} supplies more."
  } else {
    "The best possible {plan} supplies at most {gap.with_commas()} more."
  }

  var text =
    "Supply: {supply.with_commas()} of the {requested.with_commas()} m3/day requested. {verdict}\n"
  if report.supply_without_shares_m3_per_day is some(without_shares) {
    text.add("Without shares: {without_shares.with_commas()} m3/day.\n")
  }

  if report.cap_m3_per_day is some(cap) and report.removed_by_cap_m3_per_day is some(removed) {
    text.add("Cap: {cap.with_commas()} m3/day, ")
    text.add("which takes {removed.with_commas()} m3/day off the requests.\n")
  }

  text
}

fn share_figure<T: Shown>(figure: T?) -> Text {
  "{figure else panic("a report with shares has all of their figures")}"
}

fn supply_by_district(results: [DistrictResult]) -> Text {
  var rows: List<List<Text>> = [["District", "Share (%)", "Requested", "Supply", "Without shares"]]
  for district in results {
    rows.push([
      district.name,
      share_figure(district.share_percent),
      share_figure(district.requested_m3_per_day),
      share_figure(district.supply_m3_per_day),
      share_figure(district.supply_without_shares_m3_per_day),
    ])
  }

  "Supply by district, in m3/day\n"
    + unicode.format_table(rows, [:left, :right, :right, :right, :right])
}

fn allowances(report: Report) -> Text {
  var rows: List<List<Text>> = [
    ["Well", "Minimum", "Requested", "Allowance", "Level (m)", "Constrained by"],
  ]
  for well in report.wells {
    rows.push([
      well.name,
      "{well.minimum_m3_per_day}",
      "{well.requested_m3_per_day}",
      "{well.allowance_m3_per_day}",
      well.water_level_m.to_fixed(2),
      list_names(well.constrained_by),
    ])
  }

  var alignments: List<unicode.Align> = [:left, :right, :right, :right, :right]
  if report.has_shares() {
    column = 2
    alignments.insert(column, :right)
    rows[0].insert(column, "Guaranteed")
    for at, well in report.wells {
      rows[at + 1].insert(column, share_figure(well.guaranteed_m3_per_day))
    }
  }

  "Allowances, in m3/day\n" + unicode.format_table(rows, alignments)
}

const no_names = "-"

fn list_names(names: [Text]) -> Text {
  if names.is_empty() { no_names } else { names.map(name => quote_if_unclear(name)).join(", ") }
}

// Without quotes, such a name could be read as several names, as a quoted one, or as none.
fn quote_if_unclear(name: Str) -> Text {
  is_unclear = name.has(',') or name.has('"') or as_seen(name) == no_names
  if is_unclear { `"` + name.replace(`"`, `""`) + `"` } else { name }
}

fn districts(results: [DistrictResult]) -> Text {
  var rows: List<List<Text>> = [["District", "Limit", "Worst", "Where"]]
  for district in results {
    rows.push([
      district.name,
      "{district.limit_mm}",
      district.worst_sinking_mm.to_fixed(3),
      "{district.worst_at}",
    ])
  }

  unicode.format_table(rows, [:left, :right, :right])
}
