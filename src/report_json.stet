// The report as --json prints it. A well's and a district's figures for shares are written among
// their other fields.
import json { Encoder, Json }
import ./outcome { DistrictResult, DistrictSupply, Report }
import ./scenario { Amount, Millimeters }

pub fn encode(report: Report) -> Text {
  var out = Encoder.new()
  out.open_object()
  put(edit out, "supply_m3_per_day", report.supply_m3_per_day)
  put(edit out, "supply_bound_m3_per_day", report.supply_bound_m3_per_day)
  if report.share_figures is some(figures) {
    put(edit out, "general_share_percent", figures.general_share_percent)
    put(edit out, "supply_without_shares_m3_per_day", figures.supply_without_shares_m3_per_day)
  }

  if report.cap_figures is some(figures) {
    put(edit out, "cap_m3_per_day", figures.cap_m3_per_day)
    put(edit out, "removed_by_cap_m3_per_day", figures.removed_m3_per_day)
  }

  put(edit out, "wells", List.filled_by(report.wells.size, at => well_json(report, at)))
  out.add_name("districts")
  out.open_list()
  for at, district in report.districts {
    add_district(edit out, district, report.share_figures.map(figures => figures.districts[at]))
  }

  out.close_list()
  out.add_name("settlement_mm")
  out.open_list()
  for row in report.settlement_mm { out.add_value(as_floats(row), json.encode_to<List<F64?>>) }
  out.close_list()
  put(edit out, "aquifers", report.aquifers)
  out.close_object()
  out.finish()
}

// Wells can be many, and a record is quicker to write than its fields one by one.
data WellJson is Json {
  name: Str,
  minimum_m3_per_day: Amount,
  guaranteed_m3_per_day: Amount?,
  requested_m3_per_day: Amount,
  allowance_m3_per_day: Amount,
  water_level_m: F64,
  constrained_by: [Text],
}

fn well_json(report: Report, at: Size) -> WellJson {
  well = report.wells[at]
  WellJson {
    name: well.name,
    minimum_m3_per_day: well.minimum_m3_per_day,
    guaranteed_m3_per_day: report.share_figures.map(figures => figures.guarantees_m3_per_day[at]),
    requested_m3_per_day: well.requested_m3_per_day,
    allowance_m3_per_day: well.allowance_m3_per_day,
    water_level_m: well.water_level_m,
    constrained_by: well.constrained_by,
  }
}

fn add_district(edit out: Encoder, district: DistrictResult, supply: DistrictSupply?) {
  out.open_object()
  put(edit out, "name", district.name)
  put(edit out, "limit_mm", district.limit_mm)
  put(edit out, "worst_sinking_mm", district.worst_sinking_mm)
  put(edit out, "worst_at", district.worst_at)
  if supply is some(figures) {
    put(edit out, "share_percent", figures.share_percent)
    put(edit out, "requested_m3_per_day", figures.requested_m3_per_day)
    put(edit out, "supply_m3_per_day", figures.supply_m3_per_day)
    put(edit out, "supply_without_shares_m3_per_day", figures.supply_without_shares_m3_per_day)
  }

  out.close_object()
}

// Adds a field to the object that's open.
fn put<T: Json>(edit out: Encoder, name: Str, value: T) {
  out.add_name(name)
  out.add_value(value, json.encode_to<T>)
}

// A float is written without trailing zeros, as 12 and not 12.000.
fn as_floats(row: [Millimeters?]) -> List<F64?> {
  row.map(cell => cell.map(sinking => F64(sinking.units) / 1000.0))
}
