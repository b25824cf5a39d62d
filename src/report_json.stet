// The report as --json prints it. A well's and a district's figures for shares are written among
// their other fields.
import json
import ./outcome { DistrictResult, DistrictSupply, LandMap, Report, WellResult }
import ./scenario { Amount, Millimeters }

pub fn encode(report: Report) -> Text {
  var object = json.object()
    .put("supply_m3_per_day", report.supply_m3_per_day)
    .put("supply_bound_m3_per_day", report.supply_bound_m3_per_day)
  if report.share_figures is some(figures) {
    object = object
      .put("general_share_percent", figures.general_share_percent)
      .put("supply_without_shares_m3_per_day", figures.supply_without_shares_m3_per_day)
  }

  if report.cap_figures is some(figures) {
    object = object
      .put("cap_m3_per_day", figures.cap_m3_per_day)
      .put("removed_by_cap_m3_per_day", figures.removed_m3_per_day)
  }

  wells = List.filled_by(report.wells.size, at => {
    well_json(
      report.wells[at],
      report.share_figures.map(figures => figures.guarantees_m3_per_day[at]),
    )
  })

  districts = List.filled_by(report.districts.size, at => {
    district_json(report.districts[at], report.share_figures.map(figures => figures.districts[at]))
  })

  object
    .raw_list("wells", wells)
    .raw_list("districts", districts)
    .put("settlement_mm", as_floats(report.settlement_mm))
    .put("aquifers", report.aquifers)
    .finish()
}

fn well_json(well: WellResult, guarantee: Amount?) -> Text {
  var object =
    json.object().put("name", well.name).put("minimum_m3_per_day", well.minimum_m3_per_day)
  if guarantee is some(amount) { object = object.put("guaranteed_m3_per_day", amount) }
  object
    .put("requested_m3_per_day", well.requested_m3_per_day)
    .put("allowance_m3_per_day", well.allowance_m3_per_day)
    .put("water_level_m", well.water_level_m)
    .put("constrained_by", well.constrained_by)
    .finish()
}

fn district_json(district: DistrictResult, supply: DistrictSupply?) -> Text {
  object = json.object()
    .put("name", district.name)
    .put("limit_mm", district.limit_mm)
    .put("worst_sinking_mm", district.worst_sinking_mm)
    .put("worst_at", district.worst_at)
  figures = supply else return object.finish()
  object
    .put("share_percent", figures.share_percent)
    .put("requested_m3_per_day", figures.requested_m3_per_day)
    .put("supply_m3_per_day", figures.supply_m3_per_day)
    .put("supply_without_shares_m3_per_day", figures.supply_without_shares_m3_per_day)
    .finish()
}

// A float is written without trailing zeros, as 12 and not 12.000.
fn as_floats(settlement: LandMap<Millimeters>) -> LandMap<F64> {
  settlement.map(row => row.map(cell => cell.map(sinking => F64(sinking.units) / 1000.0)))
}
