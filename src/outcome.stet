// What a study finds: a report, or that there's no plan.
import json { Json }
import ./scenario { Amount, Limit, Millimeters, Position }
import ./shares { Percent, Shares, Sharing, shares_asked }

pub data WellResult {
  name: Text,
  minimum_m3_per_day: Amount,
  requested_m3_per_day: Amount,
  allowance_m3_per_day: Amount,
  water_level_m: F64,
  constrained_by: List<Text>,
}

// The worst sinking is a float, because in a refusal it can be too large for Millimeters.
pub data DistrictResult { name: Text, limit_mm: Limit, worst_sinking_mm: F64, worst_at: Position }

// The map's rows, with none in the cells that aren't land.
pub type LandMap<T> = List<List<T?>>

pub data AquiferResult { name: Text, water_level_m: LandMap<F64> }

pub AquiferResult is Json

// A district's share, and the totals of the wells that stand in it.
pub data DistrictSupply {
  share_percent: Percent,
  requested_m3_per_day: Int,
  supply_m3_per_day: Int,
  supply_without_shares_m3_per_day: Int,
}

// What the shares guarantee, and what they cost. The lists are in the order of the report's wells
// and districts.
pub data ShareFigures {
  general_share_percent: Percent,
  supply_without_shares_m3_per_day: Int,
  guarantees_m3_per_day: List<Amount>,
  districts: List<DistrictSupply>,
}

pub data CapFigures { cap_m3_per_day: Amount, removed_m3_per_day: Int }

// No plan that meets the guarantees supplies more than `supply_bound_m3_per_day`.
pub data Report {
  supply_m3_per_day: Int,
  supply_bound_m3_per_day: Int,
  wells: List<WellResult>,
  districts: List<DistrictResult>,
  settlement_mm: LandMap<Millimeters>,
  aquifers: List<AquiferResult>,
  share_figures: ShareFigures? = none,
  cap_figures: CapFigures? = none,
}
  where if share_figures is some(figures) {
    figures.guarantees_m3_per_day.size == wells.size and figures.districts.size == districts.size
  }

pub spec fn Report.allowances(self) -> List<Amount> {
  @wells.map(well => well.allowance_m3_per_day)
}

pub spec fn Report.shares(self, sharing: Sharing?) -> Shares {
  shares_asked(sharing, @share_figures?.general_share_percent else 0)
}

// If it's the shares that break a limit, `largest` is the most that every well could have.
pub type Cause = minimums | shares(largest: Percent)

// The limits of these districts are broken.
pub data NoPlan { cause: Cause, districts: List<DistrictResult> }
