// What a study finds: a report, or that there's no plan.
import json { Json }
import ./scenario { Amount, Limit, Position }
import ./shares { Percent, Shares, Sharing, shares_asked }

// Here and in a district's result, the optional fields are there only in a study with shares.
pub data WellResult {
  name: Text,
  minimum_m3_per_day: Amount,
  guaranteed_m3_per_day: Amount? = none,
  requested_m3_per_day: Amount,
  allowance_m3_per_day: Amount,
  water_level_m: F64,
  constrained_by: List<Text>,
}

pub data DistrictResult {
  name: Text,
  limit_mm: Limit,
  worst_sinking_mm: F64,
  worst_at: Position,
  share_percent: Percent? = none,
  requested_m3_per_day: Int? = none,
  supply_m3_per_day: Int? = none,
  supply_without_shares_m3_per_day: Int? = none,
}

// The map's rows, with none in the cells that aren't land.
pub type LandMap = List<List<F64?>>

pub data AquiferResult { name: Text, water_level_m: LandMap }

// No plan that meets the guarantees supplies more than `supply_bound_m3_per_day`. The optional
// fields are there only in a study with shares, or with a cap.
pub data Report {
  supply_m3_per_day: Int,
  supply_bound_m3_per_day: Int,
  general_share_percent: Percent? = none,
  supply_without_shares_m3_per_day: Int? = none,
  cap_m3_per_day: Amount? = none,
  removed_by_cap_m3_per_day: Int? = none,
  wells: List<WellResult>,
  districts: List<DistrictResult>,
  settlement_mm: LandMap,
  aquifers: List<AquiferResult>,
}

Report is Json

pub fn Report.has_shares(self) -> Bool { @general_share_percent is not none }

pub spec fn Report.allowances(self) -> List<Amount> {
  @wells.map(well => well.allowance_m3_per_day)
}

pub spec fn Report.shares(self, sharing: Sharing?) -> Shares {
  shares_asked(sharing, @general_share_percent else 0)
}

// If it's the shares that break a limit, `largest` is the most that every well could have.
pub type Cause = minimums | shares(largest: Percent)

// The limits of these districts are broken.
pub data NoPlan { cause: Cause, districts: List<DistrictResult> }
