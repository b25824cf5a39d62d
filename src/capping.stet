// Puts one ceiling on every well, by studying the scenario with its larger requests cut to the cap.
import ./scenario { Amount, Demand, Scenario, Well }
import ./shares { Sharing }
import ./study { Report }

// No allowance could be both within the cap and at least this well's protected minimum, which is
// the largest of any well.
pub data CapTooLow { cap: Amount, well: Text, minimum: Amount }

pub fn run(scenario: Scenario, cap: Amount, sharing: Sharing? = none) -> Report {
  wells = capped_wells(scenario.wells, cap)
  var report = study.run(Scenario { ..scenario, wells }, sharing)
  report.cap_m3_per_day = cap
  report.removed_by_cap_m3_per_day = total_requested(scenario.wells) - total_requested(wells)
  report
}

fn capped_wells(wells: [Well], cap: Amount) -> List<Well> {
  if wells.max_by(well => well.demand.minimum) is some(well) and well.demand.minimum > cap {
    fail CapTooLow { cap, well: well.name, minimum: well.demand.minimum }
  }

  wells.map(well => Well {
    ..well,
    demand: Demand { minimum: well.demand.minimum, requested: min(well.demand.requested, cap) },
  })
}

fn total_requested(wells: [Well]) -> Int { wells.sum(well => Int(well.demand.requested)) }
