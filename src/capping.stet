// Puts one ceiling on every well, by studying the scenario with its larger requests cut to the cap.
import ./outcome { CapFigures, NoPlan, Report }
import ./scenario { Amount, Demand, Scenario, Well }
import ./shares { Sharing }
import ./study

// No allowance could be both within the cap and at least this well's protected minimum, which is
// the largest of any well.
pub data CapTooLow { cap: Amount, well: Text, minimum: Amount }

pub fn run(scenario: Scenario, cap: Amount, sharing: Sharing? = none) -> Report {
  // The outcome is the capped scenario's, so all that's proved of a study holds with a cap too.
  claim if succeeds {
    study.run(capped(scenario, cap), sharing) returns report
      and identical(result, Report { ..report, cap_figures: result.cap_figures })
  }

  claim if fails NoPlan(refusal) {
    study.run(capped(scenario, cap), sharing) fails NoPlan(same) and identical(same, refusal)
  }

  // The cap is refused exactly when it's below a minimum, and otherwise no plan is missed.
  claim if scenario.wells.any(well => well.demand.minimum > cap) {
    fails CapTooLow(_)
  } else {
    not (fails CapTooLow(_)) and succeeds == (study.run(capped(scenario, cap), sharing) returns _)
  }

  claim if succeeds {
    result.cap_figures is some(figures)
      and figures.cap_m3_per_day == cap
      and figures.removed_m3_per_day
        == scenario.wells.sum(well => well.demand.requested)
          - result.wells.sum(well => well.requested_m3_per_day)
  }

  // The harms to rule out, in terms of the scenario as it was written: a well that gets more than
  // the cap, has its request raised, or loses any of its protected minimum.
  claim if succeeds {
    result.wells.size == scenario.wells.size and every at, well in result.wells {
      well.allowance_m3_per_day <= cap
        and well.allowance_m3_per_day <= well.requested_m3_per_day
        and well.requested_m3_per_day <= scenario.wells[at].demand.requested
        and well.allowance_m3_per_day >= scenario.wells[at].demand.minimum
    }
  }

  wells = capped_wells(scenario.wells, cap)
  var report = study.run(Scenario { ..scenario, wells }, sharing)
  report.cap_figures = CapFigures {
    cap_m3_per_day: cap,
    removed_m3_per_day: total_requested(scenario.wells) - total_requested(wells),
  }

  report
}

// A request over the cap counts as the cap, and nothing else changes.
spec fn capped(scenario: Scenario, cap: Amount) -> Scenario {
  require every well in scenario.wells { well.demand.minimum <= cap }

  wells = scenario.wells.map(well => if well.demand.requested > cap {
    Well { ..well, demand: Demand { ..well.demand, requested: cap } }
  } else {
    well
  })

  Scenario { ..scenario, wells }
}

fn capped_wells(wells: [Well], cap: Amount) -> List<Well> {
  if wells.max_by(well => well.demand.minimum) is some(well) and well.demand.minimum > cap {
    fail CapTooLow { cap, well: well.name, minimum: well.demand.minimum }
  }

  wells.map(well => Well {
    ..well,
    demand: Demand { minimum: well.demand.minimum, requested: min(well.demand.requested, cap) },
  })
}

fn total_requested(wells: [Well]) -> Int { wells.sum(well => Int(well.demand.requested)) }
