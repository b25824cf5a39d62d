import ./samples { random_scenario, random_sharing }

fn well(name: Str, minimum: Amount, requested: Amount) -> Well {
  Well { name, cell: 0, aquifer: 0, demand: Demand { minimum, requested } }
}

test "only the requests over the cap change" {
  expect capped_wells([well("a", 1, 4), well("b", 2, 5), well("c", 5, 6)], 5)
    == [well("a", 1, 4), well("b", 2, 5), well("c", 5, 5)]
  expect capped_wells([well("a", 0, scenario.max_amount)], 0) == [well("a", 0, 0)]
  expect capped_wells([], 0).is_empty()
}

test "a cap below a minimum is refused, with the first well that has the largest" {
  wells = [well("a", 3, 9), well("b", 7, 7), well("c", 7, 9), well("d", 0, 9)]
  cap = each(0, 2, 6)
  expect capped_wells(wells, cap) fails CapTooLow(low)
    and low == CapTooLow { cap, well: "b", minimum: 7 }
}

// The samples' minimums are up to 2, and their requests up to 8.
type SmallCap = Int where 0 <= it <= 9

test "a cap acts as if each larger request had been edited" (seed: u32, cap: SmallCap) {
  sample = random_scenario(seed, 6)
  sharing: Sharing? = if each(false, true) { random_sharing(seed, sample) } else { none }
  if sample.wells.any(well => well.demand.minimum > cap) {
    expect run(sample, cap, sharing) fails CapTooLow(_)
    return
  }

  var edited = copy sample, removed = 0
  for edit well in edited.wells {
    while well.demand.requested > cap {
      well.demand.requested -= 1
      removed += 1
    }
  }

  by_hand = study.run(edited, sharing) catch NoPlan(refusal) {
    expect run(sample, cap, sharing) fails NoPlan(again) and again == refusal
    return
  }

  cap_figures = CapFigures { cap_m3_per_day: cap, removed_m3_per_day: removed }
  expect run(sample, cap, sharing) == Report { ..by_hand, cap_figures }
}
