// Why a bound from any prices holds.
part of bounds

// How much more the rival gives this well.
spec fn extra(lowest: Plan, rival: [Amount], well: Int) -> Int {
  (rival.get(well) else 0) - (lowest.amounts.get(well) else 0)
}

// Weak duality, as it's known in linear programming.
proof fn no_rival_is_worth_more(lowest: Plan, spans: [Span], prices: [Price], rival: [Amount]) {
  require lowest.can_grow_to(rival), is_within(spans, rival)
  claim (rival.sum() - lowest.amounts.sum()) * parts
    <= headroom_worth(lowest, prices)
      + range_list(0, spans.size).sum(well => profit(lowest, spans, prices, well))

  wells = range_list(0, spans.size)
  extras_cost_no_more(lowest, prices, rival)
  prove every well in wells {
    parts * extra(lowest, rival, well)
      <= extra(lowest, rival, well) * cost(lowest.problem, prices, well)
        + profit(lowest, spans, prices, well)
  }

  prove wells.sum(well => parts * extra(lowest, rival, well))
    <= wells.sum(well => extra(lowest, rival, well) * cost(lowest.problem, prices, well))
      + wells.sum(well => profit(lowest, spans, prices, well))
  sum_scaled(
    wells,
    parts,
    well => extra(lowest, rival, well),
    well => parts * extra(lowest, rival, well),
  )
  prove wells.sum(well => extra(lowest, rival, well)) == rival.sum() - lowest.amounts.sum()
}

// What the rival's extra amounts cost, well by well, is at most what the headroom is worth, site by
// site.
proof fn extras_cost_no_more(lowest: Plan, prices: [Price], rival: [Amount]) {
  require lowest.can_grow_to(rival)
  claim range_list(0, rival.size)
      .sum(well => extra(lowest, rival, well) * cost(lowest.problem, prices, well))
    <= headroom_worth(lowest, prices)

  price = prices.last() else return
  earlier = prices[..prices.size - 1]
  wells = range_list(0, rival.size)
  problem = lowest.problem
  extras_cost_no_more(lowest, earlier, rival)
  extras_fit(lowest, rival, price.site)
  sum_scaled(
    wells,
    price.value,
    well => problem.rate(well, price.site) * extra(lowest, rival, well),
    well => price.value * (problem.rate(well, price.site) * extra(lowest, rival, well)),
  )
  prove every well in wells {
    extra(lowest, rival, well) * cost(problem, prices, well)
      == extra(lowest, rival, well) * cost(problem, earlier, well)
        + price.value * (problem.rate(well, price.site) * extra(lowest, rival, well))
  }

  prove wells.sum(well => extra(lowest, rival, well) * cost(problem, prices, well))
    == wells.sum(well => extra(lowest, rival, well) * cost(problem, earlier, well)) + wells.sum(
      well => price.value * (problem.rate(well, price.site) * extra(lowest, rival, well))
    )
}

// The rival is within the limits, so its extra amounts fit in the headroom.
proof fn extras_fit(lowest: Plan, rival: [Amount], site: Size) {
  require lowest.can_grow_to(rival)
  claim range_list(0, rival.size)
      .sum(well => lowest.problem.rate(well, site) * extra(lowest, rival, well))
    <= (lowest.headroom.get(site) else 0)
}
