// The rules that a plan has to obey, in exact arithmetic. A Plan can only be made here: it starts
// at amounts that are within the limits, and grows only as far as the limits allow.
import ./compaction { Femtometers }
import ./scenario { Amount, Demand }

// A land cell, with the limit of the district that it's in.
pub data Site { district: Size, limit: Femtometers }

// `rates[well][site]` is how far the site sinks for each cubic meter per day from the well.
pub data Problem {
  district_count: Size,
  sites: List<Site>,
  demands: List<Demand>,
  rates: List<List<Femtometers>>,
}
  where rates.size == demands.size,
    every column in rates { column.size == sites.size },
    every site in sites { site.district < district_count }

pub spec fn Problem.rate(self, well: Int, site: Int) -> Int {
  column = @rates.get(well) else return 0
  column.get(site) else 0
}

// How far a site sinks while the first `count` wells pump these amounts.
pub spec fn Problem.sinking_from(self, amounts: [Amount], site: Int, count: Int) -> Int {
  range_list(0, count).sum(well => @rate(well, site) * (amounts.get(well) else 0))
}

pub spec fn Problem.sinking(self, amounts: [Amount], site: Int) -> Int {
  @sinking_from(amounts, site, @demands.size)
}

pub spec fn Problem.meets_demands(self, amounts: [Amount]) -> Bool {
  amounts.size == @demands.size
    and every well, demand in @demands { demand.minimum <= amounts[well] <= demand.requested }
}

pub spec fn Problem.is_within_limits(self, amounts: [Amount]) -> Bool {
  every at, site in @sites { @sinking(amounts, at) <= site.limit }
}

pub fn Problem.minimums(self) -> List<Amount> { @demands.map(demand => demand.minimum) }

pub fn Problem.sinking_at_sites(self, amounts: [Amount]) -> List<i128> {
  require amounts.size == @demands.size
  claim result.size == @sites.size
  claim every site, total in result { total == @sinking(amounts, site) }

  var totals = List.filled(@sites.size, i128(0))
  totals.parallel_chunks(1024, (first, edit part) => {
    for well, column in @rates {
      invariant every at, total in part { total == @sinking_from(amounts, first + at, well) }

      add_well(edit part, column[first..first + part.size], amounts[well])
    }
  })

  totals
}

fn add_well(edit totals: [i128], rates: [Femtometers], amount: Amount) {
  require rates.size == totals.size
  claim every site, total in totals { total == (old totals)[site] + rates[site] * amount }

  for site, rate in rates { totals[site] += i128(rate) * amount }
}

// `headroom` is how much further each site may sink.
pub type Plan {
  pub readonly problem: read Problem,
  pub readonly amounts: List<Amount>,
  pub readonly headroom: List<Femtometers>,
}
  claim @problem.meets_demands(@amounts)
  claim @problem.is_within_limits(@amounts)
  claim @headroom.size == @problem.sites.size
  claim every at, site in @problem.sites {
    @headroom[at] == site.limit - @problem.sinking(@amounts, at)
  }

pub fn Plan.at_minimums(problem: Problem) -> Plan? { Plan.at(problem, problem.minimums()) }

// Returns none if these amounts break a limit.
pub fn Plan.at(problem: Problem, take amounts: List<Amount>) -> Plan? {
  proved require problem.meets_demands(amounts)
  claim (result is not none) == problem.is_within_limits(amounts)
  claim if result is some(plan) { plan.problem == problem and plan.amounts == amounts }

  sinking = problem.sinking_at_sites(amounts)
  var headroom = List<Femtometers>()
  for at, site in problem.sites {
    if sinking[at] > site.limit { return none }
    headroom.push(Femtometers(site.limit - sinking[at]))
  }

  Plan { problem, amounts, headroom }
}

pub proof fn less_is_within_limits(problem: Problem, less: [Amount], more: [Amount]) {
  require less.size == more.size, every well, amount in less { amount <= more[well] }
  require problem.is_within_limits(more)
  claim problem.is_within_limits(less)

  // No rate is negative, so pumping less never sinks a site further.
  prove every site in 0..problem.sites.size {
    problem.sinking(less, site) <= problem.sinking(more, site)
  }
}

// The rival's amounts obey the rules too, and none of them is less than this plan's.
pub spec fn Plan.can_grow_to(self, rival: [Amount]) -> Bool {
  @problem.meets_demands(rival)
    and @problem.is_within_limits(rival)
    and every well, amount in @amounts { amount <= rival[well] }
}

// The most that this well could be allowed while the others keep their amounts.
pub fn Plan.ceiling(self, well: Size) -> Amount {
  require well < @amounts.size
  claim @amounts[well] <= result <= @problem.demands[well].requested
  claim every site, rate in @problem.rates[well] {
    (result - @amounts[well]) * rate <= @headroom[site]
  }

  claim result == @problem.demands[well].requested or any site, rate in @problem.rates[well] {
    (result - @amounts[well] + 1) * rate > @headroom[site]
  }

  wanted = @problem.demands[well].requested - @amounts[well]
  @amounts[well] + most_that_fits(wanted, @problem.rates[well], @headroom)
}

fn most_that_fits(wanted: Amount, rates: [Femtometers], headroom: [Femtometers]) -> Amount {
  require rates.size == headroom.size
  claim result <= wanted
  claim every site, rate in rates { result * rate <= headroom[site] }
  claim result == wanted or any site, rate in rates { (result + 1) * rate > headroom[site] }

  var most = wanted
  for site, rate in rates {
    if i128(most) * rate > headroom[site] { most = headroom[site] / rate }
  }

  most
}

// No plan that this one can grow to has a well above its ceiling.
pub proof fn ceiling_holds(plan: Plan, rival: [Amount], well: Size) {
  require plan.can_grow_to(rival), well < plan.amounts.size
  claim rival[well] <= plan.ceiling(well)

  changing_one_well(plan.problem, plan.amounts, well, rival[well])

  // Raising this well alone sinks no site further than the rival does.
  prove every site in 0..plan.problem.sites.size {
    plan.problem.sinking(plan.amounts.with_item_at(well, rival[well]), site)
      <= plan.problem.sinking(rival, site)
  }
}

// Raises a well's amount as near to `wanted` as the rules allow.
pub fn Plan.raise(edit self, well: Size, wanted: Int) {
  require well < @amounts.size
  claim @problem == old @problem
  claim @amounts == (old @amounts).with_item_at(
    well,
    max(old @amounts[well], min(wanted, (old self).ceiling(well))),
  )
  claim every site, room in @headroom { room <= (old @headroom)[site] }
  claim @amounts.sum() >= old @amounts.sum()

  if wanted <= @amounts[well] { return }
  raised = Amount(min(wanted, @ceiling(well)))
  proof changing_one_well(@problem, @amounts, well, raised)
  use_headroom(edit @headroom, @problem.rates[well], raised - @amounts[well])
  @amounts[well] = raised
}

fn use_headroom(edit headroom: [Femtometers], rates: [Femtometers], extra: Amount) {
  require rates.size == headroom.size
  claim every site, room in headroom { room == (old headroom)[site] - extra * rates[site] }

  for site, rate in rates { headroom[site] -= extra * rate }
}

proof fn changing_one_well(problem: Problem, amounts: [Amount], well: Size, changed: Amount) {
  require amounts.size == problem.demands.size, well < amounts.size
  claim every site in 0..problem.sites.size {
    problem.sinking(amounts.with_item_at(well, changed), site)
      == problem.sinking(amounts, site) + (changed - amounts[well]) * problem.rates[well][site]
  } by {
    sum_differs_at(
      range_list(0, problem.demands.size),
      well,
      each => problem.rate(each, site) * (amounts.with_item_at(well, changed).get(each) else 0),
      each => problem.rate(each, site) * (amounts.get(each) else 0),
    )
  }
}

// Every well has its request, or one more cubic meter from it would break a limit.
pub spec fn Plan.is_full(self) -> Bool {
  every well in 0..@amounts.size { @is_full_at(well) }
}

spec fn Plan.is_full_at(self, well: Int) -> Bool {
  require 0 <= well < @amounts.size

  @amounts[well] == @problem.demands[well].requested
    or any site, rate in @problem.rates[well] { rate > @headroom[site] }
}

// Gives out whatever is left, to the wells in their order.
pub fn Plan.fill(edit self) {
  claim @problem == old @problem
  claim @is_full()
  claim @amounts.sum() >= old @amounts.sum()
  claim (old self).can_grow_to(@amounts)

  for well in 0..@problem.demands.size { @raise(well, @problem.demands[well].requested) }
}

pub fn Plan.total(self) -> Int {
  claim result == @amounts.sum()

  @amounts.sum(amount => Int(amount))
}

pub spec fn Problem.breaks(self, amounts: [Amount], district: Int) -> Bool {
  any at, site in @sites {
    site.district == district and @sinking(amounts, at) > site.limit
  }
}

// For each district, returns whether these amounts break its limit.
pub fn Problem.broken_by(self, amounts: [Amount]) -> List<Bool> {
  require amounts.size == @demands.size
  claim result.size == @district_count
  claim every district, is_broken in result { is_broken == @breaks(amounts, district) }
  claim result.has(true) == not @is_within_limits(amounts)

  sinking = @sinking_at_sites(amounts)
  @districts_with(at => sinking[at] > @sites[at].limit)
}

// For each district, returns whether any of its sites passes the test.
fn Problem.districts_with(self, test: fn(Size) -> Bool) -> List<Bool> {
  claim every at, site in @sites {
    if test(at) { result[site.district] }
  }

  var found = List.filled(@district_count, false)
  for at, site in @sites {
    if test(at) { found[site.district] = true }
  }

  found
}

// The well has less than it requested, and one more cubic meter would break the district's limit.
pub spec fn Problem.constrains(self, amounts: [Amount], well: Int, district: Int) -> Bool {
  require 0 <= well < amounts.size, amounts.size == @demands.size

  amounts[well] < @demands[well].requested
    and @breaks(amounts.with_item_at(well, amounts[well] + 1), district)
}

// For each district, returns whether it constrains this well.
pub fn Plan.constraints(self, well: Size) -> List<Bool> {
  require well < @amounts.size
  claim result.size == @problem.district_count
  claim every district, is_named in result {
    is_named == @problem.constrains(@amounts, well, district)
  }

  claim if @is_full() {
    result.has(true) == (@amounts[well] < @problem.demands[well].requested)
  }

  if @amounts[well] == @problem.demands[well].requested {
    return List.filled(@problem.district_count, false)
  }

  proof changing_one_well(@problem, @amounts, well, @amounts[well] + 1)
  @problem.districts_with(at => @problem.rates[well][at] > @headroom[at])
}
