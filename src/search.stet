// Searches for the whole amounts with the largest total, by branch and bound.
//
// Rounding the fractional solution loses less than a cubic meter for each site that's at its limit.
// Winning that back can take exponential time, so the search stops after a fixed amount of work,
// and says what it couldn't rule out. It only proposes amounts, and Plan decides what's allowed.
import ./allowances { Plan, ceiling_holds }
import ./bounds { Price, Span, is_within, supply_bound }
import ./estimate { Estimate }
import ./relaxation { Relaxation }
import ./scenario { Amount }

// No plan supplies more than `upper_bound`.
pub data Found { plan: Plan, upper_bound: Int }

// The plans whose amounts are within these spans, which have been split `depth` times.
type Branch { spans: List<Span>, depth: Int, upper_bound: Int }

spec fn Branch.covers(self, rival: [Amount]) -> Bool {
  is_within(@spans, rival) and rival.sum() <= @upper_bound
}

// Among equal bounds, the shallowest goes first, since the depth can be as large as a request.
fn is_more_promising(a: Branch, b: Branch) -> Bool {
  (-a.upper_bound, a.depth) < (-b.upper_bound, b.depth)
}

// About a second of arithmetic. Counting steps and not time gives the same plan on every machine.
pub const usual_budget = 2_000_000_000

// A minute or two on four cores. It's enough for 5,000 sites to end at their limits.
const usual_patience = 600_000_000_000

// A branch that has been started is finished, so any positive budget solves the fractional problem.
// But if that takes more work than `patience`, the search settles for a close estimate.
pub fn best_plan(start: Plan, budget: Int, patience: Int = usual_patience) -> Found {
  claim result.plan.problem == start.problem
  claim start.can_grow_to(result.plan.amounts)
  claim result.plan.is_full()
  claim result.plan.amounts.sum() <= result.upper_bound
  claim every rival: List<Amount> {
    if start.can_grow_to(rival) { rival.sum() <= result.upper_bound }
  }

  var best = copy start, relaxation = Relaxation.new(start), open = Heap<Branch>()
  best.fill()
  open.push(every_plan(start), is_more_promising)
  work_per_branch = 20_000 + 4 * start.amounts.size * (start.headroom.size + 100)
  var branch_work = 0
  while branch_work + relaxation.work() < budget {
    // A plan that's better than the best one so far is in some open branch.
    invariant every rival: List<Amount> {
      if start.can_grow_to(rival) and rival.sum() > best.amounts.sum() {
        any waiting in open.items() { waiting.covers(rival) }
      }
    }

    branch = open.pop(is_more_promising) else break
    if branch.upper_bound <= best.total() { continue }

    branch_work += work_per_branch
    spans = branch.spans
    lowest = at_low_ends(start, spans) else continue
    relaxation.solve(spans, patience)
    if relaxation.work() >= patience {
      if estimated_plan(start, relaxation.prices()) is some(found) { return found }
      relaxation.solve(spans)
    }

    upper_bound = min(branch.upper_bound, supply_bound(lowest, spans, relaxation.prices()))
    if upper_bound <= best.total() { continue }

    amounts = relaxation.amounts()
    plan = rounded(lowest, amounts)
    if plan.total() > best.total() { best = plan }
    add_halves(edit open, split(spans, amounts), branch.depth + 1, upper_bound)
  }

  var upper_bound = best.total()
  for at, branch in open.unordered() {
    invariant every done in open.items()[..at] { done.upper_bound <= upper_bound }

    upper_bound = max(upper_bound, branch.upper_bound)
  }

  Found { plan: best, upper_bound }
}

// Returns none if the estimate doesn't come within 1% of a bound. The prices of an unfinished
// relaxation often give a better bound than the estimate's own.
fn estimated_plan(start: Plan, prices: [Price]) -> Found? {
  claim if result is some(found) {
    found.plan.problem == start.problem
      and start.can_grow_to(found.plan.amounts)
      and found.plan.is_full()
  }

  claim if result is some(found) {
    every rival: List<Amount> {
      if start.can_grow_to(rival) { rival.sum() <= found.upper_bound }
    }
  }

  spans = every_plan(start).spans
  var estimate = Estimate.new(start), upper_bound = supply_bound(start, spans, prices)
  for steps in [16, 32, 64, 128] { estimate.improve(steps) }
  for steps in [256, 512, 1024] {
    estimate.improve(steps)
    upper_bound = min(upper_bound, supply_bound(start, spans, estimate.prices()))
    amounts = estimate.amounts()
    if amounts.sum() >= 0.99 * F64(upper_bound) {
      return Found { plan: rounded(start, dithered(amounts)), upper_bound }
    }
  }

  none
}

const golden_ratio = 1.618033988749895

// An estimate gives neighbors nearly the same fractions, and rounding a whole patch of them up
// would use headroom that the other wells need. This changes the fractions so that the largest ones
// are scattered, with each well's chance in proportion to the fraction that it had.
fn dithered(amounts: [F64]) -> List<F64> {
  List.filled_by(amounts.size, well => {
    (fraction, threshold) = (amounts[well] % 1.0, 1.0 - F64(well) * golden_ratio % 1.0)
    amounts[well].floor() + fraction / (fraction + threshold)
  })
}

fn add_halves(edit open: Heap<Branch>, halves: [List<Span>], depth: Int, upper_bound: Int) {
  claim every branch in old open.items() { open.items().has(branch) }
  claim every spans in halves { open.items().has(Branch { spans, depth, upper_bound }) }

  for spans in halves {
    open.push(Branch { spans, depth, upper_bound }, is_more_promising)
  }
}

// The branch that the search starts from.
fn every_plan(start: Plan) -> Branch {
  claim every rival: List<Amount> {
    if start.can_grow_to(rival) { result.covers(rival) }
  }

  spans = List.filled_by(start.amounts.size, well => Span {
    low: start.amounts[well],
    high: start.ceiling(well),
  })

  prove every rival: List<Amount> {
    if start.can_grow_to(rival) {
      every well, span in spans { rival[well] <= span.high }
    }
  } by {
    prove every well, span in spans { rival[well] <= span.high } by {
      ceiling_holds(start, rival, well)
    }
  }

  Branch { upper_bound: spans.sum(span => span.high), spans, depth: 0 }
}

// Returns none if even the low ends break a limit, since then no plan is within the spans.
fn at_low_ends(start: Plan, spans: [Span]) -> Plan? {
  claim if result is some(plan) {
    plan.problem == start.problem and start.can_grow_to(plan.amounts)
  }

  claim if result is some(plan) {
    spans.size <= plan.amounts.size and every well, span in spans { plan.amounts[well] >= span.low }
  }

  claim every rival: List<Amount> {
    if start.can_grow_to(rival) and is_within(spans, rival) {
      result is some(plan) and plan.can_grow_to(rival)
    }
  }

  var plan = copy start
  for well, span in spans {
    invariant every rival: List<Amount> {
      if start.can_grow_to(rival) and is_within(spans, rival) { plan.can_grow_to(rival) }
    }

    prove every rival: List<Amount> {
      if start.can_grow_to(rival) and is_within(spans, rival) { span.low <= plan.ceiling(well) }
    } by {
      ceiling_holds(plan, rival, well)
    }

    plan.raise(well, span.low)
    if plan.amounts[well] < span.low { return none }
  }

  plan
}

// Rounds every amount down, and then rounds up those that fit, largest fraction first.
fn rounded(take plan: Plan, amounts: [F64]) -> Plan {
  claim result.problem == old plan.problem
  claim (old plan).can_grow_to(result.amounts)
  claim result.is_full()
  claim result.amounts.sum() >= old plan.amounts.sum()

  floors = amounts.map(amount => amount.floor().to_int() else panic("the amounts are finite"))
  for well, floor in floors { plan.raise(well, floor) }

  var wells = List.filled_by(amounts.size, well => well)
  wells.retain(well => amounts[well] > F64(floors[well]))
  wells.sort_by(well => F64(floors[well]) - amounts[well])
  for well in wells {
    invariant (old plan).can_grow_to(plan.amounts)

    plan.raise(well, floors[well] + 1)
  }

  plan.fill()
  plan
}

// Divides the span of the well that's furthest from a whole amount. Returns nothing if every span
// is down to one amount.
fn split(spans: [Span], amounts: [F64]) -> List<List<Span>> {
  claim if result.is_empty() {
    every span in spans { span.low == span.high }
  }

  claim every rival: List<Amount> {
    if is_within(spans, rival) and not result.is_empty() {
      any half in result { is_within(half, rival) }
    }
  }

  undecided = List
    .filled_by(spans.size, well => Size(well))
    .filter(well => spans[well].low < spans[well].high)
  well = undecided.max_by(well => (amounts[well] - amounts[well].round()).abs()) else return []
  Span { low, high } = spans[well]
  middle = amounts[well].floor().to_int_clamped(low, high - 1)
  var lower = copy spans, upper = copy spans
  lower[well] = Span { low, high: middle }
  upper[well] = Span { low: middle + 1, high }
  [lower, upper]
}
