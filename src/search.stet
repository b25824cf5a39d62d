// Searches for the whole amounts with the largest total, by branch and bound.
//
// It first solves the problem with fractions allowed. Rounding that solution loses less than a
// cubic meter for each site that's at its limit. Winning that back can take exponential time, so
// the branching stops after a fixed amount of work, and the search says what it couldn't rule out.
//
// The fractional problem has no such limit. If it takes long, the search tries an estimate, and
// settles for that if it's close. If it isn't, the solving goes on for as long as it takes.
//
// The search only proposes amounts, and Plan decides what's allowed.
import ./allowances { Plan, ceiling_holds }
import ./bounds { Price, Span, is_within, supply_bound }
import ./estimate { close_to_best }
import ./relaxation { Relaxation }
import ./scenario { Amount }

// No plan supplies more than `upper_bound`.
pub data Found { plan: Plan, upper_bound: Int }

// The plans whose amounts are within these spans, which have been split `depth` times.
type Branch { spans: List<Span>, depth: Int, upper_bound: Int }

spec fn Branch.covers(self, rival: [Amount]) -> Bool {
  is_within(@spans, rival) and rival.sum() <= @upper_bound
}

// Among equal bounds, the shallowest goes first, since the depth can be as large as a request.
fn is_more_promising(a: Branch, b: Branch) -> Bool {
  (-a.upper_bound, a.depth) < (-b.upper_bound, b.depth)
}

// Work is counted in arithmetic steps and not in time, so every machine gets the same plan.
pub data WorkLimits {
  // No branch is started after this much work in all, which is about a second's. One that has been
  // started is finished, so any positive limit solves the fractional problem.
  stop_branching_at: Int = 2_000_000_000,

  // The estimate is tried after this much work on the fractional problem. That's a minute or two on
  // four cores, and is enough for 5,000 sites to end at their limits.
  try_estimate_at: Int = 600_000_000_000,
}

pub fn best_plan(start: Plan, limits: WorkLimits = WorkLimits {}) -> Found {
  claim result.plan.problem == start.problem
  claim start.can_grow_to(result.plan.amounts)
  claim result.plan.is_full()
  claim result.plan.amounts.sum() <= result.upper_bound
  claim every rival: List<Amount> {
    if start.can_grow_to(rival) { rival.sum() <= result.upper_bound }
  }

  var best = copy start, relaxation = Relaxation.new(start), open = Heap<Branch>()
  best.fill()
  open.push(every_plan(start), is_more_promising)
  var branch_work = 0
  while branch_work + relaxation.work() < limits.stop_branching_at {
    // A plan that's better than the best one so far is in some open branch.
    invariant every rival: List<Amount> {
      if start.can_grow_to(rival) and rival.sum() > best.amounts.sum() {
        any waiting in open.items() { waiting.covers(rival) }
      }
    }

    branch = open.pop(is_more_promising) else break
    if branch.upper_bound <= best.total() { continue }

    branch_work += work_per_branch(start)
    spans = branch.spans
    lowest = at_low_ends(start, spans) else continue
    relaxation.solve(spans, work_limit: limits.try_estimate_at)
    if relaxation.work() >= limits.try_estimate_at {
      if estimated_plan(start, relaxation.prices()) is some(found) { return found }

      // The estimate wasn't close, so this goes on with no limit.
      relaxation.solve(spans)
    }

    upper_bound = min(branch.upper_bound, supply_bound(lowest, spans, relaxation.prices()))
    if upper_bound <= best.total() { continue }

    amounts = relaxation.amounts()
    plan = rounded(lowest, amounts)
    if plan.total() > best.total() { best = plan }
    add_halves(edit open, split(spans, amounts), branch.depth + 1, upper_bound)
  }

  var upper_bound = best.total()
  for at, branch in open.unordered() {
    invariant every done in open.items()[..at] { done.upper_bound <= upper_bound }

    upper_bound = max(upper_bound, branch.upper_bound)
  }

  Found { plan: best, upper_bound }
}

// A rough count of a branch's work, apart from the simplex method's. Rounding and filling a plan
// make about four passes over each well's rates, and the constants stand for the copying and
// sorting that even a tiny problem needs. A change here changes the plans of searches that stop
// short.
fn work_per_branch(start: Plan) -> Int {
  (passes, overhead_per_well, overhead) = (4, 100, 20_000)
  overhead + passes * start.amounts.size * (start.headroom.size + overhead_per_well)
}

// Returns none if the estimate isn't close.
fn estimated_plan(start: Plan, prices: [Price]) -> Found? {
  claim if result is some(found) {
    found.plan.problem == start.problem
      and start.can_grow_to(found.plan.amounts)
      and found.plan.is_full()
  }

  claim if result is some(found) {
    every rival: List<Amount> {
      if start.can_grow_to(rival) { rival.sum() <= found.upper_bound }
    }
  }

  close = try close_to_best(start, every_plan(start).spans, prices)
  Found { plan: rounded(start, close.amounts), upper_bound: close.upper_bound }
}

fn add_halves(edit open: Heap<Branch>, halves: [List<Span>], depth: Int, upper_bound: Int) {
  claim every branch in old open.items() { open.items().has(branch) }
  claim every spans in halves { open.items().has(Branch { spans, depth, upper_bound }) }

  for spans in halves {
    open.push(Branch { spans, depth, upper_bound }, is_more_promising)
  }
}

// The branch that the search starts from.
fn every_plan(start: Plan) -> Branch {
  claim every rival: List<Amount> {
    if start.can_grow_to(rival) { result.covers(rival) }
  }

  spans = List.filled_by(start.amounts.size, well => Span {
    low: start.amounts[well],
    high: start.ceiling(well),
  })

  prove every rival: List<Amount> {
    if start.can_grow_to(rival) {
      every well, span in spans { rival[well] <= span.high }
    }
  } by {
    prove every well, span in spans { rival[well] <= span.high } by {
      ceiling_holds(start, rival, well)
    }
  }

  Branch { upper_bound: spans.sum(span => span.high), spans, depth: 0 }
}

// Returns none if even the low ends break a limit, since then no plan is within the spans.
fn at_low_ends(start: Plan, spans: [Span]) -> Plan? {
  claim if result is some(plan) {
    plan.problem == start.problem and start.can_grow_to(plan.amounts)
  }

  claim if result is some(plan) {
    spans.size <= plan.amounts.size and every well, span in spans { plan.amounts[well] >= span.low }
  }

  claim every rival: List<Amount> {
    if start.can_grow_to(rival) and is_within(spans, rival) {
      result is some(plan) and plan.can_grow_to(rival)
    }
  }

  var plan = copy start
  for well, span in spans {
    invariant every rival: List<Amount> {
      if start.can_grow_to(rival) and is_within(spans, rival) { plan.can_grow_to(rival) }
    }

    prove every rival: List<Amount> {
      if start.can_grow_to(rival) and is_within(spans, rival) { span.low <= plan.ceiling(well) }
    } by {
      ceiling_holds(plan, rival, well)
    }

    plan.raise(well, span.low)
    if plan.amounts[well] < span.low { return none }
  }

  plan
}

// Rounds every amount down, and then rounds up those that fit, largest fraction first.
fn rounded(take plan: Plan, amounts: [F64]) -> Plan {
  claim result.problem == old plan.problem
  claim (old plan).can_grow_to(result.amounts)
  claim result.is_full()
  claim result.amounts.sum() >= old plan.amounts.sum()

  floors = amounts.map(amount => amount.floor().to_int() else panic("the amounts are finite"))
  for well, floor in floors { plan.raise(well, floor) }

  var wells = List.filled_by(amounts.size, well => well)
  wells.retain(well => amounts[well] > F64(floors[well]))
  wells.sort_by(well => F64(floors[well]) - amounts[well])
  for well in wells {
    invariant (old plan).can_grow_to(plan.amounts)

    plan.raise(well, floors[well] + 1)
  }

  plan.fill()
  plan
}

// Divides the span of the well that's furthest from a whole amount. Returns nothing if every span
// is down to one amount.
fn split(spans: [Span], amounts: [F64]) -> List<List<Span>> {
  claim if result.is_empty() {
    every span in spans { span.low == span.high }
  }

  claim every rival: List<Amount> {
    if is_within(spans, rival) and not result.is_empty() {
      any half in result { is_within(half, rival) }
    }
  }

  undecided = List
    .filled_by(spans.size, well => Size(well))
    .filter(well => spans[well].low < spans[well].high)
  well = undecided.max_by(well => (amounts[well] - amounts[well].round()).abs()) else return []
  Span { low, high } = spans[well]
  middle = amounts[well].floor().to_int_clamped(low, high - 1)
  var lower = copy spans, upper = copy spans
  lower[well] = Span { low, high: middle }
  upper[well] = Span { low: middle + 1, high }
  [lower, upper]
}
