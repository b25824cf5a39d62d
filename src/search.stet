// Searches for the whole amounts with the largest total, by branch and bound.
//
// Rounding the fractional solution loses less than a cubic meter for each site that's at its limit.
// Winning that back can take exponential time, so the search stops after a fixed amount of work,
// and says what it couldn't rule out. It only proposes amounts, and Plan decides what's allowed.
import ./allowances { Plan }
import ./bounds { Span, supply_bound }
import ./relaxation { Relaxation }

// No plan supplies more than `upper_bound`.
pub data Found { plan: Plan, upper_bound: Int }

// The plans whose amounts are within these spans, which have been split `depth` times.
type Branch { spans: List<Span>, depth: Int, upper_bound: Int }

// Among equal bounds, the shallowest goes first, since the depth can be as large as a request.
fn is_more_promising(a: Branch, b: Branch) -> Bool {
  (-a.upper_bound, a.depth) < (-b.upper_bound, b.depth)
}

// About a second of arithmetic. Counting steps and not time gives the same plan on every machine.
pub const usual_budget = 2_000_000_000

// A branch that has been started is finished, so any positive budget solves the fractional problem.
pub fn best_plan(start: Plan, budget: Int) -> Found {
  claim result.plan.problem == start.problem
  claim result.plan.is_full()

  whole = List.filled_by(start.amounts.size, well => Span {
    low: start.amounts[well],
    high: start.ceiling(well),
  })

  var best = copy start, relaxation = Relaxation.new(start), open = Heap<Branch>()
  best.fill()
  open.push(
    Branch { spans: whole, depth: 0, upper_bound: whole.sum(span => span.high) },
    is_more_promising,
  )
  work_per_branch = 20_000 + 4 * start.amounts.size * (start.headroom.size + 100)
  var branch_work = 0
  while branch_work + relaxation.work() < budget {
    branch = open.pop(is_more_promising) else break
    if branch.upper_bound <= best.total() { break }

    branch_work += work_per_branch
    spans = branch.spans
    lowest = at_low_ends(start, spans) else continue
    relaxation.solve(spans)
    upper_bound = min(branch.upper_bound, supply_bound(lowest, spans, relaxation.prices()))
    if upper_bound <= best.total() { continue }

    amounts = relaxation.amounts()
    plan = rounded(lowest, amounts)
    if plan.total() > best.total() { best = plan }
    for half in split(spans, amounts) {
      open.push(Branch { spans: half, depth: branch.depth + 1, upper_bound }, is_more_promising)
    }
  }

  var upper_bound = best.total()
  if open.peek() is some(branch) { upper_bound = max(upper_bound, branch.upper_bound) }
  Found { plan: best, upper_bound }
}

// Returns none if even the low ends break a limit, since then no plan is within the spans.
fn at_low_ends(start: Plan, spans: [Span]) -> Plan? {
  claim if result is some(plan) { plan.problem == start.problem }

  var plan = copy start
  for well, span in spans {
    plan.raise(well, span.low)
    if plan.amounts[well] < span.low { return none }
  }

  plan
}

// Rounds every amount down, and then rounds up those that fit, largest fraction first.
fn rounded(take plan: Plan, amounts: [F64]) -> Plan {
  claim result.problem == old plan.problem
  claim result.is_full()

  floors = amounts.map(amount => amount.floor().to_int() else panic("the amounts are finite"))
  for well, floor in floors { plan.raise(well, floor) }

  var wells = List.filled_by(amounts.size, well => well)
  wells.retain(well => amounts[well] > F64(floors[well]))
  wells.sort_by(well => F64(floors[well]) - amounts[well])
  for well in wells { plan.raise(well, floors[well] + 1) }

  plan.fill()
  plan
}

// Divides the span of the well that's furthest from a whole amount. Returns nothing if every span
// is down to one amount.
fn split(spans: [Span], amounts: [F64]) -> List<List<Span>> {
  undecided = List
    .filled_by(spans.size, well => Size(well))
    .filter(well => spans[well].low < spans[well].high)
  well = undecided.max_by(well => (amounts[well] - amounts[well].round()).abs()) else return []
  Span { low, high } = spans[well]
  middle = amounts[well].floor().to_int_clamped(low, high - 1)
  var lower = copy spans, upper = copy spans
  lower[well] = Span { low, high: middle }
  upper[well] = Span { low: middle + 1, high }
  [lower, upper]
}
