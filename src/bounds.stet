// Shows how much any plan could supply, in exact arithmetic.
//
// Put a price on the headroom at some sites. No plan can add more supply than all that headroom is
// worth, plus what each well gains beyond the price of what it uses. That's true of any prices that
// aren't negative, so badly chosen ones can make the bound loose, but not wrong.
part proofs/bounds

import ./allowances { Plan, Problem }
import ./compaction { Femtometers }
import ./scenario { Amount }

// The amounts that a well may have, including both ends.
pub data Span { low: Int, high: Int } where low <= high

// Worth is counted in parts of a cubic meter per day. They're so small that rounding a price
// changes the worth of a kilometer of headroom by less than a millionth of a cubic meter.
const parts: i128 = 1 << 80

// How many parts each femtometer of this site's headroom is worth.
pub data Price { site: Size, value: i128 } where value >= 0

// Returns about this many cubic meters per day for each femtometer. Any price is sound, so one
// that's out of range is clamped.
pub fn Price.near(site: Size, worth: F64) -> Price {
  (scaled, step) = (worth * F64(1 << 32), 1 << 48)
  coarse = scaled.to_int_clamped(0, 1 << 62)
  fine = ((scaled - F64(coarse)) * F64(step)).to_int_clamped(0, step)
  Price { site, value: i128(coarse) * step + fine }
}

pub spec fn is_within(spans: [Span], amounts: [Amount]) -> Bool {
  amounts.size == spans.size
    and every well, span in spans { span.low <= amounts[well] <= span.high }
}

// Returns a total that can't be exceeded by raising this plan's wells within the spans.
pub fn supply_bound(lowest: Plan, spans: [Span], prices: [Price]) -> Int {
  require spans.size == lowest.amounts.size
  claim every rival: List<Amount> {
    if lowest.can_grow_to(rival) and is_within(spans, rival) { rival.sum() <= result }
  }

  plain_bound = spans.sum(span => span.high)
  worth = total_worth(lowest, spans, prices) else return plain_bound
  prove every rival: List<Amount> {
    if lowest.can_grow_to(rival) and is_within(spans, rival) {
      (rival.sum() - lowest.amounts.sum()) * parts <= worth
    }
  } by {
    no_rival_is_worth_more(lowest, spans, prices, rival)
  }

  Int(min(lowest.total() + worth / parts, i128(plain_bound)))
}

// The price of the headroom that one cubic meter per day from this well uses.
spec fn cost(problem: Problem, prices: [Price], well: Int) -> Int {
  prices.sum(price => price.value * problem.rate(well, price.site))
}

// The most that raising this well can gain beyond the price of the headroom that it uses.
spec fn profit(lowest: Plan, spans: [Span], prices: [Price], well: Int) -> Int {
  span = spans.get(well) else return 0
  max(parts - cost(lowest.problem, prices, well), 0)
    * max(span.high - (lowest.amounts.get(well) else 0), 0)
}

spec fn headroom_worth(lowest: Plan, prices: [Price]) -> Int {
  prices.sum(price => price.value * (lowest.headroom.get(price.site) else 0))
}

// Returns none if it's too large to count.
fn total_worth(lowest: Plan, spans: [Span], prices: [Price]) -> i128? {
  require spans.size == lowest.amounts.size
  claim if result is some(worth) {
    worth
      == headroom_worth(lowest, prices)
        + range_list(0, spans.size).sum(well => profit(lowest, spans, prices, well))
  }

  var worth = try worth_of(lowest.headroom, prices)
  for well, span in spans {
    invariant worth
      == headroom_worth(lowest, prices)
        + range_list(0, well).sum(done => profit(lowest, spans, prices, done))

    if span.high <= lowest.amounts[well] { continue }
    unit_cost = try worth_of(lowest.problem.rates[well], prices)
    prove unit_cost == cost(lowest.problem, prices, well)
    if unit_cost >= parts { continue }
    gain = try (parts - unit_cost).checked_mul(span.high - lowest.amounts[well])
    prove gain == profit(lowest, spans, prices, well)
    worth = try worth.checked_add(gain)
  }

  worth
}

// Returns what this much sinking at each site is worth, or none if it's too large to count.
fn worth_of(sinking: [Femtometers], prices: [Price]) -> i128? {
  claim if result is some(worth) {
    worth == prices.sum(price => price.value * (sinking.get(price.site) else 0))
  }

  var worth: i128 = 0
  for price in prices {
    worth = try worth.checked_add(try price.value.checked_mul(sinking[price.site]))
  }

  worth
}
