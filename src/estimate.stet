// Estimates the best fractional amounts, and their prices, where the simplex method is too slow.
//
// In each step, a well pumps more if its water is worth more than the headroom that it uses, and a
// site's price rises if it's over its limit. A step is one pass over the rates, however many sites
// are at their limits. This is the primal-dual hybrid gradient method, in its restarted Halpern
// form.
import math
import parallel
import ./allowances { Plan }
import ./bounds { Price, Span, is_within, supply_bound }
import ./relaxation { site_units }
import ./scenario { Amount }

// An estimate is close once its total is this much of a bound, which is to say within 1%.
const close_enough = 0.99

// The number of steps in each round. Rounds do best if each is longer than the last, so they
// double. Testing a round takes an exact bound, which costs about as much as 20 steps, so the short
// ones aren't tested. With a well in each of 120 × 120 cells, the first tested round has been close
// enough, and the other two are spares for harder ground.
const warm_up_rounds = [16, 32, 64, 128]
const tested_rounds = [256, 512, 1024]

// The amounts are ready to be rounded, largest fraction first.
pub data CloseEstimate { amounts: List<F64>, upper_bound: Int }

// Returns none if no round comes close to a bound on the plans within these spans. `known_prices`
// are an unfinished relaxation's, which often give a better bound than the estimate's own.
pub fn close_to_best(start: Plan, spans: [Span], known_prices: [Price]) -> CloseEstimate? {
  require spans.size == start.amounts.size
  claim if result is some(close) {
    every rival: List<Amount> {
      if start.can_grow_to(rival) and is_within(spans, rival) { rival.sum() <= close.upper_bound }
    }
  }

  var estimate = Estimate.new(start), upper_bound = supply_bound(start, spans, known_prices)
  for steps in warm_up_rounds { estimate.improve(steps) }
  for steps in tested_rounds {
    estimate.improve(steps)
    upper_bound = min(upper_bound, supply_bound(start, spans, estimate.prices()))
    amounts = estimate.amounts()
    if amounts.sum() >= close_enough * F64(upper_bound) {
      return CloseEstimate { amounts: dithered(amounts), upper_bound }
    }
  }

  none
}

// The wells are added up in this many parts on any number of cores, so that the sums are the same.
const part_count = 16

// Prices take steps this much longer, and amounts this much shorter. It was found by trial.
const balance = 4.0

// Keeps a step's length positive and finite.
const tiny = 1e-9

// The fraction of the headroom that's left unused, for the rounding errors in sums of F32s.
const margin = 1e-4

// `value` is the estimate, from 0 to `high`. The next step starts from `point`, and `anchor` is the
// value when this round of steps began.
type Unknown { value: F64, high: F64, stride: F64 = 0.0, point: F64 = 0.0, anchor: F64 = 0.0 }

fn Unknown.restart(edit self, stride: F64) { (@stride, @point, @anchor) = (stride, @value, @value) }

// Steps up the slope, and returns where twice that step would end. Such steps would circle the
// solution, but for the `pull` back toward the anchor.
fn Unknown.advance(edit self, slope: F64, pull: F64) -> F64 {
  @value = (@point + @stride * slope).clamp(0.0, @high)
  ahead = 2.0 * @value - @point
  @point = ahead + pull * (@anchor - ahead)
  ahead
}

// A well that can have more than it starts with. Its rates are in their sites' units. They're F32s
// because a pass spends most of its time waiting for memory.
type FreeWell { index: Size, extra: Unknown, rates: List<F32> }

type PricedSite { price: Unknown, headroom: F64, unit: F64 }

// The extra amounts fit in the headroom once they're multiplied by `scale`.
type Estimate { start: read Plan, wells: List<FreeWell>, sites: List<PricedSite>, scale: F64 }

fn Estimate.new(start: Plan) -> Estimate {
  units = site_units(start)
  extras = parallel.filled_by(start.amounts.size, well => start.ceiling(well) - start.amounts[well])
  free = List.filled_by(extras.size, well => Size(well)).filter(well => extras[well] > 0)
  wells = parallel.map(free, index => FreeWell {
    index,
    extra: Unknown { value: F64(extras[index]), high: F64(extras[index]) },
    rates: List.filled_by(units.size, at => F32(F64(start.problem.rates[index][at]) / units[at])),
  })

  // A free well's sites have at least a unit of headroom, so none is worth more than all the
  // extras.
  top_price = F64(extras.sum())
  sites = List.filled_by(units.size, at => PricedSite {
    price: Unknown { value: 0.0, high: top_price },
    headroom: F64(start.headroom[at]) / units[at],
    unit: units[at],
  })

  // Begin with amounts that fit, and with prices at which a well about breaks even.
  var estimate = Estimate { start, wells, sites, scale: 1.0 }
  for at, load in estimate.sinking_under(_ => 1.0) {
    estimate.sites[at].price.value = 1.0 / max(load, 1.0)
  }

  estimate.find_scale()
  for edit well in estimate.wells { well.extra.value *= estimate.scale }
  estimate.scale = 1.0
  estimate
}

// Tells `pump` what a cubic meter from each well costs at these prices. Returns how far each site
// sinks under the amounts that it returns.
fn Estimate.pass(
  edit self,
  price: fn(Unknown) -> F64,
  pump: fn(edit Unknown, F64) -> F64,
) -> List<F64> {
  prices = @sites.map(site => F32(price(site.price)))
  edges = List.filled_by(part_count + 1, part => part * @wells.size / part_count)
  parts = parallel.map_parts(edit @wells, edges, (_, edit part) => {
    var sinking = List.filled(prices.size, F32(0))
    for edit well in part {
      amount = pump(edit well.extra, math.dot(well.rates, prices))
      add_well(edit sinking, well.rates, F32(amount))
    }

    sinking
  })

  List.filled_by(prices.size, site => parts.sum(part => F64(part[site])))
}

// Returns how far each site sinks if each well pumps this much extra. It's a pass that ignores the
// prices and changes nothing.
fn Estimate.sinking_under(edit self, amount: fn(Unknown) -> F64) -> List<F64> {
  @pass(_ => 0.0, (edit extra, _) => amount(extra))
}

simd fn add_well(edit sinking: [F32], rates: [F32], amount: F32) {
  require rates.size == sinking.size

  for site in 0..rates.size { sinking[site] += amount * rates[site] }
}

fn Estimate.find_scale(edit self) {
  @scale = 1.0
  for at, sinking in @sinking_under(extra => extra.value) {
    usable = (1.0 - margin) * @sites[at].headroom
    if sinking > usable { @scale = min(@scale, usable / sinking) }
  }
}

// Takes one round of steps.
fn Estimate.improve(edit self, steps: Int) {
  if @wells.is_empty() { return }

  @restart()
  for step in 0..steps {
    pull = 1.0 / F64(step + 2)
    sinking = @pass(price => price.point, (edit extra, cost) => extra.advance(1.0 - cost, pull))
    for at, edit site in @sites { _ = site.price.advance(sinking[at] - site.headroom, pull) }
  }

  @find_scale()
}

// An unknown's stride is its weight, over the effect on it of all the other side's weights. That's
// stable for any weights. Here each is its value plus the mean, so that large values move faster.
fn Estimate.restart(edit self) {
  mean_extra = @wells.sum(well => well.extra.value) / F64(@wells.size) + tiny
  mean_price = @sites.sum(site => site.price.value) / F64(@sites.size) + tiny
  loads = @pass(
    price => price.value + mean_price,
    (edit extra, cost) => {
      weight = min(extra.value + mean_extra, extra.high)
      extra.restart(weight / max(cost, tiny) / balance)
      weight
    },
  )

  for at, edit site in @sites {
    site.price.restart((site.price.value + mean_price) / max(loads[at], tiny) * balance)
  }
}

// Returns amounts that are within the limits.
fn Estimate.amounts(self) -> List<F64> {
  var amounts = @start.amounts.map(amount => F64(amount))
  for well in @wells { amounts[well.index] += @scale * well.extra.value }
  amounts
}

fn Estimate.prices(self) -> List<Price> {
  List.filled_by(@sites.size, at => Price.near(at, @sites[at].price.value / @sites[at].unit))
}

const golden_ratio = 1.618033988749895

// An estimate gives neighbors nearly the same fractions, and rounding a whole patch of them up
// would use headroom that the other wells need. This changes the fractions so that the largest ones
// are scattered, with each well's chance in proportion to the fraction that it had.
fn dithered(amounts: [F64]) -> List<F64> {
  List.filled_by(amounts.size, well => {
    (fraction, threshold) = (amounts[well] % 1.0, 1.0 - F64(well) * golden_ratio % 1.0)
    amounts[well].floor() + fraction / (fraction + threshold)
  })
}
