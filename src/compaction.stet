// Turns pressure loss into long-term clay compression.
//
// Once a clay layer has finished draining, its loss of pressure runs in a straight line from its
// top to its bottom. So it shrinks by its specific storage, times its thickness, times the mean of
// the drawdowns on its two sides. The ground sinks by the sum over the layers.
import parallel
import ./flow { Flow }
import ./network { lane_count }
import ./scenario { Basin, Limit, Well }

// Sinking is counted in whole femtometers, so that limits can be enforced exactly.
pub const femtometers_per_meter = 1_000_000_000_000_000
const femtometers_per_micrometer = 1_000_000_000
const kilometer = 1000 * femtometers_per_meter

// The water levels are solved in floating point, which can't tell a tie from a hair over. So
// sinking may exceed a limit by one part in this many, and still count as just reaching it.
const hairs_per_limit = 1_000_000_000_000

pub type Femtometers = Int where 0 <= it <= kilometer + kilometer / hairs_per_limit

// The most sinking that doesn't break this limit.
pub fn most_sinking(limit: Limit) -> Femtometers {
  exact = limit.units * femtometers_per_micrometer
  exact + exact / hairs_per_limit
}

// Rounds up to a micrometer, as limits are written, unless it's only a hair over one.
pub fn to_micrometers(sinking: i128) -> i128 {
  require sinking >= 0

  // Sinking looks over a limit exactly when it breaks it.
  claim every limit: Limit { (result > limit.units) == (sinking > most_sinking(limit)) }

  (sinking - sinking / hairs_per_limit + femtometers_per_micrometer - 1)
    / femtometers_per_micrometer
}

// One cubic meter per day from this well would sink the ground by more than a kilometer.
pub data Implausible { well: Text }

// Returns the meters that a cell sinks for each meter of drawdown in each aquifer.
fn compressibilities(basin: Basin, cell: Size) -> List<F64> {
  var weights = List.filled(basin.aquifers.size, 0.0)
  for layer, aquifer in basin.aquifers {
    clay = aquifer.clay_above else continue
    half = clay.specific_storage[cell] * clay.thickness[cell] / 2.0
    weights[layer] += half

    // The top clay's other side is the water table, which doesn't fall.
    if layer > 0 { weights[layer - 1] += half }
  }

  weights
}

// For each well, returns how far each land cell sinks for each cubic meter per day that it pumps.
pub fn sinking_rates(basin: Basin, flow: Flow, wells: [Well]) -> List<List<Femtometers>> {
  land = basin.area.land_cells()
  weights = land.map(cell => compressibilities(basin, cell))
  batches = parallel.map(wells.chunks(lane_count).list(), batch => {
    drawdowns = flow.unit_drawdowns(batch)
    var rates = batch.map(_ => List.filled(land.size, Femtometers(0)))
    for site, cell in land {
      for lane, well in batch {
        var meters = 0.0
        for layer, weight in weights[site] {
          meters += weight * drawdowns[flow.node(cell, layer)][lane]
        }

        rates[lane][site] = to_femtometers(meters) else fail Implausible { well: well.name }
      }
    }

    rates
  })

  var rates = List<List<Femtometers>>()
  for batch in take batches { rates.append(batch) }
  rates
}

// Rounds down, which leaves out less than a micrometer for each billion cubic meters per day.
// Adding a tenth of a hair first keeps a rounding error from taking a whole femtometer off a round
// number.
fn to_femtometers(meters: F64) -> Femtometers? {
  femtometers = meters * F64(femtometers_per_meter) * (1.0 + 0.1 / F64(hairs_per_limit))
  Femtometers.of(try femtometers.floor().to_int())
}
