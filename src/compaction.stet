// Turns pressure loss into long-term clay compression.
//
// Once a clay layer has finished draining, its loss of pressure runs in a straight line from its
// top to its bottom. So it shrinks by its specific storage, times its thickness, times the mean of
// the drawdowns on its two sides. The ground sinks by the sum over the layers.
import parallel
import ./flow { Flow }
import ./network { lane_count }
import ./scenario { Basin, Well }

// Sinking is counted in whole femtometers, so that limits can be enforced exactly.
pub const femtometers_per_meter = 1_000_000_000_000_000
pub type Femtometers = Int where 0 <= it <= 1000 * femtometers_per_meter

// One cubic meter per day from this well would sink the ground by more than a kilometer.
pub data Implausible { well: Text }

// Returns the meters that a cell sinks for each meter of drawdown in each aquifer.
fn compressibilities(basin: Basin, cell: Size) -> List<F64> {
  var weights = List.filled(basin.aquifers.size, 0.0)
  for layer, aquifer in basin.aquifers {
    clay = aquifer.clay_above else continue
    half = clay.specific_storage[cell] * clay.thickness[cell] / 2.0
    weights[layer] += half

    // The top clay's other side is the water table, which doesn't fall.
    if layer > 0 { weights[layer - 1] += half }
  }

  weights
}

// For each well, returns how far each land cell sinks for each cubic meter per day that it pumps.
pub fn sinking_rates(basin: Basin, flow: Flow, wells: [Well]) -> List<List<Femtometers>> {
  land = basin.area.land_cells()
  weights = land.map(cell => compressibilities(basin, cell))
  batches = parallel.map(wells.chunks(lane_count).list(), batch => {
    drawdowns = flow.unit_drawdowns(batch)
    var rates = batch.map(_ => List.filled(land.size, Femtometers(0)))
    for site, cell in land {
      for lane, well in batch {
        var meters = 0.0
        for layer, weight in weights[site] {
          meters += weight * drawdowns[flow.node(cell, layer)][lane]
        }

        rates[lane][site] = to_femtometers(meters) else fail Implausible { well: well.name }
      }
    }

    rates
  })

  var rates = List<List<Femtometers>>()
  for batch in take batches { rates.append(batch) }
  rates
}

// Rounds down, so that pumping which exactly meets a limit isn't refused for a rounding error. That
// leaves out less than a micrometer for each billion cubic meters per day.
fn to_femtometers(meters: F64) -> Femtometers? {
  Femtometers.of(try (meters * F64(femtometers_per_meter)).floor().to_int())
}
