// Steady flow through a network of conductances.
//
// The nodes are eliminated one at a time, as in a banded Cholesky factorization. Each pivot is the
// sum of the conductances that its node still has, and never a difference. So no digits cancel,
// even where sand conducts a billion times better than the clay beside it, and pumping never
// appears to raise a level.

pub const lane_count = 16

// A value for each of several independent problems, which are solved side by side.
pub type Lanes = [F64; lane_count]

// Water flows between the two nodes at `conductance` times the difference in their levels.
pub data Link { low: Size, high: Size, conductance: F64 } where low < high

// This node has no path to a held level, so its own level isn't determined.
pub data CutOff { node: Size }

// An eliminated node. Its level is its inflow over `pivot`, plus the next nodes' levels, each
// times its weight.
type Node { pivot: F64, weights: List<F64> }

pub type Network { nodes: List<Node> }

// In leaky ground an effect can fade below 1e-308, where processors are many times slower. So
// weights, flows and levels below this are taken as zero, which keeps their products above that.
// The ranges of the input keep anything that matters far larger.
const negligible = 1e-150

inline fn drop_negligible(edit lanes: Lanes) {
  for lane in 0..lane_count {
    lanes[lane] = if lanes[lane].abs() < negligible { 0.0 } else { lanes[lane] }
  }
}

// `to_held` has each node's conductance to levels that are held. Time and memory grow with how far
// apart the numbers of linked nodes are.
pub fn Network.new(take to_held: List<F64>, links: [Link]) -> Network {
  var band = band_of(to_held.size, links), nodes = List<Node>()
  for node in 0..band.size {
    var conductances = replace(edit band[node], [])
    pivot = to_held[node] + conductances.sum()
    if pivot == 0.0 { fail CutOff { node } }

    for edit conductance in conductances {
      if conductance < negligible * pivot { conductance = 0.0 }
    }

    // What flowed through this node now flows directly between its neighbors.
    for offset, conductance in conductances {
      if conductance == 0.0 { continue }
      neighbor = node + 1 + offset
      to_held[neighbor] += conductance / pivot * to_held[node]
      add_scaled(edit band[neighbor], conductance / pivot, conductances[offset + 1..])
    }

    for edit conductance in conductances { conductance /= pivot }
    nodes.push(Node { pivot, weights: conductances })
  }

  Network { nodes }
}

// Returns each node's conductances to the nodes after it, with room for what elimination adds.
fn band_of(node_count: Size, links: [Link]) -> List<List<F64>> {
  var farthest = List.filled_by(node_count, node => node)
  for link in links { farthest[link.low] = max(farthest[link.low], link.high) }
  for node in 1..node_count { farthest[node] = max(farthest[node], farthest[node - 1]) }

  var band = List.filled_by(node_count, node => List.filled(farthest[node] - node, 0.0))
  for link in links { band[link.low][link.high - link.low - 1] += link.conductance }
  band
}

// Adds `factor` times `source` to the start of `target`.
pub simd fn add_scaled(edit target: [F64], factor: F64, source: [F64]) {
  require source.size <= target.size

  for at in 0..source.size { target[at] += factor * source[at] }
}

pub fn Network.size(self) -> Size { @nodes.size }

// Replaces each node's inflow with the level that it causes while the held levels are zero.
pub simd fn Network.solve_lanes(self, edit values: [Lanes]) {
  require values.size == @nodes.size

  for at, node in @nodes {
    drop_negligible(edit values[at])
    inflow = values[at]
    if inflow.all(flow => flow == 0.0) { continue }
    for offset, weight in node.weights {
      for lane in 0..lane_count { values[at + 1 + offset][lane] += weight * inflow[lane] }
    }
  }

  for at, node in reverse @nodes {
    var level = values[at]
    for lane in 0..lane_count { level[lane] /= node.pivot }
    for offset, weight in node.weights {
      for lane in 0..lane_count { level[lane] += weight * values[at + 1 + offset][lane] }
    }

    drop_negligible(edit level)
    values[at] = level
  }
}

// Returns the levels that these inflows cause while the held levels are zero.
pub fn Network.solve(self, inflows: [F64]) -> List<F64> {
  var values = inflows.map(inflow => [inflow; lane_count])
  @solve_lanes(edit values)
  values.map(lanes => lanes[0])
}
