import random

fn link(low: Size, high: Size, conductance: F64) -> Link { Link { low, high, conductance } }

test "resistances in series add up" {
  network = Network.new([2.0, 0.0, 0.0], [link(0, 1, 4.0), link(1, 2, 1.0)])
  expect network.solve([0.0, 0.0, 8.0]) == [4.0, 6.0, 14.0]
}

test "a tiny leak beside huge conductances loses no digits" {
  network = Network.new([1e-12, 0.0, 0.0], [link(0, 1, 1e12), link(1, 2, 1e12), link(0, 2, 1e12)])
  for level in network.solve([0.0, 0.0, 1.0]) { expect level.is_near(1e12, 1e-2) }
}

test "nodes with no path to a held level are found" {
  expect Network.new([1.0, 0.0, 0.0], [link(1, 2, 5.0)]) fails CutOff { node: 2 }
  expect Network.new([1.0, 0.0], [link(0, 1, 0.0)]) fails CutOff { node: 1 }
}

test "in every lane, the flows at each node balance" (seed: u32) {
  var rng = random.new(seed), links = List<Link>()
  size = rng.between(1, 25)
  for high in 1..size {
    for _ in 0..2 { links.push(link(rng.below(high), high, 0.1 + rng.float())) }
  }

  var to_held = List.filled(size, 0.0), inflows = List.filled(size, [0.0; lane_count])
  to_held[rng.below(size)] = 0.5
  for lane in 0..lane_count { inflows[rng.below(size)][lane] = rng.normal() }

  var levels = copy inflows
  Network.new(to_held, links).solve_lanes(edit levels)
  for lane in 0..lane_count {
    var outflows = List.filled_by(size, node => to_held[node] * levels[node][lane])
    for each_link in links {
      flow = each_link.conductance * (levels[each_link.low][lane] - levels[each_link.high][lane])
      outflows[each_link.low] += flow
      outflows[each_link.high] -= flow
    }

    for node, outflow in outflows { expect outflow.is_near(inflows[node][lane], 1e-10) }
  }
}
