import random

fn link(low: Size, high: Size, conductance: F64) -> Link { Link { low, high, conductance } }

test "resistances in series add up" {
  network = Network.new([2.0, 0.0, 0.0], [link(0, 1, 4.0), link(1, 2, 1.0)])
  expect network.solve([0.0, 0.0, 8.0]) == [4.0, 6.0, 14.0]
}

test "a tiny leak beside huge conductances loses no digits" {
  network = Network.new([1e-12, 0.0, 0.0], [link(0, 1, 1e12), link(1, 2, 1e12), link(0, 2, 1e12)])
  for level in network.solve([0.0, 0.0, 1.0]) { expect level.is_near(1e12, 1e-2) }
}

test "nodes with no path to a held level are found" {
  expect Network.new([1.0, 0.0, 0.0], [link(1, 2, 5.0)]) fails CutOff { node: 2 }
  expect Network.new([1.0, 0.0], [link(0, 1, 0.0)]) fails CutOff { node: 1 }
}

test "in every lane, the flows at each node balance" (seed: u32) {
  var rng = random.new(seed), links = List<Link>()
  size = rng.between(1, 25)
  for high in 1..size {
    for _ in 0..2 { links.push(link(rng.below(high), high, 0.1 + rng.float())) }
  }

  var to_held = List.filled(size, 0.0), inflows = List.filled(size, [0.0; lane_count])
  to_held[rng.below(size)] = 0.5
  for lane in 0..lane_count { inflows[rng.below(size)][lane] = rng.normal() }

  var levels = copy inflows
  Network.new(to_held, links).solve_lanes(edit levels)
  for lane in 0..lane_count {
    var outflows = List.filled_by(size, node => to_held[node] * levels[node][lane])
    for each_link in links {
      flow = each_link.conductance * (levels[each_link.low][lane] - levels[each_link.high][lane])
      outflows[each_link.low] += flow
      outflows[each_link.high] -= flow
    }

    for node, outflow in outflows { expect outflow.is_near(inflows[node][lane], 1e-10) }
  }
}

// Solving multiplies weights by levels, and processors are many times slower if the product is
// nearer to zero than 2.2e-308.
fn is_quick_to_multiply(number: F64) -> Bool { number == 0.0 or number * number > 2.3e-308 }

test "however quickly an effect fades, no number is small enough to be slow" (seed: u32) {
  var rng = random.new(seed), links = List<Link>()
  (width, length) = (rng.between(1, 12), rng.between(2, 30))
  for node in 0..width * length {
    if node % width > 0 { links.push(link(node - 1, node, 0.1 + rng.float())) }
    if node >= width { links.push(link(node - width, node, 0.1 + rng.float())) }
  }

  leak = F64(10).powi(rng.between(0, 30))
  network = Network.new(List.filled(width * length, leak), links)
  expect network.nodes.all(node => node.weights.all(is_quick_to_multiply))

  var inflows = List.filled(network.size(), 0.0)
  source = rng.below(inflows.size)
  inflows[source] = each(1.0, -1.0)
  levels = network.solve(inflows)
  expect levels.all(is_quick_to_multiply)

  // Nothing that matters is dropped: all that flows in leaks out.
  expect (leak * levels.sum()).is_near(inflows[source], 1e-12)
}
