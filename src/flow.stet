// Steady water levels. Water flows sideways through the aquifers, and up or down through the clay.
// Each land cell of each aquifer is a node. The levels in sea cells and the water table are held.
import ./network { Lanes, Link, Network, lane_count }
import ./scenario { Area, Basin, Clay, Grid, Position, Well }

pub data NoSupply { aquifer: Text, position: Position }

// The aquifers of one cell have consecutive nodes.
type Numbering { first_nodes: List<Size?>, cells: List<Size>, aquifer_count: Size }

// Numbers the land by rows or by columns, whichever keeps neighbors' numbers closer. The map's own
// shape is no guide to that, since most of it may be sea.
fn Numbering.new(basin: Basin) -> Numbering {
  (area, land) = (basin.area, basin.area.land_cells())
  by_columns = Numbering.in_order(basin, land.sorted_by(cell => cell % area.columns))
  by_rows = Numbering.in_order(basin, land)
  if by_columns.band_size(area) < by_rows.band_size(area) { by_columns } else { by_rows }
}

fn Numbering.in_order(basin: Basin, take cells: List<Size>) -> Numbering {
  var first_nodes: List<Size?> = List.filled(basin.area.cells.size, none)
  for rank, cell in cells { first_nodes[cell] = rank * basin.aquifers.size }
  Numbering { first_nodes, cells, aquifer_count: basin.aquifers.size }
}

// Solving the network takes time in proportion to this. Each node ends up linked to all those after
// it, as far as the last neighbor of any node so far.
fn Numbering.band_size(self, area: Area) -> Int {
  var farthest = 0, size = 0
  for cell in @cells {
    for neighbor in area.neighbors(cell) {
      if @first_nodes[neighbor] is some(node) { farthest = max(farthest, node) }
    }

    size += max(farthest - @node(cell, 0), 0)
  }

  size
}

fn Numbering.node(self, cell: Size, aquifer: Size) -> Size {
  (@first_nodes[cell] else panic("only land cells have nodes")) + aquifer
}

// The flow equations, before they're solved. `inflows` is what the held levels would send to each
// node if its own level were zero.
type Equations { links: List<Link>, to_held: List<F64>, inflows: List<F64> }

fn Equations.hold(edit self, node: Size, conductance: F64, level: F64) {
  @to_held[node] += conductance
  @inflows[node] += conductance * level
}

// Water crosses half of each cell in turn. The cells are square, so their size cancels.
fn sideways_conductance(transmissivity: Grid, cell: Size, neighbor: Size) -> F64 {
  (here, there) = (transmissivity[cell], transmissivity[neighbor])
  if here == 0.0 or there == 0.0 { 0.0 } else { 2.0 * here * there / (here + there) }
}

fn vertical_conductance(clay: Clay, cell: Size, cell_size: F64) -> F64 {
  clay.conductivity[cell] * cell_size * cell_size / clay.thickness[cell]
}

fn Equations.add_node(edit self, basin: Basin, numbering: Numbering, cell: Size, layer: Size) {
  aquifer = basin.aquifers[layer]
  node = numbering.node(cell, layer)
  for neighbor in basin.area.neighbors(cell) {
    ground = basin.area.cells[neighbor]
    if ground is :outside { continue }
    conductance = sideways_conductance(aquifer.transmissivity, cell, neighbor)
    if ground is :sea {
      @hold(node, conductance, aquifer.coast_level[neighbor])
    } else if neighbor > cell {
      @links.push(Link { low: node, high: numbering.node(neighbor, layer), conductance })
    }
  }

  clay = aquifer.clay_above else return
  conductance = vertical_conductance(clay, cell, basin.cell_size)
  if layer > 0 {
    @links.push(Link { low: node - 1, high: node, conductance })
  } else {
    water_table = basin.water_table else panic("the top clay has a water table above it")
    @hold(node, conductance, water_table[cell])
  }
}

pub type Flow { numbering: Numbering, network: Network, inflows: List<F64> }

pub fn Flow.new(basin: Basin) -> Flow {
  numbering = Numbering.new(basin)
  layers = basin.aquifers.size
  zeros = List.filled(numbering.cells.size * layers, 0.0)
  var equations = Equations { links: [], to_held: zeros, inflows: zeros }
  for cell in numbering.cells {
    for layer in 0..layers { equations.add_node(basin, numbering, cell, layer) }
  }

  factored = Network.new(equations.to_held, equations.links) catch cut_off {
    fail NoSupply {
      aquifer: basin.aquifers[cut_off.node % layers].name,
      position: basin.area.position(numbering.cells[cut_off.node / layers]),
    }
  }

  Flow { numbering, network: factored, inflows: equations.inflows }
}

pub fn Flow.node(self, cell: Size, aquifer: Size) -> Size { @numbering.node(cell, aquifer) }

// Returns the level at each node while the wells pump these amounts.
pub fn Flow.water_levels(self, wells: [Well], amounts: [Int]) -> List<F64> {
  require amounts.size == wells.size

  var inflows = copy @inflows
  for index, well in wells {
    inflows[@node(well.cell, well.aquifer)] -= F64(amounts[index])
  }

  @network.solve(inflows)
}

// Returns how far each node's level falls for each cubic meter per day, with a lane for each well.
pub fn Flow.unit_drawdowns(self, wells: [Well]) -> List<Lanes> {
  require wells.size <= lane_count

  var values = List.filled(@network.size(), [0.0; lane_count])
  for lane, well in wells { values[@node(well.cell, well.aquifer)][lane] = 1.0 }
  @network.solve_lanes(edit values)
  values
}
