// Reads a scenario from JSON. A mistake fails with a json.Error, which says where it is.
import json { Node }
import unicode
import ./scenario {
  Aquifer, Area, Basin, Clay, Demand, District, Grid, Ground, Limit, Millimeters, Scenario, Well,
  as_seen,
}

pub fn read_scenario(source: [u8]) -> Scenario {
  document = json.parse(source)
  root = document.root()
  root.deny_unknown_names(["cell_size_m", "map", "water_table_m", "aquifers", "districts", "wells"])

  districts = root.at("districts").list(1, f: read_district)
  refuse_repeats(root.at("districts"), "code")
  refuse_repeats(root.at("districts"), "name")

  basin = read_basin(root, read_area(root.at("map"), districts))
  wells = root.at("wells").list(f: node => read_well(node, basin))
  refuse_repeats(root.at("wells"), "name")
  Scenario { basin, districts, wells }
}

pub data BadScenario { place: Text, reason: Text }

// A json.Error's own text is meant for a log, so it hides a misspelled name and gives no line.
pub fn BadScenario.of(error: json.Error, source: [u8]) -> BadScenario {
  place = if not error.path.is_empty() {
    error.path
  } else if error.offset is some(offset) {
    "line {source.first_items(offset).count(byte => byte == '\n') + 1}"
  } else {
    "the scenario"
  }

  BadScenario { place, reason: "{error.reason}" }
}

fn refuse_repeats(list: Node, field: Str) {
  var seen = Set<Text>()
  for item in list.items() {
    value = as_seen(item.at(field).text())
    if seen.has(value) { fail item.at(field).error("is used twice") }
    seen.add(value)
  }
}

fn read_name(node: Node) -> Text {
  name = node.text()
  is_printable = not as_seen(name).is_empty() and not name.chars.any(c => c.is_unsafe_to_print())
  if not is_printable or unicode.trim(name) != name {
    fail node.error("must be printable text, with no space at either end")
  }

  name
}

fn read_district(node: Node) -> District {
  node.deny_unknown_names(["code", "name", "limit_mm"])
  code = read_name(node.at("code"))
  if code == "~" or code == "." or code.has(' ') {
    fail node.at("code").error("must be one word, other than ~ and .")
  }

  limit = Limit.of(node.at("limit_mm").decode<Millimeters>())
    else fail node.at("limit_mm").error("must be 0 to {scenario.max_limit_mm}")
  District { code, name: read_name(node.at("name")), limit }
}

// Each row of the map is a text with one word for each cell.
fn read_area(node: Node, districts: [District]) -> Area {
  var legend = Map<Text, Ground>()
  legend["."] = :outside
  legend["~"] = :sea
  for index, district in districts { legend[district.code] = :land(index) }

  var area = Area { rows: 0, columns: 0, cells: [] }
  for row in node.items() {
    text = row.text()
    words = text.words().list()
    if area.rows == 0 { area.columns = words.size }
    if words.size != area.columns {
      fail row.error("has {words.size} cells, but the first row has {area.columns}")
    }

    for column, word in words {
      area.cells.push(
        legend.get(word) else fail row.error("column {column + 1} isn't ~, . or a district's code")
      )
    }

    area.rows += 1
  }

  on_the_map = Set.of(area.land_cells().map(cell => area.district_at(cell)))
  for index in 0..districts.size {
    if not on_the_map.has(index) { fail node.error("has no cell of districts[{index}]") }
  }

  area
}

// No real ground is near these ends. Within them, the solver's products can't overflow.
const smallest = 1e-15
const largest = 1e15

table Range    | low: F64 | description: Literal {
  positive     | smallest | "from 1e-15 to 1e15"
  not_negative | 0.0      | "0, or from 1e-15 to 1e15"
  level        | -largest | "from -1e15 to 1e15"
}

fn read_number(node: Node, range: Range) -> F64 {
  number = node.float()
  is_too_small = range is :not_negative and 0.0 < number < smallest
  if is_too_small or not (range.low <= number <= largest) {
    fail node.error("must be {range.description}")
  }

  number
}

// The cells in which a value matters. Water flows sideways between land and land or sea, and the
// shore is the sea that takes part in that.
type Extent = land | shore | sideways_flow

fn covers(extent: Extent, area: Area, cell: Size) -> Bool {
  match (extent, area.cells[cell]) {
    (:land, :land(_)) => true
    (:shore | :sideways_flow, :sea) => area.neighbors(cell).any(at => area.cells[at] is :land(_))
    (:sideways_flow, :land(_)) => area.neighbors(cell).any(at => area.cells[at] is not :outside)
    else => false
  }
}

// Reads one number for all cells, or a list of rows. Cells beyond the extent aren't read, so they
// can hold null or a no-data marker.
fn read_grid(node: Node, area: Area, extent: Extent, range: Range) -> Grid {
  if node.as_list() is none {
    number = read_number(node, range)
    return List.filled_by(area.cells.size, cell => {
      if covers(extent, area, cell) { number } else { F64.nan() }
    })
  }

  if node.items().count() != area.rows {
    fail node.error("must have {area.rows} rows, like the map")
  }

  var grid = List<F64>()
  for row in node.items() {
    if row.items().count() != area.columns {
      fail row.error("must have {area.columns} columns, like the map")
    }

    for item in row.items() {
      is_used = covers(extent, area, grid.size)
      grid.push(if is_used { read_number(item, range) } else { F64.nan() })
    }
  }

  grid
}

fn read_clay(node: Node, area: Area) -> Clay {
  node.deny_unknown_names(["thickness_m", "conductivity_m_per_day", "specific_storage_per_m"])
  Clay {
    thickness: read_grid(node.at("thickness_m"), area, :land, :positive),
    conductivity: read_grid(node.at("conductivity_m_per_day"), area, :land, :positive),
    specific_storage: read_grid(node.at("specific_storage_per_m"), area, :land, :not_negative),
  }
}

fn read_aquifer(node: Node, area: Area) -> Aquifer {
  node.deny_unknown_names(["name", "transmissivity_m2_per_day", "coast_level_m", "clay_above"])
  transmissivity = node.at("transmissivity_m2_per_day")
  clay = node.at("clay_above")
  Aquifer {
    name: read_name(node.at("name")),
    transmissivity: read_grid(transmissivity, area, :sideways_flow, :not_negative),
    coast_level: read_grid(node.at("coast_level_m"), area, :shore, :level),
    clay_above: if clay.has_value() { read_clay(clay, area) } else { none },
  }
}

fn read_basin(root: Node, take area: Area) -> Basin {
  list = root.at("aquifers")
  aquifers = list.list(1, f: node => read_aquifer(node, area))
  refuse_repeats(list, "name")

  top = root.at("water_table_m")
  water_table: Grid? = if top.has_value() { read_grid(top, area, :land, :level) } else { none }
  if water_table is none and aquifers[0].clay_above is not none {
    fail top.error("is needed, since the top aquifer has clay above it")
  }

  for index, aquifer in aquifers {
    if aquifer.clay_above is none and (index > 0 or water_table is not none) {
      fail list.item(index).at("clay_above").error("is needed, since there's water above it")
    }
  }

  Basin { area, cell_size: read_number(root.at("cell_size_m"), :positive), water_table, aquifers }
}

fn read_well(node: Node, basin: Basin) -> Well {
  node.deny_unknown_names([
    "name", "row", "column", "aquifer", "requested_m3_per_day", "minimum_m3_per_day",
  ])

  area = basin.area
  row = node.at("row").int(1, area.rows)
  column = node.at("column").int(1, area.columns)
  cell = (row - 1) * area.columns + column - 1
  if area.cells[cell] is not :land(_) { fail node.error("isn't in any district") }

  aquifer_name = node.at("aquifer").text()
  aquifer = basin.aquifers.find_where(each => each.name == aquifer_name)
    else fail node.at("aquifer").error("isn't the name of an aquifer")

  requested = node.at("requested_m3_per_day").int(0, scenario.max_amount)
  minimum = node.at("minimum_m3_per_day").int(0, scenario.max_amount)
  if minimum > requested {
    fail node.error("has a minimum that's more than its request")
  }

  Well { name: read_name(node.at("name")), cell, aquifer, demand: Demand { minimum, requested } }
}
