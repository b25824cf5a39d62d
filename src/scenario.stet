// What the researchers provide: the ground, the districts and the wells. Lengths are in meters and
// times in days, unless a name says otherwise.
import json { Json }
import unicode

// Whole cubic meters per day. This bound and the next keep sinking within exact arithmetic.
pub const max_amount = 1_000_000_000
pub const max_limit_mm = 1_000_000

pub type Amount = Int where 0 <= it <= max_amount
pub type Millimeters = Decimal(3)
pub type Limit = Millimeters where 0 <= it <= max_limit_mm

pub data District { code: Text, name: Text, limit: Limit }

pub data Demand { minimum: Amount, requested: Amount } where minimum <= requested

pub data Well { name: Text, cell: Size, aquifer: Size, demand: Demand }

pub type Ground = outside | sea | land(district: Size)

// Square cells, which are numbered from 0, row by row.
pub data Area { rows: Size, columns: Size, cells: List<Ground> }

// A value for each cell. It's NaN wherever the model has no use for it.
pub type Grid = List<F64>

pub data Clay { thickness: Grid, conductivity: Grid, specific_storage: Grid }

pub data Aquifer { name: Text, transmissivity: Grid, coast_level: Grid, clay_above: Clay? }

// The aquifers are listed from the top down. There's a water table if the top one has clay above.
pub data Basin { area: Area, cell_size: F64, water_table: Grid?, aquifers: List<Aquifer> }

pub data Scenario { basin: Basin, districts: List<District>, wells: List<Well> }

// Leaves out what a reader can't tell apart: invisible characters, kinds and runs of spaces, and
// how an accent was typed. Capitals count, since a map may need both "a" and "A" as codes.
pub fn as_seen(name: Str) -> Text {
  var visible = ""
  for c in name.chars {
    if not unicode.is_default_ignorable(c) { visible.push_char(c) }
  }

  unicode.words(unicode.nfc(visible)).join(" ")
}

// A cell as people name it, counting from 1 at the top left.
pub data Position { row: Int, column: Int }

pub Position is Json

pub Position is Shown {
  fn text(self) -> LogLine { "row {@row}, column {@column}" }
}

pub fn Area.position(self, cell: Size) -> Position {
  Position { row: cell / @columns + 1, column: cell % @columns + 1 }
}

pub fn Area.district_at(self, cell: Size) -> Size {
  :land(district) = @cells[cell] else panic("only land is asked for its district")
  district
}

// Returns the cells that share a side with this one.
pub fn Area.neighbors(self, cell: Size) -> List<Size> {
  var found = List<Size>()
  if cell >= @columns { found.push(cell - @columns) }
  if cell % @columns > 0 { found.push(cell - 1) }
  if cell % @columns < @columns - 1 { found.push(cell + 1) }
  if cell + @columns < @cells.size { found.push(cell + @columns) }
  found
}

// Returns every land cell once, in order. A cell's place in this list is its number as a site.
pub fn Area.land_cells(self) -> List<Size> {
  claim result == range_list(0, @cells.size).filter(cell => @cells[cell] is :land(_))

  var land = List<Size>()
  for cell, ground in @cells {
    if ground is :land(_) { land.push(cell) }
  }

  land
}
