// A dense dual simplex method, for variables that have a lower and an upper bound.
//
// Each column's variable sits at the bound that its gain prefers, so the objective is always as
// high as the columns allow. Each row's variable depends on the columns, and may be out of bounds.
// A pivot brings one row back to its bound, and gives up as little of the objective as it can.
//
// With thousands of rows, passing over them all for each pivot would spend minutes waiting for
// memory. So a batch of rows is worked on alone, and the others then catch up in one pass.
import math
import ./network { add_scaled }

// A slope or a gain that's smaller than this is taken to be a rounding error.
const noise = 1e-9

// This many rows fit in a core's cache, even with thousands of columns.
const batch_size = 32

// Two batches are combined this many columns at a time, so that both stay in cache at any width.
const strip_width = 1024

pub data Variable { id: Size, low: F64, high: F64, value: F64 }

// `gain` is how much the objective grows for each unit of the variable.
pub data Column { variable: Variable, gain: F64 }

// `slopes` is how much the variable grows for each unit of each column.
pub data Row { variable: Variable, slopes: List<F64>, length: F64 }

// `work` is roughly how many arithmetic steps the pivots have taken.
pub data Tableau { columns: List<Column>, rows: List<Row> = [], work: Int = 0 }

// How far the value is above its upper bound, or if it's negative, below its lower one.
pub fn Variable.excess(self) -> F64 {
  excess = @value - @value.clamp(@low, @high)
  if excess.abs() > noise + 1e-13 * @high.abs() { excess } else { 0.0 }
}

fn length_of(slopes: [F64]) -> F64 { (1.0 + math.dot(slopes, slopes)).sqrt() }

// The row that's furthest out of bounds for its length is mended first.
fn Row.urgency(self) -> F64 { @variable.excess().abs() / @length }

pub fn Tableau.variables(self) -> List<Variable> {
  @columns.map(column => column.variable) + @rows.map(row => row.variable)
}

// Adds each source's slopes to each target's, times `factors[target][source]`.
simd fn add_multiples(edit targets: [Row], factors: [List<F64>], sources: [Row]) {
  width = sources.first()?.slopes.size else return
  for start in 0..width by strip_width {
    end = min(start + strip_width, width)
    for at, edit target in targets {
      for source, factor in factors[at] {
        if factor == 0.0 { continue }
        add_scaled(edit target.slopes[start..end], factor, sources[source].slopes[start..end])
      }
    }
  }
}

// Adds variables that are each the sum of `weight(its id, id)` times each variable that's already
// here.
pub fn Tableau.add_rows(edit self, variables: [Variable], weight: fn(Size, Size) -> F64) {
  var added = variables.map(variable => Row { variable, slopes: [], length: 1.0 })
  added.parallel_chunks(batch_size / 2, (_, edit chunk) => {
    for edit row in chunk {
      row.slopes = @columns.map(column => weight(row.variable.id, column.variable.id))
    }

    for batch in @rows.chunks(batch_size) {
      factors = chunk.map(row => batch.map(other => weight(row.variable.id, other.variable.id)))
      add_multiples(edit chunk, factors, batch)
    }

    for edit row in chunk { row.length = length_of(row.slopes) }
  })

  @rows.append(added)
}

// Moves these columns to new values, and the rows with them.
pub fn Tableau.move_columns(edit self, moves: [(Size, F64)]) {
  for edit row in @rows {
    for (at, value) in moves {
      row.variable.value += row.slopes[at] * (value - @columns[at].variable.value)
    }
  }

  for (at, value) in moves { @columns[at].variable.value = value }
}

// Pivots until every row is within its bounds, and returns true. Returns false if no column can
// mend a row, if `pivots_left` runs out, or if the work reaches its limit.
pub fn Tableau.solve(edit self, edit pivots_left: Int, work_limit: Int = Int.max_value()) -> Bool {
  while @work < work_limit {
    if @rows.size <= batch_size { return @mend_rows(edit pivots_left) }

    @rows.sort_by(row => -row.urgency())
    set_aside = @rows.split_off(batch_size)
    (earlier_columns, earlier_pivots) = (@columns.map(column => column.variable), pivots_left)
    is_mended = @mend_rows(edit pivots_left)
    if pivots_left == earlier_pivots {
      @rows.append(set_aside)
      return is_mended
    }

    @take_back(set_aside, earlier_columns)
    if not is_mended { return false }
  }

  false
}

// Takes back rows that were set aside while the columns had these variables. Each of those is now
// in some column or row, which says what it is in terms of the present columns.
fn Tableau.take_back(edit self, take rows: List<Row>, earlier_columns: [Variable]) {
  var places = Map<Size, Size>(), shifts = List.filled(earlier_columns.size, 0.0)
  for at, variable in earlier_columns { places[variable.id] = at }
  for variable in @variables() {
    at = places.get(variable.id) else continue
    shifts[at] = variable.value - earlier_columns[at].value
  }

  // Few of the columns have moved, or have another variable now.
  columns = List.filled_by(@columns.size, at => at)
  moved = columns.filter(at => shifts[at] != 0.0)
  changed = columns.filter(at => @columns[at].variable.id != earlier_columns[at].id)
  changed_places: List<Size?> = changed.map(at => places.get(@columns[at].variable.id))
  row_places: List<Size?> = @rows.map(row => places.get(row.variable.id))
  rows.parallel_chunks(batch_size, (_, edit chunk) => {
    factors = chunk.map(row => slopes_at(row, row_places))
    for edit row in chunk {
      row.variable.value += moved.sum(at => row.slopes[at] * shifts[at])
      for at, slope in slopes_at(row, changed_places) { row.slopes[changed[at]] = slope }
    }

    add_multiples(edit chunk, factors, @rows)
    for edit row in chunk { row.length = length_of(row.slopes) }
  })

  @work += @columns.size * rows.size * (1 + row_places.count(place => place is not none))
  @rows.append(rows)
}

// A row doesn't depend on a variable that had no place among its columns.
fn slopes_at(row: Row, places: [Size?]) -> List<F64> {
  places.map(place => if place is some(at) { row.slopes[at] } else { 0.0 })
}

// Does as `solve` does, for a few rows.
fn Tableau.mend_rows(edit self, edit pivots_left: Int) -> Bool {
  loop {
    worst = @rows.find_max_by(row => row.urgency()) else return true
    if @rows[worst].variable.excess() == 0.0 { return true }
    if pivots_left == 0 { return false }

    pivots_left -= 1
    @work += @columns.size * (@rows.size + 100)
    @break_ties()
    entering = @choose_column(worst) else return false
    @pivot(worst, entering)
  }
}

// In uniform ground many columns have no gain, and pivots among them can go on without progress.
// So this gives each a slightly different preference for the bound that it's at.
fn Tableau.break_ties(edit self) {
  for edit column in @columns {
    if column.gain.abs() >= noise { continue }
    preference = noise * F64(10 + column.variable.id * 37 % 91)
    column.gain = if column.variable.value == column.variable.high {
      preference
    } else {
      -preference
    }
  }
}

// A column that can reduce a row's excess by `strength` a unit, for `price` of the objective each.
type Candidate { at: Size, strength: F64, price: F64, far_bound: F64, reach: F64 }

// Returns the columns that can help this row, cheapest first.
fn Tableau.candidates(self, row: Row) -> List<Candidate> {
  is_too_high = row.variable.excess() > 0.0
  var found = List<Candidate>()
  for at, column in @columns {
    (variable, strength) = (column.variable, row.slopes[at].abs())
    must_fall = (row.slopes[at] > 0.0) == is_too_high
    far_bound = if must_fall { variable.low } else { variable.high }
    if strength < noise or variable.value == far_bound { continue }

    loss = max(0.0, if must_fall { column.gain } else { -column.gain })
    reach = strength * (variable.high - variable.low)
    found.push(Candidate { at, strength, price: loss / strength, far_bound, reach })
  }

  found.sort_by(candidate => candidate.price)
  found
}

// Moves the cheapest columns all the way to their other bounds, while that isn't enough to mend the
// row. Returns the column that will do the rest.
fn Tableau.choose_column(edit self, row: Size) -> Size? {
  candidates = @candidates(@rows[row])
  if candidates.is_empty() { return none }

  var excess = @rows[row].variable.excess().abs(), moved = 0
  while moved < candidates.size - 1 and candidates[moved].reach < excess {
    excess -= candidates[moved].reach
    moved += 1
  }

  @move_columns(candidates[..moved].map(candidate => (candidate.at, candidate.far_bound)))

  // Among those with about the same price, the strongest makes the smallest rounding errors.
  var best = candidates[moved], price_limit = F64.infinity()
  for candidate in candidates[moved..] {
    if candidate.price > price_limit { break }
    price_limit = min(price_limit, candidate.price + noise / candidate.strength)
    if candidate.strength > best.strength { best = candidate }
  }

  best.at
}

// Brings a row's variable to its bound by moving a column, and has the two change places.
fn Tableau.pivot(edit self, row: Size, column: Size) {
  var Row { variable: leaving, slopes, .. } = @rows.swap_remove(row)
  slope = slopes[column]
  bound = leaving.value.clamp(leaving.low, leaving.high)
  @move_columns([(column, @columns[column].variable.value + (bound - leaving.value) / slope)])
  leaving.value = bound

  // Solve the row's equation for the entering variable, and substitute that everywhere else.
  for edit each in slopes { each /= -slope }
  slopes[column] = 1.0 / slope
  for edit other in @rows {
    factor = replace(edit other.slopes[column], 0.0)
    add_scaled(edit other.slopes, factor, slopes)
    other.length = length_of(other.slopes)
  }

  Column { variable: entering, gain } =
    replace(edit @columns[column], Column { variable: leaving, gain: 0.0 })
  for at, each in slopes { @columns[at].gain += gain * each }
  @rows.push(Row { variable: entering, length: length_of(slopes), slopes })
}
