// Finds the largest supply when amounts may be fractions, which is a linear program.
//
// Every site is a constraint, but few of them matter. So the tableau starts with none, takes in
// some that are over their limits, and drops those that have room, until none is over.
import ./allowances { Plan }
import ./bounds { Price, Span }
import ./tableau { Column, Tableau, Variable }

// A well's variable has the well's number, and holds its amount. The sites' variables follow. Each
// holds how far the site is past its limit, in units of its largest rate, so that rounding errors
// are comparable.
pub type Relaxation { start: read Plan, tableau: Tableau, units: List<F64> }

pub fn Relaxation.new(start: Plan) -> Relaxation {
  var columns = List<Column>()
  for well, amount in start.amounts {
    value = F64(amount)
    variable = Variable { id: well, low: value, high: value, value }
    columns.push(Column { variable, gain: 1.0 })
  }

  Relaxation { start, tableau: Tableau { columns }, units: site_units(start) }
}

// Returns each site's largest rate from a well that can be raised, or 1 if there's none.
pub fn site_units(start: Plan) -> List<F64> {
  var units = List.filled(start.headroom.size, 1.0)
  for well, amount in start.amounts {
    if start.ceiling(well) == amount { continue }
    for site, rate in start.problem.rates[well] { units[site] = max(units[site], F64(rate)) }
  }

  units
}

pub fn Relaxation.work(self) -> Int { @tableau.work }

fn Relaxation.well_count(self) -> Size { @start.amounts.size }

pub fn Relaxation.amounts(self) -> List<F64> {
  var amounts = List.filled(@well_count(), 0.0)
  for variable in @tableau.variables() {
    if variable.id < amounts.size { amounts[variable.id] = variable.value }
  }

  amounts
}

// Finds the best amounts within these spans, starting from the last solution. If its work reaches
// the limit it stops short, and another call can go on from there.
pub fn Relaxation.solve(edit self, spans: [Span], work_limit: Int = Int.max_value()) {
  require spans.size == @well_count()

  @set_spans(spans)

  // This is far more than a solution takes. It only stops the simplex method from cycling.
  var pivots_left = 100 * (@well_count() + @units.size)
  while @tableau.solve(edit pivots_left, work_limit) {
    well_count = @well_count()
    @tableau.rows.retain(row => row.variable.id < well_count)
    broken = @broken_sites()
    if broken.is_empty() { break }

    // Neighboring sites have nearly the same rates, so take the worst from each part of the map.
    parts = broken.chunks(broken.size.ceil_div(max(32, @tableau.rows.size / 4)))
    worst = parts.map(part => part.max_by(each => each.value) else panic("a chunk isn't empty"))
    @add_sites(worst)
  }
}

fn Relaxation.set_spans(edit self, spans: [Span]) {
  for edit row in @tableau.rows {
    span = spans.get(row.variable.id) else continue
    (row.variable.low, row.variable.high) = (F64(span.low), F64(span.high))
  }

  var moves = List<(Size, F64)>()
  for at, edit column in @tableau.columns {
    span = spans.get(column.variable.id) else continue
    (column.variable.low, column.variable.high) = (F64(span.low), F64(span.high))
    preferred = F64(if column.gain > 0.0 { span.high } else { span.low })
    if preferred != column.variable.value { moves.push((at, preferred)) }
  }

  @tableau.move_columns(moves)
}

// Returns a variable for each site that's over its limit and isn't in the tableau.
fn Relaxation.broken_sites(self) -> List<Variable> {
  amounts = @amounts()
  var excesses = @start.headroom.map(room => -F64(room))
  excesses.parallel_chunks(1024, (first, edit part) => {
    for well, amount in amounts {
      extra = amount - F64(@start.amounts[well])
      if extra == 0.0 { continue }
      for at, rate in @start.problem.rates[well][first..first + part.size] {
        part[at] += extra * F64(rate)
      }
    }
  })

  present = Set.of(@tableau.variables().map(variable => variable.id))
  var broken = List<Variable>()
  for site, excess in excesses {
    id = @well_count() + site
    variable = Variable { id, low: -F64.infinity(), high: 0.0, value: excess / @units[site] }
    if variable.excess() > 0.0 and not present.has(id) { broken.push(variable) }
  }

  broken
}

fn Relaxation.add_sites(edit self, variables: [Variable]) {
  well_count = @well_count()
  @tableau.add_rows(variables, (added, id) => {
    site = added - well_count

    // The other sites' variables have no weight.
    if id < well_count { F64(@start.problem.rates[id][site]) / @units[site] } else { 0.0 }
  })
}

// Returns how much supply another femtometer of headroom would add, at each site that's at its
// limit.
pub fn Relaxation.prices(self) -> List<Price> {
  var prices = List<Price>()
  for column in @tableau.columns {
    site = Size.of(column.variable.id - @well_count()) else continue
    if column.gain > 0.0 { prices.push(Price.near(site, column.gain / @units[site])) }
  }

  prices
}
