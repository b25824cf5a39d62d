// Maximizes 3x + 5y, for x from 0 to 4 and y from 0 to 6.
fn start() -> Tableau {
  Tableau {
    columns: [
      Column { variable: Variable { id: 0, low: 0.0, high: 4.0, value: 4.0 }, gain: 3.0 },
      Column { variable: Variable { id: 1, low: 0.0, high: 6.0, value: 6.0 }, gain: 5.0 },
    ],
  }
}

fn Tableau.value(self, id: Size) -> F64 {
  @variables().first_where(variable => variable.id == id)?.value else panic("no variable is lost")
}

fn Tableau.add_limit(edit self, x: F64, y: F64, high: F64) {
  id = @columns.size + @rows.size
  value = x * @value(0) + y * @value(1)
  variable = Variable { id, low: -F64.infinity(), high, value }
  @add_rows([variable], (_, other) => [x, y].get(other) else 0.0)
}

fn Tableau.solves_to(edit self, x: F64, y: F64) -> Bool {
  var pivots_left = 10
  @solve(edit pivots_left) and @value(0).is_near(x, 1e-12) and @value(1).is_near(y, 1e-12)
}

test "the best point follows the limits as they're added" {
  var tableau = start()
  expect tableau.solves_to(4.0, 6.0)
  tableau.add_limit(3.0, 2.0, 18.0)
  expect tableau.solves_to(2.0, 6.0)
  tableau.add_limit(1.0, 4.0, 21.0)
  expect tableau.solves_to(3.0, 4.5)
}

test "a cheap column is used up before a dearer one moves" {
  var tableau = start()
  tableau.add_limit(1.0, 1.0, 2.5)
  expect tableau.solves_to(0.0, 2.5)
}

test "it stops at a limit that can't be met, or when its pivots run out" {
  var tableau = start(), pivots_left = 0
  tableau.add_limit(1.0, 1.0, -1.0)
  expect not tableau.solve(edit pivots_left)

  pivots_left = 10
  expect not tableau.solve(edit pivots_left) and pivots_left > 0
}

test "rows that were set aside are kept and up to date, even if it stops early" {
  var tableau = start(), pivots_left = each(0, 1, 100)
  limits = List.filled_by(3 * batch_size, at => (1.0 + F64(at) / 8.0, 13.0 - F64(at) / 8.0))
  for (x, y) in limits { tableau.add_limit(x, y, (x * x + y * y).sqrt()) }
  can_finish = pivots_left == 100
  expect tableau.solve(edit pivots_left) == can_finish
  for at, (x, y) in limits {
    expect tableau.value(2 + at).is_near(x * tableau.value(0) + y * tableau.value(1), 1e-11)
  }
}
