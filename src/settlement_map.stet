// Draws the settlement as text, with one digit for each land cell.
import ./outcome { LandMap }
import ./scenario { Area, Millimeters }

// A space between cells makes them about square. A wider map than this does without, to fit a
// screen.
const max_spaced_columns = 50

pub fn draw(area: Area, settlement_mm: LandMap<Millimeters>) -> Text {
  deepest = settlement_mm.flat_map(row => row.filter_map(cell => cell)).max() else 0
  step = step_for(deepest.units)
  cell_width = if area.columns <= max_spaced_columns { 2 } else { 1 }
  margin = "{area.rows}".size

  var text = "Settlement map\n{" ".repeat(margin)}  {ruler(area.columns, cell_width)}\n"
  for row, cells in settlement_mm {
    var line = "{row + 1}".pad_start(margin) + "  "
    for column, cell in cells {
      symbol = match cell {
        some(sinking) => "{sinking.units / step}"
        none => if area.cells[row * area.columns + column] is :sea { "~" } else { "." }
      }

      line.add(symbol.pad_end(cell_width))
    }

    text.add("{line.trim_end()}\n")
  }

  text + legend(step)
}

// The smallest round number, such as 3 or 200, that lets one digit count the steps in `largest`.
fn step_for(largest: Int) -> Int {
  var power = 1
  loop {
    for factor in 1..=9 {
      if largest < 10 * factor * power { return factor * power }
    }

    power *= 10
  }
}

// Each column's number starts above that column.
fn ruler(columns: Size, cell_width: Size) -> Text {
  var line = "1"
  for column in 5..=columns by 5 { line = line.pad_end((column - 1) * cell_width) + "{column}" }
  line
}

fn legend(step: Int) -> Text {
  bands = List.filled_by(10, digit => {
    "{digit}: {Millimeters.units(digit * step).text().without_trailing_zeros()}"
  })

  "Each digit's band starts at (mm)  {bands.join("  ")}\n~ is sea, and . is outside the model.\n"
}
