// Sinking at or past a limit, and --limit.
import server/scenarios { CommandResult, run_command }
import ../main { refused, strip, with_tool }

fn with_coast_limit(limit: Str) -> Text {
  strip.replace(`"limit_mm": 100`, "\"limit_mm\": {limit}")
}

test "minimums that break a limit by a micrometer get no plan" with scenarios {
  refusal = """
    No plan: the protected minimums alone break these sinking limits, in mm
    District   Limit   Worst  Where
    Coast     64.999  65.000  row 1, column 3

    """
  with_tool(() => {
    expect run_command("-", input: with_coast_limit("64.999"))
      == CommandResult { exit_code: 1, stderr: refusal }
    expect run_command("-", input: with_coast_limit("65")).stdout.starts_with("Supply: 350 of")
  })
}

// The drawdown is 35 / (0.001 * 10 * 10) = 350 m for a cubic meter a day, which sinks the ground by
// 0.001 * 35 * 350 / 2 = 6.125 m.
const one_cell = `
  {"cell_size_m": 10, "map": ["A"], "water_table_m": 0,
   "districts": [{"code": "A", "name": "A", "limit_mm": 6125}],
   "aquifers": [{"name": "a", "transmissivity_m2_per_day": 100, "coast_level_m": 0, "clay_above":
     {"thickness_m": 35, "conductivity_m_per_day": 0.001, "specific_storage_per_m": 0.001}}],
   "wells": [{"name": "w1", "row": 1, "column": 1, "aquifer": "a",
     "requested_m3_per_day": 1, "minimum_m3_per_day": 1}]}
  `

test "a minimum or an allowance may sink the ground exactly to a large limit" with scenarios {
  with_tool(() => {
    protected = run_command("-", input: one_cell).stdout
    expect protected.starts_with("Supply: 1 of the 1 m3/day requested. No plan supplies more.\n")
    expect protected.contains("\nA         6125.000  6125.000  row 1, column 1\n")

    asking_more = one_cell.replace(`1, "minimum_m3_per_day": 1`, `3, "minimum_m3_per_day": 0`)
    cut = run_command("-", input: asking_more).stdout
    expect cut.starts_with("Supply: 1 of the 3 m3/day requested. No plan supplies more.\n")
    expect cut.contains("\nw1          0          3          1    -350.00  A\n")
    expect cut.contains("\nA         6125.000  6125.000  row 1, column 1\n")

    refusal = run_command("- --limit A=6124.999", input: one_cell)
    expect refusal.exit_code == 1 and refusal.stdout == ""
    expect refusal.stderr.contains("\nA         6124.999  6125.000  row 1, column 1\n")
  })
}

test "guarantees may sink the ground exactly to a large limit" with scenarios {
  two_cells = `
    {"cell_size_m": 25, "map": ["A A"], "water_table_m": 0,
     "districts": [{"code": "A", "name": "A", "limit_mm": 6400}],
     "aquifers": [{"name": "a", "transmissivity_m2_per_day": 100, "coast_level_m": 0, "clay_above":
       {"thickness_m": 40, "conductivity_m_per_day": 0.0002, "specific_storage_per_m": 0.001}}],
     "wells": [
       {"name": "w1", "row": 1, "column": 1, "aquifer": "a",
        "requested_m3_per_day": 4, "minimum_m3_per_day": 0},
       {"name": "w2", "row": 1, "column": 2, "aquifer": "a",
        "requested_m3_per_day": 4, "minimum_m3_per_day": 0}]}
    `
  with_tool(() => {
    report = run_command("- --share {each("max", "25")}", input: two_cells).stdout
    expect report.starts_with("Supply: 2 of the 8 m3/day requested. No plan with these shares")
    expect report.contains("\nA              25.0          8       2               2\n")
    expect report.contains("\nw2          0           1          4          1    -320.00  A\n")
    expect report.contains("\nA         6400.000  6400.000  row 1, column 1\n")
  })
}

test "--limit acts as if the scenario had that limit" with scenarios {
  with_tool(() => {
    limit = each("64.999", "80", "1000000")
    expect run_command("strip.json --limit C={limit}")
      == run_command("-", input: with_coast_limit(limit))
    expect run_command("strip.json --limit C=1000 --limit H=1000").stdout
      .starts_with("Supply: 1,200 of")
  })
}

test "a bad --limit is explained" with scenarios {
  with_tool(() => {
    expect run_command("strip.json --limit C") == refused("--limit C: expected CODE=MM")
    expect run_command("strip.json --limit X=1")
      == refused("--limit X=1: no district has that code")
    expect run_command("strip.json --limit C=90 --limit C=80")
      == refused("--limit C=80: that district is given twice")
    for limit in ["", "-1", "0.0001", "1000001"] {
      expect run_command("strip.json --limit C={limit}")
        == refused("--limit C={limit}: expected 0 to 1000000 mm, with at most 3 decimal places")
    }
  })
}

test "a refusal can give sinking that's more micrometers than an Int holds" with scenarios {
  well = `
    {"name": "NAME", "row": 1, "column": 1, "aquifer": "a",
     "requested_m3_per_day": 1000000000, "minimum_m3_per_day": 1000000000},
    `
  wells = List.filled_by(20, at => well.replace("NAME", "huge {at}")).join("")
  source = one_cell.replace(`"wells": [`, `"wells": [` + wells).replace(`size_m": 10`, `size_m": 1`)
  with_tool(() => {
    refusal = run_command("-", input: source)
    expect refusal.exit_code == 1 and refusal.stderr.contains("  12250000000601478.000  row 1")
  })
}
