// These tests run the real main on a simulated machine.
import tasks
import server/scenarios { CommandResult, run_command, start_command }

// Its two aquifers are alike, so it can be worked by hand. A cubic meter a day from a well sinks a
// cell by 0.1 mm for each step from the coast to the well or to the cell, whichever is nearer.
const strip: Str = embed "../examples/strip.json"

// The strip, with Mill's minimum raised from 100, so that it's more than some shares of its
// request.
const mill_minimum_150: Text =
  strip.replace(`"minimum_m3_per_day": 100`, `"minimum_m3_per_day": 150`)

const other_scenarios = embed "../test/scenarios/"

fn with_tool(scene: fn()) {
  var files: List<(Str, [u8])> = [
    ("strip.json", strip),
    ("mill_minimum_150.json", mill_minimum_150),
  ]
  files.extend(other_scenarios)
  scenarios.run(main, autostart: false, files: files, scene)
}

// Runs a command that has to give a plan, and returns what it prints.
fn report_for(arguments: Str, input: [u8] = []) -> Text {
  outcome = run_command(arguments, input)
  expect outcome.exit_code == 0 and outcome.stderr == ""
  outcome.stdout
}

// Returns the cells under this heading, in the first table that has it. Two spaces end a cell.
fn column(report: Str, heading: Str) -> List<Text> {
  for section in report.split_text("\n\n") {
    rows = section.lines().map(line => cells_of(line))
    at = rows.get(1)?.find_where(cell => cell == heading) else continue
    return rows[2..].map(row => row[at])
  }

  panic("a table has that heading")
}

fn cells_of(line: Str) -> List<Text> {
  line.split_text("  ").map(cell => "{cell.trim()}").filter(cell => not cell.is_empty())
}

// Each file has a command's arguments on its first line, and then all that the command prints. The
// other tests can therefore look at just the lines that they're about.
const whole_reports = embed "../test/reports/"

test "each report in test/reports is printed byte for byte" with scenarios {
  (_, contents) = whole_reports[each(0..whole_reports.size)]
  (arguments, some(report)) = contents.utf8_lossy().cut('\n') else panic("a report follows")
  with_tool(() => {
    expect run_command(arguments) == CommandResult { stdout: report }
  })
}

test "a plan is printed, from a file or from standard input" with scenarios {
  with_tool(() => {
    report = report_for("strip.json")
    expect column(report, "Allowance") == ["300", "150", "200"]
    expect report_for("-", input: strip) == report
  })
}

fn with_coast_limit(limit: Str) -> Text {
  strip.replace(`"limit_mm": 100`, "\"limit_mm\": {limit}")
}

test "minimums that break a limit by a micrometer get no plan" with scenarios {
  refusal = """
    No plan: the protected minimums alone break these sinking limits, in mm
    District   Limit   Worst  Where
    Coast     64.999  65.000  row 1, column 3

    """
  with_tool(() => {
    expect run_command("-", input: with_coast_limit("64.999"))
      == CommandResult { exit_code: 1, stderr: refusal }
    expect run_command("-", input: with_coast_limit("65")).stdout.starts_with("Supply: 350 of")
  })
}

test "higher coastal water raises the levels, and changes no allowance" with scenarios {
  with_tool(() => {
    raised = strip.replace(`"coast_level_m": 0`, `"coast_level_m": 1`)
    report = report_for("strip.json")
    expect report_for("-", input: raised)
      == report.replace("-3.68", "-2.68").replace("-5.20", "-4.20").replace("-7.64", "-6.64")
  })
}

fn refused(message: Str) -> CommandResult {
  CommandResult { exit_code: 2, stderr: "pumping-limits: {message}\n" }
}

test "bad input is explained" with scenarios {
  with_tool(() => {
    expect run_command("x") == refused(`"x": no such file or folder`)
    expect run_command("-", input: strip.replace(`"column": 5`, `"column": 6`))
      == refused(`wells[2].column: must be a whole number from 1 to 5`)
    expect run_command("-", input: strip.replace("~ C C H H", ". C C H H"))
      == refused("aquifer lower at row 1, column 5 has no path to the sea or the water table")
    expect run_command("-", input: strip.replace(`m2_per_day": 100`, `m2_per_day": 1e-9`))
      == refused("1 m3/day from well Port would sink the ground over a kilometer: check the units")
    expect run_command("-", input: strip.replace("cell_size_m", "cell_size"))
      == refused("cell_size: isn't allowed here. Did you mean cell_size_m?")
    expect run_command("-", input: strip.replace("160}", "160},")).stderr.contains(": line 7: ")
    expect run_command("").exit_code == 2
  })
}

test "--limit acts as if the scenario had that limit" with scenarios {
  with_tool(() => {
    limit = each("64.999", "80", "1000000")
    expect run_command("strip.json --limit C={limit}")
      == run_command("-", input: with_coast_limit(limit))
    expect run_command("strip.json --limit C=1000 --limit H=1000").stdout
      .starts_with("Supply: 1,200 of")
  })
}

test "a bad --limit is explained" with scenarios {
  with_tool(() => {
    expect run_command("strip.json --limit C") == refused("--limit C: expected CODE=MM")
    expect run_command("strip.json --limit X=1")
      == refused("--limit X=1: no district has that code")
    expect run_command("strip.json --limit C=1 --limit C=2")
      == refused("--limit C=2: that district is given twice")
    for limit in ["", "-1", "0.0001", "1000001"] {
      expect run_command("strip.json --limit C={limit}")
        == refused("--limit C={limit}: expected 0 to 1000000 mm, with at most 3 decimal places")
    }
  })
}

test "--json has the plan, and every cell's settlement and levels" with scenarios {
  with_tool(() => {
    report = json.parse(run_command("strip.json --json").stdout)
    expect report.at("supply_m3_per_day").int() == 650
    expect report.at("supply_bound_m3_per_day").int() == 650
    expect report.at("wells").item(1).at("allowance_m3_per_day").int() == 150
    expect report.at("wells").item(1).at("constrained_by").json() == `["Coast"]`
    expect report.at("districts").item(1).at("worst_at").json() == `{"row":1,"column":5}`
    expect report.at("settlement_mm").json() == "[[null,65,100,120,140]]"
    expect report.at("aquifers")
      .item(1)
      .at("water_level_m")
      .item(0)
      .item(4)
      .float()
      .is_near(-7.64, 0.005)

    refusal = run_command("strip.json --json --limit C=1")
    expect refusal.exit_code == 1 and refusal.stdout == "" and refusal.stderr.contains("Coast")
  })
}

test "--share guarantees every well a percent of its request" with scenarios {
  with_tool(() => {
    report = report_for("mill_minimum_150.json --share 45")
    expect column(report, "Guaranteed") == ["135", "180", "225"]
    expect column(report, "Allowance") == ["190", "180", "225"]
  })
}

test "--share max finds the largest share that has a plan" with scenarios {
  with_tool(() => {
    report = report_for("mill_minimum_150.json --share max")
    expect column(report, "Share (%)") == ["47.5", "47.5"]
    expect report_for("mill_minimum_150.json --share 47.5") == report
  })
}

test "--share max leaves a district's own share as it's given" with scenarios {
  with_tool(() => {
    report = report_for("mill_minimum_150.json --share max --share H=60")
    expect column(report, "Share (%)") == ["33.3", "60.0"]
    expect report_for("mill_minimum_150.json --share H=60 --share max") == report
  })
}

test "--share max is 100 if the limits allow every request" with scenarios {
  with_tool(() => {
    report = report_for("mill_minimum_150.json --share max --limit C=210 --limit H=310")
    expect column(report, "Share (%)") == ["100.0", "100.0"]
  })
}

test "a district's own share may be lower, and one with no wells is listed" with scenarios {
  with_tool(() => {
    report = report_for("park_without_wells.json --share C=12.5 --share 55")
    expect column(report, "District") == ["Hills", "Park", "Coast"]
    expect column(report, "Share (%)") == ["55.0", "55.0", "12.5"]
    expect column(report, "Supply") == ["55", "0", "385"]
  })
}

test "the general share is 0 unless it's given" with scenarios {
  with_tool(() => {
    expect run_command("mill_minimum_150.json --share H=60").stdout
      .contains("\nCoast           0.0  ")
    expect run_command("mill_minimum_150.json --share H=60")
      == run_command("mill_minimum_150.json --share H=60 --share 0")
  })
}

test "shares that break a limit get no plan, but the share that every well could have"
    with scenarios {
  general = """
    No plan: the guaranteed shares break these sinking limits, in mm
    District    Limit    Worst  Where
    Coast     100.000  100.100  row 1, column 3
    Every well could have 47.5% of its request.

    """
  own = """
    No plan: the guaranteed shares break these sinking limits, in mm
    District    Limit    Worst  Where
    Coast     100.000  135.000  row 1, column 3
    Hills     160.000  235.000  row 1, column 5
    Every well could have 47.5% of its request.

    """
  with_tool(() => {
    expect run_command("mill_minimum_150.json --share 47.6" + each("", " --json"))
      == CommandResult { exit_code: 1, stderr: general }
    expect run_command("mill_minimum_150.json --share H=100 --share max")
      == CommandResult { exit_code: 1, stderr: own }
  })
}

test "minimums that break a limit are refused as they are without shares" with scenarios {
  with_tool(() => {
    refusal = run_command("mill_minimum_150.json --limit C=60")
    expect refusal.exit_code == 1 and refusal.stderr.contains("minimums")
    expect run_command("mill_minimum_150.json --share {each("90", "max", "H=0")} --limit C=60")
      == refusal
  })
}

test "a bad --share is explained" with scenarios {
  with_tool(() => {
    for (settings, message) in [
      ("H=max", "H=max: only the general share can be max"),
      ("X=1", "X=1: no district has that code"),
      ("=1", "=1: no district has that code"),
      ("H=1 --share H=1", "H=1: that district is given twice"),
      ("0 --share 0", "0: the general share is given twice"),
      ("5 --share H=1 --share max", "max: the general share is given twice"),
      ("max --share 5", "5: the general share is given twice"),
    ] {
      expect run_command("strip.json --share {settings}") == refused("--share {message}")
    }

    reason = "expected a percent from 0 to 100, with at most 1 decimal place"
    for percent in ["", "-1", "100.1", "0.05", "45%", "MAX", "H"] {
      for setting in ["{percent}", "H={percent}"] {
        expect run_command("strip.json --share={setting}") == refused("--share {setting}: {reason}")
      }
    }
  })
}

test "--share takes any code that a district can have" with scenarios {
  with_tool(() => {
    code = each("max", "a=b", "50")
    source = mill_minimum_150.replace("H H", "{code} {code}").replace(`"H"`, "\"{code}\"")
    expect run_command("- --share {code}=60 --share max", input: source)
      == run_command("mill_minimum_150.json --share H=60 --share max")
  })
}

test "--json has the shares' figures only with --share" with scenarios {
  with_tool(() => {
    report = json.parse(run_command("mill_minimum_150.json --json --share max --share H=60").stdout)
    expect report.at("supply_m3_per_day").int() == 550
    expect report.at("general_share_percent").json() == "33.3"
    expect report.at("supply_without_shares_m3_per_day").int() == 650
    expect report.at("wells").item(0).at("minimum_m3_per_day").int() == 50
    expect report.at("wells").item(0).at("guaranteed_m3_per_day").int() == 100

    hills = report.at("districts").item(1)
    expect hills.at("share_percent").json() == "60.0"
    expect hills.at("requested_m3_per_day").int() == 500
    expect hills.at("supply_m3_per_day").int() == 300
    expect hills.at("supply_without_shares_m3_per_day").int() == 200

    plain = run_command("mill_minimum_150.json --json").stdout
    expect not plain.contains("share") and not plain.contains("guaranteed")
    expect json.parse(plain).at("districts").item(1).json()
      == `{"name":"Hills","limit_mm":160.000,"worst_sinking_mm":140,"worst_at":{"row":1,"column":5}}`
  })
}

test "--cap counts a larger request as the cap" with scenarios {
  with_tool(() => {
    report = report_for("mill_minimum_150.json --cap 300")
    expect column(report, "Requested") == ["300", "300", "300"]
    expect report.lines()[1] == "Cap: 300 m3/day, which takes 300 m3/day off the requests."
  })
}

test "--cap works with --limit" with scenarios {
  with_tool(() => {
    report = report_for("mill_minimum_150.json --cap 250 --limit H=140")
    expect column(report, "Allowance") == ["250", "175", "200"]
    expect column(report, "Constrained by") == ["-", "Coast, Hills", "Coast, Hills"]
    expect report_for("mill_minimum_150.json --limit H=140 --cap 250") == report
  })
}

test "a well that gets all of its capped request isn't cut" with scenarios {
  with_tool(() => {
    report = report_for("mill_minimum_150.json --limit C=300 --limit H=400 --cap 399")
    expect column(report, "Allowance") == ["300", "399", "399"]
    expect column(report, "Constrained by") == ["-", "-", "-"]
  })
}

test "a cap that takes nothing off still has its line" with scenarios {
  with_tool(() => {
    expect report_for("mill_minimum_150.json --cap 2000").lines()[1]
      == "Cap: 2,000 m3/day, which takes 0 m3/day off the requests."
  })
}

test "shares are of the capped requests" with scenarios {
  with_tool(() => {
    report = report_for("mill_minimum_150.json --share max --cap 300")
    expect column(report, "Share (%)") == ["66.6", "66.6"]
    expect column(report, "Guaranteed") == ["200", "200", "200"]
    expect report_for("mill_minimum_150.json --cap 300 --share max") == report
  })
}

test "with a cap, refusals keep their form" with scenarios {
  refusal = """
    No plan: the guaranteed shares break these sinking limits, in mm
    District    Limit    Worst  Where
    Coast     100.000  120.000  row 1, column 3
    Hills     160.000  168.000  row 1, column 5
    Every well could have 66.6% of its request.

    """
  with_tool(() => {
    expect run_command("mill_minimum_150.json --cap 300 --share 80" + each("", " --json"))
      == CommandResult { exit_code: 1, stderr: refusal }
    expect run_command("mill_minimum_150.json --cap 300 --limit C=60")
      == run_command("mill_minimum_150.json --limit C=60")
  })
}

test "a cap below a protected minimum is bad input, and one that equals it isn't" with scenarios {
  with_tool(() => {
    cap = each(0, 149, 199)
    others = each("", " --json", " --share max", " --limit C=60")
    expect run_command("mill_minimum_150.json --cap {cap}{others}")
      == refused("--cap {cap}: can't be less than well Farm's protected minimum of 200 m3/day")
    expect run_command("mill_minimum_150.json --cap 200").stdout
      .starts_with("Supply: 600 of the 600 ")
  })
}

test "a cap can be from 0 to 1,000,000,000" with scenarios {
  with_tool(() => {
    var unprotected = copy strip
    for minimum in [50, 100, 200] {
      unprotected =
        unprotected.replace("\"minimum_m3_per_day\": {minimum}", `"minimum_m3_per_day": 0`)
    }

    expect run_command("- --cap 0", input: unprotected).stdout.lines()[..2] == [
      "Supply: 0 of the 0 m3/day requested. No plan supplies more.",
      "Cap: 0 m3/day, which takes 1,200 m3/day off the requests.",
    ]
    expect run_command("strip.json --cap 1000000000").stdout.lines()[1]
      == "Cap: 1,000,000,000 m3/day, which takes 0 m3/day off the requests."
  })
}

test "a bad --cap is explained" with scenarios {
  with_tool(() => {
    for (settings, reason) in [
      ("250.5", "has to be an integer"),
      ("300.0", "has to be an integer"),
      ("2,000", "has to be an integer"),
      ("-1", "must be 0 to 1000000000"),
      ("1000000001", "must be 0 to 1000000000"),
      ("99999999999999999999", "is out of range"),
      ("", "needs a value after it: AMOUNT"),
      ("300 --cap 400", "was given twice"),
      ("300 --json --cap=300", "was given twice"),
    ] {
      expect run_command("mill_minimum_150.json --cap {settings}")
        == refused("--cap {reason} (see --help)")
    }
  })
}

test "--json can be repeated, though --cap can't" with scenarios {
  with_tool(() => {
    expect run_command("strip.json --json --json") == run_command("strip.json --json")
  })
}

test "--json has the cap's figures only with --cap" with scenarios {
  with_tool(() => {
    report = json.parse(run_command("mill_minimum_150.json --json --cap 250 --share 10").stdout)
    expect report.at("cap_m3_per_day").int() == 250
    expect report.at("removed_by_cap_m3_per_day").int() == 450
    expect report.at("wells").item(2).at("requested_m3_per_day").int() == 250
    expect report.at("districts").item(0).at("requested_m3_per_day").int() == 500

    expect run_command("mill_minimum_150.json --cap 500 --json").stdout
      .contains(`"cap_m3_per_day":500,"removed_by_cap_m3_per_day":0,`)
    expect not run_command("mill_minimum_150.json --json").stdout.contains("cap")
  })
}

// The districts' names are given as JSON.
fn renamed(coast: Str, hills: Str) -> Text {
  mill_minimum_150.replace(`"Coast"`, coast).replace(`"Hills"`, hills)
}

test "a name that could mislead is quoted under Constrained by, and nowhere else" with scenarios {
  with_tool(() => {
    dash = run_command("-", input: renamed(`"-"`, `"Hills"`)).stdout
    expect dash.lines()[4..11] == [
      `Port       50        300        300      -3.68  -`,
      `Mill      150        400        150      -5.20  "-"`,
      `Farm      200        500        200      -7.64  "-"`,
      "",
      `Eventual sinking, in mm`,
      `District    Limit    Worst  Where`,
      `-         100.000  100.000  row 1, column 3`,
    ]

    comma = run_command("- --limit H=140", input: renamed(`"Pluit, North"`, `"Hills"`)).stdout
    expect comma.contains("-5.20  \"Pluit, North\", Hills\n")
    expect comma.contains("\nPluit, North  100.000  100.000  row 1, column 3\n")

    kota = renamed(`"Old \"Kota\""`, `"South-East"`)
    quotes = run_command("- --limit H=140", input: kota).stdout
    expect quotes.lines()[5].ends_with(`-5.20  "Old ""Kota""", South-East`)
    expect quotes.lines()[10] == `Old "Kota"  100.000  100.000  row 1, column 3`
    expect run_command("- --limit H=140 --json", input: kota).stdout
      .contains(`"constrained_by":["Old \"Kota\"","South-East"]`)
  })
}

// The drawdown is 35 / (0.001 * 10 * 10) = 350 m for a cubic meter a day, which sinks the ground by
// 0.001 * 35 * 350 / 2 = 6.125 m.
const one_cell = `
  {"cell_size_m": 10, "map": ["A"], "water_table_m": 0,
   "districts": [{"code": "A", "name": "A", "limit_mm": 6125}],
   "aquifers": [{"name": "a", "transmissivity_m2_per_day": 100, "coast_level_m": 0, "clay_above":
     {"thickness_m": 35, "conductivity_m_per_day": 0.001, "specific_storage_per_m": 0.001}}],
   "wells": [{"name": "w1", "row": 1, "column": 1, "aquifer": "a",
     "requested_m3_per_day": 1, "minimum_m3_per_day": 1}]}
  `

test "a minimum or an allowance may sink the ground exactly to a large limit" with scenarios {
  with_tool(() => {
    protected = run_command("-", input: one_cell).stdout
    expect protected.starts_with("Supply: 1 of the 1 m3/day requested. No plan supplies more.\n")
    expect protected.contains("\nA         6125.000  6125.000  row 1, column 1\n")

    asking_more = one_cell.replace(`1, "minimum_m3_per_day": 1`, `3, "minimum_m3_per_day": 0`)
    cut = run_command("-", input: asking_more).stdout
    expect cut.starts_with("Supply: 1 of the 3 m3/day requested. No plan supplies more.\n")
    expect cut.contains("\nw1          0          3          1    -350.00  A\n")
    expect cut.contains("\nA         6125.000  6125.000  row 1, column 1\n")

    refusal = run_command("- --limit A=6124.999", input: one_cell)
    expect refusal.exit_code == 1 and refusal.stdout == ""
    expect refusal.stderr.contains("\nA         6124.999  6125.000  row 1, column 1\n")
  })
}

test "guarantees may sink the ground exactly to a large limit" with scenarios {
  two_cells = `
    {"cell_size_m": 25, "map": ["A A"], "water_table_m": 0,
     "districts": [{"code": "A", "name": "A", "limit_mm": 6400}],
     "aquifers": [{"name": "a", "transmissivity_m2_per_day": 100, "coast_level_m": 0, "clay_above":
       {"thickness_m": 40, "conductivity_m_per_day": 0.0002, "specific_storage_per_m": 0.001}}],
     "wells": [
       {"name": "w1", "row": 1, "column": 1, "aquifer": "a",
        "requested_m3_per_day": 4, "minimum_m3_per_day": 0},
       {"name": "w2", "row": 1, "column": 2, "aquifer": "a",
        "requested_m3_per_day": 4, "minimum_m3_per_day": 0}]}
    `
  with_tool(() => {
    report = run_command("- --share {each("max", "25")}", input: two_cells).stdout
    expect report.starts_with("Supply: 2 of the 8 m3/day requested. No plan with these shares")
    expect report.contains("\nA              25.0          8       2               2\n")
    expect report.contains("\nw2          0           1          4          1    -320.00  A\n")
    expect report.contains("\nA         6400.000  6400.000  row 1, column 1\n")
  })
}

test "damaged input doesn't crash or hang the program" (position: u16, new_byte: u8?) {
  var source = copy strip.bytes
  index = Int(position) % source.size
  if new_byte is some(byte) { source[index] = byte } else { source.truncate(index) }
  _ = tasks.isolated(limits: tasks.Limits { cpu: :total(10s), memory: 1 << 28 }, () => {
    scenario = input.read_scenario(source) catch _ { return }
    _ = printing.report_text(scenario.basin.area, study.run(scenario)) catch _ {}
  })
}

test "a reader that goes away ends the tool with 141" with scenarios {
  with_tool(() => {
    process = start_command("strip.json")
    process.close_output()
    expect process.wait_for_exit(1m) == 141
  })
}
