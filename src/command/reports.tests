// What the command prints, as text and as JSON.
import json
import server/scenarios { CommandResult, run_command }
import ../main { mill_minimum_150, report_for, strip, with_tool }

// Each file has a command's arguments on its first line, and then all that the command prints. The
// other tests can therefore look at just the lines that they're about.
const whole_reports = embed "../../test/reports/"

test "each report in test/reports is printed byte for byte" with scenarios {
  (_, contents) = whole_reports[each(0..whole_reports.size)]
  (arguments, some(report)) = contents.utf8_lossy().cut('\n') else panic("a report follows")
  with_tool(() => {
    expect run_command(arguments) == CommandResult { stdout: report }
  })
}

test "higher coastal water raises the levels, and changes no allowance" with scenarios {
  with_tool(() => {
    raised = strip.replace(`"coast_level_m": 0`, `"coast_level_m": 1`)
    report = report_for("strip.json")
    expect report_for("-", input: raised)
      == report.replace("-3.68", "-2.68").replace("-5.20", "-4.20").replace("-7.64", "-6.64")
  })
}

test "--json has the plan, and every cell's settlement and levels" with scenarios {
  with_tool(() => {
    report = json.parse(run_command("strip.json --json").stdout)
    expect report.at("supply_m3_per_day").int() == 650
    expect report.at("supply_bound_m3_per_day").int() == 650
    expect report.at("wells").item(1).at("allowance_m3_per_day").int() == 150
    expect report.at("wells").item(1).at("constrained_by").json() == `["Coast"]`
    expect report.at("districts").item(1).at("worst_at").json() == `{"row":1,"column":5}`
    expect report.at("settlement_mm").json() == "[[null,65,100,120,140]]"
    expect report.at("aquifers")
      .item(1)
      .at("water_level_m")
      .item(0)
      .item(4)
      .float()
      .is_near(-7.64, 0.005)

    refusal = run_command("strip.json --json --limit C=1")
    expect refusal.exit_code == 1 and refusal.stdout == "" and refusal.stderr.contains("Coast")
  })
}

test "--json can be repeated, though --cap can't" with scenarios {
  with_tool(() => {
    expect run_command("strip.json --json --json") == run_command("strip.json --json")
  })
}

// The districts' names are given as JSON.
fn renamed(coast: Str, hills: Str) -> Text {
  mill_minimum_150.replace(`"Coast"`, coast).replace(`"Hills"`, hills)
}

test "a name that could mislead is quoted under Constrained by, and nowhere else" with scenarios {
  with_tool(() => {
    dash = run_command("-", input: renamed(`"-"`, `"Hills"`)).stdout
    expect dash.lines()[4..11] == [
      `Port       50        300        300      -3.68  -`,
      `Mill      150        400        150      -5.20  "-"`,
      `Farm      200        500        200      -7.64  "-"`,
      "",
      `Eventual sinking, in mm`,
      `District    Limit    Worst  Where`,
      `-         100.000  100.000  row 1, column 3`,
    ]

    comma = run_command("- --limit H=140", input: renamed(`"Pluit, North"`, `"Hills"`)).stdout
    expect comma.contains("-5.20  \"Pluit, North\", Hills\n")
    expect comma.contains("\nPluit, North  100.000  100.000  row 1, column 3\n")

    kota = renamed(`"Old \"Kota\""`, `"South-East"`)
    quotes = run_command("- --limit H=140", input: kota).stdout
    expect quotes.lines()[5].ends_with(`-5.20  "Old ""Kota""", South-East`)
    expect quotes.lines()[10] == `Old "Kota"  100.000  100.000  row 1, column 3`
    expect run_command("- --limit H=140 --json", input: kota).stdout
      .contains(`"constrained_by":["Old \"Kota\"","South-East"]`)
  })
}
