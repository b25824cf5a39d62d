// These tests run the real main on a simulated machine.
import tasks
import server/scenarios { CommandResult, run_command, start_command }

// Its two aquifers are alike, so it can be worked by hand. A cubic meter a day from a well sinks a
// cell by 0.1 mm for each step from the coast to the well or to the cell, whichever is nearer.
const strip: Str = embed "../examples/strip.json"

fn with_tool(scene: fn()) {
  scenarios.run(main, autostart: false, files: [("strip.json", strip)], scene)
}

const strip_report = """
  Supply: 650 of the 1,200 m3/day requested. No plan supplies more.

  Allowances, in m3/day
  Well  Minimum  Requested  Allowance  Level (m)  Constrained by
  Port       50        300        300      -3.68  -
  Mill      100        400        150      -5.20  Coast
  Farm      200        500        200      -7.64  Coast

  Eventual sinking, in mm
  District    Limit    Worst  Where
  Coast     100.000  100.000  row 1, column 3
  Hills     160.000  140.000  row 1, column 5

  Settlement map
     1       5
  1  ~ 3 5 6 7
  Each digit's band starts at (mm)  0: 0  1: 20  2: 40  3: 60  4: 80  5: 100  6: 120  7: 140  8: 160  9: 180
  ~ is sea, and . is outside the model.

  """

test "a plan is printed, from a file or from standard input" with scenarios {
  with_tool(() => {
    expect run_command("strip.json") == CommandResult { stdout: strip_report }
    expect run_command("-", input: strip) == CommandResult { stdout: strip_report }
  })
}

fn with_coast_limit(limit: Str) -> Text {
  strip.replace(`"limit_mm": 100`, "\"limit_mm\": {limit}")
}

test "minimums that break a limit by a micrometer get no plan" with scenarios {
  refusal = """
    No plan: the protected minimums alone break these sinking limits, in mm
    District   Limit   Worst  Where
    Coast     64.999  65.000  row 1, column 3

    """
  with_tool(() => {
    expect run_command("-", input: with_coast_limit("64.999"))
      == CommandResult { exit_code: 1, stderr: refusal }
    expect run_command("-", input: with_coast_limit("65")).stdout.starts_with("Supply: 350 of")
  })
}

test "higher coastal water raises the levels, and changes no allowance" with scenarios {
  with_tool(() => {
    raised = strip.replace(`"coast_level_m": 0`, `"coast_level_m": 1`)
    expect run_command("-", input: raised).stdout
      == strip_report.replace("-3.68", "-2.68").replace("-5.20", "-4.20").replace("-7.64", "-6.64")
  })
}

fn refused(message: Str) -> CommandResult {
  CommandResult { exit_code: 2, stderr: "pumping-limits: {message}\n" }
}

test "bad input is explained" with scenarios {
  with_tool(() => {
    expect run_command("x") == refused(`"x": no such file or folder`)
    expect run_command("-", input: strip.replace(`"column": 5`, `"column": 6`))
      == refused(`wells[2].column: must be a whole number from 1 to 5`)
    expect run_command("-", input: strip.replace("~ C C H H", ". C C H H"))
      == refused("aquifer lower at row 1, column 5 has no path to the sea or the water table")
    expect run_command("-", input: strip.replace(`m2_per_day": 100`, `m2_per_day": 1e-9`))
      == refused("1 m3/day from well Port would sink the ground over a kilometer: check the units")
    expect run_command("-", input: strip.replace("cell_size_m", "cell_size"))
      == refused("cell_size: isn't allowed here. Did you mean cell_size_m?")
    expect run_command("-", input: strip.replace("160}", "160},")).stderr.contains(": line 7: ")
    expect run_command("").exit_code == 2
  })
}

test "--limit acts as if the scenario had that limit" with scenarios {
  with_tool(() => {
    limit = each("64.999", "80", "1000000")
    expect run_command("strip.json --limit C={limit}")
      == run_command("-", input: with_coast_limit(limit))
    expect run_command("strip.json --limit C=1000 --limit H=1000").stdout
      .starts_with("Supply: 1,200 of")
  })
}

test "a bad --limit is explained" with scenarios {
  with_tool(() => {
    expect run_command("strip.json --limit C") == refused("--limit C: expected CODE=MM")
    expect run_command("strip.json --limit X=1")
      == refused("--limit X=1: no district has that code")
    expect run_command("strip.json --limit C=1 --limit C=2")
      == refused("--limit C=2: that district is given twice")
    for limit in ["", "-1", "0.0001", "1000001"] {
      expect run_command("strip.json --limit C={limit}")
        == refused("--limit C={limit}: expected 0 to 1000000 mm, with at most 3 decimal places")
    }
  })
}

test "--json has the plan, and every cell's settlement and levels" with scenarios {
  with_tool(() => {
    report = json.parse(run_command("strip.json --json").stdout)
    expect report.at("supply_m3_per_day").int() == 650
    expect report.at("supply_bound_m3_per_day").int() == 650
    expect report.at("wells").item(1).at("allowance_m3_per_day").int() == 150
    expect report.at("wells").item(1).at("constrained_by").json() == `["Coast"]`
    expect report.at("districts").item(1).at("worst_at").json() == `{"row":1,"column":5}`
    expect report.at("settlement_mm").json() == "[[null,65,100,120,140]]"
    expect report.at("aquifers")
      .item(1)
      .at("water_level_m")
      .item(0)
      .item(4)
      .float()
      .is_near(-7.64, 0.005)

    refusal = run_command("strip.json --json --limit C=1")
    expect refusal.exit_code == 1 and refusal.stdout == "" and refusal.stderr.contains("Coast")
  })
}

test "damaged input doesn't crash or hang the program" (position: u16, new_byte: u8?) {
  var source = copy strip.bytes
  index = Int(position) % source.size
  if new_byte is some(byte) { source[index] = byte } else { source.truncate(index) }
  _ = tasks.isolated(limits: tasks.Limits { cpu: :total(10s), memory: 1 << 28 }, () => {
    scenario = input.read_scenario(source) catch _ { return }
    _ = printing.report_text(scenario.basin.area, study.run(scenario)) catch _ {}
  })
}

test "a reader that goes away ends the tool with 141" with scenarios {
  with_tool(() => {
    process = start_command("strip.json")
    process.close_output()
    expect process.wait_for_exit(1m) == 141
  })
}
