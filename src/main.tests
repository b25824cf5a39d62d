// These tests run the real main on a simulated machine. So do those in command/, which have a file
// for each topic, and use the helpers here.
import tasks
import server/scenarios { CommandResult, run_command, start_command }

// Its two aquifers are alike, so it can be worked by hand. A cubic meter a day from a well sinks a
// cell by 0.1 mm for each step from the coast to the well or to the cell, whichever is nearer.
pub const strip: Str = embed "../examples/strip.json"

// The strip, with Mill's minimum raised from 100, so that it's more than some shares of its
// request.
pub const mill_minimum_150: Text =
  strip.replace(`"minimum_m3_per_day": 100`, `"minimum_m3_per_day": 150`)

const other_scenarios = embed "../test/scenarios/"

pub fn with_tool(scene: fn()) {
  var files: List<(Str, [u8])> = [
    ("strip.json", strip),
    ("mill_minimum_150.json", mill_minimum_150),
  ]
  files.extend(other_scenarios)
  scenarios.run(main, autostart: false, files: files, scene)
}

// Runs a command that has to give a plan, and returns what it prints.
pub fn report_for(arguments: Str, input: [u8] = []) -> Text {
  outcome = run_command(arguments, input)
  expect outcome.exit_code == 0 and outcome.stderr == ""
  outcome.stdout
}

pub fn refused(message: Str) -> CommandResult {
  CommandResult { exit_code: 2, stderr: "pumping-limits: {message}\n" }
}

// Returns the cells under this heading, in the first table that has it. Two spaces end a cell.
pub fn column(report: Str, heading: Str) -> List<Text> {
  for section in report.split_text("\n\n") {
    rows = section.lines().map(line => cells_of(line))
    at = rows.get(1)?.find_where(cell => cell == heading) else continue
    return rows[2..].map(row => row[at])
  }

  panic("a table has that heading")
}

fn cells_of(line: Str) -> List<Text> {
  line.split_text("  ").map(cell => "{cell.trim()}").filter(cell => not cell.is_empty())
}

test "a plan is printed, from a file or from standard input" with scenarios {
  with_tool(() => {
    report = report_for("strip.json")
    expect column(report, "Allowance") == ["300", "150", "200"]
    expect report_for("-", input: strip) == report
  })
}

test "bad input is explained" with scenarios {
  with_tool(() => {
    expect run_command("x") == refused(`"x": no such file or folder`)
    expect run_command("-", input: strip.replace(`"column": 5`, `"column": 6`))
      == refused(`wells[2].column: must be a whole number from 1 to 5`)
    expect run_command("-", input: strip.replace("~ C C H H", each(". C C H H", "~ C C . H")))
      == refused("aquifer lower at row 1, column 5 has no path to the sea or the water table")
    expect run_command("-", input: strip.replace(`m2_per_day": 100`, `m2_per_day": 1e-9`))
      == refused("1 m3/day from well Port would sink the ground over a kilometer: check the units")
    expect run_command("-", input: strip.replace("cell_size_m", "cell_size"))
      == refused("cell_size: isn't allowed here. Did you mean cell_size_m?")
    expect run_command("-", input: strip.replace("160}", "160},")).stderr.contains(": line 7: ")
    expect run_command("").exit_code == 2
  })
}

test "damaged input doesn't crash or hang the program" (position: u16, new_byte: u8?) {
  var source = copy strip.bytes
  index = Int(position) % source.size
  if new_byte is some(byte) { source[index] = byte } else { source.truncate(index) }
  _ = tasks.isolated(limits: tasks.Limits { cpu: :total(10s), memory: 1 << 28 }, () => {
    scenario = input.read_scenario(source) catch _ { return }
    _ = printing.report_text(scenario.basin.area, study.run(scenario)) catch _ {}
  })
}

test "a reader that goes away ends the tool with 141" with scenarios {
  with_tool(() => {
    process = start_command("strip.json")
    process.close_output()
    expect process.wait_for_exit(1m) == 141
  })
}
