import cli
import io
import system
import ./capping { CapTooLow }
import ./compaction { Implausible }
import ./district_options { BadSetting }
import ./flow { NoSupply }
import ./input { BadScenario }
import ./outcome { NoPlan }
import ./printing
import ./report_json
import ./scenario { Amount }
import ./study

// Finds the well allowances that supply the most water within each district's sinking limit.
data Options {
  scenario: cli.FileOrDash,
  limits: List<Text>,  // use this limit for the district with this code, in place of the scenario's
  // guarantee each well this percent of its request: max for the most that has a plan, or
  // CODE=PERCENT for one district's wells
  shares: List<Text>,
  cap: Amount?,  // count any larger request as this many m3/day
  json: Bool,    // print JSON, with the settlement and water levels of every cell
}

Options is cli.Cli {
  scenario as "SCENARIO",
  limits as "--limit CODE=MM",
  shares as "--share PERCENT",
  cap as "--cap AMOUNT"
}

const program: Literal = "pumping-limits"

table Exit    | code: u8 {
  no_plan     | 1
  bad_input   | 2
  lost_output | 3
}

fn complain(exit: Exit, message: Str) -> u8 {
  io.report(exit.code, "{program}: {system.unquoted_line(message)}")
}

fn answer(options: Options) -> Text {
  source = io.reader_or_stdin(options.scenario.path()).read_all()
  var scenario = input.read_scenario(source) catch e { fail BadScenario.of(e, source) }
  district_options.replace_limits(edit scenario.districts, options.limits)
  sharing = district_options.read_sharing(scenario.districts, options.shares)
  report = match options.cap {
    some(cap) => capping.run(scenario, cap, sharing)
    none => study.run(scenario, sharing)
  }

  if options.json { return report_json.encode(report) + "\n" }
  printing.report_text(scenario.basin.area, report)
}

fn main() -> u8 {
  options = cli.read<Options>(program, reject_repeats: true) catch e { return cli.report(e) }
  text = answer(options) catch e {
    return match e {
      io.Error(error) => complain(:bad_input, "{error}")
      BadScenario(bad) => complain(:bad_input, "{bad.place}: {bad.reason}")
      BadSetting(bad) => complain(:bad_input, "{bad.option} {bad.setting}: {bad.reason}")
      CapTooLow(low) => complain(
        :bad_input,
        "--cap {low.cap}: can't be less than well {low.well}'s protected minimum of {low.minimum} m3/day",
      )
      NoSupply(dry) => complain(
        :bad_input,
        "aquifer {dry.aquifer} at {dry.position} has no path to the sea or the water table",
      )
      Implausible(pumping) => complain(
        :bad_input,
        "1 m3/day from well {pumping.well} would sink the ground over a kilometer: check the units",
      )
      NoPlan(refusal) => {
        io.print_error(printing.refusal_text(refusal))
        Exit.no_plan.code
      }
    }
  }

  io.with_stdout(add => add(text)) catch e {
    return complain(:lost_output, "the output is incomplete: {e}")
  }

  0
}
