// Capping every well with --cap.
import json
import server/scenarios { CommandResult, run_command }
import ../main { column, refused, report_for, strip, with_tool }

test "--cap counts a larger request as the cap" with scenarios {
  with_tool(() => {
    report = report_for("mill_minimum_150.json --cap 300")
    expect column(report, "Requested") == ["300", "300", "300"]
    expect report.lines()[1] == "Cap: 300 m3/day, which takes 300 m3/day off the requests."
  })
}

test "a well that gets all of its capped request isn't cut" with scenarios {
  with_tool(() => {
    report = report_for("mill_minimum_150.json --limit C=300 --limit H=400 --cap 399")
    expect column(report, "Allowance") == ["300", "399", "399"]
    expect column(report, "Constrained by") == ["-", "-", "-"]
  })
}

test "a cap that takes nothing off still has its line" with scenarios {
  with_tool(() => {
    expect report_for("mill_minimum_150.json --cap 2000").lines()[1]
      == "Cap: 2,000 m3/day, which takes 0 m3/day off the requests."
  })
}

test "a cap can be from 0 to 1,000,000,000" with scenarios {
  with_tool(() => {
    var unprotected = copy strip
    for minimum in [50, 100, 200] {
      unprotected =
        unprotected.replace("\"minimum_m3_per_day\": {minimum}", `"minimum_m3_per_day": 0`)
    }

    expect run_command("- --cap 0", input: unprotected).stdout.lines()[..2] == [
      "Supply: 0 of the 0 m3/day requested. No plan supplies more.",
      "Cap: 0 m3/day, which takes 1,200 m3/day off the requests.",
    ]
    expect run_command("strip.json --cap 1000000000").stdout.lines()[1]
      == "Cap: 1,000,000,000 m3/day, which takes 0 m3/day off the requests."
  })
}

test "--cap works with --limit" with scenarios {
  with_tool(() => {
    report = report_for("mill_minimum_150.json --cap 250 --limit H=140")
    expect column(report, "Allowance") == ["250", "175", "200"]
    expect column(report, "Constrained by") == ["-", "Coast, Hills", "Coast, Hills"]
    expect report_for("mill_minimum_150.json --limit H=140 --cap 250") == report
  })
}

test "shares are of the capped requests" with scenarios {
  with_tool(() => {
    report = report_for("mill_minimum_150.json --share max --cap 300")
    expect column(report, "Share (%)") == ["66.6", "66.6"]
    expect column(report, "Guaranteed") == ["200", "200", "200"]
    expect report_for("mill_minimum_150.json --cap 300 --share max") == report
  })
}

test "--json has the cap's figures only with --cap" with scenarios {
  with_tool(() => {
    report = json.parse(run_command("mill_minimum_150.json --json --cap 250 --share 10").stdout)
    expect report.at("cap_m3_per_day").int() == 250
    expect report.at("removed_by_cap_m3_per_day").int() == 450
    expect report.at("wells").item(2).at("requested_m3_per_day").int() == 250
    expect report.at("districts").item(0).at("requested_m3_per_day").int() == 500

    expect run_command("mill_minimum_150.json --cap 500 --json").stdout
      .contains(`"cap_m3_per_day":500,"removed_by_cap_m3_per_day":0,`)
    expect not run_command("mill_minimum_150.json --json").stdout.contains("cap")
  })
}

test "with a cap, refusals keep their form" with scenarios {
  refusal = """
    No plan: the guaranteed shares break these sinking limits, in mm
    District    Limit    Worst  Where
    Coast     100.000  120.000  row 1, column 3
    Hills     160.000  168.000  row 1, column 5
    Every well could have 66.6% of its request.

    """
  with_tool(() => {
    expect run_command("mill_minimum_150.json --cap 300 --share 80" + each("", " --json"))
      == CommandResult { exit_code: 1, stderr: refusal }
    expect run_command("mill_minimum_150.json --cap 300 --limit C=60")
      == run_command("mill_minimum_150.json --limit C=60")
  })
}

test "a cap below a protected minimum is bad input, and one that equals it isn't" with scenarios {
  with_tool(() => {
    cap = each(0, 149, 199)
    others = each("", " --json", " --share max", " --limit C=60")
    expect run_command("{each("strip.json", "mill_minimum_150.json")} --cap {cap}{others}")
      == refused("--cap {cap}: can't be less than well Farm's protected minimum of 200 m3/day")
    expect run_command("mill_minimum_150.json --cap 200").stdout
      .starts_with("Supply: 600 of the 600 ")
  })
}

test "a bad --cap is explained" with scenarios {
  with_tool(() => {
    for (settings, reason) in [
      ("250.5", "has to be an integer"),
      ("300.0", "has to be an integer"),
      ("2,000", "has to be an integer"),
      ("-1", "must be 0 to 1000000000"),
      ("1000000001", "must be 0 to 1000000000"),
      ("99999999999999999999", "is out of range"),
      ("", "needs a value after it: AMOUNT"),
      ("300 --cap 400", "was given twice"),
      ("300 --json --cap=300", "was given twice"),
    ] {
      expect run_command("mill_minimum_150.json --cap {settings}")
        == refused("--cap {reason} (see --help)")
    }
  })
}
