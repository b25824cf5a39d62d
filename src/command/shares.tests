// Sharing the cuts with --share.
import json
import server/scenarios { CommandResult, run_command }
import ../main { column, mill_minimum_150, refused, report_for, with_tool }

test "--share guarantees every well a percent of its request" with scenarios {
  with_tool(() => {
    report = report_for("mill_minimum_150.json --share 45")
    expect column(report, "Guaranteed") == ["135", "180", "225"]
    expect column(report, "Allowance") == ["190", "180", "225"]
  })
}

test "the general share is 0 unless it's given" with scenarios {
  with_tool(() => {
    expect run_command("mill_minimum_150.json --share H=60").stdout
      .contains("\nCoast           0.0  ")
    expect run_command("mill_minimum_150.json --share H=60")
      == run_command("mill_minimum_150.json --share H=60 --share 0")
  })
}

test "a district's own share may be lower, and one with no wells is listed" with scenarios {
  with_tool(() => {
    report = report_for("park_without_wells.json --share C=12.5 --share 55")
    expect column(report, "District") == ["Hills", "Park", "Coast"]
    expect column(report, "Share (%)") == ["55.0", "55.0", "12.5"]
    expect column(report, "Supply") == ["55", "0", "385"]
  })
}

test "--share takes any code that a district can have" with scenarios {
  with_tool(() => {
    code = each("max", "a=b", "50")
    source = mill_minimum_150.replace("H H", "{code} {code}").replace(`"H"`, "\"{code}\"")
    expect run_command("- --share {code}=60 --share max", input: source)
      == run_command("mill_minimum_150.json --share H=60 --share max")
  })
}

test "--share max finds the largest share that has a plan" with scenarios {
  with_tool(() => {
    report = report_for("mill_minimum_150.json --share max")
    expect column(report, "Share (%)") == ["47.5", "47.5"]
    expect report_for("mill_minimum_150.json --share 47.5") == report
  })
}

test "--share max leaves a district's own share as it's given" with scenarios {
  with_tool(() => {
    report = report_for("mill_minimum_150.json --share max --share H=60")
    expect column(report, "Share (%)") == ["33.3", "60.0"]
    expect report_for("mill_minimum_150.json --share H=60 --share max") == report
  })
}

test "--share max is 100 if the limits allow every request" with scenarios {
  with_tool(() => {
    report = report_for("mill_minimum_150.json --share max --limit C=210 --limit H=310")
    expect column(report, "Share (%)") == ["100.0", "100.0"]
  })
}

test "--json has the shares' figures only with --share" with scenarios {
  with_tool(() => {
    report = json.parse(run_command("mill_minimum_150.json --json --share max --share H=60").stdout)
    expect report.at("supply_m3_per_day").int() == 550
    expect report.at("general_share_percent").json() == "33.3"
    expect report.at("supply_without_shares_m3_per_day").int() == 650
    expect report.at("wells").item(0).at("minimum_m3_per_day").int() == 50
    expect report.at("wells").item(0).at("guaranteed_m3_per_day").int() == 100

    hills = report.at("districts").item(1)
    expect hills.at("share_percent").json() == "60.0"
    expect hills.at("requested_m3_per_day").int() == 500
    expect hills.at("supply_m3_per_day").int() == 300
    expect hills.at("supply_without_shares_m3_per_day").int() == 200

    plain = run_command("mill_minimum_150.json --json").stdout
    expect not plain.contains("share") and not plain.contains("guaranteed")
    expect json.parse(plain).at("districts").item(1).json()
      == `{"name":"Hills","limit_mm":160.000,"worst_sinking_mm":140,"worst_at":{"row":1,"column":5}}`
  })
}

test "shares that break a limit get no plan, but the share that every well could have"
    with scenarios {
  general = """
    No plan: the guaranteed shares break these sinking limits, in mm
    District    Limit    Worst  Where
    Coast     100.000  100.100  row 1, column 3
    Every well could have 47.5% of its request.

    """
  own = """
    No plan: the guaranteed shares break these sinking limits, in mm
    District    Limit    Worst  Where
    Coast     100.000  135.000  row 1, column 3
    Hills     160.000  235.000  row 1, column 5
    Every well could have 47.5% of its request.

    """
  with_tool(() => {
    expect run_command("mill_minimum_150.json --share 47.6" + each("", " --json"))
      == CommandResult { exit_code: 1, stderr: general }
    expect run_command("mill_minimum_150.json --share H=100 --share max")
      == CommandResult { exit_code: 1, stderr: own }
  })
}

test "minimums that break a limit are refused as they are without shares" with scenarios {
  with_tool(() => {
    refusal = run_command("mill_minimum_150.json --limit C=60")
    expect refusal.exit_code == 1 and refusal.stderr.contains("minimums")
    expect run_command("mill_minimum_150.json --share {each("90", "max", "H=0")} --limit C=60")
      == refusal
  })
}

test "a bad --share is explained" with scenarios {
  with_tool(() => {
    for (settings, message) in [
      ("H=max", "H=max: only the general share can be max"),
      ("X=1", "X=1: no district has that code"),
      ("=1", "=1: no district has that code"),
      ("H=1 --share H=1", "H=1: that district is given twice"),
      ("0 --share 0", "0: the general share is given twice"),
      ("5 --share H=1 --share max", "max: the general share is given twice"),
      ("max --share 5", "5: the general share is given twice"),
    ] {
      expect run_command("strip.json --share {settings}") == refused("--share {message}")
    }

    reason = "expected a percent from 0 to 100, with at most 1 decimal place"
    for percent in ["", "-1", "100.1", "0.05", "45%", "MAX", "H"] {
      for setting in ["{percent}", "H={percent}"] {
        expect run_command("strip.json --share={setting}") == refused("--share {setting}: {reason}")
      }
    }
  })
}
