// These tests run the real main on a simulated machine.
import tasks
import server/scenarios { CommandResult, run_command, start_command }

// Its two aquifers are alike, so it can be worked by hand. A cubic meter a day from a well sinks a
// cell by 0.1 mm for each step from the coast to the well or to the cell, whichever is nearer.
const strip: Str = embed "../examples/strip.json"

// Mill's minimum is 150 here, so that it's more than some shares of its request.
const shared_strip: Text = strip.replace(`"minimum_m3_per_day": 100`, `"minimum_m3_per_day": 150`)

fn with_tool(scene: fn()) {
  files: List<(Str, [u8])> = [("strip.json", strip), ("shared.json", shared_strip)]
  scenarios.run(main, autostart: false, files: files, scene)
}

const strip_report = """
  Supply: 650 of the 1,200 m3/day requested. No plan supplies more.

  Allowances, in m3/day
  Well  Minimum  Requested  Allowance  Level (m)  Constrained by
  Port       50        300        300      -3.68  -
  Mill      100        400        150      -5.20  Coast
  Farm      200        500        200      -7.64  Coast

  Eventual sinking, in mm
  District    Limit    Worst  Where
  Coast     100.000  100.000  row 1, column 3
  Hills     160.000  140.000  row 1, column 5

  Settlement map
     1       5
  1  ~ 3 5 6 7
  Each digit's band starts at (mm)  0: 0  1: 20  2: 40  3: 60  4: 80  5: 100  6: 120  7: 140  8: 160  9: 180
  ~ is sea, and . is outside the model.

  """

test "a plan is printed, from a file or from standard input" with scenarios {
  with_tool(() => {
    expect run_command("strip.json") == CommandResult { stdout: strip_report }
    expect run_command("-", input: strip) == CommandResult { stdout: strip_report }
  })
}

fn with_coast_limit(limit: Str) -> Text {
  strip.replace(`"limit_mm": 100`, "\"limit_mm\": {limit}")
}

test "minimums that break a limit by a micrometer get no plan" with scenarios {
  refusal = """
    No plan: the protected minimums alone break these sinking limits, in mm
    District   Limit   Worst  Where
    Coast     64.999  65.000  row 1, column 3

    """
  with_tool(() => {
    expect run_command("-", input: with_coast_limit("64.999"))
      == CommandResult { exit_code: 1, stderr: refusal }
    expect run_command("-", input: with_coast_limit("65")).stdout.starts_with("Supply: 350 of")
  })
}

test "higher coastal water raises the levels, and changes no allowance" with scenarios {
  with_tool(() => {
    raised = strip.replace(`"coast_level_m": 0`, `"coast_level_m": 1`)
    expect run_command("-", input: raised).stdout
      == strip_report.replace("-3.68", "-2.68").replace("-5.20", "-4.20").replace("-7.64", "-6.64")
  })
}

fn refused(message: Str) -> CommandResult {
  CommandResult { exit_code: 2, stderr: "pumping-limits: {message}\n" }
}

test "bad input is explained" with scenarios {
  with_tool(() => {
    expect run_command("x") == refused(`"x": no such file or folder`)
    expect run_command("-", input: strip.replace(`"column": 5`, `"column": 6`))
      == refused(`wells[2].column: must be a whole number from 1 to 5`)
    expect run_command("-", input: strip.replace("~ C C H H", ". C C H H"))
      == refused("aquifer lower at row 1, column 5 has no path to the sea or the water table")
    expect run_command("-", input: strip.replace(`m2_per_day": 100`, `m2_per_day": 1e-9`))
      == refused("1 m3/day from well Port would sink the ground over a kilometer: check the units")
    expect run_command("-", input: strip.replace("cell_size_m", "cell_size"))
      == refused("cell_size: isn't allowed here. Did you mean cell_size_m?")
    expect run_command("-", input: strip.replace("160}", "160},")).stderr.contains(": line 7: ")
    expect run_command("").exit_code == 2
  })
}

test "--limit acts as if the scenario had that limit" with scenarios {
  with_tool(() => {
    limit = each("64.999", "80", "1000000")
    expect run_command("strip.json --limit C={limit}")
      == run_command("-", input: with_coast_limit(limit))
    expect run_command("strip.json --limit C=1000 --limit H=1000").stdout
      .starts_with("Supply: 1,200 of")
  })
}

test "a bad --limit is explained" with scenarios {
  with_tool(() => {
    expect run_command("strip.json --limit C") == refused("--limit C: expected CODE=MM")
    expect run_command("strip.json --limit X=1")
      == refused("--limit X=1: no district has that code")
    expect run_command("strip.json --limit C=1 --limit C=2")
      == refused("--limit C=2: that district is given twice")
    for limit in ["", "-1", "0.0001", "1000001"] {
      expect run_command("strip.json --limit C={limit}")
        == refused("--limit C={limit}: expected 0 to 1000000 mm, with at most 3 decimal places")
    }
  })
}

test "--json has the plan, and every cell's settlement and levels" with scenarios {
  with_tool(() => {
    report = json.parse(run_command("strip.json --json").stdout)
    expect report.at("supply_m3_per_day").int() == 650
    expect report.at("supply_bound_m3_per_day").int() == 650
    expect report.at("wells").item(1).at("allowance_m3_per_day").int() == 150
    expect report.at("wells").item(1).at("constrained_by").json() == `["Coast"]`
    expect report.at("districts").item(1).at("worst_at").json() == `{"row":1,"column":5}`
    expect report.at("settlement_mm").json() == "[[null,65,100,120,140]]"
    expect report.at("aquifers")
      .item(1)
      .at("water_level_m")
      .item(0)
      .item(4)
      .float()
      .is_near(-7.64, 0.005)

    refusal = run_command("strip.json --json --limit C=1")
    expect refusal.exit_code == 1 and refusal.stdout == "" and refusal.stderr.contains("Coast")
  })
}

test "--share guarantees every well a percent of its request" with scenarios {
  report = """
    Supply: 595 of the 1,200 m3/day requested. No plan with these shares supplies more.
    Without shares: 650 m3/day.

    Supply by district, in m3/day
    District  Share (%)  Requested  Supply  Without shares
    Coast          45.0        700     370             450
    Hills          45.0        500     225             200

    Allowances, in m3/day
    Well  Minimum  Guaranteed  Requested  Allowance  Level (m)  Constrained by
    Port       50         135        300        190      -3.17  Coast
    Mill      150         180        400        180      -5.36  Coast
    Farm      200         225        500        225      -8.00  Coast

    Eventual sinking, in mm
    District    Limit    Worst  Where
    Coast     100.000  100.000  row 1, column 3
    Hills     160.000  145.000  row 1, column 5

    Settlement map
       1       5
    1  ~ 2 5 6 7
    Each digit's band starts at (mm)  0: 0  1: 20  2: 40  3: 60  4: 80  5: 100  6: 120  7: 140  8: 160  9: 180
    ~ is sea, and . is outside the model.

    """
  with_tool(() => {
    expect run_command("shared.json --share 45") == CommandResult { stdout: report }
  })
}

test "--share max finds the largest share that has a plan" with scenarios {
  report = """
    Supply: 572 of the 1,200 m3/day requested. No plan with these shares supplies more.
    Without shares: 650 m3/day.

    Supply by district, in m3/day
    District  Share (%)  Requested  Supply  Without shares
    Coast          47.5        700     334             450
    Hills          47.5        500     238             200

    Allowances, in m3/day
    Well  Minimum  Guaranteed  Requested  Allowance  Level (m)  Constrained by
    Port       50         143        300        144      -2.96  Coast
    Mill      150         190        400        190      -5.42  Coast
    Farm      200         238        500        238      -8.18  Coast

    Eventual sinking, in mm
    District    Limit    Worst  Where
    Coast     100.000  100.000  row 1, column 3
    Hills     160.000  147.600  row 1, column 5

    Settlement map
       1       5
    1  ~ 2 5 6 7
    Each digit's band starts at (mm)  0: 0  1: 20  2: 40  3: 60  4: 80  5: 100  6: 120  7: 140  8: 160  9: 180
    ~ is sea, and . is outside the model.

    """
  with_tool(() => {
    expect run_command("shared.json --share max") == CommandResult { stdout: report }
    expect run_command("shared.json --share 47.5") == CommandResult { stdout: report }
  })
}

test "--share max leaves a district's own share as it's given" with scenarios {
  report = """
    Supply: 550 of the 1,200 m3/day requested. No plan with these shares supplies more.
    Without shares: 650 m3/day.

    Supply by district, in m3/day
    District  Share (%)  Requested  Supply  Without shares
    Coast          33.3        700     250             450
    Hills          60.0        500     300             200

    Allowances, in m3/day
    Well  Minimum  Guaranteed  Requested  Allowance  Level (m)  Constrained by
    Port       50         100        300        100      -2.79  Coast, Hills
    Mill      150         150        400        150      -5.39  Coast, Hills
    Farm      200         300        500        300      -8.98  Coast, Hills

    Eventual sinking, in mm
    District    Limit    Worst  Where
    Coast     100.000  100.000  row 1, column 3
    Hills     160.000  160.000  row 1, column 5

    Settlement map
       1       5
    1  ~ 2 5 6 8
    Each digit's band starts at (mm)  0: 0  1: 20  2: 40  3: 60  4: 80  5: 100  6: 120  7: 140  8: 160  9: 180
    ~ is sea, and . is outside the model.

    """
  with_tool(() => {
    expect run_command("shared.json --share max --share H=60") == CommandResult { stdout: report }
    expect run_command("shared.json --share H=60 --share max") == CommandResult { stdout: report }
  })
}

test "--share max is 100 if the limits allow every request" with scenarios {
  report = """
    Supply: 1,200 of the 1,200 m3/day requested. No plan with these shares supplies more.
    Without shares: 1,200 m3/day.

    Supply by district, in m3/day
    District  Share (%)  Requested  Supply  Without shares
    Coast         100.0        700     700             700
    Hills         100.0        500     500             500

    Allowances, in m3/day
    Well  Minimum  Guaranteed  Requested  Allowance  Level (m)  Constrained by
    Port       50         300        300        300      -6.21  -
    Mill      150         400        400        400     -11.38  -
    Farm      200         500        500        500     -17.18  -

    Eventual sinking, in mm
    District    Limit    Worst  Where
    Coast     210.000  210.000  row 1, column 3
    Hills     310.000  310.000  row 1, column 5

    Settlement map
       1       5
    1  ~ 3 5 6 7
    Each digit's band starts at (mm)  0: 0  1: 40  2: 80  3: 120  4: 160  5: 200  6: 240  7: 280  8: 320  9: 360
    ~ is sea, and . is outside the model.

    """
  with_tool(() => {
    expect run_command("shared.json --share max --limit C=210 --limit H=310")
      == CommandResult { stdout: report }
  })
}

test "a district's own share may be lower, and one with no wells is listed" with scenarios {
  source = shared_strip
    .replace("~ C C H H", "~ C C P H")
    .replace(
      `"H", "name": "Hills", "limit_mm": 160}`,
      `"P", "name": "Park", "limit_mm": 70}, COAST`,
    )
    .replace(`"C", "name": "Coast", "limit_mm": 100`, `"H", "name": "Hills", "limit_mm": 160`)
    .replace("COAST", `{"code": "C", "name": "Coast", "limit_mm": 100}`)
    .replace(`300, "minimum_m3_per_day": 50`, `900, "minimum_m3_per_day": 50`)
    .replace(`400, "minimum_m3_per_day": 150`, `200, "minimum_m3_per_day": 150`)
    .replace(`500, "minimum_m3_per_day": 200`, `100, "minimum_m3_per_day": 0`)
  report = """
    Supply: 440 of the 1,200 m3/day requested. No plan with these shares supplies more.
    Without shares: 550 m3/day.

    Supply by district, in m3/day
    District  Share (%)  Requested  Supply  Without shares
    Hills          55.0        100      55               0
    Park           55.0          0       0               0
    Coast          12.5       1100     385             550

    Allowances, in m3/day
    Well  Minimum  Guaranteed  Requested  Allowance  Level (m)  Constrained by
    Port       50         113        900        235      -2.53  Park
    Mill      150         150        200        150      -3.41  Park
    Farm        0          55        100         55      -3.98  Park

    Eventual sinking, in mm
    District    Limit   Worst  Where
    Hills     160.000  75.500  row 1, column 5
    Park       70.000  70.000  row 1, column 4
    Coast     100.000  64.500  row 1, column 3

    Settlement map
       1       5
    1  ~ 5 8 8 9
    Each digit's band starts at (mm)  0: 0  1: 8  2: 16  3: 24  4: 32  5: 40  6: 48  7: 56  8: 64  9: 72
    ~ is sea, and . is outside the model.

    """
  with_tool(() => {
    expect run_command("- --share C=12.5 --share 55", input: source)
      == CommandResult { stdout: report }
  })
}

test "the general share is 0 unless it's given" with scenarios {
  with_tool(() => {
    expect run_command("shared.json --share H=60").stdout.contains("\nCoast           0.0  ")
    expect run_command("shared.json --share H=60")
      == run_command("shared.json --share H=60 --share 0")
  })
}

test "shares that break a limit get no plan, but the share that every well could have"
    with scenarios {
  general = """
    No plan: the guaranteed shares break these sinking limits, in mm
    District    Limit    Worst  Where
    Coast     100.000  100.100  row 1, column 3
    Every well could have 47.5% of its request.

    """
  own = """
    No plan: the guaranteed shares break these sinking limits, in mm
    District    Limit    Worst  Where
    Coast     100.000  135.000  row 1, column 3
    Hills     160.000  235.000  row 1, column 5
    Every well could have 47.5% of its request.

    """
  with_tool(() => {
    expect run_command("shared.json --share 47.6" + each("", " --json"))
      == CommandResult { exit_code: 1, stderr: general }
    expect run_command("shared.json --share H=100 --share max")
      == CommandResult { exit_code: 1, stderr: own }
  })
}

test "minimums that break a limit are refused as they are without shares" with scenarios {
  with_tool(() => {
    refusal = run_command("shared.json --limit C=60")
    expect refusal.exit_code == 1 and refusal.stderr.contains("minimums")
    expect run_command("shared.json --share {each("90", "max", "H=0")} --limit C=60") == refusal
  })
}

test "a bad --share is explained" with scenarios {
  with_tool(() => {
    for (settings, message) in [
      ("H=max", "H=max: only the general share can be max"),
      ("X=1", "X=1: no district has that code"),
      ("=1", "=1: no district has that code"),
      ("H=1 --share H=1", "H=1: that district is given twice"),
      ("0 --share 0", "0: the general share is given twice"),
      ("5 --share H=1 --share max", "max: the general share is given twice"),
      ("max --share 5", "5: the general share is given twice"),
    ] {
      expect run_command("strip.json --share {settings}") == refused("--share {message}")
    }

    reason = "expected a percent from 0 to 100, with at most 1 decimal place"
    for percent in ["", "-1", "100.1", "0.05", "45%", "MAX", "H"] {
      for setting in ["{percent}", "H={percent}"] {
        expect run_command("strip.json --share={setting}") == refused("--share {setting}: {reason}")
      }
    }
  })
}

test "--share takes any code that a district can have" with scenarios {
  with_tool(() => {
    code = each("max", "a=b", "50")
    source = shared_strip.replace("H H", "{code} {code}").replace(`"H"`, "\"{code}\"")
    expect run_command("- --share {code}=60 --share max", input: source)
      == run_command("shared.json --share H=60 --share max")
  })
}

test "--json has the shares' figures only with --share" with scenarios {
  with_tool(() => {
    report = json.parse(run_command("shared.json --json --share max --share H=60").stdout)
    expect report.at("supply_m3_per_day").int() == 550
    expect report.at("general_share_percent").json() == "33.3"
    expect report.at("supply_without_shares_m3_per_day").int() == 650
    expect report.at("wells").item(0).at("minimum_m3_per_day").int() == 50
    expect report.at("wells").item(0).at("guaranteed_m3_per_day").int() == 100

    hills = report.at("districts").item(1)
    expect hills.at("share_percent").json() == "60.0"
    expect hills.at("requested_m3_per_day").int() == 500
    expect hills.at("supply_m3_per_day").int() == 300
    expect hills.at("supply_without_shares_m3_per_day").int() == 200

    plain = run_command("shared.json --json").stdout
    expect not plain.contains("share") and not plain.contains("guaranteed")
    expect json.parse(plain).at("districts").item(1).json()
      == `{"name":"Hills","limit_mm":160.000,"worst_sinking_mm":140,"worst_at":{"row":1,"column":5}}`
  })
}

test "--cap counts a larger request as the cap" with scenarios {
  report = """
    Supply: 650 of the 900 m3/day requested. No plan supplies more.
    Cap: 300 m3/day, which takes 300 m3/day off the requests.

    Allowances, in m3/day
    Well  Minimum  Requested  Allowance  Level (m)  Constrained by
    Port       50        300        300      -3.68  -
    Mill      150        300        150      -5.20  Coast
    Farm      200        300        200      -7.64  Coast

    Eventual sinking, in mm
    District    Limit    Worst  Where
    Coast     100.000  100.000  row 1, column 3
    Hills     160.000  140.000  row 1, column 5

    Settlement map
       1       5
    1  ~ 3 5 6 7
    Each digit's band starts at (mm)  0: 0  1: 20  2: 40  3: 60  4: 80  5: 100  6: 120  7: 140  8: 160  9: 180
    ~ is sea, and . is outside the model.

    """
  with_tool(() => {
    expect run_command("shared.json --cap 300") == CommandResult { stdout: report }
  })
}

test "--cap works with --limit" with scenarios {
  report = """
    Supply: 625 of the 750 m3/day requested. No plan supplies more.
    Cap: 250 m3/day, which takes 450 m3/day off the requests.

    Allowances, in m3/day
    Well  Minimum  Requested  Allowance  Level (m)  Constrained by
    Port       50        250        250      -3.44  -
    Mill      150        250        175      -5.29  Coast, Hills
    Farm      200        250        200      -7.66  Coast, Hills

    Eventual sinking, in mm
    District    Limit    Worst  Where
    Coast     100.000  100.000  row 1, column 3
    Hills     140.000  140.000  row 1, column 5

    Settlement map
       1       5
    1  ~ 3 5 6 7
    Each digit's band starts at (mm)  0: 0  1: 20  2: 40  3: 60  4: 80  5: 100  6: 120  7: 140  8: 160  9: 180
    ~ is sea, and . is outside the model.

    """
  with_tool(() => {
    expect run_command("shared.json --cap 250 --limit H=140") == CommandResult { stdout: report }
    expect run_command("shared.json --limit H=140 --cap 250") == CommandResult { stdout: report }
  })
}

test "a well that gets all of its capped request isn't cut" with scenarios {
  report = """
    Supply: 1,098 of the 1,098 m3/day requested. No plan supplies more.
    Cap: 399 m3/day, which takes 102 m3/day off the requests.

    Allowances, in m3/day
    Well  Minimum  Requested  Allowance  Level (m)  Constrained by
    Port       50        300        300      -5.71  -
    Mill      150        399        399     -10.32  -
    Farm      200        399        399     -14.83  -

    Eventual sinking, in mm
    District    Limit    Worst  Where
    Coast     300.000  189.600  row 1, column 3
    Hills     400.000  269.400  row 1, column 5

    Settlement map
       1       5
    1  ~ 3 6 7 8
    Each digit's band starts at (mm)  0: 0  1: 30  2: 60  3: 90  4: 120  5: 150  6: 180  7: 210  8: 240  9: 270
    ~ is sea, and . is outside the model.

    """
  with_tool(() => {
    expect run_command("shared.json --limit C=300 --limit H=400 --cap 399")
      == CommandResult { stdout: report }
  })
}

test "a cap that takes nothing off still has its line" with scenarios {
  report = """
    Supply: 650 of the 1,200 m3/day requested. No plan supplies more.
    Cap: 2,000 m3/day, which takes 0 m3/day off the requests.

    Allowances, in m3/day
    Well  Minimum  Requested  Allowance  Level (m)  Constrained by
    Port       50        300        300      -3.68  -
    Mill      150        400        150      -5.20  Coast
    Farm      200        500        200      -7.64  Coast

    Eventual sinking, in mm
    District    Limit    Worst  Where
    Coast     100.000  100.000  row 1, column 3
    Hills     160.000  140.000  row 1, column 5

    Settlement map
       1       5
    1  ~ 3 5 6 7
    Each digit's band starts at (mm)  0: 0  1: 20  2: 40  3: 60  4: 80  5: 100  6: 120  7: 140  8: 160  9: 180
    ~ is sea, and . is outside the model.

    """
  with_tool(() => {
    expect run_command("shared.json --cap 2000") == CommandResult { stdout: report }
  })
}

test "shares are of the capped requests" with scenarios {
  report = """
    Supply: 600 of the 900 m3/day requested. No plan with these shares supplies more.
    Without shares: 650 m3/day.
    Cap: 300 m3/day, which takes 300 m3/day off the requests.

    Supply by district, in m3/day
    District  Share (%)  Requested  Supply  Without shares
    Coast          66.6        600     400             450
    Hills          66.6        300     200             200

    Allowances, in m3/day
    Well  Minimum  Guaranteed  Requested  Allowance  Level (m)  Constrained by
    Port       50         200        300        200      -3.21  Coast
    Mill      150         200        300        200      -5.38  Coast
    Farm      200         200        300        200      -7.68  Coast

    Eventual sinking, in mm
    District    Limit    Worst  Where
    Coast     100.000  100.000  row 1, column 3
    Hills     160.000  140.000  row 1, column 5

    Settlement map
       1       5
    1  ~ 3 5 6 7
    Each digit's band starts at (mm)  0: 0  1: 20  2: 40  3: 60  4: 80  5: 100  6: 120  7: 140  8: 160  9: 180
    ~ is sea, and . is outside the model.

    """
  with_tool(() => {
    expect run_command("shared.json --share max --cap 300") == CommandResult { stdout: report }
    expect run_command("shared.json --cap 300 --share max") == CommandResult { stdout: report }
  })
}

test "with a cap, refusals keep their form" with scenarios {
  refusal = """
    No plan: the guaranteed shares break these sinking limits, in mm
    District    Limit    Worst  Where
    Coast     100.000  120.000  row 1, column 3
    Hills     160.000  168.000  row 1, column 5
    Every well could have 66.6% of its request.

    """
  with_tool(() => {
    expect run_command("shared.json --cap 300 --share 80" + each("", " --json"))
      == CommandResult { exit_code: 1, stderr: refusal }
    expect run_command("shared.json --cap 300 --limit C=60")
      == run_command("shared.json --limit C=60")
  })
}

test "a cap below a protected minimum is bad input, and one that equals it isn't" with scenarios {
  with_tool(() => {
    cap = each(0, 149, 199)
    others = each("", " --json", " --share max", " --limit C=60")
    expect run_command("shared.json --cap {cap}{others}")
      == refused("--cap {cap}: can't be less than well Farm's protected minimum of 200 m3/day")
    expect run_command("shared.json --cap 200").stdout.starts_with("Supply: 600 of the 600 ")
  })
}

test "a cap can be from 0 to 1,000,000,000" with scenarios {
  with_tool(() => {
    var unprotected = copy strip
    for minimum in [50, 100, 200] {
      unprotected =
        unprotected.replace("\"minimum_m3_per_day\": {minimum}", `"minimum_m3_per_day": 0`)
    }

    expect run_command("- --cap 0", input: unprotected).stdout.lines()[..2] == [
      "Supply: 0 of the 0 m3/day requested. No plan supplies more.",
      "Cap: 0 m3/day, which takes 1,200 m3/day off the requests.",
    ]
    expect run_command("strip.json --cap 1000000000").stdout.lines()[1]
      == "Cap: 1,000,000,000 m3/day, which takes 0 m3/day off the requests."
  })
}

test "a bad --cap is explained" with scenarios {
  with_tool(() => {
    for (settings, reason) in [
      ("250.5", "has to be an integer"),
      ("300.0", "has to be an integer"),
      ("2,000", "has to be an integer"),
      ("-1", "must be 0 to 1000000000"),
      ("1000000001", "must be 0 to 1000000000"),
      ("99999999999999999999", "is out of range"),
      ("", "needs a value after it: AMOUNT"),
      ("300 --cap 400", "was given twice"),
      ("300 --json --cap=300", "was given twice"),
    ] {
      expect run_command("shared.json --cap {settings}") == refused("--cap {reason} (see --help)")
    }
  })
}

test "--json can be repeated, though --cap can't" with scenarios {
  with_tool(() => {
    expect run_command("strip.json --json --json") == run_command("strip.json --json")
  })
}

test "--json has the cap's figures only with --cap" with scenarios {
  with_tool(() => {
    report = json.parse(run_command("shared.json --json --cap 250 --share 10").stdout)
    expect report.at("cap_m3_per_day").int() == 250
    expect report.at("removed_by_cap_m3_per_day").int() == 450
    expect report.at("wells").item(2).at("requested_m3_per_day").int() == 250
    expect report.at("districts").item(0).at("requested_m3_per_day").int() == 500

    expect run_command("shared.json --cap 500 --json").stdout
      .contains(`"cap_m3_per_day":500,"removed_by_cap_m3_per_day":0,`)
    expect not run_command("shared.json --json").stdout.contains("cap")
  })
}

// The districts' names are given as JSON.
fn renamed(coast: Str, hills: Str) -> Text {
  shared_strip.replace(`"Coast"`, coast).replace(`"Hills"`, hills)
}

test "a name that could mislead is quoted under Constrained by, and nowhere else" with scenarios {
  with_tool(() => {
    dash = run_command("-", input: renamed(`"-"`, `"Hills"`)).stdout
    expect dash.lines()[4..11] == [
      `Port       50        300        300      -3.68  -`,
      `Mill      150        400        150      -5.20  "-"`,
      `Farm      200        500        200      -7.64  "-"`,
      "",
      `Eventual sinking, in mm`,
      `District    Limit    Worst  Where`,
      `-         100.000  100.000  row 1, column 3`,
    ]

    comma = run_command("- --limit H=140", input: renamed(`"Pluit, North"`, `"Hills"`)).stdout
    expect comma.contains("-5.20  \"Pluit, North\", Hills\n")
    expect comma.contains("\nPluit, North  100.000  100.000  row 1, column 3\n")

    kota = renamed(`"Old \"Kota\""`, `"South-East"`)
    quotes = run_command("- --limit H=140", input: kota).stdout
    expect quotes.lines()[5].ends_with(`-5.20  "Old ""Kota""", South-East`)
    expect quotes.lines()[10] == `Old "Kota"  100.000  100.000  row 1, column 3`
    expect run_command("- --limit H=140 --json", input: kota).stdout
      .contains(`"constrained_by":["Old \"Kota\"","South-East"]`)
  })
}

// The drawdown is 35 / (0.001 * 10 * 10) = 350 m for a cubic meter a day, which sinks the ground by
// 0.001 * 35 * 350 / 2 = 6.125 m.
const one_cell = `
  {"cell_size_m": 10, "map": ["A"], "water_table_m": 0,
   "districts": [{"code": "A", "name": "A", "limit_mm": 6125}],
   "aquifers": [{"name": "a", "transmissivity_m2_per_day": 100, "coast_level_m": 0, "clay_above":
     {"thickness_m": 35, "conductivity_m_per_day": 0.001, "specific_storage_per_m": 0.001}}],
   "wells": [{"name": "w1", "row": 1, "column": 1, "aquifer": "a",
     "requested_m3_per_day": 1, "minimum_m3_per_day": 1}]}
  `

test "a minimum or an allowance may sink the ground exactly to a large limit" with scenarios {
  with_tool(() => {
    protected = run_command("-", input: one_cell).stdout
    expect protected.starts_with("Supply: 1 of the 1 m3/day requested. No plan supplies more.\n")
    expect protected.contains("\nA         6125.000  6125.000  row 1, column 1\n")

    asking_more = one_cell.replace(`1, "minimum_m3_per_day": 1`, `3, "minimum_m3_per_day": 0`)
    cut = run_command("-", input: asking_more).stdout
    expect cut.starts_with("Supply: 1 of the 3 m3/day requested. No plan supplies more.\n")
    expect cut.contains("\nw1          0          3          1    -350.00  A\n")
    expect cut.contains("\nA         6125.000  6125.000  row 1, column 1\n")

    refusal = run_command("- --limit A=6124.999", input: one_cell)
    expect refusal.exit_code == 1 and refusal.stdout == ""
    expect refusal.stderr.contains("\nA         6124.999  6125.000  row 1, column 1\n")
  })
}

test "guarantees may sink the ground exactly to a large limit" with scenarios {
  two_cells = `
    {"cell_size_m": 25, "map": ["A A"], "water_table_m": 0,
     "districts": [{"code": "A", "name": "A", "limit_mm": 6400}],
     "aquifers": [{"name": "a", "transmissivity_m2_per_day": 100, "coast_level_m": 0, "clay_above":
       {"thickness_m": 40, "conductivity_m_per_day": 0.0002, "specific_storage_per_m": 0.001}}],
     "wells": [
       {"name": "w1", "row": 1, "column": 1, "aquifer": "a",
        "requested_m3_per_day": 4, "minimum_m3_per_day": 0},
       {"name": "w2", "row": 1, "column": 2, "aquifer": "a",
        "requested_m3_per_day": 4, "minimum_m3_per_day": 0}]}
    `
  with_tool(() => {
    report = run_command("- --share {each("max", "25")}", input: two_cells).stdout
    expect report.starts_with("Supply: 2 of the 8 m3/day requested. No plan with these shares")
    expect report.contains("\nA              25.0          8       2               2\n")
    expect report.contains("\nw2          0           1          4          1    -320.00  A\n")
    expect report.contains("\nA         6400.000  6400.000  row 1, column 1\n")
  })
}

test "damaged input doesn't crash or hang the program" (position: u16, new_byte: u8?) {
  var source = copy strip.bytes
  index = Int(position) % source.size
  if new_byte is some(byte) { source[index] = byte } else { source.truncate(index) }
  _ = tasks.isolated(limits: tasks.Limits { cpu: :total(10s), memory: 1 << 28 }, () => {
    scenario = input.read_scenario(source) catch _ { return }
    _ = printing.report_text(scenario.basin.area, study.run(scenario)) catch _ {}
  })
}

test "a reader that goes away ends the tool with 141" with scenarios {
  with_tool(() => {
    process = start_command("strip.json")
    process.close_output()
    expect process.wait_for_exit(1m) == 141
  })
}
