// These tests run the real main on a simulated machine.
import csv
import server/scenarios { CommandResult, read_file, run_command, write_file }
import ./samples

fn with_tool(scene: fn()) {
  scenarios.run(main, autostart: false, () => {
    write_file("pair.json", samples.pair)
    write_file("refinery.json", samples.refinery)
    scene()
  })
}

fn failure(exit_code: Int, message: Str) -> CommandResult {
  CommandResult { exit_code, stderr: "descale: {message}\n" }
}

test "balance shows every unit's temperatures" with scenarios {
  expected = """
    Unit  Duty MW  Crude in °C  Crude out °C  Hot in °C  Hot out °C  Wall °C
    A        9.00         50.0         140.0      230.0       140.0    140.0
    B        9.00        140.0         230.0      320.0       230.0    230.0

    Heat given up by hot streams (MW)  18.00
    Heat gained by the crude (MW)      18.00
    Furnace inlet (°C)                 230.0
    Furnace duty (MW)                  12.00
    Furnace capacity (MW)              17.00
    Throughput (%)                     100.0

    """
  with_tool(() => {
    expect run_command("balance pair.json") == CommandResult { stdout: expected }
    expect run_command("balance refinery.json").exit_code == 0
  })
}

test "balance uses today's deposits" with scenarios {
  // A's deposit halves its transfer units. The two then close 1.5 / 2.5 of the 270 degree gap.
  fouled = samples.edited(samples.pair, [(`"name": "A",`, `"name": "A", "deposit_m2k_w": 0.002,`)])
  with_tool(() => {
    write_file("fouled.json", fouled)
    expect run_command("balance fouled.json").stdout.lines()[1..3] == [
      "A        5.40         50.0         104.0      212.0       158.0    104.0",
      "B       10.80        104.0         212.0      320.0       212.0    212.0",
    ]
  })
}

test "a plant that's missing, wrong or too extreme gets a message and no report" with scenarios {
  with_tool(() => {
    expect run_command("balance x") == failure(2, `"x": no such file or folder`)

    write_file("x", samples.edited(samples.pair, [(`["B", "A"]`, `["B", "Z"]`)]))
    expect run_command("balance x") == failure(1, "x: hot_streams[0].route: no unit is named Z")

    write_file("x", samples.edited(samples.pair, [("320", "1e308")]))
    expect run_command("balance x")
      == failure(1, "the heat can't be balanced with numbers this extreme")
  })
}

test "assess prices a calendar beside fixed intervals" with scenarios {
  expected = """
    Next: clean B, starting 2027-03-16.

    Unit  First day   Last day     Cost  Plant
    B     2027-03-16  2027-03-17  3,000  running
    A     2027-04-01  2027-04-03  4,000  shut down

    2027-03-01 to 2027-04-29  This calendar  Every 25 days  No cleaning
    Cleanings                             2              3            0
    Fuel (MWh)                       25,356         24,718       26,874
    Lost heat (MWh)                   4,199          3,749        5,626
    Lost production (t)                 636          1,530        3,825
    Days at furnace limit                 5              4           25
    Fuel cost                       760,679        741,550      806,214
    Lost production cost             15,895         38,256       95,636
    Cleaning cost                     7,000         10,000            0
    Total cost                      783,574        789,806      901,850

    This calendar saves 6,232 (0.8%) against cleaning every 25 days.
    On its worst day, heat given up and heat gained differ by 0.000 W.

    """
  with_tool(() => {
    write_file("mine.csv", "unit,first_day\nA,2027-04-01\nB,2027-03-16\n")
    expect run_command("assess pair.json mine.csv --interval 25")
      == CommandResult { stdout: expected }
  })
}

test "assess refuses a calendar that breaks a rule" with scenarios {
  with_tool(() => {
    write_file("mine.csv", "unit,first_day\nA,2027-04-01\nB,2027-04-03\n")
    expect run_command("assess pair.json mine.csv")
      == failure(1, "mine.csv: can't clean B from 2027-04-03: no crew is free on every day of it")
    expect run_command("assess pair.json mine.csv --interval 0").exit_code == 2
  })
}

test "plan names the next cleaning, and what the calendar saves" with scenarios {
  with_tool(() => {
    planned = run_command("plan pair.json --trials 200 --interval 25")
    expect planned.exit_code == 0 and planned.stdout.starts_with("""
      Next: clean A, starting 2027-03-31.

      Unit  First day   Last day     Cost  Plant
      A     2027-03-31  2027-04-02  4,000  shut down
      B     2027-04-03  2027-04-04  3,000  partly shut down
      """)
    expect planned.stdout.contains(
      "This calendar saves 24,093 (3.1%) against cleaning every 25 days."
    )

    write_file("idle.json", samples.edited(samples.pair, [(`"crews": 1`, `"crews": 0`)]))
    expect run_command("plan idle.json --trials 10").stdout.starts_with("Next: nothing.")
    expect run_command("plan pair.json --trials -1").exit_code == 2
  })
}

test "plan searches by the seed and for the trials that it's given" with scenarios {
  with_tool(() => {
    usual = run_command("plan pair.json --trials 16")
    expect usual.exit_code == 0
    expect run_command("plan pair.json --trials 16 --seed 1") == usual
    for options in ["--trials 16 --seed 2", "--trials 0"] {
      other = run_command("plan pair.json {options}")
      expect other.exit_code == 0 and other.stdout != usual.stdout
    }
  })
}

test "the report gives the worst imbalance of the calendar that it prints" with scenarios {
  source = samples.edited(samples.huge_pair(), [
    (`"crews": 1`, `"crews": 2`),
    (`false, "cleaning_days": 3`, `true, "cleaning_days": 60`),
    (`"cleaning_days": 2`, `"cleaning_days": 60`),
  ])
  huge = Train(plant.parse(source))
  worst = Forecast(huge, samples.booked(huge.plant, [])).totals.worst_imbalance_w
  expect worst > 0.001

  // With both units out all the time there's no heat to round, unlike in the other two columns.
  with_tool(() => {
    write_file("huge.json", source)
    for (rows, gap) in [("", worst), ("A,2027-03-01\nB,2027-03-01\n", 0.0)] {
      write_file("mine.csv", "unit,first_day\n{rows}")
      assessed = run_command("assess huge.json mine.csv --interval 60")
      expect assessed.stdout.ends_with("differ by {gap.to_fixed(3)} W.\n")
    }
  })
}

test "a saved plan is assessed just as it was planned" with scenarios {
  with_tool(() => {
    planned = run_command("plan pair.json --trials 50 --save plan.csv --daily planned.csv")
    expect planned.exit_code == 0
    expect run_command("assess pair.json plan.csv --daily assessed.csv") == planned

    daily = read_file("planned.csv") else panic("plan writes it")
    expect read_file("assessed.csv") == daily
    expect csv.rows(daily, ',').size == 61
  })
}

test "an output never replaces an input or the other output" with scenarios {
  with_tool(() => {
    write_file("mine.csv", "unit,first_day\n")
    for (command, name) in [
      ("plan pair.json --trials 0 --save ./pair.json", "./pair.json"),
      ("plan pair.json --trials 0 --daily pair.json", "pair.json"),
      ("plan pair.json --trials 0 --save new.csv --daily new.csv", "new.csv"),
      ("assess pair.json mine.csv --daily mine.csv", "mine.csv"),
      ("assess pair.json mine.csv --daily pair.json", "pair.json"),
    ] {
      expect run_command(command)
        == failure(2, "won't overwrite {name}, which this command also uses")
    }

    expect read_file("pair.json") == samples.pair.utf8_lossy()
    expect read_file("mine.csv") == "unit,first_day\n"
    expect read_file("new.csv") is some(saved) and saved.starts_with("unit,first_day,last_day\n")
  })
}
