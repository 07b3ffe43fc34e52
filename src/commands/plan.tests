// `plan` searches for a calendar, and reports it.
import json
import random
import server/scenarios { CommandResult, run_command, write_file }
import ../drawn
import ../main { with_tool }
import ../model { Site }
import ../samples
import ./against_model { check_plan }

test "plan names the next cleaning, and what the calendar saves" with scenarios {
  with_tool(() => {
    planned = run_command("plan pair.json --trials 200 --interval 25")
    expect planned.exit_code == 0 and planned.stdout.starts_with("""
      Next: clean B, starting 2027-03-08.

      Unit  First day   Last day     Cost  Plant
      B     2027-03-08  2027-03-09  3,000  running
      A     2027-03-31  2027-04-02  4,000  shut down
      B     2027-04-03  2027-04-04  3,000  partly shut down
      """)
    expect planned.stdout.contains(
      "This calendar saves 23,389 (3.0%) against cleaning every 25 days."
    )

    write_file("idle.json", samples.edited(samples.pair, [(`"crews": 1`, `"crews": 0`)]))
    expect run_command("plan idle.json --trials 10").stdout.starts_with("Next: nothing.")
    expect run_command("plan pair.json --trials -1").exit_code == 2
  })
}

test "plan searches by the seed and for the trials that it's given" with scenarios {
  with_tool(() => {
    usual = run_command("plan pair.json --trials 16")
    expect usual.exit_code == 0
    expect run_command("plan pair.json --trials 16 --seed 1") == usual
    for options in ["--trials 16 --seed 2", "--trials 0"] {
      other = run_command("plan pair.json {options}")
      expect other.exit_code == 0 and other.stdout != usual.stdout
    }
  })
}

test "plan makes 10,000 trials unless it's told otherwise" with scenarios {
  with_tool(() => {
    expect run_command("plan --help").stdout
      .lines()
      .any(line => line.contains("--trials N") and line.ends_with("(10000 by default)"))
  })
}

test "one big unit takes a shutdown from four small ones that are ahead of it" with scenarios {
  expected = """
    Next: clean BIG, starting 2027-03-21.

    Unit  First day   Last day     Cost  Plant
    BIG   2027-03-21  2027-03-24  4,000  shut down

    2027-03-01 to 2027-04-29  This calendar  Every 20 days  No cleaning
    Cleanings                             1              4            0
    Fuel (MWh)                       25,145         29,288       31,789
    Lost heat (MWh)                   5,153          8,467       10,468
    Lost production (t)                   0              0            0
    Days at furnace limit                 0              0            0
    Fuel cost                       754,349        878,642      953,678
    Lost production cost                  0              0            0
    Cleaning cost                     4,000          2,000            0
    Total cost                      758,349        880,642      953,678

    This calendar saves 122,293 (13.9%) against cleaning every 20 days.
    On its worst day, heat given up and heat gained differ by 0.000 W.

    """
  var site = json.decode<Site>(samples.roomy_pair([
    ("2027-03-31", "2027-03-21"),
    ("2027-04-03", "2027-03-24"),
    (`"deposition_m2k_w_day": 40`, `"deposition_m2k_w_day": 1`),
    (`"name": "A",`, `"name": "A", "deposit_m2k_w": 0.004,`),
  ]))

  big = model.Unit { ..site.units[0], name: "BIG", area_m2: 300.0, cleaning_days: 4 }
  small = List.filled_by(4, at => {
    model.Unit { ..big, name: "S{at + 1}", area_m2: 40.0, cleaning_days: 1, cleaning_cost: 500 }
  })

  site.units = small + [big]
  steps = site.units.map(unit => model.Step.unit(unit.name))
  site.crude.route = steps
  site.hot_streams = [
    model.Stream { ..site.hot_streams[0], inlet_c: 200.0, route: steps[..4].reversed() },
    model.Stream { ..site.hot_streams[0], route: [steps[4]] },
  ]

  with_tool(() => {
    write_file("plant.json", json.encode_deep(site))
    expect run_command("plan plant.json --interval 20") == CommandResult { stdout: expected }
  })
}

// Writes plant.json, which is the pair over 120 days, with a second shutdown and a second unit that
// has no bypass.
fn write_trio() {
  var site = json.decode<Site>(samples.roomy_pair([
    ("2027-04-29", "2027-06-28"),
    (`"2027-04-03"}`, `"2027-04-03"}, {"first": "2027-05-15", "last": "2027-05-18"}`),
    (`["A", "B"]`, `["A", "C", "B"]`),
    (`["B", "A"]`, `["B", "C", "A"]`),
  ]))

  site.units.push(model.Unit {
    ..site.units[0],
    name: "C",
    area_m2: 120.0,
    cleaning_days: 2,
    cleaning_cost: 2500,
  })

  write_file("plant.json", json.encode_deep(site))
}

test "a short search gives its seed's own plan" with scenarios {
  expected = """
    Next: clean B, starting 2027-03-15.

    Unit  First day   Last day     Cost  Plant
    B     2027-03-15  2027-03-16  3,000  running
    A     2027-03-31  2027-04-02  4,000  shut down
    B     2027-04-03  2027-04-04  3,000  partly shut down
    B     2027-04-12  2027-04-13  3,000  running
    B     2027-04-23  2027-04-24  3,000  running
    B     2027-05-04  2027-05-05  3,000  running
    B     2027-05-15  2027-05-16  3,000  shut down
    C     2027-05-17  2027-05-18  2,500  shut down
    B     2027-05-26  2027-05-27  3,000  running
    B     2027-06-06  2027-06-07  3,000  running
    B     2027-06-17  2027-06-18  3,000  running

    2027-03-01 to 2027-06-28  This calendar  Every 14 days  No cleaning
    Cleanings                            11             10            0
    Fuel (MWh)                       46,167         46,683       56,092
    Lost heat (MWh)                   8,709          9,122       16,649
    Lost production (t)                   0              0            0
    Days at furnace limit                 0              0            0
    Fuel cost                     1,384,997      1,400,483    1,682,746
    Lost production cost                  0              0            0
    Cleaning cost                    33,500         32,000            0
    Total cost                    1,418,497      1,432,483    1,682,746

    This calendar saves 13,986 (1.0%) against cleaning every 14 days.
    On its worst day, heat given up and heat gained differ by 0.000 W.

    """
  with_tool(() => {
    write_trio()
    expect run_command("plan plant.json --trials 120 --seed 3")
      == CommandResult { stdout: expected }
  })
}

test "a short search within a budget gives its seed's own plan" with scenarios {
  expected = """
    Next: clean B, starting 2027-03-31.

    Unit  First day   Last day     Cost  Plant
    B     2027-03-31  2027-04-01  3,000  shut down
    C     2027-04-02  2027-04-03  2,500  shut down
    A     2027-05-15  2027-05-17  4,000  shut down
    B     2027-05-18  2027-05-19  3,000  partly shut down

    2027-03-01 to 2027-06-28  This calendar  Every 21 days  No cleaning
    Cleanings                             4              4            0
    Fuel (MWh)                       49,000         49,801       56,092
    Lost heat (MWh)                  10,976         11,617       16,649
    Lost production (t)                   0              0            0
    Days at furnace limit                 0              0            0
    Fuel cost                     1,469,999      1,494,041    1,682,746
    Lost production cost                  0              0            0
    Cleaning cost                    12,500         13,000            0
    Total cost                    1,482,499      1,507,041    1,682,746

    This calendar saves 24,542 (1.6%) against cleaning every 21 days.
    Cleanings use 12,500 of the budget of 13,000.
    Cleaning every 21 days runs out of money, and leaves out 3 cleanings.
    On its worst day, heat given up and heat gained differ by 0.000 W.

    """
  with_tool(() => {
    write_trio()
    expect run_command("plan plant.json --trials 120 --seed 2 --budget 13000")
      == CommandResult { stdout: expected }
  })
}

test "a plan keeps the file's rules, and has the figures of the calendar that's printed" (seed: Int)
    with scenarios {
  var rng = random.new(seed)
  site = drawn.restricted_site(edit rng)
  interval = rng.between(2, 9)
  with_tool(() => { _ = check_plan(site, none, "--interval {interval}") })
}
