// A report ends by naming each unit that cools the crude.
import server/scenarios { CommandResult, run_command, write_file }
import ../main { with_tool, write_bypassed_pair, write_pair, write_rows }
import ../samples

test "a plan for the example with a cold pumparound ends by naming each unit that cools the crude"
    with scenarios {
  // The pumparound doesn't pass through E3, but the crude that it chills then chills the residue.
  with_tool(() => {
    write_file("cold.json", samples.edited(samples.refinery, [(`"inlet_c": 300`, `"inlet_c": 30`)]))
    planned = run_command("plan cold.json --trials 0")
    expect planned.exit_code == 0 and planned.stderr == ""
    expect planned.stdout.ends_with("""
      W.
      Warning: E3 cools the crude. Check its hot stream.
      Warning: E4B cools the crude. Check its hot stream.
      Warning: E5 cools the crude. Check its hot stream.

      """)
    expect not run_command("balance cold.json").stdout.contains("Warning")
  })
}

test "a unit that cools the crude is named, though the calendar keeps it out" with scenarios {
  expected = """
    Next: clean B, starting 2027-03-01.

    Unit  First day   Last day     Cost  Plant
    B     2027-03-01  2027-03-02  3,000  running
    B     2027-03-03  2027-03-04  3,000  running

    2027-03-01 to 2027-03-04  This calendar  Every 7 days  No cleaning
    Cleanings                             2             0            0
    Fuel (MWh)                        2,051         2,943        2,943
    Lost heat (MWh)                    -687            26           26
    Lost production (t)                   0             0            0
    Days at furnace limit                 0             0            0
    Fuel cost                        61,529        88,292       88,292
    Lost production cost                  0             0            0
    Cleaning cost                     6,000             0            0
    Total cost                       67,529        88,292       88,292

    This calendar saves 20,763 (23.5%) against cleaning every 7 days.
    On its worst day, heat given up and heat gained differ by 0.000 W.
    Warning: B cools the crude. Check its hot stream.

    """
  edits = [
    ("2027-04-29", "2027-03-04"),
    (
      `["B", "A"]}`,
      `["A"]}, {"flow_kg_s": 40, "heat_capacity_kj_kg_k": 2.5, "inlet_c": 30, "route": ["B"]}`,
    ),
  ]
  with_tool(() => {
    write_bypassed_pair(edits)
    write_rows("mine.csv", "B,2027-03-01\nB,2027-03-03\n")
    expect run_command("assess plant.json mine.csv --interval 7")
      == CommandResult { stdout: expected }
  })
}

test "a unit that cools the crude is named, though its booking keeps it out" with scenarios {
  own = `["A"]}, {"flow_kg_s": 40, "heat_capacity_kj_kg_k": 2.5, "inlet_c": 30, "route": ["B"]}`
  with_tool(() => {
    write_pair([(`["B", "A"]}`, own), (`"cleaning_days": 2`, `"cleaning_days": 61`)])
    write_rows("booked.csv", "B,2027-02-28\n")
    expect run_command("plan plant.json --trials 0 --booked booked.csv").stdout
      .ends_with("W.\nWarning: B cools the crude. Check its hot stream.\n")
  })
}
