// The cleanings in the `--booked` file, which can no longer move.
import random
import server/scenarios { CommandResult, read_file, run_command }
import ../drawn
import ../main { blackouts, with_tool, write_pair, write_rows }
import ../model { Cleaning }
import ./against_model { check_assess, check_plan, write_cleanings }

test "plan marks each cleaning as under way, booked or new, and saves them all" with scenarios {
  expected = """
    Next: clean B, starting 2027-03-22.

    Unit  First day   Last day     Cost  Plant      Status
    B     2027-02-28  2027-03-01  3,000  running    under way
    B     2027-03-09  2027-03-10  3,000  running    booked
    B     2027-03-22  2027-03-23  3,000  running    new
    A     2027-03-31  2027-04-02  4,000  shut down  new
    B     2027-04-14  2027-04-15  3,000  running    new

    2027-03-01 to 2027-04-29  This calendar  Every 21 days  Booked only
    Cleanings                             5              5            2
    Fuel (MWh)                       24,642         24,642       26,745
    Lost heat (MWh)                   3,586          3,586        5,268
    Lost production (t)                   0              0            0
    Days at furnace limit                 0              0            0
    Fuel cost                       739,265        739,265      802,364
    Lost production cost                  0              0            0
    Cleaning cost                    16,000         16,000        6,000
    Total cost                      755,265        755,265      808,364

    This calendar saves 0 (0.0%) against cleaning every 21 days.
    On its worst day, heat given up and heat gained differ by 0.000 W.

    """
  with_tool(() => {
    write_pair(fields: `"notice_days": 10, ` + blackouts([("04-09", "04-13")]))
    write_rows("booked.csv", "B,2027-02-28\nB,2027-03-09\n")
    expect run_command("plan plant.json --booked booked.csv --trials 0 --save saved.csv")
      == CommandResult { stdout: expected }
    expect read_file("saved.csv") is some(saved)
      and saved.lines()[1..4]
        == ["B,2027-02-28,2027-03-01", "B,2027-03-09,2027-03-10", "B,2027-03-22,2027-03-23"]
    expect run_command("assess plant.json saved.csv --booked booked.csv")
      == CommandResult { stdout: expected }
  })
}

test "a plan with no room for anything new is just its bookings" with scenarios {
  expected = """
    Next: nothing new to book.

    Unit  First day   Last day     Cost  Plant      Status
    A     2027-02-27  2027-03-01  4,000  shut down  under way
    B     2027-04-28  2027-04-29  3,000  running    booked

    2027-03-01 to 2027-04-29  This calendar  Every 7 days  Booked only
    Cleanings                             2             2            2
    Fuel (MWh)                       28,703        28,703       28,703
    Lost heat (MWh)                   6,259         6,259        6,259
    Lost production (t)                   0             0            0
    Days at furnace limit                 0             0            0
    Fuel cost                       861,101       861,101      861,101
    Lost production cost                  0             0            0
    Cleaning cost                     7,000         7,000        7,000
    Total cost                      868,101       868,101      868,101

    This calendar saves 0 (0.0%) against cleaning every 7 days.
    On its worst day, heat given up and heat gained differ by 0.000 W.

    """
  with_tool(() => {
    write_pair(
      edits: [
        ("2027-03-31", "2027-03-01"),
        ("2027-04-03", "2027-03-02"),
        (`"name": "A",`, `"name": "A", "deposit_m2k_w": 0.004,`),
      ],
      fields: `"notice_days": 60,`,
    )
    write_rows("booked.csv", "A,2027-02-27\nB,2027-04-28\n")
    expect run_command("plan plant.json --booked booked.csv") == CommandResult { stdout: expected }
  })
}

test "a booked file with nothing left in it changes just the report's headings" with scenarios {
  with_tool(() => {
    write_rows("booked.csv", "B,2027-02-27\n")
    usual = run_command("plan pair.json --trials 50").stdout
    booked = run_command("plan pair.json --trials 50 --booked booked.csv").stdout
    expect booked.words().filter(word => word != "new" and word != "Status")
      == usual.replace("No cleaning", "Booked only").words().list()
    expect booked.contains("  Status\n")

    write_pair(fields: `"notice_days": 60,`)
    expect run_command("plan plant.json --trials 0 --booked booked.csv").stdout
      .starts_with("Next: nothing. No unit is cleaned in this period.\n")
  })
}

test "assess prices the bookings together with its calendar's other rows" with scenarios {
  expected = """
    Next: clean A, starting 2027-03-31.

    Unit  First day   Last day     Cost  Plant      Status
    B     2027-02-28  2027-03-01  3,000  running    under way
    B     2027-03-26  2027-03-27  3,000  running    booked
    A     2027-03-31  2027-04-02  4,000  shut down  new
    B     2027-04-12  2027-04-13  3,000  running    new

    2027-03-01 to 2027-04-29  This calendar  Every 20 days  Booked only
    Cleanings                             4              4            2
    Fuel (MWh)                       24,944         24,987       26,116
    Lost heat (MWh)                   3,827          3,862        4,765
    Lost production (t)                   0              0            0
    Days at furnace limit                 0              0            0
    Fuel cost                       748,324        749,612      783,491
    Lost production cost                  0              0            0
    Cleaning cost                    13,000         13,000        6,000
    Total cost                      761,324        762,612      789,491

    This calendar saves 1,288 (0.2%) against cleaning every 20 days.
    On its worst day, heat given up and heat gained differ by 0.000 W.

    """
  with_tool(() => {
    write_pair()
    rows = "A,2027-02-26,2027-02-28\nB,2027-02-28,2027-03-01\nB,2027-03-26,2027-03-27\n"
    write_rows("booked.csv", rows, columns: "unit,first_day,last_day")
    write_rows("mine.csv", "B,2027-03-26\nA,2027-03-31\nB,2027-04-12\n")
    expect run_command("assess plant.json mine.csv --booked booked.csv --interval 20")
      == CommandResult { stdout: expected }
  })
}

test "a plan keeps each booking once, and is assessed just as it was planned" (seed: Int)
    with scenarios {
  var rng = random.new(seed)
  site = drawn.restricted_site(edit rng)
  booked = drawn.booked(site, edit rng)
  interval = rng.between(2, 9)
  with_tool(() => { _ = check_plan(site, booked, "--interval {interval}") })
}

test "assess takes just the bookings and new rows that keep the rules, and prices each once" (
  seed: Int,
) with scenarios {
  var rng = random.new(seed)
  site = drawn.restricted_site(edit rng)
  with_tool(() => {
    // Each try adds a row to one of the two files, and the calendar may also repeat a booked row.
    var taken = List<Cleaning>()
    for _ in 0..6 {
      rows = taken + [Cleaning { ..drawn.booked_row(site, edit rng), is_new: rng.chance(0.4) }]
      booked = rows.filter(row => not row.is_new)
      write_cleanings("booked.csv", booked)
      write_cleanings("mine.csv", rows.filter(row => row.is_new or rng.chance(0.5)))

      cleanings = booked.filter(row => site.dates_of(row).last >= site.period.first)
        + rows.filter(row => row.is_new and not booked.has(Cleaning { ..row, is_new: false }))
      if check_assess(site, cleanings, has_booked: true) { taken = rows }
    }
  })
}
