// The fixed intervals in a report: how many crews they use, and their late and early turns.
import server/scenarios { CommandResult, run_command }
import ../main { blackouts, with_tool, write_bypassed_pair, write_pair, write_rows }

const three_rows = "B,2027-03-13\nA,2027-03-26\nB,2027-04-05\n"

test "fixed intervals leave a second crew idle when that's cheaper" with scenarios {
  expected = """
    Next: clean B, starting 2027-03-13.

    Unit  First day   Last day     Cost  Plant
    B     2027-03-13  2027-03-14  3,000  running
    A     2027-03-26  2027-03-28  4,000  running
    B     2027-04-05  2027-04-06  3,000  running

    2027-03-01 to 2027-04-29  This calendar  Every 20 days  No cleaning
    Cleanings                             3              4            0
    Fuel (MWh)                       27,176         26,675       29,670
    Lost heat (MWh)                   4,461          4,060        6,456
    Lost production (t)                   0              0            0
    Days at furnace limit                 0              0            0
    Fuel cost                       815,279        800,243      890,111
    Lost production cost                  0              0            0
    Cleaning cost                    10,000         14,000            0
    Total cost                      825,279        814,243      890,111

    This calendar loses 11,036 (1.4%) against cleaning every 20 days.
    On its worst day, heat given up and heat gained differ by 0.000 W.

    """
  with_tool(() => {
    write_bypassed_pair([(`"crews": 1`, `"crews": 2`)])
    write_rows("mine.csv", three_rows)
    expect run_command("assess plant.json mine.csv --interval 20")
      == CommandResult { stdout: expected }
  })
}

test "fixed intervals use a second crew when that's cheaper" with scenarios {
  expected = """
    Next: clean B, starting 2027-03-31.

    Unit  First day   Last day     Cost  Plant
    B     2027-03-31  2027-04-01  3,000  shut down

    2027-03-01 to 2027-04-29  This calendar  Every 30 days  No cleaning
    Cleanings                             1              2            0
    Fuel (MWh)                       25,862         25,217       27,452
    Lost heat (MWh)                   4,562          4,046        5,834
    Lost production (t)                   0              0            0
    Days at furnace limit                 0              0            0
    Fuel cost                       775,866        756,508      823,561
    Lost production cost                  0              0            0
    Cleaning cost                     3,000          7,000            0
    Total cost                      778,866        763,508      823,561

    This calendar loses 15,358 (2.0%) against cleaning every 30 days.
    On its worst day, heat given up and heat gained differ by 0.000 W.

    """
  edits = [
    (`"crews": 1`, `"crews": 2`),
    ("true", "false"),
    ("[]", `[{"first": "2027-03-31", "last": "2027-04-03"}]`),
  ]
  with_tool(() => {
    write_bypassed_pair(edits)
    write_rows("mine.csv", "B,2027-03-31\n")
    expect run_command("assess plant.json mine.csv --interval 30")
      == CommandResult { stdout: expected }
  })
}

test "with no trials and a thousand crews, the plan is the cheapest fixed calendar" with scenarios {
  expected = """
    Next: clean B, starting 2027-03-13.

    Unit  First day   Last day     Cost  Plant
    B     2027-03-13  2027-03-14  3,000  running
    A     2027-03-15  2027-03-17  4,000  running
    B     2027-03-27  2027-03-28  3,000  running
    A     2027-03-29  2027-03-31  4,000  running
    B     2027-04-10  2027-04-11  3,000  running
    A     2027-04-12  2027-04-14  4,000  running

    2027-03-01 to 2027-04-29  This calendar  Every 14 days  No cleaning
    Cleanings                             6              6            0
    Fuel (MWh)                       26,423         26,423       29,670
    Lost heat (MWh)                   3,859          3,859        6,456
    Lost production (t)                   0              0            0
    Days at furnace limit                 0              0            0
    Fuel cost                       792,698        792,698      890,111
    Lost production cost                  0              0            0
    Cleaning cost                    21,000         21,000            0
    Total cost                      813,698        813,698      890,111

    This calendar saves 0 (0.0%) against cleaning every 14 days.
    On its worst day, heat given up and heat gained differ by 0.000 W.

    """
  with_tool(() => {
    write_bypassed_pair([(`"crews": 1`, `"crews": 1000`)])
    expect run_command("plan plant.json --trials 0") == CommandResult { stdout: expected }
  })
}

test "fewer crews are tried around bookings that use both" with scenarios {
  expected = """
    Next: nothing new to book.

    Unit  First day   Last day     Cost  Plant    Status
    A     2027-03-02  2027-03-04  4,000  running  booked
    B     2027-03-02  2027-03-03  3,000  running  booked
    B     2027-03-31  2027-04-01  3,000  running  booked

    2027-03-01 to 2027-04-29  This calendar  Every 20 days  Booked only
    Cleanings                             3              7            3
    Fuel (MWh)                       28,729         27,422       28,729
    Lost heat (MWh)                   5,703          4,658        5,703
    Lost production (t)                   0              0            0
    Days at furnace limit                 0              0            0
    Fuel cost                       861,864        822,669      861,864
    Lost production cost                  0              0            0
    Cleaning cost                    10,000         24,000       10,000
    Total cost                      871,864        846,669      871,864

    This calendar loses 25,195 (3.0%) against cleaning every 20 days.
    On its worst day, heat given up and heat gained differ by 0.000 W.

    """
  with_tool(() => {
    write_bypassed_pair([(`"crews": 1`, `"crews": 2`)], fields: blackouts([("04-08", "04-17")]))
    write_rows("booked.csv", "A,2027-03-02\nB,2027-03-02\nB,2027-03-31\n")
    write_rows("mine.csv", "")
    expect run_command("assess plant.json mine.csv --booked booked.csv --interval 20")
      == CommandResult { stdout: expected }
  })
}

test "a late turn is dropped when it doesn't pay" with scenarios {
  expected = """
    Next: clean B, starting 2027-03-13.

    Unit  First day   Last day     Cost  Plant
    B     2027-03-13  2027-03-14  3,000  running
    A     2027-03-26  2027-03-28  4,000  running
    B     2027-04-05  2027-04-06  3,000  running

    2027-03-01 to 2027-04-29  This calendar  Every 29 days  No cleaning
    Cleanings                             3              2            0
    Fuel (MWh)                       27,176         27,495       29,670
    Lost heat (MWh)                   4,461          4,716        6,456
    Lost production (t)                   0              0            0
    Days at furnace limit                 0              0            0
    Fuel cost                       815,279        824,839      890,111
    Lost production cost                  0              0            0
    Cleaning cost                    10,000          7,000            0
    Total cost                      825,279        831,839      890,111

    This calendar saves 6,560 (0.8%) against cleaning every 29 days.
    On its worst day, heat given up and heat gained differ by 0.000 W.

    """
  with_tool(() => {
    write_bypassed_pair()
    write_rows("mine.csv", three_rows)
    expect run_command("assess plant.json mine.csv --interval 29")
      == CommandResult { stdout: expected }
  })
}

test "a late turn is kept when it pays" with scenarios {
  expected = """
    Next: clean B, starting 2027-03-13.

    Unit  First day   Last day    Cost  Plant
    B     2027-03-13  2027-03-14   500  running
    A     2027-03-26  2027-03-28   500  running
    B     2027-04-05  2027-04-06   500  running

    2027-03-01 to 2027-05-19  This calendar  Every 55 days  No cleaning
    Cleanings                             3              2            0
    Fuel (MWh)                       37,530         38,289       41,024
    Lost heat (MWh)                   6,984          7,592        9,779
    Lost production (t)                   0              0            0
    Days at furnace limit                 0              0            0
    Fuel cost                     1,125,914      1,148,683    1,230,730
    Lost production cost                  0              0            0
    Cleaning cost                     1,500          1,000            0
    Total cost                    1,127,414      1,149,683    1,230,730

    This calendar saves 22,269 (1.9%) against cleaning every 55 days.
    On its worst day, heat given up and heat gained differ by 0.000 W.

    """
  with_tool(() => {
    write_bypassed_pair([("2027-04-29", "2027-05-19"), ("4000", "500"), ("3000", "500")])
    write_rows("mine.csv", three_rows)
    expect run_command("assess plant.json mine.csv --interval 55")
      == CommandResult { stdout: expected }
  })
}

test "a turn with just half an interval left is kept, though it doesn't pay" with scenarios {
  expected = """
    Next: nothing. No unit is cleaned in this period.

    2027-03-01 to 2027-04-29  This calendar  Every 40 days  No cleaning
    Cleanings                             0              2            0
    Fuel (MWh)                       29,670         27,788       29,670
    Lost heat (MWh)                   6,456          4,950        6,456
    Lost production (t)                   0              0            0
    Days at furnace limit                 0              0            0
    Fuel cost                       890,111        833,625      890,111
    Lost production cost                  0              0            0
    Cleaning cost                         0         80,000            0
    Total cost                      890,111        913,625      890,111

    This calendar saves 23,514 (2.6%) against cleaning every 40 days.
    On its worst day, heat given up and heat gained differ by 0.000 W.

    """
  with_tool(() => {
    write_bypassed_pair([("4000", "40000"), ("3000", "40000")])
    write_rows("mine.csv", "")
    expect run_command("assess plant.json mine.csv --interval 40")
      == CommandResult { stdout: expected }
  })
}

test "an interval whose only turn is late may clean nothing" with scenarios {
  expected = """
    Next: nothing. No unit is cleaned in this period.

    2027-03-01 to 2027-04-29  This calendar  Every 41 days  No cleaning
    Cleanings                             0              0            0
    Fuel (MWh)                       29,670         29,670       29,670
    Lost heat (MWh)                   6,456          6,456        6,456
    Lost production (t)                   0              0            0
    Days at furnace limit                 0              0            0
    Fuel cost                       890,111        890,111      890,111
    Lost production cost                  0              0            0
    Cleaning cost                         0              0            0
    Total cost                      890,111        890,111      890,111

    This calendar saves 0 (0.0%) against cleaning every 41 days.
    On its worst day, heat given up and heat gained differ by 0.000 W.

    """
  with_tool(() => {
    write_bypassed_pair([("4000", "40000"), ("3000", "40000")])
    write_rows("mine.csv", "")
    expect run_command("assess plant.json mine.csv --interval 41")
      == CommandResult { stdout: expected }
  })
}

test "the cheapest interval cleans nothing if one unit is too dear, though the other pays"
    with scenarios {
  expected = """
    Next: clean A, starting 2027-04-10.

    Unit  First day   Last day     Cost  Plant
    A     2027-04-10  2027-04-12  4,000  shut down

    2027-03-01 to 2027-04-29  This calendar  Every 42 days  No cleaning
    Cleanings                             1              0            0
    Fuel (MWh)                       28,463         30,148       30,148
    Lost heat (MWh)                   6,643          7,991        7,991
    Lost production (t)                   0              0            0
    Days at furnace limit                 0              0            0
    Fuel cost                       853,904        904,449      904,449
    Lost production cost                  0              0            0
    Cleaning cost                     4,000              0            0
    Total cost                      857,904        904,449      904,449

    This calendar saves 46,545 (5.1%) against cleaning every 42 days.
    On its worst day, heat given up and heat gained differ by 0.000 W.

    """
  with_tool(() => {
    write_pair([
      ("2027-03-31", "2027-04-10"),
      ("2027-04-03", "2027-04-13"),
      (`"name": "A",`, `"name": "A", "deposit_m2k_w": 0.004,`),
      ("3000", "90000"),
    ])
    write_rows("mine.csv", "A,2027-04-10\n")
    expect run_command("assess plant.json mine.csv") == CommandResult { stdout: expected }
  })
}

test "an early turn uses a shutdown at the front of the period" with scenarios {
  expected = """
    Next: clean A, starting 2027-03-03.

    Unit  First day   Last day     Cost  Plant
    A     2027-03-03  2027-03-05  4,000  shut down
    B     2027-03-18  2027-03-19  3,000  running
    A     2027-03-31  2027-04-02  4,000  shut down
    B     2027-04-10  2027-04-11  3,000  running

    2027-03-01 to 2027-04-29  This calendar  Every 28 days  No cleaning
    Cleanings                             4              3            0
    Fuel (MWh)                       22,859         23,386       28,201
    Lost heat (MWh)                   3,311          3,733        7,585
    Lost production (t)                   0              0            0
    Days at furnace limit                 0              0            0
    Fuel cost                       685,762        701,581      846,028
    Lost production cost                  0              0            0
    Cleaning cost                    14,000         11,000            0
    Total cost                      699,762        712,581      846,028

    This calendar saves 12,819 (1.8%) against cleaning every 28 days.
    On its worst day, heat given up and heat gained differ by 0.000 W.

    """
  with_tool(() => {
    write_pair([
      (`"shutdowns": [`, `"shutdowns": [{"first": "2027-03-03", "last": "2027-03-06"}, `),
      (`"name": "A",`, `"name": "A", "deposit_m2k_w": 0.005,`),
    ])
    write_rows("mine.csv", "A,2027-03-03\nB,2027-03-18\nA,2027-03-31\nB,2027-04-10\n")
    expect run_command("assess plant.json mine.csv --interval 28")
      == CommandResult { stdout: expected }
  })
}

test "an early turn is dropped when it doesn't pay" with scenarios {
  expected = """
    Next: clean B, starting 2027-03-18.

    Unit  First day   Last day     Cost  Plant
    B     2027-03-18  2027-03-19  3,000  running
    A     2027-03-31  2027-04-02  4,000  shut down
    B     2027-04-10  2027-04-11  3,000  running

    2027-03-01 to 2027-04-29  This calendar  Every 28 days  No cleaning
    Cleanings                             3              2            0
    Fuel (MWh)                       22,809         23,366       25,254
    Lost heat (MWh)                   3,271          3,717        5,227
    Lost production (t)                   0              0            0
    Days at furnace limit                 0              0            0
    Fuel cost                       684,265        700,972      757,623
    Lost production cost                  0              0            0
    Cleaning cost                    10,000          7,000            0
    Total cost                      694,265        707,972      757,623

    This calendar saves 13,707 (1.9%) against cleaning every 28 days.
    On its worst day, heat given up and heat gained differ by 0.000 W.

    """
  with_tool(() => {
    write_pair([
      (`"shutdowns": [`, `"shutdowns": [{"first": "2027-03-01", "last": "2027-03-04"}, `),
    ])
    write_rows("mine.csv", "B,2027-03-18\nA,2027-03-31\nB,2027-04-10\n")
    expect run_command("assess plant.json mine.csv --interval 28")
      == CommandResult { stdout: expected }
  })
}
