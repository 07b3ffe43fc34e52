// No cleaning has a day in a blackout, and no new one starts within the notice.
import server/scenarios { CommandResult, run_command }
import ../main { blackouts, failure, with_tool, write_pair, write_rows }

test "assess names the blackout or the notice that a row breaks" with scenarios {
  (date, reason) = each(
    ("2027-03-09", "it starts within the notice"),
    ("2027-03-14", "it starts within the notice, and has a day in a blackout"),
    ("2027-03-15", "it has a day in a blackout"),
  )
  with_tool(() => {
    write_pair(fields: `"notice_days": 14, ` + blackouts([("03-15", "03-15")]))
    write_rows("mine.csv", "B,{date}\n")
    expect run_command("assess plant.json mine.csv")
      == failure(1, "mine.csv: can't clean B from {date}: {reason}")
  })
}

test "a booking in a blackout is refused, even during a shutdown" with scenarios {
  with_tool(() => {
    write_pair(fields: blackouts([("04-02", "04-02")]))
    write_rows("booked.csv", "A,2027-03-31\n")
    expect run_command("plan plant.json --booked booked.csv")
      == failure(1, "booked.csv: can't clean A from 2027-03-31: it has a day in a blackout")
    expect run_command("plan plant.json --booked x") == failure(2, `"x": no such file or folder`)
  })
}

test "a booking is exempt from the notice, and a new row isn't" with scenarios {
  with_tool(() => {
    write_pair(fields: `"notice_days": 14,`)
    write_rows("booked.csv", "B,2027-03-03\n")
    write_rows("mine.csv", "B,2027-03-03\nB,2027-03-14\n")
    expect run_command("assess plant.json mine.csv --booked booked.csv")
      == failure(1, "mine.csv: can't clean B from 2027-03-14: it starts within the notice")
  })
}

test "the fixed intervals keep to the blackouts and the notice" with scenarios {
  expected = """
    Next: clean B, starting 2027-03-24.

    Unit  First day   Last day     Cost  Plant
    B     2027-03-24  2027-03-25  3,000  running
    A     2027-04-01  2027-04-03  4,000  shut down
    B     2027-04-15  2027-04-16  3,000  running

    2027-03-01 to 2027-04-29  This calendar  Every 21 days  No cleaning
    Cleanings                             3              3            0
    Fuel (MWh)                       24,799         24,799       27,452
    Lost heat (MWh)                   3,711          3,711        5,834
    Lost production (t)                   0              0            0
    Days at furnace limit                 0              0            0
    Fuel cost                       743,962        743,962      823,561
    Lost production cost                  0              0            0
    Cleaning cost                    10,000         10,000            0
    Total cost                      753,962        753,962      823,561

    This calendar saves 0 (0.0%) against cleaning every 21 days.
    On its worst day, heat given up and heat gained differ by 0.000 W.

    """
  with_tool(() => {
    write_pair(fields: `"notice_days": 23, ` + blackouts([("03-29", "03-31"), ("04-10", "04-14")]))
    expect run_command("plan plant.json --trials 0") == CommandResult { stdout: expected }
  })
}
