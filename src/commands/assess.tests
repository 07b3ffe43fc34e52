// `assess` checks and prices a calendar that the user wrote.
import random
import server/scenarios { CommandResult, run_command, write_file }
import ../drawn
import ../forecast { Forecast }
import ../main { failure, with_tool, write_rows }
import ../model { Cleaning }
import ../plant
import ../samples
import ../train { Train }
import ./against_model { check_assess, write_cleanings }

test "assess prices a calendar beside fixed intervals" with scenarios {
  expected = """
    Next: clean B, starting 2027-03-16.

    Unit  First day   Last day     Cost  Plant
    B     2027-03-16  2027-03-17  3,000  running
    A     2027-04-01  2027-04-03  4,000  shut down

    2027-03-01 to 2027-04-29  This calendar  Every 25 days  No cleaning
    Cleanings                             2              2            0
    Fuel (MWh)                       25,356         25,196       26,874
    Lost heat (MWh)                   4,199          4,087        5,626
    Lost production (t)                 636            876        3,825
    Days at furnace limit                 5              2           25
    Fuel cost                       760,679        755,879      806,214
    Lost production cost             15,895         21,890       95,636
    Cleaning cost                     7,000          7,000            0
    Total cost                      783,574        784,769      901,850

    This calendar saves 1,195 (0.2%) against cleaning every 25 days.
    On its worst day, heat given up and heat gained differ by 0.000 W.

    """
  with_tool(() => {
    write_rows("mine.csv", "A,2027-04-01\nB,2027-03-16\n")
    expect run_command("assess pair.json mine.csv --interval 25")
      == CommandResult { stdout: expected }
  })
}

test "two crews may start together, and clean across the edge of a shutdown" with scenarios {
  expected = """
    Next: clean A and B, starting 2027-03-30.

    Unit  First day   Last day     Cost  Plant
    A     2027-03-30  2027-04-01  4,000  partly shut down
    B     2027-03-30  2027-03-31  3,000  partly shut down
    B     2027-04-14  2027-04-15  3,000  running

    2027-03-01 to 2027-04-29  This calendar  Every 25 days  No cleaning
    Cleanings                             3              2            0
    Fuel (MWh)                       24,770         25,365       26,874
    Lost heat (MWh)                   3,838          4,221        5,626
    Lost production (t)               2,252            852        3,825
    Days at furnace limit                 3              3           25
    Fuel cost                       743,100        760,938      806,214
    Lost production cost             56,306         21,310       95,636
    Cleaning cost                    10,000          7,000            0
    Total cost                      809,406        789,248      901,850

    This calendar loses 20,158 (2.6%) against cleaning every 25 days.
    On its worst day, heat given up and heat gained differ by 0.000 W.

    """
  edits = [(`"crews": 1`, `"crews": 2`), ("false", "true")]
  with_tool(() => {
    write_file("plant.json", samples.edited(samples.pair, edits))
    write_rows("mine.csv", "A,2027-03-30\nB,2027-03-30\nB,2027-04-14\n")
    expect run_command("assess plant.json mine.csv --interval 25")
      == CommandResult { stdout: expected }
  })
}

test "assess refuses a calendar that breaks a rule" with scenarios {
  with_tool(() => {
    write_rows("mine.csv", "A,2027-04-01\nB,2027-04-03\n")
    expect run_command("assess pair.json mine.csv")
      == failure(1, "mine.csv: can't clean B from 2027-04-03: no crew is free on every day of it")
    expect run_command("assess pair.json mine.csv --interval 0").exit_code == 2
  })
}

test "the report gives the worst imbalance of the calendar that it prints" with scenarios {
  source = samples.edited(samples.huge_pair(), [
    (`"crews": 1`, `"crews": 2`),
    (`false, "cleaning_days": 3`, `true, "cleaning_days": 60`),
    (`"cleaning_days": 2`, `"cleaning_days": 60`),
  ])
  huge = Train(plant.parse(source))
  worst = Forecast(huge, samples.no_cleanings(huge)).totals.worst_imbalance_w
  expect worst > 0.001

  // With both units out all the time there's no heat to round, unlike in the other two columns.
  with_tool(() => {
    write_file("huge.json", source)
    for (rows, gap) in [("", worst), ("A,2027-03-01\nB,2027-03-01\n", 0.0)] {
      write_rows("mine.csv", rows)
      assessed = run_command("assess huge.json mine.csv --interval 60")
      expect assessed.stdout.ends_with("differ by {gap.to_fixed(3)} W.\n")
    }
  })
}

test "assess takes just the calendars that keep the file's rules, and prices their rows" (seed: Int)
    with scenarios {
  var rng = random.new(seed)
  site = drawn.restricted_site(edit rng)
  with_tool(() => {
    // Each try adds a row to those that have been taken so far.
    var taken = List<Cleaning>()
    for _ in 0..6 {
      unit = site.units[rng.below(site.units.size)].name
      rows = taken + [Cleaning { unit, first_day: drawn.date_of(rng.between(-1, drawn.days)) }]
      write_cleanings("mine.csv", rows)
      if check_assess(site, rows, has_booked: false) { taken = rows }
    }
  })
}
