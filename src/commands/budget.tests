// `--budget` limits what a calendar spends on cleanings, and may cut the fixed intervals short.
import random
import server/scenarios { CommandResult, read_file, run_command }
import ../calendar { Length }
import ../drawn
import ../main { failure, with_tool, write_pair, write_rows }
import ../priced
import ./against_model { check_plan, figures }

// Each cleaning takes two days, and A's fits the shutdown just once. The bookings cost 7,000, since
// the first row is skipped, and mine.csv adds 6,000.
fn with_budget_files(scene: fn()) {
  with_tool(() => {
    write_pair([("2027-04-03", "2027-04-01"), (`"cleaning_days": 3`, `"cleaning_days": 2`)])
    write_rows("booked.csv", "B,2027-02-09\nB,2027-02-28\nA,2027-03-31\n")
    write_rows("mine.csv", "B,2027-02-09\nA,2027-03-31\nB,2027-03-15\nB,2027-04-14\n")
    scene()
  })
}

test "a budget is a whole number, 0 or more" with scenarios {
  command = each("assess plant.json mine.csv --booked booked.csv", "plan plant.json --trials 0")
  with_budget_files(() => {
    for amount in ["-1", "13000.5", "13000.0", "13,000", "13_000", "1e6", "0x4000", "lots", ""] {
      refused = run_command("{command} --budget={amount}")
      expect refused.exit_code == 2 and refused.stdout == "" and refused.stderr.contains("--budget")
    }

    expect run_command("{command} --budget {Int.max_value()}").stdout
      .contains(" of the budget of 9,223,372,036,854,775,807.\n")
    expect run_command("balance plant.json --budget 13000").exit_code == 2
  })
}

test "a command that's over the budget gives both amounts, and writes nothing" with scenarios {
  (command, message) = each(
    (
      "assess plant.json mine.csv --booked booked.csv --budget 12999 --interval 60",
      "the cleanings, with any bookings, cost 13,000, which is over the budget of 12,999",
    ),
    (
      "assess plant.json mine.csv --booked booked.csv --budget 6999",
      "the bookings alone cost 7,000, which is over the budget of 6,999",
    ),
    (
      "plan plant.json --booked booked.csv --budget 6999",
      "the bookings alone cost 7,000, which is over the budget of 6,999",
    ),
  )
  with_budget_files(() => {
    expect run_command(command) == failure(1, message)
    save = if command.starts_with("plan") { " --save saved.csv" } else { "" }
    expect run_command("{command} --daily daily.csv{save}") == failure(1, message)
    expect read_file("daily.csv") is none and read_file("saved.csv") is none
  })
}

test "assess takes a calendar that spends exactly the budget, and counts each booking once"
    with scenarios {
  expected = """
    Next: clean B, starting 2027-03-15.

    Unit  First day   Last day     Cost  Plant      Status
    B     2027-02-28  2027-03-01  3,000  running    under way
    B     2027-03-15  2027-03-16  3,000  running    new
    A     2027-03-31  2027-04-01  4,000  shut down  booked
    B     2027-04-14  2027-04-15  3,000  running    new

    2027-03-01 to 2027-04-29  This calendar  Every 25 days  Booked only
    Cleanings                             4              4            2
    Fuel (MWh)                       25,860         26,006       27,624
    Lost heat (MWh)                   3,984          4,101        5,395
    Lost production (t)                   0              0            0
    Days at furnace limit                 0              0            0
    Fuel cost                       775,788        780,172      828,730
    Lost production cost                  0              0            0
    Cleaning cost                    13,000         13,000        7,000
    Total cost                      788,788        793,172      835,730

    This calendar saves 4,384 (0.6%) against cleaning every 25 days.
    Cleanings use 13,000 of the budget of 13,000.
    On its worst day, heat given up and heat gained differ by 0.000 W.

    """
  with_budget_files(() => {
    expect run_command(
      "assess plant.json mine.csv --booked booked.csv --budget 13000 --interval 25"
    ) == CommandResult { stdout: expected }
  })
}

test "a budget with room to spare adds just its line to the report" with scenarios {
  expected = """
    Next: clean B, starting 2027-03-21.

    Unit  First day   Last day     Cost  Plant
    B     2027-03-21  2027-03-22  3,000  running

    2027-03-01 to 2027-04-29  This calendar  Every 14 days  No cleaning
    Cleanings                             1              4            0
    Fuel (MWh)                       27,124         25,450       28,559
    Lost heat (MWh)                   4,995          3,656        6,143
    Lost production (t)                   0              0            0
    Days at furnace limit                 0              0            0
    Fuel cost                       813,712        763,503      856,763
    Lost production cost                  0              0            0
    Cleaning cost                     3,000         13,000            0
    Total cost                      816,712        776,503      856,763

    This calendar loses 40,209 (5.2%) against cleaning every 14 days.
    Cleanings use 3,000 of the budget of 1,000,000.
    On its worst day, heat given up and heat gained differ by 0.000 W.

    """
  with_budget_files(() => {
    write_rows("mine.csv", "B,2027-03-21\n")
    expect run_command("assess plant.json mine.csv --budget 1000000")
      == CommandResult { stdout: expected }
  })
}

test "with a budget of 0, nothing is cleaned" with scenarios {
  expected = """
    Next: nothing. No unit is cleaned in this period.

    2027-03-01 to 2027-04-29  This calendar  Every 60 days  No cleaning
    Cleanings                             0              0            0
    Fuel (MWh)                       28,559         28,559       28,559
    Lost heat (MWh)                   6,143          6,143        6,143
    Lost production (t)                   0              0            0
    Days at furnace limit                 0              0            0
    Fuel cost                       856,763        856,763      856,763
    Lost production cost                  0              0            0
    Cleaning cost                         0              0            0
    Total cost                      856,763        856,763      856,763

    This calendar saves 0 (0.0%) against cleaning every 60 days.
    Cleanings use 0 of the budget of 0.
    On its worst day, heat given up and heat gained differ by 0.000 W.

    """
  with_budget_files(() => {
    expect run_command("plan plant.json --budget 0 --interval 60")
      == CommandResult { stdout: expected }
  })
}

test "a plan needn't spend its whole budget" with scenarios {
  expected = """
    Next: clean B, starting 2027-03-14.

    Unit  First day   Last day     Cost  Plant
    B     2027-03-14  2027-03-15  3,000  running
    B     2027-03-31  2027-04-01  3,000  shut down

    2027-03-01 to 2027-04-29  This calendar  Every 60 days  No cleaning
    Cleanings                             2              1            0
    Fuel (MWh)                       26,309         27,600       28,559
    Lost heat (MWh)                   4,343          5,376        6,143
    Lost production (t)                   0              0            0
    Days at furnace limit                 0              0            0
    Fuel cost                       789,268        828,002      856,763
    Lost production cost                  0              0            0
    Cleaning cost                     6,000          4,000            0
    Total cost                      795,268        832,002      856,763

    This calendar saves 36,734 (4.4%) against cleaning every 60 days.
    Cleanings use 6,000 of the budget of 6,999.
    On its worst day, heat given up and heat gained differ by 0.000 W.

    """
  with_budget_files(() => {
    expect run_command("plan plant.json --budget 6999 --interval 60")
      == CommandResult { stdout: expected }
  })
}

test "a plan may spend exactly its budget" with scenarios {
  expected = """
    Next: clean B, starting 2027-03-18.

    Unit  First day   Last day     Cost  Plant
    B     2027-03-18  2027-03-19  3,000  running
    A     2027-03-31  2027-04-01  4,000  shut down
    B     2027-04-10  2027-04-11  3,000  running

    2027-03-01 to 2027-04-29  This calendar  Every 30 days  No cleaning
    Cleanings                             3              2            0
    Fuel (MWh)                       25,674         26,376       28,559
    Lost heat (MWh)                   3,836          4,397        6,143
    Lost production (t)                   0              0            0
    Days at furnace limit                 0              0            0
    Fuel cost                       770,232        791,286      856,763
    Lost production cost                  0              0            0
    Cleaning cost                    10,000          7,000            0
    Total cost                      780,232        798,286      856,763

    This calendar saves 18,054 (2.3%) against cleaning every 30 days.
    Cleanings use 10,000 of the budget of 10,000.
    On its worst day, heat given up and heat gained differ by 0.000 W.

    """
  with_budget_files(() => {
    expect run_command("plan plant.json --budget 10000 --interval 30")
      == CommandResult { stdout: expected }
  })
}

test "a plan spends what its bookings leave of the budget" with scenarios {
  expected = """
    Next: clean B, starting 2027-03-25.

    Unit  First day   Last day     Cost  Plant      Status
    B     2027-02-28  2027-03-01  3,000  running    under way
    B     2027-03-25  2027-03-26  3,000  running    new
    A     2027-03-31  2027-04-01  4,000  shut down  booked

    2027-03-01 to 2027-04-29  This calendar  Every 60 days  Booked only
    Cleanings                             3              2            2
    Fuel (MWh)                       26,420         27,624       27,624
    Lost heat (MWh)                   4,432          5,395        5,395
    Lost production (t)                   0              0            0
    Days at furnace limit                 0              0            0
    Fuel cost                       792,600        828,730      828,730
    Lost production cost                  0              0            0
    Cleaning cost                    10,000          7,000        7,000
    Total cost                      802,600        835,730      835,730

    This calendar saves 33,130 (4.0%) against cleaning every 60 days.
    Cleanings use 10,000 of the budget of 10,000.
    On its worst day, heat given up and heat gained differ by 0.000 W.

    """
  with_budget_files(() => {
    expect run_command("plan plant.json --booked booked.csv --budget 10000 --interval 60")
      == CommandResult { stdout: expected }
  })
}

test "the report says that the cheapest interval runs out of money" with scenarios {
  expected = """
    Next: clean B, starting 2027-03-14.

    Unit  First day   Last day     Cost  Plant
    B     2027-03-14  2027-03-15  3,000  running
    B     2027-04-02  2027-04-03  3,000  shut down

    2027-03-01 to 2027-04-29  This calendar  Every 14 days  No cleaning
    Cleanings                             2              2            0
    Fuel (MWh)                       25,283         25,538       27,452
    Lost heat (MWh)                   4,099          4,302        5,834
    Lost production (t)                   0              0            0
    Days at furnace limit                 0              0            0
    Fuel cost                       758,494        766,126      823,561
    Lost production cost                  0              0            0
    Cleaning cost                     6,000          6,000            0
    Total cost                      764,494        772,126      823,561

    This calendar saves 7,632 (1.0%) against cleaning every 14 days.
    Cleanings use 6,000 of the budget of 6,000.
    Cleaning every 14 days runs out of money, and leaves out 2 cleanings.
    On its worst day, heat given up and heat gained differ by 0.000 W.

    """
  with_tool(() => {
    write_pair()
    write_rows("mine.csv", "B,2027-03-14\nB,2027-04-02\n")
    expect run_command("assess plant.json mine.csv --budget 6000")
      == CommandResult { stdout: expected }
  })
}

test "a named interval pays for a later booking before it runs out of money" with scenarios {
  expected = """
    Next: clean B, starting 2027-03-18.

    Unit  First day   Last day     Cost  Plant      Status
    B     2027-03-18  2027-03-19  3,000  running    new
    A     2027-03-31  2027-04-02  4,000  shut down  booked
    B     2027-04-10  2027-04-11  3,000  running    new

    2027-03-01 to 2027-04-29  This calendar  Every 11 days  Booked only
    Cleanings                             3              3            1
    Fuel (MWh)                       24,716         25,047       26,529
    Lost heat (MWh)                   3,645          3,909        5,095
    Lost production (t)                   0              0            0
    Days at furnace limit                 0              0            0
    Fuel cost                       741,474        751,401      795,866
    Lost production cost                  0              0            0
    Cleaning cost                    10,000         10,000        4,000
    Total cost                      751,474        761,401      799,866

    This calendar saves 9,927 (1.3%) against cleaning every 11 days.
    Cleanings use 10,000 of the budget of 10,000.
    Cleaning every 11 days runs out of money, and leaves out 2 cleanings.
    On its worst day, heat given up and heat gained differ by 0.000 W.

    """
  with_tool(() => {
    write_pair()
    write_rows("booked.csv", "A,2027-03-31\n")
    write_rows("mine.csv", "B,2027-03-18\nB,2027-04-10\n")
    expect run_command(
      "assess plant.json mine.csv --booked booked.csv --budget 10000 --interval 11"
    ) == CommandResult { stdout: expected }
  })
}

test "a budget that's 1 short leaves out 1 cleaning" with scenarios {
  expected = """
    Next: clean B, starting 2027-03-18.

    Unit  First day   Last day     Cost  Plant
    B     2027-03-18  2027-03-19  3,000  running
    A     2027-03-31  2027-04-02  4,000  shut down

    2027-03-01 to 2027-04-29  This calendar  Every 20 days  No cleaning
    Cleanings                             2              2            0
    Fuel (MWh)                       25,394         25,342       27,452
    Lost heat (MWh)                   4,187          4,146        5,834
    Lost production (t)                   0              0            0
    Days at furnace limit                 0              0            0
    Fuel cost                       761,806        760,260      823,561
    Lost production cost                  0              0            0
    Cleaning cost                     7,000          7,000            0
    Total cost                      768,806        767,260      823,561

    This calendar loses 1,546 (0.2%) against cleaning every 20 days.
    Cleanings use 7,000 of the budget of 9,999.
    Cleaning every 20 days runs out of money, and leaves out 1 cleaning.
    On its worst day, heat given up and heat gained differ by 0.000 W.

    """
  with_tool(() => {
    write_pair()
    write_rows("mine.csv", "B,2027-03-18\nA,2027-03-31\n")
    expect run_command("assess plant.json mine.csv --budget 9999 --interval 20")
      == CommandResult { stdout: expected }
  })
}

test "a plan's report counts what's left out with commas, and 1 day in the singular"
    with scenarios {
  (command, line) = each(
    (
      "plan refinery.json --trials 0 --budget 800000 --interval 154",
      "Cleaning every 154 days runs out of money, and leaves out 17 cleanings.",
    ),
    (
      "plan plant.json --trials 0 --budget 0 --interval 1",
      "Cleaning every 1 day runs out of money, and leaves out 1,520 cleanings.",
    ),
    (
      "plan plant.json --trials 0 --budget 0 --interval 1000",
      "Cleaning every 1,000 days runs out of money, and leaves out 1 cleaning.",
    ),
  )
  with_tool(() => {
    // A fits no shutdown, and B takes one day.
    write_pair([
      ("2027-04-29", "2031-04-29"),
      (`"cleaning_days": 3`, `"cleaning_days": 9`),
      (`"cleaning_days": 2`, `"cleaning_days": 1`),
    ])
    expect run_command(command).stdout.contains("0.\n{line}\nOn its worst day")
  })
}

test "a plan keeps within its budget, and is assessed just as it was planned" (seed: Int)
    with scenarios {
  var rng = random.new(seed)
  site = drawn.restricted_site(edit rng)
  booked = drawn.booked(site, edit rng)
  limit = drawn.budget(site, booked, edit rng)
  given = if rng.chance(0.7) { Length.of(rng.between(1, 9)) } else { none }
  interval = if given is some(days) { " --interval {days}" } else { "" }
  with_tool(() => {
    (output, cleanings) = check_plan(site, booked, "--budget {limit}{interval}")
    spent = site.spending(cleanings)
    expect spent <= limit and figures(output, "Cleaning cost")[1] <= F64(limit)
    line = "Cleanings use {spent.with_commas()} of the budget of {limit.with_commas()}."

    // The next line says that the fixed intervals were cut short, if they were and only then.
    fixed = priced.cheapest_fixed(site, booked, given, limit)
    expect figures(output, "Total cost")[1] == F64(fixed.forecast.costs.total())
    every_days = if fixed.interval == 1 { "1 day" } else { "{fixed.interval} days" }
    shortfall = match fixed.left_out {
      0 => ""
      1 => "Cleaning every {every_days} runs out of money, and leaves out 1 cleaning.\n"
      else => "Cleaning every {every_days} runs out of money, and leaves out {fixed.left_out} cleanings.\n"
    }

    expect output.contains(".\n{line}\n{shortfall}On its worst day")

    assess_within =
      "assess site.json plan.csv --booked booked.csv --daily daily.csv{interval} --budget"
    expect run_command("{assess_within} {spent}").exit_code == 0
    if spent > 0 {
      expect run_command("{assess_within} {spent - 1}").exit_code == 1
    }
  })
}
