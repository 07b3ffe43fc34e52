// The files that `--save` and `--daily` write, which never replace one that the command uses.
import csv
import server/scenarios { read_file, run_command, write_file }
import ../main { failure, with_tool, write_rows }
import ../samples

test "a saved plan is assessed just as it was planned" with scenarios {
  with_tool(() => {
    planned = run_command("plan pair.json --trials 50 --save plan.csv --daily planned.csv")
    expect planned.exit_code == 0
    expect run_command("assess pair.json plan.csv --daily assessed.csv") == planned

    daily = read_file("planned.csv") else panic("plan writes it")
    expect read_file("assessed.csv") == daily
    expect csv.rows(daily, ',').size == 61
  })
}

test "an output never replaces an input or the other output" with scenarios {
  with_tool(() => {
    write_rows("mine.csv", "")
    for (command, name) in [
      ("plan pair.json --trials 0 --save ./pair.json", "./pair.json"),
      ("plan pair.json --trials 0 --daily pair.json", "pair.json"),
      ("plan pair.json --trials 0 --save new.csv --daily new.csv", "new.csv"),
      ("plan pair.json --trials 0 --booked mine.csv --save ./mine.csv", "./mine.csv"),
      ("plan pair.json --trials 0 --booked mine.csv --daily mine.csv", "mine.csv"),
      ("assess pair.json mine.csv --daily mine.csv", "mine.csv"),
      ("assess pair.json mine.csv --daily pair.json", "pair.json"),
      ("assess pair.json new.csv --booked mine.csv --daily mine.csv", "mine.csv"),
    ] {
      expect run_command(command)
        == failure(2, "won't overwrite {name}, which this command also uses")
    }

    expect read_file("pair.json") == samples.pair.utf8_lossy()
    expect read_file("mine.csv") == "unit,first_day\n"
    expect read_file("new.csv") is some(saved) and saved.starts_with("unit,first_day,last_day\n")
  })
}

test "a file that the command says it won't overwrite is left alone" with scenarios {
  with_tool(() => {
    write_file("old.csv", "last month's")
    expect run_command("plan pair.json --trials 0 --save old.csv --daily old.csv")
      == failure(2, "won't overwrite old.csv, which this command also uses")
    expect read_file("old.csv") == "last month's"
  })
}

test "a command whose files clash changes none of them, and any other runs" with scenarios {
  names = ["pair.json", "mine.csv", "old.csv"]
  (first, second) = (each(names), each(names))
  (command, used) = each(
    ("plan pair.json --trials 0 --save {first} --daily ./{second}", ["pair.json", first, second]),
    ("assess pair.json mine.csv --daily ./{second}", ["pair.json", "mine.csv", second]),
  )

  with_tool(() => {
    write_rows("mine.csv", "")
    write_file("old.csv", "last month's")
    before = names.map(name => read_file(name))
    exit_code = run_command(command).exit_code
    if Set.of(used).size == used.size {
      expect exit_code == 0
    } else {
      expect exit_code == 2
      expect names.map(name => read_file(name)) == before
    }
  })
}

test "plan doesn't save over its bookings" with scenarios {
  with_tool(() => {
    write_rows("booked.csv", "B,2027-03-10\n")
    expect run_command("plan pair.json --booked booked.csv --save ./booked.csv")
      == failure(2, "won't overwrite ./booked.csv, which this command also uses")
    expect read_file("booked.csv") == "unit,first_day\nB,2027-03-10\n"
  })
}

test "assess refuses a wrong row before an output that would replace it" with scenarios {
  reason = "the unit has no bypass, so every day of it must be in a listed shutdown"
  with_tool(() => {
    write_rows("mine.csv", "A,2027-03-10\n")
    expect run_command("assess pair.json mine.csv --daily mine.csv")
      == failure(1, "mine.csv: can't clean A from 2027-03-10: {reason}")
    expect read_file("mine.csv") == "unit,first_day\nA,2027-03-10\n"
  })
}
