// The command line: reads the files, runs a command and prints its report.
import cli
import io
import system
import ./calendar { Calendar, Length }
import ./calendar_file
import ./forecast { Forecast }
import ./furnace
import ./intervals { Baseline }
import ./plant
import ./report
import ./search
import ./train { Train }

// Plans the cleaning of a refinery's crude preheat train.
type Command =
  | plan(plant: cli.File, Planning)  // find a cheap cleaning calendar
  | assess(plant: cli.File, calendar: cli.File, Comparing)  // check and price your own calendar
  | balance(plant: cli.File)  // show the temperatures with today's deposits

data Planning {
  interval: Length?,      // the fixed interval to compare with, in place of the cheapest
  trials: Size = 10_000,  // how many calendars to try
  seed: Int = 1,          // another seed tries other calendars
}

data Comparing {
  interval: Length?,  // the fixed interval to compare with, in place of the cheapest
}

Command is cli.Cli
Planning is cli.Cli { interval as "--interval DAYS" }
Comparing is cli.Cli { interval as "--interval DAYS" }

// Returns the report.
fn run(command: Command) -> Text {
  match command {
    :plan(file, options) => plan(read_train(file), options)
    :assess(file, calendar, options) => assess(read_train(file), calendar, options)
    :balance(file) => balance(read_train(file))
  }
}

fn read_train(file: cli.File) -> Train {
  source = io.read(file.path())
  Train(plant.parse(source) catch e { fail found_in(file, e) })
}

fn found_in(file: cli.File, problem: plant.Invalid) -> plant.Invalid {
  plant.Invalid { message: "{file.text()}: {problem.message}" }
}

fn plan(preheat: Train, options: Planning) -> Text {
  found = search.plan(preheat, options.interval, options.trials, options.seed)
  compare(preheat, found.chosen, found.fixed)
}

fn assess(preheat: Train, file: cli.File, options: Comparing) -> Text {
  text = io.read_text(file.path())
  given = calendar_file.parse(preheat.plant, text) catch e { fail found_in(file, e) }
  compare(preheat, Forecast(preheat, given), intervals.baseline(preheat, options.interval))
}

fn compare(preheat: Train, chosen: Forecast, fixed: Baseline) -> Text {
  idle = Forecast(preheat, Calendar(preheat.plant.rules))
  report.comparison(preheat.plant, chosen, fixed, idle)
}

fn balance(preheat: Train) -> Text {
  deposits = preheat.plant.units.map(unit => unit.first_deposit)
  operation = furnace.operate(preheat, deposits, List.filled(deposits.size, false))
  report.temperatures(preheat.plant, operation)
}

fn complain(exit_code: u8, message: Str) -> u8 {
  io.report(exit_code, "descale: {system.unquoted_line(message)}")
}

fn main() -> u8 {
  command = cli.read<Command>("descale") catch e { return cli.report(e) }
  output = run(command) catch e {
    return match e {
      plant.Invalid(problem) => complain(1, problem.message)
      train.Unbalanced(_) => complain(1, "the heat can't be balanced with numbers this extreme")
      forecast.CostTooLarge(_) => complain(1, "the costs are too large to count")
      io.Error(problem) => complain(2, "{problem}")
    }
  }

  io.with_stdout(add => add(output)) catch e { return complain(2, "the report is incomplete: {e}") }

  0
}
