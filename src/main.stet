// The command line: runs a command, saves its files and prints its report.
import cli
import io
import system
import ./budget
import ./calendar { Calendar }
import ./calendar_file
import ./cooling
import ./daily_file
import ./forecast { Forecast }
import ./furnace
import ./inputs { Inputs, Terms }
import ./intervals { Baseline }
import ./plant
import ./report
import ./search
import ./train { Train }

// Plans the cleaning of a refinery's crude preheat train.
type Command =
  | plan(plant: cli.File, Terms, Planning, Charting)  // find a cheap cleaning calendar
  // check and price your own calendar
  | assess(plant: cli.File, calendar: cli.File, Terms, Charting)
  | balance(plant: cli.File)  // show the temperatures with today's deposits

data Planning {
  trials: Size = 10_000,  // how many calendars to try
  seed: Int = 1,          // another seed tries other calendars
  save: cli.File?,        // write the calendar as CSV, which assess reads
}

// This is a record of its own so that `plan --help` lists it last, beside `--save`.
data Charting {
  daily: cli.File?,  // write each day's results as CSV
}

Command is cli.Cli

data WouldOverwrite { name: Text }

// Returns the report.
fn run(command: Command) -> Text {
  // Each command starts from what was read for its own plant file and options.
  claim before plan(given, _, _) {
    command is :plan(file, terms, _, _) and was_read(given, file, terms)
  }

  claim before assess(given, _, _) {
    command is :assess(file, _, terms, _) and was_read(given, file, terms)
  }

  match command {
    :plan(file, terms, options, chart) => plan(Inputs.read(file, terms), options, chart)
    :assess(file, own_file, terms, chart) => assess(Inputs.read(file, terms), own_file, chart)
    :balance(file) => balance(inputs.read_train(file))
  }
}

spec fn was_read(given: Inputs, plant_file: cli.File, terms: Terms) -> Bool {
  any Inputs.read(file, options) returned read {
    (file, options) == (plant_file, terms) and identical(read, given)
  }
}

fn plan(given: Inputs, options: Planning, chart: Charting) -> Text {
  // The search is given this plant, these bookings and these options.
  claim before search.plan(on, around, interval, trials, seed, limit) {
    identical(on, given.preheat)
      and around == given.booked.calendar
      and (interval, limit) == (given.terms.interval, given.terms.budget)
      and (trials, seed) == (options.trials, options.seed)
  }

  // The report and both files are of the one plan that it found.
  claim search.plan.calls.size <= 1
  claim if succeeds {
    any search.plan returned found { result == compare(given, found.chosen, found.fixed) }
  }

  claim before io.save { search.plan returned _ }
  claim before calendar_file.write(_, saved) { was_planned(saved) }
  claim before daily_file.write(_, charted) { was_planned(charted) }

  refuse_clash(options.save, given.files())
  refuse_clash(chart.daily, given.files() + [options.save])
  (preheat, booked, terms) = (given.preheat, given.booked.calendar, given.terms)
  found = search.plan(preheat, booked, terms.interval, options.trials, options.seed, terms.budget)
  if options.save is some(file) {
    io.save(file.path(), calendar_file.write(preheat.plant, found.chosen.calendar))
  }

  // A calendar file that's new couldn't be compared until now.
  refuse_clash(chart.daily, [options.save])
  chart.save(preheat, found.chosen.calendar)
  compare(given, found.chosen, found.fixed)
}

spec fn was_planned(calendar: Calendar) -> Bool {
  any search.plan returned found { calendar == found.chosen.calendar }
}

fn assess(given: Inputs, own_file: cli.File, chart: Charting) -> Text {
  // The report and the daily file are of the one calendar that's read from the user's file.
  claim before Inputs.read_calendar(on, file) { identical(on, given) and file == own_file }
  claim Inputs.read_calendar.calls.size <= 1
  claim if succeeds {
    any Inputs.read_calendar returned own {
      fixed = intervals.baseline(
        given.preheat, given.booked.calendar, given.terms.interval, given.terms.budget,
      )
      result == compare(given, Forecast(given.preheat, own), fixed)
    }
  }

  claim before daily_file.write(_, charted) {
    any Inputs.read_calendar returned own { charted == own }
  }

  // Nothing is reported or written of a calendar that's over the budget.
  claim before compare(_, chosen, _) {
    budget.is_within(given.preheat.plant, chosen.calendar.cleanings, given.terms.budget)
  }

  claim if succeeds { compare returned _ }
  claim before io.save { compare returned _ }

  own = given.read_calendar(own_file)
  (preheat, booked, terms) = (given.preheat, given.booked.calendar, given.terms)
  chosen = Forecast(preheat, own)
  output = compare(given, chosen, intervals.baseline(preheat, booked, terms.interval, terms.budget))
  refuse_clash(chart.daily, given.files() + [own_file])
  chart.save(preheat, own)
  output
}

fn Charting.save(self, preheat: Train, calendar: Calendar) {
  proved require calendar.rules == preheat.plant.rules

  if @daily is some(file) { io.save(file.path(), daily_file.write(preheat, calendar)) }
}

// Fails if the output exists and is one of the others, under any name.
fn refuse_clash(output: cli.File?, others: [cli.File?]) {
  file = output else return
  for other in others {
    if other is some(used) and io.is_same_file(file.path(), used.path()) {
      fail WouldOverwrite { name: file.text() }
    }
  }
}

fn compare(given: Inputs, chosen: Forecast, fixed: Baseline) -> Text {
  proved require chosen.calendar.rules == given.preheat.plant.rules

  claim before report.comparison(about, first, second, third) {
    identical(about, given)
      and identical(first, chosen)
      and identical(second, fixed)
      and third.calendar == given.booked.calendar
  }

  booked_only = Forecast(given.preheat, given.booked.calendar)
  report.comparison(given, chosen, fixed, booked_only)
    + report.warnings(given.preheat.plant, cooling.find(given.preheat, chosen.calendar))
}

fn balance(preheat: Train) -> Text {
  // What's shown is a balance with today's deposits, and with every unit in service.
  claim before report.temperatures(site, shown) {
    identical(site, preheat.plant)
      and shown.fits(site, site.units.map(unit => unit.first_deposit), site.units.map(_ => false))
  }

  deposits = preheat.plant.units.map(unit => unit.first_deposit)
  operation = furnace.operate(preheat, deposits, List.filled(deposits.size, false))
  report.temperatures(preheat.plant, operation)
}

fn complain(exit_code: u8, message: Str) -> u8 {
  io.report(exit_code, "descale: {system.unquoted_line(message)}")
}

fn main() -> u8 {
  command = cli.read<Command>("descale", reject_repeats: true) catch e { return cli.report(e) }
  output = run(command) catch e {
    return match e {
      plant.Invalid(problem) => complain(1, problem.message)
      train.Unbalanced(_) => complain(1, "the heat can't be balanced with numbers this extreme")
      forecast.CostTooLarge(_) => complain(1, "the costs are too large to count")
      WouldOverwrite(file) =>
        complain(2, "won't overwrite {file.name}, which this command also uses")
      io.Error(problem) => complain(2, "{problem}")
    }
  }

  io.with_stdout(add => add(output)) catch e { return complain(2, "the report is incomplete: {e}") }

  0
}
