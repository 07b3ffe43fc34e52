// The command line: reads the files, runs a command and prints its report.
import cli
import io
import system
import ./budget { Amount }
import ./calendar { Calendar, Length }
import ./calendar_file { Booked }
import ./cooling
import ./daily_file
import ./forecast { Forecast }
import ./furnace
import ./intervals { Baseline }
import ./plant { Plant }
import ./report
import ./search
import ./train { Train }

// Plans the cleaning of a refinery's crude preheat train.
type Command =
  | plan(plant: cli.File, Terms, Planning, Charting)  // find a cheap cleaning calendar
  // check and price your own calendar
  | assess(plant: cli.File, calendar: cli.File, Terms, Charting)
  | balance(plant: cli.File)  // show the temperatures with today's deposits

data Terms {
  booked: cli.File?,  // a calendar of the cleanings that are already booked or under way
  budget: Amount?,    // the most that may be spent on cleanings, bookings included
  interval: Length?,  // the fixed interval to compare with, in place of the cheapest
}

data Planning {
  trials: Size = 10_000,  // how many calendars to try
  seed: Int = 1,          // another seed tries other calendars
  save: cli.File?,        // write the calendar as CSV, which assess reads
}

// This is a record of its own so that `plan --help` lists it last, beside `--save`.
data Charting {
  daily: cli.File?,  // write each day's results as CSV
}

Command is cli.Cli
Terms is cli.Cli { budget as "--budget AMOUNT", interval as "--interval DAYS" }

data WouldOverwrite { name: Text }

// Returns the report.
fn run(command: Command) -> Text {
  match command {
    :plan(file, terms, options, chart) => plan(file, terms, options, chart)
    :assess(file, calendar, terms, chart) => assess(file, calendar, terms, chart)
    :balance(file) => balance(read_train(file))
  }
}

fn read_train(file: cli.File) -> Train {
  claim if succeeds {
    any io.read(path, _) returned contents {
      path == file.path() and identical(result.plant, plant.parse(contents))
    }
  }

  source = io.read(file.path())
  Train(plant.parse(source) catch e { fail found_in(file, e) })
}

// With no file, nothing is booked.
fn read_booked(site: Plant, given: cli.File?) -> Booked {
  claim if succeeds { result.calendar.rules == site.rules }

  claim if succeeds {
    if given is some(file) {
      any io.read_text(path, _) returned contents {
        path == file.path() and identical(result, calendar_file.parse_booked(site, contents))
      }
    } else {
      identical(result, Booked.nothing(site))
    }
  }

  file = given else return Booked.nothing(site)
  text = io.read_text(file.path())
  calendar_file.parse_booked(site, text) catch e { fail found_in(file, e) }
}

fn found_in(file: cli.File, problem: plant.Invalid) -> plant.Invalid {
  plant.Invalid { message: "{file.text()}: {problem.message}" }
}

fn plan(plant_file: cli.File, terms: Terms, options: Planning, chart: Charting) -> Text {
  // The search is given this plant, these bookings and these options.
  claim before search.plan(on, around, interval, trials, seed, limit) {
    any read_train(file) returned read { file == plant_file and identical(on, read) }
      and any read_booked(site, file) returned read {
        identical(site, on.plant) and file == terms.booked and around == read.calendar
      }
      and (interval, trials, seed) == (terms.interval, options.trials, options.seed)
      and limit == terms.budget
  }

  // The report and both files are of the one plan that it found.
  claim search.plan.calls.size <= 1
  claim if succeeds {
    any search.plan(on, around, _, _, _, _) returned planned {
      identical(
        result,
        compare(on, planned.chosen, planned.fixed, around, terms.booked is not none, terms.budget),
      )
    }
  }

  // Nothing is planned or written around bookings that are over the budget.
  claim before search.plan(on, around, _, _, _, _) {
    budget.is_within(on.plant, around.cleanings, terms.budget)
  }

  claim before io.save { search.plan returned _ }

  claim before calendar_file.write(_, saved) {
    any search.plan returned planned { saved == planned.chosen.calendar }
  }

  claim before daily_file.write(_, charted) {
    any search.plan returned planned { charted == planned.chosen.calendar }
  }

  preheat = read_train(plant_file)
  booked = read_booked(preheat.plant, terms.booked).calendar
  budget.refuse_excess(preheat.plant, booked, terms.budget, "the bookings alone")
  refuse_clash(options.save, [plant_file, terms.booked])
  refuse_clash(chart.daily, [plant_file, terms.booked, options.save])
  found = search.plan(preheat, booked, terms.interval, options.trials, options.seed, terms.budget)

  if options.save is some(file) {
    io.save(file.path(), calendar_file.write(preheat.plant, found.chosen.calendar))
  }

  if chart.daily is some(file) {
    // A calendar file that's new couldn't be compared until now.
    refuse_clash(file, [options.save])
    io.save(file.path(), daily_file.write(preheat, found.chosen.calendar))
  }

  compare(preheat, found.chosen, found.fixed, booked, terms.booked is not none, terms.budget)
}

fn assess(plant_file: cli.File, own_file: cli.File, terms: Terms, chart: Charting) -> Text {
  // The calendar that's priced is the two files' rows, read under the rules of the plant's file.
  claim before calendar_file.parse(site, around, rows) {
    any read_train(file) returned read { file == plant_file and identical(site, read.plant) }
      and any read_booked(on, file) returned read {
        identical(on, site) and file == terms.booked and identical(around, read)
      }
      and any io.read_text(path, _) returned contents {
        path == own_file.path() and rows == contents
      }
  }

  claim read_train.calls.size <= 1 and calendar_file.parse.calls.size <= 1
  claim if succeeds {
    any read_train returned on {
      any calendar_file.parse(_, around, _) returned own {
        result == compare(
          on,
          Forecast(on, own),
          intervals.baseline(on, around.calendar, terms.interval, terms.budget),
          around.calendar,
          terms.booked is not none,
          terms.budget,
        )
      }
    }
  }

  claim before daily_file.write(_, charted) {
    any calendar_file.parse returned own { charted == own }
  }

  // Nothing is reported or written of a calendar that's over the budget.
  claim before compare(on, chosen, _, _, _, _) {
    budget.is_within(on.plant, chosen.calendar.cleanings, terms.budget)
  }

  claim if succeeds { compare returned _ }
  claim before io.save { compare returned _ }

  preheat = read_train(plant_file)
  booked = read_booked(preheat.plant, terms.booked)
  budget.refuse_excess(preheat.plant, booked.calendar, terms.budget, "the bookings alone")
  text = io.read_text(own_file.path())
  given = calendar_file.parse(preheat.plant, booked, text) catch e { fail found_in(own_file, e) }
  budget.refuse_excess(preheat.plant, given, terms.budget, "the cleanings, with any bookings,")
  output = compare(
    preheat,
    Forecast(preheat, given),
    intervals.baseline(preheat, booked.calendar, terms.interval, terms.budget),
    booked.calendar,
    terms.booked is not none,
    terms.budget,
  )
  refuse_clash(chart.daily, [plant_file, own_file, terms.booked])
  if chart.daily is some(file) { io.save(file.path(), daily_file.write(preheat, given)) }

  output
}

// Fails if the output exists and is one of the others, under any name.
fn refuse_clash(output: cli.File?, others: [cli.File?]) {
  file = output else return
  for other in others {
    if other is some(used) and io.is_same_file(file.path(), used.path()) {
      fail WouldOverwrite { name: file.text() }
    }
  }
}

fn compare(
  preheat: Train,
  chosen: Forecast,
  fixed: Baseline,
  booked: Calendar,
  shows_bookings: Bool,
  limit: Amount?,
) -> Text {
  proved require chosen.calendar.rules == preheat.plant.rules
    and booked.rules == preheat.plant.rules

  claim before report.comparison(site, first, second, third, is_shown, most) {
    identical(site, preheat.plant)
      and identical(first, chosen)
      and identical(second, fixed)
      and third.calendar == booked
      and is_shown == shows_bookings
      and most == limit
  }

  booked_only = Forecast(preheat, booked)
  report.comparison(preheat.plant, chosen, fixed, booked_only, shows_bookings, limit)
    + report.warnings(preheat.plant, cooling.find(preheat, chosen.calendar))
}

fn balance(preheat: Train) -> Text {
  // What's shown is a balance with today's deposits, and with every unit in service.
  claim before report.temperatures(site, shown) {
    identical(site, preheat.plant)
      and shown.fits(site, site.units.map(unit => unit.first_deposit), site.units.map(_ => false))
  }

  deposits = preheat.plant.units.map(unit => unit.first_deposit)
  operation = furnace.operate(preheat, deposits, List.filled(deposits.size, false))
  report.temperatures(preheat.plant, operation)
}

fn complain(exit_code: u8, message: Str) -> u8 {
  io.report(exit_code, "descale: {system.unquoted_line(message)}")
}

fn main() -> u8 {
  command = cli.read<Command>("descale", reject_repeats: true) catch e { return cli.report(e) }
  output = run(command) catch e {
    return match e {
      plant.Invalid(problem) => complain(1, problem.message)
      train.Unbalanced(_) => complain(1, "the heat can't be balanced with numbers this extreme")
      forecast.CostTooLarge(_) => complain(1, "the costs are too large to count")
      WouldOverwrite(file) =>
        complain(2, "won't overwrite {file.name}, which this command also uses")
      io.Error(problem) => complain(2, "{problem}")
    }
  }

  io.with_stdout(add => add(output)) catch e { return complain(2, "the report is incomplete: {e}") }

  0
}
