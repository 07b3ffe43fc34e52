// The command line: reads the files, runs a command and prints its report.
import cli
import io
import system
import ./furnace
import ./plant
import ./report
import ./train { Train }

// Plans the cleaning of a refinery's crude preheat train.
type Command =
  | balance(plant: cli.File)  // show the temperatures with today's deposits

Command is cli.Cli

// Returns the report.
fn run(command: Command) -> Text {
  match command {
    :balance(file) => balance(read_train(file))
  }
}

fn read_train(file: cli.File) -> Train {
  described = plant.parse(io.read(file.path())) catch plant.Invalid(problem) {
    fail plant.Invalid { message: "{file.text()}: {problem.message}" }
  }

  Train(described)
}

fn balance(preheat: Train) -> Text {
  deposits = preheat.plant.units.map(unit => unit.first_deposit)
  operation = furnace.operate(preheat, deposits, List.filled(deposits.size, false))
  report.temperatures(preheat.plant, operation)
}

fn complain(exit_code: u8, message: Str) -> u8 {
  io.report(exit_code, "descale: {system.unquoted_line(message)}")
}

fn main() -> u8 {
  command = cli.read<Command>("descale") catch e { return cli.report(e) }
  output = run(command) catch e {
    return match e {
      plant.Invalid(problem) => complain(1, problem.message)
      train.Unbalanced(_) => complain(1, "the heat can't be balanced with numbers this extreme")
      io.Error(problem) => complain(2, "{problem}")
    }
  }

  io.with_stdout(add => add(output)) catch e { return complain(2, "the report is incomplete: {e}") }

  0
}
