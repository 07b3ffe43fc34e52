// Reads the files that a command is given.
import cli
import io
import ./budget { Amount }
import ./calendar { Calendar, Length }
import ./calendar_file { Booked }
import ./plant { Invalid, Plant }
import ./train { Train }

// The options that `plan` and `assess` both work to.
pub data Terms {
  booked: cli.File?,  // a calendar of the cleanings that are already booked or under way
  budget: Amount?,    // the most that may be spent on cleanings, bookings included
  interval: Length?,  // the fixed interval to compare with, in place of the cheapest
}

pub Terms is cli.Cli { budget as "--budget AMOUNT", interval as "--interval DAYS" }

// What `plan` and `assess` both start from.
pub type Inputs {
  pub readonly plant_file: cli.File,
  pub readonly terms: Terms,
  pub readonly preheat: Train,
  pub readonly booked: Booked,
}
  claim @booked.calendar.rules == @preheat.plant.rules
  // So nothing is planned, reported or written around bookings that are over the budget.
  claim budget.is_within(@preheat.plant, @booked.calendar.cleanings, @terms.budget)

pub fn Inputs.read(plant_file: cli.File, terms: Terms) -> Inputs {
  claim if succeeds {
    (result.plant_file, result.terms) == (plant_file, terms)
      and any read_train(file) returned read {
        file == plant_file and identical(result.preheat, read)
      }
      and any read_booked(site, file) returned read {
        identical(site, result.preheat.plant)
          and file == terms.booked
          and identical(result.booked, read)
      }
  }

  preheat = read_train(plant_file)
  booked = read_booked(preheat.plant, terms.booked)
  budget.refuse_excess(preheat.plant, booked.calendar, terms.budget, "the bookings alone")
  Inputs { plant_file, terms, preheat, booked }
}

pub fn Inputs.files(self) -> List<cli.File?> { [@plant_file, @terms.booked] }

// A booked file that has no bookings left in it still counts.
pub fn Inputs.has_booked_file(self) -> Bool {
  claim result == (@terms.booked is not none)

  @terms.booked is not none
}

// Reads the user's own calendar, and returns it together with the bookings.
pub fn Inputs.read_calendar(self, file: cli.File) -> Calendar {
  claim if succeeds {
    any io.read_text(path, _) returned contents {
      path == file.path() and result == calendar_file.parse(@preheat.plant, @booked, contents)
    }
  }

  claim if succeeds { result.rules == @preheat.plant.rules }
  claim if succeeds {
    budget.is_within(@preheat.plant, result.cleanings, @terms.budget)
  }

  text = io.read_text(file.path())
  own = calendar_file.parse(@preheat.plant, @booked, text) catch e { fail found_in(file, e) }
  budget.refuse_excess(@preheat.plant, own, @terms.budget, "the cleanings, with any bookings,")
  own
}

pub fn read_train(file: cli.File) -> Train {
  claim if succeeds {
    any io.read(path, _) returned contents {
      path == file.path() and identical(result.plant, plant.parse(contents))
    }
  }

  source = io.read(file.path())
  Train(plant.parse(source) catch e { fail found_in(file, e) })
}

// With no file, nothing is booked.
fn read_booked(site: Plant, given: cli.File?) -> Booked {
  claim if succeeds { result.calendar.rules == site.rules }

  claim if succeeds {
    if given is some(file) {
      any io.read_text(path, _) returned contents {
        path == file.path() and identical(result, calendar_file.parse_booked(site, contents))
      }
    } else {
      identical(result, Booked.nothing(site))
    }
  }

  file = given else return Booked.nothing(site)
  text = io.read_text(file.path())
  calendar_file.parse_booked(site, text) catch e { fail found_in(file, e) }
}

fn found_in(file: cli.File, problem: Invalid) -> Invalid {
  Invalid { message: "{file.text()}: {problem.message}" }
}
