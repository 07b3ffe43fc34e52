// Cleaning at fixed intervals, which is what savings are measured against.
import parallel
import ./calendar { Calendar, Length, Rules, Span }
import ./forecast { Forecast }
import ./train { Train }

pub data Baseline { interval: Length, forecast: Forecast }

// One way to clean at a fixed interval: as if the plant had just this many crews, and as if each
// unit fell due just this many times.
data Routine { interval: Length, crews: Size, turns: Int }

// Forecasts the cheapest routine, at the interval that's given or else at any on the ladder.
pub fn baseline(train: Train, given: Length?) -> Baseline {
  claim if succeeds and given is some(asked) { result.interval == asked }
  claim if succeeds { result.forecast.calendar.rules == train.plant.rules }
  claim if succeeds {
    any routine in routines(train.plant.rules, given) {
      routine.interval == result.interval
        and result.forecast.calendar == calendar_for(train.plant.rules, routine)
    }
  }

  claim if succeeds {
    identical(result.forecast, Forecast(train, result.forecast.calendar))
  }

  // No routine that's tried would make the savings look smaller.
  claim if succeeds {
    every routine in routines(train.plant.rules, given) {
      result.forecast.costs.total()
        <= Forecast(train, calendar_for(train.plant.rules, routine)).costs.total()
    }
  }

  rules = train.plant.rules
  tried = routines(rules, given)
  costs = parallel.map(tried, routine => Forecast(train, calendar_for(rules, routine)).costs)
  cheapest = tried[costs.find_min_by(each => each.total()) else panic("there's a routine")]
  Baseline { interval: cheapest.interval, forecast: Forecast(train, calendar_for(rules, cheapest)) }
}

// Returns the routines to try. Of two that cost the same, the earlier one wins.
fn routines(rules: Rules, given: Length?) -> List<Routine> {
  claim every routine in result { routine.crews <= rules.crews }
  claim if given is some(asked) {
    every routine in result { routine.interval == asked }
  }

  intervals: List<Length> = if given is some(interval) { [interval] } else { ladder(rules.days) }

  // A unit takes only one crew at a time, so any more would stand idle.
  most_crews = min(rules.crews, rules.jobs.size)
  var found = List<Routine>()
  for interval in intervals {
    turns = (rules.days - 1) / interval
    is_last_late = turns > 0 and 2 * (rules.days - turns * interval) < interval
    for crews in min(most_crews, 1)..=most_crews {
      found.push(Routine { interval, crews, turns })

      // A turn with less than half an interval left to run may not pay for itself.
      if is_last_late { found.push(Routine { interval, crews, turns: turns - 1 }) }
    }
  }

  found
}

// Returns every whole number of weeks up to a year, and then steps of about 4%, until one is too
// long for any cleaning to fall due.
fn ladder(days: Size) -> List<Length> {
  var intervals: List<Length> = [7], weeks = 1
  while weeks * 7 < days {
    weeks += max(weeks / 26, 1)
    intervals.push(weeks * 7)
  }

  intervals
}

fn calendar_for(rules: Rules, routine: Routine) -> Calendar {
  require routine.crews <= rules.crews

  claim result.rules == rules

  var calendar = Calendar(rules)

  // Units without a bypass have the fewest days to choose from, so they choose first.
  for has_bypass in [false, true] {
    for unit, job in rules.jobs {
      if job.has_bypass == has_bypass { book_every(edit calendar, unit, routine) }
    }
  }

  calendar
}

// The unit falls due after each interval, and is cleaned on the nearest day that the rules allow.
// It misses its turn if there's none within half an interval. Its cleanings also stay that far
// apart, or two turns could fall in one shutdown.
fn book_every(edit calendar: Calendar, unit: Size, routine: Routine) {
  reach = routine.interval / 2
  var earliest = 0
  for turn in 1..=routine.turns {
    due = turn * routine.interval
    allowed = Span { start: max(due - reach, earliest), end: due + reach + 1 }
    if calendar.book_near(unit, due, allowed, routine.crews) is some(start) {
      earliest = start + routine.interval.ceil_div(2)
    }
  }
}
