// Cleaning at fixed intervals, which is what savings are measured against.
import parallel
import ./calendar { Calendar, Length, Rules, Span }
import ./forecast { Forecast }
import ./train { Train }

pub data Baseline { interval: Length, forecast: Forecast }

// Forecasts the interval that's given, or else the cheapest of those that are tried.
pub fn baseline(train: Train, given: Length?) -> Baseline {
  claim if succeeds and given is some(asked) { result.interval == asked }
  claim if succeeds { result.forecast.calendar.rules == train.plant.rules }
  claim if succeeds {
    result.forecast.calendar == calendar_for(train.plant.rules, result.interval)
  }

  claim if succeeds {
    identical(result.forecast, Forecast(train, result.forecast.calendar))
  }

  rules = train.plant.rules
  intervals: List<Length> = if given is some(interval) { [interval] } else { ladder(rules.days) }
  costs = parallel.map(intervals, interval => Forecast(train, calendar_for(rules, interval)).costs)
  interval = intervals[costs.find_min_by(each => each.total()) else panic("there's an interval")]
  Baseline { interval, forecast: Forecast(train, calendar_for(rules, interval)) }
}

// Returns every whole number of weeks up to a year, and then steps of about 4%, until one is too
// long for any cleaning to fall due.
fn ladder(days: Size) -> List<Length> {
  var intervals: List<Length> = [7], weeks = 1
  while weeks * 7 < days {
    weeks += max(weeks / 26, 1)
    intervals.push(weeks * 7)
  }

  intervals
}

fn calendar_for(rules: Rules, interval: Length) -> Calendar {
  var calendar = Calendar(rules)

  // Units without a bypass have the fewest days to choose from, so they choose first.
  for has_bypass in [false, true] {
    for unit, job in rules.jobs {
      if job.has_bypass == has_bypass { book_every(edit calendar, unit, interval) }
    }
  }

  calendar
}

// The unit falls due after each interval, and is cleaned on the nearest day that the rules allow.
// It misses its turn if there's none within half an interval. Its cleanings also stay that far
// apart, or two turns could fall in one shutdown.
fn book_every(edit calendar: Calendar, unit: Size, interval: Length) {
  reach = interval / 2
  var due: Int = interval, earliest = 0
  while due < calendar.rules.days {
    allowed = Span { start: max(due - reach, earliest), end: due + reach + 1 }
    if calendar.book_near(unit, due, allowed) is some(start) {
      earliest = start + interval.ceil_div(2)
    }

    due += interval
  }
}
