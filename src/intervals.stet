// Cleaning at fixed intervals, which is what savings are measured against.
import parallel
import ./budget { Amount }
import ./calendar { Calendar, Cleaning, Length, Rules, Span }
import ./forecast { Forecast }
import ./plant { Plant }
import ./train { Train }

pub data Baseline { interval: Length, forecast: Forecast }

// One way to clean at a fixed interval: as if the plant had just this many crews, and as if each
// unit fell due just this many times.
data Routine { interval: Length, crews: Size, turns: Int }

// Forecasts the cheapest routine around the bookings and within the budget, at the interval that's
// given or else at any on the ladder.
pub fn baseline(train: Train, booked: Calendar, given: Length?, limit: Amount? = none) -> Baseline {
  proved require booked.rules == train.plant.rules

  claim if succeeds and given is some(asked) { result.interval == asked }
  claim if succeeds { result.forecast.calendar.rules == train.plant.rules }
  claim if succeeds { result.forecast.calendar.confirmed == booked.confirmed }
  claim if succeeds {
    budget.is_within(train.plant, result.forecast.calendar.cleanings, limit)
  }

  claim if succeeds and limit is some(most) { result.forecast.costs.cleaning <= most }

  claim if succeeds {
    any routine in routines(train.plant.rules, given) {
      routine.interval == result.interval
        and result.forecast.calendar == calendar_within(train.plant, booked, routine, limit)
    }
  }

  claim if succeeds {
    identical(result.forecast, Forecast(train, result.forecast.calendar))
  }

  // No routine, followed until its money runs out, would make the savings look smaller.
  claim if succeeds {
    every routine in routines(train.plant.rules, given) {
      result.forecast.costs.total()
        <= Forecast(train, calendar_within(train.plant, booked, routine, limit)).costs.total()
    }
  }

  tried = affordable(train.plant, booked, given, limit)
  costs = parallel.map(tried, routine => {
    Forecast(train, calendar_within(train.plant, booked, routine, limit)).costs
  })

  cheapest = tried[costs.find_min_by(each => each.total()) else panic("there's a routine")]
  Baseline {
    interval: cheapest.interval,
    forecast: Forecast(train, calendar_within(train.plant, booked, cheapest, limit)),
  }
}

// Returns the routines that the budget can pay for in full. An interval that's given may have none,
// and then all are tried, until the money runs out. Only those with one crew decide that, or
// another crew could take a cheap calendar out of the running.
fn affordable(plant: Plant, booked: Calendar, given: Length?, limit: Amount?) -> List<Routine> {
  proved require booked.rules == plant.rules

  claim every routine in result { routines(plant.rules, given).has(routine) }

  // No routine that fits the budget is passed over.
  claim every routine in routines(plant.rules, given) {
    if budget.is_within(plant, calendar_for(booked, routine).cleanings, limit) {
      result.has(routine)
    }
  }

  every_routine = routines(plant.rules, given)
  if limit is none { return every_routine }

  paid =
    parallel.filter(every_routine, each => budget.fits(plant, calendar_for(booked, each), limit))
  if paid.any(routine => routine.crews <= 1) { paid } else { every_routine }
}

// Follows the routine until the money runs out.
fn calendar_within(plant: Plant, booked: Calendar, routine: Routine, limit: Amount?) -> Calendar {
  require routine.crews <= booked.rules.crews

  claim result.rules == booked.rules and result.confirmed == booked.confirmed
  claim if booked.cleanings == booked.confirmed { is_clear_of_bookings(result, routine.interval) }
  claim budget.is_within(plant, result.cleanings, limit)

  // A routine that fits the budget is followed in full.
  claim if budget.is_within(plant, calendar_for(booked, routine).cleanings, limit) {
    result == calendar_for(booked, routine)
  }

  var calendar = calendar_for(booked, routine)
  while not budget.fits(plant, calendar, limit) {
    latest = calendar.new_cleanings().find_max_by(each => (each.span.start, each.unit))
    _ = calendar.cancel(latest else panic("the bookings alone are within the budget"))
  }

  calendar
}

// Returns the routines to try. Of two that cost the same, the earlier one wins.
fn routines(rules: Rules, given: Length?) -> List<Routine> {
  claim every routine in result { routine.crews <= rules.crews }
  claim if given is some(asked) {
    every routine in result { routine.interval == asked }
  }

  intervals: List<Length> = if given is some(interval) { [interval] } else { ladder(rules.days) }

  // A unit takes only one crew at a time, so any more would stand idle.
  most_crews = min(rules.crews, rules.jobs.size)
  var found = List<Routine>()
  for interval in intervals {
    turns = (rules.days - 1) / interval
    is_last_late = turns > 0 and 2 * (rules.days - turns * interval) < interval
    for crews in min(most_crews, 1)..=most_crews {
      found.push(Routine { interval, crews, turns })

      // A turn with less than half an interval left to run may not pay for itself.
      if is_last_late { found.push(Routine { interval, crews, turns: turns - 1 }) }
    }
  }

  found
}

// Returns every whole number of weeks up to a year, and then steps of about 4%, until one is too
// long for any cleaning to fall due.
fn ladder(days: Size) -> List<Length> {
  var intervals: List<Length> = [7], weeks = 1
  while weeks * 7 < days {
    weeks += max(weeks / 26, 1)
    intervals.push(weeks * 7)
  }

  intervals
}

fn calendar_for(booked: Calendar, routine: Routine) -> Calendar {
  require routine.crews <= booked.rules.crews

  claim result.rules == booked.rules and result.confirmed == booked.confirmed
  claim if booked.cleanings == booked.confirmed { is_clear_of_bookings(result, routine.interval) }

  var calendar = copy booked

  // Units without a bypass have the fewest days to choose from, so they choose first.
  for has_bypass in [false, true] {
    for unit, job in booked.rules.jobs {
      if job.has_bypass == has_bypass { book_every(edit calendar, unit, routine) }
    }
  }

  calendar
}

// No new cleaning starts less than half an interval from the first day of one of its unit's
// bookings.
spec fn is_clear_of_bookings(calendar: Calendar, interval: Int) -> Bool {
  every at in calendar.confirmed.size..calendar.cleanings.size {
    every booking in calendar.confirmed {
      booking.unit != calendar.cleanings[at].unit
        or 2 * (booking.span.start - calendar.cleanings[at].span.start).abs() >= interval
    }
  }
}

// The unit falls due after each interval, and is cleaned on the nearest day that the rules allow.
// It misses its turn if there's none within half an interval. Its cleanings also stay that far
// apart, or two turns could fall in one shutdown.
fn book_every(edit calendar: Calendar, unit: Size, routine: Routine) {
  claim calendar.rules == old calendar.rules and calendar.confirmed == old calendar.confirmed
  claim if is_clear_of_bookings(old calendar, routine.interval) {
    is_clear_of_bookings(calendar, routine.interval)
  }

  (reach, gap) = (routine.interval / 2, routine.interval.ceil_div(2))
  var earliest = 0
  for turn in 1..=routine.turns {
    due = turn * routine.interval
    near = Span { start: max(due - reach, earliest), end: due + reach + 1 }
    allowed = clear_of_bookings(near, calendar.confirmed, unit, due, gap) else continue
    if calendar.book_near(unit, due, allowed, routine.crews) is some(start) {
      earliest = start + gap
    }
  }
}

// Narrows the days around `due` to those at least `gap` from the first day of each of the unit's
// bookings. Returns none if `due` itself is nearer than that, since the booking then takes the
// turn.
fn clear_of_bookings(
  take days: Span,
  bookings: [Cleaning],
  unit: Size,
  due: Int,
  gap: Int,
) -> Span? {
  claim (result is none) == any booking in bookings {
    booking.unit == unit and (booking.span.start - due).abs() < gap
  }

  claim if result is some(left) {
    every booking in bookings {
      booking.unit != unit
        or booking.span.start + gap <= left.start
        or left.end - 1 <= booking.span.start - gap
    }
  }

  for booking in bookings {
    if booking.unit != unit { continue }
    first = booking.span.start
    if (first - due).abs() < gap { return none }
    if first < due {
      days.start = max(days.start, first + gap)
    } else {
      days.end = min(days.end, first - gap + 1)
    }
  }

  days
}
