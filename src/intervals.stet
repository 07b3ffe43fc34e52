// Cleaning at fixed intervals, which is what savings are measured against.
import parallel
import ./budget { Amount }
import ./calendar { Calendar, Cleaning, Job, Length, Rules, Span }
import ./forecast { Forecast }
import ./train { Train }

// `left_out` counts the cleanings that the money didn't reach.
pub data Baseline { interval: Length, forecast: Forecast, left_out: Int }

// One way to clean at a fixed interval, as if the plant had just this many crews. Turn n falls due
// n intervals into the period. The early turn is turn 0, and is only for units without a bypass.
data Routine {
  interval: Length,
  crews: Size,
  drops_late_turn: Bool = false,
  has_early_turn: Bool = false,
}

fn Routine.first_turn(self, job: Job) -> Int {
  if @has_early_turn and not job.has_bypass { 0 } else { 1 }
}

fn Routine.last_turn(self, days: Size) -> Int {
  last = (days - 1) / @interval
  if @drops_late_turn and has_late_turn(days, @interval) { last - 1 } else { last }
}

// A turn is late if it falls due with less than half an interval left to run, and so may not pay
// for itself. The early turn never counts as late.
fn has_late_turn(days: Size, interval: Length) -> Bool {
  last_due = (days - 1) / interval * interval
  last_due > 0 and days - last_due < at_least_half(interval)
}

// Half of an odd interval isn't a whole number of days. So a rule that says "at most half an
// interval" rounds it down, and one that says "at least half" rounds it up.
fn at_most_half(interval: Length) -> Int { interval / 2 }
fn at_least_half(interval: Length) -> Int { interval.ceil_div(2) }

// Forecasts the cheapest routine around the bookings and within the budget, at the interval that's
// given or else at any on the ladder.
pub fn baseline(train: Train, booked: Calendar, given: Length?, limit: Amount? = none) -> Baseline {
  proved require booked.rules == train.plant.rules

  claim if succeeds and given is some(asked) { result.interval == asked }
  claim if succeeds { result.forecast.calendar.rules == train.plant.rules }
  claim if succeeds { result.forecast.calendar.bookings == booked.bookings }
  claim if succeeds {
    budget.is_within(train.plant, result.forecast.calendar.cleanings, limit)
  }

  claim if succeeds {
    any routine in routines(train.plant.rules, given) {
      routine.interval == result.interval
        and identical(result, follow(train, booked, routine, limit))
    }
  }

  claim if succeeds {
    identical(result.forecast, Forecast(train, result.forecast.calendar))
  }

  // No routine, followed until its money runs out, would make the savings look smaller.
  claim if succeeds {
    every routine in routines(train.plant.rules, given) {
      result.forecast.costs.total() <= follow(train, booked, routine, limit).forecast.costs.total()
    }
  }

  // A large plant has thousands of routines, some with thousands of cleanings. To save memory only
  // their ranks are kept, and the winner is followed again.
  tried = routines(train.plant.rules, given)
  ranks = parallel.map(tried, routine => routine.rank(follow(train, booked, routine, limit)))
  winner = tried[ranks.find_min_by(rank => rank) else panic("there's a routine")]
  follow(train, booked, winner, limit)
}

// The lowest rank wins. It's the cheapest routine's, and each later part settles a tie in those
// before it. False is lower than true, and no two routines have the same rank.
fn Routine.rank(self, fixed: Baseline) -> (Int, Int, Length, Size, Bool, Bool) {
  (
    fixed.forecast.costs.total(),
    fixed.left_out,
    @interval,
    @crews,
    @drops_late_turn,
    @has_early_turn,
  )
}

// Follows the routine until the money runs out.
fn follow(train: Train, booked: Calendar, routine: Routine, limit: Amount?) -> Baseline {
  proved require booked.rules == train.plant.rules
  require routine.crews <= booked.rules.crews

  claim if succeeds {
    result.interval == routine.interval
      and result.forecast.calendar.rules == booked.rules
      and result.forecast.calendar.bookings == booked.bookings
      and identical(result.forecast, Forecast(train, result.forecast.calendar))
  }

  claim if succeeds and booked.cleanings == booked.bookings {
    is_clear_of_bookings(result.forecast.calendar, routine.interval)
  }

  claim if succeeds {
    budget.is_within(train.plant, result.forecast.calendar.cleanings, limit)
  }

  // A routine that fits the budget is followed in full.
  claim if succeeds
      and budget.is_within(train.plant, calendar_for(booked, routine).cleanings, limit) {
    result.forecast.calendar == calendar_for(booked, routine)
  }

  // Each cleaning that's missing is counted, and some are just when the budget is too small.
  claim if succeeds {
    result.forecast.calendar.cleanings.size + result.left_out
      == calendar_for(booked, routine).cleanings.size
  }

  claim if succeeds {
    (result.left_out > 0)
      == not budget.is_within(train.plant, calendar_for(booked, routine).cleanings, limit)
  }

  var calendar = calendar_for(booked, routine), left_out = 0
  while not budget.fits(train.plant, calendar, limit) {
    latest = calendar.new_cleanings().find_max_by(each => (each.span.start, each.unit))
    _ = calendar.cancel(latest else panic("the bookings alone are within the budget"))
    left_out += 1
  }

  Baseline { interval: routine.interval, forecast: Forecast(train, calendar), left_out }
}

// Returns the routines to try.
fn routines(rules: Rules, given: Length?) -> List<Routine> {
  claim every routine in result { routine.crews <= rules.crews }
  claim if given is some(asked) {
    every routine in result { routine.interval == asked }
  }

  intervals: List<Length> = if given is some(interval) { [interval] } else { ladder(rules.days) }

  // A unit takes only one crew at a time, so any more would stand idle.
  most_crews = min(rules.crews, rules.jobs.size)
  var found = List<Routine>()
  for interval in intervals {
    late_choices = choices(has_late_turn(rules.days, interval))
    early_choices = choices(reaches_shutdown_early(rules, interval))
    for crews in min(most_crews, 1)..=most_crews {
      for drops_late_turn in late_choices {
        for has_early_turn in early_choices {
          found.push(Routine { interval, crews, drops_late_turn, has_early_turn })
        }
      }
    }
  }

  found
}

// A flag is tried both ways only where it could change the calendar.
fn choices(could_matter: Bool) -> List<Bool> {
  if could_matter { [false, true] } else { [false] }
}

// If this is false an early turn would clean nothing, so there's no need to forecast it.
fn reaches_shutdown_early(rules: Rules, interval: Length) -> Bool {
  rules.jobs.any(job => not job.has_bypass)
    and rules.shutdowns.any(
      shutdown => shutdown.end > 0 and shutdown.start <= at_most_half(interval)
    )
}

// Returns every whole number of weeks up to a year, and then steps of about 4%, until one is at
// least as long as the period.
fn ladder(days: Size) -> List<Length> {
  var intervals: List<Length> = [7], weeks = 1
  while weeks * 7 < days {
    weeks += max(weeks / 26, 1)
    intervals.push(weeks * 7)
  }

  intervals
}

fn calendar_for(booked: Calendar, routine: Routine) -> Calendar {
  require routine.crews <= booked.rules.crews

  claim result.rules == booked.rules and result.bookings == booked.bookings
  claim if booked.cleanings == booked.bookings { is_clear_of_bookings(result, routine.interval) }

  var calendar = copy booked

  // Units without a bypass have the fewest days to choose from, so they choose first.
  for has_bypass in [false, true] {
    for unit, job in booked.rules.jobs {
      if job.has_bypass == has_bypass { add_turns(edit calendar, unit, routine) }
    }
  }

  calendar
}

// No new cleaning starts less than half an interval from the first day of one of its unit's
// bookings.
spec fn is_clear_of_bookings(calendar: Calendar, interval: Int) -> Bool {
  every at in calendar.bookings.size..calendar.cleanings.size {
    every booking in calendar.bookings {
      booking.unit != calendar.cleanings[at].unit
        or 2 * (booking.span.start - calendar.cleanings[at].span.start).abs() >= interval
    }
  }
}

// The unit falls due after each interval, and is cleaned on the nearest day that the rules allow.
// It misses its turn if there's none within half an interval. Its cleanings also stay that far
// apart, or two turns could fall in one shutdown.
fn add_turns(edit calendar: Calendar, unit: Size, routine: Routine) {
  claim calendar.rules == old calendar.rules and calendar.bookings == old calendar.bookings
  claim if is_clear_of_bookings(old calendar, routine.interval) {
    is_clear_of_bookings(calendar, routine.interval)
  }

  (interval, job, days) = (routine.interval, calendar.rules.jobs[unit], calendar.rules.days)
  var earliest = 0
  for turn in routine.first_turn(job)..=routine.last_turn(days) {
    due = turn * interval
    near = Span {
      start: max(due - at_most_half(interval), earliest),
      end: min(due + at_most_half(interval) + 1, days),
    }

    allowed = clear_of_bookings(near, calendar.bookings, unit, due, interval) else continue
    if calendar.add_near(unit, due, allowed, routine.crews) is some(start) {
      earliest = start + at_least_half(interval)
    }
  }
}

// Narrows the days around `due` to those at least half an interval from the first day of each of
// the unit's bookings. Returns none if `due` itself is nearer than that, since the booking then
// takes the turn.
fn clear_of_bookings(
  take days: Span,
  bookings: [Cleaning],
  unit: Size,
  due: Int,
  interval: Length,
) -> Span? {
  claim (result is none) == any booking in bookings {
    booking.unit == unit and 2 * (booking.span.start - due).abs() < interval
  }

  claim if result is some(left) {
    every booking in bookings {
      booking.unit != unit
        or 2 * (left.start - booking.span.start) >= interval
        or 2 * (booking.span.start - (left.end - 1)) >= interval
    }
  }

  for booking in bookings {
    if booking.unit != unit { continue }
    first = booking.span.start
    if (first - due).abs() < at_least_half(interval) { return none }
    if first < due {
      days.start = max(days.start, first + at_least_half(interval))
    } else {
      days.end = min(days.end, first - at_least_half(interval) + 1)
    }
  }

  days
}
