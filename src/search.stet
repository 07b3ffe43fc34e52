// Improves a calendar by trial. Each trial changes the calendar a little and runs the whole period.
import parallel
import random { Rng }
import ./budget { Amount }
import ./calendar { Calendar, Length }
import ./forecast { Forecast }
import ./intervals { Baseline }
import ./moves
import ./plant { Plant }
import ./train { Train }

// A round's trials run side by side. Its size is fixed so that the answer doesn't depend on the
// cores.
const round_size = 8

pub data Plan { chosen: Forecast, fixed: Baseline }

// Finds a calendar around the bookings and within the budget, and the fixed intervals to compare it
// with. The same seed gives the same answer.
pub fn plan(
  train: Train,
  booked: Calendar,
  interval: Length?,
  trials: Size,
  seed: Int,
  limit: Amount? = none,
) -> Plan {
  proved require booked.rules == train.plant.rules

  // The plan keeps this plant's rules and these bookings, and never costs more than the fixed
  // intervals.
  claim if succeeds { result.chosen.calendar.rules == train.plant.rules }
  claim if succeeds { result.chosen.calendar.bookings == booked.bookings }
  claim if succeeds {
    result.chosen.costs.total() <= result.fixed.forecast.costs.total()
  }

  // It never spends more on cleanings than the budget.
  claim if succeeds {
    budget.is_within(train.plant, result.chosen.calendar.cleanings, limit)
  }

  // Its figures are those of its own calendar, and the fixed intervals are the ones asked for.
  claim if succeeds {
    identical(result.chosen, Forecast(train, result.chosen.calendar))
  }

  claim if succeeds {
    identical(result.fixed, intervals.baseline(train, booked, interval, limit))
  }

  // A poor interval from the user mustn't give the search a poor start.
  cheapest = intervals.baseline(train, booked, none, limit)
  fixed = if interval is none {
    cheapest
  } else {
    intervals.baseline(train, booked, interval, limit)
  }

  is_cheaper = fixed.forecast.costs.total() < cheapest.forecast.costs.total()
  start = if is_cheaper { fixed.forecast } else { cheapest.forecast }
  Plan { chosen: improve(train, start, trials, seed, limit, allowance_for(cheapest)), fixed }
}

// At first the search may step to a calendar that's dearer by this fraction, to get out of a dead
// end. The allowance fades to nothing as the trials run out.
//
// When the money runs out, a unit gains a cleaning only if another loses one. So the dead ends are
// deeper, the more so the fewer cleanings there are.
//
// The figures for that were tuned on just two plants. On examples/refinery.json within 800,000,
// with 21 cleanings, the widest allowance kept all 16 seeds that were tried under 22,400,000. But
// it made a plan for 40 units 0.2% dearer, so it narrows to the usual one by 130 cleanings.
fn allowance_for(cheapest: Baseline) -> F64 {
  (usual, widest) = (0.001, 0.006)
  if cheapest.left_out == 0 { return usual }

  cleanings = cheapest.forecast.calendar.cleanings.size
  if cleanings == 0 { return widest }
  (0.13 / F64(cleanings)).clamp(usual, widest)
}

// Returns the cheapest calendar that it comes across.
fn improve(
  train: Train,
  start: Forecast,
  trials: Size,
  seed: Int,
  limit: Amount?,
  first_allowance: F64,
) -> Forecast {
  proved require start.calendar.rules == train.plant.rules
  proved require budget.is_within(train.plant, start.calendar.cleanings, limit)

  claim if succeeds {
    is_allowed(result.calendar, start.calendar, train.plant, limit)
  }

  claim if succeeds { result.costs.total() <= start.costs.total() }
  claim if succeeds {
    identical(result, start) or identical(result, Forecast(train, result.calendar))
  }

  var rng = random.new(seed), progress = Progress { current: start, best: start }
  for done in 0..trials by round_size {
    invariant is_allowed(progress.current.calendar, start.calendar, train.plant, limit)
    invariant is_allowed(progress.best.calendar, start.calendar, train.plant, limit)
    invariant identical(progress.best, start)
      or identical(progress.best, Forecast(train, progress.best.calendar))

    count = min(round_size, trials - done)
    calendars = draw_trials(progress.current.calendar, count, train.plant, limit, edit rng)
    left = 1.0 - F64(done) / F64(trials)
    allowance = first_allowance * left * left * F64(progress.best.costs.total())
    progress.judge(
      parallel.map(calendars, calendar => Forecast(train, calendar)),
      allowance,
      edit rng,
    )
  }

  progress.best
}

// Whether the calendar has the rules and the bookings of `start`, and is within the budget.
spec fn is_allowed(calendar: Calendar, start: Calendar, plant: Plant, limit: Amount?) -> Bool {
  calendar.rules == start.rules
    and calendar.bookings == start.bookings
    and budget.is_within(plant, calendar.cleanings, limit)
}

// Varies the calendar this many times, and returns those that differ from it.
fn draw_trials(
  current: Calendar,
  count: Int,
  plant: Plant,
  limit: Amount?,
  edit rng: Rng,
) -> List<Calendar> {
  claim every trial in result { is_allowed(trial, current, plant, limit) }

  var trials = List<Calendar>()
  for _ in 0..count {
    var varied = moves.vary(current, edit rng)
    moves.economize(edit varied, plant, limit, edit rng)
    if varied.in_order() != current.in_order() { trials.push(varied) }
  }

  trials
}

// The next trials are drawn from `current`, which may be dearer than the best so far.
data Progress { current: Forecast, best: Forecast }

// Takes a random part of the allowance off each trial's cost, and steps to the lowest if that's
// below the current calendar's cost.
fn Progress.judge(edit self, trials: [Forecast], allowance: F64, edit rng: Rng) {
  claim is_one_of(@current, old @current, trials) and is_one_of(@best, old @best, trials)
  claim @best.costs.total() <= (old @best).costs.total()

  var bar = F64(@current.costs.total())
  for trial in trials {
    if trial.costs.total() < @best.costs.total() { @best = trial }
    score = F64(trial.costs.total()) - allowance * rng.float()
    if score < bar { (@current, bar) = (trial, score) }
  }
}

spec fn is_one_of(kept: Forecast, earlier: Forecast, trials: [Forecast]) -> Bool {
  identical(kept, earlier) or any trial in trials { identical(kept, trial) }
}
