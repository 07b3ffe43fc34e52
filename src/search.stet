// Improves a calendar by trial. Each trial changes the calendar a little and runs the whole period.
import parallel
import random
import ./budget { Amount }
import ./calendar { Calendar, Length }
import ./forecast { Forecast }
import ./intervals { Baseline }
import ./moves
import ./train { Train }

// A round's trials run side by side. Its size is fixed so that the answer doesn't depend on the
// cores.
const round_size = 8

pub data Plan { chosen: Forecast, fixed: Baseline }

// Finds a calendar around the bookings and within the budget, and the fixed intervals to compare it
// with. The same seed gives the same answer.
pub fn plan(
  train: Train,
  booked: Calendar,
  interval: Length?,
  trials: Size,
  seed: Int,
  limit: Amount? = none,
) -> Plan {
  proved require booked.rules == train.plant.rules

  // The plan keeps this plant's rules and these bookings, and never costs more than the fixed
  // intervals.
  claim if succeeds { result.chosen.calendar.rules == train.plant.rules }
  claim if succeeds { result.chosen.calendar.bookings == booked.bookings }
  claim if succeeds {
    result.chosen.costs.total() <= result.fixed.forecast.costs.total()
  }

  // It never spends more on cleanings than the budget.
  claim if succeeds {
    budget.is_within(train.plant, result.chosen.calendar.cleanings, limit)
  }

  // Its figures are those of its own calendar, and the fixed intervals are the ones asked for.
  claim if succeeds {
    identical(result.chosen, Forecast(train, result.chosen.calendar))
  }

  claim if succeeds {
    identical(result.fixed, intervals.baseline(train, booked, interval, limit))
  }

  // A poor interval from the user mustn't give the search a poor start.
  cheapest = intervals.baseline(train, booked, none, limit)
  fixed = if interval is none {
    cheapest
  } else {
    intervals.baseline(train, booked, interval, limit)
  }

  is_cheaper = fixed.forecast.costs.total() < cheapest.forecast.costs.total()
  start = if is_cheaper { fixed.forecast } else { cheapest.forecast }
  Plan { chosen: improve(train, start, trials, seed, limit, allowance_for(cheapest)), fixed }
}

// At first the search may step to a calendar that's dearer by this fraction, to get out of a dead
// end. The allowance fades to nothing as the trials run out.
//
// When the money runs out, a unit gains a cleaning only if another loses one. So the dead ends are
// deeper, the more so the fewer cleanings there are.
//
// The figures for that were tuned on just two plants. On examples/refinery.json within 800,000,
// with 21 cleanings, the widest allowance kept all 16 seeds that were tried under 22,400,000. But
// it made a plan for 40 units 0.2% dearer, so it narrows to the usual one by 130 cleanings.
fn allowance_for(cheapest: Baseline) -> F64 {
  (usual, widest) = (0.001, 0.006)
  if cheapest.left_out == 0 { return usual }

  cleanings = cheapest.forecast.calendar.cleanings.size
  if cleanings == 0 { return widest }
  (0.13 / F64(cleanings)).clamp(usual, widest)
}

// Returns the cheapest calendar that it comes across.
fn improve(
  train: Train,
  start: Forecast,
  trials: Size,
  seed: Int,
  limit: Amount?,
  first_allowance: F64,
) -> Forecast {
  proved require start.calendar.rules == train.plant.rules
  proved require budget.is_within(train.plant, start.calendar.cleanings, limit)

  claim if succeeds {
    budget.is_within(train.plant, result.calendar.cleanings, limit)
  }

  claim if succeeds { result.costs.total() <= start.costs.total() }
  claim if succeeds { result.calendar.rules == start.calendar.rules }
  claim if succeeds { result.calendar.bookings == start.calendar.bookings }
  claim if succeeds {
    identical(result, start) or identical(result, Forecast(train, result.calendar))
  }

  spec rules = start.calendar.rules
  spec bookings = start.calendar.bookings
  var rng = random.new(seed), current = copy start, best = copy start
  for done in 0..trials by round_size {
    invariant best.calendar.rules == rules and current.calendar.rules == rules
    invariant best.calendar.bookings == bookings and current.calendar.bookings == bookings
    invariant identical(best, start) or identical(best, Forecast(train, best.calendar))
    invariant budget.is_within(train.plant, best.calendar.cleanings, limit)

    var calendars = List<Calendar>()
    for _ in 0..min(round_size, trials - done) {
      invariant every calendar in calendars {
        calendar.rules == rules
          and calendar.bookings == bookings
          and budget.is_within(train.plant, calendar.cleanings, limit)
      }

      var varied = moves.vary(current.calendar, edit rng)
      moves.economize(edit varied, train.plant, limit, edit rng)
      if varied.in_order() != current.calendar.in_order() { calendars.push(varied) }
    }

    left = 1.0 - F64(done) / F64(trials)
    allowance = first_allowance * left * left * F64(best.costs.total())
    var bar = F64(current.costs.total())
    for trial in parallel.map(calendars, calendar => Forecast(train, calendar)) {
      invariant best.calendar.rules == rules and current.calendar.rules == rules
      invariant best.calendar.bookings == bookings and current.calendar.bookings == bookings
      invariant identical(best, start) or identical(best, Forecast(train, best.calendar))
      invariant budget.is_within(train.plant, best.calendar.cleanings, limit)

      if trial.costs.total() < best.costs.total() { best = trial }
      score = F64(trial.costs.total()) - allowance * rng.float()
      if score < bar { (current, bar) = (trial, score) }
    }
  }

  best
}
