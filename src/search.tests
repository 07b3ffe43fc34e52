import random
import ./drawn
import ./plant
import ./priced
import ./samples { no_cleanings }

// Returns the least cost of all the calendars that add cleanings to this one, from `day` on,
// and spend at most `most`.
fn least_cost(train: Train, calendar: Calendar, day: Int, most: Int) -> Int {
  costs = Forecast(train, calendar).costs
  if costs.cleaning > most { return Int.max_value() }

  var least = costs.total()
  for start in day..calendar.rules.days {
    for unit in 0..2 {
      var fuller = copy calendar
      if fuller.add(unit, start) is none {
        least = min(least, least_cost(train, fuller, start + 1, most))
      }
    }
  }

  least
}

// With one crew, no two cleanings start on the same day, so `least_cost` misses none.
fn two_weeks() -> Train {
  Train(samples.pair_with([
    ("2027-03-01", "2027-03-25"),
    ("2027-04-29", "2027-04-07"),
    (`"deposition_m2k_w_day": 40`, `"deposition_m2k_w_day": 2000`),
    (
      `"deposition_m2k_w_day": 30`,
      each(`"deposition_m2k_w_day": 30`, `"deposition_m2k_w_day": 900`),
    ),
  ]))
}

test "over two weeks, the search finds the cheapest of all calendars" {
  train = two_weeks()
  booked = each(no_cleanings(train), samples.with_bookings(train.plant, [(1, -1), (1, 4)]))
  found = plan(train, booked, none, 400, 1)
  expect found.chosen.costs.total() == least_cost(train, booked, 0, Int.max_value())
  expect not found.chosen.calendar.new_cleanings().is_empty()
}

test "over two weeks, the search finds the cheapest of all calendars within a budget" {
  train = two_weeks()
  (booked, spent) =
    each((no_cleanings(train), 0), (samples.with_bookings(train.plant, [(1, -1), (1, 4)]), 6000))
  most = spent + each(0, 2999, 3000, 4000, 6999, 7000, 10_000)
  expect plan(train, booked, none, 400, 1, most).chosen.costs.total()
    == least_cost(train, booked, 0, most)
}

// Returns the least cost of all the ways to share out a shutdown, within the budget. The days that
// a unit gets there make no difference, so each in turn takes the first that are free.
fn least_by_sharing(train: Train, calendar: Calendar, most: Int) -> Int {
  costs = Forecast(train, calendar).costs
  if costs.cleaning > most { return Int.max_value() }

  var least = costs.total()
  for unit in 0..calendar.rules.jobs.size {
    if calendar.new_cleanings().any(each => each.unit == unit) { continue }
    var fuller = copy calendar
    for start in 0..calendar.rules.days {
      if fuller.add(unit, start) is not none { continue }
      least = min(least, least_by_sharing(train, fuller, most))
      break
    }
  }

  least
}

fn check_sharing(seed: Int) {
  var rng = random.new(seed)
  var site = drawn.contested_site(edit rng)
  bookings = if rng.chance(0.3) { drawn.booked(site, edit rng) } else { [] }
  most = if rng.chance(0.3) { drawn.budget(site, bookings, edit rng) } else { Int.max_value() }
  if each(false, true) { site.units.reverse() }

  train = priced.train_of(site)
  booked = priced.calendar_of(site, train, bookings)
  expect plan(train, booked, none, 1000, 1, most).chosen.costs.total()
    == least_by_sharing(train, booked, most)
}

test "a shutdown goes to the units that save most, in either order of the file" (seed: Int) {
  check_sharing(seed)
}

test "a drawn shutdown that the fixed intervals share out badly is shared out afresh" {
  check_sharing(-10_851)
}

test "a plan within a budget costs no more than fixed intervals that would overspend it" {
  train = Train(plant.parse(samples.pair))
  found = plan(train, no_cleanings(train), each(Length.of(20), none), each(0, 50), 1, 3000)
  expect found.chosen.costs.cleaning <= 3000 and found.fixed.forecast.costs.cleaning <= 3000
  expect found.chosen.costs.total() <= found.fixed.forecast.costs.total()
}

test "a budget that's never reached changes no plan" {
  train = Train(plant.parse(samples.pair))
  expect plan(train, no_cleanings(train), 25, 200, 7, 1_000_000)
    == plan(train, no_cleanings(train), 25, 200, 7)
}

test "a cleaning that's free is planned with a budget of 0" {
  train = Train(samples.pair_with([("4000", "0")]))
  expect plan(train, no_cleanings(train), none, 100, 1, 0).chosen.calendar.cleanings
      .map(each => each.unit)
    == [0]
}

test "a plan beats fixed intervals, repeats, and has its own calendar's figures" {
  train = Train(plant.parse(samples.pair))
  found = plan(train, no_cleanings(train), 25, 200, 7)
  expect found.fixed.interval == 25
  expect found.chosen.costs.total() < found.fixed.forecast.costs.total()
  expect found.chosen == plan(train, no_cleanings(train), 25, 200, 7).chosen
  expect found.chosen == Forecast(train, found.chosen.calendar)
}

test "with no trials, the plan is the cheapest fixed interval" {
  train = Train(plant.parse(samples.pair))
  expect plan(train, no_cleanings(train), 1, 0, 1).chosen
    == intervals.baseline(train, no_cleanings(train), none).forecast
}

test "nothing is cleaned when it can't pay, or when there's no crew" {
  edit_made = each((`"cleaning_cost": `, `"cleaning_cost": 900`), (`"crews": 1`, `"crews": 0`))
  train = Train(samples.pair_with([edit_made]))
  expect plan(train, no_cleanings(train), 10, 100, 1).chosen.calendar.cleanings == []
}

test "a booking that loses money stays in the plan and in the fixed intervals" {
  train = Train(samples.pair_with([(`"cleaning_cost": `, `"cleaning_cost": 900`)]))
  booked = samples.with_bookings(train.plant, [(1, 58), (1, -1)])
  found = plan(train, booked, none, 100, 1)
  expect found.chosen.calendar == booked and found.fixed.forecast.calendar == booked
  expect found.chosen.costs.cleaning == 2 * 9_003_000
}
