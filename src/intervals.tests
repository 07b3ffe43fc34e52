import json
import random
import ./drawn
import ./model { Site }
import ./plant
import ./priced { calendar_of, train_of }
import ./samples { no_cleanings }

// The calendar that has all the crews to draw on, and every turn.
fn in_full(booked: Calendar, interval: Length) -> Calendar {
  calendar_for(booked, Routine { interval, crews: booked.rules.crews })
}

fn starts(edits: [(Str, Str)], interval: Length, booked: [(Size, Int)] = []) -> List<(Int, Int)> {
  calendar = in_full(samples.with_bookings(samples.pair_with(edits), booked), interval)
  calendar.in_order().map(cleaning => (Int(cleaning.unit), cleaning.span.start))
}

test "a unit with a bypass is cleaned when it's due, and one without in the nearest shutdown" {
  expect starts([], 25) == [(1, 25), (0, 30), (1, 50)]
}

test "a unit waits for the crew, or goes just ahead of it" {
  expect starts([], 31) == [(0, 30), (1, 33)]
  expect starts([], 30) == [(1, 28), (0, 30)]
  expect starts([(`"crews": 1`, `"crews": 2`)], 30) == [(0, 30), (1, 30)]
}

test "a shutdown between two turns is used once" {
  long_shutdown = [("2027-03-31", "2027-03-27"), ("2027-04-03", "2027-04-05")]
  expect starts(long_shutdown, 20) == [(1, 20), (0, 26), (1, 40)]
}

test "a unit misses its turn if no shutdown is within half an interval, before or after" {
  // A can start on day 5 or 6.
  early = [("2027-03-31", "2027-03-06"), ("2027-04-03", "2027-03-09")]
  expect starts(early, 12).filter(start => start.0 == 0) == [(0, 6)]
  expect starts(early, 14).filter(start => start.0 == 0) == []

  // A can start on day 30 or 31, and the period ends before a second turn.
  short = [("2027-04-29", "2027-04-07")]
  expect starts(short, 21) == [(1, 21), (0, 30)]
  expect starts(short, 19) == [(1, 19)]
}

test "without an early turn, an interval as long as the period cleans nothing" {
  expect starts([], each(60, Int.max_value())) == []
}

test "the ladder is in whole weeks, and reaches past the period" {
  expect ladder(1) == [7]
  expect ladder(30) == [7, 14, 21, 28, 35]
  expect ladder(3650).size < 130 and ladder(3650).any(interval => interval >= 3650)
}

test "the ladder has every week of the first year, and then steps of at most 4%" {
  steps = ladder(3650)
  for at in 0..52 { expect steps[at] == (at + 1) * 7 }
  expect steps[52] == 54 * 7
  for at in 52..steps.size { expect steps[at] * 100 <= steps[at - 1] * 104 }
}

test "the baseline is the cheapest interval, unless one is given" {
  train = Train(plant.parse(samples.pair))
  weeks = each(1..=9)
  given = baseline(train, no_cleanings(train), weeks * 7)
  expect given.interval == weeks * 7
  expect baseline(train, no_cleanings(train), none).forecast.costs.total()
    <= given.forecast.costs.total()
}

test "a shutdown just half an interval after a turn is used" {
  // A falls due on day 20 and can start on day 30. The period ends before a second turn.
  expect starts([("2027-04-29", "2027-04-07")], 20) == [(1, 20), (0, 30)]
}

test "half of an odd interval isn't rounded down between two cleanings" {
  // A can start on any day from 10 to 15, and falls due on days 7 and 14.
  shutdown = [("2027-03-31", "2027-03-11"), ("2027-04-03", "2027-03-18")]
  expect starts(shutdown, 7).filter(start => start.0 == 0) == [(0, 10), (0, 14)]
}

test "turns are taken within half an interval, that far apart, and missed only for lack of room" (
  seed: Int,
) {
  var rng = random.new(seed)
  rules = plant.parse(json.encode_deep(drawn.restricted_site(edit rng))).rules
  interval: Length = each(1..=drawn.days)
  calendar = in_full(Calendar(rules), interval)
  turns = List.filled_by((rules.days - 1) / interval, at => (at + 1) * interval)
  for unit in 0..rules.jobs.size {
    taken = calendar.in_order().filter(each => each.unit == unit).map(each => each.span.start)
    expect taken.size <= turns.size
    expect taken.all(start => turns.any(due => is_near(start, due, interval)))
    for at in 1..taken.size { expect 2 * (taken[at] - taken[at - 1]) >= interval }

    for due in turns {
      if taken.any(start => is_near(start, due, interval)) { continue }
      for day in 0..rules.days {
        is_too_soon = taken.any(start => start < day and 2 * (day - start) < interval)
        if is_too_soon or not is_near(day, due, interval) { continue }
        var fuller = copy calendar
        expect fuller.add(unit, day) is not none
      }
    }
  }
}

fn is_near(day: Int, due: Int, interval: Int) -> Bool { 2 * (day - due).abs() <= interval }

test "no shutdown before the last turn is out of reach of every calendar that's tried" (seed: Int) {
  var rng = random.new(seed)
  rules = plant.parse(json.encode_deep(drawn.restricted_site(edit rng))).rules
  interval: Length = each(1..=2 * drawn.days)
  last_due = (rules.days - 1) / interval * interval
  tried = routines(rules, interval).map(routine => calendar_for(Calendar(rules), routine))

  // This unit chooses first, so no other can be in its way.
  unit = rules.jobs.find_where(job => not job.has_bypass) else return
  for day in 0..=last_due + interval / 2 {
    var alone = Calendar(rules)
    if alone.add(unit, day) is not none { continue }
    expect tried.any(calendar => calendar.cleanings.any(each => {
      each.unit == unit and (each.span.start - day).abs() <= max(interval, rules.jobs[unit].days)
    }))
  }
}

test "the example's fixed intervals cost no more with three crews than with one" {
  costs = [1, 3].map(crews => {
    train = Train(samples.refinery_with([(`"crews": 1`, "\"crews\": {crews}")]))
    baseline(train, no_cleanings(train), none).forecast.costs.total()
  })

  expect costs[1] <= costs[0]
}

test "another crew never makes the fixed intervals cost more" (seed: Int) {
  var rng = random.new(seed)
  site = drawn.restricted_site(edit rng)
  given = Length.of(each(0..=drawn.days))  // At 0, none is given.
  booked = drawn.booked(Site { ..site, crews: 1 }, edit rng)
  for limit in [none, Amount.of(drawn.budget(site, booked, edit rng))] {
    costs = List.filled_by(site.units.size + 1, at => {
      train = train_of(Site { ..site, crews: at + 1 })
      baseline(train, calendar_of(site, train, booked), given, limit).forecast.costs.total()
    })

    expect costs.reversed().is_sorted()
  }
}

test "the fixed intervals are the cheapest of the model's, and the first of any that tie" (
  seed: Int,
) {
  var rng = random.new(seed)
  var site = Site { ..drawn.restricted_site(edit rng), crews: rng.between(0, 6) }
  if rng.chance(0.2) {
    // When nothing costs anything, every calendar ties.
    (site.furnace.fuel_price_per_mwh, site.margin_per_tonne) = (0.0, 0.0)
    for edit unit in site.units { unit.cleaning_cost = 0 }
  }

  given = Length.of(each(0..=2 * drawn.days))  // At 0, none is given.
  booked = drawn.booked(site, edit rng)
  train = train_of(site)
  for limit in [none, Amount.of(drawn.budget(site, booked, edit rng))] {
    expect baseline(train, calendar_of(site, train, booked), given, limit)
      == priced.cheapest_fixed(site, booked, given, limit)
  }
}

test "no --interval in whole weeks costs less than the cheapest, whatever the budget" {
  train = Train(plant.parse(samples.pair))
  booked = each(no_cleanings(train), samples.with_bookings(train.plant, [(1, 24)]))
  limit = Int(budget.spending(train.plant, booked)) + 1000 * each(0..=16)
  cheapest = baseline(train, booked, none, limit).forecast.costs.total()
  for weeks in 1..=9 {
    expect cheapest <= baseline(train, booked, weeks * 7, limit).forecast.costs.total()
  }
}

test "crews beyond the number of units add nothing to try" {
  rules = plant.parse(samples.pair).rules
  expect routines(Rules { ..rules, crews: each(3, 1 << 56) }, none)
    == routines(Rules { ..rules, crews: 2 }, none)
}

test "the example isn't charged for a round of cleanings in its last month" {
  train = Train(plant.parse(samples.refinery))
  expect baseline(train, no_cleanings(train), 182).forecast.costs.total() == 22_702_002
}

test "over 60 days, the turn of a 41-day interval is late, and that of a 40-day one isn't" {
  rules = plant.parse(samples.pair).rules
  expect routines(rules, 40).map(routine => routine.last_turn(60)) == [1]
  expect routines(rules, 41).map(routine => routine.last_turn(60)) == [1, 0]
  expect routines(rules, each(60, Int.max_value())).map(routine => routine.last_turn(60)) == [0, 0]
}

test "an early turn is taken half an interval in, however long that is, or missed if there's no room" {
  (fields, interval, expected) = each(
    (`"crews"`, 59, "[]"),
    (`"crews"`, 60, "[30]"),
    (`"crews"`, Int.max_value(), "[30]"),
    (`"notice_days": 31, "crews"`, 61, "[]"),
    (`"notice_days": 31, "crews"`, 62, "[31]"),
    (`"notice_days": 32, "crews"`, Int.max_value(), "[]"),
  )
  rules = samples.pair_with([(`"crews"`, fields)]).rules
  early = calendar_for(Calendar(rules), Routine {
    interval,
    crews: 1,
    drops_late_turn: true,
    has_early_turn: true,
  })

  expect "{early.cleanings.map(each => each.span.start)}" == expected
}

test "the example's cheapest interval is 154 days, with one, two or three crews" {
  train = Train(samples.refinery_with([(`"crews": 1`, "\"crews\": {each(1..=3)}")]))
  found = baseline(train, no_cleanings(train), none)
  expect (found.interval, found.forecast.calendar.cleanings.size) == (154, 38)
  expect found.forecast.costs.total() == 22_610_383
}

// B's starts at a fixed interval, given its bookings, when A can't be cleaned.
fn starts_of_b(interval: Length, booked: [Int], fields: Str = "") -> List<Int> {
  added = "{fields} \"crews\""
  edits = [(`"cleaning_days": 3`, `"cleaning_days": 9`), (`"crews"`, added[..])]
  starts(edits, interval, booked.map(start => (Size(1), start))).map(start => start.1)
}

test "a unit skips a turn that's less than half an interval from its booking, on either side" {
  expect starts_of_b(20, [10]) == [10, 20, 40]
  expect starts_of_b(20, [11]) == [11, 40]
  expect starts_of_b(20, [29]) == [29, 40]
  expect starts_of_b(20, [30]) == [20, 30, 40]
  expect starts_of_b(21, [10]) == [10, 21, 42]
  expect starts_of_b(21, [11]) == [11, 42]
  expect starts_of_b(20, [-1]) == [-1, 20, 40]
}

test "a fixed cleaning that has to move doesn't come within half an interval of a booking" {
  // Days 20 to 23 are blacked out, so B can start on day 18 or 24.
  later = `"blackouts": [{"first": "2027-03-21", "last": "2027-03-24"}],`
  expect starts_of_b(20, [8], later) == [8, 18, 40]
  expect starts_of_b(20, [9], later) == [9, 24, 40]

  // Days 17 to 21 are, so it can start on day 15 or 22.
  earlier = `"blackouts": [{"first": "2027-03-18", "last": "2027-03-22"}],`
  expect starts_of_b(20, [32], earlier) == [22, 32]
  expect starts_of_b(20, [31], earlier) == [15, 31]
}

test "with fewer crews than the bookings use, they all stay and no fixed cleaning joins them" {
  pair = samples.pair_with([(`"crews": 1`, `"crews": 2`)])
  booked = samples.with_bookings(pair, [(0, 30), (1, 32)])
  (crews, start) = each((1, 27), (2, 29))
  fixed = calendar_for(booked, Routine { interval: 1, crews })
  expect fixed.bookings == booked.cleanings
  expect fixed.new_cleanings().last_where(each => each.span.start <= 30)?.span.start == start
}

test "the example's fixed intervals stay if they fit the budget, and otherwise stop short" {
  train = Train(plant.parse(samples.refinery))
  expect baseline(train, no_cleanings(train), none, 1_355_000)
    == baseline(train, no_cleanings(train), none)

  tight = baseline(train, no_cleanings(train), none, 1_354_999)
  expect (tight.interval, tight.left_out) == (154, 1) and tight.forecast.costs.cleaning < 1_355_000
  expect tight == baseline(train, no_cleanings(train), tight.interval, 1_354_999)
}

test "under a budget, the example's cheapest interval is one that runs out of money" {
  (limit, interval, total) = each((200_000, 693, 38_630_482), (800_000, 238, 22_852_135))
  train = Train(plant.parse(samples.refinery))
  found = baseline(train, no_cleanings(train), none, limit)
  expect (found.interval, found.forecast.costs.total()) == (interval, total)
}

test "an interval that's given stops when the money runs out, and keeps a later booking" {
  train = Train(plant.parse(samples.pair))
  booked = samples.with_bookings(train.plant, [(1, 58)])
  (limit, expected) = each(
    (13_000, `[20, 30, 40, 58]`),
    (12_999, `[20, 30, 58]`),
    (9_999, `[20, 58]`),
    (3_000, `[58]`),
  )
  fixed = baseline(train, booked, 20, limit).forecast.calendar
  expect "{fixed.in_order().map(each => each.span.start)}" == expected
}

test "a second crew whose calendar fits the budget doesn't displace a cheaper one that stops short" {
  // About one drawn plant in 2,000 is like this one, which spends less with two crews than with
  // one.
  var rng = random.new(1831)
  site = drawn.restricted_site(edit rng)
  (one, two) = (train_of(Site { ..site, crews: 1 }), train_of(Site { ..site, crews: 2 }))
  expect not budget.fits(one.plant, in_full(no_cleanings(one), 4), 2002)
  expect budget.fits(two.plant, in_full(no_cleanings(two), 4), 2002)

  least = baseline(one, no_cleanings(one), 4, 2002).forecast.costs.total()
  expect Forecast(two, in_full(no_cleanings(two), 4)).costs.total() > least
  expect baseline(two, no_cleanings(two), 4, 2002).forecast.costs.total() <= least
}

test "replanning the example just before its shutdown, the fixed intervals use that shutdown" {
  var site = json.decode<Site>(samples.edited(samples.refinery, [
    ("2027-02-01", "2028-09-01"),
    ("2030-01-31", "2031-08-31"),
  ]))

  // These are that day's in the daily file of a plan from 2027.
  deposits = [
    0.00047697, 0.00045592, 0.00051593, 0.00035160, 0.00048903, 0.00122217, 0.00515855, 0.00294226,
  ]
  for at, deposit in deposits { site.units[at].deposit_m2k_w = deposit }

  train = train_of(site)
  found = baseline(train, no_cleanings(train), each(Length.of(154), none))
  expect (found.interval, found.forecast.costs.total()) == (154, 23_592_485)
}
