// Random changes to a calendar, for the search to try. They can only add and cancel new
// cleanings, so whatever they come up with keeps the rules and the planner's bookings.
import random { Rng }
import ./budget { Amount }
import ./calendar { Calendar, Cleaning, Rules, Span }
import ./plant { Plant }

table Move      | weight: F64 {
  add           | 1.0
  drop          | 1.0
  shift         | 5.0
  hand_over     | 1.0
  exchange      | 1.0
  into_shutdown | 1.0
  respace       | 4.0
}

// Makes one change, or sometimes several, since some only pay together.
pub fn vary(take calendar: Calendar, edit rng: Rng) -> Calendar {
  claim result.rules == old calendar.rules and result.bookings == old calendar.bookings

  loop {
    choice = rng.weighted(Move.all.map(each => each.weight)) else panic("the moves have weights")
    apply(
      if calendar.new_cleanings().is_empty() { :add } else { Move.all[choice] },
      edit calendar,
      edit rng,
    )
    if rng.chance(0.7) { return calendar }
  }
}

// Gives up new cleanings until the calendar is within the budget, so that a move which spends more
// becomes a trade.
pub fn economize(edit calendar: Calendar, plant: Plant, limit: Amount?, edit rng: Rng) {
  claim calendar.rules == old calendar.rules and calendar.bookings == old calendar.bookings
  claim budget.is_within(plant, calendar.cleanings, limit)

  // A calendar that's within the budget is left alone, and so are the random numbers to come.
  claim if budget.is_within(plant, old calendar.cleanings, limit) {
    calendar == old calendar and identical(rng, old rng)
  }

  while not budget.fits(plant, calendar, limit) { _ = cancel_any(edit calendar, edit rng) }
}

fn apply(kind: Move, edit calendar: Calendar, edit rng: Rng) {
  unit = rng.below(calendar.rules.jobs.size)
  match kind {
    :add => place(edit calendar, unit, rng.below(calendar.rules.days))
    :drop => _ = cancel_any(edit calendar, edit rng)
    :shift => {
      moved = cancel_any(edit calendar, edit rng)
      place(edit calendar, moved.unit, moved.span.start + offset(calendar.rules.days, edit rng))
    }
    :hand_over => {
      replaced = cancel_any(edit calendar, edit rng)
      place(edit calendar, unit, replaced.span.start)
    }
    :exchange => exchange(edit calendar, edit rng)
    :into_shutdown => into_shutdown(edit calendar, unit, edit rng)
    :respace => respace(edit calendar, unit, edit rng)
  }
}

// If the unit fits nowhere, the move goes on without it.
fn place(edit calendar: Calendar, unit: Size, wanted: Int) {
  period = Span { start: 0, end: calendar.rules.days }
  _ = calendar.add_near(unit, wanted, period, calendar.rules.crews)
}

// The same, but it starts as early as it can among these days, or not at all.
fn place_in(edit calendar: Calendar, unit: Size, days: Span) {
  _ = calendar.add_near(unit, days.start, days, calendar.rules.crews)
}

fn cancel_any(edit calendar: Calendar, edit rng: Rng) -> Cleaning {
  calendar.cancel(rng.below(calendar.new_cleanings().size))
}

// Returns from one day to half the period, either way. Each order of magnitude is as likely.
fn offset(days: Size, edit rng: Rng) -> Int {
  size = (F64(days) / 2.0).pow(rng.float()).round().to_int() else panic("it's within the period")
  if rng.chance(0.5) { size } else { -size }
}

// Has a cleaning trade places with the one that starts nearest to it.
fn exchange(edit calendar: Calendar, edit rng: Rng) {
  first = cancel_any(edit calendar, edit rng)
  at = calendar.new_cleanings().find_min_by(each => (each.span.start - first.span.start).abs())
    else return
  second = calendar.cancel(at)
  place(edit calendar, second.unit, first.span.start)
  place(edit calendar, first.unit, second.span.start)
}

// Gives the first choice of a shutdown, where a cleaning loses no heat, to some units without a
// bypass, or else to this unit.
fn into_shutdown(edit calendar: Calendar, unit: Size, edit rng: Rng) {
  shutdown = any_shutdown(calendar.rules, edit rng) else return
  if rng.chance(0.5) {
    favored = some_without_bypass(calendar.rules, edit rng)
    share_out(edit calendar, shutdown, favored, edit rng)
  } else {
    // The unit's nearest cleaning moves into the shutdown. If it stayed where it was too, the unit
    // could be cleaned twice in quick succession, which seldom pays.
    cancel_nearest(edit calendar, unit, shutdown.start)
    share_out(edit calendar, shutdown, [unit], edit rng)
  }
}

// Empties the shutdown, and fills it again with the favored units first. One cleaning at a time, a
// long one could seldom displace several short ones, nor they it.
fn share_out(edit calendar: Calendar, shutdown: Span, favored: [Size], edit rng: Rng) {
  displaced = cancel_during(edit calendar, shutdown)
  for unit in favored { place_in(edit calendar, unit, shutdown) }
  put_back(edit calendar, displaced.filter(each => not favored.has(each.unit)), shutdown, edit rng)
}

// Fits cleanings that lost their days in the shutdown around those that took them. Units without a
// bypass choose first, and the order is otherwise random.
fn put_back(
  edit calendar: Calendar,
  take displaced: List<Cleaning>,
  shutdown: Span,
  edit rng: Rng,
) {
  rng.shuffle(edit displaced)
  for each in displaced.sorted_by(each => calendar.rules.jobs[each.unit].has_bypass) {
    // Half the time, a unit without a bypass may go on to another shutdown.
    may_leave = calendar.rules.jobs[each.unit].has_bypass or rng.chance(0.5)
    if may_leave {
      place(edit calendar, each.unit, each.span.start)
    } else {
      place_in(edit calendar, each.unit, shutdown)
    }
  }
}

// Returns a shutdown's days in the period, together with those of any that it touches.
fn any_shutdown(rules: Rules, edit rng: Rng) -> Span? {
  within = rules.shutdowns.filter(span => span.end > 0 and span.start < rules.days)
  listed = try rng.choice(within)
  var start = max(listed.start, 0), end = start
  while start > 0 and rules.is_shut_down(start - 1) { start -= 1 }
  while end < rules.days and rules.is_shut_down(end) { end += 1 }
  Span { start, end }
}

// Returns from one of them to all, in a random order. Each order of magnitude is as likely.
fn some_without_bypass(rules: Rules, edit rng: Rng) -> List<Size> {
  var units = List.filled_by(rules.jobs.size, unit => Size(unit))
  units.retain(unit => not rules.jobs[unit].has_bypass)
  rng.shuffle(edit units)
  units.truncate(F64(units.size + 1).pow(rng.float()).to_int() else panic("it's a count of units"))
  units
}

// Takes two of the unit's cleanings, or the period's ends, and spreads its cleanings evenly between
// them, with perhaps one more or one fewer. Adding or dropping one seldom pays unless the rest
// move. A booking can't move, so one may be at either end, but never between.
fn respace(edit calendar: Calendar, unit: Size, edit rng: Rng) {
  booked = calendar.bookings.filter(each => each.unit == unit and each.span.start > 0)
  stops = booked.map(each => each.span.start) + [Int(calendar.rules.days)]
  posts = ([0] + starts_of(calendar, unit) + stops).sorted()
  low = rng.below(posts.size - 1)
  movable = posts[low + 1..].find_where(post => stops.has(post)) else panic("the period ends")
  high = low + 1 + rng.below(movable + 1)
  for start in posts[low + 1..high] { cancel_start(edit calendar, unit, start) }

  gaps = high - low + rng.below(3) - 1
  for step in 1..gaps {
    place(edit calendar, unit, posts[low] + (posts[high] - posts[low]) * step / gaps)
  }
}

// Returns the first days of the unit's new cleanings.
fn starts_of(calendar: Calendar, unit: Size) -> List<Int> {
  calendar.new_cleanings().filter(each => each.unit == unit).map(each => each.span.start).sorted()
}

fn cancel_start(edit calendar: Calendar, unit: Size, start: Int) {
  at = calendar.new_cleanings().find_where(each => each.unit == unit and each.span.start == start)
  _ = calendar.cancel(at else panic("the start came from this calendar"))
}

// Cancels the unit's new cleaning that starts nearest to that day, if it has any.
fn cancel_nearest(edit calendar: Calendar, unit: Size, day: Int) {
  nearest = starts_of(calendar, unit).min_by(start => (start - day).abs()) else return
  cancel_start(edit calendar, unit, nearest)
}

// Cancels the new cleanings that have any of these days, and returns them.
fn cancel_during(edit calendar: Calendar, days: Span) -> List<Cleaning> {
  canceled = calendar.new_cleanings()
    .filter(each => each.span.start < days.end and days.start < each.span.end)
  for each in canceled { cancel_start(edit calendar, each.unit, each.span.start) }
  canceled
}
