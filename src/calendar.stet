// A cleaning calendar, which can't be made to break the plant's rules.
//
// Days are numbered from 0, the first day of the planning period. A booking that's under way starts
// below 0, and no rule looks at its days before the period.

pub type Length = Int where it >= 1, "must be at least 1"

// The days from `start` up to `end`, which isn't one of them.
pub data Span { start: Int, end: Int }

pub fn Span.covers(self, day: Int) -> Bool { @start <= day < @end }

// What it takes to clean one unit.
pub data Job { days: Length, has_bypass: Bool }

// There's one job for each unit. Shutdowns and blackouts may touch or overlap, and be in any order.
pub data Rules {
  days: Size,
  crews: Size,
  jobs: List<Job>,
  shutdowns: List<Span>,
  blackouts: List<Span> = [],
  notice_days: Size = 0,
}

pub fn Rules.is_shut_down(self, day: Int) -> Bool {
  claim result == any shutdown in @shutdowns { shutdown.start <= day < shutdown.end }

  @shutdowns.any(shutdown => shutdown.covers(day))
}

pub data Cleaning { unit: Size, span: Span }

pub table Refusal     | message: Str {
  outside_period      | "it doesn't fit inside the planning period"
  blackout            | "it has a day in a blackout"
  notice              | "it starts within the notice"
  notice_and_blackout | "it starts within the notice, and has a day in a blackout"
  needs_shutdown      | "the unit has no bypass, so every day of it must be in a listed shutdown"
  already_out         | "the unit is already being cleaned then"
  no_crew             | "no crew is free on every day of it"
}

// A booking is a cleaning that can't move, and any other is new. The cleanings begin with the
// bookings, and are otherwise in no particular order.
pub type Calendar {
  pub readonly rules: Rules,
  pub readonly bookings: List<Cleaning>,
  pub readonly cleanings: List<Cleaning>,
}
  // Every booking is kept, on its own days.
  claim @bookings.is_prefix_of(@cleanings)
  // Each cleaning takes its full number of days, and ends within the period.
  claim every cleaning in @cleanings { is_complete(@rules, cleaning) }
  // A unit without a bypass is cleaned only during a listed shutdown.
  claim every cleaning in @cleanings { spares_production(@rules, cleaning) }
  // No cleaning has a day in a blackout.
  claim every cleaning in @cleanings { avoids_blackouts(@rules, cleaning) }
  // No new cleaning starts before the period, or within the notice.
  claim every at in @bookings.size..@cleanings.size {
    @cleanings[at].span.start >= @rules.notice_days
  }
  // Simultaneous cleanings never outnumber the crews.
  claim every day: Int { crews_at_work(@cleanings, day) <= @rules.crews }
  // No unit is cleaned twice at once.
  claim every i, a in @cleanings {
    every j, b in @cleanings {
      if i != j { not clash(a, b) }
    }
  }

spec fn is_complete(rules: Rules, cleaning: Cleaning) -> Bool {
  cleaning.unit < rules.jobs.size
    and 0 < cleaning.span.end <= rules.days
    and cleaning.span.end - cleaning.span.start == rules.jobs[cleaning.unit].days
}

spec fn spares_production(rules: Rules, cleaning: Cleaning) -> Bool {
  (cleaning.unit < rules.jobs.size and rules.jobs[cleaning.unit].has_bypass)
    or every day in max(cleaning.span.start, 0)..cleaning.span.end {
      any shutdown in rules.shutdowns { shutdown.start <= day < shutdown.end }
    }
}

spec fn avoids_blackouts(rules: Rules, cleaning: Cleaning) -> Bool {
  every day in max(cleaning.span.start, 0)..cleaning.span.end { not is_blacked_out(rules, day) }
}

spec fn is_blacked_out(rules: Rules, day: Int) -> Bool {
  any blackout in rules.blackouts { blackout.start <= day < blackout.end }
}

spec fn crews_at_work(cleanings: [Cleaning], day: Int) -> Int {
  cleanings.count(cleaning => cleaning.span.start <= day < cleaning.span.end)
}

spec fn clash(a: Cleaning, b: Cleaning) -> Bool {
  a.unit == b.unit and a.span.start < b.span.end and b.span.start < a.span.end
}

pub spec fn Calendar.has_room(self, unit: Int, start: Int) -> Bool {
  start >= @rules.notice_days and @has_room_for_booking(unit, start)
}

pub spec fn Calendar.has_room_for_booking(self, unit: Int, start: Int) -> Bool {
  job = @rules.jobs.get(unit) else return false
  end = start + job.days
  0 < end <= @rules.days and every day in max(start, 0)..end {
    (job.has_bypass or any shutdown in @rules.shutdowns { shutdown.start <= day < shutdown.end })
      and not is_blacked_out(@rules, day)
      and crews_at_work(@cleanings, day) < @rules.crews
      and not is_being_cleaned(@cleanings, unit, day)
  }
}

pub spec fn is_being_cleaned(cleanings: [Cleaning], unit: Int, day: Int) -> Bool {
  any cleaning in cleanings {
    cleaning.unit == unit and cleaning.span.start <= day < cleaning.span.end
  }
}

pub fn Calendar.new(take rules: Rules) -> Calendar {
  Calendar { rules, bookings: [], cleanings: [] }
}

pub fn Calendar.new_cleanings(self) -> [Cleaning] { @cleanings[@bookings.size..] }

// Returns the reason why the unit's new cleaning can't start on that day, if there is one. It can't
// use a day on which `crews` are already at work.
fn Calendar.refusal(self, unit: Size, start: Int, crews: Size) -> Refusal? {
  require unit < @rules.jobs.size

  if start < 0 { return :outside_period }
  reason = @obstacle(unit, start, crews)
  if start >= @rules.notice_days { return reason }
  if reason == :blackout { :notice_and_blackout } else { :notice }
}

// Returns what's in the way on the cleaning's days, however much notice was given.
fn Calendar.obstacle(self, unit: Size, start: Int, crews: Size) -> Refusal? {
  require unit < @rules.jobs.size

  job = @rules.jobs[unit]
  if start <= -job.days or start > @rules.days - job.days { return :outside_period }

  (first, end) = (max(start, 0), start + job.days)
  for day in first..end {
    if @rules.blackouts.any(blackout => blackout.covers(day)) { return :blackout }
  }

  if not job.has_bypass {
    for day in first..end {
      if not @rules.is_shut_down(day) { return :needs_shutdown }
    }
  }

  if @cleanings.any(
    other => other.unit == unit and other.span.start < end and first < other.span.end
  ) {
    return :already_out
  }

  for day in first..end {
    if @cleanings.count(other => other.span.covers(day)) >= crews { return :no_crew }
  }

  none
}

// Adds a booking, which needs no notice and may be under way, or says why it can't. Bookings are
// placed before any new cleaning.
pub fn Calendar.book(edit self, unit: Size, start: Int) -> Refusal? {
  require unit < @rules.jobs.size and @cleanings.size == @bookings.size

  // A booking is refused only if it would break a rule.
  claim (result is none) == (old self).has_room_for_booking(unit, start)
  claim @rules == old @rules and @cleanings == @bookings
  claim if result is none {
    @bookings.last() is some(added)
      and @bookings == old @bookings + [added]
      and added.unit == unit
      and added.span.start == start
  } else {
    @bookings == old @bookings
  }

  if @obstacle(unit, start, @rules.crews) is some(reason) { return reason }
  booking = Cleaning { unit, span: Span { start, end: start + @rules.jobs[unit].days } }
  @bookings.push(booking)
  @cleanings.push(booking)
  none
}

// Adds a new cleaning, or leaves the calendar as it was and says why not.
pub fn Calendar.add(edit self, unit: Size, start: Int) -> Refusal? {
  require unit < @rules.jobs.size

  // A cleaning is refused only if it would break a rule.
  claim (result is none) == (old self).has_room(unit, start)
  claim @rules == old @rules and @bookings == old @bookings
  claim if result is none {
    @cleanings.size == (old @cleanings).size + 1
      and (old @cleanings).is_prefix_of(@cleanings)
      and @cleanings.last() is some(added)
      and added.unit == unit
      and added.span.start == start
  } else {
    @cleanings == old @cleanings
  }

  if @refusal(unit, start, @rules.crews) is some(reason) { return reason }
  @cleanings.push(Cleaning { unit, span: Span { start, end: start + @rules.jobs[unit].days } })
  none
}

// Adds a new cleaning that starts as near to `wanted` as the rules allow, on one of the days in
// `allowed`, and as if there were just this many crews. Returns that day, or none if there's no
// room. A unit without a bypass goes to the front of the free part of its shutdown, so that the
// rest stays in one piece for other units.
pub fn Calendar.add_near(edit self, unit: Size, wanted: Int, allowed: Span, crews: Size) -> Int? {
  require unit < @rules.jobs.size and crews <= @rules.crews

  claim @rules == old @rules and @bookings == old @bookings
  claim if result is none {
    @cleanings == old @cleanings
  } else {
    @cleanings.last() is some(added)
      and @cleanings == old @cleanings + [added]
      and added.unit == unit
      and allowed.start <= added.span.start < allowed.end
  }

  var start = try @nearest_room(unit, wanted, allowed, crews)
  if not @rules.jobs[unit].has_bypass {
    while allowed.covers(start - 1) and @refusal(unit, start - 1, crews) is none { start -= 1 }
  }

  if @add(unit, start) is not none { panic("that day was just found to have room") }
  start
}

fn Calendar.nearest_room(self, unit: Size, wanted: Int, allowed: Span, crews: Size) -> Int? {
  for distance in 0..=max(wanted - allowed.start, allowed.end - wanted) {
    for start in [wanted - distance, wanted + distance] {
      if allowed.covers(start) and @refusal(unit, start, crews) is none { return start }
    }
  }

  none
}

// `at` is a position among the new cleanings, since a booking can't be canceled.
pub fn Calendar.cancel(edit self, at: Size) -> Cleaning {
  require at < @cleanings.size - @bookings.size

  @cleanings.remove(@bookings.size + at)
}

// Returns, for each unit, whether it's out of service that day.
pub fn Calendar.units_out(self, day: Int) -> List<Bool> {
  claim result.size == @rules.jobs.size
  claim every unit, out in result { out == is_being_cleaned(@cleanings, unit, day) }

  var is_out = List.filled(@rules.jobs.size, false)
  for cleaning in @cleanings {
    if cleaning.span.covers(day) { is_out[cleaning.unit] = true }
  }

  is_out
}

pub fn Calendar.in_order(self) -> List<Cleaning> {
  claim is_permutation(result, @cleanings)

  @cleanings.sorted_by(cleaning => (cleaning.span.start, cleaning.unit))
}
