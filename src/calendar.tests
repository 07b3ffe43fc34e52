// Units 0 and 1 have bypasses, and unit 2 has none. The shutdowns are days 10 to 15, and day 25.
fn empty_month(crews: Size) -> Calendar {
  Calendar(Rules {
    days: 30,
    crews,
    jobs: [
      Job { days: 3, has_bypass: true },
      Job { days: 5, has_bypass: true },
      Job { days: 4, has_bypass: false },
    ],
    shutdowns: [
      Span { start: 25, end: 26 },
      Span { start: 13, end: 16 },
      Span { start: 10, end: 13 },
    ],
  })
}

test "a unit without a bypass fits only inside shutdowns, even two that touch" {
  start = each(-1..31)
  var calendar = empty_month(1)
  expect (calendar.add(2, start) is none) == (10 <= start <= 12)
}

test "a cleaning is never cut short by the end of the period" {
  var calendar = empty_month(1)
  expect calendar.add(0, each(-1, 28, Int.max_value(), Int.min_value())) == :outside_period
  expect calendar.add(0, 27) is none
}

test "a crew is free the day after it finishes" {
  var calendar = empty_month(1)
  expect calendar.add(0, 5) is none
  expect calendar.add(1, each(1, 4, 7)) == :no_crew
  expect calendar.add(1, each(0, 8)) is none
}

test "two crews clean two units at once, but not one unit twice, nor three" {
  var calendar = empty_month(2)
  expect calendar.add(0, 10) is none
  expect calendar.add(0, 12) == :already_out
  expect calendar.add(1, 10) is none
  expect calendar.add(2, 12) == :no_crew
  expect calendar.cancel(0).unit == 0
  expect calendar.add(2, 12) is none
}

test "with no crew nothing is cleaned" {
  var calendar = empty_month(0)
  expect calendar.add(0, 0) == :no_crew
}

test "a unit is out on each day of its cleaning, and on no other" {
  var calendar = empty_month(1)
  expect calendar.add(1, 3) is none
  day = each(0..10)
  expect calendar.units_out(day) == [false, 3 <= day <= 7, false]
}

test "a cleaning goes to the nearest day with room, or to the front of a shutdown" {
  var calendar = empty_month(1)
  month = Span { start: 0, end: 30 }
  expect calendar.add_near(2, 29, month, 1) == 10
  expect calendar.add_near(0, 12, month, 1) == 14
  expect calendar.add_near(1, 9, Span { start: 6, end: 17 }, 1) is none
  expect calendar.add_near(1, 9, month, 1) == 5
}

test "a cleaning that's placed as if there were fewer crews waits for one of those" {
  var calendar = empty_month(2)
  expect calendar.add(1, 4) is none
  (crews, start) = each((1, 9), (2, 6))
  expect calendar.add_near(0, 6, Span { start: 0, end: 30 }, crews) == start
}

fn month_with(take blackouts: List<Span>, notice_days: Size) -> Calendar {
  Calendar(Rules { ..empty_month(1).rules, blackouts, notice_days })
}

test "no day of a cleaning is in a blackout, even during a shutdown" {
  var calendar = month_with([Span { start: 20, end: 21 }, Span { start: 8, end: 11 }], 0)
  start = each(0..=27)
  expect (calendar.refusal(0, start, 1) == :blackout) == (6 <= start <= 10 or 18 <= start <= 20)
  expect calendar.add(2, 10) == :blackout
  expect calendar.add_near(2, 0, Span { start: 0, end: 30 }, 1) == 11
}

test "a cleaning may start on the day after the notice, and no sooner" {
  var calendar = month_with([Span { start: 0, end: 1 }], 12)
  expect calendar.add(0, 0) == :notice_and_blackout
  expect calendar.add(each(0, 2), each(1, 11)) == :notice
  expect calendar.add_near(2, 0, Span { start: 0, end: 30 }, 1) == 12
}

test "a booking needs no notice, and may be under way, but must end within the period" {
  var calendar = month_with([], 30)
  start = each(-4, -3, -2, 0, 27, 28, Int.max_value(), Int.min_value())
  expect calendar.book(0, start) == if -2 <= start <= 27 { none } else { Refusal.outside_period }
}

test "a booking that's under way holds its unit and a crew until its last day" {
  var calendar = empty_month(1)
  expect calendar.book(1, -3) is none
  expect calendar.book(0, -2) == :no_crew
  expect calendar.book(1, -4) == :already_out
  expect calendar.units_out(1) == [false, true, false]
  expect calendar.add(0, 1) == :no_crew
  expect calendar.add(0, 2) is none
}

test "a booking needs a shutdown, and breaks a blackout, only on its days in the period" {
  var calendar = Calendar(Rules {
    ..empty_month(1).rules,
    shutdowns: [Span { start: 0, end: 2 }],
    blackouts: [Span { start: -9, end: 0 }, Span { start: 3, end: 4 }],
  })

  expect calendar.book(2, -1) == :needs_shutdown
  expect calendar.book(1, -1) == :blackout
  expect calendar.book(2, -2) is none
}

test "only a new cleaning can be canceled" {
  var calendar = empty_month(1)
  expect calendar.book(0, 20) is none and calendar.add(1, 3) is none
  expect calendar.cancel(0).unit == 1
  expect calendar.new_cleanings().is_empty() and calendar.cleanings == calendar.bookings
}
