import ./plant
import ./samples

test "the moves reach every day on which a unit may start, and no other" {
  pair = plant.parse(samples.pair)
  var rng = random.new(1), calendar = Calendar(pair.rules), seen = Set<(Int, Int)>()
  for _ in 0..3000 {
    calendar = vary(calendar, edit rng)
    for cleaning in calendar.cleanings { seen.add((cleaning.unit, cleaning.span.start)) }
  }

  for day in 0..60 {
    expect seen.has((0, day)) == (30 <= day <= 31)
    expect seen.has((1, day)) == (day <= 58)
  }
}

test "respacing spreads a unit's cleanings evenly" {
  bunched = samples.with_new(plant.parse(samples.pair), [(1, 1), (1, 3)])
  var rng = random.new(1), seen = Set<List<Int>>()
  for _ in 0..100 {
    var calendar = copy bunched
    respace(edit calendar, 1, edit rng)
    seen.add(starts_of(calendar, 1))
  }

  expect seen.has([30]) and seen.has([20, 40]) and seen.has([15, 30, 45])
}

test "the moves cope with plants that leave little or no room" (seed: u16) {
  edit_made = each(
    (`"crews": 1`, `"crews": 0`),
    ("2027-04-29", "2027-03-01"),
    ("2027-04-29", "2027-03-02"),
    ("2027-03-31", "2020-01-01"),
    (`"crews"`, `"notice_days": 1000000000000000, "crews"`),
    (`"crews"`, `"blackouts": [{"first": "0001-01-01", "last": "9999-12-31"}], "crews"`),
    (`"cleaning_days": 2`, `"cleaning_days": 9000000000000000000`),
  )
  rules = samples.pair_with([edit_made]).rules
  var rng = random.new(seed), calendar = Calendar(rules)
  for _ in 0..10 { calendar = vary(calendar, edit rng) }
  expect calendar.rules == rules
}

test "the moves leave the bookings alone, and reach every day around them" {
  booked = samples.with_bookings(plant.parse(samples.pair), [(1, -1), (1, 20), (0, 31)])
  var rng = random.new(1), calendar = copy booked, seen = Set<Int>()
  for _ in 0..3000 {
    calendar = vary(calendar, edit rng)
    expect booked.cleanings.all(booking => calendar.cleanings.count(each => each == booking) == 1)
    for cleaning in calendar.new_cleanings() { seen.add(cleaning.span.start) }
  }

  for day in -1..60 { expect seen.has(day) == (day is 1..=18 | 22..=29 | 34..=58) }
}

test "respacing spreads a unit's cleanings on one side of its booking" {
  var bunched = samples.with_bookings(plant.parse(samples.pair), [(1, -1), (1, 24)])
  expect bunched.add(1, 1) is none and bunched.add(1, 26) is none
  var rng = random.new(1), seen = Set<List<Int>>()
  for _ in 0..200 {
    var calendar = copy bunched
    respace(edit calendar, 1, edit rng)
    seen.add(starts_of(calendar, 1))
  }

  expect seen.has([12, 26]) and seen.has([8, 16, 26]) and seen.has([1, 36, 48])
  expect seen.all(starts => starts.has(1) or starts.has(26))
}
