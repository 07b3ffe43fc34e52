import ./plant
import ./samples

test "a calendar may spend exactly the budget, and a booking that's under way counts in full" {
  pair = plant.parse(samples.pair)
  var calendar = samples.with_bookings(pair, [(1, -1)])
  expect calendar.add(0, 30) is none
  expect spending(pair, calendar) == 7000
  expect fits(pair, calendar, 7000) and fits(pair, calendar, none)
  expect not fits(pair, calendar, 6999)
}

test "spending that's too large for an Int is still over the largest budget" {
  dear = samples.pair_with([("2027-04-29", "2028-04-29"), ("3000", "{1 << 56}")])
  calendar = samples.with_new(dear, List.filled_by(128, at => (Size(1), 2 * at)))
  expect not fits(dear, calendar, Int.max_value())
  expect refuse_excess(dear, calendar, 1000, "they") fails Invalid {
    message: "they cost 9,223,372,036,854,775,808, which is over the budget of 1,000",
  }
}
