import ./plant
import ./samples

fn parse_alone(site: Plant, text: Str) -> Calendar { parse(site, Booked.nothing(site), text) }

// Returns why the pair refuses a file of these rows, as bookings or as new cleanings.
fn complaint(kind: Kind, rows: Str) -> Text {
  (pair, text) = (plant.parse(samples.pair), "unit,first_day,last_day\n{rows}")
  _ = match kind {
    :booking => parse_booked(pair, text).calendar
    :new => parse_alone(pair, text)
  } catch e {
    return e.message
  }

  "accepted"
}

test "a calendar is written in date order" {
  pair = plant.parse(samples.pair)
  expect write(pair, samples.with_new(pair, [(1, 58), (0, 30)]))
    == "unit,first_day,last_day\nA,2027-03-31,2027-04-02\nB,2027-04-28,2027-04-29\n"
}

test "a calendar reads back, whatever its units are named" {
  name = each(`"B"`, `"=B, \"hot\""`, `"007"`, `"'tis"`, `"1e5"`, `"Ø-1"`)
  pair = samples.pair_with([(`"B"`, name)])
  calendar = samples.with_new(pair, [(1, 0), (0, 30), (1, 58)])
  expect parse_alone(pair, write(pair, calendar)).cleanings == calendar.cleanings
}

test "the last day may be left out" {
  pair = plant.parse(samples.pair)
  text = each("unit, first_day\r\nB, 2027-03-02\r\n", "unit,first_day,last_day\nB,2027-03-02,")
  expect parse_alone(pair, text).cleanings == samples.with_new(pair, [(1, 1)]).cleanings
}

test "every row is added, in any order, and a third crew is used if there is one" {
  refinery = samples.refinery_with([(`"crews": 1`, `"crews": 3`)])
  text = "unit,first_day\nE7,2027-02-03\nE3,2028-09-04\nE1,2027-02-01\nE4B,2027-02-02\n"
  expect parse_alone(refinery, text)
    == samples.with_new(refinery, [(7, 2), (2, 581), (0, 0), (4, 1)])
  expect parse_alone(refinery, "{text}E2,2027-02-03\n") fails Invalid {
    message: "can't clean E2 from 2027-02-03: no crew is free on every day of it",
  }
}

test "a row that breaks a rule is refused, with the rule" {
  expect complaint(:new, "A,2027-04-02,")
    == "can't clean A from 2027-04-02: the unit has no bypass, so every day of it must be in a listed shutdown"
  expect complaint(:new, "A,2027-03-31,\nB,2027-04-02,")
    == "can't clean B from 2027-04-02: no crew is free on every day of it"
  expect complaint(:new, "B,2027-03-05,2027-03-05")
    == "can't clean B from 2027-03-05: it takes 2 days, so it doesn't end on 2027-03-05"
  expect complaint(:new, "B,2027-03-05,2027-03-07")
    == "can't clean B from 2027-03-05: it takes 2 days, so it doesn't end on 2027-03-07"
  expect complaint(:new, "B,2027-04-29,")
    == "can't clean B from 2027-04-29: it doesn't fit inside the planning period"
  expect complaint(:new, "B,2027-03-05,\nB,2027-03-05,")
    == "can't clean B from 2027-03-05: the unit is already being cleaned then"
  expect complaint(:new, "C,2027-03-05,") == "can't clean C from 2027-03-05: there's no such unit"
  expect complaint(:new, "B,soon,").contains("line 2")
}

test "a misspelled last_day heading doesn't let a wrong last day through" {
  // The shutdown ends on 3 April, and A has no bypass.
  text = "unit,first_day,Last day\nA,2027-04-01,2027-04-09\n"
  expect parse_alone(plant.parse(samples.pair), text) fails Invalid {
    message: "last_day: there's no column with this name (no field matches 'Last day'), on line 1",
  }
}

test "no column of last days goes unchecked, whatever its heading and place" (drawn: Text) {
  pair = plant.parse(samples.pair)
  heading: Text = each("last_day", "Last_Day", "end", "", drawn[..])
  place = each(0..3)
  last_day = each("2027-03-05", "2027-03-06", "2027-03-07")

  var headings: List<Text> = ["unit", "first_day"], cells: List<Text> = ["B", "2027-03-05"]
  headings.insert(place, heading)
  cells.insert(place, last_day)
  var text = ""
  for row in [headings, cells] { csv.add_exact_row(edit text, row, ',') }

  calendar = parse_alone(pair, text) catch _ {
    expect heading != "last_day" or last_day != "2027-03-06"
    return
  }

  expect write(pair, calendar) == "unit,first_day,last_day\nB,2027-03-05,{last_day}\n"
}

test "notes are skipped beside a last_day column, and so are empty columns" {
  pair = plant.parse(samples.pair)
  text = each(
    "unit,first_day,last_day,note\nB,2027-03-02,,ask Jo\n",
    "unit,first_day,,\nB,2027-03-02,,\n",
  )
  expect parse_alone(pair, text).cleanings == samples.with_new(pair, [(1, 1)]).cleanings
}

test "a booked row that ends before the period is skipped, whatever rule it broke then" {
  pair = plant.parse(samples.pair)
  over = "A,2027-02-26\nA,2027-02-26\nB,2027-02-27\nB,0001-01-01\n"
  expect parse_booked(pair, "unit,first_day\nB,2027-03-09\n{over}B,2027-02-28\n").calendar
    == samples.with_bookings(pair, [(1, 8), (1, -1)])
}

test "a skipped row must still name a unit, and have the right last day" {
  expect complaint(:booking, "C,2027-01-05,")
    == "can't clean C from 2027-01-05: there's no such unit"
  expect complaint(:booking, "B,2027-01-05,2027-01-05")
    == "can't clean B from 2027-01-05: it takes 2 days, so it doesn't end on 2027-01-05"
  expect complaint(:booking, "B,2027-02-28,2027-02-28")
    == "can't clean B from 2027-02-28: it takes 2 days, so it doesn't end on 2027-02-28"
}

test "any other booked row keeps the rules of a calendar" {
  expect complaint(:booking, "A,2027-02-27,")
    == "can't clean A from 2027-02-27: the unit has no bypass, so every day of it must be in a listed shutdown"
  expect complaint(:booking, "B,2027-03-05,\nB,2027-03-05,")
    == "can't clean B from 2027-03-05: the unit is already being cleaned then"
  expect complaint(:booking, "A,2027-03-31,\nB,2027-04-02,")
    == "can't clean B from 2027-04-02: no crew is free on every day of it"
  date = each("2027-04-29", "2027-06-01")
  expect complaint(:booking, "B,{date},")
    == "can't clean B from {date}: it doesn't fit inside the planning period"
}

test "a booking that begins before the period and outlasts it is refused" {
  days = each("62", "9223372036854775807")
  added = "\"cleaning_days\": {days}"
  pair = samples.pair_with([(`"cleaning_days": 2`, added[..])])
  expect parse_booked(pair, "unit,first_day\nB,2027-02-28\n") fails Invalid {
    message: "can't clean B from 2027-02-28: it doesn't fit inside the planning period",
  }
}

test "a cleaning that's under way is written with its true dates, and is only taken as a booking" {
  pair = plant.parse(samples.pair)
  row = "B,2027-02-28,2027-03-01\n"
  expect write(pair, samples.with_bookings(pair, [(1, -1)])) == "unit,first_day,last_day\n{row}"
  expect complaint(:new, row)
    == "can't clean B from 2027-02-28: it doesn't fit inside the planning period"
}

test "a calendar's row is passed over if the booked file has it, even as a skipped row" {
  pair = plant.parse(samples.pair)
  rows = "unit,first_day,last_day\nB,2027-02-01,\nB,2027-02-28,2027-03-01\nA,2027-03-31,\n"
  booked = parse_booked(pair, rows)
  repeats = "B,2027-02-01,2027-02-02\nB,2027-02-28,\n"
  expect parse(pair, booked, "{rows}B,2027-03-11,\n{repeats}").cleanings
    == booked.calendar.cleanings + samples.with_new(pair, [(1, 10)]).cleanings

  // Each of these is nearly a repeat.
  (row, message) = each(
    ("B,2027-02-02,", "B from 2027-02-02: it doesn't fit inside the planning period"),
    ("A,2027-02-01,", "A from 2027-02-01: it doesn't fit inside the planning period"),
    ("A,2027-04-01,", "A from 2027-04-01: the unit is already being cleaned then"),
    ("B,2027-03-31,", "B from 2027-03-31: no crew is free on every day of it"),
    (
      "A,2027-03-31,2027-04-01",
      "A from 2027-03-31: it takes 3 days, so it doesn't end on 2027-04-01",
    ),
  )
  expect parse(pair, booked, "{rows}{row}") fails Invalid { message: "can't clean {message}" }
}
