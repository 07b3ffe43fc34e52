import ./samples

fn complaint(from: Str, to: Str) -> Text {
  _ = samples.pair_with([(from, to)]) catch e { return e.message }
  "accepted"
}

test "dates become day numbers, with both ends included" {
  pair = parse(samples.pair)
  expect pair.rules == Rules {
    days: 60,
    crews: 1,
    jobs: [Job { days: 3, has_bypass: false }, Job { days: 2, has_bypass: true }],
    shutdowns: [Span { start: 30, end: 34 }],
  }

  expect pair.period.date_of(59) == pair.period.last
}

test "a unit knows the streams that pass through it" {
  unit = parse(samples.refinery).units[4]
  expect unit.name == "E4B" and unit.hot_stream == 2
  expect unit.crude_rate.is_near(0.45 * 125.0 * 2300.0, 1e-6)
  expect unit.hot_rate.is_near(55.0 * 2600.0, 1e-6)
}

test "wrong connections are refused" {
  expect complaint(`["A", "B"]`, `["A"]`)
    == "B must be on the crude's route once, but is there 0 times"
  expect complaint(`["B", "A"]`, `["B", "A", "B"]`)
    == "B must be on the hot streams' routes once, but is there 2 times"
  expect complaint(`["B", "A"]`, `["B", "C"]`) == "hot_streams[0].route: no unit is named C"
  expect complaint(`["A", "B"]`, `[{"split": [{"share": 0.9, "route": ["A", "B"]}]}]`)
    == "crude.route: the shares of a split add up to 0.900, and not to 1"
  expect complaint(`"name": "B"`, `"name": "A"`) == "units: two are named A"
}

test "a wrong value is refused with its place" {
  expect complaint(`"area_m2": 200`, `"area_m2": 0`) == `"units[0].area_m2": must be above 0`
  expect complaint(`"area_m2": 200`, `"area_m2": 1e999`) == `"units[0].area_m2": is out of range`
  expect complaint(`"cleaning_days": 3`, `"cleaning_days": 0`)
    == `"units[0].cleaning_days": must be at least 1`
  expect complaint("2027-04-03", "2027-03-03") == `"shutdowns[0]": can't end before it begins`
  expect complaint(`"crews": 1`, `"crews": -1`) == `"crews": must be at least 0, and not too large`
  expect complaint(`"name": "B"`, `"name": "B "`)
    == `"units[1].name": must be printable text with no spaces around it`
}

test "figures that no plant could have are refused" {
  expect complaint(`"efficiency": 0.8`, each(`"efficiency": 80`, `"efficiency": 0`))
    == `"furnace.efficiency": must be above 0 and at most 1`
  expect complaint(`"name": "A",`, `"name": "A", "deposit_m2k_w": -1e-9,`)
    == `"units[0].deposit_m2k_w": can't be negative`
  expect complaint(`"inlet_c": 50`, `"inlet_c": -273.15`)
    == `"crude.inlet_c": must be above absolute zero`
  expect complaint(`"name": "B"`, `"name": "B\u001b"`)
    == `"units[1].name": must be printable text with no spaces around it`
}

test "a plant needs a unit" {
  (start, _) = samples.pair.cut_bytes(`"units"`)
  expect parse(concat([start, `"units": []}`])) fails Invalid {
    message: "units: there must be at least one",
  }
}

test "a bypass is never assumed, and a misspelled field is never skipped" {
  expect complaint(`"has_bypass": false,`, "") == `"units[0].has_bypass": is needed`
  expect complaint(`"area_m2": 200`, `"area_m2": 200, "layuot": "counterflow"`)
    == `"units[0]": line 13: layuot isn't allowed here. Did you mean layout?`
}

test "every crew and shutdown counts, even one that begins before the period or ends after it" {
  shutdowns = `"shutdowns": [{"first": "2027-04-28", "last": "2028-03-01"}, `
    + `{"first": "2027-02-27", "last": "2027-03-03"}, `
  edits = [(`"crews": 1`, `"crews": 12`), (`"shutdowns": [`, shutdowns[..])]
  rules = samples.pair_with(edits).rules
  expect rules.crews == 12
  for day in 0..60 {
    expect rules.is_shut_down(day) == (day <= 2 or 30 <= day <= 33 or day >= 58)
  }
}

test "a leap day is a day of the period" {
  leap = samples.pair_with([("2027-03-01", "2028-02-28"), ("2027-04-29", "2028-03-01")])
  expect leap.rules.days == 3
  expect "{leap.period.date_of(1)}" == "2028-02-29"
}

test "blackouts and the notice are read, and refused if they make no sense" {
  fields = `"notice_days": 9, "blackouts": [{"first": "2027-02-27", "last": "2027-03-02"}], "crews"`
  rules = samples.pair_with([(`"crews"`, fields)]).rules
  expect rules.notice_days == 9 and rules.blackouts == [Span { start: -2, end: 2 }]
  expect not rules.is_shut_down(0)

  expect complaint(`"crews"`, fields.replace("03-02", "02-26"))
    == `"blackouts[0]": can't end before it begins`
  expect complaint(`"crews"`, fields.replace("9", "-1"))
    == `"notice_days": must be at least 0, and not too large`
  expect complaint(`"crews"`, fields.replace("9", "1.5")).starts_with(`"notice_days": `)
}
