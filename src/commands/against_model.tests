// Reads what the commands print and write for drawn plants, as a user would, and holds it to the
// model's rules and figures.
import csv
import json
import time { Date }
import server/scenarios { read_file, run_command, write_file }
import ../main { write_rows }
import ../model { Cleaning, Site }

fn number(cell: Str) -> F64 {
  cell.replace(",", "").to_float() else panic("the cell is a number")
}

// Returns the figures on the line with this label. In a comparison they're those of this calendar,
// of fixed intervals and of no new cleaning.
pub fn figures(output: Str, label: Str) -> List<F64> {
  line = output.lines().first_where(each => each.starts_with("{label}  "))
    else panic("the report has that line")
  line.trim_prefix(label).words().map(cell => number(cell))
}

// Returns the cleanings that the report lists, after checking the rest of each one's line.
fn printed_cleanings(output: Str, site: Site, has_status: Bool = false) -> List<Cleaning> {
  var cleanings = List<Cleaning>()
  for line in output.lines() {
    [name, first, last, cost, ..] = line.words().list() else continue
    unit = site.units.first_where(each => each.name == name) else continue
    first_day = Date.parse(first) else panic("it's a date")
    cleaning = Cleaning { unit: name, first_day, is_new: not has_status or line.ends_with("  new") }
    dates = site.dates_of(cleaning)
    expect last == "{dates.last}" and cost == unit.cleaning_cost.with_commas()

    old_status = if first_day < site.period.first { "  under way" } else { "  booked" }
    status = if not has_status { "" } else if cleaning.is_new { "  new" } else { old_status }
    before_status = line.strip_suffix(status) else panic("the status is right")
    rest = if has_status { before_status.trim_end() } else { line }
    stopped = site.dates_in_period(cleaning).map(date => site.is_shut_down(date))
    expect rest.ends_with("  running") == not stopped.has(true)
    expect rest.ends_with("  shut down") == not stopped.has(false)
    cleanings.push(cleaning)
  }

  expect cleanings.map(each => each.first_day).is_sorted()
  added = cleanings.filter(each => each.is_new)
  if added.first() is some(next) {
    names = added.filter(each => each.first_day == next.first_day).map(each => each.unit)
    expect output.starts_with("Next: clean {names.join(" and ")}, starting {next.first_day}.")
  } else if not cleanings.is_empty() {
    expect output.starts_with("Next: nothing new to book.\n")
  }

  cleanings
}

fn check_column(output: Str, column: Size, site: Site, cleanings: [Cleaning]) {
  days = site.run(cleanings)
  fuel_mwh = days.sum(day => day.fuel_mwh)
  lost_tonnes = days.sum(day => day.lost_tonnes)
  cleaning = cleanings.sum(each => site.units[site.position_of(each.unit)].cleaning_cost)
  for (label, expected, tolerance) in [
    ("Cleanings", F64(cleanings.size), 0.0),
    ("Fuel (MWh)", fuel_mwh, 0.51),
    ("Lost heat (MWh)", days.sum(day => day.lost_heat_mwh), 0.51),
    ("Lost production (t)", lost_tonnes, 0.51),
    ("Days at furnace limit", F64(days.count(day => day.is_limited())), 0.0),
    ("Fuel cost", fuel_mwh * site.furnace.fuel_price_per_mwh, 1.0),
    ("Lost production cost", lost_tonnes * site.margin_per_tonne, 1.0),
    ("Cleaning cost", F64(cleaning), 0.0),
  ] {
    expect figures(output, label)[column].is_near(expected, tolerance)
  }
}

fn check_report(output: Str, site: Site, cleanings: [Cleaning]) {
  check_column(output, 0, site, cleanings)
  check_column(output, 2, site, cleanings.filter(each => not each.is_new))
  costs =
    ["Fuel cost", "Lost production cost", "Cleaning cost"].map(label => figures(output, label))
  expect figures(output, "Total cost") == [0, 1, 2].map(column => costs.sum(row => row[column]))

  // The warnings, and nothing else, follow the line about the heat balance.
  warnings = site.cooling_units(cleanings)
    .map(name => "Warning: {name} cools the crude. Check its hot stream.\n")
  expect output.ends_with(" W.\n{warnings.join("")}")
}

fn check_daily_file(site: Site, cleanings: [Cleaning]) {
  rows = csv.rows(read_file("daily.csv") else panic("the command writes it"), ',')
  days = site.run(cleanings)
  expect rows.size == days.size + 1
  expect rows[0][..10].join(",")
    == "date,cleaning,fuel_mwh,lost_heat_mwh,lost_tonnes,throughput,furnace_inlet_c,furnace_mw,heat_given_mw,heat_gained_mw"
  expect rows[0][10..] == site.units.map(unit => "deposit_{unit.name}")
  for at, day in days {
    row = rows[at + 1]
    names = site.units.map(unit => unit.name).filter(name => day.is_out[site.position_of(name)])
    expect row[0] == "{day.date}" and row[1] == names.join(" + ")
    for column, amount in [day.fuel_mwh, day.lost_heat_mwh, day.lost_tonnes] {
      expect number(row[2 + column]).is_near(amount, 0.002)
    }

    for unit, deposit in day.deposits { expect number(row[10 + unit]).is_near(deposit, 1e-8) }
    heat = day.heat else continue
    expect number(row[5]).is_near(heat.throughput, 1e-5)
    expect number(row[6]).is_near(heat.outlet_c, 0.01)
    for column, watts in [heat.furnace_w, heat.given_w, heat.gained_w] {
      expect number(row[7 + column]).is_near(watts / 1e6, 1e-4)
    }
  }
}

pub fn write_cleanings(name: Str, cleanings: [Cleaning]) {
  write_rows(name, cleanings.map(each => "{each.unit},{each.first_day}\n").join(""))
}

fn are_same(listed: [Cleaning], expected: [Cleaning]) -> Bool {
  listed.size == expected.size and expected.all(each => listed.has(each))
}

// Plans the site, around a file of these bookings unless they're none. Checks the report and both
// files, and that plan.csv is assessed just as it was planned. Returns the report, and its
// cleanings.
pub fn check_plan(site: Site, booked: List<Cleaning>?, options: Str) -> (Text, List<Cleaning>) {
  write_file("site.json", json.encode_deep(site))
  var both = "--daily daily.csv {options}"
  if booked is some(rows) {
    write_cleanings("booked.csv", rows)
    both += " --booked booked.csv"
  }

  planned = run_command("plan site.json --trials 24 --save plan.csv {both}")
  expect planned.exit_code == 0

  cleanings = printed_cleanings(planned.stdout, site, has_status: booked is not none)
  expect site.allows(cleanings)
  expect are_same(cleanings.filter(each => not each.is_new), booked else [])
  check_report(planned.stdout, site, cleanings)
  check_daily_file(site, cleanings)

  totals = figures(planned.stdout, "Total cost")
  expect totals[0] <= totals[1] and totals[0] <= totals[2]
  rows = cleanings.map(each => "{each.unit},{each.first_day},{site.dates_of(each).last}\n")
  expect read_file("plan.csv") == "unit,first_day,last_day\n{rows.join("")}"
  expect run_command("assess site.json plan.csv {both}") == planned
  (planned.stdout, cleanings)
}

// Assesses mine.csv, with booked.csv if `has_booked`, which together should give these cleanings.
// Checks that they're taken just if they keep the rules, and then the report and the daily file.
// Returns whether they were taken.
pub fn check_assess(site: Site, cleanings: [Cleaning], has_booked: Bool) -> Bool {
  write_file("site.json", json.encode_deep(site))
  booked = if has_booked { " --booked booked.csv" } else { "" }
  assessed = run_command("assess site.json mine.csv --daily daily.csv{booked}")
  expect assessed.exit_code == if site.allows(cleanings) { 0 } else { 1 }
  if assessed.exit_code != 0 { return false }

  expect are_same(printed_cleanings(assessed.stdout, site, has_status: has_booked), cleanings)
  check_report(assessed.stdout, site, cleanings)
  check_daily_file(site, cleanings)
  true
}
