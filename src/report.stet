// The reports that people read.
import unicode { Align }
import ./budget { Amount }
import ./calendar { Calendar, Cleaning, Rules, Span }
import ./forecast { Forecast }
import ./furnace { Operation }
import ./inputs { Inputs }
import ./intervals { Baseline }
import ./plant { Plant }

fn megawatts(watts: F64) -> Text { (watts / 1e6).to_fixed(2) }

// Lays out rows whose first cell is a label, and whose others are figures.
fn figure_table(rows: [List<Text>]) -> Text {
  alignments = List.filled_by(rows[0].size, at => if at == 0 { Align.left } else { Align.right })
  unicode.format_table(rows, alignments)
}

pub fn temperatures(plant: Plant, operation: Operation) -> Text {
  balance = operation.balance
  var rows: List<List<Text>> = [
    ["Unit", "Duty MW", "Crude in °C", "Crude out °C", "Hot in °C", "Hot out °C", "Wall °C"],
  ]

  for at, unit in balance.units {
    labels: List<Text> = [plant.units[at].name, megawatts(unit.duty_w)]
    degrees = [unit.crude_in_c, unit.crude_out_c, unit.hot_in_c, unit.hot_out_c, unit.wall_c]
    rows.push(labels + degrees.map(value => value.to_fixed(1)))
  }

  totals = figure_table([
    ["Heat given up by hot streams (MW)", megawatts(balance.given_w)],
    ["Heat gained by the crude (MW)", megawatts(balance.gained_w)],
    ["Furnace inlet (°C)", balance.crude_out_c.to_fixed(1)],
    ["Furnace duty (MW)", megawatts(operation.furnace_w)],
    ["Furnace capacity (MW)", plant.furnace.capacity_mw.to_fixed(2)],
    ["Throughput (%)", (balance.flow.throughput * 100.0).to_fixed(1)],
  ])

  "{figure_table(rows)}\n{totals}"
}

// Shows a calendar, and sets its results beside those of fixed intervals and of cleaning nothing
// new. The bookings are shown if a booked file was given, even one that has none.
pub fn comparison(given: Inputs, chosen: Forecast, fixed: Baseline, booked_only: Forecast) -> Text {
  plant = given.preheat.plant
  shows_bookings = given.has_booked_file()
  interval = fixed.interval.with_noun("day", "days")
  var rows: List<List<Text>> = [
    [
      "{plant.period.first} to {plant.period.last}",
      "This calendar",
      "Every {interval}",
      if shows_bookings { "Booked only" } else { "No cleaning" },
    ],
  ]

  for figure in Figure.all {
    rows.push([figure.label, figure.of(chosen), figure.of(fixed.forecast), figure.of(booked_only)])
  }

  verdict = savings(chosen.costs.total(), fixed.forecast.costs.total())
  imbalance = chosen.totals.worst_imbalance_w.to_fixed(3)
  """
    {schedule(plant, chosen.calendar, shows_bookings)}
    {figure_table(rows)}
    This calendar {verdict} against cleaning every {interval}.
    {budget_lines(chosen, fixed, given.terms.budget)}On its worst day, heat given up and heat gained differ by {imbalance} W.

    """
}

fn budget_lines(chosen: Forecast, fixed: Baseline, limit: Amount?) -> Text {
  most = limit else return ""
  used =
    "Cleanings use {chosen.costs.cleaning.with_commas()} of the budget of {most.with_commas()}.\n"
  if fixed.left_out == 0 { return used }

  interval = fixed.interval.with_noun("day", "days")
  left_out = fixed.left_out.with_noun("cleaning", "cleanings")
  "{used}Cleaning every {interval} runs out of money, and leaves out {left_out}.\n"
}

// Has a line for each unit that cools the crude.
pub fn warnings(plant: Plant, cools: [Bool]) -> Text {
  var lines = ""
  for at, unit in plant.units {
    if cools[at] {
      lines.add("Warning: {unit.name} cools the crude. Check its hot stream.\n")
    }
  }

  lines
}

fn schedule(plant: Plant, calendar: Calendar, shows_bookings: Bool) -> Text {
  cleanings = calendar.in_order()
  if cleanings.is_empty() { return "Next: nothing. No unit is cleaned in this period.\n" }

  var rows: List<List<Text>> = [["Unit", "First day", "Last day", "Cost", "Plant"]]
  if shows_bookings { rows[0].push("Status") }
  for cleaning in cleanings {
    unit = plant.units[cleaning.unit]
    dates = plant.period.dates_of(cleaning.span)
    var row: List<Text> = [
      unit.name,
      "{dates.first}",
      "{dates.last}",
      unit.cleaning_cost.with_commas(),
      plant_status(plant.rules, cleaning.span),
    ]
    if shows_bookings { row.push(booking_status(calendar, cleaning)) }
    rows.push(row)
  }

  listing = unicode.format_table(rows, [:left, :left, :left, :right])
  "Next: {next_step(plant, cleanings.filter(each => not calendar.bookings.has(each)))}.\n\n{listing}"
}

// Names the earliest of the new cleanings, which are in date order.
fn next_step(plant: Plant, cleanings: [Cleaning]) -> Text {
  next = cleanings.first() else return "nothing new to book"
  names = cleanings
    .filter(cleaning => cleaning.span.start == next.span.start)
    .map(cleaning => plant.units[cleaning.unit].name)
  "clean {names.join(" and ")}, starting {plant.period.date_of(next.span.start)}"
}

fn booking_status(calendar: Calendar, cleaning: Cleaning) -> Str {
  if not calendar.bookings.has(cleaning) { return "new" }
  if cleaning.span.start < 0 { "under way" } else { "booked" }
}

fn plant_status(rules: Rules, span: Span) -> Str {
  first = max(span.start, 0)  // The days before the period count for nothing.
  var stopped_days = 0
  for day in first..span.end { stopped_days += Int(rules.is_shut_down(day)) }
  if stopped_days == 0 { return "running" }
  if stopped_days == span.end - first { "shut down" } else { "partly shut down" }
}

table Figure           | label: Str {
  cleanings            | "Cleanings"
  fuel                 | "Fuel (MWh)"
  lost_heat            | "Lost heat (MWh)"
  lost_production      | "Lost production (t)"
  limited_days         | "Days at furnace limit"
  fuel_cost            | "Fuel cost"
  lost_production_cost | "Lost production cost"
  cleaning_cost        | "Cleaning cost"
  total_cost           | "Total cost"
}

fn Figure.of(self, forecast: Forecast) -> Text {
  match self {
    :cleanings => forecast.calendar.cleanings.size.with_commas()
    :fuel => rounded(forecast.totals.fuel_mwh)
    :lost_heat => rounded(forecast.totals.lost_heat_mwh)
    :lost_production => rounded(forecast.totals.lost_tonnes)
    :limited_days => forecast.totals.limited_days.with_commas()
    :fuel_cost => forecast.costs.fuel.with_commas()
    :lost_production_cost => forecast.costs.lost_production.with_commas()
    :cleaning_cost => forecast.costs.cleaning.with_commas()
    :total_cost => forecast.costs.total().with_commas()
  }
}

fn rounded(amount: F64) -> Text {
  if amount.round().to_int() is some(whole) { whole.with_commas() } else { "{amount}" }
}

fn savings(cost: Int, fixed_cost: Int) -> Text {
  gap = (fixed_cost - cost).abs()
  share = if fixed_cost == 0 {
    ""
  } else {
    " ({(100.0 * F64(gap) / F64(fixed_cost)).to_fixed(1)}%)"
  }

  "{if cost <= fixed_cost { "saves" } else { "loses" }} {gap.with_commas()}{share}"
}

test savings {
  9_000, 12_000 => "saves 3,000 (25.0%)"
  12_000, 9_000 => "loses 3,000 (33.3%)"
  0, 0          => "saves 0"
}
