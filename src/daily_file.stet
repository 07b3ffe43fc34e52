// The day-by-day results as a CSV file, for charting deposits, lost heat and fuel.
import csv
import ./calendar { Calendar }
import ./forecast { Day }
import ./plant { Plant }
import ./train { Train }

const columns: List<Text> = [
  "date",
  "cleaning",
  "fuel_mwh",
  "lost_heat_mwh",
  "lost_tonnes",
  "throughput",
  "furnace_inlet_c",
  "furnace_mw",
  "heat_given_mw",
  "heat_gained_mw",
]

pub fn write(train: Train, calendar: Calendar) -> Text {
  proved require calendar.rules == train.plant.rules

  var writer = csv.Writer.for_people(',', line_ending: :lf)
  writer.write_row(columns + train.plant.units.map(unit => "deposit_{unit.name}"))
  _ = forecast.run(train, calendar, day => writer.write_row(row(train.plant, day)))
  writer.take_text()
}

fn row(plant: Plant, day: Day) -> List<Text> {
  var being_cleaned = List<Text>()
  for at, unit in plant.units {
    if day.is_out[at] { being_cleaned.push(unit.name) }
  }

  labels: List<Text> = ["{plant.period.date_of(day.number)}", being_cleaned.join(" + ")]
  amounts = [day.totals.fuel_mwh, day.totals.lost_heat_mwh, day.totals.lost_tonnes]
  labels
    + amounts.map(amount => amount.to_fixed(3))
    + operating_cells(day)
    + day.deposits.map(deposit => deposit.to_fixed(8))
}

// In a shutdown nothing flows, so there's no temperature.
fn operating_cells(day: Day) -> List<Text> {
  operation = day.operation else return ["0", "", "0", "0", "0"]
  balance = operation.balance
  state: List<Text> = [balance.flow.throughput.to_fixed(5), balance.crude_out_c.to_fixed(2)]
  state + [operation.furnace_w, balance.given_w, balance.gained_w].map(
    watts => (watts / 1e6).to_fixed(6)
  )
}
