// A calendar as a CSV file, with a row for each cleaning.
import csv
import time { Date }
import ./calendar { Calendar }
import ./plant { Invalid, Plant }

// The last day follows from the first, so it may be left out.
data Row { unit: Text, first_day: Date, last_day: Date? }
Row is csv.Csv

const reading = csv.RecordOptions {
  allow_missing: ["last_day"],
  trim_cells: true,
  unescape_formulas: true,
}

pub fn parse(plant: Plant, text: Str) -> Calendar {
  rows = csv.decode<Row>(text, ',', reading) catch e { fail Invalid { message: "{e}" } }
  var calendar = Calendar(plant.rules)
  for row in rows {
    if book_row(edit calendar, plant, row) is some(problem) {
      fail Invalid { message: "can't clean {row.unit} from {row.first_day}: {problem}" }
    }
  }

  calendar
}

// Returns what's wrong with the row, if it can't be booked.
fn book_row(edit calendar: Calendar, plant: Plant, row: Row) -> Text? {
  unit = plant.units.find_where(each => each.name == row.unit) else return "there's no such unit"
  days = plant.rules.jobs[unit].days
  if row.last_day is some(last_day) and time.days_between(row.first_day, last_day) + 1 != days {
    return "it takes {days.with_noun("day", "days")}, so it doesn't end on {last_day}"
  }

  refusal = try calendar.book(unit, plant.period.day_of(row.first_day))
  "{refusal.message}"
}

pub fn write(plant: Plant, calendar: Calendar) -> Text {
  var writer = csv.Writer.for_people(',', line_ending: :lf)
  writer.write_row(["unit", "first_day", "last_day"])
  for cleaning in calendar.in_order() {
    dates = plant.period.dates_of(cleaning.span)
    writer.write_row([plant.units[cleaning.unit].name, "{dates.first}", "{dates.last}"])
  }

  writer.take_text()
}
