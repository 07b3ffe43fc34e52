// A calendar as a CSV file, with a row for each cleaning.
import csv
import time { Date }
import ./calendar { Calendar, Cleaning }
import ./plant { Invalid, Plant }

// The last day follows from the first, so it may be left out.
data Row { unit: Text, first_day: Date, last_day: Date? }
Row is csv.Csv

const with_last_day = csv.RecordOptions { trim_cells: true, unescape_formulas: true }
const without_last_day = csv.RecordOptions { ..with_last_day, allow_missing: ["last_day"] }

pub fn parse(plant: Plant, text: Str) -> Calendar {
  // The calendar is the file's rows, no more and no fewer, under this plant's rules.
  claim if succeeds { result.rules == plant.rules }
  claim if succeeds { are_rows(result.cleanings, plant, decode(text)) }

  rows = decode(text)
  var calendar = Calendar(plant.rules)
  for row in rows {
    if book_row(edit calendar, plant, row) is some(problem) {
      fail Invalid { message: "can't clean {row.unit} from {row.first_day}: {problem}" }
    }
  }

  calendar
}

spec fn are_rows(cleanings: [Cleaning], plant: Plant, rows: [Row]) -> Bool {
  cleanings.size == rows.size and every at, row in rows { is_row(cleanings[at], plant, row) }
}

spec fn is_row(cleaning: Cleaning, plant: Plant, row: Row) -> Bool {
  cleaning.unit < plant.units.size
    and plant.units[cleaning.unit].name == row.unit
    and cleaning.span.start == plant.period.number_of(row.first_day)
    and if row.last_day is some(last) { cleaning.span.end == plant.period.number_of(last) + 1 }
}

// Whether the row names a unit, gives it the right last day if any, and breaks no rule.
spec fn can_book(calendar: Calendar, plant: Plant, row: Row) -> Bool {
  start = plant.period.number_of(row.first_day)
  any at, unit in plant.units {
    unit.name == row.unit
      and calendar.has_room(at, start)
      and if row.last_day is some(last) {
        plant.period.number_of(last) == start + plant.rules.jobs[at].days - 1
      }
  }
}

fn decode(text: Str) -> List<Row> {
  csv.decode<Row>(text, ',', reading_of(text)) catch e { fail Invalid { message: "{e}" } }
}

// Unknown columns are skipped, so that a calendar can carry notes. But one of them could be a
// misspelled last_day, so only a file with no third column may leave that out.
fn reading_of(text: Str) -> csv.RecordOptions {
  has_third = csv.rows(text, ',').any(cells => cells.count(cell => not cell.is_blank()) > 2)
  if has_third { with_last_day } else { without_last_day }
}

// Returns what's wrong with the row, if it can't be booked.
fn book_row(edit calendar: Calendar, plant: Plant, row: Row) -> Text? {
  proved require calendar.rules == plant.rules

  // A row is refused only if something is wrong with it.
  claim (result is none) == can_book(old calendar, plant, row)
  claim calendar.rules == plant.rules
  claim if result is none {
    calendar.cleanings.last() is some(added)
      and is_row(added, plant, row)
      and calendar.cleanings == old calendar.cleanings + [added]
  }

  unit = plant.units.find_where(each => each.name == row.unit) else return "there's no such unit"
  days = plant.rules.jobs[unit].days
  if row.last_day is some(last_day) and time.days_between(row.first_day, last_day) + 1 != days {
    return "it takes {days.with_noun("day", "days")}, so it doesn't end on {last_day}"
  }

  refusal = try calendar.book(unit, plant.period.day_of(row.first_day))
  "{refusal.message}"
}

pub fn write(plant: Plant, calendar: Calendar) -> Text {
  var writer = csv.Writer.for_people(',', line_ending: :lf)
  writer.write_row(["unit", "first_day", "last_day"])
  for cleaning in calendar.in_order() {
    dates = plant.period.dates_of(cleaning.span)
    writer.write_row([plant.units[cleaning.unit].name, "{dates.first}", "{dates.last}"])
  }

  writer.take_text()
}
