// A calendar as a CSV file, with a row for each cleaning.
import csv
import time { Date }
import ./calendar { Calendar, Cleaning }
import ./plant { Invalid, Plant }

// The last day follows from the first, so it may be left out.
data Row { unit: Text, first_day: Date, last_day: Date? }
Row is csv.Csv

type Kind = booking | new
type Lookup = unit(Size) | mistake(Text)

const with_last_day = csv.RecordOptions { trim_cells: true, unescape_formulas: true }
const without_last_day = csv.RecordOptions { ..with_last_day, allow_missing: ["last_day"] }

// A calendar of just the bookings, and all the rows of their file, even those that were skipped.
pub type Booked { pub readonly calendar: Calendar, rows: List<Row> }
  claim @calendar.cleanings == @calendar.bookings

pub fn Booked.nothing(plant: Plant) -> Booked {
  Booked { calendar: Calendar(plant.rules), rows: [] }
}

pub fn parse(plant: Plant, booked: Booked, text: Str) -> Calendar {
  proved require booked.calendar.rules == plant.rules

  // The calendar is the bookings and the file's other rows, no more and no fewer, under this
  // plant's rules.
  claim if succeeds {
    result.rules == plant.rules and result.bookings == booked.calendar.bookings
  }

  claim if succeeds {
    are_rows(
      result.new_cleanings(),
      plant,
      decode(text).filter(row => not is_repeat(plant, booked, row)),
    )
  }

  rows = decode(text)
  var calendar = copy booked.calendar
  for row in rows.filter(row => not is_repeat(plant, booked, row)) {
    if add_row(edit calendar, plant, row, :new) is some(problem) { fail refused(row, problem) }
  }

  calendar
}

// Reads the planner's bookings.
pub fn parse_booked(plant: Plant, text: Str) -> Booked {
  // The bookings are the file's rows, no more and no fewer, but for those that are over.
  claim if succeeds {
    result.calendar.rules == plant.rules and result.rows == decode(text)
  }

  claim if succeeds {
    are_rows(result.calendar.bookings, plant, decode(text).filter(row => not is_over(plant, row)))
  }

  rows = decode(text)
  var calendar = Calendar(plant.rules)
  for row in rows.filter(row => not is_over(plant, row)) {
    if add_row(edit calendar, plant, row, :booking) is some(problem) { fail refused(row, problem) }
  }

  Booked { calendar, rows }
}

// Whether the booked file has the same cleaning. A row that's written wrongly is never a repeat.
fn is_repeat(plant: Plant, booked: Booked, row: Row) -> Bool {
  claim result
    == (any at in 0..plant.units.size { is_of_unit(plant, row, at) }
      and any other in booked.rows { other.unit == row.unit and other.first_day == row.first_day })

  look_up(plant, row) is :unit(_)
    and booked.rows.any(other => other.unit == row.unit and other.first_day == row.first_day)
}

// Whether the row is of a cleaning that ends before the period. One that's written wrongly isn't.
fn is_over(plant: Plant, row: Row) -> Bool {
  claim result == any at in 0..plant.units.size {
    is_of_unit(plant, row, at)
      and plant.period.number_of(row.first_day) + plant.rules.jobs[at].days <= 0
  }

  :unit(at) = look_up(plant, row) else return false
  plant.period.day_of(row.first_day) <= -plant.rules.jobs[at].days
}

fn refused(row: Row, problem: Str) -> Invalid {
  Invalid { message: "can't clean {row.unit} from {row.first_day}: {problem}" }
}

spec fn are_rows(cleanings: [Cleaning], plant: Plant, rows: [Row]) -> Bool {
  cleanings.size == rows.size and every at, row in rows { is_row(cleanings[at], plant, row) }
}

spec fn is_row(cleaning: Cleaning, plant: Plant, row: Row) -> Bool {
  cleaning.unit < plant.units.size
    and plant.units[cleaning.unit].name == row.unit
    and cleaning.span.start == plant.period.number_of(row.first_day)
    and if row.last_day is some(last) { cleaning.span.end == plant.period.number_of(last) + 1 }
}

// Whether the row names this unit, and gives it the right last day if any.
spec fn is_of_unit(plant: Plant, row: Row, at: Int) -> Bool {
  0 <= at < plant.units.size
    and plant.units[at].name == row.unit
    and if row.last_day is some(last) {
      plant.period.number_of(last)
        == plant.period.number_of(row.first_day) + plant.rules.jobs[at].days - 1
    }
}

// Whether the row is written rightly, and breaks no rule.
spec fn can_add(calendar: Calendar, plant: Plant, row: Row, kind: Kind) -> Bool {
  start = plant.period.number_of(row.first_day)
  any at in 0..plant.units.size {
    is_of_unit(plant, row, at) and match kind {
      :booking => calendar.has_room_for_booking(at, start)
      :new => calendar.has_room(at, start)
    }
  }
}

fn decode(text: Str) -> List<Row> {
  csv.decode<Row>(text, ',', reading_of(text)) catch e { fail Invalid { message: "{e}" } }
}

// Unknown columns are skipped, so that a calendar can carry notes. But one of them could be a
// misspelled last_day, so only a file with no third column may leave that out.
fn reading_of(text: Str) -> csv.RecordOptions {
  has_third = csv.rows(text, ',').any(cells => cells.count(cell => not cell.is_blank()) > 2)
  if has_third { with_last_day } else { without_last_day }
}

// Returns what's wrong with the row, if it can't be added.
fn add_row(edit calendar: Calendar, plant: Plant, row: Row, kind: Kind) -> Text? {
  proved require calendar.rules == plant.rules
  proved require kind is :new or calendar.cleanings == calendar.bookings

  // A row is refused only if something is wrong with it.
  claim (result is none) == can_add(old calendar, plant, row, kind)
  claim calendar.rules == plant.rules
  claim calendar.bookings
    == if kind is :booking { calendar.cleanings } else { old calendar.bookings }
  claim if result is none {
    calendar.cleanings.last() is some(added)
      and is_row(added, plant, row)
      and calendar.cleanings == old calendar.cleanings + [added]
  }

  unit = match look_up(plant, row) {
    :unit(at) => at
    :mistake(problem) => return problem
  }

  start = plant.period.day_of(row.first_day)
  refusal = try match kind {
    :booking => calendar.book(unit, start)
    :new => calendar.add(unit, start)
  }

  "{refusal.message}"
}

// Finds the row's unit, and checks the row's last day against it.
fn look_up(plant: Plant, row: Row) -> Lookup {
  unit = plant.units.find_where(each => each.name == row.unit)
    else return :mistake("there's no such unit")
  days = plant.rules.jobs[unit].days
  if row.last_day is some(last_day) and time.days_between(row.first_day, last_day) + 1 != days {
    return :mistake("it takes {days.with_noun("day", "days")}, so it doesn't end on {last_day}")
  }

  :unit(unit)
}

pub fn write(plant: Plant, calendar: Calendar) -> Text {
  var writer = csv.Writer.for_people(',', line_ending: :lf)
  writer.write_row(["unit", "first_day", "last_day"])
  for cleaning in calendar.in_order() {
    dates = plant.period.dates_of(cleaning.span)
    writer.write_row([plant.units[cleaning.unit].name, "{dates.first}", "{dates.last}"])
  }

  writer.take_text()
}
