// Finds the units that cool the crude, which usually means that a hot stream was entered wrongly.
import ./calendar { Calendar }
import ./forecast
import ./train { Train }

const most_taken_w = 1000.0

// Returns, for each unit, whether it takes more than that from the crude on any day, under this
// calendar or with no cleaning. The calendar alone could hide a unit, by keeping it out of service.
pub fn find(train: Train, calendar: Calendar) -> List<Bool> {
  proved require calendar.rules == train.plant.rules

  var cools = List.filled(train.plant.units.size, false)
  mark(edit cools, train, calendar)
  mark(edit cools, train, Calendar(train.plant.rules))
  cools
}

fn mark(edit cools: [Bool], train: Train, calendar: Calendar) {
  proved require calendar.rules == train.plant.rules

  _ = forecast.run(train, calendar, day => {
    operation = day.operation else return
    for at, unit in operation.balance.units {
      if -unit.duty_w > most_taken_w { cools[at] = true }
    }
  })
}
