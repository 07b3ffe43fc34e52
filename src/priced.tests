// Prices the model's calendars by the program's forecast, so that costs can be compared exactly.
import json
import time
import ./budget { Amount }
import ./calendar { Calendar, Length }
import ./forecast { Forecast }
import ./intervals { Baseline }
import ./model { Cleaning, Site }
import ./plant
import ./train { Train }

pub fn train_of(site: Site) -> Train { Train(plant.parse(json.encode_deep(site))) }

pub fn calendar_of(site: Site, train: Train, cleanings: [Cleaning]) -> Calendar {
  var calendar = Calendar(train.plant.rules)
  for each in cleanings {
    unit = site.position_of(each.unit)
    start = time.days_between(site.period.first, each.first_day)
    expect (if each.is_new { calendar.add(unit, start) } else { calendar.book(unit, start) })
      is none
  }

  calendar
}

// Returns the cheapest of the model's fixed calendars for a drawn plant. They're listed in the
// order that settles a tie between two that leave out as many cleanings.
pub fn cheapest_fixed(site: Site, booked: [Cleaning], given: Length?, limit: Amount?) -> Baseline {
  train = train_of(site)
  lengths: List<Length> = if given is some(interval) { [interval] } else { [7, 14] }
  var tried = List<Baseline>()
  for interval in lengths {
    for crews in min(site.crews, 1)..=site.crews {
      for (keeps_late, has_early) in [(true, false), (true, true), (false, false), (false, true)] {
        fixed = site.fixed_cleanings(booked, interval, crews, keeps_late, has_early)
        paid = site.until_spent(fixed, limit else Int.max_value())
        forecast = Forecast(train, calendar_of(site, train, paid))
        tried.push(Baseline { interval, forecast, left_out: fixed.size - paid.size })
      }
    }
  }

  tried.sorted_by(each => each.left_out).min_by(each => each.forecast.costs.total())
    else panic("one is tried")
}
