// The most that may be spent on cleanings in the whole period. With no limit, every calendar fits.
import ./calendar { Calendar, Cleaning }
import ./plant { Invalid, Plant }

pub type Amount = Int where it >= 0, "must be 0 or more"

// Every cleaning counts at its whole cost, even a booking that's under way.
pub spec fn is_within(plant: Plant, cleanings: [Cleaning], limit: Amount?) -> Bool {
  most = limit else return true
  cleanings.sum(each => plant.units.get(each.unit)?.cleaning_cost else 0) <= most
}

pub fn spending(plant: Plant, calendar: Calendar) -> i128 {
  calendar.cleanings.sum(each => i128(plant.units[each.unit].cleaning_cost))
}

pub fn fits(plant: Plant, calendar: Calendar, limit: Amount?) -> Bool {
  claim result == is_within(plant, calendar.cleanings, limit)

  most = limit else return true
  spending(plant, calendar) <= most
}

// Fails with both amounts if the calendar is over the budget. `what` names its cleanings.
pub fn refuse_excess(plant: Plant, calendar: Calendar, limit: Amount?, what: Str) {
  claim succeeds == is_within(plant, calendar.cleanings, limit)

  if limit is some(most) and not fits(plant, calendar, most) {
    spent = spending(plant, calendar).text().with_commas()
    fail Invalid {
      message: "{what} cost {spent}, which is over the budget of {most.with_commas()}",
    }
  }
}
