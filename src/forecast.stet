// Runs the plant through the planning period under a calendar, a day at a time, and prices it.
import ./budget { Amount }
import ./calendar { Calendar, is_being_cleaned }
import ./furnace { Operation }
import ./plant { Plant }
import ./train { Train, Unbalanced }

const megawatt_hours_per_watt_day = 24.0 / 1e6
const tonnes_per_day_at_one_kg_s = 86.4

// Lost heat is what it takes to make up for the crude reaching the furnace colder than it would
// from a clean train. Lost production is the crude that's turned away because the furnace is full.
pub data Totals {
  fuel_mwh: F64 = 0.0,
  lost_heat_mwh: F64 = 0.0,
  lost_tonnes: F64 = 0.0,
  limited_days: Int = 0,
  worst_imbalance_w: F64 = 0.0,
}

fn Totals.add(edit self, other: Totals) {
  claim if old @worst_imbalance_w >= 0.0 and other.worst_imbalance_w >= 0.0 {
    @worst_imbalance_w >= old @worst_imbalance_w and @worst_imbalance_w >= other.worst_imbalance_w
  }

  @fuel_mwh += other.fuel_mwh
  @lost_heat_mwh += other.lost_heat_mwh
  @lost_tonnes += other.lost_tonnes
  @limited_days += other.limited_days
  @worst_imbalance_w = max(@worst_imbalance_w, other.worst_imbalance_w)
}

// Costs are rounded to whole units of money, so that the report's figures add up exactly.
pub type Costs {
  pub readonly fuel: Size,
  pub readonly lost_production: Size,
  pub readonly cleaning: Size,
}

pub fn Costs.total(self) -> Int {
  claim result == @fuel + @lost_production + @cleaning

  @fuel + @lost_production + @cleaning
}

pub data CostTooLarge {}

// One day's results. There's no operation during a shutdown. The deposits are those that the day
// was balanced with.
pub data Day {
  number: Int,
  deposits: List<F64>,
  is_out: List<Bool>,
  operation: Operation?,
  totals: Totals,
}

pub type Forecast {
  pub readonly calendar: Calendar,
  pub readonly totals: Totals,
  pub readonly costs: Costs,
}

pub fn Forecast.new(train: Train, take calendar: Calendar) -> Forecast {
  proved require calendar.rules == train.plant.rules

  claim if succeeds { result.calendar == old calendar }

  // The totals are those of running this calendar on this train, and the costs are their prices.
  claim if succeeds {
    any run(on, under, _) returned totals {
      identical(on, train) and under == old calendar and identical(totals, result.totals)
    }
  }

  claim if succeeds { result.is_priced_for(train.plant) }

  // So a claim that a calendar is within the budget also limits the cleaning cost that's reported.
  claim if succeeds {
    every most: Amount {
      budget.is_within(train.plant, result.calendar.cleanings, most)
        == (result.costs.cleaning <= most)
    }
  }

  totals = run(train, calendar, _ => {})
  costs = price(train.plant, calendar, totals)
  Forecast { calendar, totals, costs }
}

spec fn Forecast.is_priced_for(self, plant: Plant) -> Bool {
  (@totals.fuel_mwh * plant.furnace.fuel_price_per_mwh).round().to_int() == Int(@costs.fuel)
    and (@totals.lost_tonnes * plant.margin_per_tonne).round().to_int()
      == Int(@costs.lost_production)
    and @costs.cleaning
      == @calendar.cleanings.sum(each => plant.units.get(each.unit)?.cleaning_cost else 0)
}

// Shows each day to `watch`, and returns the totals of them all.
pub fn run(train: Train, calendar: Calendar, watch: fn(Day)) -> Totals {
  proved require calendar.rules == train.plant.rules

  // Each day of the period is run once, in order, under this calendar and from today's deposits.
  claim if succeeds { advance.calls.size == calendar.rules.days }
  claim before advance(found, on, under, _, day_number) {
    identical(on, train)
      and under == calendar
      and day_number == advance.calls.size
      and if day_number == 0 {
        identical(found, train.plant.units.map(unit => unit.first_deposit))
      }
  }

  // No day's imbalance is worse than the one that's reported.
  claim if succeeds {
    every advance returned day { is_within(day, result.worst_imbalance_w) }
  }

  clean_c = clean_outlet_c(train)
  var deposits = train.plant.units.map(unit => unit.first_deposit), totals = Totals {}
  for number in 0..calendar.rules.days {
    invariant totals.worst_imbalance_w >= 0.0

    day = advance(edit deposits, train, calendar, clean_c, number)
    totals.add(day.totals)
    watch(day)
  }

  totals
}

spec fn is_within(day: Day, imbalance_w: F64) -> Bool {
  if day.operation is some(operation) {
    (operation.balance.given_w - operation.balance.gained_w).abs() <= imbalance_w
  } else {
    true
  }
}

// Returns the temperature at which the crude would reach the furnace from a clean train.
fn clean_outlet_c(train: Train) -> F64 {
  size = train.plant.units.size
  furnace.operate(train, List.filled(size, 0.0), List.filled(size, false)).balance.crude_out_c
}

// Runs one day, and leaves the deposits as the next day finds them.
fn advance(
  edit deposits: [F64],
  train: Train,
  calendar: Calendar,
  clean_c: F64,
  number: Int,
) -> Day {
  require deposits.size == calendar.rules.jobs.size

  // The plant stops in a listed shutdown, and is balanced within the furnace's capacity otherwise.
  claim if succeeds {
    (result.operation is none) == calendar.rules.is_shut_down(number)
  }

  claim if succeeds and result.operation is some(operation) {
    operation.fits(train.plant, result.deposits, result.is_out)
  }

  claim if succeeds {
    every at, out in result.is_out { out == is_being_cleaned(calendar.cleanings, at, number) }
  }

  claim if succeeds { result.totals.worst_imbalance_w >= 0.0 }
  claim if succeeds { is_within(result, result.totals.worst_imbalance_w) }

  // A unit passes no heat on any day of its cleaning.
  claim if succeeds and result.operation is some(operation) {
    every cleaning in calendar.cleanings {
      if cleaning.span.start <= number < cleaning.span.end {
        operation.balance.units[cleaning.unit].duty_w == 0.0
      }
    }
  }

  // The day is balanced with the deposits that it found.
  claim if succeeds {
    every at, out in result.is_out {
      identical(result.deposits[at], if out { 0.0 } else { old deposits[at] })
    }
  }

  // A cleaning removes the whole deposit, and nothing else removes any.
  claim if succeeds {
    every at, out in result.is_out {
      if out { deposits[at] == 0.0 } else { not (deposits[at] < old deposits[at]) }
    }
  }

  // A cleaning always runs to its end, with the unit out until then, so its deposit can go at once.
  is_out = calendar.units_out(number)
  for at, out in is_out {
    if out { deposits[at] = 0.0 }
  }

  var day = Day { number, deposits: copy deposits, is_out, operation: none, totals: Totals {} }
  if calendar.rules.is_shut_down(number) { return day }

  operation = furnace.operate(train, deposits, day.is_out)
  for at, unit in train.plant.units {
    if day.is_out[at] { continue }
    wall_c = operation.balance.units[at].wall_c
    deposits[at] += unit.exchanger.daily_growth(operation.balance.flow, wall_c)
    if not deposits[at].is_finite() { fail Unbalanced {} }
  }

  day.totals = one_day_of(operation, train.plant, clean_c)
  day.operation = operation
  day
}

fn one_day_of(operation: Operation, plant: Plant, clean_c: F64) -> Totals {
  balance = operation.balance
  throughput = balance.flow.throughput

  // Degrees above the furnace's outlet temperature save no fuel, so losing them loses nothing.
  outlet_c = plant.furnace.outlet_c
  lost_c = min(clean_c, outlet_c) - min(balance.crude_out_c, outlet_c)
  lost_w = plant.crude.heat_rate * throughput * lost_c
  Totals {
    fuel_mwh: operation.furnace_w / plant.furnace.efficiency * megawatt_hours_per_watt_day,
    lost_heat_mwh: lost_w * megawatt_hours_per_watt_day,
    lost_tonnes: plant.crude_kg_s * (1.0 - throughput) * tonnes_per_day_at_one_kg_s,
    limited_days: Int(throughput < 1.0),
    worst_imbalance_w: (balance.given_w - balance.gained_w).abs(),
  }
}

fn price(plant: Plant, calendar: Calendar, totals: Totals) -> Costs {
  Costs {
    fuel: whole_money(totals.fuel_mwh * plant.furnace.fuel_price_per_mwh),
    lost_production: whole_money(totals.lost_tonnes * plant.margin_per_tonne),
    cleaning: Size.of(budget.spending(plant, calendar)) else fail CostTooLarge {},
  }
}

fn whole_money(amount: F64) -> Size {
  whole = amount.round().to_int() else fail CostTooLarge {}
  Size.of(whole) else fail CostTooLarge {}
}
