// A slow model of any plant, written from the README's formulas. It imports none of the program,
// and reads the plant file for itself. It settles the temperatures by going round the streams again
// and again, and finds the throughput by halving.
import json { Json }
import time { Date }

pub data Dates { first: Date, last: Date }
pub data Furnace { outlet_c: F64, capacity_mw: F64, efficiency: F64, fuel_price_per_mwh: F64 }

pub type Step = unit(Text) | split(Split)
pub data Split { split: List<Branch> }
pub data Branch { share: F64, route: List<Step> }
pub Step is Json { tag = :untagged }

pub data Stream { flow_kg_s: F64, heat_capacity_kj_kg_k: F64, inlet_c: F64, route: List<Step> }

pub data Fouling {
  deposition_m2k_w_day: F64,
  activation_kj_mol: F64,
  suppression_m2k_w_day: F64 = 0.0,
}

pub data Unit {
  name: Text,
  layout: Text = "counterflow",
  area_m2: F64,
  crude_film_w_m2k: F64,
  hot_film_w_m2k: F64,
  crude_speed_m_s: F64,
  fouling: Fouling,
  deposit_m2k_w: F64 = 0.0,
  has_bypass: Bool,
  cleaning_days: Int,
  cleaning_cost: Int,
}

pub data Site is Json {
  period: Dates,
  crews: Int,
  shutdowns: List<Dates> = [],
  blackouts: List<Dates> = [],
  notice_days: Int = 0,
  furnace: Furnace,
  margin_per_tonne: F64,
  crude: Stream,
  hot_streams: List<Stream>,
  units: List<Unit>,
}

pub fn Dates.has(self, date: Date) -> Bool { @first <= date <= @last }

pub fn Site.position_of(self, name: Str) -> Size {
  @units.find_where(unit => unit.name == name) else panic("the test names no such unit")
}

// What one stream does in one unit. The rate is in W/K.
pub data Side { rate: F64, in_c: F64, out_c: F64 }

pub data Heat {
  throughput: F64,
  crude: List<Side>,
  hot: List<Side>,
  outlet_c: F64,
  given_w: F64,
  gained_w: F64,
  furnace_w: F64,
}

fn Stream.rate(self, throughput: F64) -> F64 {
  @flow_kg_s * throughput * @heat_capacity_kj_kg_k * 1000.0
}

// Takes a stream along its route, and returns its temperature at the end. In each unit it takes
// `transfers[unit]` watts for each degree that it's colder than the other side's inlet.
fn Site.pass(
  self,
  route: [Step],
  rate: F64,
  inlet_c: F64,
  transfers: [F64],
  edit own: [Side],
  other: [Side],
) -> F64 {
  var now_c = inlet_c
  for step in route {
    match step {
      :unit(name) => {
        at = @position_of(name)
        out_c = now_c + transfers[at] * (other[at].in_c - now_c) / rate
        own[at] = Side { rate, in_c: now_c, out_c }
        now_c = out_c
      }
      :split(fork) => {
        whole = fork.split.sum(branch => branch.share)
        var carried = 0.0
        for branch in fork.split {
          part = rate * branch.share / whole
          carried += part * @pass(branch.route, part, now_c, transfers, edit own, other)
        }

        now_c = carried / rate
      }
    }
  }

  now_c
}

fn Site.go_round(self, edit heat: Heat, transfers: [F64]) {
  rate = @crude.rate(heat.throughput)
  heat.outlet_c = @pass(@crude.route, rate, @crude.inlet_c, transfers, edit heat.crude, heat.hot)
  heat.gained_w = rate * (heat.outlet_c - @crude.inlet_c)
  heat.furnace_w = rate * max(@furnace.outlet_c - heat.outlet_c, 0.0)
  heat.given_w = 0.0
  for hot in @hot_streams {
    hot_rate = hot.rate(heat.throughput)
    end_c = @pass(hot.route, hot_rate, hot.inlet_c, transfers, edit heat.hot, heat.crude)
    heat.given_w += hot_rate * (hot.inlet_c - end_c)
  }
}

fn Unit.crude_film(self, throughput: F64) -> F64 { @crude_film_w_m2k * throughput.pow(0.8) }

// The effectiveness-NTU method, with each formula in its textbook form.
fn Unit.transfer(self, deposit: F64, throughput: F64, crude_rate: F64, hot_rate: F64) -> F64 {
  hot_film = @hot_film_w_m2k * throughput.pow(0.6)
  overall = 1.0 / (1.0 / @crude_film(throughput) + deposit + 1.0 / hot_film)
  least = min(crude_rate, hot_rate)
  ntu = overall * @area_m2 / least
  ratio = least / max(crude_rate, hot_rate)
  if @layout == "shell_and_tube" {
    root = (1.0 + ratio * ratio).sqrt()
    decay = (-ntu * root).exp()
    return least * 2.0 / (1.0 + ratio + root * (1.0 + decay) / (1.0 - decay))
  }

  if ratio > 1.0 - 1e-9 { return least * ntu / (1.0 + ntu) }
  decay = (-ntu * (1.0 - ratio)).exp()
  least * (1.0 - decay) / (1.0 - ratio * decay)
}

fn Site.settle(self, deposits: [F64], is_out: [Bool], throughput: F64) -> Heat {
  sides = @units.map(_ => Side { rate: 0.0, in_c: 0.0, out_c: 0.0 })
  var heat = Heat {
    throughput,
    crude: sides,
    hot: sides,
    outlet_c: 0.0,
    given_w: 0.0,
    gained_w: 0.0,
    furnace_w: 0.0,
  }

  // A first round with no transfer finds the rates in each unit.
  var transfers = @units.map(_ => 0.0)
  @go_round(edit heat, transfers)
  for at, unit in @units {
    if is_out[at] { continue }
    transfers[at] = unit.transfer(deposits[at], throughput, heat.crude[at].rate, heat.hot[at].rate)
  }

  for _ in 0..1000 {
    before = heat.hot.map(side => side.in_c)
    @go_round(edit heat, transfers)
    if (every at, side in heat.hot { side.in_c.is_near(before[at], 1e-9) }) { return heat }
  }

  panic("the model's temperatures don't settle")
}

pub fn Site.operate(self, deposits: [F64], is_out: [Bool]) -> Heat {
  capacity_w = @furnace.capacity_mw * 1e6
  full = @settle(deposits, is_out, 1.0)
  if full.furnace_w <= capacity_w { return full }

  var low = 0.0, high = 1.0
  for _ in 0..26 {
    middle = (low + high) / 2.0
    if @settle(deposits, is_out, middle).furnace_w > capacity_w {
      high = middle
    } else {
      low = middle
    }
  }

  @settle(deposits, is_out, low)
}

pub fn Unit.wall_c(self, crude: Side, throughput: F64) -> F64 {
  flux = crude.rate * (crude.out_c - crude.in_c) / @area_m2
  (crude.in_c + crude.out_c) / 2.0 + flux / @crude_film(throughput)
}

fn Unit.growth(self, crude: Side, throughput: F64) -> F64 {
  speed = @crude_speed_m_s * throughput
  kelvin = @wall_c(crude, throughput) + 273.15
  reaction = (-@fouling.activation_kj_mol * 1000.0 / (8.314462618 * kelvin)).exp()
  laid = @fouling.deposition_m2k_w_day * speed.pow(-0.8) * reaction
  max(laid - @fouling.suppression_m2k_w_day * speed.pow(0.8), 0.0)
}

// One that's from the booked file is a booking, and any other is new.
pub data Cleaning { unit: Text, first_day: Date, is_new: Bool = true }

// There's no heat in a shutdown.
pub data Day {
  date: Date,
  is_out: List<Bool>,
  deposits: List<F64>,
  heat: Heat? = none,
  fuel_mwh: F64 = 0.0,
  lost_heat_mwh: F64 = 0.0,
  lost_tonnes: F64 = 0.0,
}

pub fn Day.is_limited(self) -> Bool { @heat is some(heat) and heat.throughput < 1.0 }

pub fn Site.dates_of(self, cleaning: Cleaning) -> Dates {
  days = @units[@position_of(cleaning.unit)].cleaning_days
  last = cleaning.first_day.plus_days(days - 1) else panic("the tests' dates are ordinary")
  Dates { first: cleaning.first_day, last }
}

pub fn Site.dates_in_period(self, cleaning: Cleaning) -> List<Date> {
  cleaning.first_day.through(@dates_of(cleaning).last).filter(date => @period.has(date))
}

// The spec's rules, a date at a time.
pub fn Site.allows(self, cleanings: [Cleaning]) -> Bool {
  for cleaning in cleanings {
    is_too_soon = @period.first.through(cleaning.first_day).size <= @notice_days
    if (cleaning.is_new and is_too_soon) or not @period.has(@dates_of(cleaning).last) {
      return false
    }

    for date in @dates_in_period(cleaning) {
      if @blackouts.any(blackout => blackout.has(date)) { return false }
      at_once = cleanings.filter(other => @dates_of(other).has(date))
      can_stop = @units[@position_of(cleaning.unit)].has_bypass or @is_shut_down(date)
      is_twice = at_once.count(other => other.unit == cleaning.unit) > 1
      if not can_stop or at_once.size > @crews or is_twice { return false }
    }
  }

  true
}

fn Site.is_crew_free(self, cleanings: [Cleaning], wanted: Cleaning, crews: Int) -> Bool {
  @dates_in_period(wanted).all(date => cleanings.count(other => @dates_of(other).has(date)) < crews)
}

// The bookings, and then the cleanings at a fixed interval, as if the plant had this many crews. A
// turn is late if the days from its due day to the period's last day, counting both, are fewer than
// half the interval. In an early turn, the units without a bypass fall due on the first day too.
pub fn Site.fixed_cleanings(
  self,
  booked: [Cleaning],
  interval: Int,
  crews: Int,
  keeps_late: Bool,
  has_early: Bool,
) -> List<Cleaning> {
  dates = @period.first.through(@period.last)
  days = List.filled_by(dates.size, day => Int(day))
  var turns = days.filter(day => day > 0 and day % interval == 0)
  if not keeps_late {
    turns.retain(due => F64(dates[due].through(@period.last).size) >= F64(interval) / 2.0)
  }

  var cleanings = copy booked
  for unit in @units.sorted_by(each => each.has_bypass) {
    near_booking = days.filter(day => booked.any(each => {
      each.unit == unit.name and 2 * time.days_between(each.first_day, dates[day]).abs() < interval
    }))

    var starts = List<Int>()
    for due in if has_early and not unit.has_bypass { [0] + turns } else { turns } {
      if near_booking.has(due) { continue }
      open = days.filter(day => {
        wanted = Cleaning { unit: unit.name, first_day: dates[day] }
        2 * (day - due).abs() <= interval
          and starts.all(start => 2 * (day - start) >= interval)
          and not near_booking.has(day)
          and @is_crew_free(cleanings, wanted, crews)
          and @allows(cleanings + [wanted])
      })

      var chosen = open.min_by(day => (day - due).abs()) else continue
      while not unit.has_bypass and open.has(chosen - 1) { chosen -= 1 }
      starts.push(chosen)
      cleanings.push(Cleaning { unit: unit.name, first_day: dates[chosen] })
    }
  }

  cleanings
}

pub fn Site.spending(self, cleanings: [Cleaning]) -> Int {
  cleanings.sum(each => @units[@position_of(each.unit)].cleaning_cost)
}

// Keeps the bookings, and pays for the new cleanings in date order until one is too dear.
pub fn Site.until_spent(self, cleanings: [Cleaning], budget: Int) -> List<Cleaning> {
  paid_in_turn = cleanings.sorted_by(each => (each.is_new, each.first_day, @position_of(each.unit)))
  var kept = List<Cleaning>()
  for cleaning in paid_in_turn {
    if @spending(kept + [cleaning]) > budget { break }
    kept.push(cleaning)
  }

  cleanings.filter(each => kept.has(each))
}

pub fn Site.is_shut_down(self, date: Date) -> Bool {
  @shutdowns.any(shutdown => shutdown.has(date))
}

pub fn Site.run(self, cleanings: [Cleaning]) -> List<Day> {
  clean = @operate(@units.map(_ => 0.0), @units.map(_ => false))
  var deposits = @units.map(unit => unit.deposit_m2k_w), days = List<Day>()
  for date in @period.first.through(@period.last) {
    for cleaning in cleanings {
      if @dates_in_period(cleaning).first() == date { deposits[@position_of(cleaning.unit)] = 0.0 }
    }

    is_out = @units.map(
      unit => cleanings.any(
        cleaning => cleaning.unit == unit.name and @dates_of(cleaning).has(date)
      )
    )
    var day = Day { date, is_out, deposits }
    if not @is_shut_down(date) {
      heat = @operate(deposits, day.is_out)
      needed_w = @crude.rate(heat.throughput) * max(@furnace.outlet_c - clean.outlet_c, 0.0)
      day.heat = heat
      day.fuel_mwh = heat.furnace_w / 1e6 * 24.0 / @furnace.efficiency
      day.lost_heat_mwh = (heat.furnace_w - needed_w) / 1e6 * 24.0
      day.lost_tonnes = @crude.flow_kg_s * (1.0 - heat.throughput) * 86_400.0 / 1000.0
      for at, unit in @units {
        if not day.is_out[at] { deposits[at] += unit.growth(heat.crude[at], heat.throughput) }
      }
    }

    days.push(day)
  }

  days
}

// The units that take more than 1 kW from the crude on any day, with these cleanings or with none.
pub fn Site.cooling_units(self, cleanings: [Cleaning]) -> List<Text> {
  heats = (@run(cleanings) + @run([])).filter_map(day => day.heat)
  @units.map(unit => unit.name).filter(name => heats.any(heat => {
    crude = heat.crude[@position_of(name)]
    crude.rate * (crude.in_c - crude.out_c) > 1000.0
  }))
}
