import json
import random
import ./drawn
import ./model
import ./samples

const no_fouling = [
  (`"deposition_m2k_w_day": 40`, `"deposition_m2k_w_day": 0`),
  (`"deposition_m2k_w_day": 30`, `"deposition_m2k_w_day": 0`),
]

fn days_of(train: Train, cleanings: [(Size, Int)]) -> List<Day> {
  var days = List<Day>()
  _ = run(train, samples.with_new(train.plant, cleanings), day => days.push(day))
  days
}

test "a train that stays clean burns the same fuel each day, and none in a shutdown" {
  train = Train(samples.pair_with(no_fouling))
  forecast = Forecast(train, samples.no_cleanings(train))
  expect forecast.totals.fuel_mwh.is_near(56.0 * 24.0 * 12.0 / 0.8, 1e-6)
  expect forecast.totals.lost_heat_mwh == 0.0
  expect forecast.costs == Costs { fuel: 604_800, lost_production: 0, cleaning: 0 }
}

test "a cleaning costs its price, and the heat that's lost while the unit is out" {
  // Without B the crude gets 13.5 MW in place of 18. A is cleaned in the shutdown, and loses none.
  train = Train(samples.pair_with(no_fouling))
  forecast = Forecast(train, samples.with_new(train.plant, [(1, 5), (0, 30)]))
  expect forecast.totals.lost_heat_mwh.is_near(2.0 * 24.0 * 4.5, 1e-6)
  expect forecast.costs == Costs { fuel: 604_800 + 8_100, lost_production: 0, cleaning: 7_000 }
}

test "a unit passes no heat on any day of its cleaning, and comes back clean" {
  days = days_of(Train(plant.parse(samples.pair)), [(1, 20)])
  for day in days {
    operation = day.operation else continue
    expect (operation.balance.units[1].duty_w == 0.0) == (20 <= day.number <= 21)
  }

  expect days[19].deposits[1] > 0.0 and days[22].deposits[1] == 0.0 and days[23].deposits[1] > 0.0
}

test "deposits stand still during a shutdown" {
  days = days_of(Train(plant.parse(samples.pair)), [])
  expect days[29].deposits[1] < days[30].deposits[1]
  expect days[30].deposits == days[34].deposits
}

test "cleaning one unit changes how the other fouls" {
  // A clean B leaves less heat in the hot stream, which cools A's wall.
  train = Train(plant.parse(samples.pair))
  growth_of_a = [days_of(train, []), days_of(train, [(1, 30)])].map(
    days => days[35].deposits[0] - days[34].deposits[0]
  )
  expect growth_of_a[1] < 0.8 * growth_of_a[0]
}

test "heat isn't lost while the crude still needs no fuel" {
  // A clean train gives 230 degrees, and one without B gives 185. The furnace adds only the
  // last 15.
  train =
    Train(samples.pair_with([no_fouling[0], no_fouling[1], (`"outlet_c": 350`, `"outlet_c": 200`)]))
  totals = Forecast(train, samples.with_new(train.plant, [(1, 5)])).totals
  expect totals.lost_heat_mwh.is_near(2.0 * 24.0 * 1.5, 1e-6)
  expect totals.fuel_mwh.is_near(totals.lost_heat_mwh / 0.8, 1e-6)
}

test "the worst imbalance is that of the worst day" {
  // With a train this large, rounding alone leaves an imbalance that the report can show.
  train = Train(plant.parse(samples.huge_pair()))
  gaps = days_of(train, [])
    .filter_map(day => day.operation)
    .map(operation => (operation.balance.given_w - operation.balance.gained_w).abs())
  worst = Forecast(train, samples.no_cleanings(train)).totals.worst_imbalance_w
  expect worst > 0.001 and gaps.has(worst) and gaps.all(gap => gap <= worst)
  expect gaps.first() != worst and gaps.last() != worst
}

test "a deposit that overflows fails, and isn't reported as infinite" {
  law = `"deposition_m2k_w_day": 1e308, "activation_kj_mol": 0`
  train = Train(samples.pair_with([(`"deposition_m2k_w_day": 40, "activation_kj_mol": 48`, law)]))
  expect Forecast(train, samples.no_cleanings(train)) fails Unbalanced {}
}

test "cleaning costs add up exactly, or fail" {
  train =
    Train(samples.pair_with([(`"cleaning_cost": 3000`, `"cleaning_cost": 30000000000000001`)]))
  twice = Forecast(train, samples.with_new(train.plant, [(1, 0), (1, 2)]))
  expect twice.costs.cleaning == 60_000_000_000_000_002
  expect Forecast(train, samples.with_new(train.plant, [
    (1, 0),
    (1, 2),
    (1, 4),
  ])) fails CostTooLarge {}
}

test "a cost that can't be counted fails" {
  train = Train(samples.pair_with([(`"fuel_price_per_mwh": 30`, `"fuel_price_per_mwh": 1e300`)]))
  expect Forecast(train, samples.no_cleanings(train)) fails CostTooLarge {}
}

// A slow model of examples/pair.json, written from the README's formulas and calling none of the
// program. It settles the temperatures by going round the loop, and finds the throughput by
// halving.

data ModelDay { furnace_w: F64, outlet_c: F64, walls_c: List<F64> }

fn model_day(deposits: [F64; 2], is_out: [Bool; 2], throughput: F64) -> ModelDay {
  rate = 1e5 * throughput
  film = 1000.0 * throughput.pow(0.8)
  closed = [0, 1].map(unit => {
    ntu = 200.0 / (1.0 / film + deposits[unit] + 1.0 / (1000.0 * throughput.pow(0.6))) / rate
    if is_out[unit] { 0.0 } else { ntu / (1.0 + ntu) }
  })

  var crude_between = 50.0, hot_between = 320.0
  for _ in 0..40 {
    crude_between = 50.0 + closed[0] * (hot_between - 50.0)
    hot_between = 320.0 - closed[1] * (320.0 - crude_between)
  }

  outlet_c = crude_between + (320.0 - hot_between)
  walls_c = [(50.0, crude_between), (crude_between, outlet_c)].map(((from, to)) => {
    (from + to) / 2.0 + rate * (to - from) / 200.0 / film
  })

  ModelDay { furnace_w: rate * (350.0 - outlet_c), outlet_c, walls_c }
}

fn model_throughput(deposits: [F64; 2], is_out: [Bool; 2]) -> F64 {
  if model_day(deposits, is_out, 1.0).furnace_w <= 17e6 { return 1.0 }
  var low = 0.0, high = 1.0
  for _ in 0..30 {
    middle = (low + high) / 2.0
    if model_day(deposits, is_out, middle).furnace_w > 17e6 { high = middle } else { low = middle }
  }

  low
}

fn model_totals(cleanings: [(Size, Int)]) -> Totals {
  var deposits = [0.0, 0.0], totals = Totals {}
  for day in 0..60 {
    var is_out = [false, false]
    for (unit, start) in cleanings {
      if start <= day < start + [3, 2][unit] { is_out[unit] = true }
      if day == start + [3, 2][unit] { deposits[unit] = 0.0 }
    }

    if 30 <= day <= 33 { continue }
    throughput = model_throughput(deposits, is_out)
    today = model_day(deposits, is_out, throughput)
    totals.fuel_mwh += today.furnace_w / 1e6 * 24.0 / 0.8
    totals.lost_heat_mwh += 0.1 * throughput * (230.0 - today.outlet_c) * 24.0
    totals.lost_tonnes += (1.0 - throughput) * 50.0 * 86_400.0 / 1000.0
    if throughput < 1.0 { totals.limited_days += 1 }
    for unit in 0..2 {
      reaction = (-48_000.0 / (8.314462618 * (today.walls_c[unit] + 273.15))).exp()
      deposits[unit] += [40.0, 30.0][unit] * throughput.pow(-0.8) * reaction
    }
  }

  totals
}

type Unit = Int where 0 <= it <= 1
type Start = Int where 0 <= it < 60

test "the forecast agrees with a slow model" (wanted: List<(Unit, Start)>, cleans_a: Bool) {
  train = Train(plant.parse(samples.pair))
  var calendar = samples.with_new(train.plant, if cleans_a { [(0, 31)] } else { [] })
  for (unit, start) in wanted { _ = calendar.add(unit, start) }

  forecast = Forecast(train, calendar)
  expected = model_totals(calendar.cleanings.map(cleaning => (cleaning.unit, cleaning.span.start)))
  expect forecast.totals.fuel_mwh.is_near(expected.fuel_mwh, 0.01)
  expect forecast.totals.lost_heat_mwh.is_near(expected.lost_heat_mwh, 0.01)
  expect forecast.totals.lost_tonnes.is_near(expected.lost_tonnes, 0.05)
  expect forecast.totals.limited_days == expected.limited_days
  expect F64(forecast.costs.lost_production).is_near(expected.lost_tonnes * 25.0, 2.0)
}

test "the model's plant reaches its furnace's limit" { expect model_totals([]).limited_days > 10 }

// Compares each day with src/model.tests, which handles any plant. Returns the model's days.
fn check_against_model(source: [u8], wanted: [(Size, Int)]) -> List<model.Day> {
  train = Train(plant.parse(source))
  site = json.decode<model.Site>(source)
  var calendar = Calendar(train.plant.rules), cleanings = List<model.Cleaning>()
  for (unit, start) in wanted {
    if calendar.add(unit, start) is not none { continue }
    first_day = site.period.first.plus_days(start) else panic("it's in the period")
    cleanings.push(model.Cleaning { unit: site.units[unit].name, first_day })
  }

  expected = site.run(cleanings)
  var days = List<Day>()
  totals = run(train, calendar, day => days.push(day))
  expect days.size == expected.size
  for at, day in days { check_day(day, expected[at], site) }

  expect totals.fuel_mwh.is_near(expected.sum(day => day.fuel_mwh), 0.01)
  expect totals.lost_heat_mwh.is_near(expected.sum(day => day.lost_heat_mwh), 0.01)
  expect totals.lost_tonnes.is_near(expected.sum(day => day.lost_tonnes), 0.1)
  expect totals.limited_days == expected.count(day => day.is_limited())
  expected
}

fn check_day(day: Day, expected: model.Day, site: model.Site) {
  expect day.is_out == expected.is_out
  expect (day.operation is none) == (expected.heat is none)
  for at, deposit in day.deposits { expect deposit.is_near(expected.deposits[at], 1e-8) }

  operation = day.operation else return
  heat = expected.heat else return
  expect operation.balance.flow.throughput.is_near(heat.throughput, 1e-6)
  expect operation.balance.crude_out_c.is_near(heat.outlet_c, 1e-3)
  expect operation.balance.given_w.is_near(heat.given_w, 50.0)
  expect operation.balance.gained_w.is_near(heat.gained_w, 50.0)
  expect operation.furnace_w.is_near(heat.furnace_w, 50.0)
  for at, unit in operation.balance.units {
    expect unit.crude_in_c.is_near(heat.crude[at].in_c, 1e-3)
    expect unit.crude_out_c.is_near(heat.crude[at].out_c, 1e-3)
    expect unit.hot_in_c.is_near(heat.hot[at].in_c, 1e-3)
    expect unit.hot_out_c.is_near(heat.hot[at].out_c, 1e-3)
    expect unit.wall_c.is_near(site.units[at].wall_c(heat.crude[at], heat.throughput), 1e-3)
  }
}

test "a month of the example refinery agrees with the model, with its furnace full on some days" {
  source = samples.edited(samples.refinery, [
    ("2027-02-01", "2028-08-25"),
    ("2030-01-31", "2028-09-25"),
    (`"capacity_mw": 25`, `"capacity_mw": 22`),
  ])
  days = check_against_model(source, [(7, 2), (6, 10), (2, 17), (4, 24)])
  expect days.count(day => day.is_out.has(true)) == 6 + 7 + 5 + 4
  expect days.any(day => day.is_limited()) and not days[0].is_limited()
}

fn check_drawn_plant(seed: Int) -> List<model.Day> {
  var rng = random.new(seed)
  site = drawn.site(edit rng)
  wanted =
    List.filled_by(rng.below(8), _ => (Size(rng.below(site.units.size)), rng.below(drawn.days)))
  check_against_model(json.encode_deep(site), wanted)
}

test "any small plant agrees with the model" (seed: Int) { _ = check_drawn_plant(seed) }

test "thirty drawn plants agree with the model, and between them have every kind of day" {
  var days = List<model.Day>()
  for seed in 0..30 { days.append(check_drawn_plant(seed)) }

  expect days.count(day => day.is_limited()) > 30
  expect days.count(day => day.fuel_mwh > 0.0 and not day.is_limited()) > 30
  expect days.any(day => day.heat is none and day.is_out.has(true))
  expect days.any(day => day.heat is not none and day.is_out.count(out => out) > 1)
  expect days.any(day => day.heat is some(heat) and heat.furnace_w == 0.0)
  expect days.any(day => day.heat is some(heat) and heat.hot.any(side => side.out_c > side.in_c))
}
