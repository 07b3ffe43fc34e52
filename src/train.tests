import ./samples

test "two counterflow units in a loop act as one of twice the size" {
  // Together they have two transfer units, so they close two thirds of the 270 degree gap.
  balance = Train(plant.parse(samples.pair)).balance([0.0, 0.0], [false, false], 1.0)
  expect balance.crude_out_c.is_near(230.0, 1e-9)
  expect balance.units[0].hot_out_c.is_near(140.0, 1e-9)
  expect balance.given_w.is_near(18e6, 1e-3) and balance.gained_w.is_near(18e6, 1e-3)
}

test "when one unit is out, the other works harder and its wall is hotter" {
  train = Train(plant.parse(samples.pair))
  both = train.balance([0.0, 0.0], [false, false], 1.0)
  alone = train.balance([0.0, 0.0], [false, true], 1.0)
  expect alone.units[1].duty_w == 0.0
  expect alone.units[0].duty_w.is_near(13.5e6, 1e-3)
  expect both.units[0].wall_c.is_near(140.0, 1e-9) and alone.units[0].wall_c.is_near(185.0, 1e-9)
}

test "a stream that's colder than the crude takes heat from it" {
  train = Train(samples.pair_with([(`"inlet_c": 320`, `"inlet_c": 20`)]))
  expect train.balance([0.0, 0.0], [false, false], 1.0).crude_out_c.is_near(30.0, 1e-9)
}

test "numbers that overflow fail, and give no answer" {
  train = Train(samples.pair_with([(`"inlet_c": 320`, `"inlet_c": 1e308`)]))
  expect train.balance([0.0, 0.0], [false, false], 1.0) fails Unbalanced {}
}

test "duties that conserve heat but don't fit the temperatures are refused" {
  // Without the coupling, each unit acts as if it met both streams at their sources.
  train = Train { plant: plant.parse(samples.pair), coupling: [[0.0, 0.0], [0.0, 0.0]] }
  rises = follow_streams(train.plant, 1.0, train.solve_duties([5e4, 5e4], 1.0))
  expect rises.given_w.is_near(1e5 * rises.crude_outlet, 1e-3)
  expect train.balance([0.0, 0.0], [false, false], 1.0) fails Unbalanced {}
}

test "heat matches to one part in a million plus a watt, and never if it isn't a number" {
  expect matches(1e7 + 10.9, 1e7) and matches(-1e7 - 10.9, -1e7) and matches(-1.0, 0.0)
  expect not matches(1e7 + each(11.1, -11.1), 1e7)
  odd = each(F64.infinity(), F64.infinity() * 0.0)
  expect not matches(odd, 1e7) and not matches(1e7, odd) and not matches(odd, odd)
}

test "the example's temperatures follow its pipes and conserve heat" (
  fouling: [u8; 8],
  is_out: [Bool; 8],
  cut: u8,
) {
  throughput = 1.0 - F64(cut) / 300.0
  deposits = fouling.map(amount => F64(amount) * 1e-4)
  balance = Train(plant.parse(samples.refinery)).balance(deposits, is_out, throughput)
  [e1, e2, e3, e4a, e4b, e5, e6, e7] = balance.units else panic("the example has eight units")

  pipes = [
    (30.0, e1.crude_in_c),
    (e1.crude_out_c, e2.crude_in_c),
    (e2.crude_out_c, e3.crude_in_c),
    (e3.crude_out_c, e4a.crude_in_c),
    (e3.crude_out_c, e4b.crude_in_c),
    (0.55 * e4a.crude_out_c + 0.45 * e4b.crude_out_c, e5.crude_in_c),
    (e5.crude_out_c, e6.crude_in_c),
    (e6.crude_out_c, e7.crude_in_c),
    (e7.crude_out_c, balance.crude_out_c),
    (e4a.hot_out_c, e2.hot_in_c),
    (e5.hot_out_c, e4b.hot_in_c),
    (e7.hot_out_c, e6.hot_in_c),
    (e6.hot_out_c, e3.hot_in_c),
  ]
  for (from, to) in pipes { expect from.is_near(to, 1e-9) }

  given_kw = 45.0 * 2.4 * (190.0 - e1.hot_out_c)
    + 42.0 * 2.5 * (270.0 - e2.hot_out_c)
    + 55.0 * 2.6 * (300.0 - e4b.hot_out_c)
    + 60.0 * 2.7 * (345.0 - e3.hot_out_c)
  expect given_kw.is_near(125.0 * 2.3 * (e7.crude_out_c - 30.0), 1e-6)
  expect balance.given_w.is_near(given_kw * 1000.0 * throughput, 1e-3)
  for at, unit in balance.units { expect (unit.duty_w == 0.0) == is_out[at] }
}
