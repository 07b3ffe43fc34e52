const sample = Exchanger {
  area_m2: 200.0,
  crude_film_w_m2k: 1000.0,
  hot_film_w_m2k: 1000.0,
  crude_speed_m_s: 1.0,
  fouling: FoulingLaw {
    deposition_m2k_w_day: 1.0,
    activation_kj_mol: 48.0,
    suppression_m2k_w_day: 1e-6,
  },
}

test "effectiveness matches the textbook tables" {
  expect effectiveness(:counterflow, 1.0, 0.5).is_near(0.5647, 1e-4)
  expect effectiveness(:counterflow, 3.0, 1.0).is_near(0.75, 1e-12)
  expect effectiveness(:shell_and_tube, 1.0, 0.5).is_near(0.5399, 1e-4)
  expect effectiveness(:shell_and_tube, 1000.0, 1.0).is_near(0.5858, 1e-4)
}

test "heat rates that are almost equal lose no digits" {
  expect effectiveness(:counterflow, 3.0, 1.0 - 1e-15).is_near(0.75, 1e-12)
}

test "no unit passes more than the greatest possible heat" (layout: Layout, size: u16, ratio: u8) {
  expect 0.0 <= effectiveness(layout, F64(size) / 100.0, F64(ratio) / 255.0) <= 1.0 + 1e-15
}

test "a deposit insulates the unit" {
  // Clean, U is 500 and there's one transfer unit. This deposit halves both.
  expect sample.conductance(0.0, Flow(1.0), 1e5, 1e5).is_near(1e5 / 2.0, 1e-6)
  expect sample.conductance(0.002, Flow(1.0), 1e5, 1e5).is_near(1e5 / 3.0, 1e-6)
}

test "the wall is hotter than the crude by the drop across its film" {
  expect sample.wall_c(Flow(1.0), 150.0, 4e6).is_near(170.0, 1e-9)
}

test "a deposit grows faster on a hotter wall and in slower flow" {
  usual = sample.daily_growth(Flow(1.0), 226.85)
  expect usual.is_near(9.674e-6 - 1e-6, 1e-8)
  expect sample.daily_growth(Flow(1.0), 250.0) > usual
  expect sample.daily_growth(Flow(0.8), 226.85) > usual
  expect Exchanger { ..sample, crude_speed_m_s: 2.0 }.daily_growth(Flow(1.0), 226.85) < usual
}

test "below the threshold a deposit neither grows nor shrinks" {
  expect sample.daily_growth(Flow(1.0), 100.0) == 0.0
}
