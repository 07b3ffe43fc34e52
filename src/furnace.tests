import ./plant
import ./samples

test "a furnace with room to spare makes up the rest of the heat" {
  operation = operate(Train(plant.parse(samples.pair)), [0.0, 0.0], [false, false])
  expect operation.balance.flow.throughput == 1.0
  expect operation.furnace_w.is_near(12e6, 1e-3)
}

test "with every unit out, the furnace heats only the crude that it can manage alone" {
  operation = operate(Train(plant.parse(samples.pair)), [0.0, 0.0], [true, true])
  expect operation.balance.flow.throughput.is_near(17.0 / 30.0, 1e-7)
}

test "crude that's already hot enough needs no fuel" {
  train = Train(samples.pair_with([(`"outlet_c": 350`, `"outlet_c": 200`)]))
  expect operate(train, [0.0, 0.0], [false, false]).furnace_w == 0.0
}

test "throughput is cut when the furnace is full, and only as far as it must be" (
  fouling: [u8; 2],
  is_out: [Bool; 2],
  capacity: u8,
) {
  // At the lower outlet temperature, a deep cut leaves the furnace with nothing to do.
  outlet = each("350", "240")
  capacity_mw = F64(Int(capacity) + 1) / 10.0
  train = Train(samples.pair_with([
    (`"capacity_mw": 17`, "\"capacity_mw\": {capacity_mw}"),
    (`"outlet_c": 350`, "\"outlet_c\": {outlet}"),
  ]))

  deposits = fouling.map(amount => F64(amount) * 1e-4)
  operation = operate(train, deposits, is_out)
  throughput = operation.balance.flow.throughput
  expect 0.0 < throughput <= 1.0
  expect operation.furnace_w <= capacity_mw * 1e6
  if throughput < 1.0 {
    expect operate_at(train, deposits, is_out, throughput * 1.000001).furnace_w > capacity_mw * 1e6
  }
}
