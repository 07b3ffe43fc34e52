import ./samples

test "there's a row for each day, whether the plant runs, cleans or is shut down" {
  train = Train(samples.pair_with([(`"crews": 1`, `"crews": 2`)]))
  calendar = samples.with_new(train.plant, [(1, 1), (0, 30), (1, 30)])
  rows = csv.rows(write(train, calendar), ',').map(cells => cells.join(","))
  expect rows.size == 61
  expect rows[0].ends_with(",heat_gained_mw,deposit_A,deposit_B")
  expect rows[1]
    == "2027-03-01,,360.000,0.000,0.000,1.00000,230.00,12.000000,18.000000,18.000000,0.00000000,0.00000000"
  expect rows[2].starts_with("2027-03-02,B,")
  expect rows[31] == "2027-03-31,A + B,0.000,0.000,0.000,0,,0,0,0,0.00000000,0.00000000"
}
