import ./plant { Plant }
import ./samples

// The pair, with a stream of its own for B at this temperature. A clean A passes 13.5 MW and warms
// the crude to 185 degrees, and a clean B passes 50 kW for each degree between its inlets.
fn with_b_at(inlet_c: F64, edits: [(Str, Str)]) -> Plant {
  own = `"route": ["A"]}, {"flow_kg_s": 40, "heat_capacity_kj_kg_k": 2.5, "route": ["B"]`
  source = samples.roomy_pair([(`"route": ["B", "A"]`, "{own}, \"inlet_c\": {inlet_c}")])
  plant.parse(samples.edited(source, edits))
}

fn cools(site: Plant, cleanings: [(Size, Int)]) -> List<Bool> {
  find(Train(site), samples.with_new(site, cleanings))
}

test "a unit is found if it takes just over 1 kW, on just the first day" {
  // From the second day, A's deposit leaves the crude colder than B's stream.
  expect cools(with_b_at(184.979, []), []) == [false, true]
  expect cools(with_b_at(184.981, []), []) == [false, false]
}

test "a unit is found if it cools the crude only under the calendar" {
  // A starts fouled, and the crude gets above 170 degrees only once A has been cleaned.
  site = with_b_at(170.0, [(`"name": "A",`, `"name": "A", "deposit_m2k_w": 0.002,`)])
  expect cools(site, []) == [false, false]
  expect cools(site, [(0, 30)]) == [false, true]
}

test "a unit is found even if the calendar keeps it out all the time" {
  site = with_b_at(30.0, [(`"cleaning_days": 2`, `"cleaning_days": 60`)])
  expect cools(site, [(1, 0)]) == [false, true]
}

test "nothing cools the crude while the plant is shut down" {
  site = with_b_at(30.0, [("2027-03-31", "2027-03-01"), ("2027-04-03", "2027-04-29")])
  expect cools(site, []) == [false, false]
}
