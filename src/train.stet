// Balances the temperatures of the whole train for one day.
//
// A hot stream may meet the crude late and then again early, so the units can't be worked out one
// after another. But once the deposits and the throughput are fixed, every temperature is linear in
// the units' duties, and one linear system gives them all.
import ./exchanger { Flow }
import ./plant { Plant, Unit }

const relative_tolerance = 1e-6
const absolute_tolerance_w = 1.0

// `coupling[j][i]` is how many degrees closer unit i's two inlets are for each watt that unit j
// passes, at full throughput.
pub type Train { pub readonly plant: Plant, coupling: List<List<F64>> }

pub fn Train.new(take plant: Plant) -> Train {
  coupling = List.filled_by(plant.units.size, unit => coupling_from(plant, unit))
  Train { plant, coupling }
}

fn coupling_from(plant: Plant, source: Size) -> List<F64> {
  one_watt = List.filled_by(plant.units.size, unit => if unit == source { 1.0 } else { 0.0 })
  rises = follow_streams(plant, 1.0, one_watt)
  List.filled_by(plant.units.size, unit => rises.crude[unit] - rises.hot[unit])
}

// How far each stream has risen on reaching each unit, and what that comes to at the streams' ends.
data Rises { crude: List<F64>, hot: List<F64>, crude_outlet: F64, given_w: F64 }

fn follow_streams(plant: Plant, throughput: F64, duties: [F64]) -> Rises {
  var crude = List.filled(duties.size, 0.0), hot = List.filled(duties.size, 0.0), given_w = 0.0
  crude_outlet = plant.crude.follow(throughput, edit crude, unit => duties[unit])
  for stream in plant.hot_streams {
    given_w -= stream.heat_rate * throughput
      * stream.follow(throughput, edit hot, unit => -duties[unit])
  }

  Rises { crude, hot, crude_outlet, given_w }
}

// A duty is negative where the hot stream arrives colder than the crude.
pub data UnitState {
  duty_w: F64,
  crude_in_c: F64,
  crude_out_c: F64,
  hot_in_c: F64,
  hot_out_c: F64,
  wall_c: F64,
}

// `given_w` comes from the hot streams' outlet temperatures, and `gained_w` from the crude's.
pub type Balance {
  pub readonly flow: Flow,
  pub readonly units: List<UnitState>,
  pub readonly crude_out_c: F64,
  pub readonly given_w: F64,
  pub readonly gained_w: F64,
}
  // Heat given up by the hot streams matches heat gained by the crude.
  claim (@given_w - @gained_w).abs() <= 1e-6 * @gained_w.abs() + 1.0

// The plant's numbers are too extreme for floating point to balance.
pub data Unbalanced {}

// A unit that's out is bypassed on both sides, so the streams keep their splits.
pub fn Train.balance(self, deposits: [F64], is_out: [Bool], throughput: F64) -> Balance {
  flow = Flow(throughput)
  conductances = List.filled_by(@plant.units.size, at => {
    unit = @plant.units[at]
    if is_out[at] { return 0.0 }
    unit.exchanger.conductance(deposits[at], flow, unit.crude_rate, unit.hot_rate)
  })

  duties = @solve_duties(conductances, throughput)
  rises = follow_streams(@plant, throughput, duties)
  units = List.filled_by(duties.size, at => {
    unit = @plant.units[at]
    crude_in_c = @plant.crude.inlet_c + rises.crude[at]
    hot_in_c = @plant.hot_streams[unit.hot_stream].inlet_c + rises.hot[at]
    unit_state(unit, flow, duties[at], crude_in_c, hot_in_c)
  })

  for at, unit in units {
    passed_w = conductances[at] * (unit.hot_in_c - unit.crude_in_c)
    if not matches(passed_w, unit.duty_w) { fail Unbalanced {} }
  }

  gained_w = @plant.crude.heat_rate * throughput * rises.crude_outlet
  if not matches(rises.given_w, gained_w) { fail Unbalanced {} }

  crude_out_c = @plant.crude.inlet_c + rises.crude_outlet
  Balance { flow, units, crude_out_c, given_w: rises.given_w, gained_w }
}

fn matches(heat_w: F64, expected_w: F64) -> Bool {
  expected_w.is_finite()
    and (heat_w - expected_w).abs() <= relative_tolerance * expected_w.abs() + absolute_tolerance_w
}

fn unit_state(unit: Unit, flow: Flow, duty_w: F64, crude_in_c: F64, hot_in_c: F64) -> UnitState {
  crude_out_c = crude_in_c + duty_w / (unit.crude_rate * flow.throughput)
  hot_out_c = hot_in_c - duty_w / (unit.hot_rate * flow.throughput)
  wall_c = unit.exchanger.wall_c(flow, (crude_in_c + crude_out_c) / 2.0, duty_w)
  UnitState { duty_w, crude_in_c, crude_out_c, hot_in_c, hot_out_c, wall_c }
}

// Each unit's duty is its conductance times the gap between its inlets, and that gap is the one
// between the streams' sources, less what the other units have closed.
fn Train.solve_duties(self, conductances: [F64], throughput: F64) -> List<F64> {
  size = conductances.size
  var matrix = List.filled(size * size, 0.0)
  for j, column in @coupling {
    for i, closing in column {
      matrix[j * size + i] = conductances[i] * closing / throughput
    }

    matrix[j * size + j] += 1.0
  }

  var duties = List.filled_by(size, at => {
    source_c = @plant.hot_streams[@plant.units[at].hot_stream].inlet_c
    conductances[at] * (source_c - @plant.crude.inlet_c)
  })

  eliminate(edit matrix, edit duties)
  duties
}

// Solves the system by Gaussian elimination, and leaves the answer in `values`. The matrix is
// stored by columns. It needs no pivoting, since each leading block is the system of a real train:
// this one with the later units bypassed.
fn eliminate(edit matrix: [F64], edit values: [F64]) {
  size = values.size
  for k in 0..size {
    pivot = matrix[k * size + k]
    for j in k + 1..size {
      // Few units affect an earlier one, so most columns are skipped.
      if matrix[j * size + k] == 0.0 { continue }
      factor = matrix[j * size + k] / pivot
      matrix[j * size + k] = factor
      for i in k + 1..size { matrix[j * size + i] -= factor * matrix[k * size + i] }
    }

    values[k] /= pivot
    for i in k + 1..size { values[i] -= values[k] * matrix[k * size + i] }
  }

  for j in reverse 0..size {
    for i in 0..j { values[i] -= values[j] * matrix[j * size + i] }
  }
}
