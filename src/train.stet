// Balances the temperatures of the whole train for one day.
//
// A hot stream may meet the crude late and then again early, so the units can't be worked out one
// after another. But once the deposits and the throughput are fixed, every temperature is linear in
// the units' duties, and one linear system gives them all.
import ./exchanger { Flow }
import ./plant { Plant, Unit }

const relative_tolerance = 1e-6
const absolute_tolerance_w = 1.0

// `coupling[j][i]` is how many degrees closer unit i's two inlets are for each watt that unit j
// passes, at full throughput.
pub type Train { pub readonly plant: Plant, coupling: List<List<F64>> }

pub fn Train.new(take plant: Plant) -> Train {
  coupling = List.filled_by(plant.units.size, unit => coupling_from(plant, unit))
  Train { plant, coupling }
}

fn coupling_from(plant: Plant, source: Size) -> List<F64> {
  one_watt = List.filled_by(plant.units.size, unit => if unit == source { 1.0 } else { 0.0 })
  rises = follow_streams(plant, 1.0, one_watt)
  List.filled_by(plant.units.size, unit => rises.crude[unit] - rises.hot[unit])
}

// How far each stream has risen on reaching each unit, and what that comes to at the streams' ends.
data Rises { crude: List<F64>, hot: List<F64>, crude_outlet: F64, given_w: F64 }

fn follow_streams(plant: Plant, throughput: F64, duties: [F64]) -> Rises {
  var crude = List.filled(duties.size, 0.0), hot = List.filled(duties.size, 0.0), given_w = 0.0
  crude_outlet = plant.crude.follow(throughput, edit crude, unit => duties[unit])
  for stream in plant.hot_streams {
    given_w -= stream.heat_rate * throughput
      * stream.follow(throughput, edit hot, unit => -duties[unit])
  }

  Rises { crude, hot, crude_outlet, given_w }
}

// A duty is negative where the hot stream arrives colder than the crude.
pub data UnitState {
  duty_w: F64,
  crude_in_c: F64,
  crude_out_c: F64,
  hot_in_c: F64,
  hot_out_c: F64,
  wall_c: F64,
}

// `given_w` comes from the hot streams' outlet temperatures, and `gained_w` from the crude's.
pub type Balance {
  pub readonly flow: Flow,
  pub readonly units: List<UnitState>,
  pub readonly crude_out_c: F64,
  pub readonly given_w: F64,
  pub readonly gained_w: F64,
}
  // Heat given up by the hot streams matches heat gained by the crude.
  claim (@given_w - @gained_w).abs() <= 1e-6 * @gained_w.abs() + 1.0

// Whether this is a balance of the plant with these deposits, and with these units out.
pub spec fn Balance.fits(self, plant: Plant, deposits: [F64], is_out: [Bool]) -> Bool {
  rise_c = @crude_out_c - plant.crude.inlet_c
  @gained_w == plant.crude.heat_rate * @flow.throughput * rise_c
    and @units.size == plant.units.size
    and deposits.size == @units.size
    and is_out.size == @units.size
    and every at, state in @units {
      if is_out[at] {
        state.duty_w == 0.0
      } else {
        passes_its_duty(plant.units[at], deposits[at], @flow, state)
      }
    }
}

// Heat given up and heat gained come from the same duties, so they'd match for wrong ones too. This
// pins the duty: it's what the unit passes, with this deposit, between its two inlet temperatures.
spec fn passes_its_duty(unit: Unit, deposit: F64, flow: Flow, state: UnitState) -> Bool {
  conductance = unit.exchanger.conductance(deposit, flow, unit.crude_rate, unit.hot_rate)
  passed_w = conductance * (state.hot_in_c - state.crude_in_c)
  (passed_w - state.duty_w).abs() <= 1e-6 * state.duty_w.abs() + 1.0
}

// The plant's numbers are too extreme for floating point to balance.
pub data Unbalanced {}

// A unit that's out is bypassed on both sides, so the streams keep their splits.
pub fn Train.balance(self, deposits: [F64], is_out: [Bool], throughput: F64) -> Balance {
  require deposits.size == @plant.units.size, is_out.size == @plant.units.size

  claim if succeeds { result.fits(@plant, deposits, is_out) }
  claim if succeeds { identical(result.flow, Flow(throughput)) }

  flow = Flow(throughput)
  conductances = List.filled_by(@plant.units.size, at => {
    unit = @plant.units[at]
    if is_out[at] { return 0.0 }
    unit.exchanger.conductance(deposits[at], flow, unit.crude_rate, unit.hot_rate)
  })

  duties = @solve_duties(conductances, throughput)
  rises = follow_streams(@plant, throughput, duties)
  units = List.filled_by(duties.size, at => {
    unit = @plant.units[at]
    crude_in_c = @plant.crude.inlet_c + rises.crude[at]
    hot_in_c = @plant.hot_streams[unit.hot_stream].inlet_c + rises.hot[at]
    unit_state(unit, flow, duties[at], crude_in_c, hot_in_c)
  })

  for at, unit in units {
    passed_w = conductances[at] * (unit.hot_in_c - unit.crude_in_c)
    is_right = if is_out[at] { unit.duty_w == 0.0 } else { matches(passed_w, unit.duty_w) }
    if not is_right { fail Unbalanced {} }
  }

  crude_out_c = @plant.crude.inlet_c + rises.crude_outlet
  gained_w = @plant.crude.heat_rate * throughput * (crude_out_c - @plant.crude.inlet_c)
  if not matches(rises.given_w, gained_w) { fail Unbalanced {} }

  Balance { flow, units, crude_out_c, given_w: rises.given_w, gained_w }
}

fn matches(heat_w: F64, expected_w: F64) -> Bool {
  expected_w.is_finite()
    and (heat_w - expected_w).abs() <= relative_tolerance * expected_w.abs() + absolute_tolerance_w
}

fn unit_state(unit: Unit, flow: Flow, duty_w: F64, crude_in_c: F64, hot_in_c: F64) -> UnitState {
  crude_out_c = crude_in_c + duty_w / (unit.crude_rate * flow.throughput)
  hot_out_c = hot_in_c - duty_w / (unit.hot_rate * flow.throughput)
  wall_c = unit.exchanger.wall_c(flow, (crude_in_c + crude_out_c) / 2.0, duty_w)
  UnitState { duty_w, crude_in_c, crude_out_c, hot_in_c, hot_out_c, wall_c }
}

// Each unit's duty is its conductance times the gap between its inlets, and that gap is the one
// between the streams' sources, less what the other units have closed.
fn Train.solve_duties(self, conductances: [F64], throughput: F64) -> List<F64> {
  claim result.size == conductances.size

  size = conductances.size
  var matrix = List.filled(size * size, 0.0)
  for j, column in @coupling {
    for i, closing in column {
      matrix[j * size + i] = conductances[i] * closing / throughput
    }

    matrix[j * size + j] += 1.0
  }

  var duties = List.filled_by(size, at => {
    source_c = @plant.hot_streams[@plant.units[at].hot_stream].inlet_c
    conductances[at] * (source_c - @plant.crude.inlet_c)
  })

  eliminate(edit matrix, edit duties)
  duties
}

// Solves the system by Gaussian elimination, and leaves the answer in `values`. The matrix is
// stored by columns. It needs no pivoting, since each leading block is the system of a real train:
// this one with the later units bypassed.
fn eliminate(edit matrix: [F64], edit values: [F64]) {
  size = values.size
  for k in 0..size {
    pivot = matrix[k * size + k]
    for j in k + 1..size {
      // Few units affect an earlier one, so most columns are skipped.
      if matrix[j * size + k] == 0.0 { continue }
      factor = matrix[j * size + k] / pivot
      matrix[j * size + k] = factor
      for i in k + 1..size { matrix[j * size + i] -= factor * matrix[k * size + i] }
    }

    values[k] /= pivot
    for i in k + 1..size { values[i] -= values[k] * matrix[k * size + i] }
  }

  for j in reverse 0..size {
    for i in 0..j { values[i] -= values[j] * matrix[j * size + i] }
  }
}
