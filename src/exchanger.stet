// One heat exchanger: how much heat it passes, and how fast its deposit grows.
//
// Throughout the program, temperatures are in degrees Celsius and heat flows are in watts. A
// deposit is measured by its thermal resistance, in m²K/W. A stream's heat rate is its mass flow
// times its heat capacity, in W/K. Throughput is the fraction of the full crude flow that's being
// run.
import json { Json }

const absolute_zero_c = -273.15
const gas_constant_kj_mol_k = 8.314462618e-3

pub type Positive = F64 where it > 0.0, "must be above 0"
pub type NonNegative = F64 where it >= 0.0, "can't be negative"
pub type Celsius = F64 where it > absolute_zero_c, "must be above absolute zero"

// `shell_and_tube` is one shell pass with an even number of tube passes.
pub type Layout = counterflow | shell_and_tube

pub data FoulingLaw is Json {
  deposition_m2k_w_day: NonNegative,
  activation_kj_mol: NonNegative,
  suppression_m2k_w_day: NonNegative = 0.0,
}

// The film coefficients and the speed are those at full throughput.
pub data Exchanger is Json {
  layout: Layout = :counterflow,
  area_m2: Positive,
  crude_film_w_m2k: Positive,
  hot_film_w_m2k: Positive,
  crude_speed_m_s: Positive,
  fouling: FoulingLaw,
}

// How a cut in throughput weakens turbulent flow on each side. It's the same for every unit, so the
// powers are worked out once.
pub type Flow { pub readonly throughput: F64, tube_factor: F64, shell_factor: F64 }

pub fn Flow.new(throughput: F64) -> Flow {
  Flow { throughput, tube_factor: throughput.pow(0.8), shell_factor: throughput.pow(0.6) }
}

// Returns the fraction of the greatest possible heat that's passed. `ntu` is the number of transfer
// units, and `ratio` is the smaller heat rate over the larger.
fn effectiveness(layout: Layout, ntu: F64, ratio: F64) -> F64 {
  match layout {
    :counterflow => {
      // The textbook formula is 0/0 for equal heat rates, and loses its digits near them.
      gap = 1.0 - ratio
      scaled = if gap == 0.0 { ntu } else { -(-ntu * gap).expm1() / gap }
      scaled / (1.0 + ratio * scaled)
    }
    :shell_and_tube => {
      root = (1.0 + ratio * ratio).sqrt()
      2.0 / (1.0 + ratio + root / (ntu * root / 2.0).tanh())
    }
  }
}

// Returns the watts passed for each degree between the two inlets. The heat rates are those through
// this unit at full throughput.
pub fn Exchanger.conductance(
  self,
  deposit: F64,
  flow: Flow,
  crude_rate: F64,
  hot_rate: F64,
) -> F64 {
  crude_film = @crude_film_w_m2k * flow.tube_factor
  hot_film = @hot_film_w_m2k * flow.shell_factor
  resistance = 1.0 / crude_film + deposit + 1.0 / hot_film

  smaller = min(crude_rate, hot_rate) * flow.throughput
  larger = max(crude_rate, hot_rate) * flow.throughput
  smaller * effectiveness(@layout, @area_m2 / resistance / smaller, smaller / larger)
}

// Returns the mean temperature of the surface that the crude touches, where new deposit forms.
pub fn Exchanger.wall_c(self, flow: Flow, mean_crude_c: F64, duty_w: F64) -> F64 {
  mean_crude_c + duty_w / @area_m2 / (@crude_film_w_m2k * flow.tube_factor)
}

// A hot wall lays deposit down, and fast flow holds it back, but only a cleaning removes it.
pub fn Exchanger.daily_growth(self, flow: Flow, wall_c: F64) -> F64 {
  scouring = @crude_speed_m_s.pow(0.8) * flow.tube_factor
  reaction =
    (-@fouling.activation_kj_mol / (gas_constant_kj_mol_k * (wall_c - absolute_zero_c))).exp()
  deposition = @fouling.deposition_m2k_w_day * reaction / scouring
  max(deposition - @fouling.suppression_m2k_w_day * scouring, 0.0)
}
