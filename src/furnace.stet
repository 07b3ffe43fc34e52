// The furnace makes up the heat that the train didn't recover. When it can't, throughput is cut.
import ./plant { Plant }
import ./train { Balance, Train, Unbalanced }

// A limited furnace is run to within this fraction of its capacity.
const closeness = 1e-7

// Halving alone would narrow the throughput to its last digit in about this many attempts.
const max_attempts = 1100
const max_secant_attempts = 12

pub data Operation { balance: Balance, furnace_w: F64 }

// Whether the train is balanced, and the furnace heats its crude the rest of the way within its
// capacity. No crude is turned away unless the furnace is full.
pub spec fn Operation.fits(self, plant: Plant, deposits: [F64], is_out: [Bool]) -> Bool {
  shortfall_c = max(plant.furnace.outlet_c - @balance.crude_out_c, 0.0)
  @balance.fits(plant, deposits, is_out)
    and @furnace_w == plant.crude.heat_rate * @balance.flow.throughput * shortfall_c
    and @furnace_w <= plant.furnace.capacity_mw * 1e6
    and if @balance.flow.throughput != 1.0 {
      @furnace_w >= plant.furnace.capacity_mw * 1e6 * (1.0 - 1e-7)
    }
}

fn operate_at(train: Train, deposits: [F64], is_out: [Bool], throughput: F64) -> Operation {
  balance = train.balance(deposits, is_out, throughput)
  shortfall_c = max(train.plant.furnace.outlet_c - balance.crude_out_c, 0.0)
  Operation { balance, furnace_w: train.plant.crude.heat_rate * throughput * shortfall_c }
}

// Runs the plant at full throughput if the furnace allows, and otherwise at the throughput that
// just fills the furnace. The hot streams are made from the crude, so they're cut along with it.
pub fn operate(train: Train, deposits: [F64], is_out: [Bool]) -> Operation {
  claim if succeeds { result.fits(train.plant, deposits, is_out) }

  capacity_w = train.plant.furnace.capacity_mw * 1e6
  full = operate_at(train, deposits, is_out, 1.0)
  if full.furnace_w <= capacity_w { return full }

  // The answer stays between `low` and `high`. Secant steps nearly always find it in a few
  // attempts, and halving takes over if they don't.
  target_w = capacity_w * (1.0 - closeness / 2.0)
  var low = 0.0, high = 1.0, previous = 1.0, previous_w = full.furnace_w
  var throughput = target_w / full.furnace_w
  for attempt in 0..max_attempts {
    cut = operate_at(train, deposits, is_out, throughput)
    if capacity_w * (1.0 - closeness) <= cut.furnace_w <= capacity_w { return cut }
    if cut.furnace_w < target_w { low = throughput } else { high = throughput }

    slope = (cut.furnace_w - previous_w) / (throughput - previous)
    secant = throughput + (target_w - cut.furnace_w) / slope
    (previous, previous_w) = (throughput, cut.furnace_w)
    trusts_secant = attempt < max_secant_attempts and low < secant < high
    throughput = if trusts_secant { secant } else { (low + high) / 2.0 }
  }

  fail Unbalanced {}
}
