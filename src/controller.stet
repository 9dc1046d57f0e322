// The new dosing decisions. They rest on the doses that the pumps really gave, and never on what
// this controller asked for, so it works the same way in the shadow and in charge.
import ./measures { Pulse, PulseMl, Pump, Reading }
import ./pumps { Pumps }
import ./unseen

// It decides in the same minutes as the old controller, so that their pulses can be compared.
const check_minutes = 5

// A shortfall of fewer steps than `margin` is left alone, since it may be noise.
data Tuning { margin: Int, max_pulse: PulseMl }

table tuning(pump: Pump) -> Tuning {
  :nutrient => Tuning { margin: 20, max_pulse: 30 }
  :acid     => Tuning { margin: 5, max_pulse: 15 }
}

// Returns how many steps this pump has to move one reading to reach the other. It's negative if
// that's the way that the pump can't move it.
fn steps_between(pump: Pump, from: Reading, to: Reading) -> Int {
  match pump {
    :nutrient => to.ec - from.ec
    :acid => from.ph.units - to.ph.units
  }
}

pub type Controller { target: Reading }

pub fn Controller.new(target: Reading) -> Controller { Controller { target } }

// Call this once a minute, with none for a stale reading.
pub fn Controller.decide(self, pumps: Pumps, reading: Reading?) -> Pulse? {
  claim if reading is none { result is none }
  claim if result is some(pulse) { pulse.ml <= pumps.allowance(pulse.pump) }

  fresh = try reading
  if pumps.now % check_minutes != 0 { return none }
  @pulse_for(:nutrient, pumps, fresh) else @pulse_for(:acid, pumps, fresh)
}

// Returns how many steps short of the target the reading will be once everything has mixed in.
fn Controller.shortfall(self, pump: Pump, pumps: Pumps, reading: Reading) -> Int {
  steps_between(pump, reading, @target) - unseen.dose_steps(pumps, pump)
}

fn Controller.pulse_for(self, pump: Pump, pumps: Pumps, reading: Reading) -> Pulse? {
  demand = @shortfall(pump, pumps, reading)
  most = min(tuning(pump).max_pulse, pumps.allowance(pump))
  if demand < tuning(pump).margin or most == 0 { return none }
  Pulse { pump, ml: min(demand / pump.steps_per_ml, most) }
}
