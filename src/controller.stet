// The new dosing decisions. They rest on the doses that the pumps really gave, and never on what
// this controller asked for, so it works the same way in the shadow and in charge.
import ./measures { Pulse, PulseMl, Pump, Reading, WaterMl, fresh_water, tank_ml }
import ./pumps { Pumps }
import ./unseen { TopUp }

// It decides in the same minutes as the old controller, so that their pulses can be compared.
const check_minutes = 5

// A shortfall of fewer steps than `margin` is left alone, since it may be noise.
data Tuning { margin: Int, max_pulse: PulseMl }

table tuning(pump: Pump) -> Tuning {
  :nutrient => Tuning { margin: 20, max_pulse: 30 }
  :acid     => Tuning { margin: 5, max_pulse: 15 }
}

// Returns how many steps this pump has to move one reading to reach the other. It's negative if
// that's the way that the pump can't move it.
fn steps_between(pump: Pump, from: Reading, to: Reading) -> Int {
  match pump {
    :nutrient => to.ec - from.ec
    :acid => from.ph.units - to.ph.units
  }
}

pub type Controller { target: Reading, top_ups: List<TopUp> = [] }

pub fn Controller.new(target: Reading) -> Controller { Controller { target } }

// Call this once a minute, with none for a stale reading, and the water added in that minute.
pub fn Controller.decide(edit self, pumps: Pumps, reading: Reading?, water_ml: WaterMl) -> Pulse? {
  // **No catch-up.** A stale minute gives no pulse, and leaves none owed for later.
  claim if reading is none { result is none and @top_ups.is_empty() }
  claim if result is some(pulse) { pulse.ml <= pumps.allowance(pulse.pump) }

  fresh = reading else {
    // The smoothing starts again after a gap, and shows the water sooner than it's expected. So
    // dosing ahead for a top-up would make up for some of it twice.
    @top_ups.clear()
    return none
  }

  @top_ups.retain(top_up => not top_up.is_seen(pumps.now))
  if water_ml > 0 { @top_ups.push(TopUp { minute: pumps.now, ml: water_ml }) }

  if pumps.now % check_minutes != 0 { return none }
  @pulse_for(:nutrient, pumps, fresh) else @pulse_for(:acid, pumps, fresh)
}

// Returns how many steps short of the target the reading will be once everything has mixed in.
fn Controller.shortfall(self, pump: Pump, pumps: Pumps, reading: Reading) -> Int {
  water_ml = unseen.water_ml(@top_ups, pumps.now)
  dilution = steps_between(pump, fresh_water, reading) * water_ml / tank_ml
  steps_between(pump, reading, @target) + dilution - unseen.dose_steps(pumps, pump)
}

fn Controller.pulse_for(self, pump: Pump, pumps: Pumps, reading: Reading) -> Pulse? {
  demand = @shortfall(pump, pumps, reading)
  most = min(tuning(pump).max_pulse, pumps.allowance(pump))
  if demand < tuning(pump).margin or most == 0 { return none }
  Pulse { pump, ml: min(demand / pump.steps_per_ml, most) }
}
