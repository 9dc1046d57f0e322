// Estimates how much of what was poured in hasn't shown in the smoothed reading yet.
import ./measures { Minute, Pump, WaterMl }
import ./pumps { Dose, Pumps }

// Nothing shows for 8 minutes, and then it shows evenly over 16. That's a little later than it
// mixes, because the smoothing trails the tank.
const hidden_minutes = 8
const fade_minutes = 16
const unseen_minutes = hidden_minutes + fade_minutes

// Returns how much of an addition is still unseen at this age, in sixteenths.
fn unseen_share(age: Int) -> Int {
  if age >= unseen_minutes { 0 } else { min(unseen_minutes - age, fade_minutes) }
}

// Returns how many more steps this pump's doses will move the reading, rounded up.
pub fn dose_steps(pumps: Pumps, pump: Pump) -> Int {
  // **Nothing forgotten.** Each of the pump's doses in the whole log counts once, by its age.
  claim result == (sixteenths(pumps.doses, pump, pumps.now) * pump.steps_per_ml + 15) / 16
  claim result >= 0

  var total = 0
  for at, dose in reverse pumps.doses {
    invariant total == sixteenths(pumps.doses[at..], pump, pumps.now) and total >= 0

    age = pumps.now - dose.minute
    if age >= unseen_minutes { break }
    if dose.pulse.pump == pump { total += dose.pulse.ml * unseen_share(age) }
  }

  (total * pump.steps_per_ml).ceil_div(fade_minutes)
}

pub spec fn sixteenths(doses: [Dose], pump: Pump, now: Int) -> Int {
  doses.sum(dose => {
    share = max(0, min(16, dose.minute + 24 - now))
    if dose.pulse.pump == pump { dose.pulse.ml * share } else { 0 }
  })
}

pub data TopUp { minute: Minute, ml: WaterMl }

pub fn TopUp.is_seen(self, now: Minute) -> Bool { now - @minute >= unseen_minutes }

// The smoothing starts again after a stale minute, and no longer trails the tank. So water from
// before it shows this much sooner, and would otherwise be made up for twice.
const restart_minutes = 4

// Returns how many mL of these top-ups haven't shown yet.
pub fn water_ml(top_ups: [TopUp], last_stale: Minute?, now: Minute) -> Int {
  // Each top-up counts once, by its age.
  claim result == water_sixteenths(top_ups, last_stale, now) / 16

  top_ups.sum(top_up => {
    has_restarted = last_stale is some(stale) and stale > top_up.minute
    head_start = if has_restarted { restart_minutes } else { 0 }
    top_up.ml * unseen_share(now - top_up.minute + head_start)
  }) / fade_minutes
}

pub spec fn water_sixteenths(top_ups: [TopUp], last_stale: Minute?, now: Int) -> Int {
  top_ups.sum(top_up => {
    lasts = if last_stale is some(stale) and stale > top_up.minute { 20 } else { 24 }
    top_up.ml * max(0, min(16, top_up.minute + lasts - now))
  })
}
