// Estimates how much of what was poured in hasn't shown in the smoothed reading yet.
import ./measures { LevelMl, Minute, Pump, TankProfile, WaterMl }
import ./pumps { Dose, Pumps }

// Nothing shows for 8 minutes, and then it shows evenly until 4 minutes after the mixing period.
// That's a little later than it mixes, because the smoothing trails the tank.
const hidden_minutes = 8
const trailing_minutes = 4

fn unseen_minutes(profile: TankProfile) -> Int { profile.mixing_minutes + trailing_minutes }
fn fade_minutes(profile: TankProfile) -> Int { unseen_minutes(profile) - hidden_minutes }

// Returns how many parts of an addition are still unseen at this age. It has one part for each
// minute of the fade.
fn unseen_share(profile: TankProfile, age: Int) -> Int {
  (unseen_minutes(profile) - age).clamp(0, fade_minutes(profile))
}

// Returns how many more steps this pump's doses will move the reading at this level, rounded up.
pub fn dose_steps(profile: TankProfile, level_ml: LevelMl, pumps: Pumps, pump: Pump) -> Int {
  // **Nothing forgotten.** Each of the pump's doses in the whole log counts once, by its age.
  claim {
    parts = dose_parts(pumps.doses, pump, profile.mixing_minutes, pumps.now)
    result == (parts * profile.strength(pump)).ceil_div((profile.mixing_minutes - 4) * level_ml)
  }

  claim result >= 0

  var total = 0
  for at, dose in reverse pumps.doses {
    invariant total == dose_parts(pumps.doses[at..], pump, profile.mixing_minutes, pumps.now)
    invariant total >= 0

    age = pumps.now - dose.minute
    if age >= unseen_minutes(profile) { break }
    if dose.pulse.pump == pump { total += dose.pulse.ml * unseen_share(profile, age) }
  }

  (total * profile.strength(pump)).ceil_div(fade_minutes(profile) * level_ml)
}

// What's unseen of a pump's doses, where 1 mL is `mixing - 4` parts.
pub spec fn dose_parts(doses: [Dose], pump: Pump, mixing: Int, now: Int) -> Int {
  doses.sum(dose => {
    share = max(0, min(mixing - 4, dose.minute + mixing + 4 - now))
    if dose.pulse.pump == pump { dose.pulse.ml * share } else { 0 }
  })
}

pub data TopUp { minute: Minute, ml: WaterMl }

pub fn TopUp.is_seen(self, profile: TankProfile, now: Minute) -> Bool {
  now - @minute >= unseen_minutes(profile)
}

// The smoothing starts again after a stale minute, and no longer trails the tank. So water from
// before it shows this much sooner, and would otherwise be made up for twice.
const restart_minutes = 4

// Returns how many mL of these top-ups haven't shown yet.
pub fn water_ml(profile: TankProfile, top_ups: [TopUp], last_stale: Minute?, now: Minute) -> Int {
  // Each top-up counts once, by its age.
  claim result
    == water_parts(top_ups, last_stale, profile.mixing_minutes, now) / (profile.mixing_minutes - 4)

  top_ups.sum(top_up => {
    has_restarted = last_stale is some(stale) and stale > top_up.minute
    head_start = if has_restarted { restart_minutes } else { 0 }
    top_up.ml * unseen_share(profile, now - top_up.minute + head_start)
  }) / fade_minutes(profile)
}

pub spec fn water_parts(top_ups: [TopUp], last_stale: Minute?, mixing: Int, now: Int) -> Int {
  top_ups.sum(top_up => {
    lasts = if last_stale is some(stale) and stale > top_up.minute { mixing } else { mixing + 4 }
    top_up.ml * max(0, min(mixing - 4, top_up.minute + lasts - now))
  })
}
