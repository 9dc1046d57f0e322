// The new dosing decisions. They rest on the doses that the pumps really gave, and never on what
// this controller asked for, so it works the same way in the shadow and in charge.
import ./measures {
  FixedPulses, LevelMl, Minute, Pulse, PulseMl, Pump, Reading, TankProfile, WaterMl, fresh_water,
}
import ./pumps { Pumps }
import ./turns { Turns }
import ./unseen { TopUp }

// It decides in the same minutes as the old controller, so that their pulses can be compared.
const check_minutes = 5

// A shortfall that lasts this long adds as much again to the demand.
const trim_minutes = 240

data Tuning {
  margin: Int,    // A demand for fewer steps is left alone, since it may be noise.
  max_trim: Int,  // The most steps that accumulated error can add to a demand.
}

table tuning(pump: Pump) -> Tuning {
  :nutrient => Tuning { margin: 20, max_trim: 12 }
  :acid     => Tuning { margin: 5, max_trim: 3 }
}

fn largest_pulse(pump: Pump, fixed: FixedPulses) -> PulseMl {
  match pump {
    :nutrient => 3 * fixed.nutrient
    :acid => 3 * fixed.acid
  }
}

// Returns how many steps this pump has to move one reading to reach the other. It's negative if
// that's the way that the pump can't move it.
fn steps_between(pump: Pump, from: Reading, to: Reading) -> Int {
  match pump {
    :nutrient => to.ec - from.ec
    :acid => from.ph.units - to.ph.units
  }
}

// Returns the accumulated error, in step-minutes, after one more minute of this shortfall.
fn accumulate(pump: Pump, error: Int, shortfall: Int) -> Int {
  // A large shortfall is already being dosed for, or can't be. Adding it up would only overshoot.
  if shortfall.abs() > 2 * tuning(pump).margin { return error }

  // It stops at 0, or the old controller's overshoots would hold doses back after the takeover.
  (error + shortfall).clamp(0, tuning(pump).max_trim * trim_minutes)
}

pub type Controller {
  profile: TankProfile,
  fixed_pulses: FixedPulses,
  target: Reading,
  top_ups: List<TopUp> = [],
  last_stale: Minute? = none,
  ec_error: Int = 0,
  ph_error: Int = 0,
  pub readonly turns: Turns = Turns.new(),
}
  claim 0 <= @ec_error <= 12 * trim_minutes and 0 <= @ph_error <= 3 * trim_minutes

pub fn Controller.new(
  profile: TankProfile,
  fixed_pulses: FixedPulses,
  target: Reading,
) -> Controller {
  claim result.profile == profile and result.fixed_pulses == fixed_pulses
  claim result.target == target and result.top_ups.is_empty() and result.last_stale is none
  claim result.ec_error == 0 and result.ph_error == 0 and result.turns.acid_due_since is none

  Controller { profile, fixed_pulses, target }
}

// Call this once a minute, with none for a stale reading, the water added in that minute, and the
// tank's level with that water in it.
//
// The claims before "No neglect" each rule out a harm. The rest say exactly what it gives and
// remembers. Where the two kinds overlap, the first is there to catch a mistake in the second.
pub fn Controller.decide(
  edit self,
  pumps: Pumps,
  reading: Reading?,
  water_ml: WaterMl,
  level_ml: LevelMl,
) -> Pulse? {
  // **No catch-up.** A stale minute gives no pulse, and leaves none owed for later.
  claim if reading is none {
    result is none
      and identical(self, Controller { ..old self, top_ups: @top_ups, last_stale: pumps.now })
  } else {
    @last_stale == old @last_stale
  }

  // Nor does the first fresh minute stand in for the stale ones.
  claim (@ec_error - old @ec_error).abs() <= 40 and (@ph_error - old @ph_error).abs() <= 10

  // **No overdose.** Whatever has accumulated, a pulse goes at most 12 µS/cm or 0.03 pH past the
  // target, once the doses and the fresh water have mixed in. Both sides are multiplied by the
  // level, so that nothing is rounded.
  claim if result is some(pulse) and reading is some(seen) {
    short = @steps_short(pulse.pump, pumps, seen, level_ml)
    match pulse.pump {
      :nutrient => pulse.ml * @profile.nutrient_strength * 1000 <= (short + 12) * level_ml
      :acid => pulse.ml * @profile.acid_strength.units * 1000 <= (short + 3) * level_ml
    }
  }

  // **No needless dose.** A tank that has enough gets nothing, unless fresh water is on its way.
  claim if result is some(pulse) and reading is some(seen) {
    lasts = @profile.mixing_minutes + 4
    @top_ups.any(top_up => pumps.now - top_up.minute < lasts) or match pulse.pump {
      :nutrient => seen.ec < @target.ec
      :acid => seen.ph > @target.ph
    }
  }

  // **No unsafe pulse.** Each fits the day's limit, and waits for the other pump's dose to mix.
  claim if result is some(pulse) { pulse.ml <= pumps.allowance(pulse.pump) }

  // **No neglect.** A pump that's due gives all that's due, unless the other's dose is still
  // mixing. If both are due, only the one whose turn it is gives anything. Nothing runs except at
  // a fresh check.
  claim if reading is some(seen) and pumps.now % 5 == 0 {
    nutrient_ml = @due_ml(:nutrient, pumps, seen, level_ml)
    acid_ml = @due_ml(:acid, pumps, seen, level_ml)
    is_acid_turn =
      @turns.acid_due_since is some(since) and (pumps.now - since).floor_mod(240) >= 120
    pump: Pump = if nutrient_ml > 0 and not is_acid_turn { :nutrient } else { :acid }
    ml = if pump == :nutrient { nutrient_ml } else { acid_ml }
    if ml > 0 and not pumps.is_waiting(pump) {
      result is some(pulse) and pulse.pump == pump and pulse.ml == ml
    } else {
      result is none
    }
  } else {
    result is none
  }

  // **The count of turns** starts when the acid becomes due, and only ends at a fresh check at
  // which it isn't.
  claim if reading is some(seen) and pumps.now % 5 == 0 {
    if @due_ml(:acid, pumps, seen, level_ml) > 0 {
      @turns.acid_due_since == ((old @turns.acid_due_since) else pumps.now)
    } else {
      @turns.acid_due_since is none
    }
  } else {
    @turns == old @turns
  }

  // **Accumulated error.** A small shortfall adds to it, and a small surplus pays it off.
  claim if reading is some(seen) {
    short = @steps_short(:nutrient, pumps, seen, level_ml)
    added = if -40 <= short <= 40 { short } else { 0 }
    @ec_error == max(0, min(old @ec_error + added, 12 * 240))
  }

  claim if reading is some(seen) {
    short = @steps_short(:acid, pumps, seen, level_ml)
    added = if -10 <= short <= 10 { short } else { 0 }
    @ph_error == max(0, min(old @ph_error + added, 3 * 240))
  }

  // **No top-up forgotten.** Each is kept until 4 minutes after its mixing period, whatever the
  // sensors do meanwhile. Water that's added in a stale minute isn't taken on, since a dose would
  // then build up for it.
  claim {
    lasts = @profile.mixing_minutes + 4
    kept = (old @top_ups).filter(top_up => pumps.now - top_up.minute < lasts)
    @top_ups
      == if water_ml > 0 and reading is not none {
        kept + [TopUp { minute: pumps.now, ml: water_ml }]
      } else {
        kept
      }
  }

  // **The grower's settings** never change.
  claim @target == old @target and @profile == old @profile and @fixed_pulses == old @fixed_pulses

  @top_ups.retain(top_up => not top_up.is_seen(@profile, pumps.now))
  fresh = reading else {
    @last_stale = pumps.now
    return none
  }

  if water_ml > 0 { @top_ups.push(TopUp { minute: pumps.now, ml: water_ml }) }

  ec_shortfall = @shortfall(:nutrient, pumps, fresh, level_ml)
  ph_shortfall = @shortfall(:acid, pumps, fresh, level_ml)
  @ec_error = accumulate(:nutrient, @ec_error, ec_shortfall)
  @ph_error = accumulate(:acid, @ph_error, ph_shortfall)

  if pumps.now % check_minutes != 0 { return none }

  ec_demand = ec_shortfall + @ec_error / trim_minutes
  ph_demand = ph_shortfall + @ph_error / trim_minutes

  // Accumulated error adds at most 12 or 3 steps to a shortfall. "No overdose" needs those bounds
  // multiplied by the level.
  proof mul_monotonic(ec_demand, ec_shortfall + 12, level_ml)
  proof mul_monotonic(ph_demand, ph_shortfall + 3, level_ml)

  nutrient = @due_pulse(:nutrient, ec_demand, pumps, level_ml)
  acid = @due_pulse(:acid, ph_demand, pumps, level_ml)
  pump = try @turns.choose(pumps.now, nutrient is not none, acid is not none)
  if pumps.is_waiting(pump) { return none }

  match pump {
    :nutrient => nutrient
    :acid => acid
  }
}

// What a pump would give at a check, were the other's doses all mixed. It's due if that's at least
// 1 mL. A clear shortfall, counting accumulated error, is made up as far as whole mL, one pulse and
// the day's limit can.
pub spec fn Controller.due_ml(
  self,
  pump: Pump,
  pumps: Pumps,
  seen: Reading,
  level_ml: LevelMl,
) -> Int {
  short = @steps_short(pump, pumps, seen, level_ml)
  match pump {
    :nutrient => {
      demand = short + @ec_error / 240
      most = min(3 * @fixed_pulses.nutrient, pumps.limits.nutrient - pumps.used_today.nutrient)
      missing_ml = demand * level_ml / (@profile.nutrient_strength * 1000)
      if demand >= 20 { min(missing_ml, most) } else { 0 }
    }
    :acid => {
      demand = short + @ph_error / 240
      most = min(3 * @fixed_pulses.acid, pumps.limits.acid - pumps.used_today.acid)
      missing_ml = demand * level_ml / (@profile.acid_strength.units * 1000)
      if demand >= 5 { min(missing_ml, most) } else { 0 }
    }
  }
}

// The estimate that the claims judge a pulse by. It has its own numbers and shares no code with
// `shortfall`, so that one slip can't change both.
spec fn Controller.steps_short(
  self,
  pump: Pump,
  pumps: Pumps,
  seen: Reading,
  level_ml: LevelMl,
) -> Int {
  mixing = @profile.mixing_minutes
  full_ml = @profile.litres * 1000
  water_ml = unseen.water_parts(@top_ups, @last_stale, mixing, pumps.now) / (mixing - 4)
  dosed = unseen.dose_parts(pumps.doses, pump, mixing, pumps.now)
  match pump {
    :nutrient => {
      rise = (dosed * @profile.nutrient_strength * 1000).ceil_div((mixing - 4) * level_ml)
      expected = seen.ec - (seen.ec - 200) * water_ml / full_ml + rise
      @target.ec - expected
    }
    :acid => {
      fall = (dosed * @profile.acid_strength.units * 1000).ceil_div((mixing - 4) * level_ml)
      expected = seen.ph.units + (740 - seen.ph.units) * water_ml / full_ml - fall
      expected - @target.ph.units
    }
  }
}

// Returns how many steps short of the target the reading will be once everything has mixed in.
fn Controller.shortfall(
  self,
  pump: Pump,
  pumps: Pumps,
  reading: Reading,
  level_ml: LevelMl,
) -> Int {
  claim result == @steps_short(pump, pumps, reading, level_ml)

  water_ml = unseen.water_ml(@profile, @top_ups, @last_stale, pumps.now)
  dilution = steps_between(pump, fresh_water, reading) * water_ml / @profile.full_ml()
  steps_between(pump, reading, @target)
    + dilution
    - unseen.dose_steps(@profile, level_ml, pumps, pump)
}

// Returns a pulse that moves the reading by up to `demand` steps, if one is needed and the day's
// limit allows it. There's none if even 1 mL would move it further.
fn Controller.due_pulse(self, pump: Pump, demand: Int, pumps: Pumps, level_ml: LevelMl) -> Pulse? {
  claim if result is some(pulse) { pulse.ml * @profile.strength(pump) <= demand * level_ml }

  if demand < tuning(pump).margin { return none }

  most = min(largest_pulse(pump, @fixed_pulses), pumps.left_today(pump))
  ml = min(demand * level_ml / @profile.strength(pump), most)
  if ml == 0 { none } else { Pulse { pump, ml } }
}
