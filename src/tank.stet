// A simple model of the tank, its plants and its probes. The controllers never see inside it.
import random
import ./measures {
  LevelMl, Minute, Ph, Pulse, Pump, Reading, TankProfile, WaterMl, fresh_water, minutes_per_day,
}

// An addition takes this long to reach the probes, and then blends in evenly until the mixing
// period is over.
const travel_minutes = 5

// The plants take nutrients faster than water, so the EC sinks, and they push the pH up.
const nutrient_appetite = 1.5
const ph_rise_per_minute = 0.0002

// The most that a probe is off by, in steps.
const ec_noise = 8
const ph_noise = 2

type Liquid = dose(Pump) | water
type Addition { liquid: Liquid, ml: F64, age: Size = 0 }

pub type Tank {
  pub readonly profile: TankProfile,
  ec: F64,
  ph: F64,
  pub readonly level_ml: LevelMl,  // Doses are too small to change it.
  mixing: List<Addition> = [],
}

pub fn Tank.new(profile: TankProfile, start: Reading) -> Tank {
  Tank { profile, ec: F64(start.ec), ph: F64(start.ph), level_ml: profile.full_ml() }
}

pub fn Tank.pour(edit self, pulse: Pulse) {
  @mixing.push(Addition { liquid: :dose(pulse.pump), ml: F64(pulse.ml) })
}

// Fills the tank with fresh water, and returns how much that took.
pub fn Tank.top_up(edit self) -> WaterMl {
  added = @profile.full_ml() - @level_ml
  @level_ml = @profile.full_ml()
  @mixing.push(Addition { liquid: :water, ml: F64(added) })
  added
}

// Returns what the plants drink in this minute. It's their total that's rounded down, so that each
// day adds up to just the daily amount.
fn drink_ml(profile: TankProfile, minute: Minute) -> Int {
  daily_ml = profile.daily_drink_ml()
  of_day = minute % minutes_per_day
  daily_ml * (of_day + 1) / minutes_per_day - daily_ml * of_day / minutes_per_day
}

// The tank has to be topped up every day, or it may run dry.
pub fn Tank.pass_minute(edit self, minute: Minute) {
  require @level_ml > drink_ml(@profile, minute)

  for edit addition in @mixing { addition.age += 1 }
  for addition in @mixing.filter(addition => addition.age > travel_minutes) {
    @blend(addition.liquid, addition.ml / F64(@profile.mixing_minutes - travel_minutes))
  }

  @mixing.retain(addition => addition.age < @profile.mixing_minutes)

  drunk_ml = drink_ml(@profile, minute)
  @level_ml -= drunk_ml
  @ec -= @ec * (nutrient_appetite - 1.0) * F64(drunk_ml) / F64(@level_ml)
  @ph += ph_rise_per_minute
}

fn Tank.blend(edit self, liquid: Liquid, ml: F64) {
  share = ml / F64(@level_ml)
  match liquid {
    :dose(:nutrient) => @ec += share * F64(@profile.strength(:nutrient))
    :dose(:acid) => @ph -= share * F64(@profile.strength(:acid)) / 100.0
    :water => {
      @ec += share * (F64(fresh_water.ec) - @ec)
      @ph += share * (F64(fresh_water.ph) - @ph)
    }
  }
}

// Returns what the probes show, which stops at the ends of their ranges. The noise depends only on
// the minute, so two tanks differ only where their doses did.
pub fn Tank.sample(self, minute: Minute) -> Reading {
  var noise = random.stream(0, minute)
  ec = @ec + F64(noise.between(-ec_noise, ec_noise))
  ph = @ph * 100.0 + F64(noise.between(-ph_noise, ph_noise))
  Reading {
    ec: ec.round().to_int_clamped(0, 10_000),
    ph: Ph.units(ph.round().to_int_clamped(0, 1400)),
  }
}
