// A simple model of the tank, its plants and its probes. The controllers never see inside it.
import random
import ./measures {
  LevelMl, Minute, Ph, Pulse, Pump, Reading, TankProfile, WaterMl, fresh_water, tank_ml,
}

// An addition takes this long to reach the probes, and then blends in evenly until the mixing
// period is over.
const travel_minutes = 5

// The plants drink about 10 L a day. They take nutrients faster than water, so the EC sinks, and
// they push the pH up.
const drunk_ml_per_minute = 7
const nutrient_appetite = 1.5
const ph_rise_per_minute = 0.0002

// The most that a probe is off by, in steps.
const ec_noise = 8
const ph_noise = 2

type Liquid = dose(Pump) | water
type Addition { liquid: Liquid, ml: F64, age: Size = 0 }

pub type Tank {
  pub readonly profile: TankProfile,
  ec: F64,
  ph: F64,
  pub readonly level_ml: LevelMl = tank_ml,  // Doses are too small to change it.
  mixing: List<Addition> = [],
}

pub fn Tank.new(profile: TankProfile, start: Reading) -> Tank {
  Tank { profile, ec: F64(start.ec), ph: F64(start.ph) }
}

pub fn Tank.pour(edit self, pulse: Pulse) {
  @mixing.push(Addition { liquid: :dose(pulse.pump), ml: F64(pulse.ml) })
}

// Fills the tank with fresh water, and returns how much that took.
pub fn Tank.top_up(edit self) -> WaterMl {
  added = tank_ml - @level_ml
  @level_ml = tank_ml
  @mixing.push(Addition { liquid: :water, ml: F64(added) })
  added
}

// The tank has to be topped up at least every nine days, or it runs dry.
pub fn Tank.pass_minute(edit self) {
  require @level_ml > drunk_ml_per_minute

  for edit addition in @mixing { addition.age += 1 }
  for addition in @mixing.filter(addition => addition.age > travel_minutes) {
    @blend(addition.liquid, addition.ml / F64(@profile.mixing_minutes - travel_minutes))
  }

  @mixing.retain(addition => addition.age < @profile.mixing_minutes)

  @level_ml -= drunk_ml_per_minute
  @ec -= @ec * (nutrient_appetite - 1.0) * F64(drunk_ml_per_minute) / F64(@level_ml)
  @ph += ph_rise_per_minute
}

fn Tank.blend(edit self, liquid: Liquid, ml: F64) {
  share = ml / F64(@level_ml)
  match liquid {
    :dose(:nutrient) => @ec += share * F64(@profile.strength(:nutrient))
    :dose(:acid) => @ph -= share * F64(@profile.strength(:acid)) / 100.0
    :water => {
      @ec += share * (F64(fresh_water.ec) - @ec)
      @ph += share * (F64(fresh_water.ph) - @ph)
    }
  }
}

// Returns what the probes show, which stops at the ends of their ranges. The noise depends only on
// the minute, so two tanks differ only where their doses did.
pub fn Tank.sample(self, minute: Minute) -> Reading {
  var noise = random.stream(0, minute)
  ec = @ec + F64(noise.between(-ec_noise, ec_noise))
  ph = @ph * 100.0 + F64(noise.between(-ph_noise, ph_noise))
  Reading {
    ec: ec.round().to_int_clamped(0, 10_000),
    ph: Ph.units(ph.round().to_int_clamped(0, 1400)),
  }
}
