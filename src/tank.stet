// A simple model of the tank, its plants and its probes. The controllers only see its samples,
// and the new one its level and top-ups.
import random
import ./measures {
  LevelMl, Minute, Ph, Pulse, Pump, Reading, TankProfile, WaterMl, fresh_water, minutes_per_day,
}

// An addition takes this long to reach the probes, and then blends in evenly until the mixing
// period is over.
const travel_minutes = 5

// The plants take nutrients faster than water, so the EC sinks, and they push the pH up.
const nutrient_appetite = 1.5
const ph_rise_per_minute = 0.0002

// The most that a probe is off by, in steps.
const ec_noise = 8
const ph_noise = 2

type Liquid = dose(Pump) | water
type Addition { liquid: Liquid, ml: F64, age: Size = 0 }

pub type Tank {
  pub readonly profile: TankProfile,
  pub readonly level_ml: LevelMl,  // Doses are too small to change it.
  mixing: List<Addition> = [],

  // The blended water, which the plants drink and the probes read. A top-up raises the level at
  // once, but only joins this as it blends in.
  blended_ml: F64,
  ec: F64,
  ph: F64,
}

pub fn Tank.new(profile: TankProfile, start: Reading) -> Tank {
  level_ml = profile.full_ml()
  Tank { profile, level_ml, blended_ml: F64(level_ml), ec: F64(start.ec), ph: F64(start.ph) }
}

pub fn Tank.pour(edit self, pulse: Pulse) {
  @mixing.push(Addition { liquid: :dose(pulse.pump), ml: F64(pulse.ml) })
}

// Fills the tank with fresh water, and returns how much that took.
pub fn Tank.top_up(edit self) -> WaterMl {
  added = @profile.full_ml() - @level_ml
  @level_ml = @profile.full_ml()
  @mixing.push(Addition { liquid: :water, ml: F64(added) })
  added
}

// Returns what the plants drink in this minute. It's their total that's rounded down, so that each
// day adds up to just the daily amount.
fn drink_ml(profile: TankProfile, minute: Minute) -> Int {
  claim result == drunk_between(profile, minute, minute + 1)

  daily_ml = profile.daily_drink_ml()
  daily_ml * (minute + 1) / minutes_per_day - daily_ml * minute / minutes_per_day
}

pub spec fn drunk_between(profile: TankProfile, from: Int, to: Int) -> Int {
  daily_ml = profile.daily_drink.units * 10
  daily_ml * to / 1440 - daily_ml * from / 1440
}

pub proof fn drinks_at_most_half(profile: TankProfile, from: Int, to: Int) {
  require 0 <= from <= to <= from + 1440
  claim 0 <= drunk_between(profile, from, to) <= profile.litres * 500
}

pub spec fn Tank.missing_ml(self) -> Int { @profile.litres * 1000 - @level_ml }
pub spec fn Tank.is_half_full(self) -> Bool { @level_ml >= @profile.litres * 500 }

pub fn Tank.pass_minute(edit self, minute: Minute) {
  // **Never dry.** There's always more in the tank than the plants are about to drink.
  proved require @level_ml > drunk_between(@profile, minute, minute + 1)
  claim @level_ml == old @level_ml - drunk_between(@profile, minute, minute + 1)
  claim @profile == old @profile

  // Each step works on the water that the one before it left, so another order would change the
  // readings. The plants drink this minute's shares too, and its fresh water doesn't dilute their
  // rise in pH.
  @mix_additions()
  @drink(drink_ml(@profile, minute))
  @ph += ph_rise_per_minute
}

// Blends in this minute's share of each addition that has reached the probes.
fn Tank.mix_additions(edit self) {
  // An age counts the minute that's passing, so the last share is due at an age of the whole mixing
  // period. Dropping an addition before blending would lose that share.
  for edit addition in @mixing { addition.age += 1 }
  for addition in @mixing.filter(addition => addition.age > travel_minutes) {
    @blend(addition.liquid, addition.ml / F64(@profile.mixing_minutes - travel_minutes))
  }

  @mixing.retain(addition => addition.age < @profile.mixing_minutes)
}

fn Tank.blend(edit self, liquid: Liquid, ml: F64) {
  match liquid {
    :dose(:nutrient) => @ec += ml / @blended_ml * F64(@profile.strength(:nutrient))
    :dose(:acid) => @ph -= ml / @blended_ml * F64(@profile.strength(:acid)) / 100.0
    :water => {
      // Unlike a dose, water adds volume, so it's a share of the new total.
      @blended_ml += ml
      share = ml / @blended_ml
      @ec += share * (F64(fresh_water.ec) - @ec)
      @ph += share * (F64(fresh_water.ph) - @ph)
    }
  }
}

fn Tank.drink(edit self, ml: Int) {
  @level_ml -= ml
  @blended_ml -= F64(ml)

  // Drinking at the tank's own EC would leave the EC as it is. So only the nutrient that the plants
  // take beyond that weakens the water that's left.
  extra_appetite = nutrient_appetite - 1.0
  @ec -= @ec * extra_appetite * F64(ml) / @blended_ml
}

// Returns what the probes show, which stops at the ends of their ranges. The noise depends only on
// the minute, so two tanks differ only where their doses did.
pub fn Tank.sample(self, minute: Minute) -> Reading {
  var noise = random.stream(0, minute)
  ec = @ec + F64(noise.between(-ec_noise, ec_noise))
  ph = @ph * 100.0 + F64(noise.between(-ph_noise, ph_noise))
  Reading {
    ec: ec.round().to_int_clamped(0, 10_000),
    ph: Ph.units(ph.round().to_int_clamped(0, 1400)),
  }
}
