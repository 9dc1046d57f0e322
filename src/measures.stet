// The quantities that the tank, the pumps and both controllers share.

// Minutes since the run began, which was at midnight.
pub type Minute = Size

pub const minutes_per_day = 1440

// How long it takes for anything that's poured in to mix through the tank.
pub type MixingMinutes = Int where 10 <= it <= 60

// Conductivity in µS/cm, which stands for the strength of the nutrients. The ranges are the
// probes'.
pub type Ec = Int where 0 <= it <= 10_000
pub type Hundredths = Decimal(2)
pub type Ph = Hundredths where 0 <= it <= 14

pub data Reading { ec: Ec, ph: Ph }

const ml_per_litre = 1000
const max_litres = 2000

pub type Litres = Int where 10 <= it <= max_litres
pub type DrinkLitres = Hundredths where 0 <= it <= 1000
pub type WaterMl = Int where 0 <= it <= max_litres * ml_per_litre

// The water in the tank, which is never dry.
pub type LevelMl = WaterMl where it > 0

pub const fresh_water = Reading { ec: 200, ph: 7.40 }

pub type Pump = nutrient | acid

// What 1 mL adds to the EC of 1 L, or takes off its pH.
pub type NutrientStrength = Int where 50 <= it <= 5000
pub type AcidStrength = Hundredths where 0.10 <= it <= 20

// What the grower says about their tank.
pub data TankProfile {
  litres: Litres,
  daily_drink: DrinkLitres,
  mixing_minutes: MixingMinutes,
  nutrient_strength: NutrientStrength,
  acid_strength: AcidStrength,
} where lasts_between_top_ups(litres, daily_drink)

// The plants may drink up to half the tank in a day.
pub fn lasts_between_top_ups(litres: Litres, daily_drink: DrinkLitres) -> Bool {
  2 * daily_drink.units <= 100 * litres
}

pub fn TankProfile.full_ml(self) -> LevelMl { @litres * ml_per_litre }
pub fn TankProfile.daily_drink_ml(self) -> WaterMl { @daily_drink.units * ml_per_litre / 100 }

// A step is the least that a probe can show, which is 1 µS/cm or 0.01 pH. Divide this by the mL in
// the tank for the steps that 1 mL from this pump moves its reading.
pub fn TankProfile.strength(self, pump: Pump) -> Int {
  match pump {
    :nutrient => @nutrient_strength * ml_per_litre
    :acid => @acid_strength.units * ml_per_litre
  }
}

// A pump moves 1 mL a second, and a pulse has to fit in its minute.
pub type PulseMl = Int where 1 <= it <= 60

pub data Pulse { pump: Pump, ml: PulseMl }

// The old controller's pulses. The new one's can be three times as large.
pub type FixedMl = Int where 1 <= it <= 20
pub data FixedPulses { nutrient: FixedMl, acid: FixedMl }

// An amount in mL for each pump.
pub data Amounts { nutrient: Size = 0, acid: Size = 0 }

pub fn Amounts.of_pump(self, pump: Pump) -> Size {
  match pump {
    :nutrient => @nutrient
    :acid => @acid
  }
}

// The first day is day 0.
pub fn day_of(minute: Minute) -> Size {
  claim result * 1440 <= minute < (result + 1) * 1440

  minute / minutes_per_day
}
