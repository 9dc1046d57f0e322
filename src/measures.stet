// The quantities that the tank, the pumps and both controllers share.

// Minutes since the run began, which was at midnight.
pub type Minute = Size

pub const minutes_per_day = 1440

// How long it takes for anything that's poured in to mix through the tank.
pub const mixing_minutes = 20

pub type Pump = nutrient | acid

// A pump moves 1 mL a second, and a pulse has to fit in its minute.
pub type PulseMl = Int where 1 <= it <= 60

pub data Pulse { pump: Pump, ml: PulseMl }

// An amount in mL for each pump.
pub data Amounts { nutrient: Size = 0, acid: Size = 0 }

pub fn Amounts.of_pump(self, pump: Pump) -> Size {
  match pump {
    :nutrient => @nutrient
    :acid => @acid
  }
}

// The first day is day 0.
pub fn day_of(minute: Minute) -> Size {
  claim result * 1440 <= minute < (result + 1) * 1440

  minute / minutes_per_day
}
