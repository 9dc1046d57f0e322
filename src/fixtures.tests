// The command's defaults, for the tests of its parts.
import ./measures { FixedPulses, Reading, TankProfile }

pub const usual_target = Reading { ec: 1400, ph: 5.90 }
pub const usual_pulses = FixedPulses { nutrient: 10, acid: 5 }

pub const usual_tank = TankProfile {
  litres: 100,
  daily_drink: 10.08,
  mixing_minutes: 20,
  nutrient_strength: 400,
  acid_strength: 1.00,
}
