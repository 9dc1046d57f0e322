// The command's defaults, for the tests of its parts.
import ./measures { TankProfile }

pub const usual_tank = TankProfile { mixing_minutes: 20 }
