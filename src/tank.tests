import ./fixtures { usual_tank }

fn full_tank(profile: TankProfile = usual_tank) -> Tank {
  Tank.new(profile, Reading { ec: 1400, ph: 5.90 })
}

fn after(take tank: Tank, minutes: Int) -> Tank {
  for minute in 0..minutes { tank.pass_minute(minute) }
  tank
}

// Returns how far a pulse has moved the EC and the pH, in steps, beside a tank that had none.
fn effect(pulse: Pulse, minutes: Int, profile: TankProfile = usual_tank) -> (F64, F64) {
  var tank = full_tank(profile)
  tank.pour(pulse)
  dosed = after(tank, minutes)
  plain = after(full_tank(profile), minutes)
  ((dosed.ec - plain.ec).round(), ((dosed.ph - plain.ph) * 100.0).round())
}

test "a dose is unseen for 5 minutes, and has all mixed in after 20" {
  nutrient = Pulse { pump: :nutrient, ml: 15 }
  expect effect(nutrient, 5) == (0.0, 0.0)
  expect effect(nutrient, 10) == (20.0, 0.0)
  expect effect(nutrient, each(20, 40)) == (60.0, 0.0)
  expect effect(Pulse { pump: :acid, ml: 15 }, 20) == (0.0, -15.0)
}

test "a dose blends in evenly over the rest of any mixing period" {
  nutrient = Pulse { pump: :nutrient, ml: 15 }
  (mixing_minutes, one_fifth) = each((10, 6), (60, 16))
  profile = TankProfile { ..usual_tank, mixing_minutes }
  expect effect(nutrient, 5, profile) == (0.0, 0.0)
  expect effect(nutrient, one_fifth, profile) == (12.0, 0.0)
  expect effect(nutrient, mixing_minutes + each(0, 10), profile) == (60.0, 0.0)
}

test "in a day the plants drink 10 L, lower the EC and raise the pH" {
  tank = after(full_tank(), 1440)
  expect tank.level_ml == 89_920 and tank.ec.round() == 1328.0
  expect tank.ph.to_fixed(2) == "6.19"
}

test "in m minutes the plants drink m/1440 of the daily amount, and a top-up puts it back" (
  profile: TankProfile,
) {
  var tank = full_tank(profile)
  full_ml = profile.litres * 1000
  for minute in 0..2160 {
    expect full_ml - tank.level_ml == profile.daily_drink.units * 10 * minute / 1440
    tank.pass_minute(minute)
  }

  expect tank.top_up() == profile.daily_drink.units * 15 and tank.level_ml == full_ml
}

test "a top-up fills the tank, and moves it toward fresh water as it mixes" {
  var tank = after(full_tank(), 1440)
  expect tank.top_up() == 10_080
  expect tank.top_up() == 0
  expect after(tank, 5).ec.round() == 1327.0
  mixed = after(tank, 20)
  expect mixed.ec.round() == 1218.0 and mixed.ph.to_fixed(2) == "6.31"
}

test "a top-up doesn't wash out a dose that's still mixing" {
  var plain = after(full_tank(), 1440), dosed = after(full_tank(), 1440)
  dosed.pour(Pulse { pump: :nutrient, ml: 15 })
  _ = plain.top_up()
  _ = dosed.top_up()

  // That's the 60 that it adds to a full tank, less what the water dilutes as they mix together.
  expect (after(dosed, 20).ec - after(plain, 20).ec).round() == 57.0
}

const thirsty_tank = TankProfile { ..usual_tank, daily_drink: 50 }

test "half a tank of fresh water takes the levels halfway to its own" {
  var tank = after(full_tank(thirsty_tank), 1440)
  tank.ec = 1660.0
  tank.ph = 6.0
  expect tank.top_up() == 50_000

  // They mix to 930, and the plants take 7 meanwhile.
  mixed = after(tank, 20)
  expect mixed.ec.round() == 923.0 and mixed.ph.to_fixed(2) == "6.71"
}

test "a dose adds as much before a top-up as with it, or after it" {
  // 30 mL adds 120 to 100 L. The plants drink some of an early one, and lower the level afterward.
  (minute, rise) = each((1410, 116.0), (1430, 119.0), (1440, 120.0), (1450, 120.0), (1470, 122.0))
  var plain = full_tank(thirsty_tank), dosed = full_tank(thirsty_tank)
  for now in 0..1490 {
    if now == minute { dosed.pour(Pulse { pump: :nutrient, ml: 30 }) }
    if now == 1440 { expect plain.top_up() == dosed.top_up() }
    plain.pass_minute(now)
    dosed.pass_minute(now)
  }

  expect (dosed.ec - plain.ec).round() == rise
}

test "a sample is close to the truth, even at the ends of the probes' ranges" (
  start: Reading,
  minute: Minute,
) {
  sample = Tank.new(usual_tank, start).sample(minute)
  expect (sample.ec - start.ec).abs() <= 8 and (sample.ph.units - start.ph.units).abs() <= 2
}
