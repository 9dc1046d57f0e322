import ./fixtures { usual_tank }
import ./measures { DrinkLitres }

fn full_tank(profile: TankProfile = usual_tank) -> Tank {
  Tank.new(profile, Reading { ec: 1400, ph: 5.90 })
}

fn after(take tank: Tank, minutes: Int) -> Tank {
  for minute in 0..minutes { tank.pass_minute(minute) }
  tank
}

// Returns how far a pulse has moved the EC and the pH, in steps, beside a tank that had none.
fn effect(pulse: Pulse, minutes: Int, profile: TankProfile = usual_tank) -> (F64, F64) {
  var tank = full_tank(profile)
  tank.pour(pulse)
  dosed = after(tank, minutes)
  plain = after(full_tank(profile), minutes)
  ((dosed.ec - plain.ec).round(), ((dosed.ph - plain.ph) * 100.0).round())
}

test "a dose is unseen for 5 minutes, and has all mixed in after 20" {
  nutrient = Pulse { pump: :nutrient, ml: 15 }
  expect effect(nutrient, 5) == (0.0, 0.0)
  expect effect(nutrient, 10) == (20.0, 0.0)
  expect effect(nutrient, each(20, 40)) == (60.0, 0.0)
  expect effect(Pulse { pump: :acid, ml: 15 }, 20) == (0.0, -15.0)
}

test "a dose blends in evenly over the rest of any mixing period" {
  nutrient = Pulse { pump: :nutrient, ml: 15 }
  (mixing_minutes, one_fifth) = each((10, 6), (60, 16))
  profile = TankProfile { ..usual_tank, mixing_minutes }
  expect effect(nutrient, 5, profile) == (0.0, 0.0)
  expect effect(nutrient, one_fifth, profile) == (12.0, 0.0)
  expect effect(nutrient, mixing_minutes + each(0, 10), profile) == (60.0, 0.0)
}

test "in a day the plants drink 10 L, lower the EC and raise the pH" {
  tank = after(full_tank(), 1440)
  expect tank.level_ml == 89_920 and tank.ec.round() == 1328.0
  expect tank.ph.to_fixed(2) == "6.19"
}

test "in m minutes the plants drink m/1440 of the daily amount, and a top-up puts it back" (
  profile: TankProfile,
) {
  var tank = full_tank(profile)
  full_ml = profile.litres * 1000
  for minute in 0..2160 {
    expect full_ml - tank.level_ml == profile.daily_drink.units * 10 * minute / 1440
    tank.pass_minute(minute)
  }

  expect tank.top_up() == profile.daily_drink.units * 15 and tank.level_ml == full_ml
}

test "a top-up fills the tank, and moves it toward fresh water as it mixes" {
  var tank = after(full_tank(), 1440)
  expect tank.top_up() == 10_080
  expect tank.top_up() == 0
  expect after(tank, 5).ec.round() == 1327.0
  mixed = after(tank, 20)
  expect mixed.ec.round() == 1213.0 and mixed.ph.to_fixed(2) == "6.31"
}

test "a top-up doesn't wash out a dose that's still mixing" {
  var plain = after(full_tank(), 1440), dosed = after(full_tank(), 1440)
  dosed.pour(Pulse { pump: :nutrient, ml: 15 })
  _ = plain.top_up()
  _ = dosed.top_up()

  // That's the 60 that it adds to a full tank.
  expect (after(dosed, 20).ec - after(plain, 20).ec).round() == 60.0
}

const thirsty_tank = TankProfile { ..usual_tank, daily_drink: 50 }

test "half a tank of fresh water takes the levels halfway to its own" {
  var tank = after(full_tank(thirsty_tank), 1440)
  tank.ec = 1660.0
  tank.ph = 6.0
  expect tank.top_up() == 50_000

  // They mix to 930, and the plants take 7 meanwhile.
  mixed = after(tank, 20)
  expect mixed.ec.round() == 923.0 and mixed.ph.to_fixed(2) == "6.71"
}

test "a dose adds as much before a top-up as with it, or after it" {
  // 30 mL adds 120 to 100 L. The plants drink some of an early one, and lower the level afterward.
  (minute, rise) = each((1410, 116.0), (1430, 119.0), (1440, 120.0), (1450, 120.0), (1470, 122.0))
  var plain = full_tank(thirsty_tank), dosed = full_tank(thirsty_tank)
  for now in 0..1490 {
    if now == minute { dosed.pour(Pulse { pump: :nutrient, ml: 30 }) }
    if now == 1440 { expect plain.top_up() == dosed.top_up() }
    plain.pass_minute(now)
    dosed.pass_minute(now)
  }

  expect (dosed.ec - plain.ec).round() == rise
}

// What the blended water holds, as amounts that are only added to and taken from. The nutrient is
// the EC times the mL, and likewise for the pH.
data Ledger { ml: F64, nutrient: F64, ph_ml: F64 }

fn Ledger.add_water(edit self, ml: F64, ec: F64, ph: F64) {
  @ml += ml
  @nutrient += ml * ec
  @ph_ml += ml * ph
}

// Something that's poured in, after some minutes in which nothing is. With no pulse, it's a top-up.
data Pouring { wait: Wait, pulse: Pulse? }
type Wait = Int where 0 <= it <= 30
type Pourings = List<Pouring> where it.size <= 12
type FirstMinute = Int where 0 <= it <= 1440

// Tops the tank up at minute `first`, with these pourings starting up to half an hour before that.
fn expect_ledger_balances(profile: TankProfile, first: FirstMinute, pourings: [Pouring]) {
  var due = List<(Int, Pulse?)>(), last = max(first - 30, 0)
  due.push((first, none))
  for pouring in pourings {
    last += pouring.wait
    due.push((last, pouring.pulse))
  }

  var tank = full_tank(profile), poured = List<(Int, Pump?, Int)>()
  full_ml = F64(profile.litres) * 1000.0
  var ledger = Ledger { ml: full_ml, nutrient: full_ml * 1400.0, ph_ml: full_ml * 5.9 }
  for now in 0..last + 100 {
    for (_, pulse) in due.filter(((minute, _)) => minute == now) {
      if pulse is some(dose) { tank.pour(dose) }
      poured.push((now, pulse?.pump, if pulse is some(dose) { dose.ml } else { tank.top_up() }))
    }

    for (minute, pump, ml) in poured {
      if not (5 <= now - minute < profile.mixing_minutes) { continue }
      share_ml = F64(ml) / F64(profile.mixing_minutes - 5)
      match pump {
        some(:nutrient) => ledger.nutrient += share_ml * F64(profile.nutrient_strength) * 1000.0
        some(:acid) => ledger.ph_ml -= share_ml * F64(profile.acid_strength) * 1000.0
        none => ledger.add_water(share_ml, 200.0, 7.4)
      }
    }

    level_ml = tank.level_ml
    tank.pass_minute(now)
    drunk_ml = F64(level_ml - tank.level_ml)
    ledger.add_water(-drunk_ml, 1.5 * ledger.nutrient / ledger.ml, ledger.ph_ml / ledger.ml)
    ledger.ph_ml += 0.0002 * ledger.ml

    expect (tank.ec - ledger.nutrient / ledger.ml).abs() < 0.000001
    expect (tank.ph - ledger.ph_ml / ledger.ml).abs() < 0.000001

    // The plants drink at most half the tank in a day, and a little more while its top-up blends.
    expect tank.blended_ml >= 0.49 * full_ml
  }

  // Once everything has mixed, the whole tank holds just what went in and wasn't drunk.
  expect (tank.ec - ledger.nutrient / F64(tank.level_ml)).abs() < 0.000001
}

test "mixing neither makes nor loses anything, however doses and top-ups overlap" (
  profile: TankProfile,
  first: FirstMinute,
  pourings: Pourings,
) {
  expect_ledger_balances(profile, first, pourings)
}

test "mixing neither makes nor loses anything in a half-empty tank that's added to every minute" {
  (litres, daily_drink) = each((10, 5), (2000, 1000))
  profile = TankProfile {
    ..usual_tank,
    litres,
    daily_drink: DrinkLitres(daily_drink),
    mixing_minutes: each(10, 60),
  }

  pulses = [some(Pulse { pump: :nutrient, ml: 60 }), some(Pulse { pump: :acid, ml: 60 }), none]
  pourings =
    List.filled_by(90, at => Pouring { wait: if at == 0 { 28 } else { 1 }, pulse: pulses[at % 3] })
  expect_ledger_balances(profile, 1440, pourings)
}

test "a sample is close to the truth, even at the ends of the probes' ranges" (
  start: Reading,
  minute: Minute,
) {
  sample = Tank.new(usual_tank, start).sample(minute)
  expect (sample.ec - start.ec).abs() <= 8 and (sample.ph.units - start.ph.units).abs() <= 2
}
