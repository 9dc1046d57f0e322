import ./fixtures { usual_pulses, usual_tank, usual_target }
import ./helpers { wait_until }
import ./measures { Amounts, Minute }
import ./pumps { Dose }

const full_ml = 100_000

// Daily limits.
const tight = Amounts { nutrient: 50, acid: 50 }
const ample = Amounts { nutrient: 100_000, acid: 100_000 }

fn nutrient(ml: PulseMl) -> Pulse { Pulse { pump: :nutrient, ml } }
fn acid(ml: PulseMl) -> Pulse { Pulse { pump: :acid, ml } }

fn new_controller(profile: TankProfile = usual_tank) -> Controller {
  Controller.new(profile, usual_pulses, usual_target)
}

// Returns pumps that gave these pulses at minute 0, and have been idle until `now`.
fn pumps_at(now: Minute, pulses: [Pulse], profile: TankProfile = usual_tank) -> Pumps {
  var pumps = Pumps.new(tight, profile.mixing_minutes)
  for pulse in pulses {
    if pulse.ml > pumps.allowance(pulse.pump) { panic("a test's pulses keep to the rules") }
    pumps.run(pulse)
  }

  wait_until(edit pumps, now)
  pumps
}

fn decision(
  now: Minute,
  pulses: [Pulse],
  reading: Reading?,
  profile: TankProfile = usual_tank,
  level_ml: LevelMl = full_ml,
) -> Pulse? {
  var controller = new_controller(profile)
  controller.decide(pumps_at(now, pulses, profile), reading, 0, level_ml)
}

test "a pulse is sized to the shortfall, every five minutes, with the nutrient first" {
  expect decision(0, [], Reading { ec: 1381, ph: 5.94 }) is none
  expect decision(0, [], Reading { ec: 1380, ph: 5.95 }) == nutrient(5)
  expect decision(0, [], Reading { ec: 1381, ph: 5.95 }) == acid(5)
  expect decision(0, [], Reading { ec: 2000, ph: 4.00 }) is none
  expect decision(5, [], Reading { ec: 0, ph: 14 }) == nutrient(30)
  expect decision(5, [], Reading { ec: 1400, ph: 14 }) == acid(15)
  expect decision(6, [], Reading { ec: 0, ph: 14 }) is none
  expect decision(5, [], none) is none
}

test "the largest pulse is three times the old controller's, for each pump" {
  var controller = Controller.new(usual_tank, FixedPulses { nutrient: 1, acid: 16 }, usual_target)
  expect controller.decide(pumps_at(0, []), Reading { ec: 0, ph: 14 }, 0, full_ml) == nutrient(3)
  expect controller.decide(pumps_at(5, []), Reading { ec: 1400, ph: 14 }, 0, full_ml) == acid(48)
}

test "a dose that's still mixing isn't given again" {
  weak = Reading { ec: 1320, ph: 5.90 }
  expect decision(5, [nutrient(20)], weak) is none
  expect decision(5, [nutrient(5), nutrient(5)], weak) == nutrient(10)
  expect decision(20, [nutrient(20)], weak) == nutrient(15)
  expect decision(25, [nutrient(20)], weak) == nutrient(20)
  expect decision(5, [acid(4)], Reading { ec: 1400, ph: 6.00 }) == acid(6)
}

test "a dose is remembered until 4 minutes after the mixing period" {
  weak = Reading { ec: 1320, ph: 5.90 }
  quick = TankProfile { ..usual_tank, mixing_minutes: 10 }
  expect decision(10, [nutrient(20)], weak, quick) == nutrient(6)  // 4/6 of it is unseen
  expect decision(15, [nutrient(20)], weak, quick) == nutrient(20)

  slow = TankProfile { ..usual_tank, mixing_minutes: 57 }
  expect decision(30, [nutrient(20)], weak, slow) == nutrient(8)   // 31/53
  expect decision(60, [nutrient(20)], weak, slow) == nutrient(19)  // 1/53
  expect decision(65, [nutrient(20)], weak, slow) == nutrient(20)
}

test "a top-up is remembered as long, or 4 minutes less after a stale minute" {
  slow = TankProfile { ..usual_tank, mixing_minutes: 60 }
  (reading, ml) = each((some(usual_target), 12), (none, 10))  // 24/56 or 20/56 of it is unseen
  var controller = new_controller(slow)
  _ = controller.decide(pumps_at(0, [], slow), usual_target, 10_000, full_ml)
  _ = controller.decide(pumps_at(2, [], slow), reading, 0, full_ml)
  expect controller.decide(pumps_at(40, [], slow), usual_target, 0, full_ml) == nutrient(ml)
}

test "a pulse and the doses still mixing are both reckoned by the water that's left" {
  weak = Reading { ec: 1320, ph: 5.90 }
  expect decision(0, [], weak, level_ml: 50_000) == nutrient(10)
  expect decision(0, [], weak, level_ml: 49_999) == nutrient(9)
  expect decision(5, [nutrient(6)], weak, level_ml: 50_000) == nutrient(4)
  expect decision(5, [acid(2)], Reading { ec: 1400, ph: 6.00 }, level_ml: 50_000) == acid(3)
}

test "the effect of 1 mL isn't rounded, and the total that's still mixing is rounded up" {
  // 1 mL adds 2.5 µS/cm or takes off 0.004 pH.
  thin = TankProfile { ..usual_tank, nutrient_strength: 250, acid_strength: 0.40 }
  weak = Reading { ec: 1350, ph: 5.90 }
  expect decision(5, [], weak, thin) == nutrient(20)
  expect decision(5, [nutrient(1)], weak, thin) == nutrient(18)
  expect decision(5, [nutrient(1), nutrient(1)], weak, thin) == nutrient(18)
  expect decision(5, [], Reading { ec: 1400, ph: 5.95 }, thin) == acid(12)
  expect decision(5, [acid(1)], Reading { ec: 1400, ph: 5.96 }, thin) == acid(12)
}

test "if 1 mL would be too much there's no pulse, and the acid doesn't wait for it" {
  // 1 mL adds 50 µS/cm or takes off 0.20 pH.
  strong = TankProfile { ..usual_tank, nutrient_strength: 5000, acid_strength: 20 }
  expect decision(0, [], Reading { ec: 1350, ph: 6.10 }, strong) == nutrient(1)
  expect decision(0, [], Reading { ec: 1351, ph: 6.10 }, strong) == acid(1)
  expect decision(0, [], Reading { ec: 1351, ph: 6.09 }, strong) is none
}

test "a pulse is cut to what's left of the limit, and then the other pump is due alone" {
  far = Reading { ec: 0, ph: 14 }
  expect decision(5, [nutrient(47)], far) == nutrient(3)
  expect decision(15, [nutrient(50)], far) is none
  expect decision(20, [nutrient(50)], far) == acid(15)
}

test "a top-up is made up for before it shows, and only until it shows" {
  // 5 L of fresh water will take 60 from the EC, and add 0.07 to the pH.
  var controller = new_controller()
  expect controller.decide(pumps_at(0, []), usual_target, 5000, full_ml) == nutrient(15)
  expect controller.decide(pumps_at(5, [nutrient(15)]), usual_target, 0, full_ml) is none
  expect controller.decide(pumps_at(5, []), Reading { ec: 1500, ph: 5.90 }, 0, full_ml) == acid(7)
  expect controller.decide(pumps_at(25, []), usual_target, 0, full_ml) is none
  expect controller.top_ups.is_empty()
}

test "unseen water is a share of the full tank, whatever the level" {
  // 2 L in 40 will take 60 from the EC, and 1 mL in the 20 L that are left adds 20.
  var controller = new_controller(TankProfile { ..usual_tank, litres: 40 })
  expect controller.decide(pumps_at(0, []), usual_target, 2000, 20_000) == nutrient(3)
}

test "a top-up between checks waits for the next one" {
  var controller = new_controller()
  expect controller.decide(pumps_at(each(1..5), []), usual_target, 5000, full_ml) is none
  expect controller.decide(pumps_at(5, []), usual_target, 0, full_ml) == nutrient(15)
}

test "top-ups that overlap are each made up for, by their own age" {
  // Fresh water is 1200 weaker than this tank, so each litre that's unseen calls for 3 mL.
  var controller = new_controller()
  expect controller.decide(pumps_at(0, []), usual_target, 4000, full_ml) == nutrient(12)

  // 3.5 L and 2.5 L
  expect controller.decide(pumps_at(10, []), usual_target, 2500, full_ml) == nutrient(18)

  // 1 L and 2.2 L
  expect controller.decide(pumps_at(20, []), usual_target, 0, full_ml) == nutrient(9)

  // 1.4 L and 1 L
  expect controller.decide(pumps_at(25, []), usual_target, 1000, full_ml) == nutrient(7)
}

test "a top-up in a stale minute isn't owed afterward" {
  var controller = new_controller()
  expect controller.decide(pumps_at(2, []), none, 5000, full_ml) is none
  expect controller.decide(pumps_at(5, []), usual_target, 0, full_ml) is none
}

test "a top-up from before a stale minute is kept, and is expected to show sooner" {
  var controller = new_controller()
  _ = controller.decide(pumps_at(0, []), usual_target, 8000, full_ml)
  expect controller.decide(pumps_at(2, []), none, 0, full_ml) is none

  // 5 L, and not 7 L
  expect controller.decide(pumps_at(10, []), usual_target, 0, full_ml) == nutrient(15)
  expect controller.decide(pumps_at(20, []), usual_target, 0, full_ml) is none

  // One that comes after the gap isn't.
  _ = controller.decide(pumps_at(25, []), usual_target, 8000, full_ml)
  expect controller.decide(pumps_at(35, []), usual_target, 0, full_ml) == nutrient(21)
}

// Shows one controller each reading for that many minutes, and runs its pulses.
fn doses_given(spells: [(Reading?, Int)], from: Minute, limits: Amounts) -> List<Dose> {
  var controller = new_controller(), pumps = Pumps.new(limits, usual_tank.mixing_minutes)
  wait_until(edit pumps, from)
  for (reading, minutes) in spells {
    for _ in 0..minutes {
      if controller.decide(pumps, reading, 0, full_ml) is some(pulse) { pumps.run(pulse) }
      pumps.pass_minute()
    }
  }

  pumps.doses
}

// Returns the first pulse that runs, and when.
fn first_pulse(spells: [(Reading?, Int)]) -> (Int, Pulse)? {
  doses = doses_given(spells, from: 0, limits: tight)
  first = try doses.first()
  (first.minute, first.pulse)
}

const slightly_weak = Reading { ec: 1390, ph: 5.90 }

test "a small shortfall that lasts is dosed for in the end, but not one that may be noise" {
  expect first_pulse([(slightly_weak, 1000)]) == (240, nutrient(5))
  expect first_pulse([(Reading { ec: 1400, ph: 5.93 }, 1000)]) == (160, acid(5))
  expect first_pulse([(Reading { ec: 1393, ph: 5.91 }, 5000)]) is none
}

test "a surplus pays off accumulated error, but isn't saved up" {
  strong = Reading { ec: 1410, ph: 5.85 }
  expect first_pulse([(slightly_weak, 100), (strong, 50), (slightly_weak, 1000)])
    == (340, nutrient(5))
  expect first_pulse([(strong, 1000), (slightly_weak, 1000)]) == (1240, nutrient(5))
}

test "a pH below the target pays off the acid's error in the same way" {
  high = Reading { ec: 1400, ph: 5.93 }
  low = Reading { ec: 1400, ph: 5.87 }
  expect first_pulse([(high, 100), (low, 50), (high, 1000)]) == (260, acid(5))
  expect first_pulse([(low, 1000), (high, 1000)]) == (1160, acid(5))
}

test "noise on both sides of the target never adds up to a dose" {
  weak = Reading { ec: 1388, ph: 5.93 }
  strong = Reading { ec: 1412, ph: 5.87 }
  spells = List.filled_by(1000, index => (some(if index % 2 == 0 { weak } else { strong }), 5))
  expect first_pulse(spells) is none
}

test "accumulated error adds at most 12 µS/cm or 0.03 pH to a pulse" {
  expect first_pulse([(Reading { ec: 1393, ph: 5.90 }, 5000), (Reading { ec: 1392, ph: 5.90 }, 1)])
    == (5000, nutrient(5))
  expect first_pulse([(Reading { ec: 1400, ph: 5.91 }, 5000), (Reading { ec: 1400, ph: 5.92 }, 1)])
    == (5000, acid(5))
}

test "a large shortfall doesn't accumulate" {
  var controller = new_controller()
  _ = controller.decide(pumps_at(1, []), Reading { ec: 1359, ph: 6.01 }, 0, full_ml)
  expect controller.ec_error == 0 and controller.ph_error == 0
  _ = controller.decide(pumps_at(2, []), Reading { ec: 1360, ph: 6.00 }, 0, full_ml)
  expect controller.ec_error == 40 and controller.ph_error == 10
}

test "stale minutes add nothing to the accumulated error, however many there are" {
  stale = each(0, 5, 600, 5000)
  expect first_pulse([(slightly_weak, 100), (none, stale), (slightly_weak, 1000)])
    == (240 + stale, nutrient(5))
}

// Returns the minutes in which a pump ran that wasn't the last to run.
fn turns_taken(spells: [(Reading?, Int)], from: Minute = 0, limits: Amounts = ample) -> Text {
  doses_given(spells, from, limits)
    .chunks_by(dose => dose.pulse.pump)
    .map(doses => "{doses[0].pulse.pump} {doses[0].minute}")
    .join(", ")
}

const needs_both = Reading { ec: 0, ph: 14 }
const needs_nutrient = Reading { ec: 0, ph: 5.90 }
const needs_acid = Reading { ec: 1400, ph: 14 }

test "pumps that are both due take turns of two hours, even past midnight" {
  expect turns_taken([(needs_both, 480)]) == "nutrient 0, acid 135, nutrient 255, acid 375"
  expect turns_taken([(needs_both, 300)], from: 1401) == "nutrient 1405, acid 1540, nutrient 1660"
}

test "turns are counted from when the acid became due, and not the nutrient" {
  expect turns_taken([(needs_nutrient, 50), (needs_both, 200)]) == "nutrient 0, acid 185"
  expect turns_taken([(needs_acid, 50), (needs_both, 200)]) == "acid 0, nutrient 65, acid 135"
  expect turns_taken([(needs_acid, 130), (needs_both, 200)]) == "acid 0, nutrient 255"
}

test "a turn is lost if the other's dose doesn't mix before it ends" {
  expect turns_taken([(needs_acid, 100), (needs_both, 100)]) == "acid 0, nutrient 115, acid 135"
  expect turns_taken([(needs_acid, 105), (needs_both, 200)]) == "acid 0, nutrient 255"
}

test "a pump that's due alone runs in the other's turn" {
  expect turns_taken([(needs_both, 30), (needs_acid, 30)]) == "nutrient 0, acid 45"
  expect turns_taken([(needs_both, 150), (needs_nutrient, 30)])
    == "nutrient 0, acid 135, nutrient 165"
}

test "only a fresh check at which the acid isn't due ends the count" {
  (before, reading, minutes, first_acid) = each(
    (50, some(needs_nutrient), 1, 190),
    (51, some(needs_nutrient), 4, 135),
    (50, none, 30, 135),
  )
  expect turns_taken([(needs_both, before), (reading, minutes), (needs_both, 150)])
    == "nutrient 0, acid {first_acid}"
}

test "a pump that's at its daily limit isn't due, so the other needn't wait for its turn to end" {
  expect turns_taken([(needs_both, 480)], limits: Amounts { ..ample, nutrient: 60 })
    == "nutrient 0, acid 25"

  // The acid is due again at midnight, so a new count starts then.
  expect turns_taken([(needs_both, 400)], from: 1190, limits: Amounts { ..ample, acid: 15 })
    == "nutrient 1190, acid 1325, nutrient 1345, acid 1575"
}
