import ./fixtures { usual_pulses, usual_tank, usual_target }
import ./measures { Ph }
import ./schedule { Outage, Schedule }

const weak_tank = Setup {
  profile: usual_tank,
  fixed_pulses: usual_pulses,
  start: Reading { ec: 1100, ph: 6.50 },
  target: usual_target,
  limits: Amounts { nutrient: 200, acid: 150 },
}

fn Rig.run_for(edit self, minutes: Int, events: Events = Events {}) -> List<Step> {
  var steps = List<Step>()
  for _ in 0..minutes { steps.push(@step(events)) }
  steps
}

fn Rig.follow(edit self, timetable: Schedule, until: Minute) {
  while @pumps.now < until { _ = @step(timetable.events(@pumps.now)) }
}

// Lets the plants drink until this minute, with no samples, no top-ups and neither controller.
fn Rig.skip_to(edit self, minute: Minute) {
  while @pumps.now < minute {
    @tank.pass_minute(@pumps.now)
    @pumps.pass_minute()
  }
}

fn highest_ec(steps: [Step]) -> Int {
  steps.filter_map(step => step.reading?.ec).max() else panic("there was a reading")
}

test "the old controller overshoots, since it forgets what's still mixing" {
  var rig = Rig.new(weak_tank, none)
  expect highest_ec(rig.run_for(120)) > 1470
}

test "the old controller gives nothing while the reading is stale" {
  var rig = Rig.new(weak_tank, none)
  expect rig.run_for(60, Events { is_stale: true }).all(step => step.ran is none)
  expect rig.step(Events {}).ran == Pulse { pump: :nutrient, ml: 10 }
}

test "a pulse from C that breaks a rule is refused" {
  var rig = Rig.new(Setup { ..weak_tank, limits: Amounts { nutrient: 25, acid: 150 } }, none)
  _ = rig.step(Events {})
  (pulse, is_stale) = each(
    (Pulse { pump: :nutrient, ml: 16 }, false),  // over the limit
    (Pulse { pump: :acid, ml: 1 }, false),       // while the nutrient is mixing
    (Pulse { pump: :nutrient, ml: 1 }, true),
  )
  Legacy.decide.answer_next(pulse)
  expect rig.step(Events { is_stale }) fails UnsafePulse { minute: 1, .. }
  expect rig.pumps.doses.size == 1
}

test "in the shadow, the new controller changes nothing" {
  var rig = Rig.new(weak_tank, 100)
  steps = rig.run_for(100)
  expect steps[0].wanted == Pulse { pump: :nutrient, ml: 30 }
  expect steps.map(step => step.ran) == Legacy.decide.calls.filter_map(call => call.result)
  expect rig.pumps.used_today.nutrient == 10 * steps.count(step => step.ran?.pump == :nutrient)
}

test "a shadow pulse is the one that would run if that minute were the takeover" {
  minute = 5 * each(0..24)
  var shadowing = Rig.new(weak_tank, none), taking_over = Rig.new(weak_tank, minute)
  shadow = shadowing.run_for(minute + 1)[minute].wanted
  expect taking_over.run_for(minute + 1)[minute].ran == shadow
}

test "a takeover with nutrient still mixing lands on the target" {
  // By minute 30 the old controller has given 60 of the 75 mL that are needed.
  var rig = Rig.new(weak_tank, each(0..=30))
  steps = rig.run_for(120)
  expect 1380 <= highest_ec(steps) <= 1420
}

test "the doses from before the takeover count toward the limit" {
  var rig = Rig.new(Setup { ..weak_tank, limits: Amounts { nutrient: 45, acid: 0 } }, 12)
  expect rig.run_for(1440).filter_map(step => step.ran?.ml) == [10, 10, 10, 15]
}

test "the acid waits for the old controller's last nutrient to mix" {
  var rig = Rig.new(Setup { ..weak_tank, limits: Amounts { nutrient: 30, acid: 15 } }, 11)
  _ = rig.run_for(60)
  expect rig.pumps.doses.map(dose => (dose.minute, dose.pulse.pump))
    == [(0, :nutrient), (5, :nutrient), (10, :nutrient), (30, :acid)]
}

test "the acid waits across the takeover for the grower's mixing period, and then for a check" {
  (mixing_minutes, first_acid) = each((10, 20), (11, 25), (47, 60), (60, 70))
  profile = TankProfile { ..usual_tank, mixing_minutes }
  var rig = Rig.new(Setup { ..weak_tank, profile, limits: Amounts { nutrient: 30, acid: 15 } }, 11)
  _ = rig.run_for(90)
  expect rig.pumps.doses.map(dose => dose.minute) == [0, 5, 10, first_acid]
}

test "the smoothing goes on after the takeover, and the old decisions don't" {
  var rig = Rig.new(weak_tank, 10)
  steps = rig.run_for(30)
  expect Legacy.decide.calls.size == 10
  expect steps.filter_map(step => step.reading)
    == Legacy.smooth.calls.filter_map(call => call.result)
}

test "the old controller is asked once a minute, with the smoothed reading" {
  var rig = Rig.new(weak_tank, none)
  _ = rig.run_for(30)
  expect Legacy.decide.calls.map(call => call.args.minute) == List.filled_by(30, minute => minute)
  expect Legacy.decide.calls.map(call => call.args.reading)
    == Legacy.smooth.calls.map(call => call.result)
}

test "the takeover doesn't start the smoothing again" {
  // No dose shows for 5 minutes, so until then it makes no difference who's in charge.
  minute = each(10, 31)
  var kept = Rig.new(weak_tank, none), changed = Rig.new(weak_tank, minute)
  expect kept.run_for(minute + 6).map(step => step.reading)
    == changed.run_for(minute + 6).map(step => step.reading)
}

test "a day's top-up hardly moves the EC, even if the takeover comes just after it" {
  var rig = Rig.new(Setup { ..weak_tank, start: weak_tank.target }, each(0, 1441))
  _ = rig.run_for(1440)
  expect rig.step(Events { is_top_up: true }).water_ml == 10_080

  // With no dose, it would fall by 120.
  expect rig.run_for(120).all(step => step.reading is some(now) and 1360 <= now.ec <= 1430)
}

test "a top-up is still made up for if a sample is missed between it and the takeover" {
  var rig = Rig.new(Setup { ..weak_tank, start: weak_tank.target }, 1445)
  _ = rig.run_for(1440)
  _ = rig.step(Events { is_top_up: true })
  _ = rig.step(Events { is_stale: true })

  // Under the old controller, it would fall to 1313.
  expect rig.run_for(120).all(step => step.reading is some(now) and 1358 <= now.ec <= 1430)
}

test "water that was added in the shadow is made up for at the takeover" {
  // The old controller gives nothing here, since the reading hasn't sunk to its target yet.
  target = Reading { ec: 1300, ph: 7.00 }
  var rig = Rig.new(Setup { ..weak_tank, start: Reading { ec: 1400, ph: 5.90 }, target }, 1445)
  _ = rig.run_for(1445 - each(0..=5))
  steps = rig.run_for(1, Events { is_top_up: true }) + rig.run_for(1446 - rig.pumps.now)

  // The EC is near 1327, and 10 L of water will take 113 from it.
  expect rig.pumps.doses.size == 1
  expect steps.last()?.ran is some(pulse) and pulse.pump == :nutrient and 20 <= pulse.ml <= 22
}

test "shadows take turns too, and the count goes on through an outage and the takeover" {
  // Both pumps stay due in a tank this large, and the old controller only gives nutrient.
  profile = TankProfile { ..usual_tank, litres: 2000, nutrient_strength: 50 }
  limits = Amounts { nutrient: 5000, acid: 5000 }
  var rig = Rig.new(Setup { ..weak_tank, profile, limits }, 170)
  shadows = rig.run_for(60) + rig.run_for(30, Events { is_stale: true }) + rig.run_for(80)
  expect shadows[115].wanted?.pump == :nutrient
  expect shadows[120..].all(step => step.wanted is none)

  _ = rig.run_for(100)
  expect rig.pumps.doses.chunks_by(dose => dose.pulse.pump).map(doses => doses[0].minute)
    == [0, 185, 255]
}

test "after a hand-back, the old controller gives its fixed pulses from its next check" {
  var rig = Rig.new(weak_tank, 0, hand_back: each(11, 12, 15))
  _ = rig.run_for(21)
  expect rig.pumps.doses.map(dose => (dose.minute, Int(dose.pulse.ml)))
    == [(0, 30), (5, 30), (10, 13), (15, 10), (20, 10)]
}

test "both controllers' doses count toward the limit after a hand-back" {
  // The last 9 mL are too few for one of the old controller's pulses.
  limits = Amounts { nutrient: 59, acid: 0 }
  var rig = Rig.new(Setup { ..weak_tank, limits }, 5, hand_back: 6)
  expect rig.run_for(1440).filter_map(step => step.ran?.ml) == [10, 30, 10]
}

test "the old controller's acid waits for the new one's last nutrient to mix" {
  limits = Amounts { nutrient: 30, acid: 5 }
  var rig = Rig.new(Setup { ..weak_tank, limits }, 0, hand_back: 1)
  _ = rig.run_for(60)
  expect rig.pumps.doses.map(dose => (dose.minute, dose.pulse.pump))
    == [(0, :nutrient), (20, :acid)]
}

test "a hand-back on a later day counts just that day's doses" {
  // On each day the new controller uses the whole limit, in one pulse at midnight.
  (hand_back, second_day) = each((1440, "10 10"), (1441, "25"))
  limits = Amounts { nutrient: 25, acid: 0 }
  var rig = Rig.new(Setup { ..weak_tank, limits }, 0, hand_back)
  _ = rig.run_for(1440)
  expect rig.run_for(1440).filter_map(step => step.ran?.ml).map(ml => "{ml}").join(" ")
    == second_day
}

test "a hand-back changes nothing before its minute, and doesn't start the smoothing again" {
  // No dose shows for 5 minutes, so until then the readings don't depend on who's in charge.
  minute = each(11, 15, 31, 60)
  var staying = Rig.new(weak_tank, 10), leaving = Rig.new(weak_tank, 10, hand_back: minute)
  expect staying.run_for(minute) == leaving.run_for(minute)
  expect staying.run_for(6).map(step => step.reading)
    == leaving.run_for(6).map(step => step.reading)
}

// Some minutes in which the sensors are on or off throughout, and which may begin with a top-up.
data Spell { minutes: SpellMinutes, is_stale: Bool, has_top_up: Bool }
type SpellMinutes = Int where 1 <= it <= 60
type Spells = List<Spell> where it.size <= 12

fn Rig.run_spells(edit self, spells: [Spell]) -> List<Step> {
  var steps = List<Step>()
  for spell in spells {
    steps.push(@step(Events { is_stale: spell.is_stale, is_top_up: spell.has_top_up }))
    steps += @run_for(spell.minutes - 1, Events { is_stale: spell.is_stale })
  }

  steps
}

// Checks a run by the spec's words alone, without the pumps' log.
fn expect_rules_hold(first_minute: Int, steps: [Step], limits: Amounts, mixing: Int) {
  var pulses = List<(Int, Pulse)>()
  for index, step in steps {
    minute = first_minute + index
    if step.ran is some(pulse) {
      expect step.reading is not none
      expect pulses.all(
        ((earlier, other)) => other.pump == pulse.pump or minute - earlier >= mixing
      )
      pulses.push((minute, pulse))
    }

    var nutrient = 0, acid = 0
    for (earlier, pulse) in pulses {
      if earlier / 1440 != minute / 1440 { continue }
      if pulse.pump == :nutrient { nutrient += pulse.ml } else { acid += pulse.ml }
    }

    expect step.used_today == Amounts { nutrient, acid }
    expect nutrient <= limits.nutrient and acid <= limits.acid
  }
}

test "the rules hold around midnight, whenever the takeover, hand-back, outages and top-ups come" (
  profile: TankProfile,
  fixed_pulses: FixedPulses,
  start: Reading,
  target: Reading,
  nutrient: u8,
  acid: u8,
  takeover: u8,
  in_charge: u8?,
  spells: Spells,
) {
  limits = Amounts { nutrient, acid }
  setup = Setup { profile, fixed_pulses, start, target, limits }
  from = 1380 + Int(takeover)
  var rig = Rig.new(setup, from, hand_back: in_charge.map(minutes => from + 1 + Int(minutes)))

  // Skip to 23:00, so that the first doses come near midnight.
  rig.skip_to(1380)

  steps = rig.run_spells(spells) + rig.run_for(120)
  expect_rules_hold(1380, steps, limits, profile.mixing_minutes)
}

type DrunkMinutes = Int where 0 <= it <= 1440
type ShadowMinutes = Int where 0 <= it <= 20
type WeakEc = Int where 200 <= it <= 1150
type HighPh = Ph where 5.90 <= it <= 7.40

// This judges the new controller by the tank, and not by its own estimate as the claims do.
test "whatever the outages and top-ups, the tank ends near the target and never goes far past it" (
  ec: WeakEc,
  ph: HighPh,
  drunk: DrunkMinutes,
  shadow: ShadowMinutes,
  spells: Spells,
) {
  // The tank is too weak for the old controller to overshoot in its few minutes.
  limits = Amounts { nutrient: 1000, acid: 1000 }
  var rig = Rig.new(Setup { ..weak_tank, start: Reading { ec, ph }, limits }, drunk + shadow)
  rig.skip_to(drunk)

  steps = rig.run_for(1, Events { is_top_up: true }) + rig.run_spells(spells) + rig.run_for(240)
  readings = steps.filter_map(step => step.reading)

  // Accumulated error allows 12 µS/cm or 0.03 pH, and noise can add 8 or 0.02 twice: when a dose is
  // sized, and when it's read. A quarter more is left for what the estimate gets wrong.
  expect readings.all(reading => reading.ec <= 1435 and reading.ph >= 5.81)

  // A shortfall of 20 µS/cm or 0.05 pH is left alone, and noise can add to that.
  expect readings.last() is some(last) and last.ec >= 1372 and last.ph <= 5.97
}

type Check = Int where 0 <= it <= 275

// This judges one pulse by the tank, at any level down to half. In a shadow, the old controller's
// pulse is still wholly unseen at the takeover.
fn expect_first_pulse_fits(
  profile: TankProfile,
  fixed_pulses: FixedPulses,
  start: Reading,
  check: Check,
  has_shadow: Bool,
) {
  takeover = 5 * check + if has_shadow { 5 } else { 0 }
  var rig = Rig.new(Setup { ..weak_tank, profile, fixed_pulses, start }, takeover)
  _ = rig.run_for(5 * check, Events { is_stale: true })
  _ = rig.run_for(takeover - rig.pumps.now)
  step = rig.step(Events {})
  seen = step.reading else panic("the sensors are on")
  pulse = step.ran else return
  _ = rig.run_for(profile.mixing_minutes - 1, Events { is_stale: true })

  // Noise can add 8 µS/cm or 0.02 pH twice, and the level can sink by a twentieth as the doses mix.
  mixed = rig.tank.sample(rig.pumps.now)
  target_ph = usual_target.ph.units
  expect match pulse.pump {
    :nutrient => mixed.ec <= usual_target.ec + 12 + 16 + (usual_target.ec - seen.ec) / 20
    :acid => mixed.ph.units >= target_ph - 3 - 4 - (seen.ph.units - target_ph) / 20
  }
}

test "on any tank, the first pulse after the takeover mixes in without going far past the target" (
  profile: TankProfile,
  fixed_pulses: FixedPulses,
  start: Reading,
  check: Check,
  has_shadow: Bool,
) {
  expect_first_pulse_fits(profile, fixed_pulses, start, check, has_shadow)
}

test "on a nearly half-empty tank, the takeover's first pulse doesn't go far past the target" {
  mixing_minutes = each(10, 60)
  profile = TankProfile { ..usual_tank, litres: 40, daily_drink: 20, mixing_minutes }
  start = Reading { ec: each(1600, 3000), ph: 6.20 }
  expect_first_pulse_fits(profile, usual_pulses, start, check: 275, has_shadow: each(false, true))
}

test "a 40 L tank lands on the target, though doses for 100 L would take it past 1700" {
  var rig = Rig.new(Setup { ..weak_tank, profile: TankProfile { ..usual_tank, litres: 40 } }, 0)
  expect 1380 <= highest_ec(rig.run_for(120)) <= 1420
}

// Returns the probes' samples for the hour after 10 L of water go into a tank that's on target.
// The sensors miss those minutes of `gaps`, counted from the top-up, in which nobody decides.
fn samples_after_top_up(minute: Minute, takeover: Minute, gaps: [Gap]) -> List<Reading> {
  var rig = Rig.new(Setup { ..weak_tank, start: Reading { ec: 1476, ph: 5.61 } }, takeover)
  rig.skip_to(minute)

  var samples = List<Reading>()
  for age in 0..60 {
    samples.push(rig.tank.sample(minute + age))
    is_stale = gaps.any(gap => gap == age) and (minute + age) % 5 != 0
    _ = rig.step(Events { is_stale, is_top_up: age == 0 })
  }

  samples
}

type Gap = Int where 1 <= it <= 30
type TopUpMinute = Int where 1440 <= it <= 1444

test "samples that are missed between checks never let a top-up weaken the tank much more" (
  minute: TopUpMinute,
  shadow: ShadowMinutes,
  gaps: List<Gap>,
) {
  lowest = samples_after_top_up(minute, minute + shadow, gaps).map(sample => sample.ec).min()
  usual = samples_after_top_up(minute, minute + shadow, []).map(sample => sample.ec).min()

  // The water takes 120 from the EC. After a gap, a quarter of that may be dosed for late.
  expect lowest is some(ec) and usual is some(usual_ec) and ec >= usual_ec - 30
}

test "after an outage of any length, a full tank comes back to the target and no further" {
  from = each(12, 300)
  to = from + each(30, 600, 3000)
  timetable = Schedule { outages: [Outage { from, to }], extra_top_ups: [to - 30] }
  var rig = Rig.new(weak_tank, each(0, 30))
  rig.follow(timetable, until: to)
  steps = rig.run_for(180)
  expect 1380 <= highest_ec(steps) <= 1420
  expect steps.all(step => step.reading is some(now) and now.ph >= 5.85)
}

test "a low tank doesn't overshoot after an outage, and ends as it would with no history at all" {
  // An hour before its top-up the tank is a tenth empty, so doses that were sized for a full one
  // would take it near 1420. Turns are counted from minute 180, so the nutrient's begins at 3300.
  timetable = Schedule { outages: [Outage { from: 0, to: 180 }, Outage { from: 192, to: 3300 }] }
  var rig = Rig.new(weak_tank, 0)
  rig.follow(timetable, until: 3300)
  if each(false, true) {
    rig.new_controller = Controller.new(usual_tank, usual_pulses, weak_tank.target)
  }

  expect highest_ec(rig.run_for(60)) == 1390
}

test "the count of turns outlasts an outage of days" {
  // It starts at minute 0, so minutes 3240 to 3359 are the acid's.
  timetable = Schedule { outages: [Outage { from: 12, to: 3300 }] }
  var rig = Rig.new(weak_tank, 0)
  rig.follow(timetable, until: 3300)
  step = rig.step(Events {})
  expect step.reading is some(seen) and seen.ec < 1200
  expect step.ran == Pulse { pump: :acid, ml: 15 }
}
