const weak_tank = Setup {
  start: Reading { ec: 1100, ph: 6.50 },
  target: Reading { ec: 1400, ph: 5.90 },
  limits: Amounts { nutrient: 200, acid: 150 },
}

fn Rig.run_for(edit self, minutes: Int, events: Events = Events {}) -> List<Step> {
  var steps = List<Step>()
  for _ in 0..minutes { steps.push(@step(events)) }
  steps
}

fn highest_ec(steps: [Step]) -> Int {
  steps.filter_map(step => step.reading?.ec).max() else panic("there was a reading")
}

test "the old controller overshoots, since it forgets what's still mixing" {
  var rig = Rig.new(weak_tank, none)
  expect highest_ec(rig.run_for(120)) > 1470
}

test "the old controller gives nothing while the reading is stale" {
  var rig = Rig.new(weak_tank, none)
  expect rig.run_for(60, Events { is_stale: true }).all(step => step.ran is none)
  expect rig.step(Events {}).ran == Pulse { pump: :nutrient, ml: 10 }
}

test "a pulse from C that breaks a rule is refused" {
  var rig = Rig.new(Setup { ..weak_tank, limits: Amounts { nutrient: 25, acid: 150 } }, none)
  _ = rig.step(Events {})
  (pulse, is_stale) = each(
    (Pulse { pump: :nutrient, ml: 16 }, false),  // over the limit
    (Pulse { pump: :acid, ml: 1 }, false),       // while the nutrient is mixing
    (Pulse { pump: :nutrient, ml: 1 }, true),
  )
  Legacy.decide.answer_next(pulse)
  expect rig.step(Events { is_stale }) fails UnsafePulse { minute: 1, .. }
  expect rig.pumps.doses.size == 1
}

test "in the shadow, the new controller changes nothing" {
  var rig = Rig.new(weak_tank, 100)
  steps = rig.run_for(100)
  expect steps[0].wanted == Pulse { pump: :nutrient, ml: 30 }
  expect steps.map(step => step.ran) == Legacy.decide.calls.filter_map(call => call.result)
  expect rig.pumps.used_today.nutrient == 10 * steps.count(step => step.ran?.pump == :nutrient)
}

test "a shadow pulse is the one that would run if that minute were the takeover" {
  minute = 5 * each(0..24)
  var shadowing = Rig.new(weak_tank, none), taking_over = Rig.new(weak_tank, minute)
  shadow = shadowing.run_for(minute + 1)[minute].wanted
  expect taking_over.run_for(minute + 1)[minute].ran == shadow
}

test "a takeover with nutrient still mixing lands on the target" {
  // By minute 30 the old controller has given 60 of the 75 mL that are needed.
  var rig = Rig.new(weak_tank, each(0..=30))
  steps = rig.run_for(120)
  expect 1380 <= highest_ec(steps) <= 1420
}

test "the doses from before the takeover count toward the limit" {
  var rig = Rig.new(Setup { ..weak_tank, limits: Amounts { nutrient: 45, acid: 0 } }, 12)
  expect rig.run_for(1440).filter_map(step => step.ran?.ml) == [10, 10, 10, 15]
}

test "the acid waits for the old controller's last nutrient to mix" {
  var rig = Rig.new(Setup { ..weak_tank, limits: Amounts { nutrient: 30, acid: 15 } }, 11)
  _ = rig.run_for(60)
  expect rig.pumps.doses.map(dose => (dose.minute, dose.pulse.pump))
    == [(0, :nutrient), (5, :nutrient), (10, :nutrient), (30, :acid)]
}

test "the smoothing goes on after the takeover, and the old decisions don't" {
  var rig = Rig.new(weak_tank, 10)
  steps = rig.run_for(30)
  expect Legacy.decide.calls.size == 10
  expect steps.filter_map(step => step.reading)
    == Legacy.smooth.calls.filter_map(call => call.result)
}

test "a day's top-up hardly moves the EC, even if the takeover comes just after it" {
  var rig = Rig.new(Setup { ..weak_tank, start: weak_tank.target }, each(0, 1441))
  _ = rig.run_for(1440)
  expect rig.step(Events { is_top_up: true }).water_ml == 10_080

  // With no dose, it would fall by 120.
  expect rig.run_for(120).all(step => step.reading is some(now) and 1360 <= now.ec <= 1430)
}
